// The lists that a builder needs: the rises, the handrails and the posts.
import ./geometry { Heading }
import ./plan { Plan }
import ./rails { Post, Rail }
import ./review { Review }
import ./wording

const name_width = 12
const column_width = 10

pub fn lines(design: Plan, judged: Review) -> List<Text> {
  decks = judged.ramp.decks
  handrails = rails.rails_of(decks)
  sections = [
    summary(design, judged),
    deck_table(design, judged),
    rail_table(design, handrails),
    post_table(design, rails.posts_of(design, judged.ramp.terrain, decks, handrails)),
  ]
  sections.join([""])
}

fn summary(design: Plan, judged: Review) -> List<Text> {
  ramp = judged.ramp
  level = design.door.height - ramp.climb
  var text: List<Text> = [
    "{wording.verdict(judged)}. All figures are in millimetres.",
    "The door is at {design.door.height}, and the ground at the foot is at {level}.",
    ground_source(design, ramp.foot),
    wording.climb(ramp),
  ]
  for i in 0..ramp.decks.size { text.append(wording.problems_of(design, judged, i)) }
  text
}

// The climb is only as good as the survey, so say how far the foot is from a real measurement.
fn ground_source(design: Plan, foot: geometry.Point) -> Text {
  place = "The foot is at {foot.x},{foot.y}"
  nearest = design.spots.map(spot => spot.point().squared_distance(foot)).min()
    else return "{place}. No ground height has been entered."
  if nearest == 0 { return "{place}, where the ground was measured." }
  "{place}, {nearest.isqrt()} from the nearest measured height."
}

fn deck_table(design: Plan, judged: Review) -> List<Text> {
  var text: List<Text> = [row("PIECES", ["Length", "Width", "Top", "Bottom", "Rise", "Slope"])]
  for i, deck in judged.ramp.decks {
    figures = [deck.piece.length, deck.piece.width, deck.top, deck.bottom(), deck.rise]
    text.push(row(wording.name(design, :piece(i)), as_text(figures) + [wording.slope(deck)]))
  }

  text
}

table side_on_plan(side: Heading) -> Text {
  :north => "top"
  :east  => "right"
  :south => "bottom"
  :west  => "left"
}

fn rail_table(design: Plan, handrails: [Rail]) -> List<Text> {
  var text: List<Text> = [row("HANDRAILS", ["Plan side", "From left", "From wall", "Length"])]
  for rail in handrails {
    figures = as_text([rail.line.start.x, rail.line.start.y, rail.length])
    text.push(row(wording.name(design, :piece(rail.deck)), [side_on_plan(rail.side)] + figures))
  }

  text + [row("Total", ["", "", "", "{handrails.sum(rail => rail.length)}"])]
}

fn post_table(design: Plan, posts: [Post]) -> List<Text> {
  var text: List<Text> = [
    row("POSTS", ["Number", "From left", "From wall", "Ground", "To deck", "To rail"]),
  ]
  for i, post in posts {
    figures = [
      i + 1,
      post.point.x,
      post.point.y,
      post.ground,
      post.surface - post.ground,
      post.height,
    ]
    text.push(row(wording.name(design, :piece(post.deck)), as_text(figures)))
  }

  text
}

fn as_text(figures: [Int]) -> List<Text> { figures.map(figure => "{figure}") }

fn row(name: Str, cells: [Text]) -> Text {
  name.pad_end(name_width) + cells.map(cell => " {cell.pad_start(column_width)}").join("")
}
