// The lists that a builder needs: the rises, the handrails and the posts.
import ./columns
import ./geometry { Heading }
import ./plan { Plan }
import ./rails { Post, Rail }
import ./review { Review }
import ./units { Units }
import ./wording

pub fn lines(design: Plan, judged: Review, units: Units) -> List<Text> {
  decks = judged.ramp.decks
  handrails = rails.rails_of(decks)
  sections = [
    summary(design, judged, units),
    deck_table(design, judged, units),
    rail_table(design, handrails, units),
    post_table(design, rails.posts_of(design, judged.ramp.terrain, decks, handrails), units),
  ]
  sections.join([""])
}

fn summary(design: Plan, judged: Review, units: Units) -> List<Text> {
  ramp = judged.ramp
  door = units.write_nearest(design.door.height)
  level = units.write_nearest(design.door.height - ramp.climb)
  var text: List<Text> = [
    "{wording.verdict(judged)}. {units_note(units, judged.problem_count() > 0)}",
    "The door is at {door}, and the ground at the foot is at {level}.",
    ground_source(design, ramp.foot, units),
    wording.climb(design, ramp, units),
  ]
  for i in 0..ramp.decks.size { text.append(wording.problems_of(design, judged, i)) }
  text
}

table units_note(units: Units, has_problems: Bool) -> Str {
  :millimetres | _     => "All figures are in millimetres."
  :inches      | false => "All figures are in inches."
  :inches      | true  => "Problems are in millimetres, and other figures in inches."
}

// The climb is only as good as the survey, so say how far the foot is from a real measurement.
fn ground_source(design: Plan, foot: geometry.Point, units: Units) -> Text {
  place = "The foot is at {units.write_nearest(foot.x)},{units.write_nearest(foot.y)}"
  nearest = design.spots.map(spot => spot.point().squared_distance(foot)).min()
    else return "{place}. No ground height has been entered."
  if nearest == 0 { return "{place}, where the ground was measured." }
  "{place}, {units.write_nearest(nearest.isqrt())} from the nearest measured height."
}

fn deck_table(design: Plan, judged: Review, units: Units) -> List<Text> {
  var rows: List<[Text; 7]> = [["PIECES", "Length", "Width", "Top", "Bottom", "Rise", "Slope"]]
  for i, deck in judged.ramp.decks {
    rows.push([
      wording.name(design, :piece(i)),
      units.write_nearest(deck.piece.length),
      units.write_nearest(deck.piece.width),
      units.write_nearest(deck.top),
      units.write_nearest(deck.bottom()),
      units.write(deck.rise_in(units)),
      wording.slope(deck),
    ])
  }

  columns.line_up(rows)
}

table side_on_plan(side: Heading) -> Text {
  :north => "top"
  :east  => "right"
  :south => "bottom"
  :west  => "left"
}

fn rail_table(design: Plan, handrails: [Rail], units: Units) -> List<Text> {
  var rows: List<[Text; 5]> = [["HANDRAILS", "Plan side", "From left", "From wall", "Length"]]
  for rail in handrails {
    rows.push([
      wording.name(design, :piece(rail.deck)),
      side_on_plan(rail.side),
      units.write_nearest(rail.line.start.x),
      units.write_nearest(rail.line.start.y),
      units.write(rail.length_in(units)),
    ])
  }

  rows.push(["Total", "", "", "", units.write(handrails.sum(rail => rail.length_in(units)))])
  columns.line_up(rows)
}

fn post_table(design: Plan, posts: [Post], units: Units) -> List<Text> {
  var rows: List<[Text; 7]> = [
    ["POSTS", "Number", "From left", "From wall", "Ground", "To deck", "To rail"],
  ]
  for i, post in posts {
    rows.push([
      wording.name(design, :piece(post.deck)),
      "{i + 1}",
      units.write_nearest(post.point.x),
      units.write_nearest(post.point.y),
      units.write_nearest(post.ground),
      units.write(post.to_deck_in(units)),
      units.write(post.to_rail_in(units)),
    ])
  }

  columns.line_up(rows)
}
