// Works out the handrails along a ramp's open edges, and the posts that carry them.
import ./geometry { Heading, Line, Point, Rect }
import ./ground
import ./layout { Deck }
import ./plan { Plan }

// A straight handrail on one side of a deck. `line` is where it lies on the plan, and `length` is
// measured along the slope.
pub data Rail { deck: Size, side: Heading, line: Line, length: Int }

// `ground` and `surface` are heights like the door's. `height` is from the ground to the handrail.
pub data Post { deck: Size, point: Point, ground: Int, surface: Int, height: Int }

pub fn rails_of(decks: [Deck]) -> List<Rail> {
  var rails = List<Rail>()
  for i, deck in decks {
    for side in Heading.all {
      for line in open_edges(decks, i, side) {
        rails.push(Rail { deck: i, side, line, length: sloping_length(line.length, deck.rise) })
      }
    }
  }

  rails
}

// Returns the parts of a deck's side that someone could fall from.
fn open_edges(decks: [Deck], i: Size, side: Heading) -> List<Line> {
  deck = decks[i]
  edge = deck.place.area.side(side)
  is_start = side == deck.place.heading.turned_clockwise(2)
  is_end = side == deck.place.heading
  if deck.piece.kind is :run {
    return if is_start or is_end { [] } else { [edge] }
  }

  is_wall = side is :north and edge.start.y == 0
  is_exit = is_end and i == decks.size - 1
  if is_wall or is_exit { return [] }

  var parts: List<Line> = [edge]
  if is_start and decks.get(i - 1) is some(above) {
    parts = parts.flat_map(part => without_opening(part, above.place.area))
  }

  if decks.get(i + 1) is some(below) and below.place.heading == side {
    parts = parts.flat_map(part => without_opening(part, below.place.area))
  }

  parts
}

// Returns what's left of an edge on each side of a neighbour that touches it.
fn without_opening(edge: Line, neighbour: Rect) -> List<Line> {
  (from, to) = if edge.heading is :east {
    (neighbour.west - edge.start.x, neighbour.east - edge.start.x)
  } else {
    (neighbour.north - edge.start.y, neighbour.south - edge.start.y)
  }

  resume = max(to, 0)
  before = Line { ..edge, length: min(from, edge.length) }
  after = Line { ..edge, start: edge.point_at(resume), length: edge.length - resume }
  [before, after].filter(part => part.length > 0)
}

// Rounds up to a whole millimetre, so that a rail is never cut short.
fn sloping_length(level: Int, rise: Int) -> Int {
  claim result >= 0 and result * result >= level * level + rise * rise
  claim result == 0 or (result - 1) * (result - 1) < level * level + rise * rise

  squared = level * level + rise * rise
  root = squared.isqrt()
  if root * root == squared { root } else { root + 1 }
}

// Rails that meet at the same height share a post.
pub fn posts_of(design: Plan, decks: [Deck], rails: [Rail]) -> List<Post> {
  require every rail in rails { rail.deck < decks.size }

  // **No wide gaps.** Each rail has posts at its ends, and no further apart than was entered.
  claim every rail in rails { is_carried(rail, decks, result, design.limits.post_spacing) }

  // Each post reaches from the ground to the handrail's height above the deck.
  claim every post in result { is_right_height(post, decks, design) }

  var posts = List<Post>(), taken = Set<(Point, Int)>()
  for at, rail in rails {
    invariant every post in posts { is_right_height(post, decks, design) }
    invariant every key in taken {
      any post in posts { (post.point, post.surface) == key }
    }

    invariant every done in rails[..at] {
      is_carried(done, decks, posts, design.limits.post_spacing)
    }

    spec before = posts
    points = rail.line.stations(design.limits.post_spacing)
    for k, point in points {
      invariant before.is_prefix_of(posts)
      invariant every post in posts { is_right_height(post, decks, design) }
      invariant every key in taken {
        any post in posts { (post.point, post.surface) == key }
      }

      invariant every done in points[..k] { taken.has((done, decks[rail.deck].height_at(done))) }

      surface = decks[rail.deck].height_at(point)
      if taken.has((point, surface)) { continue }

      taken.add((point, surface))
      level = ground.height_at(design.spots, point)
      height = surface + design.limits.rail_height - level
      posts.push(Post { deck: rail.deck, point, ground: level, surface, height })
    }

    prove every post in before { posts.has(post) }
    prove every done in rails[..at] { is_carried(done, decks, posts, design.limits.post_spacing) }
    proof stations_carry(rail, decks, posts, points, design.limits.post_spacing)
  }

  posts
}

// The stretches are cut off at the rail's end, so the last of them asks for a post there.
spec fn is_carried(rail: Rail, decks: [Deck], posts: [Post], spacing: Int) -> Bool {
  has_post(rail, decks, posts, 0, 0) and every from in 0..=rail.line.length {
    has_post(rail, decks, posts, from, from + spacing - 1)
  }
}

// A post of another deck only counts if it's at this one's height.
spec fn has_post(rail: Rail, decks: [Deck], posts: [Post], from: Int, to: Int) -> Bool {
  rail.deck < decks.size and any post in posts {
    geometry.is_along(rail.line, post.point, from, to)
      and post.surface == decks[rail.deck].height_at(post.point)
  }
}

spec fn is_right_height(post: Post, decks: [Deck], design: Plan) -> Bool {
  post.deck < decks.size
    and post.ground == ground.height_at(design.spots, post.point)
    and post.surface == decks[post.deck].height_at(post.point)
    and post.ground + post.height == post.surface + design.limits.rail_height
}

proof fn stations_carry(rail: Rail, decks: [Deck], posts: [Post], points: [Point], spacing: Int) {
  require rail.deck < decks.size and geometry.are_spread_along(rail.line, points, spacing)
  require every point in points {
    any post in posts {
      post.point == point and post.surface == decks[rail.deck].height_at(point)
    }
  }

  claim is_carried(rail, decks, posts, spacing)

  prove every from in 0..=rail.line.length {
    has_post(rail, decks, posts, from, from + spacing - 1)
  } by {
    if points.first_where(point => geometry.is_along(rail.line, point, from, from + spacing - 1))
        is some(point) {
      prove any post in posts {
        post.point == point and post.surface == decks[rail.deck].height_at(point)
      }
    }
  }
}
