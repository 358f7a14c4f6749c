// Works out the handrails along a ramp's open edges, and the posts that carry them.
import ./geometry { Heading, Line, Point, Rect }
import ./ground { Terrain }
import ./layout { Deck, Place }
import ./plan { Door, Plan }
import ./turning
import ./units { Units, is_close, microns }

// A straight handrail on one side of a deck. `line` is where it lies on the plan, and `length` is
// measured along the slope.
pub data Rail { deck: Size, side: Heading, line: Line, length: Int }

// The nearest mark could be short of the edge.
pub fn Rail.length_in(self, units: Units) -> Int {
  claim is_close(units, result, @length) and microns(units, result) >= @length * 1000

  units.rounded_up(@length)
}

// `ground` and `surface` are heights like the door's. `height` is from the ground to the handrail.
pub data Post { deck: Size, point: Point, ground: Int, surface: Int, height: Int }

pub fn Post.to_deck_in(self, units: Units) -> Int {
  claim is_close(units, result, @surface - @ground)
  claim units.nearest(@ground) + result == units.nearest(@surface)

  units.difference(@surface, @ground)
}

pub fn Post.to_rail_in(self, units: Units) -> Int {
  claim is_close(units, result, @height)

  units.difference(@ground + @height, @ground)
}

pub fn rails_of(decks: [Deck]) -> List<Rail> {
  // **No short rails.** Each is as long as its edge is, measured along the slope.
  claim every rail in result { is_long_enough(rail, decks) }

  // **No open drops.** Every edge but the wall, the joints and the whole far end has a rail.
  claim if layout.is_chain(decks) {
    every i in 0..decks.size {
      every side in Heading.all { is_guarded(decks, i, side, result) }
    }
  }

  var rails = List<Rail>()
  for i in 0..decks.size {
    for side in Heading.all { rails.append(rails_on(decks, i, side)) }
  }

  rails
}

spec fn is_long_enough(rail: Rail, decks: [Deck]) -> Bool {
  if rail.deck >= decks.size { return false }

  (level, rise) = (rail.line.length, decks[rail.deck].rise)
  rail.length >= 0 and rail.length * rail.length >= level * level + rise * rise
}

spec fn is_guarded(decks: [Deck], i: Int, side: Heading, rails: [Rail]) -> Bool {
  every point: Point {
    if is_drop(decks, i, side, point) {
      any rail in rails {
        rail.deck == i and geometry.is_along(rail.line, point, 0, rail.line.length)
      }
    }
  }
}

// The point is on that side of the deck, and isn't at the wall, a joint or the way out.
spec fn is_drop(decks: [Deck], i: Int, side: Heading, point: Point) -> Bool {
  if not 0 <= i < decks.size { return false }

  Place { area, heading } = decks[i].place
  edge = area.side(side)
  if not geometry.is_along(edge, point, 0, edge.length) { return false }
  if decks[i].piece.kind is :run { return side.dx * heading.dx + side.dy * heading.dy == 0 }

  is_wall = side is :north and point.y == 0
  is_exit = side == heading and i == decks.size - 1
  is_joint = (i > 0 and decks[i - 1].place.area.has(point))
    or (i + 1 < decks.size and decks[i + 1].place.area.has(point))
  not (is_wall or is_exit or is_joint)
}

// The door sweeps no point where the deck needs a rail.
pub spec fn lets_door_open(decks: [Deck], i: Int, door: Door) -> Bool {
  every side in Heading.all {
    every point: Point {
      if is_drop(decks, i, side, point) { not turning.is_swept(door, point.x, point.y) }
    }
  }
}

pub fn has_rail_in_swing(decks: [Deck], i: Size, door: Door) -> Bool {
  require i < decks.size

  claim if layout.is_chain(decks) and not result { lets_door_open(decks, i, door) }

  for side in Heading.all {
    if is_side_in_swing(decks, i, side, door) { return true }
  }

  false
}

fn is_side_in_swing(decks: [Deck], i: Size, side: Heading, door: Door) -> Bool {
  require i < decks.size

  claim if layout.is_chain(decks) and not result {
    every point: Point {
      if is_drop(decks, i, side, point) { not turning.is_swept(door, point.x, point.y) }
    }
  }

  open_edges(decks, i, side).any(edge => turning.sweeps_line(door, edge))
}

fn rails_on(decks: [Deck], i: Size, side: Heading) -> List<Rail> {
  require i < decks.size

  claim every rail in result { is_long_enough(rail, decks) }
  claim if layout.is_chain(decks) { is_guarded(decks, i, side, result) }

  open_edges(decks, i, side)
    .map(line => Rail { deck: i, side, line, length: sloping_length(line.length, decks[i].rise) })
}

// Returns the parts of a deck's side that someone could fall from.
fn open_edges(decks: [Deck], i: Size, side: Heading) -> List<Line> {
  require i < decks.size

  claim if layout.is_chain(decks) {
    every point: Point {
      if is_drop(decks, i, side, point) { is_on_any(result, point) }
    }
  }

  deck = decks[i]
  edge = deck.place.area.side(side)
  is_start = side == deck.place.heading.turned_clockwise(2)
  is_end = side == deck.place.heading
  if deck.piece.kind is :run {
    return if is_start or is_end { [] } else { [edge] }
  }

  is_wall = side is :north and edge.start.y == 0
  is_exit = is_end and i == decks.size - 1
  if is_wall or is_exit { return [] }

  var parts: List<Line> = [edge]
  if is_start and decks.get(i - 1) is some(above) {
    parts = parts.flat_map(part => without_opening(part, above.place.area))
  }

  if decks.get(i + 1) is some(below) and below.place.heading == side {
    parts = parts.flat_map(part => without_opening(part, below.place.area))
  }

  parts
}

spec fn is_on_any(lines: [Line], point: Point) -> Bool {
  any line in lines { geometry.is_along(line, point, 0, line.length) }
}

// Returns what's left of an edge on each side of a neighbour that touches it.
fn without_opening(edge: Line, neighbour: Rect) -> List<Line> {
  (from, to) = if edge.heading is :east {
    (neighbour.west - edge.start.x, neighbour.east - edge.start.x)
  } else {
    (neighbour.north - edge.start.y, neighbour.south - edge.start.y)
  }

  resume = max(to, 0)
  before = Line { ..edge, length: min(from, edge.length) }
  after = Line { ..edge, start: edge.point_at(resume), length: edge.length - resume }
  [before, after].filter(part => part.length > 0)
}

// Rounds up to a whole millimetre, so that a rail is never cut short.
fn sloping_length(level: Int, rise: Int) -> Int {
  claim result >= 0 and result * result >= level * level + rise * rise
  claim result == 0 or (result - 1) * (result - 1) < level * level + rise * rise

  squared = level * level + rise * rise
  root = squared.isqrt()
  if root * root == squared { root } else { root + 1 }
}

// Rails that meet at the same height share a post.
pub fn posts_of(design: Plan, terrain: Terrain, decks: [Deck], rails: [Rail]) -> List<Post> {
  require every rail in rails { rail.deck < decks.size }

  // **No wide gaps.** Each rail has posts at its ends, and no further apart than was entered.
  claim every rail in rails { is_carried(rail, decks, result, design.limits.post_spacing) }

  // Each post reaches from the ground to the handrail's height above the deck.
  claim every post in result { is_right_height(post, decks, design, terrain) }

  var posts = List<Post>(), taken = Set<(Point, Int)>()
  for at, rail in rails {
    invariant every post in posts { is_right_height(post, decks, design, terrain) }
    invariant every key in taken {
      any post in posts { (post.point, post.surface) == key }
    }

    invariant every done in rails[..at] {
      is_carried(done, decks, posts, design.limits.post_spacing)
    }

    points = rail.line.stations(design.limits.post_spacing)
    for point in points {
      surface = decks[rail.deck].height_at(point)
      if taken.has((point, surface)) { continue }

      taken.add((point, surface))
      level = terrain.height_at(point)
      height = surface + design.limits.rail_height - level
      posts.push(Post { deck: rail.deck, point, ground: level, surface, height })
    }

    prove every done in rails[..at] { is_carried(done, decks, posts, design.limits.post_spacing) }
    proof stations_carry(rail, decks, posts, points, design.limits.post_spacing)
  }

  posts
}

// The stretches are cut off at the rail's end, so the last of them asks for a post there.
spec fn is_carried(rail: Rail, decks: [Deck], posts: [Post], spacing: Int) -> Bool {
  has_post(rail, decks, posts, 0, 0) and every from in 0..=rail.line.length {
    has_post(rail, decks, posts, from, from + spacing - 1)
  }
}

// A post of another deck only counts if it's at this one's height.
spec fn has_post(rail: Rail, decks: [Deck], posts: [Post], from: Int, to: Int) -> Bool {
  rail.deck < decks.size and any post in posts {
    geometry.is_along(rail.line, post.point, from, to)
      and post.surface == decks[rail.deck].height_at(post.point)
  }
}

spec fn is_right_height(post: Post, decks: [Deck], design: Plan, terrain: Terrain) -> Bool {
  post.deck < decks.size
    and post.ground == terrain.height_at(post.point)
    and post.surface == decks[post.deck].height_at(post.point)
    and post.ground + post.height == post.surface + design.limits.rail_height
}

proof fn stations_carry(rail: Rail, decks: [Deck], posts: [Post], points: [Point], spacing: Int) {
  require rail.deck < decks.size and geometry.are_spread_along(rail.line, points, spacing)
  require every point in points {
    any post in posts {
      post.point == point and post.surface == decks[rail.deck].height_at(point)
    }
  }

  claim is_carried(rail, decks, posts, spacing)
}
