// Judges the far end of the last landing: the lip there, and the square of ground beyond it.
import ./clashes
import ./geometry { Heading, Line, Point, Rect }
import ./ground { Terrain }
import ./layout { Deck, Place }
import ./plan { Limits, Plan }
import ./problem { Hindrance, Problem }

// The ground is no further above or below the deck, at any millimetre of its far end.
pub spec fn is_within_lip(last: Deck, terrain: Terrain, lip: Int) -> Bool {
  edge = last.place.area.side(last.place.heading)
  every point: Point {
    if geometry.is_along(edge, point, 0, edge.length) {
      -lip <= terrain.height_at(point) - last.bottom() <= lip
    }
  }
}

pub spec fn has_way_out(design: Plan, terrain: Terrain, decks: [Deck], last: Deck) -> Bool {
  is_way_out(square_beyond(last.place, design.limits.min_width), design, terrain, decks, last)
}

pub spec fn is_way_out(
  exit: Rect,
  design: Plan,
  terrain: Terrain,
  decks: [Deck],
  last: Deck,
) -> Bool {
  is_at_far_end(exit, last.place, design.limits.min_width)
    and is_clear(exit, design, terrain, decks, last)
}

spec fn is_at_far_end(square: Rect, last: Place, side: Int) -> Bool {
  shared = min(side, last.area.breadth(last.heading))
  square.east - square.west == side
    and square.south - square.north == side
    and layout.follows(Place { area: square, heading: last.heading }, :straight, last)
    and geometry.are_in_line(square, last.area, last.heading, shared)
}

// The square is in the yard, clear of obstacles and the ramp, and no steeper than the limits allow.
spec fn is_clear(square: Rect, design: Plan, terrain: Terrain, decks: [Deck], last: Deck) -> Bool {
  clashes.is_in_yard(square, design.yard)
    and clashes.is_free(square, design.obstacles, decks)
    and is_gentle(square, design, terrain, last)
}

// The ground is within the slope at each measured height, and in every 250 mm of each edge. Nowhere
// on an edge is it out by more than a millimetre.
spec fn is_gentle(square: Rect, design: Plan, terrain: Terrain, last: Deck) -> Bool {
  (every spot in design.spots {
    if square.west <= spot.x <= square.east and square.north <= spot.y <= square.south {
      is_within_slope(Point { x: spot.x, y: spot.y }, 0, design.limits, terrain, last)
    }
  })
    and every side in Heading.all {
      is_edge_within_slope(square.side(side), 250, 0, design.limits, terrain, last)
        and is_edge_within_slope(square.side(side), 1, 1, design.limits, terrain, last)
    }
}

spec fn is_edge_within_slope(
  edge: Line,
  gap: Int,
  slack: Int,
  limits: Limits,
  terrain: Terrain,
  last: Deck,
) -> Bool {
  every from in 0..=edge.length {
    any point: Point {
      geometry.is_along(edge, point, from, from + gap - 1)
        and is_within_slope(point, slack, limits, terrain, last)
    }
  }
}

// The lip and the steepest slope can make up the height between the far end and the ground there.
spec fn is_within_slope(
  point: Point,
  slack: Int,
  limits: Limits,
  terrain: Terrain,
  last: Deck,
) -> Bool {
  area = last.place.area
  distance = match last.place.heading {
    :north => area.north - point.y
    :east => point.x - area.east
    :south => point.y - area.south
    :west => area.west - point.x
  }

  rise = terrain.height_at(point) - last.bottom()
  (max(rise, -rise) - limits.max_lip - slack) * limits.steepest.units <= distance * 100
}

// There's a square at the far end that's in line with the whole way in, provided that there's a
// straight way across. It's either clear, or the way out itself, which `has_way_out` requires to be
// clear.
pub spec fn has_straight_way_out(
  design: Plan,
  terrain: Terrain,
  decks: [Deck],
  way_in: [Rect],
  last: Deck,
) -> Bool {
  (place, side) = (last.place, design.limits.min_width)
  not is_straight(way_in, place, side) or any exit: Rect {
    is_at_far_end(exit, place, side)
      and (every above in way_in { geometry.are_in_line(exit, above, place.heading, side) })
      and (exit == square_beyond(place, side) or is_clear(exit, design, terrain, decks, last))
  }
}

pub spec fn is_straight(way_in: [Rect], last: Place, width: Int) -> Bool {
  last.area.breadth(last.heading) >= width and every above in way_in {
    geometry.are_in_line(above, last.area, last.heading, width)
      and every other in way_in { geometry.are_in_line(above, other, last.heading, width) }
  }
}

pub fn problems_of(design: Plan, terrain: Terrain, decks: [Deck], last: Deck) -> List<Problem> {
  claim if result.is_empty() {
    is_within_lip(last, terrain, design.limits.max_lip)
      and has_way_out(design, terrain, decks, last)
  }

  var found = List<Problem>()
  lip = greatest_lip(last, terrain)
  if lip > design.limits.max_lip { found.push(:lip(lip)) }

  exit = square_beyond(last.place, design.limits.min_width)
  if hindrance_in(exit, design, terrain, decks, last) is some(why) { found.push(:no_way_out(why)) }
  found
}

// The far end has no rail, so every millimetre of it is tried.
fn greatest_lip(last: Deck, terrain: Terrain) -> Int {
  claim is_within_lip(last, terrain, result)

  edge = last.place.area.side(last.place.heading)
  var greatest = 0
  for distance in 0..edge.length + 1 {
    invariant every point: Point {
      if geometry.is_along(edge, point, 0, distance - 1) {
        -greatest <= terrain.height_at(point) - last.bottom() <= greatest
      }
    }

    greatest = max(greatest, (terrain.height_at(edge.point_at(distance)) - last.bottom()).abs())
  }

  greatest
}

// The way out is a square in the middle of the far end.
pub fn square_beyond(last: Place, side: Int) -> Rect {
  last.area.beyond(last.heading, (last.area.breadth(last.heading) - side) / 2, side, side)
}

// Returns the first reason why a square at the far end isn't clear.
fn hindrance_in(
  exit: Rect,
  design: Plan,
  terrain: Terrain,
  decks: [Deck],
  last: Deck,
) -> Hindrance? {
  claim if result is none { is_clear(exit, design, terrain, decks, last) }

  is_blocked = exit.north < 0
    or design.obstacles.any(obstacle => exit.overlaps(obstacle.area()))
    or decks.any(deck => exit.overlaps(deck.place.area))
  if is_blocked { return :blocked }
  if not design.yard.area().encloses(exit) { return :outside_yard }
  if is_too_steep(exit, design, terrain, last) { :too_steep } else { none }
}

fn is_too_steep(exit: Rect, design: Plan, terrain: Terrain, last: Deck) -> Bool {
  claim result or is_gentle(exit, design, terrain, last)

  limits = design.limits
  design.spots.any(
    spot => exit.has(spot.point()) and excess_at(spot.point(), limits, terrain, last) > 0
  ) or Heading.all.any(side => is_edge_too_steep(exit.side(side), limits, terrain, last))
}

// A narrow drain could pass between the samples, so the rest of the edge is tried too. That gets a
// millimetre more, or rounding would fail an even slope that's just within the limit.
fn is_edge_too_steep(edge: Line, limits: Limits, terrain: Terrain, last: Deck) -> Bool {
  claim result or is_edge_within_slope(edge, 250, 0, limits, terrain, last)
  claim result or is_edge_within_slope(edge, 1, 1, limits, terrain, last)

  edge.stations(ground.sample_gap).any(point => excess_at(point, limits, terrain, last) > 0)
    or edge.stations(1).any(point => excess_at(point, limits, terrain, last) > 1)
}

// Returns how much further the ground is from the far end's height than the limits allow there.
pub fn excess_at(point: Point, limits: Limits, terrain: Terrain, last: Deck) -> Int {
  claim if result <= 0 { is_within_slope(point, 0, limits, terrain, last) }
  claim if result <= 1 { is_within_slope(point, 1, limits, terrain, last) }

  (end, heading) = (last.place.far_end(), last.place.heading)
  distance = (point.x - end.x) * heading.dx + (point.y - end.y) * heading.dy
  allowed = limits.max_lip + (distance * 100).floor_div(limits.steepest.units)
  (terrain.height_at(point) - last.bottom()).abs() - allowed
}

// Returns whether someone who comes straight across the last landing is stopped, and has to move
// sideways to reach the way out. `way_in` has the areas that they have to keep in line with.
pub fn is_to_one_side(
  design: Plan,
  terrain: Terrain,
  decks: [Deck],
  way_in: [Rect],
  last: Deck,
) -> Bool {
  claim result or has_straight_way_out(design, terrain, decks, way_in, last)

  (place, side) = (last.place, design.limits.min_width)
  exit = square_beyond(place, side)
  var ahead = exit
  for at, above in way_in {
    invariant if is_straight(way_in, place, side) {
      is_at_far_end(ahead, place, side)
        and every done in way_in[..at] { geometry.are_in_line(ahead, done, place.heading, side) }
    }

    ahead = ahead.lined_up_with(above, place.heading)
  }

  ahead != exit and hindrance_in(ahead, design, terrain, decks, last) is not none
}
