// Finds where a ramp runs into the yard's edges, an obstacle, the ground or itself.
import ./geometry { Heading, Line, Point, Rect }
import ./ground { Terrain }
import ./layout { Deck, Place }
import ./plan { Limits, Obstacle, Plan, Spot, Yard }
import ./problem { Hindrance, Problem }

const ground_sample_gap = 250

pub spec fn fits_site(design: Plan, terrain: Terrain, decks: [Deck], i: Int) -> Bool {
  if not 0 <= i < decks.size { return false }

  area = decks[i].place.area
  is_in_yard(area, design.yard)
    and is_free(area, design.obstacles, decks[..i])
    and is_within_depth(decks[i], terrain, design.spots, design.limits.max_dig)
    and (i < decks.size - 1 or is_within_lip(decks[i], terrain, design.limits.max_lip))
    and (i < decks.size - 1 or has_way_out(design, terrain, decks, decks[i]))
}

spec fn is_in_yard(area: Rect, yard: Yard) -> Bool {
  area.west >= 0 and area.north >= 0 and area.east <= yard.width and area.south <= yard.depth
}

// The area lies wholly to one side of each obstacle and each deck.
spec fn is_free(area: Rect, obstacles: [Obstacle], decks: [Deck]) -> Bool {
  (every obstacle in obstacles {
    area.east <= obstacle.x
      or area.south <= obstacle.y
      or area.west >= obstacle.x + obstacle.width
      or area.north >= obstacle.y + obstacle.depth
  })
    and every deck in decks {
      area.east <= deck.place.area.west
        or area.south <= deck.place.area.north
        or area.west >= deck.place.area.east
        or area.north >= deck.place.area.south
    }
}

// The deck is no deeper at any measured height on it, or along any of its edges.
spec fn is_within_depth(deck: Deck, terrain: Terrain, spots: [Spot], depth: Int) -> Bool {
  area = deck.place.area
  (every spot in spots {
    if area.west <= spot.x <= area.east and area.north <= spot.y <= area.south {
      depth_at(deck, terrain, Point { x: spot.x, y: spot.y }) <= depth
    }
  }) and every side in Heading.all { is_edge_within_depth(deck, terrain, area.side(side), depth) }
}

// Every 250 mm of the edge has a point that's no deeper. The figure is that of NOTES.md.
spec fn is_edge_within_depth(deck: Deck, terrain: Terrain, edge: Line, depth: Int) -> Bool {
  every from in 0..=edge.length {
    any point: Point {
      geometry.is_along(edge, point, from, from + 249) and depth_at(deck, terrain, point) <= depth
    }
  }
}

spec fn depth_at(deck: Deck, terrain: Terrain, point: Point) -> Int {
  terrain.height_at(point) - deck.height_at(point)
}

// The ground is no further above or below the deck, at any millimetre of its far end.
pub spec fn is_within_lip(last: Deck, terrain: Terrain, lip: Int) -> Bool {
  edge = last.place.area.side(last.place.heading)
  every point: Point {
    if geometry.is_along(edge, point, 0, edge.length) {
      -lip <= terrain.height_at(point) - last.bottom() <= lip
    }
  }
}

// The square is in the yard, clear of obstacles and the ramp, and no steeper than the limits allow.
spec fn is_clear(square: Rect, design: Plan, terrain: Terrain, decks: [Deck], last: Deck) -> Bool {
  is_in_yard(square, design.yard)
    and is_free(square, design.obstacles, decks)
    and is_gentle(square, design, terrain, last)
}

// The ground is in reach at each measured height, and in every 250 mm of each edge. Nowhere on an
// edge is it out by more than a millimetre.
spec fn is_gentle(square: Rect, design: Plan, terrain: Terrain, last: Deck) -> Bool {
  (every spot in design.spots {
    if square.west <= spot.x <= square.east and square.north <= spot.y <= square.south {
      is_in_reach(Point { x: spot.x, y: spot.y }, 0, design.limits, terrain, last)
    }
  })
    and every side in Heading.all {
      is_edge_in_reach(square.side(side), 250, 0, design.limits, terrain, last)
        and is_edge_in_reach(square.side(side), 1, 1, design.limits, terrain, last)
    }
}

spec fn is_edge_in_reach(
  edge: Line,
  gap: Int,
  slack: Int,
  limits: Limits,
  terrain: Terrain,
  last: Deck,
) -> Bool {
  every from in 0..=edge.length {
    any point: Point {
      geometry.is_along(edge, point, from, from + gap - 1)
        and is_in_reach(point, slack, limits, terrain, last)
    }
  }
}

// The lip and the steepest slope can make up the height between the far end and the ground there.
spec fn is_in_reach(
  point: Point,
  slack: Int,
  limits: Limits,
  terrain: Terrain,
  last: Deck,
) -> Bool {
  area = last.place.area
  distance = match last.place.heading {
    :north => area.north - point.y
    :east => point.x - area.east
    :south => point.y - area.south
    :west => area.west - point.x
  }

  rise = terrain.height_at(point) - last.bottom()
  (max(rise, -rise) - limits.max_lip - slack) * limits.steepest.units <= distance * 100
}

spec fn has_way_out(design: Plan, terrain: Terrain, decks: [Deck], last: Deck) -> Bool {
  is_way_out(way_out(last.place, design.limits.min_width), design, terrain, decks, last)
}

pub spec fn is_way_out(
  exit: Rect,
  design: Plan,
  terrain: Terrain,
  decks: [Deck],
  last: Deck,
) -> Bool {
  is_at_far_end(exit, last.place, design.limits.min_width)
    and is_clear(exit, design, terrain, decks, last)
}

// There's a square at the far end that's in line with the whole way in, provided that there's a
// straight way across. It's either clear, or the way out itself, which `fits_site` requires to be
// clear.
pub spec fn has_straight_way_out(
  design: Plan,
  terrain: Terrain,
  decks: [Deck],
  way_in: [Deck],
  last: Deck,
) -> Bool {
  (place, side) = (last.place, design.limits.min_width)
  not is_straight(way_in, place, side) or any exit: Rect {
    is_at_far_end(exit, place, side)
      and (every above in way_in {
        geometry.are_in_line(exit, above.place.area, place.heading, side)
      })
      and (exit == way_out(place, side) or is_clear(exit, design, terrain, decks, last))
  }
}

pub spec fn is_straight(way_in: [Deck], last: Place, width: Int) -> Bool {
  last.area.breadth(last.heading) >= width and every above in way_in {
    geometry.are_in_line(above.place.area, last.area, last.heading, width)
      and every other in way_in {
        geometry.are_in_line(above.place.area, other.place.area, last.heading, width)
      }
  }
}

spec fn is_at_far_end(square: Rect, last: Place, side: Int) -> Bool {
  shared = min(side, last.area.breadth(last.heading))
  square.east - square.west == side
    and square.south - square.north == side
    and layout.follows(Place { area: square, heading: last.heading }, :straight, last)
    and geometry.are_in_line(square, last.area, last.heading, shared)
}

pub fn clashes_of(design: Plan, terrain: Terrain, decks: [Deck], i: Size) -> List<Problem> {
  require i < decks.size

  claim if result.is_empty() { fits_site(design, terrain, decks, i) }

  area = decks[i].place.area
  var found = List<Problem>()
  if not design.yard.area().encloses(area) { found.push(:outside_yard) }
  if design.obstacles.find_where(obstacle => area.overlaps(obstacle.area())) is some(index) {
    found.push(:hits_obstacle(index))
  }

  if decks[..i].find_where(above => area.overlaps(above.place.area)) is some(index) {
    found.push(:hits_piece(index))
  }

  depth = depth_in_ground(decks[i], terrain, design.spots)
  if depth > design.limits.max_dig { found.push(:buried(depth)) }
  if i < decks.size - 1 { return found }

  lip = greatest_lip(decks[i], terrain)
  if lip > design.limits.max_lip { found.push(:lip(lip)) }

  exit = way_out(decks[i].place, design.limits.min_width)
  if hindrance_in(exit, design, terrain, decks, decks[i]) is some(why) {
    found.push(:no_way_out(why))
  }

  found
}

// A quick part of `clashes_of`, for a search.
pub fn has_buried_corner(deck: Deck, limits: Limits, terrain: Terrain) -> Bool {
  deck.place.area.corners()
    .any(corner => terrain.height_at(corner) - deck.height_at(corner) > limits.max_dig)
}

// Another quick part of it. The near corners of the way out are on the far end, and so try the lip.
pub fn has_bad_corner_at_way_out(last: Deck, limits: Limits, terrain: Terrain) -> Bool {
  way_out(last.place, limits.min_width)
    .corners()
    .any(corner => excess_at(corner, limits, terrain, last) > 0)
}

// The ground's peaks are all at measured spots, so it's tried at those and along the deck's edges.
fn depth_in_ground(deck: Deck, terrain: Terrain, spots: [Spot]) -> Int {
  claim is_within_depth(deck, terrain, spots, result)

  area = deck.place.area
  var deepest = 0
  for spot in spots {
    if area.has(spot.point()) {
      deepest = max(deepest, terrain.height_at(spot.point()) - deck.height_at(spot.point()))
    }
  }

  for side in Heading.all {
    deepest = max(deepest, depth_along(deck, terrain, area.side(side)))
  }

  deepest
}

fn depth_along(deck: Deck, terrain: Terrain, edge: Line) -> Int {
  claim is_edge_within_depth(deck, terrain, edge, result)

  points = edge.stations(ground_sample_gap)
  var deepest = 0
  for at, point in points {
    invariant every tried in points[..at] { depth_at(deck, terrain, tried) <= deepest }

    deepest = max(deepest, terrain.height_at(point) - deck.height_at(point))
  }

  deepest
}

// The far end has no rail, so every millimetre of it is tried.
fn greatest_lip(last: Deck, terrain: Terrain) -> Int {
  claim is_within_lip(last, terrain, result)

  edge = last.place.area.side(last.place.heading)
  var greatest = 0
  for distance in 0..edge.length + 1 {
    invariant every point: Point {
      if geometry.is_along(edge, point, 0, distance - 1) {
        -greatest <= terrain.height_at(point) - last.bottom() <= greatest
      }
    }

    greatest = max(greatest, (terrain.height_at(edge.point_at(distance)) - last.bottom()).abs())
  }

  greatest
}

// The way out is a square in the middle of the far end.
fn way_out(last: Place, side: Int) -> Rect {
  last.area.beyond(last.heading, (last.area.breadth(last.heading) - side) / 2, side, side)
}

// Returns the first reason why a square at the far end isn't clear.
fn hindrance_in(
  exit: Rect,
  design: Plan,
  terrain: Terrain,
  decks: [Deck],
  last: Deck,
) -> Hindrance? {
  claim if result is none { is_clear(exit, design, terrain, decks, last) }

  is_blocked = exit.north < 0
    or design.obstacles.any(obstacle => exit.overlaps(obstacle.area()))
    or decks.any(deck => exit.overlaps(deck.place.area))
  if is_blocked { return :blocked }
  if not design.yard.area().encloses(exit) { return :outside_yard }
  if is_too_steep(exit, design, terrain, last) { :too_steep } else { none }
}

fn is_too_steep(exit: Rect, design: Plan, terrain: Terrain, last: Deck) -> Bool {
  claim result or is_gentle(exit, design, terrain, last)

  limits = design.limits
  design.spots.any(
    spot => exit.has(spot.point()) and excess_at(spot.point(), limits, terrain, last) > 0
  ) or Heading.all.any(side => is_edge_too_steep(exit.side(side), limits, terrain, last))
}

// A narrow drain could pass between the samples, so the rest of the edge is tried too. That gets a
// millimetre more, or rounding would fail an even slope that's just within the limit.
fn is_edge_too_steep(edge: Line, limits: Limits, terrain: Terrain, last: Deck) -> Bool {
  claim result or is_edge_in_reach(edge, 250, 0, limits, terrain, last)
  claim result or is_edge_in_reach(edge, 1, 1, limits, terrain, last)

  edge.stations(ground_sample_gap).any(point => excess_at(point, limits, terrain, last) > 0)
    or edge.stations(1).any(point => excess_at(point, limits, terrain, last) > 1)
}

// Returns how much further the ground is from the far end's height than the limits allow there.
fn excess_at(point: Point, limits: Limits, terrain: Terrain, last: Deck) -> Int {
  claim if result <= 0 { is_in_reach(point, 0, limits, terrain, last) }
  claim if result <= 1 { is_in_reach(point, 1, limits, terrain, last) }

  (end, heading) = (last.place.far_end(), last.place.heading)
  distance = (point.x - end.x) * heading.dx + (point.y - end.y) * heading.dy
  allowed = limits.max_lip + (distance * 100).floor_div(limits.steepest.units)
  (terrain.height_at(point) - last.bottom()).abs() - allowed
}

// Returns whether someone who comes straight across the last landing is stopped, and has to move
// sideways to reach the way out.
pub fn is_exit_to_one_side(
  design: Plan,
  terrain: Terrain,
  decks: [Deck],
  way_in: [Deck],
  last: Deck,
) -> Bool {
  claim result or has_straight_way_out(design, terrain, decks, way_in, last)

  (place, side) = (last.place, design.limits.min_width)
  exit = way_out(place, side)
  var ahead = exit
  for at, above in way_in {
    invariant if is_straight(way_in, place, side) {
      is_at_far_end(ahead, place, side) and every done in way_in[..at] {
        geometry.are_in_line(ahead, done.place.area, place.heading, side)
      }
    }

    ahead = ahead.lined_up_with(above.place.area, place.heading)
  }

  ahead != exit and hindrance_in(ahead, design, terrain, decks, last) is not none
}
