// Finds where a ramp runs into the yard's edges, an obstacle, the ground or itself.
import ./geometry { Heading, Line, Point, Rect }
import ./ground { Terrain }
import ./layout { Deck }
import ./plan { Obstacle, Plan, Spot, Yard }
import ./problem { Problem }

pub spec fn fits_site(design: Plan, terrain: Terrain, decks: [Deck], i: Int) -> Bool {
  if not 0 <= i < decks.size { return false }

  area = decks[i].place.area
  is_in_yard(area, design.yard)
    and is_free(area, design.obstacles, decks[..i])
    and is_within_depth(decks[i], terrain, design.spots, design.limits.max_dig)
}

pub spec fn is_in_yard(area: Rect, yard: Yard) -> Bool {
  area.west >= 0 and area.north >= 0 and area.east <= yard.width and area.south <= yard.depth
}

// The area lies wholly to one side of each obstacle and each deck.
pub spec fn is_free(area: Rect, obstacles: [Obstacle], decks: [Deck]) -> Bool {
  (every obstacle in obstacles {
    area.east <= obstacle.x
      or area.south <= obstacle.y
      or area.west >= obstacle.x + obstacle.width
      or area.north >= obstacle.y + obstacle.depth
  })
    and every deck in decks {
      area.east <= deck.place.area.west
        or area.south <= deck.place.area.north
        or area.west >= deck.place.area.east
        or area.north >= deck.place.area.south
    }
}

// The deck is no deeper at any measured height on it, or along any of its edges.
spec fn is_within_depth(deck: Deck, terrain: Terrain, spots: [Spot], depth: Int) -> Bool {
  area = deck.place.area
  (every spot in spots {
    if area.west <= spot.x <= area.east and area.north <= spot.y <= area.south {
      depth_at(deck, terrain, Point { x: spot.x, y: spot.y }) <= depth
    }
  }) and every side in Heading.all { is_edge_within_depth(deck, terrain, area.side(side), depth) }
}

// Every 250 mm of the edge has a point that's no deeper. The figure is that of README.md.
spec fn is_edge_within_depth(deck: Deck, terrain: Terrain, edge: Line, depth: Int) -> Bool {
  every from in 0..=edge.length {
    any point: Point {
      geometry.is_along(edge, point, from, from + 249) and depth_at(deck, terrain, point) <= depth
    }
  }
}

spec fn depth_at(deck: Deck, terrain: Terrain, point: Point) -> Int {
  terrain.height_at(point) - deck.height_at(point)
}

pub fn clashes_of(design: Plan, terrain: Terrain, decks: [Deck], i: Size) -> List<Problem> {
  require i < decks.size

  claim if result.is_empty() { fits_site(design, terrain, decks, i) }

  area = decks[i].place.area
  var found = List<Problem>()
  if not design.yard.area().encloses(area) { found.push(:outside_yard) }
  if design.obstacles.find_where(obstacle => area.overlaps(obstacle.area())) is some(index) {
    found.push(:hits_obstacle(index))
  }

  if decks[..i].find_where(above => area.overlaps(above.place.area)) is some(index) {
    found.push(:hits_piece(index))
  }

  depth = depth_in_ground(decks[i], terrain, design.spots)
  if depth > design.limits.max_dig { found.push(:buried(depth)) }
  found
}

// The ground's peaks are all at measured spots, so it's tried at those and along the deck's edges.
fn depth_in_ground(deck: Deck, terrain: Terrain, spots: [Spot]) -> Int {
  claim is_within_depth(deck, terrain, spots, result)

  area = deck.place.area
  var deepest = 0
  for spot in spots {
    if area.has(spot.point()) {
      deepest = max(deepest, terrain.height_at(spot.point()) - deck.height_at(spot.point()))
    }
  }

  for side in Heading.all {
    deepest = max(deepest, depth_along(deck, terrain, area.side(side)))
  }

  deepest
}

fn depth_along(deck: Deck, terrain: Terrain, edge: Line) -> Int {
  claim is_edge_within_depth(deck, terrain, edge, result)

  points = edge.stations(ground.sample_gap)
  var deepest = 0
  for at, point in points {
    invariant every tried in points[..at] { depth_at(deck, terrain, tried) <= deepest }

    deepest = max(deepest, terrain.height_at(point) - deck.height_at(point))
  }

  deepest
}
