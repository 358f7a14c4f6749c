// Finds where a ramp runs into the yard's edges, an obstacle, the ground or itself.
import ./geometry { Heading }
import ./ground
import ./layout { Deck, Place }
import ./plan { Plan, Spot }
import ./problem { Problem }

const ground_sample_gap = 250

pub spec fn fits_site(design: Plan, decks: [Deck], i: Int) -> Bool {
  if not 0 <= i < decks.size { return false }

  area = decks[i].place.area
  design.yard.area().encloses(area)
    and (every obstacle in design.obstacles { not area.overlaps(obstacle.area()) })
    and (every j in 0..i { not area.overlaps(decks[j].place.area) })
    and depth_in_ground(decks[i], design.spots) <= design.limits.max_dig
}

pub fn clashes_of(design: Plan, decks: [Deck], i: Size) -> List<Problem> {
  require i < decks.size

  claim if result.is_empty() { fits_site(design, decks, i) }

  area = decks[i].place.area
  var found = List<Problem>()
  if not design.yard.area().encloses(area) { found.push(:outside_yard) }
  if design.obstacles.find_where(obstacle => area.overlaps(obstacle.area())) is some(index) {
    found.push(:hits_obstacle(index))
  }

  if decks[..i].find_where(above => area.overlaps(above.place.area)) is some(index) {
    found.push(:hits_piece(index))
  }

  depth = depth_in_ground(decks[i], design.spots)
  if depth > design.limits.max_dig { found.push(:buried(depth)) }
  if i == decks.size - 1 and is_exit_blocked(design, decks, decks[i].place) {
    found.push(:exit_blocked)
  }

  found
}

// The ground's peaks are all at measured spots, so it's tried at those and along the deck's edges.
fn depth_in_ground(deck: Deck, spots: [Spot]) -> Int {
  area = deck.place.area
  points = Heading.all.flat_map(side => area.side(side).stations(ground_sample_gap))
    + spots.map(spot => spot.point()).filter(point => area.has(point))

  var deepest = 0
  for point in points {
    deepest = max(deepest, ground.height_at(spots, point) - deck.height_at(point))
  }

  deepest
}

// The way out is a square of the least width. It may leave the yard, but not through the building.
fn is_exit_blocked(design: Plan, decks: [Deck], last: Place) -> Bool {
  side = design.limits.min_width
  exit = last.area.beyond(last.heading, (last.area.breadth(last.heading) - side) / 2, side, side)
  exit.north < 0
    or design.obstacles.any(obstacle => exit.overlaps(obstacle.area()))
    or decks.any(deck => exit.overlaps(deck.place.area))
}
