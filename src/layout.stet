// Works out where each run and landing lies, and how high it is.
import ./climb { Slot }
import ./geometry { Heading, Point, Rect }
import ./ground { Terrain }
import ./plan { Door, Limits, Piece, Plan, Turn }
import ./units { Units, is_close, nearest_mark }

// Where a piece lies on the plan. `heading` is the way that leads from the door.
pub data Place { area: Rect, heading: Heading }

// A piece in its place. `top` is its height at the end nearer the door, and `rise` is how much
// higher that is than its other end.
pub data Deck { piece: Piece, place: Place, top: Int, rise: Int }

pub fn Deck.bottom(self) -> Int { @top - @rise }

pub fn Deck.rise_in(self, units: Units) -> Int {
  claim is_close(units, result, @rise)
  claim result == listed_rise(self, units)

  units.difference(@top, @bottom())
}

// Returns the height of the surface at a point on it, to the nearest millimetre.
pub fn Deck.height_at(self, point: Point) -> Int {
  claim if has_size_of(@place, @piece) { is_surface_height(self, point, result) }

  end = @place.far_end()
  from_end = (end.x - point.x) * @place.heading.dx + (end.y - point.y) * @place.heading.dy
  @bottom() + (2 * @rise * from_end + @piece.length).floor_div(2 * @piece.length)
}

// The surface falls evenly from `top`, and the height is within half a millimetre of it.
pub spec fn is_surface_height(deck: Deck, point: Point, height: Int) -> Bool {
  length = deck.piece.length
  error = (deck.top - height) * length - deck.rise * distance_down(deck.place, point)
  -length <= 2 * error <= length
}

// How far a point is past the edge by which the place is entered.
pub spec fn distance_down(place: Place, point: Point) -> Int {
  match place.heading {
    :north => place.area.south - point.y
    :east => point.x - place.area.west
    :south => point.y - place.area.north
    :west => place.area.east - point.x
  }
}

// `climb` is how much higher the door is than the ground at the ramp's `foot`.
pub data Layout { terrain: Terrain, decks: List<Deck>, foot: Point, climb: Int }

pub fn Layout.climb_in(self, door: Door, units: Units) -> Int {
  claim is_close(units, result, @climb)

  units.difference(door.height, door.height - @climb)
}

pub fn lay_out(design: Plan) -> Layout {
  claim is_layout_of(result, design)
  claim result.terrain == Terrain.of(design.spots)

  // **No gaps.** Each piece has the size that was entered, and lies against the one above it.
  claim is_chain(result.decks)
  claim if result.decks.first() is some(first) {
    follows(first.place, first.piece.turn, doorway(design))
  }

  // **Exact rises.** They add up to the height between the ground at the foot and the door.
  claim result.climb == design.door.height - result.terrain.height_at(result.foot)
  claim if has_run(design.pieces) { result.decks.sum(deck => deck.rise) == result.climb }
  claim if result.decks.last() is some(last) { result.foot == last.place.far_end() }

  // **No steps.** Landings are level, and each piece starts where the one above it ends.
  claim every deck in result.decks { deck.piece.kind is :run or deck.rise == 0 }
  claim every i, deck in result.decks {
    deck.top == if i == 0 { design.door.height } else { result.decks[i - 1].bottom() }
  }

  claim if (has_run(design.pieces) or result.climb == 0) and result.decks.last() is some(last) {
    last.bottom() == result.terrain.height_at(result.foot)
  }

  // **A fair share.** If the runs can take the climb between them, none is given too much.
  claim if result.climb.abs() <= design.pieces.sum(piece => capacity(piece, design.limits)) {
    every deck in result.decks { deck.rise.abs() <= capacity(deck.piece, design.limits) }
  }

  terrain = Terrain.of(design.spots)
  places = place_all(design)
  foot = (places.last() else doorway(design)).far_end()
  height = design.door.height - terrain.height_at(foot)
  Layout { terrain, decks: decks_of(design, places, height), foot, climb: height }
}

// **Exact rises, in either unit.** As they're listed, they lead from the door to the ground.
pub proof fn listed_rises_add_up(design: Plan, ramp: Layout, units: Units) {
  require ramp == lay_out(design)

  claim ramp.climb_in(design.door, units)
    == units.nearest(design.door.height) - units.nearest(ramp.terrain.height_at(ramp.foot))
  claim if has_run(design.pieces) {
    ramp.decks.sum(deck => listed_rise(deck, units)) == ramp.climb_in(design.door, units)
  }

  if has_run(design.pieces) { rises_cancel(ramp.decks, units) }
}

// This is `rise_in`, with no overflow to stop it inside a sum.
spec fn listed_rise(deck: Deck, units: Units) -> Int {
  nearest_mark(units, deck.top) - nearest_mark(units, deck.top - deck.rise)
}

proof fn rises_cancel(decks: [Deck], units: Units) {
  require decks.size > 0
  require every i in 1..decks.size { decks[i].top == decks[i - 1].top - decks[i - 1].rise }

  spec last = decks[decks.size - 1]
  claim decks.sum(deck => listed_rise(deck, units))
    == nearest_mark(units, decks[0].top) - nearest_mark(units, last.top - last.rise)

  if decks.size > 1 { rises_cancel(decks[..decks.size - 1], units) }
}

// Hangs the pieces from the door, so that they come down by that height.
pub fn decks_of(design: Plan, places: [Place], height: Int) -> List<Deck> {
  rises = rises_for(height, design.pieces, design.limits)
  var decks = List<Deck>(), top: Int = design.door.height
  for i, piece in design.pieces {
    invariant every j in 0..i { decks[j].place == places[j] }

    decks.push(Deck { piece, place: places[i], top, rise: rises[i] })
    top -= rises[i]
  }

  decks
}

pub spec fn is_layout_of(ramp: Layout, design: Plan) -> Bool {
  ramp.decks.size == design.pieces.size
    and every i, deck in ramp.decks { deck.piece == design.pieces[i] }
}

// Each deck has its piece's size, and lies against the one above it.
pub spec fn is_chain(decks: [Deck]) -> Bool {
  every i, deck in decks {
    has_size_of(deck.place, deck.piece)
      and (i == 0 or follows(deck.place, deck.piece.turn, decks[i - 1].place))
  }
}

pub spec fn has_size_of(place: Place, piece: Piece) -> Bool {
  Rect { west, north, east, south } = place.area
  match place.heading {
    :north | :south => east - west == piece.width and south - north == piece.length
    :east | :west => east - west == piece.length and south - north == piece.width
  }
}

// The place leads the way that the turn says, and starts in line with that side of the one above.
pub spec fn follows(place: Place, turn: Turn, above: Place) -> Bool {
  (dx, dy) = (above.heading.dx, above.heading.dy)
  is_turned = match turn {
    :straight => place.heading == above.heading
    :right => place.heading.dx == -dy and place.heading.dy == dx
    :left => place.heading.dx == dy and place.heading.dy == -dx
    :back_right | :back_left => place.heading.dx == -dx and place.heading.dy == -dy
  }

  is_turned and match place.heading {
    :north => place.area.south == above.area.north
    :east => place.area.west == above.area.east
    :south => place.area.north == above.area.south
    :west => place.area.east == above.area.west
  }
}

pub fn has_run(pieces: [Piece]) -> Bool { pieces.any(piece => piece.kind is :run) }

pub fn Place.far_end(self) -> Point {
  // It's the middle of the edge by which the place is left, rounded down.
  claim match @heading {
    :north => result.y == @area.north and 0 <= @area.west + @area.east - 2 * result.x <= 1
    :south => result.y == @area.south and 0 <= @area.west + @area.east - 2 * result.x <= 1
    :west => result.x == @area.west and 0 <= @area.north + @area.south - 2 * result.y <= 1
    :east => result.x == @area.east and 0 <= @area.north + @area.south - 2 * result.y <= 1
  }

  @area.middle_of_side(@heading)
}

// The first piece leaves the doorway as each of the others leaves the piece above it.
pub fn doorway(design: Plan) -> Place { Place { area: design.door.threshold(), heading: :south } }

pub fn place_all(design: Plan) -> List<Place> {
  claim result.size == design.pieces.size
  claim every i, piece in design.pieces {
    has_size_of(result[i], piece)
      and follows(result[i], piece.turn, if i == 0 { doorway(design) } else { result[i - 1] })
  }

  var places = List<Place>()
  for piece in design.pieces {
    places.push(place_after(places.last() else doorway(design), piece))
  }

  places
}

pub fn place_after(above: Place, piece: Piece) -> Place {
  claim has_size_of(result, piece) and follows(result, piece.turn, above)

  heading = above.heading.turned_clockwise(piece.turn.quarters_clockwise)
  slack = above.area.breadth(heading) - piece.width
  indent = match piece.turn.alignment {
    :left_edge => 0
    :middle => slack / 2
    :right_edge => slack
  }

  Place {
    area: above.area.beyond(heading, indent + piece.shift, piece.width, piece.length),
    heading,
  }
}

// Returns the most that a piece can rise within the limits.
pub fn capacity(piece: Piece, limits: Limits) -> Size {
  claim if piece.kind is :run {
    every rise: Size {
      (rise <= result)
        == (rise <= limits.max_rise and rise * limits.steepest.units <= piece.length * 100)
    }
  } else {
    result == 0
  }

  if piece.kind is :landing { return 0 }
  min(piece.length * 100 / limits.steepest.units, limits.max_rise)
}

// The height is negative if the ground at the foot is above the door, and then so are the rises.
fn rises_for(height: Int, pieces: [Piece], limits: Limits) -> List<Int> {
  claim result.size == pieces.size
  claim result.sum() == if has_run(pieces) { height } else { 0 }
  claim every i, piece in pieces { piece.kind is :run or result[i] == 0 }
  claim if height.abs() <= pieces.sum(piece => capacity(piece, limits)) {
    every i, piece in pieces { result[i].abs() <= capacity(piece, limits) }
  }

  if not has_run(pieces) { return List.filled(pieces.size, 0) }

  slots = pieces.map(piece => Slot {
    length: if piece.kind is :run { piece.length } else { 0 },
    capacity: capacity(piece, limits),
  })

  rises = climb.share(height.abs(), slots)
  if height < 0 { rises.map(rise => -rise) } else { rises }
}
