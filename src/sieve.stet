// Quick tests that save a search from asking for the verdict on every ramp. They may let a bad ramp
// through, but must never stop one that passes.
import ./clashes
import ./ground { Terrain }
import ./layout { Deck, Place }
import ./plan { Length, Limits, Piece, Plan }
import ./review { Review }
import ./routes { Leg, length_step, shortest_run }
import ./way_out

pub type Sieve {
  kept: Plan,
  terrain: Terrain,
  // How much of the climb the kept runs can take.
  kept_capacity: Int,
  // Last landings whose lip or way out has failed. Those are slow to try, and many ramps share one.
  dead_ends: Set<Place> = Set(),
}

pub fn Sieve.of(kept: Plan) -> Sieve {
  kept_capacity = kept.pieces.sum(piece => layout.capacity(piece, kept.limits))
  Sieve { kept, terrain: Terrain.of(kept.spots), kept_capacity }
}

// Returns false if the kept pieces or this first run have a problem that nothing below can mend.
pub fn Sieve.may_start_with(self, first: Leg) -> Bool {
  var design = copy @kept
  design.pieces.extend([first.run, first.landing])
  for i, found in Review.of(design).problems[..=@kept.pieces.size] {
    // Only from the first run down do the heights depend on the rest of the ramp.
    may_move = layout.has_run(design.pieces[..=i])
    if found.any(
      problem => not (may_move and problem is :too_steep | :rises_too_far | :buried(_))
    ) {
      return false
    }
  }

  true
}

// Returns a total length below which that many new runs can't reach the ground anywhere, or none if
// they never can. The ground is nowhere above its highest measured height, or below its lowest.
pub fn Sieve.least_total(self, runs: Size) -> Int? {
  Plan { door, limits, spots, .. } = @kept
  heights = spots.map(spot => spot.height)
  (lowest, highest) = (heights.min() else 0, heights.max() else 0)
  climb = max(door.height - highest, lowest - door.height) - @kept_capacity
  if climb > runs * limits.max_rise { return none }

  needed = (climb * limits.steepest.units).ceil_div(100)
  max(needed, runs * shortest_run).round_up(length_step)
}

// Tries the climb to the last landing, and the ground at a few places around it.
pub fn Sieve.may_end_at(self, last: Place, lengths: [Length]) -> Bool {
  limits = @kept.limits
  level = @terrain.height_at(last.far_end())
  capacity = lengths.sum(
    length => layout.capacity(Piece { kind: :run, length, width: limits.min_width }, limits)
  )

  if (@kept.door.height - level).abs() > @kept_capacity + capacity { return false }

  piece = Piece { kind: :landing, length: limits.min_landing, width: limits.min_width }
  deck = Deck { piece, place: last, top: level, rise: 0 }
  not has_bad_corner_at_way_out(deck, limits, @terrain)
    and not has_buried_corner(deck, limits, @terrain)
    and not @dead_ends.has(last)
}

// Tries the whole ramp against the ground.
pub fn Sieve.may_pass(edit self, added: [Piece]) -> Bool {
  decks = @decks_with(added)
  if decks.any(deck => has_buried_corner(deck, @kept.limits, @terrain)) { return false }

  last = decks.size - 1
  for i in 0..last {
    if not clashes.clashes_of(@kept, @terrain, decks, i).is_empty() { return false }
  }

  at_foot = way_out.problems_of(@kept, @terrain, decks, decks[last])
  if at_foot.any(problem => problem is :lip(_) | :no_way_out(:too_steep)) {
    @dead_ends.add(decks[last].place)
  }

  at_foot.is_empty() and clashes.clashes_of(@kept, @terrain, decks, last).is_empty()
}

// Gives the decks that `lay_out` would, without making the terrain again for every ramp.
fn Sieve.decks_with(self, added: [Piece]) -> List<Deck> {
  // Placing the pieces doesn't need the heights or the obstacles, so those aren't copied.
  var bare = Plan { door: @kept.door, limits: @kept.limits, pieces: copy @kept.pieces }
  bare.pieces.extend(added)
  places = layout.place_all(bare)
  climb = bare.door.height - @terrain.height_at(places[places.size - 1].far_end())
  layout.decks_of(bare, places, climb)
}

// The verdict tries the corners among many other places.
fn has_buried_corner(deck: Deck, limits: Limits, terrain: Terrain) -> Bool {
  deck.place.area.corners()
    .any(corner => terrain.height_at(corner) - deck.height_at(corner) > limits.max_dig)
}

// The near corners of the way out are on the far end, and so they try the lip too.
fn has_bad_corner_at_way_out(last: Deck, limits: Limits, terrain: Terrain) -> Bool {
  way_out.square_beyond(last.place, limits.min_width)
    .corners()
    .any(corner => way_out.excess_at(corner, limits, terrain, last) > 0)
}
