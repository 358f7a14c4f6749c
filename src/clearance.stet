// Finds the lengths of run that leave a route clear of the yard's edges, the obstacles and itself.
import ./geometry { Heading, Rect }
import ./layout { Place }
import ./plan { Length, Piece, Plan, max_length }
import ./routes { Leg, Route, length_step, shortest_run }

// The start of a ramp. `lengths` are those of its new runs so far, and `top` is its last landing.
pub type Clearance { taken: List<Rect>, top: Place, lengths: List<Length>, longest_run: Int }

pub fn Clearance.of(kept: Plan) -> Clearance {
  places = layout.place_all(kept)
  Clearance {
    taken: surroundings(kept.yard.area())
      + kept.obstacles.map(obstacle => obstacle.area())
      + places.map(place => place.area),
    top: places.last() else panic("a landing is kept"),
    lengths: [],
    longest_run: kept.limits.max_run / length_step * length_step,
  }
}

// A piece that starts in the yard and reaches out of it overlaps one of these.
fn surroundings(yard: Rect) -> List<Rect> {
  around = Rect { west: -1, north: -1, east: yard.east + 1, south: yard.south + 1 }
  [
    Rect { ..around, south: yard.north },
    Rect { ..around, west: yard.east },
    Rect { ..around, north: yard.south },
    Rect { ..around, east: yard.west },
  ]
}

// Returns how long the next run can be.
pub fn Clearance.room_for(self, run: Piece) -> Int { min(@room_ahead(run), @longest_run) }

fn Clearance.room_ahead(self, run: Piece) -> Int {
  lane = layout.place_after(@top, Piece { ..run, length: max_length })
  var room = max_length
  for area in @taken {
    if area.overlaps(lane.area) {
      room = min(room, distance_along(lane.area, lane.heading, area))
    }
  }

  room
}

fn distance_along(lane: Rect, heading: Heading, area: Rect) -> Int {
  match heading {
    :north => lane.south - area.south
    :east => area.west - lane.west
    :south => area.north - lane.north
    :west => lane.east - area.east
  }
}

// Visits each ramp that fits, with its way out, whose runs begin with the chosen lengths and add up
// to `total`. It's given the lengths and the last landing. Returns false once no greater total
// fits.
pub fn Clearance.each_fit(
  self,
  route: Route,
  chosen: [Length],
  total: Int,
  visit: fn([Length], Place),
) -> Bool {
  var start = copy self
  for i, length in chosen {
    if length > start.room_for(route.legs[i].run) or not start.add(route.legs[i], length) {
      return false
    }
  }

  start.share(route.legs[chosen.size..], total - chosen.sum(), visit)
}

fn Clearance.share(edit self, legs: [Leg], total: Int, visit: fn([Length], Place)) -> Bool {
  if legs.size == 1 { return @finish(legs[0], total, visit) }

  (top, room, later) = (@top, @room_for(legs[0].run), legs.size - 1)
  (least, most) = (max(total - later * @longest_run, shortest_run), total - later * shortest_run)
  var can_grow = most + length_step <= room
  for length in least..=min(most, room) by length_step {
    if not @add(legs[0], length) { continue }
    if @share(legs[1..], total - length, visit) { can_grow = true }

    @taken.truncate(@taken.size - 2)
    _ = @lengths.pop()
    @top = top
  }

  can_grow
}

// The last landing and the way out are as wide as the run, and in line with it.
fn Clearance.finish(edit self, leg: Leg, length: Int, visit: fn([Length], Place)) -> Bool {
  room = min(@room_ahead(leg.run) - leg.landing.length - leg.run.width, @longest_run)
  if length <= room {
    @lengths.push(length)
    visit(@lengths, @places_of(leg, length).1)
    _ = @lengths.pop()
  }

  length + length_step <= room
}

// There has to be room for the run. Returns false, and adds nothing, if its landing doesn't fit.
fn Clearance.add(edit self, leg: Leg, length: Length) -> Bool {
  (run, landing) = @places_of(leg, length)
  if @taken.any(area => area.overlaps(landing.area)) { return false }

  @taken.extend([run.area, landing.area])
  @lengths.push(length)
  @top = landing
  true
}

fn Clearance.places_of(self, leg: Leg, length: Length) -> (Place, Place) {
  run = layout.place_after(@top, Piece { ..leg.run, length })
  (run, layout.place_after(run, leg.landing))
}
