// Judges a ramp against the limits that were entered.
import ./clashes
import ./crossing
import ./geometry { Point, Rect }
import ./ground { Terrain }
import ./layout { Deck, Layout }
import ./plan { Limits, Plan }
import ./problem { Problem }
import ./rails
import ./turning { Room }
import ./way_out

// `problems` has a list for each deck, and `turns` has the room on each where a wheelchair turns.
pub type Review {
  pub readonly ramp: Layout,
  pub readonly problems: List<List<Problem>>,
  pub readonly turns: List<Room?>,
}
  claim @problems.size == @ramp.decks.size
  claim @turns.size == @ramp.decks.size

pub fn Review.passes(self) -> Bool {
  not @problems.is_empty() and @problems.all(found => found.is_empty())
}

pub fn Review.problem_count(self) -> Int { @problems.sum(found => found.size) }

pub fn Review.of(design: Plan) -> Review {
  claim result.ramp == layout.lay_out(design)

  // **A pass means that every limit is met.**
  claim if result.passes() {
    every i in 0..result.ramp.decks.size {
      meets_limits(design, result.ramp.terrain, result.ramp.decks, i)
    }
  }

  // Nobody is left at a step, at either end of a ramp that passes.
  claim if result.passes() {
    result.ramp.decks.first() is some(first)
      and first.top == design.door.height
      and result.ramp.decks.last() is some(last)
      and last.bottom() == result.ramp.terrain.height_at(last.place.far_end())
  }

  // No wheel meets more than the greatest lip, wherever it leaves the far end.
  claim if result.passes() {
    result.ramp.decks.last() is some(last)
      and way_out.is_within_lip(last, result.ramp.terrain, design.limits.max_lip)
  }

  // There's no step where one piece meets the next.
  claim if result.passes() {
    every i in 1..result.ramp.decks.size {
      is_flush(result.ramp.decks[i - 1], result.ramp.decks[i])
    }
  }

  // Nobody has to move sideways without room to turn, however the floor is cut into landings.
  claim if result.passes() {
    needs_no_sidestep(design, result.ramp.terrain, result.ramp.decks)
  }

  // The door opens fully, without meeting a handrail.
  claim if result.passes() {
    every i in 0..result.ramp.decks.size { rails.lets_door_open(result.ramp.decks, i, design.door) }
  }

  // The open door doesn't shut anyone off from the turning square.
  claim if result.passes() {
    result.ramp.decks.first() is some(first) and turning.can_turn_at_door(design, first.place.area)
  }

  // The way across a landing has the least width, whichever way it goes.
  claim if result.passes() {
    every i in 0..result.ramp.decks.size { crossing.has_way_across(design, result.ramp.decks, i) }
  }

  ramp = layout.lay_out(design)
  turns =
    List.filled_by(ramp.decks.size, i => crossing.turn_on(design, ramp.terrain, ramp.decks, i))
  var problems =
    List.filled_by(ramp.decks.size, i => problems_of(design, ramp.terrain, ramp.decks, i, turns[i]))
  if edit problems.last() is some(last) and ramp.climb != 0 and not layout.has_run(design.pieces) {
    // Until there's a run to reach the ground, a lip or a steep way out would only say the same.
    last.retain(found => found is not :lip(_) | :no_way_out(:too_steep))
    last.push(:ends_off_ground)
  }

  judged = Review { ramp, problems, turns }
  prove if judged.passes() {
    needs_no_sidestep(design, judged.ramp.terrain, judged.ramp.decks)
  } by {
    good_decks_need_no_sidestep(design, judged.ramp.terrain, judged.ramp.decks)
  }

  judged
}

// Wherever the two touch, the upper one has finished its descent and the lower one hasn't begun.
spec fn is_flush(above: Deck, below: Deck) -> Bool {
  below.top == above.top - above.rise and every point: Point {
    if above.place.area.has(point) and below.place.area.has(point) {
      (above.rise == 0 or layout.distance_down(above.place, point) == above.piece.length)
        and layout.distance_down(below.place, point) == 0
    }
  }
}

// Pieces with nowhere to turn between them are in line, and so is a way out that's clear.
spec fn needs_no_sidestep(design: Plan, terrain: Terrain, decks: [Deck]) -> Bool {
  width = design.limits.min_width
  (every to in 0..decks.size {
    every from in 0..to {
      if crossing.is_cramped_between(design, decks, from, to) {
        geometry.are_in_line(
          decks[from].place.area,
          decks[to].place.area,
          decks[to].place.heading,
          width,
        )
      }
    }
  })
    and decks.last() is some(last)
    and any exit: Rect {
      way_out.is_way_out(exit, design, terrain, decks, last) and every from in 0..decks.size {
        if crossing.is_cramped_between(design, decks, from, decks.size) {
          geometry.are_in_line(exit, decks[from].place.area, last.place.heading, width)
        }
      }
    }
}

spec fn meets_limits(design: Plan, terrain: Terrain, decks: [Deck], i: Int) -> Bool {
  0 <= i < decks.size
    and decks[i].piece.width >= design.limits.min_width
    and is_joined(design, decks, i)
    and clashes.fits_site(design, terrain, decks, i)
    and (i < decks.size - 1 or way_out.is_within_lip(decks[i], terrain, design.limits.max_lip))
    and (i < decks.size - 1 or way_out.has_way_out(design, terrain, decks, decks[i]))
    and match decks[i].piece.kind {
      :run => is_good_run(design, decks, i)
      :landing => is_good_landing(design, terrain, decks, i)
    }
}

spec fn is_good_run(design: Plan, decks: [Deck], i: Int) -> Bool {
  0 < i < decks.size - 1
    and decks[i - 1].piece.kind is :landing
    and decks[i + 1].piece.kind is :landing
    and decks[i].piece.length <= design.limits.max_run
    and -design.limits.max_rise <= decks[i].rise <= design.limits.max_rise
    and max(decks[i].rise, -decks[i].rise) * design.limits.steepest.units
      <= decks[i].piece.length * 100
    and turning.is_clear_of(design.door, decks[i].place.area)
}

spec fn is_good_landing(design: Plan, terrain: Terrain, decks: [Deck], i: Int) -> Bool {
  if not 0 <= i < decks.size { return false }

  piece = decks[i].piece
  is_left_by_side = i + 1 < decks.size and decks[i + 1].piece.turn is :left | :right
  piece.length >= design.limits.min_landing
    and (piece.width >= design.limits.min_landing or not is_left_by_side)
    and (not layout.is_chain(decks) or rails.lets_door_open(decks, i, design.door))
    and crossing.has_way_across(design, decks, i)
    and crossing.has_room_if_needed(design, terrain, decks, i)
}

// The top piece leads straight out from the whole of the door. A run is entered and left only by
// its ends, and across its whole width. Two landings meet for the least width.
spec fn is_joined(design: Plan, decks: [Deck], i: Int) -> Bool {
  if not 0 <= i < decks.size { return false }

  Deck { piece, place, .. } = decks[i]
  if i == 0 {
    return piece.turn is :straight
      and place.area.west <= design.door.x
      and design.door.x + design.door.width <= place.area.east
      and place.area.north <= 0 <= place.area.south
  }

  above = decks[i - 1]
  width = if above.piece.kind is :run {
    above.piece.width
  } else if piece.kind is :run {
    piece.width
  } else {
    design.limits.min_width
  }

  (above.piece.kind is :landing or piece.turn is :straight)
    and geometry.are_in_line(above.place.area, place.area, place.heading, width)
}

fn problems_of(
  design: Plan,
  terrain: Terrain,
  decks: [Deck],
  i: Size,
  turn: Room?,
) -> List<Problem> {
  require i < decks.size
  proved require turn is some(:tight(_)) or crossing.has_room_if_needed(design, terrain, decks, i)

  claim if result.is_empty() { meets_limits(design, terrain, decks, i) }

  var found = match decks[i].piece.kind {
    :run => run_problems(design, decks, i)
    :landing => landing_problems(design, terrain, decks, i, turn)
  }

  if decks[i].piece.width < design.limits.min_width { found.push(:too_narrow) }
  if joint_problem(design, decks, i) is some(joint) { found.push(joint) }
  found.append(clashes.clashes_of(design, terrain, decks, i))
  if i == decks.size - 1 {
    found.append(way_out.problems_of(design, terrain, decks, decks[i]))
  }

  found
}

fn run_problems(design: Plan, decks: [Deck], i: Size) -> List<Problem> {
  require i < decks.size

  claim if result.is_empty() { is_good_run(design, decks, i) }

  Deck { piece, place, rise, .. } = decks[i]
  limits = design.limits
  var found = List<Problem>()
  if rise.abs() * limits.steepest.units > piece.length * 100 { found.push(:too_steep) }
  if rise.abs() > limits.max_rise { found.push(:rises_too_far) }
  if piece.length > limits.max_run { found.push(:too_long) }
  if decks.get(i - 1)?.piece.kind != some(:landing) { found.push(:no_landing_above) }
  if decks.get(i + 1)?.piece.kind != some(:landing) { found.push(:no_landing_below) }
  if turning.sweeps(design.door, place.area) { found.push(:door_sweeps_run) }
  found
}

fn landing_problems(
  design: Plan,
  terrain: Terrain,
  decks: [Deck],
  i: Size,
  turn: Room?,
) -> List<Problem> {
  require i < decks.size
  proved require turn is some(:tight(_)) or crossing.has_room_if_needed(design, terrain, decks, i)

  claim if result.is_empty() { is_good_landing(design, terrain, decks, i) }

  // A piece that leaves from the side has the landing's width in line with it.
  piece = decks[i].piece
  is_corner = decks.get(i + 1) is some(below) and below.piece.turn is :left | :right
  length = if is_corner { min(piece.length, piece.width) } else { piece.length }

  var found = List<Problem>()
  if crossing.length_to_cross(design, terrain, decks, i) is some(needed)
      and needed > design.limits.min_landing {
    found.push(:short_landing(piece.length, needed))
  } else if length < design.limits.min_landing {
    found.push(:short_landing(length, design.limits.min_landing))
  }

  if rails.has_rail_in_swing(decks, i, design.door) { found.push(:door_hits_rail) }
  if turn is some(:tight(why)) { found.push(why) }
  found
}

fn joint_problem(design: Plan, decks: [Deck], i: Size) -> Problem? {
  require i < decks.size

  claim if result is none { is_joined(design, decks, i) }

  Deck { piece, place, .. } = decks[i]
  if i == 0 {
    is_at_door = piece.turn is :straight and place.area.encloses(design.door.threshold())
    return if is_at_door { none } else { :misses_door }
  }

  above = decks[i - 1]
  if above.piece.kind is :run and piece.turn is not :straight { return :turns_off_slope }

  width = above.place.area.common_breadth(place.area, place.heading)
  needed = joint_width(above, decks[i], design.limits)
  if width < needed { :narrow_joint(width, needed) } else { none }
}

// A run has to meet a landing across its whole width, or a wheel could run off its end.
fn joint_width(above: Deck, below: Deck, limits: Limits) -> Int {
  match (above.piece.kind, below.piece.kind) {
    (:run, _) => above.piece.width
    (_, :run) => below.piece.width
    else => limits.min_width
  }
}

// Cramped landings are left straight on, so each is judged against all of those above it.
proof fn stay_in_line(design: Plan, terrain: Terrain, decks: [Deck], from: Int, to: Int) {
  require 0 <= from < to < decks.size and layout.is_chain(decks)
  require every i in 0..decks.size { meets_limits(design, terrain, decks, i) }
  require crossing.is_cramped_between(design, decks, from, to)

  claim geometry.are_in_line(
    decks[from].place.area,
    decks[to].place.area,
    decks[to].place.heading,
    design.limits.min_width,
  )
  claim decks[to].place.heading == decks[from + 1].place.heading

  if from + 1 < to {
    stay_in_line(design, terrain, decks, from, to - 1)
    prove every j in from + 1..to { decks[j + 1].piece.turn is :straight }
  }
}

proof fn good_decks_need_no_sidestep(design: Plan, terrain: Terrain, decks: [Deck]) {
  require decks.size > 0 and layout.is_chain(decks)
  require every i in 0..decks.size { meets_limits(design, terrain, decks, i) }

  claim needs_no_sidestep(design, terrain, decks)

  prove every to in 1..decks.size {
    every from in 0..to {
      if crossing.is_cramped_between(design, decks, from, to) {
        geometry.are_in_line(
          decks[from].place.area,
          decks[to].place.area,
          decks[to].place.heading,
          design.limits.min_width,
        ) and decks[to].place.heading == decks[from + 1].place.heading
      }
    }
  } by {
    if crossing.is_cramped_between(design, decks, from, to) {
      stay_in_line(design, terrain, decks, from, to)
    }
  }

  spec last = decks.size - 1
  prove meets_limits(design, terrain, decks, last)
  if crossing.is_cramped(design, decks[last]) {
    prove crossing.is_crossed_without_turning(design, terrain, decks, last)
    prove every start in 0..last {
      if crossing.is_start_of_line(design, decks, start, last) {
        way_out.is_straight(
          crossing.areas_of(decks[start..last]),
          decks[last].place,
          design.limits.min_width,
        )
          and every from in 0..last {
            if crossing.is_cramped_between(design, decks, from, decks.size) { start <= from }
          }
      }
    } by {
      if crossing.is_start_of_line(design, decks, start, last) {
        line_is_straight(design, terrain, decks, start, last)
      }
    }
  }
}

proof fn line_is_straight(design: Plan, terrain: Terrain, decks: [Deck], start: Int, i: Int) {
  require layout.is_chain(decks) and crossing.is_start_of_line(design, decks, start, i)
  require every j in 0..decks.size { meets_limits(design, terrain, decks, j) }

  claim way_out.is_straight(
    crossing.areas_of(decks[start..i]),
    decks[i].place,
    design.limits.min_width,
  )

  prove every to in start + 1..=i {
    every from in start..to {
      geometry.are_in_line(
        decks[from].place.area,
        decks[to].place.area,
        decks[i].place.heading,
        design.limits.min_width,
      )
    }
  } by {
    stay_in_line(design, terrain, decks, from, to)
    stay_in_line(design, terrain, decks, from, i)
  }
}
