// Judges a ramp against the limits that were entered.
import ./clashes
import ./geometry { Point, Rect }
import ./ground
import ./layout { Deck, Layout }
import ./plan { Limits, Plan }
import ./problem { Problem }
import ./turning

// `problems` has a list for each deck.
pub type Review { pub readonly ramp: Layout, pub readonly problems: List<List<Problem>> }
  claim @problems.size == @ramp.decks.size

pub fn Review.passes(self) -> Bool {
  not @problems.is_empty() and @problems.all(found => found.is_empty())
}

pub fn Review.problem_count(self) -> Int { @problems.sum(found => found.size) }

pub fn Review.of(design: Plan) -> Review {
  claim result.ramp == layout.lay_out(design)

  // **A pass means that every limit is met.**
  claim if result.passes() {
    every i in 0..result.ramp.decks.size { meets_limits(design, result.ramp.decks, i) }
  }

  // Nobody is left at a step, at either end of a ramp that passes.
  claim if result.passes() {
    result.ramp.decks.first() is some(first)
      and first.top == design.door.height
      and result.ramp.decks.last() is some(last)
      and last.bottom() == ground.height_at(design.spots, last.place.far_end())
  }

  // Nor is there a step where one piece meets the next.
  claim if result.passes() {
    every i in 1..result.ramp.decks.size {
      is_flush(result.ramp.decks[i - 1], result.ramp.decks[i])
    }
  }

  // Nobody has to move sideways without room to turn, however the floor is cut into landings.
  claim if result.passes() { needs_no_sidestep(design, result.ramp.decks) }

  ramp = layout.lay_out(design)
  var problems = List<List<Problem>>()
  for i in 0..ramp.decks.size {
    invariant every j in 0..i {
      not problems[j].is_empty() or meets_limits(design, ramp.decks, j)
    }

    problems.push(problems_of(design, ramp.decks, i))
  }

  if edit problems.last() is some(last) and ramp.climb != 0 and not layout.has_run(design.pieces) {
    last.push(:ends_off_ground)
  }

  Review { ramp, problems }
}

// Wherever the two touch, the upper one has finished its descent and the lower one hasn't begun.
spec fn is_flush(above: Deck, below: Deck) -> Bool {
  below.top == above.top - above.rise and every point: Point {
    if above.place.area.has(point) and below.place.area.has(point) {
      (above.rise == 0 or layout.distance_down(above.place, point) == above.piece.length)
        and layout.distance_down(below.place, point) == 0
    }
  }
}

// Pieces with nowhere to turn between them are in line, and so is the way out.
spec fn needs_no_sidestep(design: Plan, decks: [Deck]) -> Bool {
  width = design.limits.min_width
  (every to in 0..decks.size {
    every from in 0..to {
      if is_cramped_between(design, decks, from, to) {
        geometry.are_in_line(
          decks[from].place.area,
          decks[to].place.area,
          decks[to].place.heading,
          width,
        )
      }
    }
  })
    and decks.last() is some(last)
    and any exit: Rect {
      clashes.is_way_out(exit, design, decks, last.place) and every from in 0..decks.size {
        if is_cramped_between(design, decks, from, decks.size) {
          geometry.are_in_line(exit, decks[from].place.area, last.place.heading, width)
        }
      }
    }
}

spec fn is_cramped_between(design: Plan, decks: [Deck], from: Int, to: Int) -> Bool {
  0 <= from < to <= decks.size and every i in from + 1..to {
    decks[i].piece.kind is :landing and not has_turning_room(design, decks[i].place.area)
  }
}

spec fn has_turning_room(design: Plan, area: Rect) -> Bool {
  turning.largest_room(area, design.door) is some(square)
    and turning.is_turning_room(square, area, design.door)
    and square.east - square.west >= design.limits.turning_room
}

spec fn meets_limits(design: Plan, decks: [Deck], i: Int) -> Bool {
  0 <= i < decks.size
    and decks[i].piece.width >= design.limits.min_width
    and is_joined(design, decks, i)
    and clashes.fits_site(design, decks, i)
    and match decks[i].piece.kind {
      :run => is_good_run(design, decks, i)
      :landing => is_good_landing(design, decks, i)
    }
}

spec fn is_good_run(design: Plan, decks: [Deck], i: Int) -> Bool {
  0 < i < decks.size - 1
    and decks[i - 1].piece.kind is :landing
    and decks[i + 1].piece.kind is :landing
    and decks[i].piece.length <= design.limits.max_run
    and -design.limits.max_rise <= decks[i].rise <= design.limits.max_rise
    and max(decks[i].rise, -decks[i].rise) * design.limits.steepest.units
      <= decks[i].piece.length * 100
    and turning.is_clear_of(design.door, decks[i].place.area)
}

spec fn is_good_landing(design: Plan, decks: [Deck], i: Int) -> Bool {
  if not 0 <= i < decks.size { return false }

  Deck { piece, place, .. } = decks[i]
  is_left_by_side = i + 1 < decks.size and decks[i + 1].piece.turn is :left | :right
  piece.length >= design.limits.min_landing
    and (piece.width >= design.limits.min_landing or not is_left_by_side)
    and (has_turning_room(design, place.area) or is_crossed_without_turning(design, decks, i))
}

// The door doesn't reach the landing, and the pieces on each side of it are in line. The way
// between them is as wide as the limit, provided that they are.
spec fn is_crossed_without_turning(design: Plan, decks: [Deck], i: Int) -> Bool {
  if not 0 < i < decks.size or not turning.is_clear_of(design.door, decks[i].place.area) {
    return false
  }

  if i == decks.size - 1 {
    return clashes.has_straight_way_out(design, decks, decks[i - 1].place.area, decks[i].place)
  }

  (above, below) = (decks[i - 1], decks[i + 1])
  width = min(design.limits.min_width, min(above.piece.width, below.piece.width))
  below.piece.turn is :straight
    and geometry.are_in_line(above.place.area, below.place.area, decks[i].place.heading, width)
}

// The top piece leads straight out from the whole of the door. A run is entered and left only by
// its ends, and across its whole width. Two landings meet for the least width.
spec fn is_joined(design: Plan, decks: [Deck], i: Int) -> Bool {
  if not 0 <= i < decks.size { return false }

  Deck { piece, place, .. } = decks[i]
  if i == 0 {
    return piece.turn is :straight
      and place.area.west <= design.door.x
      and design.door.x + design.door.width <= place.area.east
      and place.area.north <= 0 <= place.area.south
  }

  above = decks[i - 1]
  width = if above.piece.kind is :run {
    above.piece.width
  } else if piece.kind is :run {
    piece.width
  } else {
    design.limits.min_width
  }

  (above.piece.kind is :landing or piece.turn is :straight)
    and geometry.are_in_line(above.place.area, place.area, place.heading, width)
}

fn problems_of(design: Plan, decks: [Deck], i: Size) -> List<Problem> {
  require i < decks.size

  claim if result.is_empty() { meets_limits(design, decks, i) }

  var found = match decks[i].piece.kind {
    :run => run_problems(design, decks, i)
    :landing => landing_problems(design, decks, i)
  }

  if decks[i].piece.width < design.limits.min_width { found.push(:too_narrow) }
  if joint_problem(design, decks, i) is some(joint) { found.push(joint) }
  found + clashes.clashes_of(design, decks, i)
}

fn run_problems(design: Plan, decks: [Deck], i: Size) -> List<Problem> {
  require i < decks.size

  claim if result.is_empty() { is_good_run(design, decks, i) }

  Deck { piece, place, rise, .. } = decks[i]
  limits = design.limits
  var found = List<Problem>()
  if rise.abs() * limits.steepest.units > piece.length * 100 { found.push(:too_steep) }
  if rise.abs() > limits.max_rise { found.push(:rises_too_far) }
  if piece.length > limits.max_run { found.push(:too_long) }
  if decks.get(i - 1)?.piece.kind != some(:landing) { found.push(:no_landing_above) }
  if decks.get(i + 1)?.piece.kind != some(:landing) { found.push(:no_landing_below) }
  if turning.sweeps(design.door, place.area) { found.push(:door_sweeps_run) }
  found
}

fn landing_problems(design: Plan, decks: [Deck], i: Size) -> List<Problem> {
  require i < decks.size

  claim if result.is_empty() { is_good_landing(design, decks, i) }

  // A piece that leaves from the side has the landing's width in line with it.
  Deck { piece, place, .. } = decks[i]
  is_corner = decks.get(i + 1) is some(below) and below.piece.turn is :left | :right
  length = if is_corner { min(piece.length, piece.width) } else { piece.length }

  var found = List<Problem>()
  if length < design.limits.min_landing { found.push(:short_landing(length)) }
  if needs_turning_room(design, decks, i) {
    room = turning.largest_room(place.area, design.door)?.breadth(:north) else 0
    if room < design.limits.turning_room { found.push(:tight_turn(room)) }
  }

  found
}

// A wheelchair turns at the door, wherever it has to dodge the door, where the ramp changes
// direction, and where the way across a landing isn't a straight line.
pub fn needs_turning_room(design: Plan, decks: [Deck], i: Size) -> Bool {
  require i < decks.size

  claim result or is_crossed_without_turning(design, decks, i)

  place = decks[i].place
  if i == 0 or turning.sweeps(design.door, place.area) { return true }

  above = decks[i - 1]
  below =
    decks.get(i + 1) else return clashes.is_exit_to_one_side(design, decks, above.place.area, place)
  below.piece.turn is not :straight
    or above.place.area.common_breadth(below.place.area, place.heading)
      < min(design.limits.min_width, min(above.piece.width, below.piece.width))
}

fn joint_problem(design: Plan, decks: [Deck], i: Size) -> Problem? {
  require i < decks.size

  claim if result is none { is_joined(design, decks, i) }

  Deck { piece, place, .. } = decks[i]
  if i == 0 {
    is_at_door = piece.turn is :straight and place.area.encloses(design.door.threshold())
    return if is_at_door { none } else { :misses_door }
  }

  above = decks[i - 1]
  if above.piece.kind is :run and piece.turn is not :straight { return :turns_off_slope }

  width = above.place.area.common_breadth(place.area, place.heading)
  needed = joint_width(above, decks[i], design.limits)
  if width < needed { :narrow_joint(width, needed) } else { none }
}

// A run has to meet a landing across its whole width, or a wheel could run off its end.
fn joint_width(above: Deck, below: Deck, limits: Limits) -> Int {
  match (above.piece.kind, below.piece.kind) {
    (:run, _) => above.piece.width
    (_, :run) => below.piece.width
    else => limits.min_width
  }
}
