// Holds one run or landing to the limits that were entered, and lists its problems.
import ./clashes
import ./crossing
import ./geometry
import ./ground { Terrain }
import ./layout { Deck }
import ./plan { Limits, Plan }
import ./problem { Problem }
import ./rails
import ./turning { Room }
import ./way_out

pub spec fn meets_limits(design: Plan, terrain: Terrain, decks: [Deck], i: Int) -> Bool {
  0 <= i < decks.size
    and decks[i].piece.width >= design.limits.min_width
    and is_joined(design, decks, i)
    and clashes.fits_site(design, terrain, decks, i)
    and (i < decks.size - 1 or way_out.is_within_lip(decks[i], terrain, design.limits.max_lip))
    and (i < decks.size - 1 or way_out.has_way_out(design, terrain, decks, decks[i]))
    and match decks[i].piece.kind {
      :run => is_good_run(design, decks, i)
      :landing => is_good_landing(design, terrain, decks, i)
    }
}

spec fn is_good_run(design: Plan, decks: [Deck], i: Int) -> Bool {
  0 < i < decks.size - 1
    and decks[i - 1].piece.kind is :landing
    and decks[i + 1].piece.kind is :landing
    and decks[i].piece.length <= design.limits.max_run
    and -design.limits.max_rise <= decks[i].rise <= design.limits.max_rise
    and max(decks[i].rise, -decks[i].rise) * design.limits.steepest.units
      <= decks[i].piece.length * 100
    and turning.is_clear_of(design.door, decks[i].place.area)
}

spec fn is_good_landing(design: Plan, terrain: Terrain, decks: [Deck], i: Int) -> Bool {
  if not 0 <= i < decks.size { return false }

  piece = decks[i].piece
  is_left_by_side = i + 1 < decks.size and decks[i + 1].piece.turn is :left | :right
  piece.length >= design.limits.min_landing
    and (piece.width >= design.limits.min_landing or not is_left_by_side)
    and rails.lets_door_open(decks, i, design.door)
    and crossing.has_way_across(design, decks, i)
    and crossing.has_room_if_needed(design, terrain, decks, i)
}

// The top piece leads straight out from the whole of the door. A run is entered and left only by
// its ends, and across its whole width. Two landings meet for the least width.
spec fn is_joined(design: Plan, decks: [Deck], i: Int) -> Bool {
  if not 0 <= i < decks.size { return false }

  Deck { piece, place, .. } = decks[i]
  if i == 0 {
    return piece.turn is :straight
      and place.area.west <= design.door.x
      and design.door.x + design.door.width <= place.area.east
      and place.area.north <= 0 <= place.area.south
  }

  above = decks[i - 1]
  width = if above.piece.kind is :run {
    above.piece.width
  } else if piece.kind is :run {
    piece.width
  } else {
    design.limits.min_width
  }

  (above.piece.kind is :landing or piece.turn is :straight)
    and geometry.are_in_line(above.place.area, place.area, place.heading, width)
}

// `turn` is what `crossing.turn_on` found for this piece.
pub fn problems_of(
  design: Plan,
  terrain: Terrain,
  decks: [Deck],
  i: Size,
  turn: Room?,
) -> List<Problem> {
  require i < decks.size
  proved require layout.is_chain(decks)
  proved require turn is some(:tight(_)) or crossing.has_room_if_needed(design, terrain, decks, i)

  claim if result.is_empty() { meets_limits(design, terrain, decks, i) }

  var found = match decks[i].piece.kind {
    :run => run_problems(design, decks, i)
    :landing => landing_problems(design, terrain, decks, i, turn)
  }

  if decks[i].piece.width < design.limits.min_width { found.push(:too_narrow) }
  if joint_problem(design, decks, i) is some(joint) { found.push(joint) }
  found.append(clashes.clashes_of(design, terrain, decks, i))
  if i == decks.size - 1 {
    found.append(way_out.problems_of(design, terrain, decks, decks[i]))
  }

  found
}

fn run_problems(design: Plan, decks: [Deck], i: Size) -> List<Problem> {
  require i < decks.size

  claim if result.is_empty() { is_good_run(design, decks, i) }

  Deck { piece, place, rise, .. } = decks[i]
  limits = design.limits
  var found = List<Problem>()
  if rise.abs() * limits.steepest.units > piece.length * 100 { found.push(:too_steep) }
  if rise.abs() > limits.max_rise { found.push(:rises_too_far) }
  if piece.length > limits.max_run { found.push(:too_long) }
  if decks.get(i - 1)?.piece.kind != some(:landing) { found.push(:no_landing_above) }
  if decks.get(i + 1)?.piece.kind != some(:landing) { found.push(:no_landing_below) }
  if turning.sweeps(design.door, place.area) { found.push(:door_sweeps_run) }
  found
}

fn landing_problems(
  design: Plan,
  terrain: Terrain,
  decks: [Deck],
  i: Size,
  turn: Room?,
) -> List<Problem> {
  require i < decks.size
  proved require turn is some(:tight(_)) or crossing.has_room_if_needed(design, terrain, decks, i)

  // The gaps in a landing's handrails are only right if its neighbours lie against it.
  proved require layout.is_chain(decks)

  claim if result.is_empty() { is_good_landing(design, terrain, decks, i) }

  // A piece that leaves from the side has the landing's width in line with it.
  piece = decks[i].piece
  is_corner = decks.get(i + 1) is some(below) and below.piece.turn is :left | :right
  length = if is_corner { min(piece.length, piece.width) } else { piece.length }

  var found = List<Problem>()
  if crossing.length_to_cross(design, terrain, decks, i) is some(needed)
      and needed > design.limits.min_landing {
    found.push(:short_landing(piece.length, needed))
  } else if length < design.limits.min_landing {
    found.push(:short_landing(length, design.limits.min_landing))
  }

  if rails.has_rail_in_swing(decks, i, design.door) { found.push(:door_hits_rail) }
  if turn is some(:tight(why)) { found.push(why) }
  found
}

fn joint_problem(design: Plan, decks: [Deck], i: Size) -> Problem? {
  require i < decks.size

  claim if result is none { is_joined(design, decks, i) }

  Deck { piece, place, .. } = decks[i]
  if i == 0 {
    is_at_door = piece.turn is :straight and place.area.encloses(design.door.threshold())
    return if is_at_door { none } else { :misses_door }
  }

  above = decks[i - 1]
  if above.piece.kind is :run and piece.turn is not :straight { return :turns_off_slope }

  width = above.place.area.common_breadth(place.area, place.heading)
  needed = joint_width(above, decks[i], design.limits)
  if width < needed { :narrow_joint(width, needed) } else { none }
}

// A run has to meet a landing across its whole width, or a wheel could run off its end.
fn joint_width(above: Deck, below: Deck, limits: Limits) -> Int {
  match (above.piece.kind, below.piece.kind) {
    (:run, _) => above.piece.width
    (_, :run) => below.piece.width
    else => limits.min_width
  }
}
