// How a wheelchair crosses a landing: straight on, or else with the room and the length to turn.
import ./geometry { Heading, Rect }
import ./ground { Terrain }
import ./layout { Deck }
import ./plan { Length, Limits, Plan }
import ./turning { Room }
import ./way_out

pub spec fn has_room_if_needed(design: Plan, terrain: Terrain, decks: [Deck], i: Int) -> Bool {
  if not 0 <= i < decks.size { return false }
  if decks[i].piece.kind is :run { return true }

  area = decks[i].place.area
  (i > 0 or turning.can_turn_at_door(design, area))
    and (turning.has_turning_room(design, area)
      or is_crossed_without_turning(design, terrain, decks, i))
}

// The door doesn't reach the landing, and what follows it is in line with each piece since the last
// chance to turn.
pub spec fn is_crossed_without_turning(
  design: Plan,
  terrain: Terrain,
  decks: [Deck],
  i: Int,
) -> Bool {
  if not 0 < i < decks.size or not turning.is_clear_of(design.door, decks[i].place.area) {
    return false
  }

  any start in 0..i {
    is_start_of_line(design, decks, start, i)
      and if i == decks.size - 1 {
        way_out.has_straight_way_out(design, terrain, decks, areas_of(decks[start..i]), decks[i])
      } else {
        decks[i + 1].piece.turn is :straight and every j in start..i {
          is_ahead_of(decks[j], decks[i + 1], decks[i].place.heading, design.limits)
        }
      }
  }
}

pub spec fn areas_of(row: [Deck]) -> [Rect] { row.map(deck => deck.place.area) }

pub spec fn is_start_of_line(design: Plan, decks: [Deck], start: Int, i: Int) -> Bool {
  0 <= start < i < decks.size
    and is_cramped_between(design, decks, start, i)
    and (start == 0
      or not is_cramped(design, decks[start])
      or decks[start + 1].piece.turn is not :straight)
}

pub spec fn is_cramped_between(design: Plan, decks: [Deck], from: Int, to: Int) -> Bool {
  0 <= from < to <= decks.size and every i in from + 1..to { is_cramped(design, decks[i]) }
}

pub spec fn is_cramped(design: Plan, deck: Deck) -> Bool {
  deck.piece.kind is :landing and not turning.has_turning_room(design, deck.place.area)
}

// The way between the two is as wide as the limit, provided that they are.
spec fn is_ahead_of(above: Deck, below: Deck, heading: Heading, limits: Limits) -> Bool {
  width = min(limits.min_width, min(above.piece.width, below.piece.width))
  geometry.are_in_line(above.place.area, below.place.area, heading, width)
}

// A landing that's shorter than the least width leads straight on. What it leads to is in line with
// the doorway and each piece above, if there's less than the least width between them.
pub spec fn has_way_across(design: Plan, decks: [Deck], i: Int) -> Bool {
  if not 0 <= i < decks.size - 1 { return true }

  width = design.limits.min_width
  decks[i].piece.kind is :run or decks[i].piece.length >= width or every first in 0..=i {
    if is_short_row(decks, first, i, width) { leads_straight_on(design, decks, first, i) }
  }
}

spec fn is_short_row(decks: [Deck], first: Int, last: Int, width: Int) -> Bool {
  0 <= first <= last < decks.size
    and (every j in first + 1..=last { decks[j].piece.turn is :straight })
    and length_of(decks[first..last]) + decks[last].piece.length < width
}

spec fn length_of(row: [Deck]) -> Int { row.sum(deck => Int(deck.piece.length)) }

// What's below these decks is in line with what's above them, for as much as both are wide.
spec fn leads_straight_on(design: Plan, decks: [Deck], first: Int, last: Int) -> Bool {
  if not 0 <= first <= last < decks.size - 1 { return false }

  (below, heading) = (decks[last + 1], decks[last].place.heading)
  below.piece.turn is :straight
    and if first == 0 {
      width = min(design.limits.min_width, min(design.door.width, below.piece.width))
      geometry.are_in_line(design.door.threshold(), below.place.area, heading, width)
    } else {
      is_ahead_of(decks[first - 1], below, heading, design.limits)
    }
}

// A wheelchair turns at the door, wherever it has to dodge the door, where the ramp changes
// direction, and where the way across a landing isn't a straight line. Returns the room that it has
// on this deck, or none if it needn't turn there.
pub fn turn_on(design: Plan, terrain: Terrain, decks: [Deck], i: Size) -> Room? {
  require i < decks.size

  claim result is some(:tight(_)) or has_room_if_needed(design, terrain, decks, i)

  area = decks[i].place.area
  if decks[i].piece.kind is :run { return none }
  if i == 0 { return turning.room_at_door(design, area) }

  has_to_turn = turning.sweeps(design.door, area)
    or has_to_steer(design, terrain, decks, first_in_line(design, decks, i), i)
  if has_to_turn { turning.room_on(design, area) } else { none }
}

// The way across a landing that can't be crossed straight is as wide as the landing is long.
// Returns the length that this one needs, if it's too short for that.
pub fn length_to_cross(design: Plan, terrain: Terrain, decks: [Deck], i: Size) -> Int? {
  require i < decks.size

  claim if result is some(needed) { decks[i].piece.length < needed }
  claim if result is none { has_way_across(design, decks, i) }

  if decks[i].piece.length >= design.limits.min_width { return none }

  first = first_in_line(design, decks, i)
  if has_to_steer(design, terrain, decks, first, i) { return design.limits.min_width }
  length_to_end_row(design, terrain, decks, first, i)
}

// A step sideways may be spread over several pieces in a row, if together they're the least width
// long. The landing is crossed straight from `straight_from`, so this tries the rows that start
// further up. Returns the length that would make up the first one that's too short.
fn length_to_end_row(
  design: Plan,
  terrain: Terrain,
  decks: [Deck],
  straight_from: Size,
  i: Size,
) -> Int? {
  require straight_from <= i < decks.size
  proved require i == decks.size - 1
    or every first in straight_from..=i { leads_straight_on(design, decks, first, i) }

  claim if result is some(needed) { decks[i].piece.length < needed }
  claim if result is none { has_way_across(design, decks, i) }

  var first = straight_from
  while first > 0 and decks[first].piece.turn is :straight {
    invariant i == decks.size - 1
      or every done in first..=i { leads_straight_on(design, decks, done, i) }

    first -= 1
    needed = design.limits.min_width - decks[first..i].sum(deck => Int(deck.piece.length))
    if decks[i].piece.length >= needed { return none }
    if has_to_steer(design, terrain, decks, first, i) { return needed }
  }

  none
}

// A wheelchair keeps to its line across a landing that has no room to turn. Returns the first deck
// that it enters on the line by which it reaches this one.
fn first_in_line(design: Plan, decks: [Deck], i: Size) -> Size {
  require i < decks.size

  claim if i == 0 { result == 0 } else { is_start_of_line(design, decks, result - 1, i) }

  var first = i
  while first > 1
      and decks[first - 1].piece.kind is :landing
      and decks[first].piece.turn is :straight
      and turning.room_on(design, decks[first - 1].place.area) is :tight(_) {
    first -= 1
  }

  first
}

// What a deck is entered from, which is the doorway or else the piece above.
data Approach { area: Rect, width: Length }

fn approach_to(design: Plan, decks: [Deck], i: Size) -> Approach {
  if i == 0 {
    return Approach { area: design.door.threshold(), width: design.door.width }
  }

  Approach { area: decks[i - 1].place.area, width: decks[i - 1].piece.width }
}

// Returns whether what follows a landing is out of line with any of the way in, which is the
// approach to each deck from `first` down to that landing.
fn has_to_steer(design: Plan, terrain: Terrain, decks: [Deck], first: Size, i: Size) -> Bool {
  require first <= i < decks.size

  way_in = List.filled_by(i + 1 - first, step => approach_to(design, decks, first + step))
  below = decks.get(i + 1) else {
    areas = way_in.map(above => above.area)
    return way_out.is_to_one_side(design, terrain, decks, areas, decks[i])
  }

  below.piece.turn is not :straight
    or way_in.any(
      above => above.area.common_breadth(below.place.area, decks[i].place.heading)
        < min(design.limits.min_width, min(above.width, below.piece.width))
    )
}
