// Shares a climb among the pieces of a ramp, in whole millimetres.

// What a piece can take of the climb. A landing has no sloping length, and so no capacity.
pub data Slot { length: Size, capacity: Size } where length > 0 or capacity == 0

// Returns each piece's rise. The runs get the same slope, except that one that would pass its
// capacity hands the excess to those that have room. If there isn't room, they keep the same slope.
pub fn share(climb: Size, slots: [Slot]) -> List<Int> {
  require slots.any(slot => slot.length > 0)

  claim result.size == slots.size and result.sum() == climb
  claim every i, slot in slots { result[i] >= 0 and (slot.length > 0 or result[i] == 0) }
  claim if climb <= slots.sum(slot => slot.capacity) {
    every i, slot in slots { result[i] <= slot.capacity }
  }

  even = split(climb, slots.map(slot => Int(slot.length)))
  if climb > slots.sum(slot => slot.capacity) { return even }

  var kept = List<Int>(), room = List<Int>()
  for i, slot in slots {
    // This is why the excess always fits in the room that's left.
    invariant kept.sum() + room.sum() == slots[..i].sum(each => each.capacity)
    invariant kept.sum() <= even[..i].sum()
    invariant every j in 0..i {
      kept[j] >= 0 and room[j] >= 0 and kept[j] + room[j] == slots[j].capacity
    }

    rise = min(even[i], slot.capacity)
    kept.push(rise)
    room.push(slot.capacity - rise)
  }

  excess = climb - kept.sum()
  if excess == 0 { return kept }

  extra = split(excess, room)
  var rises = List<Int>()
  for i, rise in kept {
    invariant rises.sum() == kept[..i].sum() + extra[..i].sum()
    invariant every j in 0..i { rises[j] == kept[j] + extra[j] }

    rises.push(rise + extra[i])
  }

  rises
}

// Splits `total` in proportion to the weights. Each running total is rounded to the nearest unit.
fn split(total: Int, weights: [Int]) -> List<Int> {
  proved require total >= 0 and weights.sum() > 0, every weight in weights { weight >= 0 }

  claim result.size == weights.size and result.sum() == total
  claim every i, weight in weights { result[i] >= 0 and (weight > 0 or result[i] == 0) }
  claim if total <= weights.sum() {
    every i, weight in weights { result[i] <= weight }
  }

  whole = weights.sum()
  var parts = List<Int>(), carry = whole / 2
  for at, weight in weights {
    invariant 0 <= carry < whole
    invariant parts.sum() * whole + carry == total * weights[..at].sum() + whole / 2
    invariant total > whole or every i in 0..at { parts[i] <= weights[i] }

    due = total * weight + carry
    prove if total <= whole { due < (weight + 1) * whole }
    prove if total <= whole { due / whole <= weight }
    parts.push(due / whole)
    carry = due % whole
  }

  parts
}
