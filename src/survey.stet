// How a ground height is entered. One that's typed for a place replaces any that was there.
import ./layout { Layout }
import ./plan { Distance, Plan, Spot }

// The height that matters most is the one at the ramp's foot, so the form offers that place.
pub fn new_spot(ramp: Layout) -> Spot {
  match (Distance.of(ramp.foot.x), Distance.of(ramp.foot.y)) {
    (some(x), some(y)) => Spot { x, y, height: ramp.terrain.height_at(ramp.foot) }
    else => Spot { x: 0, y: 0, height: 0 }
  }
}

// `at` is the typed height's new position. `has_replaced` says whether a different one was lost.
pub data Outcome { at: Size, has_replaced: Bool }

// Removes any other height for the same place as the one that was just typed.
pub fn keep_typed(edit design: Plan, i: Size) -> Outcome {
  typed = design.spots[i]

  // If it was there already, that one stays where it is in the list, so the plan doesn't change.
  stays = design.spots[..i].find(typed) else i
  var kept = List<Spot>(), outcome = Outcome { at: 0, has_replaced: false }
  for j, spot in design.spots {
    if j == stays { outcome.at = kept.size }
    if j == stays or spot.point() != typed.point() {
      kept.push(spot)
    } else if spot.height != typed.height {
      outcome.has_replaced = true
    }
  }

  design.spots = kept
  outcome
}
