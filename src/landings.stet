// The landings that the planner makes, for a key or for a suggestion. Each is large enough to turn
// on. One that would be larger than any piece can be is none.
import ./plan { Door, Length, Limits, Piece }

const least_gap_in_fold = 100

fn least_side(limits: Limits) -> Length {
  max(limits.min_width, max(limits.min_landing, limits.turning_room))
}

pub fn below(width_of_above: Length, limits: Limits) -> Piece {
  side = least_side(limits)
  Piece { kind: :landing, length: side, width: max(side, width_of_above) }
}

// It also holds all of the door's swing.
pub fn at_door(door: Door, limits: Limits) -> Piece? {
  sweep = if door.swing is :inward { 0 } else { door.width }
  var landing = below(door.width, limits)
  landing.length = try Length.of(landing.length + sweep)

  // A door that folds back swings to both sides of its hinge, so the landing is centred on that.
  if door.swing.folds_back {
    landing.width = try Length.of(max(least_side(limits), 2 * sweep))
    landing.shift = if door.swing.hinge is :west { sweep / 2 } else { -sweep.ceil_div(2) }
  }

  landing
}

// It's flush with the outer sides of both runs.
pub fn for_right_corner(run_width: Length, limits: Limits) -> Piece {
  side = least_side(limits)
  Piece { kind: :landing, length: side, width: side, shift: (side - run_width) / 2 }
}

pub fn for_right_fold(run_width: Length, limits: Limits) -> Piece? {
  side = least_side(limits)

  // The gap between the halves leaves room for the edge of a landing that's added below them.
  gap = max((side - run_width).ceil_div(2), least_gap_in_fold)
  width = try Length.of(max(2 * run_width + gap, side))
  Piece { kind: :landing, length: side, width, shift: (width - run_width) / 2 }
}
