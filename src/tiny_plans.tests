// Generates plans of a few millimetres, which are small enough for the plain model and the rolling
// square. Most of them only just pass, or only just fail.
import random
import ./layout
import ./plan { Door, Kind, Limits, Obstacle, Piece, Plan, Spot, Swing, Turn, Yard }
import ./samples { landing, run }

pub fn tiny_ramp() -> Plan {
  Plan {
    yard: Yard { width: 24, depth: 16 },
    door: Door { x: 11, width: 3, height: 2 },
    limits: Limits {
      steepest: 2.5,
      max_rise: 2,
      max_run: 7,
      min_width: 2,
      min_landing: 2,
      turning_room: 3,
      max_dig: 0,
    },
    spots: [Spot { x: 12, y: 14, height: 0 }, Spot { x: 5, y: 5, height: 0 }],
    obstacles: [Obstacle { x: 17, y: 8, width: 2, depth: 2 }],
    pieces: [landing(6, 4), Piece { kind: :run, length: 5, width: 2 }, landing(3, 3)],
  }
}

fn nearby(edit rng: random.Rng, value: Int, low: Int, high: Int) -> Int {
  (value + rng.below(5) - 2).clamp(low, high)
}

fn change_piece(edit rng: random.Rng, edit piece: Piece) {
  match rng.below(4) {
    0 => piece.length = nearby(edit rng, piece.length, 1, 9)
    1 => piece.width = nearby(edit rng, piece.width, 1, 8)
    2 => piece.shift = nearby(edit rng, piece.shift, -4, 4)
    else => (piece.turn, piece.shift) = (Turn.all[rng.below(5)], 0)
  }
}

fn change_limit(edit rng: random.Rng, edit limits: Limits) {
  match rng.below(7) {
    0 => limits.steepest = plan.Hundredths.units(100 + 25 * rng.below(12))
    1 => limits.max_rise = 1 + rng.below(3)
    2 => limits.max_run = 3 + rng.below(6)
    3 => limits.min_width = 1 + rng.below(3)
    4 => limits.min_landing = 1 + rng.below(4)
    5 => limits.turning_room = 2 + rng.below(3)
    else => limits.max_dig = rng.below(2)
  }
}

// Makes one small change to a plan that began as `tiny_ramp`.
pub fn change(edit rng: random.Rng, edit design: Plan) {
  at = rng.below(design.pieces.size)
  (x, y) = (rng.below(24), rng.below(16))
  piece = Piece { kind: Kind.all[rng.below(2)], length: 1 + rng.below(5), width: 2 + rng.below(4) }
  match rng.below(20) {
    0 => design.door.x = nearby(edit rng, design.door.x, 0, 20)
    1 => design.door = Door {
      ..design.door,
      width: 1 + rng.below(5),
      swing: Swing.all[rng.below(5)],
    }
    2 => design.door.height = nearby(edit rng, design.door.height, -3, 5)
    3 => design.spots[rng.below(2)] = Spot { x, y, height: rng.below(4) - 1 }
    4 => design.obstacles[0] = Obstacle { x, y, width: 1 + rng.below(3), depth: 1 + rng.below(3) }
    5 | 6 => change_limit(edit rng, edit design.limits)
    7 | 8 => design.pieces.insert(at + rng.below(2), piece)
    9 => if design.pieces.size > 1 { _ = design.pieces.remove(at) }
    else => change_piece(edit rng, edit design.pieces[at])
  }
}

// The run leads to landings that are a little out of line, with an obstacle at the far end.
pub fn with_row_of_landings(edit rng: random.Rng) -> Plan {
  var design = Plan { ..tiny_ramp(), yard: Yard { width: 24, depth: 30 }, spots: [] }
  design.pieces.truncate(2)
  for _ in 0..=rng.below(4) {
    design.pieces.push(Piece {
      ..landing(2 + rng.below(2), 2 + rng.below(5)),
      shift: rng.below(3) - 1,
    })
  }

  foot = layout.lay_out(design).foot
  design.obstacles = [Obstacle { x: 9 + rng.below(7), y: foot.y, width: 1, depth: 1 }]
  design
}

// The door opens outward, and may reach past the first landing.
pub fn with_landings_in_swing(edit rng: random.Rng) -> Plan {
  var design = Plan { ..tiny_ramp(), spots: [], obstacles: [], pieces: [] }
  design.door = Door { x: 10, width: 2 + rng.below(4), height: 0, swing: Swing.all[rng.below(4)] }
  design.limits.turning_room = 2
  for _ in 0..=rng.below(3) {
    design.pieces.push(Piece {
      ..landing(2 + rng.below(3), 4 + rng.below(7)),
      shift: rng.below(5) - 2,
    })
  }

  design
}

// The landing may be partly behind the door, which opens in any way.
pub fn with_one_landing(edit rng: random.Rng) -> Plan {
  var design = Plan { ..tiny_ramp(), spots: [], obstacles: [] }
  design.door = Door { x: 10, width: 1 + rng.below(4), height: 0, swing: Swing.all[rng.below(5)] }
  (design.limits.min_width, design.limits.turning_room) = (1 + rng.below(4), 1 + rng.below(4))
  design.pieces = [Piece { ..landing(2 + rng.below(6), 3 + rng.below(6)), shift: rng.below(7) - 3 }]
  design
}

// The least width is above the other limits, and most landings are shorter than it.
pub fn with_short_landings(edit rng: random.Rng) -> Plan {
  width = 3 + rng.below(2)
  var design = Plan {
    yard: Yard { width: 40, depth: 30 },
    door: Door { x: 18, width: 1 + rng.below(5), height: 0, swing: :inward },
    limits: Limits { min_width: width, min_landing: 1, turning_room: 1 + rng.below(2) },
  }

  for _ in 0..=rng.below(3) {
    leaves_landing = not design.pieces.is_empty()
    turn = if leaves_landing and rng.below(4) == 0 { Turn.all[rng.below(5)] } else { Turn.straight }
    var next = Piece { ..landing(1 + rng.below(width + 1), width + rng.below(7)), turn }
    if leaves_landing and rng.below(2) == 0 {
      shift = rng.below(5) - 2
      design.pieces.push(Piece {
        ..run(1 + rng.below(3), turn),
        width: width + rng.below(2),
        shift,
      })

      next.turn = :straight
    }

    design.pieces.push(Piece { ..next, shift: rng.below(5) - 2 })
  }

  // Two more in a row leave room to step sideways between the pieces at their ends.
  if rng.below(2) == 0 {
    at = rng.below(design.pieces.size + 1)
    for _ in 0..2 {
      design.pieces.insert(at, landing(1 + rng.below(2), width + 6))
    }
  }

  foot = layout.lay_out(design).foot
  (x, y) = ((foot.x + rng.below(9) - 4).abs(), (foot.y + rng.below(3)).abs())
  design.obstacles.push(Obstacle { x, y, width: 1, depth: 1 })
  design
}

// The heights are crowded around the foot, which may be near the yard's edge.
pub fn with_rough_ground(edit rng: random.Rng) -> Plan {
  var design = Plan { ..tiny_ramp(), spots: [], obstacles: [] }
  design.yard = Yard { width: 22 + rng.below(8), depth: 14 + rng.below(8) }
  design.limits = Limits { ..design.limits, max_dig: 9, max_lip: rng.below(3) }
  design.pieces[1].turn = [Turn.straight, :left, :right][rng.below(3)]
  design.pieces[2] = Piece { ..landing(2, 2 + rng.below(5)), shift: rng.below(5) - 2 }

  foot = layout.lay_out(design).foot
  design.spots.push(Spot { x: foot.x, y: foot.y, height: 0 })
  for _ in 0..rng.below(5) {
    (x, y) = (foot.x + rng.below(7) - 3, foot.y + rng.below(7) - 3)
    design.spots.push(Spot { x: x.abs(), y: y.abs(), height: rng.below(7) - 3 })
  }

  design
}
