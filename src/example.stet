// A finished ramp, to show what the planner does.
import ./plan { Door, Obstacle, Piece, Plan, Spot }
import ./review

// A clinic's side door. The yard falls away to the east, and has a bin store and a tree.
pub fn clinic() -> Plan {
  Plan {
    door: Door { height: 620 },
    spots: [
      Spot { x: 300, y: 4000, height: 60 },
      Spot { x: 2100, y: 6000, height: 20 },
      Spot { x: 6000, y: 300, height: 0 },
      Spot { x: 10_200, y: 3600, height: -140 },
      Spot { x: 8500, y: 6000, height: -90 },
    ],
    obstacles: [
      Obstacle { x: 9800, y: 0, width: 2200, depth: 1800 },
      Obstacle { x: 5000, y: 4600, width: 1400, depth: 1400 },
    ],
    pieces: [
      Piece { kind: :landing, length: 2400, width: 1500 },
      Piece { kind: :run, length: 4800, width: 1200, turn: :left },
      Piece { kind: :landing, length: 1500, width: 2550, shift: 675 },
      Piece { kind: :run, length: 3000, width: 1200, turn: :back_right },
      Piece { kind: :landing, length: 1500, width: 1500 },
    ],
  }
}

expect review.Review.of(clinic()).passes()
