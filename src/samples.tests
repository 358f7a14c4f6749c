// Plans and pieces that several modules' tests share.
import ./plan { Door, Height, Length, Limits, Obstacle, Piece, Plan, Spot, Turn, Yard }

pub fn run(length: Length, turn: Turn = :straight) -> Piece {
  Piece { kind: :run, length, width: 1200, turn }
}

pub fn landing(length: Length = 1500, width: Length = 1500) -> Piece {
  Piece { kind: :landing, length, width }
}

// Goes east along the wall and folds back, with nothing to spare in the top landing or the slopes.
pub fn switchback() -> Plan {
  Plan {
    pieces: [
      landing(2400),
      run(3600, :left),
      Piece { ..landing(1500, 2500), shift: 650 },
      run(1800, :back_right),
      landing(1500, 1200),
    ],
  }
}

// The switchback, with a post 100 square in the yard.
pub fn with_post_at(x: u16, y: u16) -> Plan {
  Plan { ..switchback(), obstacles: [Obstacle { x, y, width: 100, depth: 100 }] }
}

// The switchback, in a yard that just fills a small drawing.
pub fn small_yard() -> Plan {
  Plan {
    ..switchback(),
    yard: Yard { width: 9000, depth: 4800 },
    obstacles: [Obstacle { x: 8100, y: 0, width: 900, depth: 10 }],
    spots: [Spot { x: 9000, y: 4200, height: 0 }],
  }
}

// Goes straight out from the door, to a far end from 1200,11200 to 2700,11200. Each ground height
// is given as x, y and the height.
pub fn straight(heights: [(Int, Int, Int)] = []) -> Plan {
  Plan {
    yard: Yard { width: 12_000, depth: 16_000 },
    spots: heights.map(((x, y, height)) => Spot { x, y, height }),
    pieces: [landing(2400), run(7300), landing()],
  }
}

// Goes straight out from the door. The site and the landings measure whole inches.
pub fn in_whole_inches(door_height: Height, runs: [Length]) -> Plan {
  var pieces: List<Piece> = [landing(2540, 1524)]
  for length in runs {
    pieces.extend([Piece { ..run(length), width: 1016 }, landing(1524, 1016)])
  }

  Plan {
    yard: Yard { width: 12_700, depth: 12_700 },
    door: Door { x: 1524, width: 1016, height: door_height },
    limits: Limits {
      min_width: 1016,
      rail_height: 889,
      min_landing: 1524,
      turning_room: 1524,
      post_spacing: 1524,
    },
    pieces,
  }
}

// The only turning square is behind the open door, with 600 between its edge and the handrail.
pub fn behind_the_door() -> Plan {
  Plan {
    door: Door { x: 10_000 },
    pieces: [Piece { ..landing(1500, 2400), shift: 750 }, run(5400, :right), landing(1500, 1200)],
  }
}

// The least width is above the other limits, and the way across the fold is only 1200.
pub fn narrow_fold() -> Plan {
  Plan {
    yard: Yard { width: 12_000, depth: 16_000 },
    door: Door { x: 5000 },
    limits: Limits { min_width: 1500, min_landing: 1200, turning_room: 1200 },
    pieces: [
      landing(2400),
      Piece { ..run(3000), width: 1500 },
      Piece { ..landing(1200, 3300), shift: 900 },
      Piece { ..run(2400, :back_right), width: 1500 },
      landing(1200),
    ],
  }
}
