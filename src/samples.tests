// Plans and pieces that several modules' tests share.
import ./plan { Length, Piece, Plan, Spot, Turn, Yard }

pub fn run(length: Length, turn: Turn = :straight) -> Piece {
  Piece { kind: :run, length, width: 1200, turn }
}

pub fn landing(length: Length = 1500, width: Length = 1500) -> Piece {
  Piece { kind: :landing, length, width }
}

// Goes east along the wall and folds back, with nothing to spare in the top landing or the slopes.
pub fn switchback() -> Plan {
  Plan {
    pieces: [
      landing(2400),
      run(3600, :left),
      Piece { ..landing(1500, 2500), shift: 650 },
      run(1800, :back_right),
      landing(1500, 1200),
    ],
  }
}

// Goes straight out from the door, to a far end from 1200,11200 to 2700,11200. Each ground height
// is given as x, y and the height.
pub fn straight(heights: [(Int, Int, Int)] = []) -> Plan {
  Plan {
    yard: Yard { width: 12_000, depth: 16_000 },
    spots: heights.map(((x, y, height)) => Spot { x, y, height }),
    pieces: [landing(2400), run(7300), landing()],
  }
}
