// Everything that the user enters. Lengths and heights are whole millimetres.
import ./geometry { Point }

// These ranges are far beyond any entrance. They keep the arithmetic from overflowing.
pub const max_length = 100_000
pub const max_height = 10_000_000

pub type Length = Int where 1 <= it <= max_length
pub type Distance = Int where 0 <= it <= max_length

// Heights can be measured from any level, even the sea's, as long as they all use the same one.
pub type Height = Int where -max_height <= it <= max_height

pub data Yard { width: Length = 12_000, depth: Length = 7000 }

// The hinge's side is as seen on the plan. A sliding door counts as `inward`.
pub table Swing  | title: Str {
  out_west_hinge | "outward, left hinge"
  out_east_hinge | "outward, right hinge"
  inward         | "inward or sliding"
}

// The door is in the north wall. `x` is its west edge, and `height` is that of its threshold.
pub data Door {
  x: Distance = 1500,
  width: Length = 900,
  height: Height = 450,
  swing: Swing = :out_west_hinge,
}

// A measured height of the ground.
pub data Spot { x: Distance, y: Distance, height: Height }

pub fn Spot.point(self) -> Point { Point { x: @x, y: @y } }

pub data Plan { yard: Yard = Yard {}, door: Door = Door {}, spots: List<Spot> = [] }
