// Everything that the user enters. Lengths and heights are whole millimetres.
import json { Json }
import ./geometry { Point, Rect }

// These ranges are far beyond any entrance. They keep the arithmetic from overflowing.
pub const max_length = 100_000
pub const max_height = 10_000_000

pub type Length = Int where 1 <= it <= max_length
pub type Distance = Int where 0 <= it <= max_length
pub type Shift = Int where -max_length <= it <= max_length
pub type Spacing = Int where 100 <= it <= max_length

pub type Hundredths = Decimal(2)

// The N of a slope of 1 in N.
pub type Gradient = Hundredths where 1 <= it <= 1000

// Heights can be measured from any level, even the sea's, as long as they all use the same one.
pub type Height = Int where -max_height <= it <= max_height

pub data Yard { width: Length = 12_000, depth: Length = 7000 }

pub fn Yard.area(self) -> Rect { Rect { west: 0, north: 0, east: @width, south: @depth } }

// The hinge's side is as seen on the plan.
pub type Hinge = west | east | indoors

// A sliding door counts as `inward`.
pub table Swing   | title: Str                | hinge: Hinge | folds_back: Bool {
  out_west_hinge  | "outward, left hinge"     | :west        | false
  out_east_hinge  | "outward, right hinge"    | :east        | false
  back_west_hinge | "folds back, left hinge"  | :west        | true
  back_east_hinge | "folds back, right hinge" | :east        | true
  inward          | "inward or sliding"       | :indoors     | false
}

// The door is in the north wall. `x` is its west edge, and `height` is that of its threshold.
pub data Door {
  x: Distance = 1500,
  width: Length = 900,
  height: Height = 450,
  swing: Swing = :out_west_hinge,
}

pub fn Door.threshold(self) -> Rect { Rect { west: @x, north: 0, east: @x + @width, south: 0 } }

// A measured height of the ground.
pub data Spot { x: Distance, y: Distance, height: Height }

pub fn Spot.point(self) -> Point { Point { x: @x, y: @y } }

// Anything that the ramp has to go around. `x` and `y` are its north-west corner.
pub data Obstacle { x: Distance, y: Distance, width: Length, depth: Length }

pub fn Obstacle.area(self) -> Rect {
  Rect { west: @x, north: @y, east: @x + @width, south: @y + @depth }
}

// The defaults are typical figures, and aren't taken from any one code.
pub data Limits {
  steepest: Gradient = 12,
  max_rise: Length = 760,
  max_run: Length = 9000,
  min_width: Length = 1200,
  min_landing: Length = 1500,
  turning_room: Length = 1500,
  // How far below the ground the deck may lie.
  max_dig: Distance = 50,
  rail_height: Length = 900,
  post_spacing: Spacing = 1500,
  // How far the ground at the far end may be above or below the last landing.
  max_lip: Distance = 20,
}

pub type Kind = run | landing

// Which edge of a piece lines up with the side that it leaves, for someone who is going down.
pub type Alignment = left_edge | middle | right_edge

// How a piece leaves the one above it, for someone who is going down. A piece that turns starts in
// the corner that gives the widest turn.
pub table Turn | quarters_clockwise: u8 | alignment: Alignment {
  straight     | 0                      | :middle
  right        | 1                      | :left_edge
  back_right   | 2                      | :left_edge
  back_left    | 2                      | :right_edge
  left         | 3                      | :right_edge
}

pub fn Turn.next(self) -> Turn { Turn.all[(Int(self) + 1) % Turn.all.size] }

pub fn Turn.mirrored(self) -> Turn {
  match self {
    :straight => :straight
    :right => :left
    :back_right => :back_left
    :back_left => :back_right
    :left => :right
  }
}

// A run or a landing. It's placed relative to the piece above it, and so moves with that one.
pub data Piece {
  kind: Kind,
  length: Length,
  width: Length,
  turn: Turn = :straight,
  // How far to the right it lies of where `turn` would put it.
  shift: Shift = 0,
}

// Returns the piece with left and right swapped, or none if that takes too great a shift.
pub fn Piece.mirrored(self, width_of_above: Length) -> Piece? {
  // A centred piece can have a millimetre more on one side, and that has to change sides too.
  odd = if @turn is :straight { (width_of_above - @width) % 2 } else { 0 }
  Piece { ..self, turn: @turn.mirrored(), shift: try Shift.of(odd - @shift) }
}

pub data Plan {
  yard: Yard = Yard {},
  door: Door = Door {},
  limits: Limits = Limits {},
  spots: List<Spot> = [],
  obstacles: List<Obstacle> = [],
  // These are in order from the door down to the ground.
  pieces: List<Piece> = [],
}

pub Plan is Json { is_saved = true }
