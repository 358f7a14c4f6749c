// Gives figures in the units that the lists are read in. A figure is a count of the marks on a
// tape, which are millimetres or eighths of an inch.

pub table Units | symbol: Str {
  millimetres   | "mm"
  inches        | "in"
}

pub fn Units.other(self) -> Units {
  if self is :inches { :millimetres } else { :inches }
}

// An inch is 25.4 mm, so five inches are a whole number of both marks.
const five_inches_in_mm = 127
const five_inches_in_eighths = 40

// The claims go by microns, so that they don't share the code's conversion.
const microns_per_eighth = 25_400 / 8

pub spec fn microns(units: Units, marks: Int) -> Int {
  match units {
    :millimetres => marks * 1000
    :inches => marks * microns_per_eighth
  }
}

// The figure isn't a whole mark from its value in millimetres.
pub spec fn is_close(units: Units, marks: Int, mm: Int) -> Bool {
  microns(units, marks - 1) < mm * 1000 < microns(units, marks + 1)
}

pub spec fn nearest_mark(units: Units, mm: Int) -> Int {
  match units {
    :millimetres => mm
    :inches => (2 * mm * 1000 + microns_per_eighth).floor_div(2 * microns_per_eighth)
  }
}

// No whole millimetre is halfway between two eighths, so there are no ties.
pub fn Units.nearest(self, mm: Int) -> Int {
  claim 2 * (microns(self, result) - mm * 1000).abs() < microns(self, 1)
  claim result == nearest_mark(self, mm)

  match self {
    :millimetres => mm
    :inches => (mm * five_inches_in_eighths + five_inches_in_mm / 2).floor_div(five_inches_in_mm)
  }
}

pub fn Units.rounded_up(self, mm: Int) -> Int {
  claim is_close(self, result, mm) and microns(self, result) >= mm * 1000

  match self {
    :millimetres => mm
    :inches => (mm * five_inches_in_eighths).ceil_div(five_inches_in_mm)
  }
}

// Rounds the two heights and not their difference, so that differences still add up.
pub fn Units.difference(self, upper: Int, lower: Int) -> Int {
  claim is_close(self, result, upper - lower)

  @nearest(upper) - @nearest(lower)
}

pub fn Units.write(self, marks: Int) -> Text {
  match self {
    :millimetres => "{marks}"
    :inches => inches_and_fraction(marks)
  }
}

pub fn Units.write_nearest(self, mm: Int) -> Text { @write(@nearest(mm)) }

fn inches_and_fraction(eighths: Int) -> Text {
  (whole, part) = (eighths.abs() / 8, eighths.abs() % 8)
  sign = if eighths < 0 { "-" } else { "" }
  if part == 0 { return "{sign}{whole}" }

  common = part.gcd(8)
  fraction = "{part / common}/{8 / common}"
  if whole == 0 { "{sign}{fraction}" } else { "{sign}{whole} {fraction}" }
}
