test inches_and_fraction {
  0    => "0"
  1    => "1/8"
  2    => "1/4"
  3    => "3/8"
  4    => "1/2"
  5    => "5/8"
  6    => "3/4"
  7    => "7/8"
  8    => "1"
  142  => "17 3/4"
  280  => "35"
  -3   => "-3/8"
  -57  => "-7 1/8"
  -280 => "-35"
}

fn nearest_inches(mm: Int) -> Text { Units.inches.write_nearest(mm) }

// 27 and 100 mm are as close as any figure comes to halfway between two eighths.
test nearest_inches {
  1           => "0"
  -1          => "0"
  2           => "1/8"
  -2          => "-1/8"
  27          => "1 1/8"
  -27         => "-1 1/8"
  100         => "3 7/8"
  -100        => "-3 7/8"
  889         => "35"
  -10_000_000 => "-393700 3/4"
}

test "a length is only rounded up if it isn't a whole number of eighths" {
  expect Units.inches.rounded_up(1524) == 480 and Units.inches.rounded_up(1525) == 481
}

test "differences add up, though the nearest eighths don't" {
  expect Units.inches.nearest(100) * 2 != Units.inches.nearest(200)
  expect Units.inches.difference(200, 100) == 32 and Units.inches.difference(100, 0) == 31
}

test "millimetres are left as they are" (upper: i32, lower: i32) {
  mm = Units.millimetres
  expect mm.write_nearest(upper) == "{upper}" and mm.rounded_up(upper) == upper
  expect mm.difference(upper, lower) == Int(upper) - lower
}
