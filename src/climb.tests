const landing = Slot { length: 0, capacity: 0 }

fn run(length: Size) -> Slot { Slot { length, capacity: min(length / 12, 760) } }

test "runs get the same slope, and landings stay level" {
  expect share(600, [landing, run(6000), landing, run(3000), landing]) == [0, 400, 0, 200, 0]
}

test "no millimetre is lost to rounding" {
  expect share(100, [run(1000), run(1000), run(1000)]) == [33, 34, 33]
}

test "each run gets the nearer millimetre" {
  expect share(606, [run(4800), run(3000)]) == [373, 233]
}

test "a long run that would rise too far hands the excess to the others" {
  expect share(1150, [run(12_000), run(4000), run(2000)]) == [760, 260, 130]
}

test "a climb that can't fit is still shared in full, at one slope" {
  expect share(900, [run(2000), run(1000)]) == [600, 300]
}

test "a climb that just fits fills every run" (lengths: List<u16>) {
  slots = lengths.map(length => run(length)) + [run(1)]
  capacities = slots.map(slot => Int(slot.capacity))
  expect share(capacities.sum(), slots) == capacities
}
