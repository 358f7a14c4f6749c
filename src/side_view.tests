import ./plan { Plan, Spot }
import ./samples { switchback }

fn drawing(design: Plan) -> List<Text> {
  var frame = Frame.new((90, 9))
  draw(edit frame, Document.new(design))
  frame.text().lines().map(line => "{line}")
}

test "the side view gives the heights at each end, and each run's rise" {
  lines = drawing(switchback())
  expect lines[5].starts_with("door 450") and lines[7].ends_with(" 0")
  expect lines[8].contains("2: rise 300, 1:12") and lines[8].contains("4: rise 150")
}

test "the ramp's surface runs from the door down to the ground at its foot" {
  spots = [Spot { x: 3000, y: 3100, height: -40 }, Spot { x: 1950, y: 0, height: 90 }]
  slices = slices_of(Document.new(Plan { ..switchback(), spots }), 100)
  expect slices[0] == Slice { deck: 0, surface: 450, ground: 90 }
  expect slices[99] == Slice { deck: 4, surface: -40, ground: -40 }
  for i in 1..100 { expect 0 <= slices[i - 1].surface - slices[i].surface <= 11 }
}

test "there's nothing to draw without a ramp" {
  expect drawing(Plan {}).all(line => line.is_blank())
}
