import ./plan { Limits, Plan, Spot }
import ./samples { landing, run, switchback }
import ./screens { screen_after }

fn drawing(design: Plan) -> List<Text> {
  var frame = Frame.new((90, 9))
  draw(edit frame, Document.new(design))
  frame.text().lines().map(line => "{line}")
}

test "the side view gives the heights at each end, and each run's rise" {
  lines = drawing(switchback())
  expect lines[5].starts_with("door 450") and lines[7].ends_with(" 0")
  expect lines[8].contains("2: rise 300, 1:12") and lines[8].contains("4: rise 150")
}

test "the ramp's surface runs from the door down to the ground at its foot" {
  spots = [Spot { x: 3000, y: 3100, height: -40 }, Spot { x: 1950, y: 0, height: 90 }]
  slices = slices_of(Document.new(Plan { ..switchback(), spots }), 100)
  expect slices[0] == Slice { deck: 0, surface: 450, ground: 90 }
  expect slices[99] == Slice { deck: 4, surface: -40, ground: -40 }
  for i in 1..100 { expect 0 <= slices[i - 1].surface - slices[i].surface <= 11 }
}

fn is_braille(char: Char) -> Bool { 0x2800 < Int(char) <= 0x28ff }

// The handrail is the highest thing in each column.
fn row_of_rail(rows: [Str], column: Int) -> Size? {
  rows.find_where(row => row.char_list().get(column) is some(char) and is_braille(char))
}

test "the handrail is drawn at the height that was entered" {
  (rail_height, rail_at_foot, door_row) = each((900, 2, 3), (1800, 1, 4))
  design = Plan {
    limits: Limits { rail_height },
    pieces: [landing(2400), run(5400, :left), landing(1500, 1200)],
  }

  // The side view is the only part of the screen that's drawn in braille.
  screen = screen_after(design, "")
  rows = screen.lines().filter(line => line.char_list().any(is_braille))
  expect rows.size == 6 and rows[door_row].starts_with("door 450")
  expect row_of_rail(rows, column: "door 450 ".size) == 0
  expect row_of_rail(rows, column: 79 - " 0".size) == rail_at_foot
}

test "there's nothing to draw without a ramp" {
  expect drawing(Plan {}).all(line => line.is_blank())
}
