// Types each text in a field of its own, from the first.
fn filled(design: Plan, item: Item, texts: [Str]) -> Form {
  var sheet = Form.of(design, item)
  for text in texts {
    for char in text.chars { sheet.type_char(char) }
    sheet.move(1)
  }

  sheet
}

test "a form that's left alone changes nothing" (design: Plan) {
  for item in editing.items_of(design) {
    var sheet = Form.of(design, item)
    expect sheet.submit(design) == design
  }
}

test "each limit that's typed is the one that's kept" {
  var sheet = filled(Plan {}, :limits, ["16.67", "2", "3", "4", "5", "6", "7", "8", "900", "10"])
  expect sheet.submit(Plan {})?.limits == Limits {
    steepest: 16.67,
    max_rise: 2,
    max_run: 3,
    min_width: 4,
    min_landing: 5,
    turning_room: 6,
    max_dig: 7,
    rail_height: 8,
    post_spacing: 900,
    max_lip: 10,
  }
}

test "a door takes a negative height, and its swing is chosen" {
  var sheet = filled(Plan {}, :door, ["-20", "", "85"])
  sheet.type_char('7')
  sheet.choose(-1)
  expect sheet.submit(Plan {})?.door == Door { height: -20, width: 85, swing: :inward }
}

test "each way of opening can be chosen and kept" {
  steps = each(0..5)
  var sheet = filled(Plan {}, :door, ["", "", ""])
  for _ in 0..steps { sheet.choose(1) }
  expect sheet.submit(Plan {})?.door.swing == Swing.all[steps]
}

test "a figure that's out of range or malformed is pointed out" {
  var sheet = filled(Plan {}, :yard, ["5000", each("0", "100001", "1.5", "-", "9".repeat(30))[..]])
  expect sheet.submit(Plan {}) is none and sheet.at == 1
  expect sheet.complaint == "Enter whole millimetres, 1 to 100000."
}

test "a slope is never rounded to one that wasn't typed" {
  var sheet = filled(Plan {}, :limits, [each("12.345", "0.99", "1000.01", ".")])
  expect sheet.submit(Plan {}) is none and sheet.at == 0
}

test "whatever is typed is either refused or kept" (design: Plan, values: List<Int>, choice: u8) {
  items = editing.items_of(design)
  item = items[choice % items.size]
  texts = values.map(value => "{value}")
  var sheet = filled(design, item, texts.map(text => text[..]))
  if sheet.submit(design) is some(changed) { expect Form.of(changed, item).fields == sheet.fields }
}

// The tests above show that a figure goes back to where it came from.
test "each figure is shown under its own label" {
  design = Plan {
    yard: Yard { width: 1, depth: 2 },
    door: Door { x: 3, width: 4, height: 5, swing: :out_east_hinge },
    limits: Limits {
      steepest: 6,
      max_rise: 7,
      max_run: 8,
      min_width: 9,
      min_landing: 10,
      turning_room: 11,
      max_dig: 12,
      rail_height: 13,
      post_spacing: 140,
      max_lip: 25,
    },
    spots: [Spot { x: 15, y: 16, height: 17 }],
    obstacles: [Obstacle { x: 18, y: 19, width: 20, depth: 21 }],
    pieces: [plan.Piece { kind: :run, length: 22, width: 23, shift: 24 }],
  }

  fields = editing.items_of(design).flat_map(item => fields_of(design, item))
  expect fields.map(each => "{each.label}: {each.text}") == [
    "Length: 22",
    "Clear width: 23",
    "Shift right, going down: 24",
    "Threshold height: 5",
    "From the yard's left: 3",
    "Width: 4",
    "Opens: outward, right hinge",
    "Along the wall: 1",
    "Out from the wall: 2",
    "Steepest slope, 1 in: 6",
    "Greatest rise of a run: 7",
    "Longest run: 8",
    "Least clear width: 9",
    "Shortest landing: 10",
    "Turning square: 11",
    "Deepest dig into ground: 12",
    "Handrail height: 13",
    "Widest post spacing: 140",
    "Greatest lip at the foot: 25",
    "From the yard's left: 18",
    "From the wall: 19",
    "Width: 20",
    "Depth: 21",
    "Ground height: 17",
    "From the yard's left: 15",
    "From the wall: 16",
  ]
}
