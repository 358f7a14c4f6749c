// Types each text in a field of its own, from the first.
fn filled(design: Plan, item: Item, texts: [Str]) -> Form {
  var sheet = Form.of(design, item)
  for text in texts {
    for char in text.chars { sheet.type_char(char) }
    sheet.move(1)
  }

  sheet
}

test "a form that's left alone changes nothing" (design: Plan) {
  for item in editing.items_of(design) {
    var sheet = Form.of(design, item)
    expect sheet.submit(design) == design
  }
}

test "each limit that's typed is the one that's kept" {
  var sheet = filled(Plan {}, :limits, ["16.67", "2", "3", "4", "5", "6", "7", "8", "900"])
  expect sheet.submit(Plan {})?.limits == Limits {
    steepest: 16.67,
    max_rise: 2,
    max_run: 3,
    min_width: 4,
    min_landing: 5,
    turning_room: 6,
    max_dig: 7,
    rail_height: 8,
    post_spacing: 900,
  }
}

test "a door takes a negative height, and its swing is chosen" {
  var sheet = filled(Plan {}, :door, ["-20", "", "85"])
  sheet.type_char('7')
  sheet.choose(-1)
  expect sheet.submit(Plan {})?.door == Door { height: -20, width: 85, swing: :inward }
}

test "a figure that's out of range or malformed is pointed out" {
  var sheet = filled(Plan {}, :yard, ["5000", each("0", "100001", "1.5", "-", "9".repeat(30))[..]])
  expect sheet.submit(Plan {}) is none and sheet.at == 1
  expect sheet.complaint == "Enter whole millimetres, 1 to 100000."
}

test "a slope is never rounded to one that wasn't typed" {
  var sheet = filled(Plan {}, :limits, [each("12.345", "0.99", "1000.01", ".")])
  expect sheet.submit(Plan {}) is none and sheet.at == 0
}

test "whatever is typed is either refused or kept" (design: Plan, values: List<Int>, choice: u8) {
  items = editing.items_of(design)
  item = items[choice % items.size]
  texts = values.map(value => "{value}")
  var sheet = filled(design, item, texts.map(text => text[..]))
  if sheet.submit(design) is some(changed) { expect Form.of(changed, item).fields == sheet.fields }
}
