import ./app { Zoom }
import ./plan { Obstacle, Plan }
import ./samples { behind_the_door, small_yard }
import ./screens { drawing }

test "the plan shows the door's sweep, the slopes, the turns, a thin wall and a height" {
  expect drawing(Document.new(small_yard())).lines() == [
    "▄▄▄▄▄▄DDD▄▄▄▄▄▄▄▄▄▄▄▄▄▄▄▄▄▄▄▄▄▄▄",
    "│    ░///░                  ###│",
    "│    [1]↻░                     │",
    "│    ░░░░░>>>>>2>>>>>>░░░░░    │",
    "│    ░░░░░>>>>>>>>>>>>░3↻░░    │",
    "│          ░░5░░<<4<<<░░░░░    │",
    "│          ░░░░░<<<<<<░░░░░    │",
    "│                              │",
    "│                             0•",
    "└─ 1 column = 300 mm ──────────┘",
  ]
}

test "a run's arrows point downhill, even when that's toward the door" {
  var design = small_yard()
  design.door.height = -450
  expect drawing(Document.new(design)).contains("<<2<<")
}

test "a tight turn is marked" {
  var design = small_yard()
  design.pieces[0].length = 2399
  expect drawing(Document.new(design)).contains("[1]TIGHT")
}

test "a square that the open door shuts off isn't marked as room to turn" {
  text = drawing(Document.new(behind_the_door()))
  expect text.contains("[1]TIGHT") and not text.contains("↻")
}

test "the mark goes on the square that counts, though the landing's middle is behind the door" {
  var design = behind_the_door()
  (design.door.x, design.pieces[0].width, design.pieces[0].shift) = (9000, 9000, 2550)
  lines = drawing(Document.new(design)).lines().map(line => line.char_list())
  latch = lines[0].find_last_where(char => char == 'D') else panic("the door is drawn")
  expect lines.filter_map(line => line.find('↻')) is [mark] and mark > latch
}

test "an obstacle shows through a run that covers it" {
  obstacles = [Obstacle { x: 3300, y: 1500, width: 600, depth: 600 }]
  expect drawing(Document.new(Plan { ..small_yard(), obstacles })).contains(">>##>")
}

test "zooming keeps the selected piece in view" {
  var current = Document.new(small_yard())
  current.select(:piece(3))
  expect drawing(current, Zoom(each(0..=6))).contains("[4]")
}

test "a door that folds back is drawn sweeping both sides of its hinge" {
  var design = Plan { ..small_yard(), pieces: [] }
  design.door.swing = :back_west_hinge
  expect drawing(Document.new(design)).lines()[1].starts_with("│  //////   ")
  design.door.swing = :back_east_hinge
  expect drawing(Document.new(design)).lines()[1].starts_with(`│     \\\\\\ `)
}
