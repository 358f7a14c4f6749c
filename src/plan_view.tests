import random
import ./editing
import ./figures
import ./plan { Obstacle, Plan, Spot, Yard }
import ./samples { behind_the_door, switchback }

fn drawing(current: Document, zoom: Zoom = 0) -> Text {
  var frame = Frame.new((32, 10))
  draw(edit frame, current, zoom)
  frame.text()
}

fn small_yard() -> Plan {
  Plan {
    ..switchback(),
    yard: Yard { width: 9000, depth: 4800 },
    obstacles: [Obstacle { x: 8100, y: 0, width: 900, depth: 10 }],
    spots: [Spot { x: 9000, y: 4200, height: 0 }],
  }
}

test "the plan shows the door's sweep, the slopes, the turns, a thin wall and a height" {
  expect drawing(Document.new(small_yard())).lines() == [
    "▄▄▄▄▄▄DDD▄▄▄▄▄▄▄▄▄▄▄▄▄▄▄▄▄▄▄▄▄▄▄",
    "│    ░///░                  ###│",
    "│    [1]↻░                     │",
    "│    ░░░░░>>>>>2>>>>>>░░░░░    │",
    "│    ░░░░░>>>>>>>>>>>>░3↻░░    │",
    "│          ░░5░░<<4<<<░░░░░    │",
    "│          ░░░░░<<<<<<░░░░░    │",
    "│                              │",
    "│                             0•",
    "└─ 1 column = 300 mm ──────────┘",
  ]
}

test "a run's arrows point downhill, even when that's toward the door" {
  var design = small_yard()
  design.door.height = -450
  expect drawing(Document.new(design)).contains("<<2<<")
}

test "a tight turn is marked" {
  var design = small_yard()
  design.pieces[0].length = 2399
  expect drawing(Document.new(design)).contains("[1]TIGHT")
}

test "a square that the open door shuts off isn't marked as room to turn" {
  text = drawing(Document.new(behind_the_door()))
  expect text.contains("[1]TIGHT") and not text.contains("↻")
}

test "the mark goes on the square that counts, though the landing's middle is behind the door" {
  var design = behind_the_door()
  (design.door.x, design.pieces[0].width, design.pieces[0].shift) = (9000, 9000, 2550)
  lines = drawing(Document.new(design)).lines().map(line => line.char_list())
  latch = lines[0].find_last_where(char => char == 'D') else panic("the door is drawn")
  expect lines.filter_map(line => line.find('↻')) is [mark] and mark > latch
}

test "an obstacle shows through a run that covers it" {
  obstacles = [Obstacle { x: 3300, y: 1500, width: 600, depth: 600 }]
  expect drawing(Document.new(Plan { ..small_yard(), obstacles })).contains(">>##>")
}

test "zooming keeps the selected piece in view" {
  var current = Document.new(small_yard())
  current.select(:piece(3))
  expect drawing(current, Zoom(each(0..=6))).contains("[4]")
}

test "a door that folds back is drawn sweeping both sides of its hinge" {
  var design = Plan { ..small_yard(), pieces: [] }
  design.door.swing = :back_west_hinge
  expect drawing(Document.new(design)).lines()[1].starts_with("│  //////   ")
  design.door.swing = :back_east_hinge
  expect drawing(Document.new(design)).lines()[1].starts_with(`│     \\\\\\ `)
}

// The heights are often crowded, and some are outside the yard. No two are the same.
fn surveyed(edit rng: random.Rng) -> Plan {
  var design = small_yard()
  design.pieces[0].length -= rng.below(2)
  design.spots.clear()
  for i in 0..rng.below(25) {
    height = [1, -1][rng.below(2)] * (i + 25 * rng.below(10.pow(rng.below(5))))
    design.spots.push(Spot { x: rng.below(10_000), y: rng.below(5500), height })
  }

  design
}

test "each figure is a height that was entered at its dot, or is there without any heights" (
  seed: u64,
) {
  var rng = random.new(seed)
  for _ in 0..20 {
    design = surveyed(edit rng)
    var current = Document.new(design), bare = Document.new(Plan { ..design, spots: [] })
    (item, zoom) = (editing.items_of(design)[rng.below(design.spots.size + 9)], Zoom(rng.below(3)))
    current.select(item)
    bare.select(if item is :spot(_) { :door } else { item })

    // Without the height to zoom in on, the other drawing would show another place.
    level = if item is :spot(_) { 0 } else { zoom }
    (text, bare_text) = (drawing(current, level), drawing(bare, level))
    others = figures.all_in(text).filter(figure => figure.dots.is_empty())
    expect (text, others) == (text, figures.all_in(bare_text))
    expect ["↻", "TIGHT", "[", "]"].all(mark => text.count(mark) == bare_text.count(mark))
    expect_true_heights(current, zoom)
  }
}

fn expect_true_heights(current: Document, zoom: Zoom) {
  (text, scale) = (drawing(current, zoom), scale_for(Frame.new((32, 10)), current, zoom))
  var dots = Set<(Int, Int)>()
  for figure in figures.all_in(text) {
    if figure.dots.is_empty() { continue }

    expect figure.dots.size == 1 and not dots.has((figure.dots[0], figure.row))
    dots.add((figure.dots[0], figure.row))
    dot = scale.middle_of_cell(figure.dots[0], figure.row)
    is_entered = current.plan.spots.any(
      spot => "{spot.height}" == figure.text
        and (spot.x - dot.x).abs() <= scale.column_width
        and (spot.y - dot.y).abs() <= scale.row_height()
    )
    expect (text, figure, is_entered) == (text, figure, true)

    // The yard's edge would read as a minus sign.
    expect not text.contains("─{figure.text}•")
  }
}

test "a height on its own is drawn in full, wherever it is in the yard" {
  spot = Spot { x: 300 * each(0..=30), y: 600 * each(0..=8), height: -120 }
  current = Document.new(Plan { ..small_yard(), pieces: [], spots: [spot] })
  expect figures.heights_in(drawing(current)) == ["-120"]
}

test "of the heights that share a dot, the selected one is drawn, or else the latest" {
  (item, shown) = each((editing.Item.spot(0), "11"), (editing.Item.door, "22"))
  spots = [Spot { x: 6000, y: 600, height: 11 }, Spot { x: 6010, y: 600, height: 22 }]
  var current = Document.new(Plan { ..small_yard(), spots })
  current.select(item)
  expect figures.heights_in(drawing(current)) == ["{shown}"]
}
