import random
import ./app { Zoom }
import ./editing
import ./figures
import ./plan { Plan, Spot, Yard }
import ./samples { small_yard }
import ./screens { Screen, drawing, small_frame }
import ./view { list_width }

test "a height on its own is drawn in full, wherever it is in the yard" {
  spot = Spot { x: 300 * each(0..=30), y: 600 * each(0..=8), height: -120 }
  current = Document.new(Plan { ..small_yard(), pieces: [], spots: [spot] })
  expect figures.heights_in(drawing(current)) == ["-120"]
}

test "of the heights that share a dot, the selected one is drawn, or else the latest" {
  (item, shown) = each((editing.Item.spot(0), "11"), (editing.Item.door, "22"))
  spots = [Spot { x: 6000, y: 600, height: 11 }, Spot { x: 6010, y: 600, height: 22 }]
  var current = Document.new(Plan { ..small_yard(), spots })
  current.select(item)
  expect figures.heights_in(drawing(current)) == ["{shown}"]
}

// The warning takes a row from the drawing, so this is tried both with a file and without.
fn new_plan_after(keys: Str) -> Text {
  var screen = Screen.of(Plan {})
  screen.state.saving = each(app.Saving.off, :automatic)
  screen.press(keys)
}

test "a landing's number doesn't run into the height at its foot" {
  screen = new_plan_after("y20000\rd600\rlrtttt\r8000\rflg-80\r")
  expect figures.heights_in(screen) == ["-80"] and screen.contains("░5")
}

test "heights that are close together don't cut each other short" {
  screen = new_plan_after("g-120\t5000\t3000\rg-150\t6000\t3000\r")
  expect figures.heights_in(screen) == ["-120", "-150"]
}

test "a form doesn't cut a height short" {
  columns = each(80, 81, 200)
  spots: List<Spot> = [Spot { x: 400 * each(0..=100), y: 7000, height: -88_888 }]
  var screen = Screen.of(Plan { yard: Yard { width: 40_000 }, spots }, (columns, 24))
  for figure in figures.all_in(screen.press("i")) {
    if figure.column < columns - list_width and figure.text.trim_chars(ascii_set("-8")).is_empty() {
      expect figure.text == "-88888"
    }
  }
}

// The heights are often crowded, and some are outside the yard. No two are the same.
fn surveyed(edit rng: random.Rng) -> Plan {
  var design = small_yard()
  design.pieces[0].length -= rng.below(2)
  design.spots.clear()
  for i in 0..rng.below(25) {
    height = [1, -1][rng.below(2)] * (i + 25 * rng.below(10.pow(rng.below(5))))
    design.spots.push(Spot { x: rng.below(10_000), y: rng.below(5500), height })
  }

  design
}

test "each figure is a height that was entered at its dot, or is there without any heights" (
  seed: u64,
) {
  var rng = random.new(seed)
  for _ in 0..20 {
    design = surveyed(edit rng)
    var current = Document.new(design), bare = Document.new(Plan { ..design, spots: [] })
    (item, zoom) = (editing.items_of(design)[rng.below(design.spots.size + 9)], Zoom(rng.below(3)))
    current.select(item)
    bare.select(if item is :spot(_) { :door } else { item })

    // Without the height to zoom in on, the other drawing would show another place.
    level = if item is :spot(_) { 0 } else { zoom }
    (text, bare_text) = (drawing(current, level), drawing(bare, level))
    others = figures.all_in(text).filter(figure => figure.dots.is_empty())
    expect (text, others) == (text, figures.all_in(bare_text))
    expect ["↻", "TIGHT", "[", "]"].all(mark => text.count(mark) == bare_text.count(mark))
    expect_true_heights(current, zoom)
  }
}

fn expect_true_heights(current: Document, zoom: Zoom) {
  text = drawing(current, zoom)
  scale = Scale.of(small_frame(), current, zoom) else panic("the frame has room")
  var dots = Set<(Int, Int)>()
  for figure in figures.all_in(text) {
    if figure.dots.is_empty() { continue }

    expect figure.dots.size == 1 and not dots.has((figure.dots[0], figure.row))
    dots.add((figure.dots[0], figure.row))
    dot = scale.middle_of_cell(figure.dots[0], figure.row)
    is_entered = current.plan.spots.any(
      spot => "{spot.height}" == figure.text
        and (spot.x - dot.x).abs() <= scale.column_width
        and (spot.y - dot.y).abs() <= scale.row_height()
    )
    expect (text, figure, is_entered) == (text, figure, true)

    // The yard's edge would read as a minus sign.
    expect not text.contains("─{figure.text}•")
  }
}
