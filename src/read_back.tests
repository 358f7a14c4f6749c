// Reads the figures back from both pages as a builder would, and checks them against the rules.
import ./plan { Door, Height, Length, Limits, Piece, Plan, Spacing, Spot }
import ./review { Review }
import ./schedule

type Row = List<Text>

data Page { summary: List<Text>, pieces: List<Row>, rails: List<Row>, posts: List<Row> }

fn cells(line: Str) -> Row {
  line.split_text("  ").filter(cell => not cell.is_blank()).map(cell => "{cell.trim()}")
}

// Checks that a table is lined up and fits, and returns its rows without the heading.
fn read_table(lines: [Text]) -> List<Row> {
  expect lines.all(line => line.size == lines[0].size and line.size < 80)
  lines[1..].map(line => cells(line))
}

fn read_page(lines: [Text]) -> Page {
  [summary, pieces, rails, posts] =
    lines.split_where(line => line.is_empty()).list() else panic("the page has four sections")
  Page { summary, pieces: read_table(pieces), rails: read_table(rails), posts: read_table(posts) }
}

fn number(text: Str) -> Int { text.to_int() else panic("it's a whole number") }

const fractions: List<Text> = ["1/8", "1/4", "3/8", "1/2", "5/8", "3/4", "7/8"]

fn eighths(figure: Str) -> Int {
  if figure.strip_prefix("-") is some(rest) { return -eighths(rest) }
  figure.words()
    .list()
    .sum(word => if fractions.find(word) is some(i) { i + 1 } else { 8 * number(word) })
}

// An eighth is 3175 microns.
fn microns_over(inches: Str, mm: Str) -> Int { eighths(inches) * 3175 - number(mm) * 1000 }

// `kinds` has a letter for each column: it's the same, the nearest eighth, within one, or rounded
// up.
fn compare(in_inches: [Row], in_mm: [Row], kinds: Str) {
  expect in_inches.size == in_mm.size
  for at, row in in_inches {
    expect row.size == kinds.size
    for i, kind in kinds.bytes {
      (inches, mm) = (row[i], in_mm[at][i])
      match kind {
        's' => expect inches == mm
        'n' => expect microns_over(inches, mm).abs() * 2 < 3175
        'w' => expect microns_over(inches, mm).abs() < 3175
        else => expect 0 <= microns_over(inches, mm) < 3175
      }
    }
  }
}

type Step = Int where -2000 <= it <= 2000
type Side = Int where 300 <= it <= 6000

// Landings and runs alternate, on uneven ground.
test "the page in inches is that in millimetres, and adds up" (
  level: Step,
  sizes: List<(Side, Side, plan.Turn)>,
  heights: List<(Side, Side, Step)>,
  rail_height: Side,
  post_spacing: Side,
) {
  design = Plan {
    door: Door { height: level },
    limits: Limits { rail_height, post_spacing },
    spots: heights.first_items(5).map(((x, y, height)) => Spot { x, y, height }),
    pieces: List.filled_by(min(sizes.size, 9), i => Piece {
      kind: if i % 2 == 0 { :landing } else { :run },
      length: sizes[i].0,
      width: sizes[i].1,
      turn: sizes[i].2,
    }),
  }

  judged = Review.of(design)
  mm = read_page(schedule.lines(design, judged, :millimetres))
  page = read_page(schedule.lines(design, judged, :inches))
  rails = page.rails[..page.rails.size - 1]
  expect page.summary[0].cut('.').0 == mm.summary[0].cut('.').0
  expect page.summary[4..] == mm.summary[4..]
  compare(page.pieces, mm.pieces, "snnnnws")
  compare(rails, mm.rails[..mm.rails.size - 1], "ssnnu")
  compare(page.posts, mm.posts, "ssnnnww")
  expect eighths(page.rails[rails.size][1]) == rails.sum(row => eighths(row[4]))
  check_heights(page)
}

fn between(line: Str, before: Str, after: Str) -> Str {
  rest = line.cut_text(before).1 else panic("the line has those words")
  rest.cut_text(after).0
}

// The rises lead from the door to the ground with no step, and a landing's posts are level.
fn check_heights(page: Page) {
  door = eighths(between(page.summary[1], "The door is at ", ","))
  ground = eighths(between(page.summary[1], "the foot is at ", "."))
  expect eighths(between(page.summary[3], "Climb ", " in")) == door - ground

  var height = door
  for row in page.pieces {
    expect eighths(row[3]) == height
    height -= eighths(row[5])
    expect eighths(row[4]) == height
    if row[0].starts_with("Run") { continue }

    posts = page.posts.filter(post => post[0] == row[0])
    expect posts.all(post => eighths(post[4]) + eighths(post[5]) == height)
    expect Set.of(posts.map(post => eighths(post[4]) + eighths(post[6]))).size <= 1
  }

  rises = page.pieces.filter(row => row[0].starts_with("Run")).map(row => row[5])
  expect rises.is_empty() or height == ground
  expect rises.size < 2 or page.summary[3].ends_with(" in = {rises.join(" + ")}")
}
