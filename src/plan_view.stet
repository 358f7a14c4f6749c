// Draws the yard from above. Each thing has its own character, so it can be read without color.
import extra/tui { Frame, Style }
import ./document { Document }
import ./geometry { Heading, Point, Rect }
import ./plan_scale { Scale }
import ./styles { deck_color, faint }
import ./turning

const warning = Style { color: :white, background: :red, bold: true }

// Draws all but the ground heights. Returns the cells that have text, which those keep clear of.
pub fn draw(edit frame: Frame, scale: Scale, current: Document) -> Set<Point> {
  draw_yard(edit frame, scale, current)
  var labels = Set<Point>()
  caption = " 1 column = {scale.column_width} mm "
  put_label(edit frame, edit labels, Point { x: 2, y: frame.rows - 1 }, caption, faint)
  for i in 0..current.plan.pieces.size { draw_deck(edit frame, scale, current, i) }
  for i in 0..current.plan.obstacles.size { draw_obstacle(edit frame, scale, current, i) }
  draw_door(edit frame, scale, current)
  for i in 0..current.plan.pieces.size { label_deck(edit frame, edit labels, scale, current, i) }
  labels
}

fn on_screen(frame: Frame, cells: Rect) -> Rect {
  cells.intersection(Rect { west: 0, north: 0, east: frame.columns, south: frame.rows })
}

fn fill(edit frame: Frame, cells: Rect, glyph: Str, style: Style) {
  shown = on_screen(frame, cells)
  if shown.east <= shown.west { return }

  line = glyph.repeat(shown.east - shown.west)
  for row in shown.north..shown.south { frame.put(shown.west, row, line, style) }
}

fn put_label(edit frame: Frame, edit labels: Set<Point>, start: Point, text: Str, style: Style) {
  frame.put(start.x, start.y, text, style)
  for i in 0..text.char_count() { labels.add(Point { ..start, x: start.x + i }) }
}

fn put_centered(edit frame: Frame, edit labels: Set<Point>, cells: Rect, text: Str, style: Style) {
  x = (cells.west + cells.east - text.char_count()).floor_div(2)
  y = (cells.north + cells.south - 1).floor_div(2)
  put_label(edit frame, edit labels, Point { x, y }, text, style)
}

fn draw_yard(edit frame: Frame, scale: Scale, current: Document) {
  yard = scale.cells(current.plan.yard.area())
  fill(edit frame, yard.beyond(:west, 0, yard.breadth(:west), 1), "│", faint)
  fill(edit frame, yard.beyond(:east, 0, yard.breadth(:east), 1), "│", faint)
  fill(edit frame, yard.beyond(:south, 0, yard.breadth(:south), 1), "─", faint)
  frame.put(yard.west - 1, yard.south, "└", faint)
  frame.put(yard.east, yard.south, "┘", faint)
  fill(edit frame, yard.beyond(:north, -1, yard.breadth(:north) + 2, 1), "▄", Style {})
}

fn draw_obstacle(edit frame: Frame, scale: Scale, current: Document, i: Size) {
  cells = scale.cells(current.plan.obstacles[i].area())
  style = Style { color: if current.selected == :obstacle(i) { :yellow } else { :magenta } }
  fill(edit frame, cells, "#", style)
}

table downhill_arrow(heading: Heading) -> Str {
  :north => "^"
  :east  => ">"
  :south => "v"
  :west  => "<"
}

fn draw_deck(edit frame: Frame, scale: Scale, current: Document, i: Size) {
  deck = current.review.ramp.decks[i]
  color = deck_color(current, i)
  if deck.piece.kind is :landing {
    return fill(edit frame, scale.cells(deck.place.area), "░", Style { color })
  }

  downhill = deck.place.heading.turned_clockwise(if deck.rise < 0 { 2 } else { 0 })
  fill(edit frame, scale.cells(deck.place.area), downhill_arrow(downhill), Style { color })
}

// A landing where a wheelchair has to turn is marked as having the room, or as tight.
fn label_deck(
  edit frame: Frame,
  edit labels: Set<Point>,
  scale: Scale,
  current: Document,
  i: Size,
) {
  number = if current.selected == :piece(i) { "[{i + 1}]" } else { "{i + 1}" }
  whole = current.review.ramp.decks[i].place.area
  usual = Style { color: deck_color(current, i), reverse: true, bold: true }
  (area, text, style) = match current.review.turns[i] {
    none => (whole, number, usual)
    some(:enough(floor)) => (floor, "{number}↻", usual)
    some(:tight(_)) => (whole, "{number}TIGHT", warning)
  }

  put_centered(edit frame, edit labels, scale.cells(area), text, style)
}

fn draw_door(edit frame: Frame, scale: Scale, current: Document) {
  door = current.plan.door
  style = Style { color: if current.selected is :door { :yellow } else { :usual }, bold: true }
  doorstep = scale.cells(door.threshold())
  fill(edit frame, doorstep.beyond(:north, 0, doorstep.breadth(:north), 1), "D", Style {
    ..style,
    reverse: true,
  })

  reach = door.threshold().beyond(:south, -door.width, 3 * door.width, door.width)
  shown = on_screen(frame, scale.cells(reach))
  for row in shown.north..shown.south {
    for column in shown.west..shown.east {
      if turning.sweeps(door, scale.middle_of_cell(column, row).area()) {
        frame.put(column, row, if door.swing.hinge is :west { "/" } else { "\\" }, style)
      }
    }
  }
}
