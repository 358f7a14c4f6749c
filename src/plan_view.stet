// Draws the yard from above. Each thing has its own character, so it can be read without color.
import extra/tui { Frame, Style }
import ./app { Zoom }
import ./document { Document }
import ./geometry { Heading, Point, Rect }
import ./styles { deck_color, faint }
import ./survey_view { Mark }
import ./turning

const warning = Style { color: :white, background: :red, bold: true }

// `origin` is the point at the frame's top left corner. A row is as tall as two columns are wide.
data Scale { origin: Point, column_width: Int }

fn Scale.row_height(self) -> Int { 2 * @column_width }

// These give the nearest line between cells.
fn Scale.column(self, x: Int) -> Int {
  (x - @origin.x + @column_width / 2).floor_div(@column_width)
}

fn Scale.row(self, y: Int) -> Int { (y - @origin.y + @column_width).floor_div(@row_height()) }

// Returns the cells that show an area. However small it is, it gets one.
fn Scale.cells(self, area: Rect) -> Rect {
  (west, north) = (@column(area.west), @row(area.north))
  Rect {
    west,
    north,
    east: max(@column(area.east), west + 1),
    south: max(@row(area.south), north + 1),
  }
}

fn Scale.middle_of_cell(self, column: Int, row: Int) -> Point {
  Point {
    x: @origin.x + column * @column_width + @column_width / 2,
    y: @origin.y + row * @row_height() + @column_width,
  }
}

// `cuts` are the columns in which the side of something will be drawn over it.
pub fn draw(edit frame: Frame, current: Document, zoom: Zoom, cuts: [Int] = []) {
  if frame.columns < 3 or frame.rows < 3 { return }

  scale = scale_for(frame, current, zoom)
  draw_yard(edit frame, scale, current)
  var labels = Set<Point>()
  caption = " 1 column = {scale.column_width} mm "
  put_label(edit frame, edit labels, Point { x: 2, y: frame.rows - 1 }, caption, faint)
  for i in 0..current.plan.pieces.size { draw_deck(edit frame, scale, current, i) }
  for i in 0..current.plan.obstacles.size { draw_obstacle(edit frame, scale, current, i) }
  draw_door(edit frame, scale, current)
  for i in 0..current.plan.pieces.size { label_deck(edit frame, edit labels, scale, current, i) }
  survey_view.draw(edit frame, height_marks(scale, current), labels, cuts)
}

// Fits the yard and the ramp inside a margin of one cell, or zooms in on the selected item.
fn scale_for(frame: Frame, current: Document, zoom: Zoom) -> Scale {
  var whole = current.plan.yard.area()
  for deck in current.review.ramp.decks { whole = whole.joined_with(deck.place.area) }

  fitted = max(
    whole.breadth(:north).ceil_div(frame.columns - 2),
    whole.breadth(:east).ceil_div(2 * (frame.rows - 2)),
  )
  width = fitted.ceil_div(1 << zoom)
  focus = focus_of(current)
  x = if zoom == 0 { whole.west - width } else { focus.x - frame.columns * width / 2 }
  y = if zoom == 0 { whole.north - 2 * width } else { focus.y - frame.rows * width }
  Scale { origin: Point { x, y }, column_width: width }
}

fn focus_of(current: Document) -> Point {
  match current.selected {
    :piece(i) => current.review.ramp.decks[i].place.area.center()
    :obstacle(i) => current.plan.obstacles[i].area().center()
    :spot(i) => current.plan.spots[i].point()
    :door => current.plan.door.threshold().center()
    :yard | :limits => current.plan.yard.area().center()
  }
}

fn on_screen(frame: Frame, cells: Rect) -> Rect {
  cells.intersection(Rect { west: 0, north: 0, east: frame.columns, south: frame.rows })
}

fn fill(edit frame: Frame, cells: Rect, glyph: Str, style: Style) {
  shown = on_screen(frame, cells)
  if shown.east <= shown.west { return }

  line = glyph.repeat(shown.east - shown.west)
  for row in shown.north..shown.south { frame.put(shown.west, row, line, style) }
}

// Adds its cells to `labels`, so that the heights can keep clear of them.
fn put_label(edit frame: Frame, edit labels: Set<Point>, start: Point, text: Str, style: Style) {
  frame.put(start.x, start.y, text, style)
  for i in 0..text.char_count() { labels.add(Point { ..start, x: start.x + i }) }
}

fn put_centered(edit frame: Frame, edit labels: Set<Point>, cells: Rect, text: Str, style: Style) {
  x = (cells.west + cells.east - text.char_count()).floor_div(2)
  y = (cells.north + cells.south - 1).floor_div(2)
  put_label(edit frame, edit labels, Point { x, y }, text, style)
}

fn draw_yard(edit frame: Frame, scale: Scale, current: Document) {
  yard = scale.cells(current.plan.yard.area())
  fill(edit frame, yard.beyond(:west, 0, yard.breadth(:west), 1), "│", faint)
  fill(edit frame, yard.beyond(:east, 0, yard.breadth(:east), 1), "│", faint)
  fill(edit frame, yard.beyond(:south, 0, yard.breadth(:south), 1), "─", faint)
  frame.put(yard.west - 1, yard.south, "└", faint)
  frame.put(yard.east, yard.south, "┘", faint)
  fill(edit frame, yard.beyond(:north, -1, yard.breadth(:north) + 2, 1), "▄", Style {})
}

fn draw_obstacle(edit frame: Frame, scale: Scale, current: Document, i: Size) {
  cells = scale.cells(current.plan.obstacles[i].area())
  style = Style { color: if current.selected == :obstacle(i) { :yellow } else { :magenta } }
  fill(edit frame, cells, "#", style)
}

table downhill_arrow(heading: Heading) -> Str {
  :north => "^"
  :east  => ">"
  :south => "v"
  :west  => "<"
}

fn draw_deck(edit frame: Frame, scale: Scale, current: Document, i: Size) {
  deck = current.review.ramp.decks[i]
  color = deck_color(current, i)
  if deck.piece.kind is :landing {
    return fill(edit frame, scale.cells(deck.place.area), "░", Style { color })
  }

  downhill = deck.place.heading.turned_clockwise(if deck.rise < 0 { 2 } else { 0 })
  fill(edit frame, scale.cells(deck.place.area), downhill_arrow(downhill), Style { color })
}

// A landing where a wheelchair has to turn is marked as having the room, or as tight.
fn label_deck(
  edit frame: Frame,
  edit labels: Set<Point>,
  scale: Scale,
  current: Document,
  i: Size,
) {
  number = if current.selected == :piece(i) { "[{i + 1}]" } else { "{i + 1}" }
  whole = current.review.ramp.decks[i].place.area
  usual = Style { color: deck_color(current, i), reverse: true, bold: true }
  (area, text, style) = match current.review.turns[i] {
    none => (whole, number, usual)
    some(:enough(floor)) => (floor, "{number}↻", usual)
    some(:tight(_)) => (whole, "{number}TIGHT", warning)
  }

  put_centered(edit frame, edit labels, scale.cells(area), text, style)
}

fn draw_door(edit frame: Frame, scale: Scale, current: Document) {
  door = current.plan.door
  style = Style { color: if current.selected is :door { :yellow } else { :usual }, bold: true }
  doorstep = scale.cells(door.threshold())
  fill(edit frame, doorstep.beyond(:north, 0, doorstep.breadth(:north), 1), "D", Style {
    ..style,
    reverse: true,
  })

  reach = door.threshold().beyond(:south, -door.width, 3 * door.width, door.width)
  shown = on_screen(frame, scale.cells(reach))
  for row in shown.north..shown.south {
    for column in shown.west..shown.east {
      if turning.sweeps(door, scale.middle_of_cell(column, row).area()) {
        frame.put(column, row, if door.swing.hinge is :west { "/" } else { "\\" }, style)
      }
    }
  }
}

// The selected height comes first, and then the latest.
fn height_marks(scale: Scale, current: Document) -> List<Mark> {
  var marks = List<Mark>()
  for i, spot in reverse current.plan.spots {
    is_selected = current.selected == :spot(i)
    mark = Mark {
      cell: Point { x: scale.column(spot.x), y: scale.row(spot.y) },
      height: spot.height,
      style: Style { color: if is_selected { :yellow } else { :usual }, reverse: is_selected },
    }

    marks.insert(if is_selected { 0 } else { marks.size }, mark)
  }

  marks
}
