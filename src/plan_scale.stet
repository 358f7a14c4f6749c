// Maps places in the yard to the cells of the plan's drawing.
import extra/tui { Frame }
import ./app { Zoom }
import ./document { Document }
import ./geometry { Point, Rect }

// `origin` is the point at the frame's top left corner. A row is as tall as two columns are wide.
pub data Scale { origin: Point, column_width: Int }

pub fn Scale.row_height(self) -> Int { 2 * @column_width }

// These give the nearest line between cells.
pub fn Scale.column(self, x: Int) -> Int {
  (x - @origin.x + @column_width / 2).floor_div(@column_width)
}

pub fn Scale.row(self, y: Int) -> Int { (y - @origin.y + @column_width).floor_div(@row_height()) }

// Returns the cells that show an area. However small it is, it gets one.
pub fn Scale.cells(self, area: Rect) -> Rect {
  (west, north) = (@column(area.west), @row(area.north))
  Rect {
    west,
    north,
    east: max(@column(area.east), west + 1),
    south: max(@row(area.south), north + 1),
  }
}

pub fn Scale.middle_of_cell(self, column: Int, row: Int) -> Point {
  Point {
    x: @origin.x + column * @column_width + @column_width / 2,
    y: @origin.y + row * @row_height() + @column_width,
  }
}

// Fits the yard and the ramp inside a margin of one cell, or zooms in on the selected item. There's
// none if the frame has no room inside that margin.
pub fn Scale.of(frame: Frame, current: Document, zoom: Zoom) -> Scale? {
  if frame.columns < 3 or frame.rows < 3 { return none }

  var whole = current.plan.yard.area()
  for deck in current.review.ramp.decks { whole = whole.joined_with(deck.place.area) }

  fitted = max(
    whole.breadth(:north).ceil_div(frame.columns - 2),
    whole.breadth(:east).ceil_div(2 * (frame.rows - 2)),
  )
  width = fitted.ceil_div(1 << zoom)
  focus = focus_of(current)
  x = if zoom == 0 { whole.west - width } else { focus.x - frame.columns * width / 2 }
  y = if zoom == 0 { whole.north - 2 * width } else { focus.y - frame.rows * width }
  Scale { origin: Point { x, y }, column_width: width }
}

fn focus_of(current: Document) -> Point {
  match current.selected {
    :piece(i) => current.review.ramp.decks[i].place.area.center()
    :obstacle(i) => current.plan.obstacles[i].area().center()
    :spot(i) => current.plan.spots[i].point()
    :door => current.plan.door.threshold().center()
    :yard | :limits => current.plan.yard.area().center()
  }
}
