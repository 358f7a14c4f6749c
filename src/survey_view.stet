// Draws the ground heights on the plan. A figure is drawn whole or not at all, and a clear cell
// keeps each height from anything else that could be read as part of it.
import extra/tui { Frame, Style }
import ./document { Document }
import ./geometry { Point }
import ./plan_scale { Scale }

// `cell` is below and to the right of the corner between cells that's nearest to the height.
data Mark { cell: Point, height: Int, style: Style }

// `labels` are the cells that already have text. No figure crosses a column in `form_sides`, since
// the form would hide part of it.
pub fn draw(
  edit frame: Frame,
  scale: Scale,
  current: Document,
  labels: Set<Point>,
  form_sides: [Int],
) {
  var dots = List<Mark>(), taken = copy labels
  for mark in marks_of(scale, current) {
    cell = cell_for_dot(frame, mark.cell, labels) else continue
    if taken.has(cell) { continue }

    frame.put(cell.x, cell.y, "•", mark.style)
    dots.push(Mark { ..mark, cell })
    taken.add(cell)
  }

  for dot in dots { draw_figure(edit frame, dot, edit taken, form_sides) }
}

// The selected height gets the first choice of room, and then the latest.
fn marks_of(scale: Scale, current: Document) -> List<Mark> {
  var marks = List<Mark>()
  for i, spot in reverse current.plan.spots {
    is_selected = current.selected == :spot(i)
    mark = Mark {
      cell: Point { x: scale.column(spot.x), y: scale.row(spot.y) },
      height: spot.height,
      style: Style { color: if is_selected { :yellow } else { :usual }, reverse: is_selected },
    }

    marks.insert(if is_selected { 0 } else { marks.size }, mark)
  }

  marks
}

// If a label is in the way, the other cells at that corner are as true to the place.
fn cell_for_dot(frame: Frame, cell: Point, labels: Set<Point>) -> Point? {
  if not (0 <= cell.x < frame.columns and 0 <= cell.y < frame.rows) { return none }

  for (x, y) in [
    (cell.x, cell.y),
    (cell.x, cell.y - 1),
    (cell.x - 1, cell.y),
    (cell.x - 1, cell.y - 1),
  ] {
    if x >= 0 and y >= 0 and is_clear(labels, x - 1, x + 1, y) { return Point { x, y } }
  }

  none
}

// It goes to the right of its dot, or else to the left.
fn draw_figure(edit frame: Frame, dot: Mark, edit taken: Set<Point>, form_sides: [Int]) {
  Point { x, y } = dot.cell
  figure = "{dot.height}"
  (west, east) = (x - figure.size, x + figure.size)
  start = if is_in_view(frame, form_sides, x, east) and is_clear(taken, x + 1, east + 1, y) {
    x + 1
  } else if is_in_view(frame, form_sides, west, x) and is_clear(taken, west - 1, x - 1, y) {
    frame.put(west - 1, y, " ", Style {})  // The yard's edge would read as a minus sign.
    west
  } else {
    return
  }

  frame.put(start, y, figure, dot.style)
  for column in start..start + figure.size { taken.add(Point { x: column, y }) }
}

fn is_in_view(frame: Frame, form_sides: [Int], first: Int, last: Int) -> Bool {
  first >= 0 and last < frame.columns and not form_sides.any(side => first <= side <= last)
}

fn is_clear(taken: Set<Point>, first: Int, last: Int, y: Int) -> Bool {
  for x in first..=last {
    if taken.has(Point { x, y }) { return false }
  }

  true
}
