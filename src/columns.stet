// Lines up a table whose rows have a name on the left, and then figures that end on the right.

// The scroll bar takes the last of the screen's 80 columns.
const page_width = 79
const usual_name_width = 12
const usual_width = 11

pub fn line_up<n>(rows: [[Text; n]]) -> List<Text> {
  widths = if rows.all(row => row[1..].all(cell => fits_usual_width(cell))) {
    List.filled_by(n, i => if i == 0 { usual_name_width } else { usual_width })
  } else {
    fitted_widths(rows)
  }

  rows.map(row => {
    var line = row[0].pad_end(widths[0])
    for i in 1..n { line.add(row[i].pad_start(widths[i])) }
    line
  })
}

// A figure with a space in it needs two before it, to stand apart from its neighbour.
fn fits_usual_width(cell: Str) -> Bool {
  cell.size + (if cell.has(' ') { 2 } else { 1 }) <= usual_width
}

// Gives each column what its widest cell needs, and shares the rest of the page among the gaps.
fn fitted_widths<n>(rows: [[Text; n]]) -> List<Int> {
  var widths = List.filled(n, 0)
  for row in rows {
    for i, cell in row { widths[i] = max(widths[i], cell.size) }
  }

  gap = max((page_width - widths.sum()) / (n - 1), 1)
  for edit width in widths[1..] { width += gap }
  widths
}
