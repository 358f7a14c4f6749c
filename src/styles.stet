// The styles and colors that the parts of the screen share.
import extra/tui { Color, Style }
import ./document { Document }

pub const faint = Style { dim: true }
pub const bad = Style { color: :red, bold: true }

pub fn deck_color(current: Document, i: Size) -> Color {
  if current.selected == :piece(i) { return :yellow }
  if not current.review.problems[i].is_empty() { return :red }
  if current.plan.pieces[i].kind is :run { :green } else { :cyan }
}
