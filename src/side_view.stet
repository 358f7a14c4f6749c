// Draws the ramp from the side, unfolded into a straight line, in braille dots. Heights are
// stretched to fill the frame.
import extra/tui { Frame, Style }
import ./document { Document }
import ./geometry { Point }
import ./layout { Deck }
import ./styles { deck_color, faint }
import ./wording

// The heights in one column of dots.
data Slice { deck: Size, surface: Int, ground: Int }

pub fn draw(edit frame: Frame, current: Document) {
  decks = current.review.ramp.decks
  last = decks.last() else return
  (door, foot) = ("door {decks[0].top} ", " {last.bottom()}")
  (columns, rows) = (frame.columns - door.size - foot.size, frame.rows - 1)
  if columns < 1 or rows < 1 { return }

  slices = slices_of(current, 2 * columns)
  rail = current.plan.limits.rail_height
  heights = slices.flat_map(slice => [slice.ground, slice.surface, slice.surface + rail])
  scale = Scale {
    low: heights.min() else panic("there's a column"),
    high: heights.max() else panic("there's a column"),
    dots: 4 * rows,
  }

  for column in 0..columns {
    for row in 0..rows {
      draw_cell(edit frame, current, scale, slices, Point { x: column, y: row }, door.size)
    }
  }

  frame.put(0, scale.dot(slices[0].surface) / 4, door, Style {})
  frame.put(door.size + columns, scale.dot(slices[slices.size - 1].surface) / 4, foot, Style {})
  frame.put(0, rows, "side", faint)
  draw_labels(edit frame, current, slices, door.size)
}

data Scale { low: Int, high: Int, dots: Int }

// Dots are counted from the top.
fn Scale.dot(self, height: Int) -> Int {
  span = @high - @low
  ((@high - height) * (@dots - 1) + span / 2) / span
}

// Follows the way down from the door, straight across each piece from where it's entered to where
// it's left.
fn slices_of(current: Document, count: Int) -> List<Slice> {
  decks = current.review.ramp.decks
  total = decks.sum(deck => Int(deck.piece.length))
  var slices = List<Slice>(), i = 0, start = 0
  for column in 0..count {
    distance = total * column / (count - 1)
    while distance > start + decks[i].piece.length {
      start += decks[i].piece.length
      i += 1
    }

    deck = decks[i]
    (from, to) = (
      entrance(deck),
      if decks.get(i + 1) is some(next) { entrance(next) } else { deck.place.far_end() },
    )
    (along, length) = (distance - start, deck.piece.length)
    point = Point {
      x: from.x + (to.x - from.x) * along / length,
      y: from.y + (to.y - from.y) * along / length,
    }

    slices.push(Slice {
      deck: i,
      surface: deck.top - deck.rise * along / length,
      ground: current.review.ramp.terrain.height_at(point),
    })
  }

  slices
}

fn entrance(deck: Deck) -> Point {
  deck.place.area.middle_of_side(deck.place.heading.turned_clockwise(2))
}

// A cell has one color, so it takes that of the last of these that it holds.
type Ink = ground | rail | deck

fn ink_at(slices: [Slice], column: Int, dot: Int, scale: Scale, rail_height: Int) -> Ink? {
  slice = slices[column]
  (surface, rail) = (scale.dot(slice.surface), scale.dot(slice.surface + rail_height))
  is_joint = slices.get(column - 1)?.deck != some(slice.deck) or column == slices.size - 1
  if dot == surface or dot == surface + 1 { return :deck }
  if dot >= scale.dot(slice.ground) {
    return if (column + dot) % 2 == 0 { :ground } else { none }
  }

  if dot == rail or (is_joint and dot > rail) { :rail } else { none }
}

const braille_blank: u32 = 0x2800
const braille_bits: [[u32; 4]; 2] = [[0x01, 0x02, 0x04, 0x40], [0x08, 0x10, 0x20, 0x80]]

fn draw_cell(
  edit frame: Frame,
  current: Document,
  scale: Scale,
  slices: [Slice],
  cell: Point,
  margin: Int,
) {
  var bits: u32 = 0, strongest = Ink.ground
  for x in 0..2 {
    for y in 0..4 {
      rail_height = current.plan.limits.rail_height
      ink = ink_at(slices, 2 * cell.x + x, 4 * cell.y + y, scale, rail_height) else continue
      bits |= braille_bits[x][y]
      if Int(ink) > Int(strongest) { strongest = ink }
    }
  }

  if bits == 0 { return }
  style = match strongest {
    :ground => faint
    :rail => Style {}
    :deck => Style { color: deck_color(current, slices[2 * cell.x].deck), bold: true }
  }

  glyph = Char.of(braille_blank + bits) else panic("every pattern of dots is a character")
  frame.put(margin + cell.x, cell.y, "{glyph}", style)
}

// Each piece gets the longest of its labels that fits under it.
fn draw_labels(edit frame: Frame, current: Document, slices: [Slice], margin: Int) {
  var start = 0
  for part in slices.chunks_by(slice => slice.deck) {
    i = part[0].deck
    deck = current.review.ramp.decks[i]
    detail = if deck.piece.kind is :run { "rise {deck.rise}" } else { "level" }
    labels = ["{i + 1}: {detail}, {wording.slope(deck)}", "{i + 1}: {detail}", "{i + 1}"]
    first = if deck.piece.kind is :run { 0 } else { 1 }
    if labels[first..].first_where(label => label.size <= part.size / 2 - 1) is some(label) {
      column = margin + (start + part.size / 2 - label.size) / 2
      frame.put(column, frame.rows - 1, label, Style { color: deck_color(current, i) })
    }

    start += part.size
  }
}
