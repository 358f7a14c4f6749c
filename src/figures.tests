// Reads the figures off a drawing, as someone would who can't see its colors.

// `dots` has the column of each dot that stands against it.
pub data Figure { text: Text, column: Int, row: Int, dots: List<Int> }

pub fn all_in(drawing: Str) -> List<Figure> {
  var found = List<Figure>()
  for row, line in drawing.lines() {
    chars = line.char_list()
    var column = 0
    for part in chars.chunks_by(char => char.is_digit() or char == '-') {
      if part[0].is_digit() or part[0] == '-' {
        ends: List<Int> = [column - 1, column + part.size]
        dots = ends.filter(end => chars.get(end) == some('•'))
        found.push(Figure { text: part.map(char => "{char}").join(""), column, row, dots })
      }

      column += part.size
    }
  }

  found
}

pub fn heights_in(drawing: Str) -> List<Text> {
  all_in(drawing).filter(figure => not figure.dots.is_empty()).map(figure => figure.text)
}
