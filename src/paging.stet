// Sets a book's lines one below another.
import ./layout { Line }

pub type Row = empty | text(Line)

// The lines in order, with an empty one before each heading that isn't at the top of the book.
pub spec fn spaced(lines: [Line]) -> List<Row> {
  last = lines.last() else return []
  before = spaced(lines[..lines.size - 1])
  is_set_off = lines.size > 1 and last.block != :text and last.gap == :paragraph
  if is_set_off { before + [Row.empty, Row.text(last)] } else { before + [Row.text(last)] }
}

pub fn rows_of(lines: [Line]) -> List<Row> {
  claim result == spaced(lines)

  var rows = List<Row>()
  for at, line in lines {
    invariant rows == spaced(lines[..at])

    if at > 0 and line.block != :text and line.gap == :paragraph { rows.push(:empty) }
    rows.push(:text(line))
  }

  rows
}
