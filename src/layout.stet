// Breaks a book into lines.
import ./book { Gap }

// A letter with all of its indicators, which always stay on its line. `width` is in cells.
pub data Piece { gap: Gap, width: Size }

// `continuation` is the width of the sign that ends a line in the middle of a word.
pub data Page { width: Size, continuation: Size }

// The pieces from `start` up to, but not including, `end`.
pub data Line { start: Size, end: Size }

pub data TooWide { piece: Size }

// The number of blank cells before a piece.
pub table blanks_before(gap: Gap, starts_line: Bool) -> Size {
  :paragraph | _     => 2
  :space     | false => 1
  _          | _     => 0
}

pub fn break_lines(pieces: [Piece], page: Page) -> List<Line> {
  var lines = List<Line>(), start = 0
  while start < pieces.size {
    end = line_end(pieces, page, start) else fail TooWide { piece: start }
    lines.push(Line { start, end })
    start = end
  }

  lines
}

// Takes as many whole words as fit. A word is only divided if it doesn't fit on a line by itself.
fn line_end(pieces: [Piece], page: Page, start: Size) -> Size? {
  var used = 0, after_word: Size? = none, inside_word: Size? = none
  for at in start..pieces.size {
    piece = pieces[at]
    if at > start and piece.gap == :paragraph { break }
    used += blanks_before(piece.gap, at == start) + piece.width
    if used > page.width { break }
    if at + 1 == pieces.size or pieces[at + 1].gap != :joined {
      after_word = at + 1
    } else if used + page.continuation <= page.width {
      inside_word = at + 1
    }
  }

  after_word else inside_word
}
