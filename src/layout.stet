// Breaks a book into lines.
import ./book { Gap }

// A letter with all of its indicators, which always stay on its line. `width` is in cells.
pub data Piece { gap: Gap, width: Size, is_punctuation: Bool = false }

// `continuation` is the width of the sign that ends a line in the middle of a word.
pub data Page { width: Int, continuation: Size }

// The pieces from `start` up to, but not including, `end`.
pub data Line { start: Size, end: Size }

pub data TooWide { piece: Size }

// The number of blank cells before a piece.
pub table blanks_before(gap: Gap, starts_line: Bool) -> Size {
  :paragraph | _     => 2
  :space     | false => 1
  _          | _     => 0
}

pub spec fn filled_width(pieces: [Piece], start: Int, end: Int) -> Int {
  if not (0 <= start < end <= pieces.size) { return 0 }
  last = pieces[end - 1]
  filled_width(pieces, start, end - 1) + blanks_before(last.gap, end - 1 == start) + last.width
}

// The line has something on it, stays in one paragraph, and fits with any continuation sign.
pub spec fn is_good_line(pieces: [Piece], page: Page, start: Int, end: Int) -> Bool {
  divides_word = 0 <= end < pieces.size and pieces[end].gap == :joined
  0 <= start < end <= pieces.size
    and (every at in start + 1..end { pieces[at].gap != :paragraph })
    and filled_width(pieces, start, end) + (if divides_word { page.continuation } else { 0 })
      <= page.width
}

pub fn break_lines(pieces: [Piece], page: Page) -> List<Line> {
  // Every piece is on just one line, in order.
  claim if succeeds {
    (result.last()?.end else 0) == pieces.size and every at, line in result {
      line.start == if at == 0 { 0 } else { result[at - 1].end }
    }
  }

  claim if succeeds {
    every line in result { is_good_line(pieces, page, line.start, line.end) }
  }

  // It only gives up if some piece leaves no room for an indent and a continuation sign.
  claim if fails {
    any piece in pieces { 2 + piece.width + page.continuation > page.width }
  }

  var lines = List<Line>(), start = 0
  while start < pieces.size {
    end = line_end(pieces, page, start) else fail TooWide { piece: start }
    lines.push(Line { start, end })
    start = end
  }

  lines
}

// Takes as many whole words as fit. A word is only divided if it doesn't fit on a line by itself.
fn line_end(pieces: [Piece], page: Page, start: Size) -> Size? {
  proved require start < pieces.size
  claim if result is some(end) { is_good_line(pieces, page, start, end) }
  claim if result is none { 2 + pieces[start].width + page.continuation > page.width }

  var used = 0, after_word: Size? = none, before_mark: Size? = none, inside_word: Size? = none
  for at in start..pieces.size {
    // `used` is the width so far, and only a first piece that's too wide leaves nowhere to break.
    invariant used == filled_width(pieces, start, at)
    invariant if at > start and after_word is none and before_mark is none and inside_word is none {
      2 + pieces[start].width + page.continuation > page.width
    }

    piece = pieces[at]
    if at > start and piece.gap == :paragraph { break }
    used += blanks_before(piece.gap, at == start) + piece.width
    if used > page.width { break }
    if is_lone_mark(pieces, at + 1) {
      before_mark = at + 1
    } else if ends_word(pieces, at) {
      after_word = at + 1
    } else if used + page.continuation <= page.width {
      inside_word = at + 1
    }
  }

  after_word else before_mark else inside_word
}

fn ends_word(pieces: [Piece], at: Size) -> Bool {
  at + 1 == pieces.size or pieces[at + 1].gap != :joined
}

// Nepali often has a space before its danda, which still shouldn't begin a line.
fn is_lone_mark(pieces: [Piece], at: Size) -> Bool {
  pieces.get(at) is some(piece)
    and piece.is_punctuation
    and piece.gap == :space
    and ends_word(pieces, at)
}
