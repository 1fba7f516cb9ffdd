// Refuses a book, and words the refusal for an empty heading, or a line or page that can't be made.
import ./book { Position, Problem }
import ./layout { Piece, Reason }

// The problems are in the book's order.
pub data Refused { problems: List<Problem> }

// Problems at one place stay in the order that they're given.
pub fn refuse_if_any(found: [Problem]) {
  claim succeeds == found.is_empty()
  claim if fails Refused { problems } {
    every problem in found { problems.has(problem) }
  }

  if found.is_empty() { return }
  fail Refused {
    problems: found.sorted_by(problem => (problem.position.line, problem.position.column)),
  }
}

// The line that would begin with `first`, which is at `position`, has no place to end.
pub fn stuck_line(position: Position, first: Piece, reason: Reason, width: Int) -> Refused {
  line = if first.block == :text {
    "a line of {width.with_noun("cell", "cells")}"
  } else {
    room = max(width - layout.spare_cells(first.block, first.gap), 0)
    "a heading's line of {room.with_noun("cell", "cells")}"
  }

  message = match reason {
    :too_wide => "this letter and its signs don't fit on {line}"
    :false_continuation => "{line} that begins here could only end at a space, "
      + "with cells that would be read as the continuation sign"
    :false_continuation_at_mark => "the line that begins here can't stop at its marked line end, "
      + "since the cells before the mark are the continuation sign's; the rules need another sign"
  }

  Refused { problems: [Problem { position, message }] }
}

// The page that would begin at `position` has no place to end.
pub fn stuck_page(position: Position, lines: Int) -> Refused {
  message =
    "a page of {lines} lines that begins here could only end " + "with a heading or a divided word"
  Refused { problems: [Problem { position, message }] }
}

// markup.stet finds a heading that has no characters, and manuscript.stet one whose characters are
// all ignored.
pub fn empty_heading(line: Int) -> Problem {
  Problem { position: Position { line, column: 1 }, message: "this heading has no letters" }
}
