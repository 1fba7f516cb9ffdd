// Has layout.stet break a draft into lines and paging.stet cut those into pages, and refuses the
// book if either is stuck.
part proofs/typesetting

import ./book { Block }
import ./cells { Cell }
import ./indicator_rules { Rules }
import ./layout { Line, LineShape, Piece }
import ./page_reading { Token }
import ./paging { Page, Paging, Row }
import ./refusals
import ./signs { Draft, blank_tokens, cells_for, cells_for_all, signs_in }
import ./spelling { Letter }

// The line runs past no paragraph's end or marked line end. It knows whether it divides a word, and
// its margin shows what kind of line it is.
pub spec fn is_line_of(line: Line, letters: [Letter]) -> Bool {
  line.start < line.end <= letters.size
    and (every at in line.start + 1..line.end { letters[at].gap is :joined | :space })
    and line.gap == letters[line.start].gap
    and line.divides_word == (letters.get(line.end)?.gap == :joined)
    and if line.block == :text {
      line.margin == if line.gap == :paragraph { 2 } else { 0 }
    } else {
      line.margin > 2
    }
}

// The lines take up the first `count` letters in order, and a paragraph's are all of one kind.
pub spec fn takes_up(lines: [Line], letters: [Letter], count: Int) -> Bool {
  (lines.last()?.end else 0) == count and every index, line in lines {
    line.start == (if index == 0 { 0 } else { lines[index - 1].end })
      and is_line_of(line, letters)
      and (index == 0 or line.gap == :paragraph or line.block == lines[index - 1].block)
  }
}

// Unless it's the last of its paragraph, the line ends with the cells of the continuation sign
// exactly when it divides a word.
pub spec fn shows_division(draft: Draft, line: Line) -> Bool {
  next = draft.letters.get(line.end) else return true
  next.gap == :paragraph
    or cells.ends_with(draft.line_cells(line), draft.rules.continuation) == (next.gap == :joined)
}

// The blank cells before a line: two for a paragraph, and for a heading as many as there's room for
// after it, or one less. That's at least three, so it can't be taken for an indent.
pub spec fn is_placed(draft: Draft, line: Line, width: Int) -> Bool {
  right = width - draft.line_cells(line).size
  line.gap == draft.letters.get(line.start)?.gap
    and if line.block == :text {
      line.margin == if line.gap == :paragraph { 2 } else { 0 }
    } else {
      line.margin >= 3 and (right == line.margin or right == line.margin + 1)
    }
}

pub spec fn is_paged(rows: [Row], pagination: Paging?, pages: [Page]) -> Bool {
  if pagination is some(asked) { return paging.is_cut(rows, asked.lines, pages) }
  pages is [all] and all.number is none and all.start == 0 and all.end == rows.size
}

pub fn break_lines(draft: Draft, width: Int) -> List<Line> {
  claim if succeeds { takes_up(result, draft.letters, draft.letters.size) }
  claim if succeeds {
    every line in result {
      draft.line_cells(line).size <= width and shows_division(draft, line)
    }
  }

  claim if succeeds {
    every line in result { is_placed(draft, line, width) }
  }

  pieces = pieces_of(draft)
  shape = LineShape { width, continuation: draft.rules.continuation }
  lines = layout.break_lines(pieces, shape) catch layout.Stuck { piece, reason } {
    fail refusals.stuck_line(draft.letters[piece].position, pieces[piece], reason, width)
  }

  prove every line in lines {
    draft.line_cells(line).size <= width
      and shows_division(draft, line)
      and is_placed(draft, line, width)
  } by {
    writes_as_measured(draft, pieces, shape, line)
  }

  prove every line in lines { pieces[line.end - 1].block == line.block }

  lines
}

fn pieces_of(draft: Draft) -> List<Piece> {
  claim result.size == draft.letters.size and measures(result, draft) and keeps_blocks(result)

  var pieces = List<Piece>(), block = Block.text
  for at, letter in draft.letters {
    // Each letter so far has a piece, with its gap and its cells.
    invariant pieces.size == at and measures(pieces, draft)
    invariant keeps_blocks(pieces) and (at == 0 or pieces[at - 1].block == block)

    if letter.gap == :paragraph { block = letter.block }
    signs = draft.signs_of(at)
    written = signs.flat_map(sign => draft.cells_of(sign))
    proof flat_map_same(
      signs,
      sign => draft.cells_of(sign),
      signs,
      sign => cells_for(draft.rules, sign),
    )
    pieces.push(Piece {
      gap: letter.gap,
      cells: written,
      is_punctuation: letter.is_punctuation,
      block,
    })
  }

  pieces
}

pub fn break_pages(draft: Draft, rows: [Row], pagination: Paging?, width: Int) -> List<Page> {
  claim if succeeds { is_paged(rows, pagination, result) }
  claim if succeeds and pagination is some(asked) { paging.is_numbered(result, asked, width) }

  asked = pagination else return [Page { number: none, start: 0, end: rows.size }]
  paging.break_pages(rows, asked, width) catch paging.Stuck { row } {
    :text(line) = rows[row] else panic("a page doesn't begin with an empty line")
    fail refusals.stuck_page(draft.letters[line.start].position, asked.lines)
  }
}
