// Breaks a book into lines.
part proofs/layout

import ./book { Block, Gap }
import ./cells { Cell, Cells, Margin }

// A letter with all of its indicators, which always stay on its line.
pub data Piece { gap: Gap, cells: List<Cell>, is_punctuation: Bool = false, block: Block = :text }

// What every line has to fit. `continuation` is the sign that ends a line in the middle of a word.
pub data LineShape { width: Int, continuation: Cells }

// `margin` blank cells, and then the pieces from `start` up to, but not including, `end`. The
// gap and the block are the first piece's. A line that divides a word ends with the continuation
// sign.
pub data Line { start: Size, end: Size, margin: Margin, gap: Gap, block: Block, divides_word: Bool }

// The line that would begin with `piece` has no place to end. Either nothing fits, or all that does
// would end with the cells of the continuation sign, and the last such place is a space or a mark.
pub data Stuck { piece: Size, reason: Reason }
pub type Reason = too_wide | false_continuation | false_continuation_at_mark

// The number of blank cells between a piece and the one before it on its line.
pub table blanks_before(gap: Gap, starts_line: Bool) -> Size {
  :space | false => 1
  _      | _     => 0
}

// The number of cells that a line can't use for its pieces.
pub table spare_cells(block: Block, gap: Gap) -> Size {
  :heading or :chapter_heading | _          => 6
  :text                        | :paragraph => 2
  :text                        | _          => 0
}

spec fn room_for(first: Piece, shape: LineShape) -> Int {
  if first.block != :text { return shape.width - 6 }
  if first.gap == :paragraph { shape.width - 2 } else { shape.width }
}

pub spec fn filled_cells(pieces: [Piece], start: Int, end: Int) -> List<Cell> {
  if not (0 <= start < end <= pieces.size) { return [] }
  last = pieces[end - 1]
  blanks = List.filled(blanks_before(last.gap, end - 1 == start), cells.blank)
  filled_cells(pieces, start, end - 1) + blanks + last.cells
}

// The cells of a line after its margin, with any continuation sign.
pub spec fn filled_size(pieces: [Piece], shape: LineShape, start: Int, end: Int) -> Int {
  divides_word = 0 <= end < pieces.size and pieces[end].gap == :joined
  filled_cells(pieces, start, end).size + if divides_word { shape.continuation.size } else { 0 }
}

// A paragraph is indented by two cells. A heading's line is centered, with any odd cell on the
// right.
pub spec fn is_placed(pieces: [Piece], shape: LineShape, line: Line) -> Bool {
  first = pieces.get(line.start) else return false
  right = shape.width - line.margin - filled_size(pieces, shape, line.start, line.end)
  line.gap == first.gap
    and line.block == first.block
    and if line.block == :text {
      line.margin == if line.gap == :paragraph { 2 } else { 0 }
    } else {
      right == line.margin or right == line.margin + 1
    }
}

// The line has something on it, runs past no paragraph's end or marked line end, and fits with any
// continuation sign. If it ends between two words of a paragraph, it doesn't seem to have that
// sign.
pub spec fn is_good_line(pieces: [Piece], shape: LineShape, start: Int, end: Int) -> Bool {
  if not (0 <= start < end <= pieces.size) { return false }
  filled = filled_cells(pieces, start, end)
  ends_between_words = end < pieces.size and pieces[end].gap is :space | :line_end
  (every at in start + 1..end { pieces[at].gap is :joined | :space })
    and filled_size(pieces, shape, start, end) <= room_for(pieces[start], shape)
    and not (ends_between_words and cells.ends_with(filled, shape.continuation))
}

// From `at` to the next space or the paragraph's end, there's nothing but punctuation.
spec fn is_punctuation_alone(pieces: [Piece], at: Int) -> Bool {
  if not (0 <= at < pieces.size and pieces[at].is_punctuation) { return false }
  at + 1 == pieces.size or pieces[at + 1].gap != :joined or is_punctuation_alone(pieces, at + 1)
}

// The kinds of place to end a line, of which 1 is the best.
spec fn kind_of_end(pieces: [Piece], end: Int) -> Int {
  if not (0 <= end < pieces.size) { return 1 }
  match pieces[end].gap {
    :line_end | :paragraph => 1
    :space => if is_punctuation_alone(pieces, end) { 2 } else { 1 }
    :joined => 3
  }
}

// Any other place where the line could end is of a worse kind, or of the same kind and earlier.
spec fn is_best_end(pieces: [Piece], shape: LineShape, start: Int, end: Int) -> Bool {
  kind = kind_of_end(pieces, end)
  every other: Int {
    if is_good_line(pieces, shape, start, other) {
      kind < kind_of_end(pieces, other) or (kind == kind_of_end(pieces, other) and other <= end)
    }
  }
}

spec fn has_no_end(pieces: [Piece], shape: LineShape, start: Int) -> Bool {
  start < pieces.size and every end: Int { not is_good_line(pieces, shape, start, end) }
}

// The line that begins at `start` has room for all that comes before a marked line end.
spec fn fits_to_mark(pieces: [Piece], shape: LineShape, start: Int) -> Bool {
  0 <= start and any end in start + 1..pieces.size {
    pieces[end].gap == :line_end
      and (every at in start + 1..end { pieces[at].gap is :joined | :space })
      and filled_cells(pieces, start, end).size <= room_for(pieces[start], shape)
  }
}

pub fn break_lines(pieces: [Piece], shape: LineShape) -> List<Line> {
  // Every piece is on just one line, in order.
  claim if succeeds {
    (result.last()?.end else 0) == pieces.size and every at, line in result {
      line.start == if at == 0 { 0 } else { result[at - 1].end }
    }
  }

  claim if succeeds {
    every line in result { is_good_line(pieces, shape, line.start, line.end) }
  }

  // Each line ends at the last place that fits, of the best kind that has one.
  claim if succeeds {
    every line in result { is_best_end(pieces, shape, line.start, line.end) }
  }

  claim if succeeds {
    every line in result { is_placed(pieces, shape, line) }
  }

  claim if succeeds {
    every line in result { line.divides_word == (pieces.get(line.end)?.gap == :joined) }
  }

  // It only gives up at a piece that no good line begins with.
  claim if fails Stuck { piece, .. } { has_no_end(pieces, shape, piece) }

  // A piece is only called too wide if it leaves its line no room for a continuation sign.
  claim if fails Stuck { piece, reason: :too_wide } {
    pieces[piece].cells.size + shape.continuation.size > room_for(pieces[piece], shape)
  }

  // Neither the width nor a space is blamed for a line that fits as far as its mark.
  claim if fails Stuck { piece, reason } {
    (reason is :too_wide | :false_continuation) == not fits_to_mark(pieces, shape, piece)
  }

  var lines = List<Line>(), start = 0
  while start < pieces.size {
    end = best_end(pieces, shape, start)
    divides_word = not ends_word(pieces, end - 1)
    Piece { gap, block, .. } = pieces[start]
    margin: Margin = if block == :text {
      spare_cells(block, gap)
    } else {
      centering(pieces, shape, start, end, divides_word)
    }

    lines.push(Line { start, end, margin, gap, block, divides_word })
    start = end
  }

  lines
}

// The margin that centers these pieces, along with any continuation sign.
fn centering(
  pieces: [Piece],
  shape: LineShape,
  start: Size,
  end: Size,
  divides_word: Bool,
) -> Margin {
  proved require start < end <= pieces.size
  proved require divides_word == (pieces.get(end)?.gap == :joined)
  claim result == (shape.width - filled_size(pieces, shape, start, end)) / 2

  var size = 0
  for at in start..end {
    size += blanks_before(pieces[at].gap, at == start) + pieces[at].cells.size
  }

  if divides_word { size += shape.continuation.size }
  (shape.width - size) / 2
}

// Takes as many whole words as fit. A word is only divided if no space will do.
fn best_end(pieces: [Piece], shape: LineShape, start: Size) -> Size {
  proved require start < pieces.size
  claim if succeeds { is_good_line(pieces, shape, start, result) }
  claim if succeeds { is_best_end(pieces, shape, start, result) }
  claim if fails Stuck { piece, .. } { piece == start and has_no_end(pieces, shape, start) }
  claim if fails Stuck { reason: :too_wide, .. } {
    pieces[start].cells.size + shape.continuation.size > room_for(pieces[start], shape)
  }

  claim if fails Stuck { reason, .. } {
    (reason is :too_wide | :false_continuation) == not fits_to_mark(pieces, shape, start)
  }

  proof only_grows(pieces, start, pieces.size)
  room = shape.width - spare_cells(pieces[start].block, pieces[start].gap)
  var after_word: Size? = none, before_punctuation: Size? = none, inside_word: Size? = none
  var filled = List<Cell>(), reason = Reason.too_wide
  for at in start..pieces.size {
    // `filled` is the line so far, and the last good place of each kind has been kept.
    invariant filled == filled_cells(pieces, start, at)
    invariant is_last_of_kind(pieces, shape, start, at, 1, after_word)
    invariant is_last_of_kind(pieces, shape, start, at, 2, before_punctuation)
    invariant is_last_of_kind(pieces, shape, start, at, 3, inside_word)

    piece = pieces[at]
    if at > start and piece.gap is :line_end | :paragraph { break }
    filled.grow_by(blanks_before(piece.gap, at == start), cells.blank)
    filled.extend(piece.cells)
    if filled.size > room { break }
    is_between_words = pieces.get(at + 1)?.gap is some(:space | :line_end)
    if is_between_words and filled.last_items(shape.continuation.size) == shape.continuation {
      // A reader would join this word to the next.
      is_at_mark = pieces[at + 1].gap == :line_end
      reason = if is_at_mark { :false_continuation_at_mark } else { :false_continuation }
    } else if begins_lone_punctuation(pieces, at + 1) {
      before_punctuation = at + 1
    } else if ends_word(pieces, at) {
      after_word = at + 1
    } else if filled.size + shape.continuation.size <= room {
      inside_word = at + 1
    }
  }

  after_word else before_punctuation else inside_word else fail Stuck { piece: start, reason }
}

fn ends_word(pieces: [Piece], at: Size) -> Bool {
  at + 1 == pieces.size or pieces[at + 1].gap != :joined
}

// Nepali often has a space before its danda, and neither that nor ।” should begin a line.
fn begins_lone_punctuation(pieces: [Piece], start: Size) -> Bool {
  claim result == (kind_of_end(pieces, start) == 2)

  if pieces.get(start)?.gap != :space { return false }
  var at = start
  while pieces[at].is_punctuation {
    if ends_word(pieces, at) { return true }
    at += 1
  }

  false
}
