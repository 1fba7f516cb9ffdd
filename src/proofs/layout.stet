// Why one pass along a line finds the best place to end it.
part of layout

// Of the good places of this kind up to `limit`, `found` is the last, or none if there are none.
spec fn is_last_of_kind(
  pieces: [Piece],
  shape: LineShape,
  start: Int,
  limit: Int,
  kind: Int,
  found: Size?,
) -> Bool {
  (if found is some(end) {
    end <= limit and is_good_line(pieces, shape, start, end) and kind_of_end(pieces, end) == kind
  } else {
    true
  })
    and every other in (found else start) + 1..=limit {
      not (is_good_line(pieces, shape, start, other) and kind_of_end(pieces, other) == kind)
    }
}

// Once a line is too wide, no later place can fit.
proof fn only_grows(pieces: [Piece], start: Int, last: Int) {
  require 0 <= start <= last <= pieces.size
  claim every end in start..=last {
    every earlier in start..=end {
      filled_cells(pieces, start, earlier).size <= filled_cells(pieces, start, end).size
    }
  }

  decreases last - start

  if start < last { only_grows(pieces, start, last - 1) }
}
