// Why a line's signs take up just the cells that the layout measured for it.
part of typesetting

spec fn token_cells(rules: Rules, tokens: [Token]) -> List<Cell> {
  cells_for_all(rules, tokens.flat_map(signs_in))
}

// Each piece has its letter's gap, and the cells of that letter and its indicators.
spec fn measures(pieces: [Piece], draft: Draft) -> Bool {
  pieces.size <= draft.letters.size and every at, piece in pieces {
    piece.gap == draft.letters[at].gap
      and piece.cells == token_cells(draft.rules, draft.tokens_of(at))
  }
}

proof fn joins_cells(rules: Rules, a: [Token], b: [Token]) {
  claim token_cells(rules, a + b) == token_cells(rules, a) + token_cells(rules, b)
}

proof fn fills_as_measured(pieces: [Piece], draft: Draft, start: Int, end: Int) {
  require measures(pieces, draft) and 0 <= start <= end <= pieces.size
  claim token_cells(draft.rules, draft.tokens_between(start, end))
    == layout.filled_cells(pieces, start, end)
  decreases end - start

  if start < end {
    blanks = blank_tokens(draft.letters[end - 1].gap, end - 1 == start)
    fills_as_measured(pieces, draft, start, end - 1)
    prove token_cells(draft.rules, blanks)
      == List.filled(layout.blanks_before(pieces[end - 1].gap, end - 1 == start), cells.blank)
  }
}

// A paragraph's pieces are all of one kind.
spec fn keeps_blocks(pieces: [Piece]) -> Bool {
  every at in 1..pieces.size {
    pieces[at].gap == :paragraph or pieces[at].block == pieces[at - 1].block
  }
}

proof fn writes_blanks(rules: Rules, count: Int) {
  claim token_cells(rules, cells.repeated(count, Token.blank)) == cells.repeated(count, cells.blank)
  decreases count

  if count > 0 { writes_blanks(rules, count - 1) }
}

proof fn ends_past_margin(margin: Int, filled: [Cell], sign: [Cell]) {
  require not sign.has(cells.blank)
  claim cells.ends_with(cells.repeated(margin, cells.blank) + filled, sign)
    == cells.ends_with(filled, sign)
}

proof fn writes_as_measured(draft: Draft, pieces: [Piece], shape: LineShape, line: Line) {
  require measures(pieces, draft)
  require pieces.size == draft.letters.size
  require shape.continuation == draft.rules.continuation
  require layout.is_good_line(pieces, shape, line.start, line.end)
  require layout.is_placed(pieces, shape, line)
  require line.divides_word == (pieces.get(line.end)?.gap == :joined)
  claim draft.line_cells(line).size <= shape.width
  claim shows_division(draft, line)
  claim is_placed(draft, line, shape.width)

  rules = draft.rules
  margin = cells.repeated(line.margin, Token.blank)
  tokens = draft.tokens_between(line.start, line.end)
  filled = layout.filled_cells(pieces, line.start, line.end)
  fills_as_measured(pieces, draft, line.start, line.end)
  writes_blanks(rules, line.margin)
  joins_cells(rules, margin, tokens)
  written = cells.repeated(line.margin, cells.blank) + filled
  prove draft.line_cells(line)
    == if line.divides_word { written + rules.continuation } else { written }
  ends_past_margin(line.margin, filled, rules.continuation)
}
