// Why the signs that are placed one by one are those of a line's tokens.
part of signs

proof fn splits_signs_of(draft: Draft, at: Int) {
  require 0
    <= at
    < min(draft.letters.size, min(draft.bold.by_letter.size, draft.italic.by_letter.size))
  claim draft.tokens_of(at).flat_map(signs_in)
    == opening_tokens(:bold, draft.bold.by_letter[at]).flat_map(signs_in)
      + opening_tokens(:italic, draft.italic.by_letter[at]).flat_map(signs_in)
      + signs_in(:letter(draft.letters[at].symbols))
      + ending_tokens(:italic, draft.italic.by_letter[at]).flat_map(signs_in)
      + ending_tokens(:bold, draft.bold.by_letter[at]).flat_map(signs_in)

  bold = opening_tokens(:bold, draft.bold.by_letter[at])
  openings = bold + opening_tokens(:italic, draft.italic.by_letter[at])
  letter = openings + [Token.letter(draft.letters[at].symbols)]
  flat_map_join(bold, opening_tokens(:italic, draft.italic.by_letter[at]), signs_in)
  flat_map_join(letter, ending_tokens(:italic, draft.italic.by_letter[at]), signs_in)
}

proof fn splits_signs_between(draft: Draft, start: Int, at: Int) {
  require 0 <= start <= at < draft.letters.size
  claim draft.tokens_between(start, at + 1).flat_map(signs_in)
    == draft.tokens_between(start, at).flat_map(signs_in)
      + blank_tokens(draft.letters[at].gap, at == start).flat_map(signs_in)
      + draft.tokens_of(at).flat_map(signs_in)
}

proof fn signs_blanks(count: Int) {
  claim cells.repeated(count, Token.blank).flat_map(signs_in) == cells.repeated(count, Sign.blank)
  decreases count

  if count > 0 { signs_blanks(count - 1) }
}

proof fn splits_signs_on(draft: Draft, line: Line) {
  claim draft.tokens_on(line).flat_map(signs_in)
    == cells.repeated(line.margin, Sign.blank)
      + draft.tokens_between(line.start, line.end).flat_map(signs_in)
      + if line.divides_word { [Sign.continuation] } else { [] }

  signs_blanks(line.margin)
}
