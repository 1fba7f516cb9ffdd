// The terms that claims about signs are stated in: the tokens that a reader finds on a line, and
// their signs and cells. Nothing here runs, and none of it may be merged with the code that it
// describes.
part of signs

spec fn indicator_token(style: Style, form: Form) -> List<Token> {
  [Token.indicator(Indicator { style, form })]
}

pub spec fn opening_tokens(style: Style, around: Indicators) -> List<Token> {
  first: List<Token> = match around.opening {
    some(:letter) => indicator_token(style, :letter)
    some(:word) => indicator_token(style, :word)
    some(:passage) => indicator_token(style, :passage)
    none => []
  }

  if around.is_last_word { first + indicator_token(style, :last_word) } else { first }
}

pub spec fn ending_tokens(style: Style, around: Indicators) -> List<Token> {
  match around.ending {
    some(:word) => indicator_token(style, :word_end)
    some(:passage) => indicator_token(style, :passage_end)
    none => []
  }
}

pub spec fn Draft.tokens_of(self, at: Int) -> List<Token> {
  if not (0 <= at < min(@letters.size, min(@bold.by_letter.size, @italic.by_letter.size))) {
    return []
  }

  opening_tokens(:bold, @bold.by_letter[at])
    + opening_tokens(:italic, @italic.by_letter[at])
    + [Token.letter(@letters[at].symbols)]
    + ending_tokens(:italic, @italic.by_letter[at])
    + ending_tokens(:bold, @bold.by_letter[at])
}

pub spec fn blank_tokens(gap: Gap, starts_line: Bool) -> List<Token> {
  if gap == :space and not starts_line { [Token.blank] } else { [] }
}

pub spec fn Draft.tokens_between(self, start: Int, end: Int) -> List<Token> {
  if not (0 <= start < end <= @letters.size) { return [] }
  @tokens_between(start, end - 1)
    + blank_tokens(@letters[end - 1].gap, end - 1 == start)
    + @tokens_of(end - 1)
}

pub spec fn Draft.tokens_on(self, line: Line) -> List<Token> {
  tokens = cells.repeated(line.margin, Token.blank) + @tokens_between(line.start, line.end)
  if line.divides_word { tokens + [Token.continuation] } else { tokens }
}

pub spec fn Draft.tokens_in(self, rows: [Row]) -> List<List<Token>> {
  rows.map(row => if row is :text(line) { @tokens_on(line) } else { [] })
}

pub spec fn signs_in(token: Token) -> List<Sign> {
  match token {
    :blank => [Sign.blank]
    :letter(symbols) => symbols.map(symbol => Sign.symbol(symbol))
    :indicator(indicator) => [Sign.indicator(indicator)]
    :continuation => [Sign.continuation]
  }
}

pub spec fn cells_for(rules: Rules, sign: Sign) -> List<Cell> {
  match sign {
    :blank => [cells.blank]
    :symbol(symbol) => symbol.cells
    :indicator(indicator) => rules.signs.get(indicator) else []
    :continuation => rules.continuation
  }
}

pub spec fn cells_for_all(rules: Rules, signs: [Sign]) -> List<Cell> {
  signs.flat_map(sign => cells_for(rules, sign))
}

pub spec fn Draft.line_signs(self, line: Line) -> List<Sign> { @tokens_on(line).flat_map(signs_in) }

// The cells of a line, which `braille_text.write` is proved to write.
pub spec fn Draft.line_cells(self, line: Line) -> List<Cell> {
  cells_for_all(@rules, @line_signs(line))
}

spec fn is_opening(sign: Sign) -> Bool {
  sign is :indicator(indicator) and indicator.form is not :word_end | :passage_end
}

spec fn leads_to_letter(sign: Sign) -> Bool { sign is :symbol(_) or is_opening(sign) }

pub spec fn slots_for(letters: [Letter], style: Style) -> List<Slot> {
  letters.map(letter => Slot {
    gap: letter.gap,
    is_emphasized: if style == :bold { letter.emphasis.bold } else { letter.emphasis.italic },
    is_punctuation: letter.is_punctuation,
    runs_on: letter.runs_on,
  })
}
