// Places the signs of a book: each letter with its indicators, and all that stands on a line.
part signs_terms, proofs/signs

import ./book { Gap }
import ./cells { Cell }
import ./emphasis { Style }
import ./indicator_rules { Form, Indicator, Rules }
import ./indicators { Choice, Indicators, Slot, Span }
import ./layout { Line }
import ./letter_table { Symbol }
import ./page_reading { Token }
import ./paging { Row }
import ./spelling { Letter }

pub type Sign = blank | symbol(Frozen<Symbol>) | indicator(Indicator) | continuation

// A sign, and the index of the letter that it goes with.
pub data Placed { sign: Sign, letter: Size }

// A book's letters and their indicators, which don't depend on where its lines will end.
pub type Draft {
  pub readonly rules: Rules,
  pub readonly letters: List<Letter>,
  pub readonly bold: Choice,
  pub readonly italic: Choice,
}

pub fn Draft.new(take letters: List<Letter>, take rules: Rules) -> Draft {
  bold = indicators.choose(slots_of(letters, :bold), rules.policy(:bold))
  italic = indicators.choose(slots_of(letters, :italic), rules.policy(:italic))
  Draft { rules, letters, bold, italic }
}

fn slots_of(letters: [Letter], style: Style) -> List<Slot> {
  claim result == slots_for(letters, style)

  letters.map(letter => Slot {
    gap: letter.gap,
    is_emphasized: letter.emphasis.has(style),
    is_punctuation: letter.is_punctuation,
    runs_on: letter.runs_on,
  })
}

// A letter with its indicators. Bold opens first and ends last.
pub fn Draft.signs_of(self, letter: Size) -> List<Sign> {
  claim every at, sign in result {
    if is_opening(sign) { at + 1 < result.size and leads_to_letter(result[at + 1]) }
  }

  claim result == @tokens_of(letter).flat_map(signs_in)

  bold = @bold.by_letter[letter]
  italic = @italic.by_letter[letter]
  var signs = List<Sign>()
  add_openings(edit signs, :bold, bold)
  add_openings(edit signs, :italic, italic)
  spec openings = signs
  for symbol in @letters[letter].symbols { signs.push(:symbol(symbol)) }
  prove signs == openings + signs_in(:letter(@letters[letter].symbols))
  proof splits_signs_of(self, letter)
  add_ending(edit signs, :italic, italic)
  add_ending(edit signs, :bold, bold)
  signs
}

fn add_openings(edit signs: List<Sign>, style: Style, around: Indicators) {
  claim signs == old signs + opening_tokens(style, around).flat_map(signs_in)

  if around.opening is some(opening) {
    form: Form = match opening {
      :letter => :letter
      :word => :word
      :passage => :passage
    }

    signs.push(:indicator(Indicator { style, form }))
  }

  if around.is_last_word {
    signs.push(:indicator(Indicator { style, form: :last_word }))
  }
}

fn add_ending(edit signs: List<Sign>, style: Style, around: Indicators) {
  claim signs == old signs + ending_tokens(style, around).flat_map(signs_in)

  if around.ending is some(ending) {
    form: Form = match ending {
      :word => :word_end
      :passage => :passage_end
    }

    signs.push(:indicator(Indicator { style, form }))
  }
}

// The merged span that an emphasized letter is in.
pub fn Draft.span_at(self, style: Style, letter: Size) -> Span {
  spans = if style == :bold { @bold.spans } else { @italic.spans }
  spans[spans.partition_point(span => span.end <= letter)]
}

pub fn Draft.signs_on(self, line: Line) -> List<Placed> {
  // An opening indicator never ends a line, or comes before a blank or a continuation sign.
  claim every at, one in result {
    if is_opening(one.sign) {
      at + 1 < result.size and leads_to_letter(result[at + 1].sign)
    }
  }

  claim result.map(one => one.sign) == @line_signs(line)

  proof splits_signs_on(self, line)
  var placed = List.filled(line.margin, Placed { sign: :blank, letter: line.start })
  for letter in line.start..line.end {
    invariant placed.map(one => one.sign)
      == cells.repeated(line.margin, Sign.blank)
        + @tokens_between(line.start, letter).flat_map(signs_in)

    spec earlier = placed.map(one => one.sign)
    blanks = layout.blanks_before(@letters[letter].gap, letter == line.start)
    placed.grow_by(blanks, Placed { sign: :blank, letter })
    spec spaced = placed.map(one => one.sign)
    prove spaced
      == earlier + blank_tokens(@letters[letter].gap, letter == line.start).flat_map(signs_in)
    for sign in @signs_of(letter) { placed.push(Placed { sign, letter }) }
    prove placed.map(one => one.sign) == spaced + @tokens_of(letter).flat_map(signs_in)
    proof splits_signs_between(self, line.start, letter)
  }

  if line.divides_word {
    placed.push(Placed { sign: :continuation, letter: line.end })
  }

  placed
}

pub fn Draft.cells_of(self, sign: Sign) -> List<Cell> {
  claim result == cells_for(@rules, sign)

  match sign {
    :blank => [cells.blank]
    :symbol(symbol) => symbol.cells
    :indicator(indicator) => @rules.signs.get(indicator)
      else panic("the rules have every sign that their policy calls for")
    :continuation => @rules.continuation
  }
}

pub fn Draft.cells_on(self, line: Line) -> List<Cell> {
  claim result == @line_cells(line)

  @cells_in(@signs_on(line))
}

pub fn Draft.cells_in(self, signs: [Placed]) -> List<Cell> {
  claim result == cells_for_all(@rules, signs.map(placed => placed.sign))

  written = signs.flat_map(placed => @cells_of(placed.sign))
  proof flat_map_same(
    signs,
    placed => @cells_of(placed.sign),
    signs.map(placed => placed.sign),
    sign => cells_for(@rules, sign),
  )
  written
}
