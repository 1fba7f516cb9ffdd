// A book in braille: its letters, their indicators, and the signs on each line.
part transcript_terms, proofs/transcript, proofs/pages

import ./book { Block, Gap }
import ./cells { Cell }
import ./emphasis { Style }
import ./indicator_rules { Form, Indicator, Policy, Rules }
import ./indicators { Choice, Marks, Slot, Span }
import ./layout { Line, Page, Piece }
import ./letter_table { LetterTable, Symbol }
import ./lookalikes
import ./manuscript
import ./markup { Headings }
import ./page_reading { Found, Reader, Token, as_read, cross, read_lines, read_pages, read_tokens }
import ./paging { Paging, Row, Sheet }
import ./reading { Mode }
import ./refusals { Refused }
import ./spelling { Letter }
import ./wording

pub type Sign = blank | symbol(Frozen<Symbol>) | indicator(Indicator) | continuation

// A sign, and the index of the letter that it goes with.
pub data Placed { sign: Sign, letter: Size }

pub type Transcript {
  pub readonly rules: Rules,
  pub readonly letters: List<Letter>,
  pub readonly lines: List<Line>,
  pub readonly rows: List<Row>,
  pub readonly sheets: List<Sheet>,
  bold: Choice,
  italic: Choice,
}

pub fn transcribe(
  text: Str,
  table: LetterTable,
  take rules: Rules,
  width: Int,
  pages: Paging? = none,
) -> Transcript {
  // A book with an unknown character is never transcribed.
  claim if succeeds {
    every one in markup.parse(text).0 { spelling.is_known(table, one.char) }
  }

  // Each unknown character of the text is reported, at its own line and column.
  claim every (char, line, column) in markup.text_in(text.lines(), text.lines().size) {
    if not spelling.is_known(table, char) {
      fails Refused { problems } and any problem in problems {
        problem.position.line == line and problem.position.column == column
      }
    }
  }

  // A book with broken markup is never transcribed.
  claim if succeeds { markup.parse(text).1.is_empty() }

  // The letters are the table's, and say what the book does, with the same emphasis and gaps.
  claim if succeeds {
    wording.of_letters(table, result.letters).chars
        == wording.of_print(table, markup.parse(text).0).chars
      and every letter in result.letters { spelling.is_from_table(table, letter) }
  }

  // No vowel that was typed in parts is written as two letters.
  claim if succeeds { spelling.keeps_vowels_whole(result.letters) }

  // Reading the written lines back gives every letter the emphasis that it had.
  claim if succeeds {
    every style: Style { reads_as(result.read_back(style), result.letters, style) }
  }

  // The passage signs on those lines follow the house's threshold exactly.
  claim if succeeds {
    every style: Style {
      follows_threshold(
        result.read_back(style),
        slots_for(result.letters, style),
        (old rules).policy(style),
      )
    }
  }

  // No line has more cells than the page is wide.
  claim if succeeds {
    every line in result.lines { result.row(line).size <= width }
  }

  // A paragraph is indented by two cells, and each line of a heading is centered.
  claim if succeeds {
    every line in result.lines { result.is_placed(line, width) }
  }

  // No line runs past a marked line end.
  claim if succeeds {
    every line in result.lines { result.keeps_line_ends(line) }
  }

  // A reader of the cells never joins two words, or takes one word for two.
  claim if succeeds {
    every line in result.lines { result.shows_division(line) }
  }

  // The cells spell no indicator but those that were written.
  claim if succeeds {
    every line in result.lines { lookalikes.is_clear_line(result, line) }
  }

  // Nor do they once each divided word is rejoined, without its continuation signs and margins.
  claim if succeeds { lookalikes.is_clear_rejoined(result) }

  // The rows are those lines, with or without pages. The pages hold them all, and are numbered.
  claim if succeeds { result.rows == paging.spaced(result.lines) }
  claim if succeeds { is_paged(result.rows, pages, result.sheets) }
  claim if succeeds and pages is some(asked) { paging.is_numbered(result.sheets, asked, width) }

  // A reader never has to turn the page after a heading, an empty line or half a word.
  claim if succeeds {
    every at in 0..result.sheets.size - 1 { result.ends_well(result.sheets[at]) }
  }

  claim if succeeds { identical(result.rules, old rules) }

  (letters, headings) = manuscript.read_letters(text, table)
  bold = indicators.choose(slots_of(letters, :bold), rules.policy(:bold))
  italic = indicators.choose(slots_of(letters, :italic), rules.policy(:italic))
  var transcript = Transcript { rules, letters, lines: [], rows: [], sheets: [], bold, italic }
  transcript.lines = transcript.break_lines(headings, width)
  transcript.rows = paging.rows_of(transcript.lines)

  refusals.refuse_if_any(lookalikes.problems_in(transcript))
  transcript.sheets = transcript.break_pages(pages, width)
  proof reads_book(transcript, pages, :bold)
  proof reads_book(transcript, pages, :italic)
  proof ends_pages_well(transcript, pages)
  transcript
}

fn slots_of(letters: [Letter], style: Style) -> List<Slot> {
  claim result == slots_for(letters, style)

  letters.map(letter => Slot {
    gap: letter.gap,
    is_emphasized: letter.emphasis.has(style),
    is_punctuation: letter.is_punctuation,
    runs_on: letter.runs_on,
  })
}

fn Transcript.break_lines(self, headings: Headings, width: Int) -> List<Line> {
  claim if succeeds { takes_up(result, @letters, @letters.size) }
  claim if succeeds {
    every line in result { @row(line).size <= width and @shows_division(line) }
  }

  claim if succeeds {
    every line in result { @is_placed(line, width) }
  }

  var pieces = List<Piece>(), block = Block.text
  for at, letter in @letters {
    // Each letter so far has a piece, with its gap and its cells.
    invariant pieces.size == at and measures(pieces, @marked(), @rules)
    invariant keeps_blocks(pieces) and (at == 0 or pieces[at - 1].block == block)

    if letter.gap == :paragraph { block = headings.get(letter.position.line) else :text }
    signs = @signs_of(at)
    row = signs.flat_map(sign => @cells_of(sign))
    proof flat_map_same(signs, sign => @cells_of(sign), signs, sign => cells_for(@rules, sign))
    pieces.push(Piece { gap: letter.gap, cells: row, is_punctuation: letter.is_punctuation, block })
  }

  page = Page { width, continuation: @rules.continuation }
  lines = layout.break_lines(pieces, page) catch layout.Stuck { piece, reason } {
    fail refusals.stuck_line(@letters[piece].position, pieces[piece], reason, width)
  }

  prove every line in lines {
    @row(line).size <= width and @shows_division(line) and @is_placed(line, width)
  } by {
    writes_as_measured(self, pieces, page, line)
  }

  prove every line in lines { pieces[line.end - 1].block == line.block } by {
    has_one_block(pieces, line.start, line.end)
  }

  lines
}

fn Transcript.break_pages(self, pages: Paging?, width: Int) -> List<Sheet> {
  claim if succeeds { is_paged(@rows, pages, result) }
  claim if succeeds and pages is some(asked) { paging.is_numbered(result, asked, width) }

  asked = pages else return [Sheet { number: none, start: 0, end: @rows.size }]
  paging.break_pages(@rows, asked, width) catch paging.Stuck { row } {
    :text(line) = @rows[row] else panic("a page doesn't begin with an empty line")
    fail refusals.stuck_page(@letters[line.start].position, asked.lines)
  }
}

spec fn is_opening(sign: Sign) -> Bool {
  sign is :indicator(indicator) and indicator.form is not :word_end | :passage_end
}

spec fn leads_to_letter(sign: Sign) -> Bool { sign is :symbol(_) or is_opening(sign) }

// A letter with its indicators. Bold opens first and ends last.
fn Transcript.signs_of(self, letter: Size) -> List<Sign> {
  claim every at, sign in result {
    if is_opening(sign) { at + 1 < result.size and leads_to_letter(result[at + 1]) }
  }

  claim result == @marked().tokens_of(letter).flat_map(signs_in)

  bold = @bold.marks[letter]
  italic = @italic.marks[letter]
  var signs = List<Sign>()
  add_openings(edit signs, :bold, bold)
  add_openings(edit signs, :italic, italic)
  spec openings = signs
  for symbol in @letters[letter].symbols { signs.push(:symbol(symbol)) }
  prove signs == openings + signs_in(:letter(@letters[letter].symbols))
  proof splits_signs_of(@marked(), letter)
  add_ending(edit signs, :italic, italic)
  add_ending(edit signs, :bold, bold)
  signs
}

fn add_openings(edit signs: List<Sign>, style: Style, marks: Marks) {
  claim signs == old signs + opening_tokens(style, marks).flat_map(signs_in)

  if marks.opening is some(opening) {
    form: Form = match opening {
      :letter => :letter
      :word => :word
      :passage => :passage
    }

    signs.push(:indicator(Indicator { style, form }))
  }

  if marks.is_last_word {
    signs.push(:indicator(Indicator { style, form: :last_word }))
  }
}

fn add_ending(edit signs: List<Sign>, style: Style, marks: Marks) {
  claim signs == old signs + ending_tokens(style, marks).flat_map(signs_in)

  if marks.ending is some(ending) {
    form: Form = match ending {
      :word => :word_end
      :passage => :passage_end
    }

    signs.push(:indicator(Indicator { style, form }))
  }
}

// The merged span that an emphasized letter is in.
pub fn Transcript.span_at(self, style: Style, letter: Size) -> Span {
  spans = if style == :bold { @bold.spans } else { @italic.spans }
  spans[spans.partition_point(span => span.end <= letter)]
}

pub fn Transcript.signs_on(self, line: Line) -> List<Placed> {
  // An opening indicator never ends a line, or comes before a blank or a continuation sign.
  claim every at, one in result {
    if is_opening(one.sign) {
      at + 1 < result.size and leads_to_letter(result[at + 1].sign)
    }
  }

  claim result.map(one => one.sign) == @line_signs(line)

  proof splits_signs_on(@marked(), line)
  var placed = List.filled(line.margin, Placed { sign: :blank, letter: line.start })
  for letter in line.start..line.end {
    invariant placed.map(one => one.sign)
      == cells.repeated(line.margin, Sign.blank)
        + @marked().tokens_between(line.start, letter).flat_map(signs_in)

    spec earlier = placed.map(one => one.sign)
    blanks = layout.blanks_before(@letters[letter].gap, letter == line.start)
    placed.grow_by(blanks, Placed { sign: :blank, letter })
    spec spaced = placed.map(one => one.sign)
    prove spaced
      == earlier + blank_tokens(@letters[letter].gap, letter == line.start).flat_map(signs_in)
    for sign in @signs_of(letter) { placed.push(Placed { sign, letter }) }
    prove placed.map(one => one.sign) == spaced + @marked().tokens_of(letter).flat_map(signs_in)
    proof splits_signs_between(@marked(), line.start, letter)
  }

  if @letters.get(line.end) is some(next) and next.gap == :joined {
    placed.push(Placed { sign: :continuation, letter: line.end })
  }

  placed
}

pub fn Transcript.cells_of(self, sign: Sign) -> List<Cell> {
  claim result == cells_for(@rules, sign)

  match sign {
    :blank => [cells.blank]
    :symbol(symbol) => symbol.cells
    :indicator(indicator) => @rules.signs.get(indicator)
      else panic("the rules have every sign that their policy calls for")
    :continuation => @rules.continuation
  }
}

pub fn Transcript.cells_on(self, line: Line) -> List<Cell> {
  claim result == @row(line)

  signs = @signs_on(line)
  row = signs.flat_map(placed => @cells_of(placed.sign))
  proof flat_map_same(
    signs,
    placed => @cells_of(placed.sign),
    @line_signs(line),
    sign => cells_for(@rules, sign),
  )
  row
}
