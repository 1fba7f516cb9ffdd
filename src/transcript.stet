// A book in braille: its letters, their indicators, and the signs on each line.
part transcript_terms, proofs/transcript, proofs/pages

import ./book { Block, Gap }
import ./cells { Cell }
import ./emphasis { Style }
import ./indicator_rules { Policy, Rules }
import ./indicators { Marks, Slot }
import ./layout { Line, Page, Piece }
import ./letter_table { LetterTable }
import ./lookalikes
import ./manuscript
import ./markup { Headings }
import ./page_reading { Found, Reader, Token, as_read, cross, read_lines, read_pages, read_tokens }
import ./paging { Paging, Row, Sheet }
import ./reading { Mode }
import ./refusals { Refused }
import ./signs { Draft, blank_tokens, cells_for, opening_tokens, row_for, signs_in, slots_for }
import ./spelling { Letter }
import ./wording

pub type Transcript {
  pub readonly draft: Draft,
  pub readonly lines: List<Line>,
  pub readonly rows: List<Row>,
  pub readonly sheets: List<Sheet>,
}

pub fn transcribe(
  text: Str,
  table: LetterTable,
  take rules: Rules,
  width: Int,
  pages: Paging? = none,
) -> Transcript {
  // A book with an unknown character is never transcribed.
  claim if succeeds {
    every one in markup.parse(text).0 { spelling.is_known(table, one.char) }
  }

  // Each unknown character of the text is reported, at its own line and column.
  claim every (char, line, column) in markup.text_in(text.lines(), text.lines().size) {
    if not spelling.is_known(table, char) {
      fails Refused { problems } and any problem in problems {
        problem.position.line == line and problem.position.column == column
      }
    }
  }

  // A book with broken markup is never transcribed.
  claim if succeeds { markup.parse(text).1.is_empty() }

  // The letters are the table's, and say what the book does, with the same emphasis and gaps.
  claim if succeeds {
    wording.of_letters(table, result.draft.letters).chars
        == wording.of_print(table, markup.parse(text).0).chars
      and every letter in result.draft.letters { spelling.is_from_table(table, letter) }
  }

  // No vowel that was typed in parts is written as two letters.
  claim if succeeds { spelling.keeps_vowels_whole(result.draft.letters) }

  // Reading the written lines back gives every letter the emphasis that it had.
  claim if succeeds {
    every style: Style {
      reads_as(result.read_back(style), result.draft.letters, style)
    }
  }

  // The passage signs on those lines follow the house's threshold exactly.
  claim if succeeds {
    every style: Style {
      follows_threshold(
        result.read_back(style),
        slots_for(result.draft.letters, style),
        (old rules).policy(style),
      )
    }
  }

  // No line has more cells than the page is wide.
  claim if succeeds {
    every line in result.lines { result.draft.row(line).size <= width }
  }

  // A paragraph is indented by two cells, and each line of a heading is centered.
  claim if succeeds {
    every line in result.lines { result.is_placed(line, width) }
  }

  // No line runs past a marked line end.
  claim if succeeds {
    every line in result.lines { result.keeps_line_ends(line) }
  }

  // A reader of the cells never joins two words, or takes one word for two.
  claim if succeeds {
    every line in result.lines { result.shows_division(line) }
  }

  // The cells spell no indicator but those that were written.
  claim if succeeds {
    every line in result.lines { lookalikes.is_clear_line(result.draft, line) }
  }

  // Nor do they once each divided word is rejoined, without its continuation signs and margins.
  claim if succeeds { lookalikes.is_clear_rejoined(result.draft, result.lines) }

  // The rows are those lines, with or without pages. The pages hold them all, and are numbered.
  claim if succeeds { result.rows == paging.spaced(result.lines) }
  claim if succeeds { is_paged(result.rows, pages, result.sheets) }
  claim if succeeds and pages is some(asked) { paging.is_numbered(result.sheets, asked, width) }

  // A reader never has to turn the page after a heading, an empty line or half a word.
  claim if succeeds {
    every at in 0..result.sheets.size - 1 { result.ends_well(result.sheets[at]) }
  }

  claim if succeeds { identical(result.draft.rules, old rules) }

  (letters, headings) = manuscript.read_letters(text, table)
  var transcript = Transcript { draft: Draft(letters, rules), lines: [], rows: [], sheets: [] }
  transcript.lines = transcript.break_lines(headings, width)
  transcript.rows = paging.rows_of(transcript.lines)

  refusals.refuse_if_any(lookalikes.problems_in(transcript.draft, transcript.lines))
  transcript.sheets = transcript.break_pages(pages, width)
  proof reads_book(transcript, pages, :bold)
  proof reads_book(transcript, pages, :italic)
  proof ends_pages_well(transcript, pages)
  transcript
}

fn Transcript.break_lines(self, headings: Headings, width: Int) -> List<Line> {
  claim if succeeds { takes_up(result, @draft.letters, @draft.letters.size) }
  claim if succeeds {
    every line in result { @draft.row(line).size <= width and @shows_division(line) }
  }

  claim if succeeds {
    every line in result { @is_placed(line, width) }
  }

  var pieces = List<Piece>(), block = Block.text
  for at, letter in @draft.letters {
    // Each letter so far has a piece, with its gap and its cells.
    invariant pieces.size == at and measures(pieces, @draft, @draft.rules)
    invariant keeps_blocks(pieces) and (at == 0 or pieces[at - 1].block == block)

    if letter.gap == :paragraph { block = headings.get(letter.position.line) else :text }
    signs = @draft.signs_of(at)
    row = signs.flat_map(sign => @draft.cells_of(sign))
    proof flat_map_same(
      signs,
      sign => @draft.cells_of(sign),
      signs,
      sign => cells_for(@draft.rules, sign),
    )
    pieces.push(Piece { gap: letter.gap, cells: row, is_punctuation: letter.is_punctuation, block })
  }

  page = Page { width, continuation: @draft.rules.continuation }
  lines = layout.break_lines(pieces, page) catch layout.Stuck { piece, reason } {
    fail refusals.stuck_line(@draft.letters[piece].position, pieces[piece], reason, width)
  }

  prove every line in lines {
    @draft.row(line).size <= width and @shows_division(line) and @is_placed(line, width)
  } by {
    writes_as_measured(self, pieces, page, line)
  }

  prove every line in lines { pieces[line.end - 1].block == line.block } by {
    has_one_block(pieces, line.start, line.end)
  }

  lines
}

fn Transcript.break_pages(self, pages: Paging?, width: Int) -> List<Sheet> {
  claim if succeeds { is_paged(@rows, pages, result) }
  claim if succeeds and pages is some(asked) { paging.is_numbered(result, asked, width) }

  asked = pages else return [Sheet { number: none, start: 0, end: @rows.size }]
  paging.break_pages(@rows, asked, width) catch paging.Stuck { row } {
    :text(line) = @rows[row] else panic("a page doesn't begin with an empty line")
    fail refusals.stuck_page(@draft.letters[line.start].position, asked.lines)
  }
}
