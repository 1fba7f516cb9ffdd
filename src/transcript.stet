// Takes a book through each step from its markup to its pages. The claims on `transcribe` are what
// the whole program promises, and transcript_terms.stet says where to look up their terms.
part transcript_terms, proofs/transcript, proofs/pages

import ./emphasis { Style }
import ./indicator_rules { Policy, Rules }
import ./indicators { Indicators, Slot }
import ./layout { Line }
import ./letter_table { LetterTable }
import ./lookalikes
import ./manuscript
import ./markup
import ./page_reading { Found, Reader, Token, as_read, cross, read_lines, read_pages, read_tokens }
import ./paging { Page, Paging, Row }
import ./reading { Mode }
import ./refusals { Refused }
import ./signs { Draft, blank_tokens, opening_tokens, slots_for }
import ./spelling { Letter }
import ./typesetting { is_line_of, is_paged, takes_up }
import ./wording

pub type Transcript {
  pub readonly draft: Draft,
  pub readonly lines: List<Line>,
  pub readonly rows: List<Row>,
  pub readonly pages: List<Page>,
}

pub fn transcribe(
  text: Str,
  table: LetterTable,
  take rules: Rules,
  width: Int,
  pagination: Paging? = none,
) -> Transcript {
  // A book with an unknown character is never transcribed.
  claim if succeeds {
    every one in markup.parse(text).printed { spelling.is_known(table, one.char) }
  }

  // Each unknown character of the text is reported, at its own line and column.
  claim every (char, line, column) in markup.text_in(text.lines(), text.lines().size) {
    if not spelling.is_known(table, char) {
      fails Refused { problems } and any problem in problems {
        problem.position.line == line and problem.position.column == column
      }
    }
  }

  // A book with broken markup is never transcribed.
  claim if succeeds { markup.parse(text).problems.is_empty() }

  // The letters are the table's, and say what the book does, with the same emphasis and gaps.
  claim if succeeds {
    wording.of_letters(table, result.draft.letters).chars
        == wording.of_print(table, markup.parse(text).printed).chars
      and every letter in result.draft.letters { spelling.is_from_table(table, letter) }
  }

  // No vowel that was typed in parts is written as two letters.
  claim if succeeds { spelling.keeps_vowels_whole(result.draft.letters) }

  // Reading the written lines back gives every letter the emphasis that it had.
  claim if succeeds {
    every style: Style {
      reads_as(result.read_back(style), result.draft.letters, style)
    }
  }

  // The passage signs on those lines follow the house's threshold exactly.
  claim if succeeds {
    every style: Style {
      follows_threshold(
        result.read_back(style),
        slots_for(result.draft.letters, style),
        (old rules).policy(style),
      )
    }
  }

  // No line has more cells than the width.
  claim if succeeds {
    every line in result.lines { result.draft.line_cells(line).size <= width }
  }

  // A paragraph is indented by two cells, and each line of a heading is centered.
  claim if succeeds {
    every line in result.lines { typesetting.is_placed(result.draft, line, width) }
  }

  // No line runs past a marked line end.
  claim if succeeds {
    every line in result.lines { result.keeps_line_ends(line) }
  }

  // A line says that it divides a word exactly when it does. The terms for signs, lookalikes and
  // pages all rely on that.
  claim if succeeds {
    every line in result.lines {
      line.divides_word == (result.draft.letters.get(line.end)?.gap == :joined)
    }
  }

  // A reader of the cells never joins two words, or takes one word for two.
  claim if succeeds {
    every line in result.lines { typesetting.shows_division(result.draft, line) }
  }

  // The cells spell no indicator but those that were written.
  claim if succeeds {
    every line in result.lines { lookalikes.is_clear_line(result.draft, line) }
  }

  // Nor do they once each divided word is rejoined, without its continuation signs and margins.
  claim if succeeds { lookalikes.is_clear_rejoined(result.draft, result.lines) }

  // The rows are those lines, with or without pages. The pages hold them all, and are numbered.
  claim if succeeds { result.rows == paging.spaced(result.lines) }
  claim if succeeds { is_paged(result.rows, pagination, result.pages) }
  claim if succeeds and pagination is some(asked) { paging.is_numbered(result.pages, asked, width) }

  // A reader never has to turn the page after a heading, an empty line or half a word.
  claim if succeeds {
    every at in 0..result.pages.size - 1 { result.ends_well(result.pages[at]) }
  }

  claim if succeeds { identical(result.draft.rules, old rules) }

  draft = Draft(manuscript.read_letters(text, table), rules)
  lines = typesetting.break_lines(draft, width)
  refusals.refuse_if_any(lookalikes.problems_in(draft, lines))
  rows = paging.rows_of(lines)
  pages = typesetting.break_pages(draft, rows, pagination, width)

  transcript = Transcript { draft, lines, rows, pages }
  proof reads_book(transcript, pagination, :bold)
  proof reads_book(transcript, pagination, :italic)
  proof ends_pages_well(transcript, pagination)
  transcript
}
