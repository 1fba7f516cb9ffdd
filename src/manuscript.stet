// Reads a book into braille letters, or refuses it with every problem of its markup and characters.
import ./book { Problem }
import ./letter_table { LetterTable }
import ./markup { Printed }
import ./refusals { Refused }
import ./spelling { Letter }
import ./wording

pub fn read_letters(text: Str, table: LetterTable) -> List<Letter> {
  claim if succeeds {
    every one in markup.parse(text).printed { spelling.is_known(table, one.char) }
  }

  claim every (char, line, column) in markup.text_in(text.lines(), text.lines().size) {
    if not spelling.is_known(table, char) {
      fails Refused { problems } and any problem in problems {
        problem.position.line == line and problem.position.column == column
      }
    }
  }

  claim if succeeds {
    wording.of_letters(table, result).chars
        == wording.of_print(table, markup.parse(text).printed).chars
      and every letter in result { spelling.is_from_table(table, letter) }
  }

  claim if succeeds { spelling.keeps_vowels_whole(result) }
  claim if succeeds { markup.parse(text).problems.is_empty() }

  parsed = markup.parse(text)
  spelled = spelling.spell(table, parsed.printed)
  refusals.refuse_if_any(
    parsed.problems + spelled.problems + ignored_headings(table, parsed.printed)
  )
  take spelled.letters
}

// An unknown character may well be a letter, so a heading with any other problem isn't blamed.
fn ignored_headings(table: LetterTable, printed: [Printed]) -> List<Problem> {
  var problems = List<Problem>()
  for at, first in printed {
    begins_heading = first.gap == :paragraph and first.block != :text
    if begins_heading and spelling.is_ignored(table, paragraph_at(printed, at)) {
      problems.push(refusals.empty_heading(first.position.line))
    }
  }

  problems
}

fn paragraph_at(printed: [Printed], start: Size) -> [Printed] {
  var end = start + 1
  while end < printed.size and printed[end].gap != :paragraph { end += 1 }
  printed[start..end]
}
