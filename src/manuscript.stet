// Reads a book into braille letters, or refuses it with every problem of its markup and characters.
import ./book { Position, Problem }
import ./letter_table { LetterTable }
import ./markup { Headings }
import ./refusals { Refused }
import ./spelling { Letter, Spelling }
import ./wording

pub fn read_letters(text: Str, table: LetterTable) -> (List<Letter>, Headings) {
  claim if succeeds {
    every one in markup.parse(text).0 { spelling.is_known(table, one.char) }
  }

  claim every (char, line, column) in markup.text_in(text.lines(), text.lines().size) {
    if not spelling.is_known(table, char) {
      fails Refused { problems } and any problem in problems {
        problem.position.line == line and problem.position.column == column
      }
    }
  }

  claim if succeeds {
    wording.of_letters(table, result.0).chars == wording.of_print(table, markup.parse(text).0).chars
      and every letter in result.0 { spelling.is_from_table(table, letter) }
  }

  claim if succeeds { spelling.keeps_vowels_whole(result.0) }
  claim if succeeds { markup.parse(text).1.is_empty() }

  (printed, markup_problems, headings) = markup.parse(text)
  spelled = spelling.spell(table, printed)
  refusals.refuse_if_any(markup_problems + spelled.problems + empty_headings(headings, spelled))
  (take spelled.letters, headings)
}

// An unknown character may well be a letter, so a heading with such a problem isn't blamed.
fn empty_headings(headings: Headings, spelled: Spelling) -> List<Problem> {
  var empty = Set.of(headings.keys())
  for letter in spelled.letters {
    if letter.gap == :paragraph { _ = empty.swap_remove(letter.position.line) }
  }

  for problem in spelled.problems { _ = empty.swap_remove(problem.position.line) }
  empty.map(line => Problem {
    position: Position { line, column: 1 },
    message: "this heading has no letters",
  })
}
