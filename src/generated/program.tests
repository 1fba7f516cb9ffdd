// Runs the program's own code on a generated book.
import /src/book { Problem }
import /src/indicator_rules
import /src/letter_table
import /src/page_numbers
import /src/paging { Paging }
import /src/proof_copy
import /src/refusals { Refused }
import /src/transcript { Transcript }
import ./books { Book }
import ./house { House }
import ./model { Stuck }

// The most lines on a page, and the first page's number.
pub type Pages = (Int, Int)

pub fn transcribed(book: Book, house: House, width: Int, pages: Pages? = none) -> Transcript {
  table = letter_table.parse(house.letters_file())
  numerals = page_numbers.numerals_in(table) else panic("the table has every digit")
  asked = pages.map(((lines, first)) => Paging { lines, first, numerals })
  transcript.transcribe(book.text, table, indicator_rules.parse(house.rules_file()), width, asked)
}

// The proof copy's part for each line.
pub fn explanations(done: Transcript) -> List<Text> {
  var parts = List<Text>()
  proof_copy.explain(done, part => parts.push(part))
  parts
}

// Empty if the book is accepted.
pub fn problems(book: Book, house: House, width: Int, pages: Pages? = none) -> List<Problem> {
  _ = transcribed(book, house, width, pages) catch e {
    Refused(refused) = e else panic("the table and the rules are valid")
    return refused.problems
  }

  []
}

pub fn expect_stuck(book: Book, house: House, width: Int, stuck: Stuck, pages: Pages? = none) {
  [problem] = problems(book, house, width, pages) else panic("one letter is reported")
  expect problem.position.text() == book.letters[stuck.letter].place
  expect problem.message == stuck.says
}
