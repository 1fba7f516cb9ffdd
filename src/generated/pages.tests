// Generates books with headings, and holds their pages against the plain transcriber's, against the
// same run without pages, and against what a reader finds on them.
import /src/braille_text
import /src/transcript { Transcript }
import ./books { Block, Book, Drawn, Features, Typed, book_of }
import ./house { ByStyle, Dots, Habits, House, both, nepali, with_crowded_letters }
import ./model { Written }
import ./program
import ./as_modeled
import ./read_back
import ./reader

type Width = Int where 12 <= it <= 28
type PageLines = Int where 2 <= it <= 12
type FirstPage = Int where 1 <= it <= 100
data Options { width: Width, most: PageLines, first: FirstPage }

// The lines of each page, with its number's first.
fn pages_in(braille: Str) -> List<List<Dots>> {
  pages = braille.split('\u{c}').list()
  expect pages.last() == ""
  expect pages[..pages.size - 1].all(page => page.ends_with("\n"))
  pages[..pages.size - 1].map(reader.lines_of)
}

fn expect_as_modeled(done: Transcript, pages: [List<List<Written>>], book: Book, first: Int) {
  expect pages_in(braille_text.write(done)) == pages.map(page => page.map(model.cells_of))
  proofs = program.explanations(done)
  var count = 0
  for at, page in pages {
    for index, written in page {
      title = "Page {first + at}, line {index + 1}"
      as_modeled.expect_explained(proofs[count], title, written, book)
      count += 1
    }
  }

  expect count == proofs.size
}

// What pages must never do to a book, judged from the cells alone.
fn expect_no_harm(paged: Str, unpaged: Str, house: House, most: Int) {
  pages = pages_in(paged)
  expect reader.text_of(pages) == reader.lines_of(unpaged)
  for at, page in pages {
    expect 2 <= page.size <= most and not page[1].is_empty()
    if at + 1 < pages.size {
      last = page[page.size - 1]
      expect not last.is_empty() and reader.margin_of(last) <= 2
      expect last.last_items(house.continuation.size) != house.continuation
    }
  }
}

const brf: Str = ` A1B'K2L@CIF/MSP"E3H9O6R^DJG>NTQ,*5<-U8V.%[$+X!&;:4\0Z7(_?W]#Y)=`

fn expect_same_cells(done: Transcript) {
  expected = braille_text.write(done).char_list().map(char => match char {
    '\n' => "\r\n"
    '\u{c}' => "\u{c}"
    else => "{Char(brf[Int(char) - 0x2800])}"
  })

  expect braille_text.write(done, :brf) == expected.join("")
}

fn expect_paged(book: Book, house: House, width: Int, most: Int, first: Int) {
  pages = model.pages_of(book, house, width, most, first) catch stuck {
    return program.expect_stuck(book, house, width, stuck, (most, first))
  }

  done = program.transcribed(book, house, width, (most, first))
  expect_as_modeled(done, pages, book, first)
  expect_no_harm(
    braille_text.write(done),
    braille_text.write(program.transcribed(book, house, width)),
    house,
    most,
  )
  seen = reader.read(reader.text_of(pages_in(braille_text.write(done))), house)
  read_back.expect_same_book(seen.flat_map(line => line), book, house)
  read_back.expect_lines_kept(seen, book)
  expect_same_cells(done)
}

fn expect_drawn_paged(drawn: Drawn, features: Features, options: Options) {
  // With text after each heading, fewer books are refused.
  spread = Drawn { ..drawn, blocks: drawn.blocks.flat_map(block => [Block.text, block]) }
  for house in [nepali(drawn.habits), with_crowded_letters(drawn.habits, drawn.seed)] {
    for book in [drawn.book(features, house), spread.book(features, house)] {
      expect_paged(book, house, options.width, options.most, options.first)
    }
  }
}

test "pages are as the model has them, and change nothing that's read" (
  drawn: Drawn,
  options: Options,
) {
  expect_drawn_paged(drawn, :headings, options)
}

test "marked lines are paged like any others" (drawn: Drawn, options: Options) {
  expect_drawn_paged(drawn, :headings_and_marks, options)
}

table Paragraph | block: Block | letters: Size {
  short         | :text        | 1
  divided       | :text        | 8
  chapter       | :chapter     | 1
  section       | :section     | 1
  long_section  | :section     | 3
}

test "any four paragraphs are paged as the model has them" {
  kinds = [each(Paragraph.all), each(Paragraph.all), each(Paragraph.all), each(Paragraph.all)]
  house = nepali(both(Habits { threshold: 2, has_last_word_sign: false, repeats: true }))
  keys = kinds.flat_map(kind => List.filled_by(kind.letters, at => Typed {
    before: if at == 0 { :blank_line } else { :nothing },
    glyph: :ka,
    has_halant: false,
    covers: ByStyle { bold: :plain, italic: :kept },
  }))

  book = book_of(keys, house, kinds.map(kind => kind.block))
  for most in 2..=7 { expect_paged(book, house, 9, most, 9) }
}
