// Compares the braille and every column of the proof copy with the plain transcriber's.
import /src/braille_text
import ./books { Before, Book, Cover, Drawn, Features, Typed, book_of }
import ./house {
  Glyph, Habits, House, both, cell_of, dots_text, nepali, with_crowded_continuation,
  with_crowded_letters,
}
import ./model { Written }
import ./program
import ./reader

type Width = Int where 1 <= it <= 40

pub fn expect_explained(proof: Str, name: Str, written: [Written], book: Book) {
  [title, heading, ..] = proof.lines() else panic("a line has a title and a heading")
  braille = title.strip_prefix("{name}: ") else panic("the title has the line's number")
  expect braille.char_list().map(cell_of) == model.cells_of(written)
  if written.is_empty() {
    expect proof.trim_end().lines()[1..] == ["empty line before a heading"]
    return
  }

  expect heading.words().list() == ["cell", "sign", "dots", "book", "meaning"]

  explained = proof.trim_end().lines()[2..]
  expect explained.size == written.size
  for at, sign in written {
    columns = explained[at].words().list()
    place = if sign.role == :blank or not sign.is_in_book {
      ""
    } else {
      "{book.letters[sign.letter].place} "
    }

    expect columns[0] == "{model.cells_of(written[..at]).size + 1}"
    expect columns[1].char_list().map(cell_of) == sign.dots
    expect columns[2..].join(" ") == "{dots_text(sign.dots)} {place}{sign.meaning}"
  }
}

fn expect_as_modeled(book: Book, house: House, width: Int) {
  lines = model.lines_of(book, house, width) catch stuck {
    return program.expect_stuck(book, house, width, stuck)
  }

  done = program.transcribed(book, house, width)
  expect reader.lines_of(braille_text.write(done)) == lines.map(model.cells_of)
  proofs = program.explanations(done)
  expect proofs.size == lines.size
  for index, written in lines {
    expect_explained(proofs[index], "Line {index + 1}", written, book)
  }
}

fn expect_drawn_as_modeled(drawn: Drawn, features: Features, width: Int) {
  houses = [
    nepali(drawn.habits),
    with_crowded_letters(drawn.habits, drawn.seed),
    with_crowded_continuation(drawn.habits, drawn.seed),
  ]
  for house in houses {
    book = drawn.book(features, house)
    expect_as_modeled(book, house, width)
    expect_as_modeled(book, house, width + 14 + features.extra_width)  // Any letter fits on this.
  }
}

test "each sign has its cell, dots, place and meaning" (drawn: Drawn, width: Width) {
  expect_drawn_as_modeled(drawn, :prose, width)
}

test "headings are broken, centered and explained as the model has them" (
  drawn: Drawn,
  width: Width,
) {
  expect_drawn_as_modeled(drawn, :headings, width)
}

test "marked lines are broken, refused and explained as the model has them" (
  drawn: Drawn,
  width: Width,
) {
  expect_drawn_as_modeled(drawn, :marks, width)
}

test "headings and marks together are as the model has them" (drawn: Drawn, width: Width) {
  expect_drawn_as_modeled(drawn, :headings_and_marks, width)
}

// Drawn books seldom have the continuation sign's cells right before a mark.
test "a short poem of dandas is refused for the right reason, if they continue a word" {
  var house = nepali(both(Habits { threshold: 2, has_last_word_sign: false, repeats: true }))
  house.continuation = List.filled(each(1, 2), 256)
  befores = [Before.nothing, :space, :line_break]
  keys = [Before.nothing, each(befores), each(befores), :line_break].map(before => Typed {
    before,
    glyph: each(Glyph.danda, :double_danda),
    has_halant: false,
    covers: both(Cover.plain),
  })

  for width in 1..=10 {
    expect_as_modeled(book_of(keys, house, endings: [:mark]), house, width)
  }
}
