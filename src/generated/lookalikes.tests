// Tries the check for lookalikes on houses whose letters can spell their indicators.
import /src/braille_text
import ./books { Block, Book, Typed, book_of }
import ./house { ByStyle, Habits, House, with_crowded_signs }
import ./model { Written }
import ./program
import ./reader { Sign }

// The first letter at which a reader would find an indicator that isn't there, or another one.
fn first_misread(written: [Written], house: House) -> Size? {
  seen = reader.signs_on(model.cells_of(written), house, may_continue: false)
  var start = 0
  for sign in written {
    meant: List<Sign> = match sign.role {
      :indicator(_, _) | :blank => [Sign { role: sign.role, size: sign.dots.size }]
      :letter | :continuation => List.filled(sign.dots.size, Sign { role: :letter, size: 1 })
    }

    if seen[start..].first_items(meant.size) != meant { return sign.letter }
    start += meant.size
  }

  none
}

// What a reader has after taking out each continuation sign, and the margin that follows it.
fn rejoined(lines: [List<Written>]) -> List<List<Written>> {
  var whole = List<List<Written>>()
  for written in lines {
    if edit whole.last() is some(last) and last.last()?.role == :continuation {
      _ = last.pop()
      last.extend(written[reader.margin_of(model.cells_of(written))..])
    } else {
      whole.push(written)
    }
  }

  whole
}

// The harm: a book is accepted, and then read with other indicators, emphasis or words.
fn expect_read_as_meant(lines: [List<Written>], book: Book, house: House, width: Int) {
  braille = braille_text.write(program.transcribed(book, house, width))
  expect reader.lines_of(braille) == lines.map(model.cells_of)
  seen_lines = reader.read(reader.lines_of(braille), house)
  for index, written in lines {
    first = seen_lines[index].first_where(seen => seen.role == :letter)
    expect first?.gap == book.letters[written[0].letter].gap

    var at = 0
    for sign in written {
      for seen in seen_lines[index][at..at + sign.dots.size] {
        if sign.role is :indicator(_, _) {
          expect seen.role == sign.role
        } else if sign.role == :letter and not sign.meaning.starts_with("inherent vowel") {
          expect seen.styles == book.letters[sign.letter].styles
        }
      }

      at += sign.dots.size
    }
  }
}

fn expect_refused_only_if_unclear(book: Book, house: House, width: Int) {
  lines = model.lines_of(book, house, width) catch stuck {
    return program.expect_stuck(book, house, width, stuck)
  }

  problems = program.problems(book, house, width)
  if problems.is_empty() { expect_read_as_meant(lines, book, house, width) }

  misread = (rejoined(lines) + lines).filter_map(written => first_misread(written, house))
  places = problems
    .filter(problem => problem.message.starts_with("the cells"))
    .map(problem => problem.position.text())
  expect places.is_empty() == misread.is_empty()
  for letter in misread { expect places.has(book.letters[letter].place) }
  expect problems.size == places.size
}

type Width = Int where 8 <= it <= 24

test "a book is refused just if it could be misread" (
  keys: List<Typed>,
  habits: ByStyle<Habits>,
  seed: u32,
  width: Width,
) {
  // A long book is nearly always refused, so its pieces are tried as well.
  for index, piece in [keys[..]] + keys.chunks(5).list() {
    house = with_crowded_signs(habits, seed +% u32.wrap(index))
    expect_refused_only_if_unclear(book_of(piece, house), house, width)
  }
}

test "whatever is reported in whole words is reported wherever they're divided" (
  keys: List<Typed>,
  block: Block,
  habits: ByStyle<Habits>,
  seed: u32,
) {
  // With no spaces, each width divides the word somewhere else.
  word = keys.first_items(8).map(typed => Typed { ..typed, before: :nothing })
  house = with_crowded_signs(habits, seed)
  book = book_of(word, house, [block])
  whole = program.problems(book, house, 1000)
  for width in 8..=30 {
    _ = model.lines_of(book, house, width) catch _ { continue }
    divided = program.problems(book, house, width, (2, 1))
    expect divided.filter(problem => whole.has(problem)) == whole
  }
}
