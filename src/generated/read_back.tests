// Generates books and houses, and reads the program's braille back from its cells.
import /src/braille_text
import ./books { Book, Cover, Drawn, Features, Gap, Typed, book_of }
import ./house { ByStyle, Glyph, Habits, House, Style, both, nepali, with_crowded_letters }
import ./program
import ./reader { Seen }

type Width = Int where 15 <= it <= 28  // The widest letter and its signs take 15 cells.

fn expect_reads_back(book: Book, house: House, width: Int) {
  done = program.transcribed(book, house, width)
  braille = braille_text.write(done)
  seen_lines = reader.read(reader.lines_of(braille), house)
  expect_same_book(seen_lines.flat_map(line => line), book, house)
  expect_lines_kept(seen_lines, book)

  proofs = program.explanations(done)
  for index, line in seen_lines {
    if line.is_empty() {
      expect reader.margin_of(seen_lines[index + 1].map(seen => seen.cell)) > 2
      continue
    }

    last = line.last_where(seen => seen.role != :continuation) else panic("a line has a letter")
    expect last.role is :letter | :indicator(_, :plain)
    expect line.size <= width

    explained = proofs[index].trim().lines()[2..].map(entry => entry.words().get(1) else "")
    expect explained.join("") == braille.lines()[index]
  }
}

// Every cell of every letter is there in order, with its gap, its emphasis and any passage sign.
pub fn expect_same_book(cells: [Seen], book: Book, house: House) {
  var next = 0
  for at, letter in book.letters {
    var opens_passage = both(false)
    var gap: Gap = if letter.gap == :line_end { :space } else { letter.gap }
    for part in letter.parts {
      for cell in part.dots {
        while cells[next].role != :letter {
          if cells[next].role is :indicator(style, :passage) { opens_passage.of(style) = true }
          next += 1
        }

        expect cells[next].cell == cell and cells[next].gap == gap
        if part.has_emphasis { expect cells[next].styles == letter.styles }
        gap = :joined
        next += 1
      }
    }

    for style in Style.all {
      habits = house.habits.of(style)
      span = book.span_at(at, style)
      is_passage = letter.styles.of(style) and span.words >= habits.threshold
      is_repeated = habits.repeats and letter.gap == :paragraph
      expect opens_passage.of(style) == (is_passage and (at == span.first or is_repeated))
    }
  }

  expect cells[next..].all(seen => seen.role is :indicator(_, :plain))
}

// The letter after a marked line end is the first on a line that has no indent.
pub fn expect_lines_kept(seen_lines: [List<Seen>], book: Book) {
  var line_starts = Set<Int>(), written = 0, printed = 0
  for line in seen_lines {
    if line.first() is some(first) and first.role != :blank { line_starts.add(written) }
    written += line.count(seen => seen.role == :letter)
  }

  for letter in book.letters {
    if letter.gap == :line_end { expect line_starts.has(printed) }
    printed += letter.dots().size
  }
}

fn expect_drawn_reads_back(drawn: Drawn, features: Features, width: Int) {
  for house in [nepali(drawn.habits), with_crowded_letters(drawn.habits, drawn.seed)] {
    expect_reads_back(drawn.book(features, house), house, width + features.extra_width)
  }
}

test "a book reads back as it was printed" (drawn: Drawn, width: Width) {
  expect_drawn_reads_back(drawn, :prose, width)
}

test "a book reads back through its headings" (drawn: Drawn, width: Width) {
  expect_drawn_reads_back(drawn, :headings, width)
}

test "a book reads back with each line that it marks" (drawn: Drawn, width: Width) {
  expect_drawn_reads_back(drawn, :marks, width)
}

test "a book reads back with both headings and marks" (drawn: Drawn, width: Width) {
  expect_drawn_reads_back(drawn, :headings_and_marks, width)
}

const usual = Habits { threshold: 3, has_last_word_sign: false, repeats: true }

test "one italic letter reads back before any other letter" {
  house = each(nepali(both(usual)), with_crowded_letters(both(usual), 1))
  first = each(Glyph.all)
  for lead in [Glyph.ka, :one] {
    var keys = List<Typed>()
    for second in Glyph.all {
      for halants in 0..4 {
        plain = both(Cover.plain)
        keys.push(Typed { before: :blank_line, glyph: lead, has_halant: false, covers: plain })
        keys.push(Typed {
          before: :nothing,
          glyph: first,
          has_halant: halants >= 2,
          covers: ByStyle { bold: :plain, italic: :kept },
        })

        keys.push(Typed {
          before: :nothing,
          glyph: second,
          has_halant: halants % 2 == 1,
          covers: plain,
        })
      }
    }

    expect_reads_back(book_of(keys, house), house, 20)
  }
}
