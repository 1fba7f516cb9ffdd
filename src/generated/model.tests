// A slow, plain transcriber, written from README.md and NOTES.md. It shares no code with the
// program.
import ./books { Book, Letter }
import ./house { Dots, House, Style, digit_print }
import ./reader { Role, State }

// One sign, as the proof copy should give it. `letter` is the index of the letter that it goes
// with, unless it's in a page's number.
pub data Written {
  dots: Dots,
  role: Role,
  meaning: Text,
  letter: Size = 0,
  is_in_book: Bool = true,
}

// The letter that would begin a line or a page with no place to end, and what its report should
// say.
pub data Stuck { letter: Size, says: Text }

fn ends_word(book: Book, at: Size) -> Bool { book.letters.get(at + 1)?.gap != :joined }

// One style's indicators before a letter, and after it.
fn indicators(book: Book, house: House, at: Size, style: Style) -> (List<Written>, List<Written>) {
  if not book.letters[at].styles.of(style) { return ([], []) }
  span = book.span_at(at, style)
  habits = house.habits.of(style)
  signs = house.signs.of(style)
  places = "{book.letters[span.first].place}-{book.letters[span.last].place}"
  words = if span.words == 1 { "1 word" } else { "{span.words} words" }
  reason = "{words} in {places}, threshold {habits.threshold}"
  starts = at == span.first or book.letters[at].gap != :joined
  stops_early = at == span.last and not ends_word(book, at)

  var before = List<(Dots, State, Text)>(), after = List<(Dots, State, Text)>()
  if span.words >= habits.threshold {
    if at == span.first {
      before.push((signs.passage, :passage, "passage begins: {reason}"))
    } else if habits.repeats and book.letters[at].gap == :paragraph {
      before.push((signs.passage, :passage, "passage goes on in this paragraph: {reason}"))
    }

    if not habits.has_last_word_sign {
      if at == span.last { after.push((signs.closing, :plain, "passage ends")) }
    } else {
      if starts and book.letters[at + 1..span.last + 1].all(letter => letter.gap == :joined) {
        before.push((signs.closing, :word, "passage has this as its last word"))
      }

      if stops_early {
        after.push((signs.word_end, :plain, "ends before the word does"))
      }
    }
  } else if starts and (ends_word(book, at) or (stops_early and not runs_on(book, house, at))) {
    before.push((signs.letter, :letter, "for one letter: {reason}"))
  } else {
    if starts { before.push((signs.word, :word, "word begins: {reason}")) }
    if stops_early {
      after.push((signs.word_end, :plain, "ends before the word does"))
    }
  }

  (written_for(before, at, style), written_for(after, at, style))
}

fn written_for(signs: [(Dots, State, Text)], letter: Size, style: Style) -> List<Written> {
  signs.map(((dots, state, says)) => Written {
    dots,
    role: :indicator(style, state),
    meaning: "{style.name} {says}",
    letter,
  })
}

fn runs_on(book: Book, house: House, at: Size) -> Bool {
  word = rest_of_word(book, at).flat_map(letter => letter.dots())
  house.reach(word) > book.letters[at].dots().size
}

fn written_at(book: Book, house: House, at: Size) -> List<Written> {
  (opens_bold, ends_bold) = indicators(book, house, at, :bold)
  (opens_italic, ends_italic) = indicators(book, house, at, :italic)
  own = book.letters[at].parts.map(part => Written {
    dots: part.dots,
    role: :letter,
    meaning: part.meaning,
    letter: at,
  })

  opens_bold + opens_italic + own + ends_italic + ends_bold
}

// The letters from `start` up to `end` as one line, whether or not they fit.
fn line_of(
  book: Book,
  house: House,
  signs: [List<Written>],
  start: Size,
  end: Size,
) -> List<Written> {
  var written = List<Written>()
  for letter in start..end {
    gap = book.letters[letter].gap
    if gap == :paragraph and book.letters[letter].block == :text {
      written.grow_by(2, Written { dots: [0], role: :blank, meaning: "paragraph indent", letter })
    } else if gap == :space and letter > start {
      written.push(Written { dots: [0], role: :blank, meaning: "space", letter })
    }

    written.extend(signs[letter])
  }

  if not ends_word(book, end - 1) {
    meaning = "the word goes on in the next line"
    written.push(Written { dots: house.continuation, role: :continuation, meaning, letter: end })
  }

  written
}

// The letters from `at` to the next space or the paragraph's end.
fn rest_of_word(book: Book, at: Size) -> [Letter] {
  var last = at
  while not ends_word(book, last) { last += 1 }
  book.letters[at..last + 1]
}

// A line is best ended after a word, then before punctuation alone, and last inside a word.
fn merit_of_break(book: Book, end: Size) -> Int {
  if not ends_word(book, end - 1) { return 0 }
  strands_punctuation = book.letters.get(end)?.gap == :space
    and rest_of_word(book, end).all(letter => letter.glyph.kind == "punctuation")
  if strands_punctuation { 1 } else { 2 }
}

fn seems_to_continue(book: Book, house: House, line: [Written], end: Size) -> Bool {
  book.letters.get(end)?.gap is some(:space | :line_end)
    and cells_of(line).last_items(house.continuation.size) == house.continuation
}

// An empty line has no signs.
pub fn lines_of(book: Book, house: House, width: Int) -> List<List<Written>> {
  signs = List.filled_by(book.letters.size, at => written_at(book, house, at))
  var lines = List<List<Written>>(), start = 0
  while start < book.letters.size {
    is_heading = book.letters[start].block != :text
    room = if is_heading { width - 6 } else { width }
    var ends = List<Int>()
    for end in start + 1..=book.letters.size {
      if line_of(book, house, signs, start, end).sum(sign => sign.dots.size) <= room {
        ends.push(end)
      }

      if book.letters.get(end)?.gap is some(:line_end | :paragraph) { break }
    }

    kind = if is_heading { "heading's line" } else { "line" }
    name = "a {kind} of {max(room, 0).with_noun("cell", "cells")}"
    says = if ends.is_empty() {
      "this letter and its signs don't fit on {name}"
    } else if ends.any(end => book.letters.get(end)?.gap == :line_end) {
      "the line that begins here can't stop at its marked line end, since the cells "
        + "before the mark are the continuation sign's; the rules need another sign"
    } else {
      "{name} that begins here could only end at a space, "
        + "with cells that would be read as the continuation sign"
    }

    ends.retain(
      end => not seems_to_continue(book, house, line_of(book, house, signs, start, end), end)
    )
    end = ends.max_by(end => (merit_of_break(book, end), end))
      else fail Stuck { letter: start, says }

    if is_heading and book.letters[start].gap == :paragraph and start > 0 { lines.push([]) }
    line = line_of(book, house, signs, start, end)
    lines.push(if is_heading { centered(line, width) } else { line })
    start = end
  }

  lines
}

fn centered(line: [Written], width: Int) -> List<Written> {
  blank = Written {
    dots: [0],
    role: :blank,
    meaning: "centers the heading",
    letter: line[0].letter,
  }

  List.filled((width - cells_of(line).size) / 2, blank) + line
}

pub fn cells_of(line: [Written]) -> Dots { line.flat_map(sign => sign.dots) }

fn number_line(house: House, number: Int, width: Int) -> List<Written> {
  var parts = List<(Dots, Text)>()
  if not house.number.is_empty() { parts.push((house.number, "number sign")) }
  for byte in "{number}".bytes {
    digit = Int(byte - '0')
    parts.push((house.digit_dots(digit), "{digit_print(digit)} digit"))
  }

  written = parts.map(((dots, name)) => Written {
    dots,
    role: :letter,
    meaning: "{name} of page number {number}",
    is_in_book: false,
  })

  blank = Written { dots: [0], role: :blank, meaning: "sets the page number at the right edge" }
  List.filled(width - cells_of(written).size, blank) + written
}

fn is_heading(book: Book, line: [Written]) -> Bool {
  line.first() is some(sign) and book.letters[sign.letter].block != :text
}

fn begins_chapter_page(book: Book, line: [Written]) -> Bool {
  first = line.first() else return false
  letter = book.letters[first.letter]
  follows_heading = book.letters.get(first.letter - 1) is some(before) and before.block != :text
  letter.block == :chapter and letter.gap == :paragraph and not follows_heading
}

// Fills each page, and then moves back the lines that can't end it. Each number has to fit.
pub fn pages_of(
  book: Book,
  house: House,
  width: Int,
  most: Int,
  first: Int,
) -> List<List<List<Written>>> {
  var left = lines_of(book, house, width), pages = List<List<List<Written>>>()
  while not left.is_empty() {
    if left[0].is_empty() { _ = left.remove(0) }
    var page: List<List<Written>> = [left.remove(0)]
    while page.size + 1 < most
        and left.first() is some(next)
        and not begins_chapter_page(book, next) {
      page.push(left.remove(0))
    }

    while not left.is_empty() {
      last = page.last() else fail Stuck {
        letter: left[0][0].letter,
        says: "a page of {most} lines that begins here could only end with a heading or a divided word",
      }

      if not (last.is_empty() or is_heading(book, last) or last.last()?.role == :continuation) {
        break
      }

      left.insert(0, page.remove(page.size - 1))
    }

    page.insert(0, number_line(house, first + pages.size, width))
    pages.push(page)
  }

  pages
}
