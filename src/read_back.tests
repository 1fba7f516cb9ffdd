// Generates books and rules, and reads the braille back from its cells alone, as a person would.
// The reader and the count of words here share no code with the program.
import ./indicator_rules
import ./letter_table
import ./proof_copy
import ./transcript

// The print of `long` takes two cells.
table Character | print: Str | braille: Str {
  short         | "a"        | "⠁"
  long          | "b"        | "⠃⠉"
  stop          | "."        | "⠲"
}

const letters = "letter a 1\nletter b 12-14\npunctuation . 256"

type Before = nothing | space | paragraph
data Seen { before: Before, character: Character, styles: [Bool; 2] }

// Mostly emphasized, so that long spans are common. `again` closes a span and opens a neighbor.
type Marking = plain | kept | also_kept | again
data Typed { before: Before, character: Character, markings: [Marking; 2] }

type SmallThreshold = Int where 1 <= it <= 5
type Width = Int where 11 <= it <= 24  // The widest letter and its signs take 11 cells.
data House { threshold: SmallThreshold, marks_last_word: Bool, repeats: Bool }

// For each style: its name and marker, then its signs for a letter, a word, a passage and an end.
data Signs { name: Text, marker: Text, dots: List<Text>, cells: List<Char> }

const styles = [
  Signs { name: "bold", marker: "**", dots: ["4", "45", "46", "456"], cells: ['⠈', '⠘', '⠨', '⠸'] },
  Signs { name: "italic", marker: "_", dots: ["2", "23", "25", "26"], cells: ['⠂', '⠆', '⠒', '⠢'] },
]

fn rules_of(houses: [House; 2]) -> Text {
  var text = "continuation 5\n"
  for style, house in houses {
    Signs { name, dots, .. } = styles[style]
    text.add("{name} letter {dots[0]}\n{name} word {dots[1]}\n{name} passage {dots[2]}\n")
    text.add("{name} word-end {dots[3]}\n{name} threshold {house.threshold}\n")
    text.add(
      if house.marks_last_word {
        "{name} last-word {dots[1]}\n"
      } else {
        "{name} passage-end {dots[3]}\n"
      }
    )
    text.add("{name} paragraphs {if house.repeats { "repeat" } else { "continue" }}\n")
  }

  text
}

fn markup_of(book: [Typed]) -> Text {
  var text = ""
  for at, typed in book {
    text.add(match typed.before {
      :nothing => ""
      :space => " "
      :paragraph => "\n\n"
    })

    for style, marking in typed.markings {
      was_plain = at == 0 or book[at - 1].markings[style] == :plain
      if marking == :again or (marking != :plain and was_plain) { text.add(styles[style].marker) }
    }

    text.add(typed.character.print)
    for style, marking in typed.markings {
      closes = at + 1 == book.size or book[at + 1].markings[style] is :plain | :again
      if marking != :plain and closes { text.add(styles[style].marker) }
    }
  }

  text
}

type State = plain | letter | word | passage

// Also returns each passage sign, as its style and the index of the letter that follows it.
fn read(lines: [Str], houses: [House; 2]) -> (List<Seen>, List<(Int, Int)>) {
  var seen = List<Seen>(), passage_signs = List<(Int, Int)>(), states = [State.plain; 2]
  var before = Before.nothing
  for line in lines {
    if line.starts_with("  ") {
      before = :paragraph
      for style in 0..2 {
        if houses[style].repeats { states[style] = :plain }
      }
    }

    for cell in (line.trim_start() + " ").trim_suffix("⠐ ").chars {
      for style in 0..2 {
        if cell == ' ' and states[style] == :word { states[style] = :plain }
        if styles[style].cells.find(cell) is some(sign) {
          states[style] = [State.letter, :word, :passage, :plain][sign]
          if states[style] == :passage { passage_signs.push((style, seen.size)) }
        }
      }

      if cell == ' ' { before = :space }
      character = Character.all.first_where(one => one.braille.chars.first() == cell) else continue
      seen.push(Seen { before, character, styles: [states[0] != :plain, states[1] != :plain] })
      before = :nothing
      for edit state in states {
        if state == :letter { state = :plain }
      }
    }
  }

  expect states == [:plain, :plain]
  (seen, passage_signs)
}

// Counts the words of the span that begins at `start`, by writing it out and splitting it.
fn words_from(book: [Seen], start: Size, style: Size) -> Int {
  var text = ""
  for one in book[start..] {
    if not one.styles[style] { break }
    text.add(if one.before == :nothing { one.character.print } else { " {one.character.print}" })
  }

  text.words().filter(word => word.contains("a") or word.contains("b")).size
}

test "a book reads back as it was printed" (book: List<Typed>, houses: [House; 2], width: Width) {
  rules = indicator_rules.parse(rules_of(houses))
  done = transcript.transcribe(markup_of(book), letter_table.parse(letters), rules, width)
  braille = done.braille().replace("\u{2800}", " ")
  lines = braille.lines()
  (seen, passage_signs) = read(lines, houses)

  var printed = book.map(typed => Seen {
    before: typed.before,
    character: typed.character,
    styles: [typed.markings[0] != :plain, typed.markings[1] != :plain],
  })

  if not printed.is_empty() { printed[0].before = :paragraph }
  expect seen == printed

  for style, house in houses {
    var is_passage = false
    for at, one in printed {
      starts_span = one.styles[style] and (at == 0 or not printed[at - 1].styles[style])
      if starts_span {
        is_passage = words_from(printed, at, style) >= house.threshold
      }

      is_repeated = one.styles[style] and house.repeats and one.before == :paragraph
      expect passage_signs.has((style, at)) == (is_passage and (starts_span or is_repeated))
    }
  }

  for index, line in lines {
    last = line.trim_suffix("⠐").char_list().last() else panic("a line is never empty")
    expect last != ' ' and not styles.any(signs => signs.cells[..3].has(last))
    expect line.char_count() <= width

    proof = proof_copy.explain_line(done, index)
    explained = proof.trim().lines()[2..].map(row => row.words().get(1) else "")
    expect explained.join("").replace("\u{2800}", " ") == line
  }
}
