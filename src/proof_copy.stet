// The proof copy, which lets someone who doesn't read braille check it sign by sign.
import unicode
import ./cells { Cell }
import ./indicator_rules { Indicator }
import ./layout { Line }
import ./letter_table { Symbol }
import ./page_numbers { PageNumber }
import ./signs { Draft, Placed }
import ./spelling { Letter }
import ./transcript { Transcript }

// Passes on each line's part in turn, since the whole is far larger than the book.
pub fn explain<E>(transcript: Transcript, add: fn(Str) fails E) {
  for page in transcript.pages {
    if page.number is some(number) { add("Page {number.value}, line 1: {explain_number(number)}") }
    for index, row in transcript.rows[page.start..page.end] {
      title = match page.number {
        some(number) => "Page {number.value}, line {index + 2}"
        none => "Line {index + 1}"
      }

      match row {
        :empty => add("{title}: \nempty line before a heading\n\n")
        :text(line) => add("{title}: {explain_line(transcript.draft, line)}")
      }
    }
  }
}

// `place` is empty for a sign that's nowhere in the book.
data Explained { sign: List<Cell>, place: Text = "", meaning: Text }

// A line of braille, and then a table of its signs. The meaning comes last, since
// Devanagari has no fixed width and would push later columns out of line.
fn tabulate(line: [Cell], take signs: List<Explained>) -> Text {
  var grid: List<List<Text>> = [["cell", "sign", "dots", "book", "meaning"]], cell = 1
  for one in take signs {
    Explained { sign, place, meaning } = take one
    grid.push(["{cell}", cells.as_braille(sign), cells.as_dots(sign), place, meaning])
    cell += sign.size
  }

  "{cells.as_braille(line)}\n{unicode.format_table(grid, [:right])}\n"
}

fn explain_line(draft: Draft, line: Line) -> Text {
  signs = draft.signs_on(line).map(placed => Explained {
    sign: draft.cells_of(placed.sign),
    place: if placed.sign is :blank { "" } else { draft.letters[placed.letter].position.text() },
    meaning: meaning(draft, line, placed),
  })

  tabulate(draft.cells_on(line), signs)
}

fn explain_number(number: PageNumber) -> Text {
  blank = Explained { sign: [cells.blank], meaning: "sets the page number at the right edge" }
  symbols = number.symbols.map(symbol => Explained {
    sign: symbol.cells,
    meaning: "{symbol_meaning(symbol, "")} of page number {number.value}",
  })

  tabulate(number.cells(), List.filled(number.margin, blank) + symbols)
}

fn meaning(draft: Draft, line: Line, placed: Placed) -> Text {
  letter = draft.letters[placed.letter]
  match placed.sign {
    :blank if placed.letter != line.start => "space"
    :blank => if line.block == :text { "paragraph indent" } else { "centers the heading" }
    :symbol(symbol) => symbol_meaning(symbol, styles_of(letter))
    :indicator(indicator) => indicator_meaning(draft, indicator, placed.letter)
    :continuation => "the word goes on in the next line"
  }
}

fn symbol_meaning(symbol: Symbol, styles: Str) -> Text {
  match symbol.meaning {
    :helper(helper) => helper.label
    :printed(kind, print) => "{visible(print)} {kind.label}{styles}"
  }
}

// A vowel sign is shown on a dotted circle, or it would attach to whatever came before it.
fn visible(print: [Char]) -> Text {
  is_combining =
    print.first() is some(first) and unicode.category(first) is :nonspacing_mark | :spacing_mark
  text = letter_table.text_of(print)
  if is_combining { "◌{text}" } else { text }
}

fn styles_of(letter: Letter) -> Str {
  match (letter.emphasis.bold, letter.emphasis.italic) {
    (false, false) => ""
    (true, false) => " (bold)"
    (false, true) => " (italic)"
    (true, true) => " (bold italic)"
  }
}

// Says what the indicator does and, for one that opens, why its form was chosen.
fn indicator_meaning(draft: Draft, indicator: Indicator, letter: Size) -> Text {
  style = indicator.style.name
  span = draft.span_at(indicator.style, letter)
  first = draft.letters[span.start].position.text()
  last = draft.letters[span.end - 1].position.text()
  threshold = draft.rules.policy(indicator.style).threshold
  reason = "{span.words.with_noun("word", "words")} in {first}-{last}, threshold {threshold}"

  match indicator.form {
    :letter => "{style} for one letter: {reason}"
    :word => "{style} word begins: {reason}"
    :passage if letter == span.start => "{style} passage begins: {reason}"
    :passage => "{style} passage goes on in this paragraph: {reason}"
    :last_word => "{style} passage has this as its last word"
    :word_end => "{style} ends before the word does"
    :passage_end => "{style} passage ends"
  }
}
