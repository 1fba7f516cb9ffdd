// The proof copy, which lets someone who doesn't read braille check it sign by sign.
import unicode
import ./cells
import ./indicator_rules { Indicator }
import ./layout { Line }
import ./letter_table { Symbol }
import ./spelling { Letter }
import ./transcript { Placed, Transcript }

// Passes on each line's part in turn, since the whole is far larger than the book.
pub fn explain<E>(transcript: Transcript, add: fn(Str) fails E) {
  for index, row in transcript.rows {
    explanation = match row {
      :empty => "\nempty line before a heading\n\n"
      :text(line) => explain_line(transcript, line)
    }

    add("Line {index + 1}: {explanation}")
  }
}

// A line of braille, and then a row for each of its signs. The meaning comes last, since
// Devanagari has no fixed width and would push later columns out of line.
fn explain_line(transcript: Transcript, line: Line) -> Text {
  var rows: List<List<Text>> = [["cell", "sign", "dots", "book", "meaning"]], cell = 1
  for placed in transcript.signs_on(line) {
    sign = transcript.cells_of(placed.sign)
    position = transcript.letters[placed.letter].position
    rows.push([
      "{cell}",
      cells.as_braille(sign),
      cells.as_dots(sign),
      if placed.sign is :blank { "" } else { position.text() },
      meaning(transcript, line, placed),
    ])
    cell += sign.size
  }

  braille = cells.as_braille(transcript.cells_on(line))
  "{braille}\n{unicode.format_table(rows, [:right])}\n"
}

fn meaning(transcript: Transcript, line: Line, placed: Placed) -> Text {
  letter = transcript.letters[placed.letter]
  match placed.sign {
    :blank if placed.letter != line.start => "space"
    :blank => if line.block == :text { "paragraph indent" } else { "centers the heading" }
    :symbol(symbol) => symbol_meaning(symbol, letter)
    :indicator(indicator) => indicator_meaning(transcript, indicator, placed.letter)
    :continuation => "the word goes on in the next line"
  }
}

fn symbol_meaning(symbol: Symbol, letter: Letter) -> Text {
  match symbol.meaning {
    :helper(helper) => helper.label
    :printed(kind, print) => "{visible(print)} {kind.label}{styles_of(letter)}"
  }
}

// A vowel sign is shown on a dotted circle, or it would attach to whatever came before it.
fn visible(print: [Char]) -> Text {
  is_mark =
    print.first() is some(first) and unicode.category(first) is :nonspacing_mark | :spacing_mark
  text = letter_table.text_of(print)
  if is_mark { "◌{text}" } else { text }
}

fn styles_of(letter: Letter) -> Str {
  match (letter.emphasis.bold, letter.emphasis.italic) {
    (false, false) => ""
    (true, false) => " (bold)"
    (false, true) => " (italic)"
    (true, true) => " (bold italic)"
  }
}

// Says what the indicator does and, for one that opens, why its form was chosen.
fn indicator_meaning(transcript: Transcript, indicator: Indicator, letter: Size) -> Text {
  style = indicator.style.name
  span = transcript.span_at(indicator.style, letter)
  first = transcript.letters[span.start].position.text()
  last = transcript.letters[span.end - 1].position.text()
  threshold = transcript.rules.policy(indicator.style).threshold
  reason = "{span.words.with_noun("word", "words")} in {first}-{last}, threshold {threshold}"

  match indicator.form {
    :letter => "{style} for one letter: {reason}"
    :word => "{style} word begins: {reason}"
    :passage if letter == span.start => "{style} passage begins: {reason}"
    :passage => "{style} passage goes on in this paragraph: {reason}"
    :last_word => "{style} passage has this as its last word"
    :word_end => "{style} ends before the word does"
    :passage_end => "{style} passage ends"
  }
}
