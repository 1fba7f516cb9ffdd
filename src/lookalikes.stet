// Finds cells that a reader would take for a sign that isn't there.
//
// The house chooses both its letters and its indicators, and nothing keeps them apart: भँ is dots
// 45-3, which is also how English braille ends bold. A reader goes from left to right, and takes
// the longest indicator that the cells spell. That has to find just the indicators that were
// written.
import ./book { Problem }
import ./cells { Cell }
import ./indicator_rules { Indicator, Rules }
import ./layout { Line }
import ./transcript { Placed, Transcript }

pub fn problems_on(transcript: Transcript, line: Line) -> List<Problem> {
  signs = transcript.signs_on(line)
  row = transcript.cells_on(line)
  var problems = List<Problem>(), start = 0
  for placed in signs {
    size = transcript.cells_of(placed.sign).size
    if misreading(transcript.rules, row[start..], placed, size) is some((indicator, sign)) {
      problems.push(Problem {
        position: transcript.letters[placed.letter].position,
        message: "the cells {cells.as_dots(sign)} here would be read as the {indicator.name()} sign",
      })
    }

    start += size
  }

  if seems_to_continue(transcript, line, row) and last_emphasized(transcript, signs) is some(at) {
    message =
      "this emphasized word ends a line with cells that would be read as the continuation sign"
    problems.push(Problem { position: transcript.letters[at].position, message })
  }

  problems
}

// `rest` is the line's cells from `placed` on, and `size` of them are its own.
fn misreading(rules: Rules, rest: [Cell], placed: Placed, size: Size) -> (Indicator, [Cell])? {
  if placed.sign is :indicator(_) { return indicator_at(rules, rest, longer_than: size) }
  for at in 0..size {
    if indicator_at(rules, rest[at..]) is some(found) { return found }
  }

  none
}

fn indicator_at(rules: Rules, rest: [Cell], longer_than: Size = 0) -> (Indicator, [Cell])? {
  for indicator, sign in rules.signs {
    if sign.size > longer_than and rest.first_items(sign.size) == sign { return (indicator, sign) }
  }

  none
}

fn seems_to_continue(transcript: Transcript, line: Line, row: [Cell]) -> Bool {
  sign = transcript.rules.continuation
  transcript.letters.get(line.end) is some(next)
    and next.gap == :space
    and row.last_items(sign.size) == sign
}

// The last emphasized letter that has any of the cells which seem to be the continuation sign. A
// reader would give its emphasis to the next line.
fn last_emphasized(transcript: Transcript, signs: [Placed]) -> Size? {
  var passed = 0
  for placed in reverse signs {
    if passed >= transcript.rules.continuation.size { break }
    emphasis = transcript.letters[placed.letter].emphasis
    if emphasis.bold or emphasis.italic { return placed.letter }
    passed += transcript.cells_of(placed.sign).size
  }

  none
}
