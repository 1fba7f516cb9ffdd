// Finds cells that a reader would take for a sign that isn't there.
//
// The house chooses both its letters and its indicators, and nothing keeps them apart: भँ is dots
// 45-3, which is also how English braille ends bold. A reader goes from left to right, and takes
// the longest indicator that the cells spell. That has to find just the indicators that were
// written, both line by line and once the reader has rejoined each divided word.
import ./book { Problem }
import ./cells { Cell }
import ./indicator_rules { Indicator, Rules }
import ./layout { Line }
import ./signs { Draft, Placed, Sign, cells_for, cells_for_all }

// Whether an indicator of more than `size` cells is spelled from the cell `at` on.
pub spec fn spells_indicator(rules: Rules, written: [Cell], at: Int, size: Int) -> Bool {
  any _, sign in rules.signs {
    sign.size > size and 0 <= at <= written.size - sign.size and written[at..at + sign.size] == sign
  }
}

// An indicator doesn't begin a longer one, and no indicator begins inside any other sign.
pub spec fn is_clear_at(rules: Rules, written: [Cell], sign: Sign, start: Int) -> Bool {
  size = cells_for(rules, sign).size
  if sign is :indicator(_) { return not spells_indicator(rules, written, start, size) }
  every at in start..start + size { not spells_indicator(rules, written, at, 0) }
}

// The same, for the first `count` signs of a line.
pub spec fn is_clear(rules: Rules, signs: [Sign], count: Int) -> Bool {
  count <= signs.size and every index in 0..count {
    is_clear_at(
      rules,
      cells_for_all(rules, signs),
      signs[index],
      cells_for_all(rules, signs[..index]).size,
    )
  }
}

pub spec fn is_clear_line(draft: Draft, line: Line) -> Bool {
  is_clear(draft.rules, draft.line_signs(line), draft.line_signs(line).size)
}

spec fn divides_word(lines: [Line], index: Int) -> Bool {
  lines.get(index) is some(line) and line.divides_word
}

// Divided words link the lines from `first` to `last` with one another, and with no others.
spec fn are_linked(lines: [Line], first: Int, last: Int) -> Bool {
  not divides_word(lines, first - 1)
    and (every index in first..last { divides_word(lines, index) })
    and not divides_word(lines, last)
}

// Lines that are linked are also clear when they're read as one.
pub spec fn is_clear_rejoined(draft: Draft, lines: [Line]) -> Bool {
  every last in 0..lines.size {
    every first in 0..last {
      if are_linked(lines, first, last) {
        is_clear_line(draft, Line { ..lines[first], end: lines[last].end, divides_word: false })
      }
    }
  }
}

pub fn problems_in(draft: Draft, lines: [Line]) -> List<Problem> {
  // No lookalike is missed.
  claim if result.is_empty() {
    every line in lines { is_clear_line(draft, line) }
  }

  claim if result.is_empty() { is_clear_rejoined(draft, lines) }

  rejoined = problems_when_rejoined(draft, lines)
  on_lines = problems_line_by_line(draft, lines)

  // Each check finds lookalikes that the other can't. But both find one that's in a divided word
  // and all on one line, and it should be reported once.
  known = Set.of(rejoined)
  rejoined + on_lines.filter(problem => not known.has(problem))
}

fn problems_line_by_line(draft: Draft, lines: [Line]) -> List<Problem> {
  claim if result.is_empty() {
    every line in lines { is_clear_line(draft, line) }
  }

  var problems = List<Problem>()
  for line in lines { problems.append(problems_on(draft, line)) }
  problems
}

// Lines that divided words link are checked as one long line, which has no continuation sign.
fn problems_when_rejoined(draft: Draft, lines: [Line]) -> List<Problem> {
  claim if result.is_empty() { is_clear_rejoined(draft, lines) }

  var problems = List<Problem>(), first = 0
  for last, line in lines {
    // `first` is the earliest line that's linked to this one.
    invariant 0 <= first <= last and not divides_word(lines, first - 1)
    invariant every index in first..last { divides_word(lines, index) }

    if line.divides_word { continue }
    if first < last {
      problems.append(problems_on(draft, Line {
        ..lines[first],
        end: line.end,
        divides_word: false,
      }))
    }

    first = last + 1
  }

  problems
}

fn problems_on(draft: Draft, line: Line) -> List<Problem> {
  claim if result.is_empty() { is_clear_line(draft, line) }

  signs = draft.signs_on(line)
  written = draft.cells_in(signs)
  var problems = List<Problem>(), start = 0
  for index, placed in signs {
    invariant start == cells_for_all(draft.rules, draft.line_signs(line)[..index]).size
    invariant if problems.is_empty() { is_clear(draft.rules, draft.line_signs(line), index) }

    size = draft.cells_of(placed.sign).size
    if misreading(draft.rules, written, start, placed, size) is some((indicator, sign)) {
      problems.push(Problem {
        position: draft.letters[placed.letter].position,
        message: "the cells {cells.as_dots(sign)} here would be read as the {indicator.name()} sign",
      })
    }

    start += size
  }

  problems
}

// `placed` has the `size` cells of the line that begin at `start`.
fn misreading(
  rules: Rules,
  written: [Cell],
  start: Size,
  placed: Placed,
  size: Size,
) -> (Indicator, [Cell])? {
  proved require size == cells_for(rules, placed.sign).size
  claim (result is none) == is_clear_at(rules, written, placed.sign, start)

  if placed.sign is :indicator(_) {
    return indicator_at(rules, written, start, longer_than: size)
  }

  for at in start..start + size {
    if indicator_at(rules, written, at) is some(found) { return found }
  }

  none
}

fn indicator_at(
  rules: Rules,
  written: [Cell],
  at: Size,
  longer_than: Size = 0,
) -> (Indicator, [Cell])? {
  claim (result is not none) == spells_indicator(rules, written, at, longer_than)

  rest = written[at..]
  for indicator, sign in rules.signs {
    if sign.size > longer_than and rest.first_items(sign.size) == sign { return (indicator, sign) }
  }

  none
}
