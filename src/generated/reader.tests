// Reads braille from its cells alone, as a person would who knows the house's table and rules.
// It shares no code with the program.
import ./books { Gap }
import ./house { ByStyle, Dots, House, Style, both, cell_of }

pub type State = plain | letter | word | passage

// An indicator puts one style into a state.
pub type Role = blank | letter | continuation | indicator(Style, State)

// What the reader makes of one cell. Only a letter's cells have a gap or any emphasis.
pub data Seen { cell: Int, role: Role, gap: Gap = :joined, styles: ByStyle<Bool> = both(false) }

pub fn lines_of(braille: Str) -> List<Dots> {
  braille.lines().map(line => line.char_list().map(cell_of))
}

fn indicators_of(house: House) -> List<(Dots, Role)> {
  var found = List<(Dots, Role)>()
  for style in Style.all {
    signs = house.signs.of(style)
    closing: State = if house.habits.of(style).has_last_word_sign { :word } else { :plain }
    found.push((copy signs.letter, :indicator(style, :letter)))
    found.push((copy signs.word, :indicator(style, :word)))
    found.push((copy signs.passage, :indicator(style, :passage)))
    found.push((copy signs.word_end, :indicator(style, :plain)))
    found.push((copy signs.closing, :indicator(style, closing)))
  }

  found
}

// An indicator, the continuation sign, or one cell of anything else.
pub data Sign { role: Role, size: Size }

// Goes from left to right, and takes the longest indicator that the cells spell.
pub fn signs_on(line: [Int], house: House, may_continue: Bool) -> List<Sign> {
  indicators = indicators_of(house)
  var signs = List<Sign>(), at = 0
  while at < line.size {
    rest = line[at..]
    spelled = indicators.filter(((dots, _)) => rest.first_items(dots.size) == dots)
    sign = if spelled.max_by(((dots, _)) => dots.size) is some((dots, role)) {
      Sign { role, size: dots.size }
    } else if may_continue and rest == house.continuation {
      Sign { role: :continuation, size: rest.size }
    } else {
      Sign { role: if rest[0] == 0 { :blank } else { :letter }, size: 1 }
    }

    signs.push(sign)
    at += sign.size
  }

  signs
}

// Two blank cells begin a paragraph, and more of them center a heading's line.
pub fn margin_of(line: [Int]) -> Size { line.find_where(cell => cell != 0) else line.size }

// The lines of these pages without their numbers, and with an empty line before a heading that
// begins any page but the first.
pub fn text_of(pages: [List<Dots>]) -> List<Dots> {
  var lines = List<Dots>()
  for at, page in pages {
    if at > 0 and margin_of(page[1]) > 2 { lines.push([]) }
    lines.extend(page[1..])
  }

  lines
}

fn begins_paragraph(line: [Int]) -> Bool { line.is_empty() or margin_of(line) == 2 }

pub fn read(lines: [Dots], house: House) -> List<List<Seen>> {
  var seen_lines = List<List<Seen>>(), states = both(State.plain), gap = Gap.paragraph
  var covered = 0  // How many more cells a letter sign covers.
  for index, line in lines {
    if begins_paragraph(line) {
      gap = :paragraph
      cross(edit states, gap, house)
    }

    may_continue = lines.get(index + 1) is some(next) and not begins_paragraph(next)
    roles = signs_on(line, house, may_continue).flat_map(sign => List.filled(sign.size, sign.role))
    var seen = List<Seen>()
    for at, role in roles {
      if role is :indicator(style, state) { states.of(style) = state }
      if role == :blank and at > margin_of(line) {
        gap = :space
        cross(edit states, gap, house)
      }

      if role != :letter {
        seen.push(Seen { cell: line[at], role })
        continue
      }

      styles = ByStyle { bold: states.bold != :plain, italic: states.italic != :plain }
      seen.push(Seen { cell: line[at], role, gap, styles })
      gap = :joined
      if Style.all.any(style => states.of(style) == :letter) {
        run = roles[at..].find_where(later => later != :letter) else roles.size - at
        covered = (if covered == 0 { house.reach(line[at..at + run]) } else { covered }) - 1
        for style in Style.all {
          if states.of(style) == :letter and covered == 0 { states.of(style) = :plain }
        }
      }
    }

    if not line.is_empty() and roles.last() != :continuation {
      gap = :space
      cross(edit states, gap, house)
    }

    seen_lines.push(seen)
  }

  expect states == both(State.plain)
  seen_lines
}

fn cross(edit states: ByStyle<State>, gap: Gap, house: House) {
  for style in Style.all {
    is_repeated = gap == :paragraph and house.habits.of(style).repeats
    if states.of(style) == :word or is_repeated { states.of(style) = :plain }
  }
}
