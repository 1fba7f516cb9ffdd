// Printing houses for the generated tests.
import random

// Each cell is its dot numbers, so ⠲ is 256, and the blank cell is 0.
pub type Dots = List<Int>

// The cells are the sample table's, where several begin others or are those of a helper sign.
pub table Glyph | print: Str | kind: Str     | dots: Str {
  ka            | "क"        | "consonant"   | "13"
  ja            | "ज"        | "consonant"   | "245"
  na            | "ण"        | "consonant"   | "3456"
  ksha          | "क्ष"       | "consonant"   | "12345"
  a             | "अ"        | "vowel"       | "1"
  ri            | "ऋ"        | "vowel"       | "5-1235"
  aa_sign       | "\u{093e}" | "letter"      | "345"
  anusvara      | "\u{0902}" | "letter"      | "56"
  zero          | "०"        | "digit"       | "245"
  one           | "१"        | "digit"       | "1"
  danda         | "।"        | "punctuation" | "256"
  double_danda  | "॥"        | "punctuation" | "256-256"
  star          | "*"        | "punctuation" | "35-35"
}

// The tests have their own styles, so that they share nothing with the program. Bold opens first.
pub table Style | marker: Str {
  bold          | "**"
  italic        | "_"
}

pub data ByStyle<T> { bold: T, italic: T }

pub fn both<T: Copy>(value: T) -> ByStyle<T> { ByStyle { bold: value, italic: value } }

pub fn ByStyle.of(self, style: Style) -> edit T {
  match style {
    :bold => @bold
    :italic => @italic
  }
}

pub type SmallThreshold = Int where 1 <= it <= 5
pub data Habits { threshold: SmallThreshold, has_last_word_sign: Bool, repeats: Bool }

// `closing` is the last-word sign or the passage-end sign, as the habits have it.
pub data Signs { letter: Dots, word: Dots, passage: Dots, word_end: Dots, closing: Dots }

// A helper sign that the house doesn't use is empty.
pub data House {
  glyphs: List<Dots>,
  halant: Dots,
  number: Dots,
  after_number: Dots,
  inherent_vowel: Dots,
  continuation: Dots,
  habits: ByStyle<Habits>,
  signs: ByStyle<Signs>,
}

// No letter here has a cell of an indicator.
pub fn nepali(habits: ByStyle<Habits>) -> House {
  House {
    glyphs: Glyph.all.map(glyph => glyph.dots.split('-').filter_map(cell => cell.to_int())),
    halant: [4],
    number: [3456],
    after_number: [56],
    inherent_vowel: [1],
    continuation: [6],
    habits,
    signs: ByStyle {
      bold: signs_from([16, 45, 46, 456], habits.bold),
      italic: signs_from([2, 23, 25, 26], habits.italic),
    },
  }
}

fn signs_from(cells: [Int; 4], habits: Habits) -> Signs {
  Signs {
    letter: [cells[0]],
    word: [cells[1]],
    passage: [cells[2]],
    word_end: [cells[3]],
    closing: [if habits.has_last_word_sign { cells[1] } else { cells[3] }],
  }
}

// Up to `most` cells out of `cells`.
fn draw(edit rng: random.Rng, cells: [Int], most: Int) -> Dots {
  List.filled_by(1 + rng.below(most), _ => cells[rng.below(cells.size)])
}

// The letters are drawn from so few cells that they often begin one another.
pub fn with_crowded_letters(habits: ByStyle<Habits>, seed: u32) -> House {
  var rng = random.new(seed), house = nepali(habits)
  cells = [1, 12, 14]
  for edit glyph in house.glyphs { glyph = draw(edit rng, cells, 2) }
  house.halant = draw(edit rng, cells, 2)
  house.number = if rng.below(4) == 0 { [] } else { draw(edit rng, cells, 2) }
  house.after_number = if rng.below(4) == 0 { [] } else { draw(edit rng, cells, 2) }
  house.inherent_vowel = if rng.below(4) == 0 { [] } else { draw(edit rng, cells, 2) }
  house
}

// The continuation sign is drawn from the letters' cells, so that many words end with it.
pub fn with_crowded_continuation(habits: ByStyle<Habits>, seed: u32) -> House {
  var house = with_crowded_letters(habits, seed), rng = random.new(~seed)
  house.continuation = draw(edit rng, [1, 12, 14], 3)
  house
}

// The indicators and the continuation sign may have letters' cells too, and begin one another.
pub fn with_crowded_signs(habits: ByStyle<Habits>, seed: u32) -> House {
  var house = with_crowded_letters(habits, seed), rng = random.new(~seed), drawn = List<Dots>()
  while drawn.size < 10 {
    // Most begin with a cell of their own, or hardly any book would be accepted.
    var dots = draw(edit rng, if rng.below(10) == 0 { [1, 12, 14] } else { [45, 46, 456] }, 1)
    if rng.below(8) > 0 { dots.append(draw(edit rng, [1, 12, 14, 45, 6, 2, 23], 2)) }
    drawn.push_unique(dots)
  }

  for index, style in Style.all {
    [letter, word, passage, word_end, own] =
      drawn[index * 5..index * 5 + 5] else panic("each style has five signs")
    shared = if habits.of(style).has_last_word_sign { word } else { word_end }
    closing = if rng.below(2) == 0 { own } else { shared }
    house.signs.of(style) = Signs { letter, word, passage, word_end, closing }
  }

  house.continuation = draw(edit rng, [1, 12, 14, 6], 3)
  house
}

pub fn dots_text(dots: [Int]) -> Text { dots.map(cell => "{cell}").join("-") }

pub fn cell_of(char: Char) -> Int {
  var cell = 0
  for dot in 1..=6 {
    if (((Int(char) - 0x2800) >> (dot - 1)) & 1) == 1 { cell = cell * 10 + dot }
  }

  cell
}

pub fn digit_print(digit: Int) -> Char { "०१२३४५६७८९".char_list()[digit] }

// Only page numbers have the digits from २ up. They have the cells of ० and १ in turn, so they're
// no new spelling for a reader to know.
pub fn House.digit_dots(self, digit: Int) -> Dots {
  @glyphs[Int(if digit % 2 == 0 { Glyph.zero } else { Glyph.one })]
}

pub fn House.letters_file(self) -> Text {
  var text = "halant U+094D {dots_text(@halant)}\nignore U+200D\n"
  for glyph in Glyph.all {
    text.add("{glyph.kind} {glyph.print} {dots_text(@glyphs[Int(glyph)])}\n")
  }

  for digit in 2..=9 {
    text.add("digit {digit_print(digit)} {dots_text(@digit_dots(digit))}\n")
  }

  helpers = [
    ("number", @number),
    ("after-number", @after_number),
    ("inherent-vowel", @inherent_vowel),
  ]
  for (name, dots) in helpers {
    if not dots.is_empty() { text.add("sign {name} {dots_text(dots)}\n") }
  }

  text
}

pub fn House.rules_file(self) -> Text {
  var text = "continuation {dots_text(@continuation)}\n"
  for style in Style.all {
    name = style.name
    habits = @habits.of(style)
    signs = @signs.of(style)
    closing = if habits.has_last_word_sign { "last-word" } else { "passage-end" }
    text.add("""
      {name} threshold {habits.threshold}
      {name} paragraphs {if habits.repeats { "repeat" } else { "continue" }}
      {name} letter {dots_text(signs.letter)}
      {name} word {dots_text(signs.word)}
      {name} passage {dots_text(signs.passage)}
      {name} word-end {dots_text(signs.word_end)}
      {name} {closing} {dots_text(signs.closing)}

      """)
  }

  text
}

pub fn House.looks_like_digit(self, dots: [Int]) -> Bool {
  Glyph.all.any(glyph => glyph.kind == "digit" and @glyphs[Int(glyph)][0] == dots[0])
}

// How many of these cells a letter sign would cover: those of the longest letter that they spell.
pub fn House.reach(self, cells: [Int]) -> Int {
  var spellings = List<Dots>()
  for glyph in Glyph.all {
    dots = @glyphs[Int(glyph)]
    var forms: List<Dots> = [copy dots]
    if glyph.kind == "consonant" { forms.push(copy @halant + copy dots) }
    for form in forms {
      spellings.push(copy form)
      if glyph.kind == "digit" {
        spellings.push(copy @number + copy form)
      } else if @looks_like_digit(form) {
        spellings.push(copy @after_number + copy form)
      }
    }
  }

  spellings.filter(one => cells.first_items(one.size) == one).map(one => one.size).max() else 0
}
