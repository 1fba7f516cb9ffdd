// Books for the generated tests: what's typed, and the braille letters that it stands for.
import ./house { ByStyle, Dots, Glyph, Habits, House, Style }

pub type Gap = joined | space | line_end | paragraph

// What's typed before a letter. Most often that's nothing, so that words have several letters.
pub table Before | text: Str    | gap: Gap {
  nothing        | ""           | :joined
  also_nothing   | ""           | :joined
  joiner         | "\u{200d}"   | :joined
  space          | " "          | :space
  line_break     | "\n\u{200d}" | :space
  blank_line     | "\n\n"       | :paragraph
}

// The kinds of paragraph, and what's typed at the start of each.
pub table Block | signs: Str {
  text          | ""
  chapter       | "# "
  section       | "## "
}

// What's typed before a line break. All but the first mark a line end.
pub table Ending | text: Str {
  unmarked       | "  "
  mark           | "\\"
  spaced_mark    | " \\ \t"
  several_marks  | "\\\n\\\n\u{200d}\\"
}

// Whether a span covers a letter. Most do, so that long spans are common. `again` closes a span and
// opens a neighbor.
pub type Cover = plain | kept | also_kept | again

// Only a consonant is given its halant.
pub data Typed { before: Before, glyph: Glyph, has_halant: Bool, covers: ByStyle<Cover> }

// An entry of the table, or a helper sign, with what the proof copy should say of it. The inherent
// vowel isn't in print, so it `has_emphasis` of neither kind.
pub data Part { dots: Dots, meaning: Text, has_emphasis: Bool = true }

pub data Letter {
  parts: List<Part>,
  glyph: Glyph,
  gap: Gap,
  block: Block,
  styles: ByStyle<Bool>,
  place: Text,
}

pub data Book { text: Text, letters: List<Letter> }

// A vowel sign right after a vowel gets a book refused, as vowels.tests shows, so it's retyped.
fn without_split_vowels(drawn: [Typed]) -> List<Typed> {
  var keys = List<Typed>()
  for typed in drawn {
    follows_vowel = typed.before.gap == :joined and keys.last()?.glyph is some(:a | :ri | :aa_sign)
    is_split = follows_vowel and typed.glyph == :aa_sign
    keys.push(if is_split { Typed { ..typed, glyph: :anusvara } } else { typed })
  }

  keys
}

// `blocks` has the kinds of the first paragraphs, and any others are text. The line breaks take
// turns with the `endings`.
pub fn book_of(drawn: [Typed], house: House, blocks: [Block] = [], endings: [Ending] = []) -> Book {
  keys = without_split_vowels(drawn)
  var text = "", letters = List<Letter>(), paragraphs = 0, breaks = 0
  for at, typed in keys {
    var gap: Gap = if at == 0 { :paragraph } else { typed.before.gap }
    if gap == :paragraph { paragraphs += 1 }
    block = blocks.get(paragraphs - 1) else :text
    ends_line = typed.before.text.starts_with("\n") and (block == :text or gap == :paragraph)
    if ends_line and not endings.is_empty() {
      ending = endings[breaks % endings.size]
      text.add(ending.text)
      if ending != :unmarked and gap == :space { gap = :line_end }
      breaks += 1
    }

    if block != :text {
      text.add(
        if gap == :paragraph { "\n{block.signs}" } else { typed.before.text.replace("\n", " ") }
      )
    } else if letters.last() is some(last) and last.block != :text {
      text.add("\n")  // A heading needs no blank line after it.
    } else {
      text.add(typed.before.text)
    }

    for style in Style.all {
      cover = typed.covers.of(style)
      was_plain = at == 0 or keys[at - 1].covers.of(style) == :plain
      if cover == :again or (cover != :plain and was_plain) { text.add(style.marker) }
    }

    lines = text.split('\n').list()
    letters.push(Letter {
      parts: parts_of(keys, at, house),
      glyph: typed.glyph,
      gap,
      block,
      styles: typed.styles(),
      place: "{lines.size}:{lines[lines.size - 1].char_count() + 1}",
    })

    text.add(typed.glyph.print.replace("*", "\\*"))
    if typed.is_half() { text.add("\u{094d}") }
    for style in Style.all {
      cover = typed.covers.of(style)
      closes = at + 1 == keys.size or keys[at + 1].covers.of(style) is :plain | :again
      if cover != :plain and closes { text.add(style.marker) }
    }
  }

  Book { text, letters }
}

// All that's drawn for a book and its houses.
pub data Drawn {
  keys: List<Typed>,
  blocks: List<Block>,
  endings: List<Ending>,
  habits: ByStyle<Habits>,
  seed: u32,
}

// What a drawn book may have besides prose. A heading's line has six cells less, so `extra_width`
// gives its letters the same room. Give each mix a test of its own, and don't loop over them: a
// test only gets so much work, so each mix would be tried on fewer books.
pub table Features   | has_headings: Bool | has_marks: Bool | extra_width: Int {
  prose              | false              | false           | 0
  headings           | true               | false           | 6
  marks              | false              | true            | 0
  headings_and_marks | true               | true            | 6
}

pub fn Drawn.book(self, features: Features, house: House) -> Book {
  blocks: [Block] = if features.has_headings { @blocks } else { [] }
  endings: [Ending] = if features.has_marks { @endings } else { [] }
  book_of(@keys, house, blocks, endings)
}

pub fn Letter.dots(self) -> Dots { @parts.flat_map(part => part.dots) }

fn Typed.styles(self) -> ByStyle<Bool> {
  ByStyle { bold: @covers.bold != :plain, italic: @covers.italic != :plain }
}

fn Typed.is_half(self) -> Bool { @has_halant and @glyph.kind == "consonant" }

fn parts_of(keys: [Typed], at: Size, house: House) -> List<Part> {
  typed = keys[at]
  kind = typed.glyph.kind
  styles = match (typed.styles().bold, typed.styles().italic) {
    (true, true) => " (bold italic)"
    (true, false) => " (bold)"
    (false, true) => " (italic)"
    (false, false) => ""
  }

  circle = if kind == "letter" { "◌" } else { "" }
  meaning = "{circle}{typed.glyph.print} {kind}{styles}"
  var parts: List<Part> = [Part { dots: house.glyphs[Int(typed.glyph)], meaning }]
  if typed.is_half() {
    halant = "◌\u{094d} halant, written before its consonant{styles}"
    parts.insert(0, Part { dots: house.halant, meaning: halant })
  }

  follows_digit = at > 0 and typed.before.gap == :joined and keys[at - 1].glyph.kind == "digit"
  if kind == "digit" {
    if not follows_digit or keys[at - 1].styles() != typed.styles() {
      parts.insert(0, Part { dots: house.number, meaning: "number sign" })
    }
  } else if follows_digit and house.looks_like_digit(parts[0].dots) {
    number_ends = "the number ends, so the next cell isn't a digit"
    parts.insert(0, Part { dots: house.after_number, meaning: number_ends })
  }

  meets_vowel =
    keys.get(at + 1) is some(next) and next.before.gap == :joined and next.glyph.kind == "vowel"
  if kind == "consonant" and not typed.is_half() and meets_vowel {
    inherent = "inherent vowel, between a consonant and a full vowel"
    parts.push(Part { dots: house.inherent_vowel, meaning: inherent, has_emphasis: false })
  }

  parts.filter(part => not part.dots.is_empty())
}

// The letters of a merged span, from `first` to `last`.
pub data Span { first: Size, last: Size, words: Size }

// The span that an emphasized letter is in. Its words are counted by writing it out.
pub fn Book.span_at(self, at: Size, style: Style) -> Span {
  var first = at, last = at, text = ""
  while first > 0 and @letters[first - 1].styles.of(style) { first -= 1 }
  while last + 1 < @letters.size and @letters[last + 1].styles.of(style) { last += 1 }
  for letter in @letters[first..last + 1] {
    if letter.gap != :joined { text.add(" ") }
    text.add(if letter.glyph.kind == "punctuation" { "." } else { "w" })
  }

  Span { first, last, words: text.words().filter(word => word.contains("w")).size }
}
