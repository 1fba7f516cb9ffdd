import ./cells
import ./helpers { listed, nepali, shown_gap }

fn spelled(text: Str) -> Spelling {
  spell(letter_table.parse(nepali), markup.parse(text).printed)
}

// Shows each letter's cells after its gap, which is . inside a word.
fn braille(text: Str) -> Text {
  spelling = spelled(text)
  expect spelling.problems.is_empty()
  var shown = ""
  for letter in spelling.letters {
    shown.add(shown_gap(letter.gap, joined: "."))
    for symbol in letter.symbols { shown.add(cells.as_braille(symbol.cells)) }
  }

  shown
}

test braille {
  "नेपाल ।"                                => "¶⠝.⠑.⠏.⠜.⠇ ⠲"
  "नमस्ते"                                  => "¶⠝.⠍.⠈⠎.⠞.⠑"
  "लक्ष्मी"                                 => "¶⠇.⠈⠟.⠍.⠔"
  "*क्*ष"                                  => "¶⠈⠅.⠯"
  "भएको भ ए"                              => "¶⠘⠁.⠑.⠅.⠕ ⠘ ⠑"
  "क्ए"                                    => "¶⠈⠅.⠑"
  "२०८३ ५जना ५मा"                         => "¶⠼⠃.⠚.⠓.⠉ ⠼⠑.⠰⠚.⠝.⠜ ⠼⠑.⠍.⠜"
  "१*२३*४ क५"                             => "¶⠼⠁.⠼⠃.⠉.⠼⠙ ⠅.⠼⠑"
  "गर्\u{200d}यो"                          => "¶⠛.⠈⠗.⠽.⠕"
  "\u{200d} क \u{200d}ख\n\n\u{200c}\n\nग" => "¶⠅ ⠨¶⠛"
}

test "an ignored character passes a marked line end on, and is no letter between two" {
  expect braille("\u{200d}\\\nक\\\n\u{200d}\\\n\u{200d} ख\\\n\u{200d}\n\nग") == "¶⠅↵⠨¶⠛"
}

fn problems_in(text: Str) -> Text { listed(spelled(text).problems) }

test problems_in {
  "क@ख\n*@*"           => "1:2 unknown character @ (U+0040)|2:2 unknown character @ (U+0040)"
  "क\u{c}😀"           => "1:2 unknown character U+000C|1:3 unknown character 😀 (U+1F600)"
  "*क*\u{094d}"        => "1:4 emphasis changes between a consonant and its halant"
  "क \u{094d}"         => "1:3 this halant doesn't follow a consonant"
  "क््"                  => "1:3 this halant doesn't follow a consonant"
  "क \u{094d}\u{094d}" => "1:3 this halant doesn't follow a consonant|1:4 this halant doesn't follow a consonant"
  "\u{094d}"           => "1:1 this halant doesn't follow a consonant"
}

test "a halant isn't blamed for its unknown consonant" {
  expect problems_in(each("क ळ्", "काळ्", "क*ळ्*")) == "1:3 unknown character ळ (U+0933)"
}

test "a character that's only known inside a longer entry is unknown elsewhere" {
  table = letter_table.parse("letter a 1\nletter ab 2")
  expect spell(table, markup.parse("ab").printed).problems.is_empty()
  expect spell(table, markup.parse(each("b", "a b", "a*b*", "abb")).printed).problems.size == 1
}

table Key    | text: Str {
  known      | "क"
  missing    | "ळ"
  halant     | "\u{094d}"
  vowel_sign | "\u{093e}"
  joiner     | "\u{200d}"
  space      | " "
  marker     | "_"
}

test "a gap in the table adds no problem but the unknown characters" (keys: List<Key>) {
  printed = markup.parse(keys.map(key => key.text).join("")).printed
  real = spell(letter_table.parse("{nepali}consonant ळ 456"), printed).problems
  reported = spell(letter_table.parse(nepali), printed).problems
  unknown = printed.filter(one => one.char == 'ळ').map(one => one.position)
  expect reported.filter(problem => not real.has(problem)).map(problem => problem.position)
    == unknown
}

const needs_retyping = "this vowel sign follows a vowel, so it needs retyping or an entry for both"

test "a vowel sign right after a vowel is reported" {
  expect problems_in("जल\nकिे घर") == "2:3 {needs_retyping}"
  expect problems_in("आे @") == "1:2 {needs_retyping}|1:4 unknown character @ (U+0040)"
  expect problems_in("काेे") == "1:4 {needs_retyping}"
  expect problems_in(each("कमाए माँ", "का \u{0947}", "अ\n\u{200d}\u{093e}")) == ""
}

test "neither a marker nor an ignored character excuses a vowel in two parts" {
  expect problems_in("घर *अ*\u{093e}मा") == "1:7 {needs_retyping}"
  expect problems_in("का\u{200d}\u{200c}\u{0947}") == "1:5 {needs_retyping}"
}

test "the sample table writes six vowels in parts as they look" {
  expect braille("काे काै अामा अाे अाै एे") == braille("को कौ आमा ओ औ ऐ")
  expect braille("कअा कअाे कअाै कएे") == braille("कआ कओ कऔ कऐ")
}
