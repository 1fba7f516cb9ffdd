import ./helpers { listed, shown_gap }

// Shows each character after its gap, then ' if it's italic and ! if it's bold.
fn as_read(text: Str) -> Text {
  Parsed { printed, problems } = parse(text)
  expect problems.is_empty()
  var shown = ""
  for one in printed {
    shown.add(shown_gap(one.gap))
    shown.push_char(one.char)
    if one.emphasis.italic { shown.add("'") }
    if one.emphasis.bold { shown.add("!") }
  }

  shown
}

test as_read {
  ""                                        => ""
  "\u{feff}\n a \t b\r\nc\u{a0}d\n \n\ne\n" => "¶a b c d¶e"
  "*a* _b_ **c** ***d*** _**e**_"           => "¶a' b' c! d'! e'!"
  "a*b*c**d**e"                             => "¶ab'cd!e"
  "**a****b** _c__d_ *e*_f_"                => "¶a!b! c'd' e'f'"
  "*a**b**c* **d***e* *f***g**"             => "¶a'b'!c' d!e' f'g!"
  "***a******b*** *c****d***"               => "¶a'!b'! c'd'!"
  "_a **b_ c**"                             => "¶a' b'! c!"
  "*a\n\nb* c"                              => "¶a'¶b' c"
  "a * b\n\n* * *\n\n___"                   => "¶a * b¶* * *¶___"
  `\*a\_ \\*b* \c\ d\\`                     => `¶*a_ \b' \c\ d\`
  `\# a#b \\# \\\#`                         => `¶# a#b \# \#`
}

test "a heading is a paragraph of its own, with emphasis like any other" {
  expect as_read("a\n# b c\nd\ne\n## f") == "¶a¶b c¶d e¶f"
  expect as_read("_a\n# b\n## c_ **d\ne**") == "¶a'¶b'¶c' d!¶e!"
}

test "only #s that begin a line and come before a space make a heading" {
  printed = parse("\u{feff}# a\r\n##\tb\nc\n#######\u{a0}# d #").printed
  expect printed.map(one => "{one.char} {one.block.name}").join("|")
    == "a chapter_heading|b heading|c text|# heading|d heading|# heading"
  expect as_read("# # a #") == "¶# a #"
  expect as_read("a\n#b\n # c\n#\n##\n\\# d\n*# e*\n#*f*") == "¶a #b # c # ## # d #' e' #f'"
}

test "a backslash that's last on its line marks a line end" {
  after = each("", " \t", "\r", "\u{a0}")
  expect as_read("a\\{after}\nb \\{after}\n c\nd  \ne") == "¶a↵b↵c d e"
  expect as_read("a\\\\{after}\nb\\\\\\{after}\nc\\ d\\\u{200d}\ne") == "¶a\\ b\\↵c\\ d\\\u{200d} e"
}

test "marks count as one, and do nothing at a paragraph's edge" {
  expect as_read("a\\\n\\\n \\ \nb\n\\\nc") == "¶a↵b↵c"
  expect as_read("\\\na\\\n\n\\\nb\\") == "¶a¶b"
  expect as_read("a\\\n# b\\\nc\n#\\\nd") == "¶a¶b¶c #↵d"
}

test "a mark is a space to the markers beside it" {
  expect as_read("*a\\\nb*\\\n**c**\\\nd") == "¶a'↵b'↵c!↵d"
  expect as_read("a *\\\n_\\\n*\\\\\nb*") == "¶a *↵_↵\\' b'"
  expect problems_in("a*\\\nb") == "1:2 this * has no span to close"
}

fn problems_in(text: Str) -> Text { listed(parse(text).problems) }

test problems_in {
  "क *ख\n\n**ग" => "1:3 this * is never closed|3:1 this ** is never closed"
  "a* b"        => "1:2 this * has no span to close"
  "*a\n\n*b*"   => "3:1 this * follows a space, but the * at 1:1 is still open"
  "*a_"         => "1:3 this _ doesn't match the * at 1:1"
  "a****b"      => "1:2 this span is empty; write **bold** or _italic_"
}

test "markup that would quietly mean something else is reported" {
  expect problems_in("__a__").starts_with("1:1 this span is empty")
  expect problems_in("*a**b* *c**d*")
    .starts_with("1:3 this ** opens bold that outlasts the * at 1:1")
}

test "emphasis nested in the same marker is reported after a quote or bracket" {
  says = "follows an opening quote or bracket, but the"
  expect problems_in("_घर “__जल__” कलम_").starts_with("1:6 this _ {says} _ at 1:1 is still open")
  expect problems_in("*घर “*जल*” कलम*").starts_with("1:6 this * {says} * at 1:1 is still open")
  expect problems_in("**घर\n(**जल**) कलम**").starts_with("2:2 this ** {says} ** at 1:1")
}

test "a marker after a quote may still open a span, or close one elsewhere" {
  expect as_read("*a “**b**” c*") == "¶a' “'b'!”' c'"
  expect as_read("*a ।*b *“*c”") == "¶a' ।'b “'c”"
  expect as_read("*a (* b *c \"*\\\nd") == "¶a' (' b c' \"'↵d"
  expect as_read("*a—*b*—c*") == "¶a'—'b—'c'"
}

table Token  | text: Str {
  letter     | "a"
  space      | " "
  newline    | "\n"
  star       | "*"
  underscore | "_"
  backslash  | "\\"
  hash       | "#"
}

test "no letter is lost, however broken the markup" (tokens: List<Token>) {
  printed = parse(tokens.map(token => token.text).join("")).printed
  expect printed.count(one => one.char == 'a') == tokens.count(token => token == :letter)
}

// The claim on `parse` leaves out stars, underscores and backslashes, which may be markup or text.
test "only escapes, marks, headings' signs and markers that touch text are left out" (
  tokens: List<Token>,
) {
  text = tokens.map(token => token.text).join("")
  var expected = List<(Char, Text)>()
  for index, typed in text.lines() {
    backslashes =
      typed.trim_end().bytes.reversed().find_where(byte => byte != '\\') else typed.trim_end().size
    line = if backslashes % 2 == 1 { typed[..typed.trim_end().size - 1] } else { typed }
    (first_word, rest) = line.cut(' ')
    is_heading = rest is not none and first_word.trim_chars("#").is_empty()
    var at = if is_heading { first_word.size } else { 0 }
    while at < line.size {
      place = "{index + 1}:{at + 1}"
      if line[at] == '\\' and line.get(at + 1) is some('*' | '_' | '\\' | '#') {
        at += 1
        expected.push((Char(line[at]), place))
      } else if line[at] is '*' | '_' {
        word = (line[..at].split(' ').list().last() else "") + line[at..].cut(' ').0
        if word.trim_chars(markers).is_empty() { expected.push((Char(line[at]), place)) }
      } else if line[at] != ' ' {
        expected.push((Char(line[at]), place))
      }

      at += 1
    }
  }

  expect parse(text).printed.map(one => (one.char, one.position.text())) == expected
}

const markers = ascii_set("*_")

// Each way to put one letter in a span of its own. It's closed by the same markers, in reverse.
table Wrapping      | opening: Str | shown: Str {
  plain             | ""           | ""
  bold              | "**"         | "!"
  star              | "*"          | "'"
  underscore        | "_"          | "'"
  three_stars       | "***"        | "'!"
  underscore_inside | "**_"        | "'!"
  bold_inside       | "_**"        | "'!"
}

fn Wrapping.closing(self) -> Text {
  @opening.char_list().reversed().map(char => "{char}").join("")
}

data Wrapped { follows_space: Bool, wrapping: Wrapping }

fn expect_own_emphasis(letters: [Wrapped]) {
  var text = "x", expected = "¶x", previous = Wrapping.plain
  for letter in letters {
    // The stars of *a**b* and ***a****b* are bold's, as README.md says, so those need a space.
    needs_space = letter.wrapping == :star and previous is :star | :three_stars
    gap = if letter.follows_space or needs_space { " " } else { "" }
    text.add("{gap}{letter.wrapping.opening}a{letter.wrapping.closing()}")
    expected.add("{gap}a{letter.wrapping.shown}")
    previous = letter.wrapping
  }

  expect as_read(text) == expected
}

test "any span may touch any other" {
  wrappings = [each(Wrapping.all), each(Wrapping.all), each(Wrapping.all)]
  expect_own_emphasis(wrappings.map(wrapping => Wrapped { follows_space: false, wrapping }))
}

test "a span has its own emphasis, whatever its neighbors" (letters: List<Wrapped>) {
  expect_own_emphasis(letters)
}

table Lead     | text: Str | is_opening: Bool {
  parenthesis  | "("       | true
  bracket      | "["       | true
  double_quote | "“"       | true
  single_quote | "‘"       | true
  plain_double | "\""      | true
  plain_single | "'"       | true
  letter       | "a"       | false
  dash         | "—"       | false
  danda        | "।"       | false
  closing      | "”"       | false
  escaped_star | "\\*"     | false
}

fn is_reported_within(text: Str, line: Int, first: Int, last: Int) -> Bool {
  parse(text).problems
    .any(problem => problem.position.line == line and first <= problem.position.column <= last)
}

// Where a word's own opening punctuation is all that's before them, markers were meant to open.
test "a span inside one of its style is reported, whatever quotes and brackets it's in" (
  leads: List<Lead>,
) {
  before = leads.filter(lead => lead.is_opening).map(lead => lead.text).join("")
  for gap in [" ", "\t", "\u{a0}", "\n", "\\\n", "\n\n", "\n# "] {
    for outer in Wrapping.all {
      for inner in Wrapping.all {
        start = "{outer.opening}a{gap}{before}"
        text = "{start}{inner.opening}b{inner.closing()}) c{outer.closing()}"
        if inner.shown.chars.any(style => outer.shown.char_list().has(style)) {
          lines = "{start}*".lines()
          column = lines[lines.size - 1].char_count()
          expect is_reported_within(text, lines.size, column, column + inner.opening.size - 1)
        } else {
          styles = ["'", "!"].filter(style => "{outer.shown}{inner.shown}".contains(style))
          expect as_read(text).contains("b{styles.join("")})")
        }
      }
    }
  }
}

test "a marker closes its span unless it's between a word's opening punctuation and text" (
  leads: List<Lead>,
) {
  for count in 1..=min(leads.size, 4) {
    before = leads[..count].map(lead => lead.text).join("")
    is_opening = leads[..count].all(lead => lead.is_opening)
    for marker in ["*", "_", "**"] {
      expect parse("{marker}a {before}{marker}b").problems.is_empty() == not is_opening
      expect as_read("{marker}{before}{marker}b").ends_with("b")
      for gap in [" ", "\n", "\\\n"] {
        expect as_read("{marker}a {before}{marker}{gap}b").ends_with("b")
      }
    }
  }
}
