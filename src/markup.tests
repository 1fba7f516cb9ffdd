// Shows each character, then ' if it's italic and ! if it's bold. A paragraph begins with ¶.
fn marked(text: Str) -> Text {
  (printed, problems) = parse(text)
  expect problems.is_empty()
  var shown = ""
  for one in printed {
    shown.add(match one.gap {
      :joined => ""
      :space => " "
      :paragraph => "¶"
    })

    shown.push_char(one.char)
    if one.emphasis.italic { shown.add("'") }
    if one.emphasis.bold { shown.add("!") }
  }

  shown
}

test marked {
  ""                                        => ""
  "\u{feff}\n a \t b\r\nc\u{a0}d\n \n\ne\n" => "¶a b c d¶e"
  "*a* _b_ **c** ***d*** _**e**_"           => "¶a' b' c! d'! e'!"
  "a*b*c**d**e"                             => "¶ab'cd!e"
  "**a****b** _c__d_ *e*_f_"                => "¶a!b! c'd' e'f'"
  "*a**b**c* **d***e* *f***g**"             => "¶a'b'!c' d!e' f'g!"
  "_a **b_ c**"                             => "¶a' b'! c!"
  "*a\n\nb* c"                              => "¶a'¶b' c"
  "a * b\n\n* * *\n\n___"                   => "¶a * b¶* * *¶___"
  `\*a\_ \\*b* \c\`                         => `¶*a_ \b' \c\`
}

fn problems_in(text: Str) -> Text {
  parse(text).1.map(problem => "{problem.position.text()} {problem.message}").join("|")
}

test problems_in {
  "क *ख\n\n**ग" => "1:3 this * is never closed|3:1 this ** is never closed"
  "a* b"        => "1:2 this * has no span to close"
  "*a\n\n*b*"   => "3:1 this * follows a space, but the * at 1:1 is still open"
  "*a_"         => "1:3 this _ doesn't match the * at 1:1"
  "a****b"      => "1:2 this span is empty; write **bold** or _italic_"
}

test "markup that would quietly mean something else is reported" {
  expect problems_in("__a__").starts_with("1:1 this span is empty")
  expect problems_in("*a**b* *c**d*")
    .starts_with("1:3 this ** opens bold that outlasts the * at 1:1")
}

table Token  | text: Str {
  letter     | "a"
  space      | " "
  newline    | "\n"
  star       | "*"
  underscore | "_"
  backslash  | "\\"
}

test "no letter is lost, however broken the markup" (tokens: List<Token>) {
  (printed, _) = parse(tokens.map(token => token.text).join(""))
  expect printed.count(one => one.char == 'a') == tokens.count(token => token == :letter)
}
