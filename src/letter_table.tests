import ./helpers { nepali }
import ./settings_file { Mistake }

fn dots_for(letters: LetterTable, print: Str) -> Text? {
  :written(symbol) = try letters.entries.get(print.char_list()) else return none
  cells.as_dots(symbol.cells)
}

test "reads the sample table" {
  letters = parse(nepali)
  expect dots_for(letters, "क") == "13"
  expect dots_for(letters, "क्ष") == "12345"
  expect dots_for(letters, "ऋ") == "5-1235"
  expect letters.entries.get("\u{200d}".char_list()) is some(:ignored)
  expect letters.longest_entry == 3
}

test "takes a byte order mark, CR LF, tabs, comments and codes" {
  letters = parse("\u{feff}# a comment\r\n\r\npunctuation\t#\t3456\r\nletter U+61 1")
  expect dots_for(letters, "#") == "3456" and dots_for(letters, "a") == "1"
}

fn mistake_in(text: Str) -> Text {
  _ = parse(text) catch Mistake { line, message } { return "{line else 0}: {message}" }
  "none"
}

test mistake_in {
  "letter a 1\n\nvowel a 2"      => "3: a is already in the table"
  "letter a 17"                  => "1: expected dots from 1 to 6, such as 45-23, but found 17"
  "letter a"                     => "1: expected KIND PRINT DOTS, sign NAME DOTS or ignore PRINT"
  "ignore a 1"                   => "1: expected KIND PRINT DOTS, sign NAME DOTS or ignore PRINT"
  "ignore U+D800"                => "1: U+D800 isn't a character's code"
  "sign capital 6"               => "1: capital isn't one of number, after-number, inherent-vowel"
  "sign number 6\nsign number 5" => "2: sign number is already in the table"
  "x a 1"                        => "1: x isn't one of letter, consonant, vowel, halant, digit, punctuation, sign or ignore"
}
