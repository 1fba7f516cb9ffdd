// The entries for one set of digits, with `suffix` after the usual dots of each.
fn digit_entries(print: Str, suffix: Str = "") -> Text {
  dots = ["245", "1", "12", "14", "145", "15", "124", "1245", "125", "24"]
  var entries = ""
  for at, char in print.char_list() { entries.add("digit {char} {dots[at]}{suffix}\n") }
  entries
}

const devanagari: Text = digit_entries("०१२३४५६७८९")
const latin: Text = digit_entries("0123456789", "-6")

// Blank cells are shown as spaces.
fn written(table: Str, value: u64, width: Int) -> Text? {
  numerals = try numerals_in(letter_table.parse(table))
  cells.as_braille(numerals.write(value, width).cells()).replace("\u{2800}", " ")
}

test "a number stands at the right edge, after any number sign" {
  expect written(devanagari, 1, 3) == "  ⠁"
  expect written("{devanagari}sign number 3456", 1234567890, 12) == " ⠼⠁⠃⠉⠙⠑⠋⠛⠓⠊⠚"
}

test "a number has ० to ९ if they're all digits of the table, or else 0 to 9" {
  expect written(latin + devanagari, 10, 4) == "  ⠁⠚"
  gapped = devanagari.replace("digit ९ 24", each("", "ignore ९", "letter ९ 24"))
  expect written(gapped + latin, 10, 4) == "⠁⠠⠚⠠"
  expect written(gapped + latin.replace("digit 0", "# digit 0"), 1, 4) is none
}

test "a number that's wider than the line is refused" {
  table = "{devanagari}sign number 3456"
  expect written(table, 999, 4) == "⠼⠊⠊⠊"
  expect written(table, 1000, 4) fails TooWide { value: 1000 }
}
