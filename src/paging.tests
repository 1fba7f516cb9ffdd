import ./book { Block, Gap }
import ./helpers { nepali }
import ./letter_table

// Each character is a line. C begins a chapter heading, H another heading and P a paragraph. A
// small letter goes on with one of those after a space, and - goes on with a word.
fn lines_for(kinds: Str) -> List<Line> {
  var lines = List<Line>(), block = Block.text
  for at, kind in kinds.char_list() {
    if kind == 'C' { block = :chapter_heading }
    if kind == 'H' { block = :heading }
    if kind == 'P' { block = :text }
    gap: Gap = match kind {
      'A'..='Z' => :paragraph
      '-' => :joined
      else => :space
    }

    divides_word = kinds.get(at + 1) == '-'
    lines.push(Line { start: at, end: at + 1, margin: 0, gap, block, divides_word })
  }

  lines
}

// Shows each page's number and its rows, with . for an empty one.
fn paged(kinds: Str, lines: PageLines, first: FirstPage = 1) -> Text {
  numerals = page_numbers.numerals_in(letter_table.parse(nepali)) else panic("it has digits")
  rows = rows_of(lines_for(kinds))
  shown = rows.map(row => if row is :text(line) { "{kinds[line.start..line.end]}" } else { "." })
  break_pages(rows, Paging { lines, first, numerals }, 40)
    .map(page => "{page.number?.value else 0}{shown[page.start..page.end].join("")}")
    .join(" ")
}

test "a page takes as many lines as fit below its number" {
  expect paged("", 2) == ""
  expect paged("PpP", 2) == "1P 2p 3P"
  expect paged("PpPpp", 4, first: 9) == "9PpP 10pp"
  expect paged("PHP", 5) == "1P.HP"
}

test "a chapter begins a page, unless it directly follows a heading" {
  expect paged("CPCcP", 25) == "1CP 2CcP"
  expect paged("PHCPCC", 25) == "1P.H.CP 2C.C"
}

test "a heading, an empty line or half a word moves to the next page" {
  expect paged("PpHP", each(3, 4, 5)) == "1Pp 2HP"
  expect paged("PpHhP-", 7) == "1Pp 2HhP-"
  expect paged("Pp--", 4) == "1P 2p--"
}

test "the last page may end with a heading" {
  expect paged("PHh", 5) == "1P.Hh"
  expect paged("PHh", 4) == "1P 2Hh"
}

test "a page that would have no text is refused" {
  expect paged("HP", 2) fails Stuck { row: 0 }
  expect paged("PHP-", 3) fails Stuck { row: 2 }
  expect paged("Pp--", 3) fails Stuck { row: 1 }
}

test "the largest options don't overflow" {
  most = Int.max_value()
  expect paged("PCP", most, first: most) == "9223372036854775807P 9223372036854775808CP"
}
