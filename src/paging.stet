// Sets a book's lines one below another, and cuts them into pages.
import ./layout { Line }
import ./page_numbers { Numerals, PageNumber }

// What stands at one height on a page: a line of the book, or the empty one before a heading.
pub type Row = empty | text(Line)

// The most lines that a page has, with its number's.
pub type PageLines = Int where it >= 2
pub type FirstPage = Int where it >= 1
pub data Paging { lines: PageLines, first: FirstPage, numerals: Numerals }

// A page has its number's line, and then the rows from `start` up to, but not including, `end`. A
// book without pages has one of these, with all of its rows and no number.
pub data Page { number: PageNumber?, start: Size, end: Size }

// The page that would begin with `row` has no place to end.
pub data Stuck { row: Size }

// The lines in order, with an empty one before each heading that isn't at the top of the book.
pub spec fn spaced(lines: [Line]) -> List<Row> {
  last = lines.last() else return []
  before = spaced(lines[..lines.size - 1])
  is_set_off = lines.size > 1 and last.block != :text and last.gap == :paragraph
  if is_set_off { before + [Row.empty, Row.text(last)] } else { before + [Row.text(last)] }
}

pub fn rows_of(lines: [Line]) -> List<Row> {
  claim result == spaced(lines)

  var rows = List<Row>()
  for at, line in lines {
    if at > 0 and line.block != :text and line.gap == :paragraph { rows.push(:empty) }
    rows.push(:text(line))
  }

  rows
}

spec fn is_heading(rows: [Row], at: Int) -> Bool {
  rows.get(at) is some(:text(line)) and line.block != :text
}

// A chapter heading begins here, and doesn't directly follow another heading.
spec fn needs_new_page(rows: [Row], at: Int) -> Bool {
  rows.get(at) is some(:text(line))
    and line.block == :chapter_heading
    and rows.get(at - 1) is some(:empty)
    and rows.get(at - 2) is some(:text(before))
    and before.block == :text
}

// The page has something on it, fits with its number, and runs into no chapter that needs a new
// one. Unless it's the last, it doesn't end with a heading's line, an empty line or half a word.
pub spec fn is_good_page(rows: [Row], most: Int, start: Int, end: Int) -> Bool {
  if not (0 <= start < end <= rows.size) { return false }
  divides_word = rows[end - 1] is :text(last) and last.divides_word
  1 + (end - start) <= most
    and (every at in start + 1..end { not needs_new_page(rows, at) })
    and (end == rows.size
      or (rows[end - 1] != :empty and not is_heading(rows, end - 1) and not divides_word))
}

spec fn is_fullest_page(rows: [Row], most: Int, start: Int, end: Int) -> Bool {
  is_good_page(rows, most, start, end) and every other: Int {
    if is_good_page(rows, most, start, other) { other <= end }
  }
}

spec fn has_no_end(rows: [Row], most: Int, start: Int) -> Bool {
  start < rows.size and every end: Int { not is_good_page(rows, most, start, end) }
}

// Where the page after the first `count` begins. An empty line at its top is dropped.
pub spec fn top_after(rows: [Row], pages: [Page], count: Int) -> Int {
  end = pages.get(count - 1)?.end else return 0
  if rows.get(end) is some(:empty) { end + 1 } else { end }
}

// Every row is on just one page, in order, apart from an empty one at a page's top. Each page takes
// as many as it may.
pub spec fn is_cut(rows: [Row], most: Int, pages: [Page]) -> Bool {
  top_after(rows, pages, pages.size) == rows.size and every at, page in pages {
    page.start == top_after(rows, pages, at) and is_fullest_page(rows, most, page.start, page.end)
  }
}

// The numbers count up from the first, and each ends at the right edge.
pub spec fn is_numbered(pages: [Page], paging: Paging, width: Int) -> Bool {
  every at, page in pages {
    page.number is some(number)
      and number.value == paging.first + at
      and number.symbols == paging.numerals.spelling(paging.first + at)
      and number.line_cells().size == width
  }
}

pub fn break_pages(rows: [Row], paging: Paging, width: Int) -> List<Page> {
  claim if succeeds { is_cut(rows, paging.lines, result) }
  claim if succeeds { is_numbered(result, paging, width) }

  // It only gives up at a row that no good page begins with.
  claim if fails Stuck { row } { has_no_end(rows, paging.lines, row) }

  var pages = List<Page>(), start = 0
  while start < rows.size {
    number = paging.numerals.write(u64(paging.first) + u64(pages.size), width)
    end = page_end(rows, paging.lines, start)
    pages.push(Page { number, start, end })
    start = if rows.get(end) is some(:empty) { end + 1 } else { end }
  }

  pages
}

fn page_end(rows: [Row], most: PageLines, start: Size) -> Size {
  proved require start < rows.size
  claim if succeeds { is_fullest_page(rows, most, start, result) }
  claim if fails Stuck { row } { row == start and has_no_end(rows, most, start) }

  var end: Size? = none
  for at in start..start + min(rows.size - start, most - 1) {
    // `end` is the last good place so far, and the page hasn't run into a chapter.
    invariant if end is some(found) { found <= at and is_good_page(rows, most, start, found) }
    invariant every other in (end else start) + 1..=at {
      not is_good_page(rows, most, start, other)
    }

    if at > start and begins_page(rows, at) { break }
    if may_end_page(rows, at) { end = at + 1 }
  }

  end else fail Stuck { row: start }
}

fn begins_page(rows: [Row], at: Size) -> Bool {
  match rows[..at + 1] {
    [.., :text(before), :empty, :text(line)] =>
      before.block == :text and line.block == :chapter_heading
    else => false
  }
}

fn may_end_page(rows: [Row], at: Size) -> Bool {
  at + 1 == rows.size or (rows[at] is :text(line) and line.block == :text and not line.divides_word)
}
