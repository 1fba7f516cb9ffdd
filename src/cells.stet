// Six-dot braille cells, written as dot numbers or as Unicode braille.

// Dot 1 is the lowest bit, as in Unicode's braille block.
pub type Cell = u8 where it < 64
pub type Cells = List<Cell> where it.size > 0

pub const blank: Cell = 0

// The number of blank cells that begin a line. Like the width, it has no upper limit.
pub type Margin = Int where it >= 0

// Reads cells such as "45-23". A table has no way to write the blank cell, which only ever
// separates words.
pub fn parse(dots: Str) -> Cells? {
  claim if result is some(cells) { not cells.has(blank) }

  var cells = List<Cell>()
  for group in dots.split('-') { cells.push(try parse_cell(group)) }
  Cells.of(cells)
}

fn parse_cell(dots: Str) -> Cell? {
  claim result != blank

  if dots.is_empty() { return none }
  var cell: u8 = 0
  for digit in dots.bytes {
    if digit is not '1'..='6' { return none }
    dot = u8(1) << (digit - '1')
    if (cell & dot) != 0 { return none }
    cell |= dot
  }

  Cell.of(cell)
}

pub fn as_dots(cells: [Cell]) -> Text { cells.map(cell => dots_of(cell)).join("-") }

fn dots_of(cell: Cell) -> Text {
  if cell == blank { return "0" }
  var dots = ""
  for bit in 0..6 {
    if ((cell >> bit) & 1) == 1 { dots.add_int(bit + 1) }
  }

  dots
}

// Like `List.filled`, but with no limit on its size, since a margin has none.
pub spec fn repeated<T: Exact>(count: Int, item: T) -> List<T> {
  claim result.size == max(count, 0) and every one in result { identical(one, item) }

  if count <= 0 { [] } else { repeated(count - 1, item) + [item] }
}

pub spec fn ends_with(cells: [Cell], sign: [Cell]) -> Bool {
  sign.size <= cells.size and cells[cells.size - sign.size..] == sign
}

pub spec fn codes_of(cells: [Cell]) -> List<Int> { cells.map(cell => 0x2800 + Int(cell)) }

pub fn as_braille(cells: [Cell]) -> Text {
  claim utf8_chars(result) == codes_of(cells)

  var text = ""
  for at, cell in cells {
    invariant utf8_chars(text) == codes_of(cells[..at])

    text.push_char(Char.of(0x2800 + u32(cell)) else panic("braille patterns are characters"))
  }

  text
}

// The character of each cell in order, from the blank one.
const brf: [u8] = ` A1B'K2L@CIF/MSP"E3H9O6R^DJG>NTQ,*5<-U8V.%[$+X!&;:4\0Z7(_?W]#Y)=`

// BRF loses nothing: each cell has a character of its own, and none ends a line or a page.
claim every a: Cell, b: Cell { (brf[a] == brf[b]) == (a == b) }
claim every cell: Cell { ' ' <= brf[cell] <= '_' }

fn as_brf(cells: [Cell]) -> Text {
  claim utf8_chars(result) == cells.map(cell => Int(brf[cell]))

  var text = ""
  for cell in cells { text.push_char(Char(brf[cell])) }
  text
}

// How the braille is written: in Unicode, or in the ASCII that an embosser takes.
pub type Format = unicode | brf

pub spec fn line_codes(cells: [Cell], format: Format) -> List<Int> {
  match format {
    :unicode => codes_of(cells) + [10]
    :brf => cells.map(cell => Int(brf[cell])) + [13, 10]
  }
}

pub fn as_line(cells: [Cell], format: Format) -> Text {
  claim utf8_chars(result) == line_codes(cells, format)

  match format {
    :unicode => as_braille(cells) + "\n"
    :brf => as_brf(cells) + "\r\n"
  }
}
