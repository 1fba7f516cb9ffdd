// Six-dot braille cells, written as dot numbers or as Unicode braille.

// Dot 1 is the lowest bit, as in Unicode's braille block.
pub type Cell = u8 where it < 64
pub type Cells = List<Cell> where it.size > 0

pub const blank: Cell = 0

// Reads cells such as "45-23". A table has no way to write the blank cell, which only ever
// separates words.
pub fn parse(dots: Str) -> Cells? {
  var cells = List<Cell>()
  for group in dots.split('-') { cells.push(try parse_cell(group)) }
  Cells.of(cells)
}

fn parse_cell(dots: Str) -> Cell? {
  if dots.is_empty() { return none }
  var cell: u8 = 0
  for digit in dots.bytes {
    if digit is not '1'..='6' { return none }
    dot = u8(1) << (digit - '1')
    if (cell & dot) != 0 { return none }
    cell |= dot
  }

  Cell.of(cell)
}

pub fn as_dots(cells: [Cell]) -> Text { cells.map(cell => dots_of(cell)).join("-") }

fn dots_of(cell: Cell) -> Text {
  if cell == blank { return "0" }
  var dots = ""
  for bit in 0..6 {
    if ((cell >> bit) & 1) == 1 { dots.add_int(bit + 1) }
  }

  dots
}

pub spec fn ends_with(row: [Cell], sign: [Cell]) -> Bool {
  sign.size <= row.size and row[row.size - sign.size..] == sign
}

pub spec fn codes_of(cells: [Cell]) -> List<Int> { cells.map(cell => 0x2800 + Int(cell)) }

pub fn as_braille(cells: [Cell]) -> Text {
  claim utf8_chars(result) == codes_of(cells)

  var text = ""
  for at, cell in cells {
    invariant utf8_chars(text) == codes_of(cells[..at])

    text.push_char(Char.of(0x2800 + u32(cell)) else panic("braille patterns are characters"))
  }

  text
}
