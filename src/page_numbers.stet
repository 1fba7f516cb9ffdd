// Writes a page's number, which stands at the right edge of its first line.
import ./cells { Cell, Margin }
import ./letter_table { LetterTable, Symbol }

// The table's number sign, and its digits from zero to nine.
pub data Numerals { sign: Frozen<Symbol>?, digits: List<Frozen<Symbol>> } where digits.size == 10

// `margin` blank cells, and then the symbols. The value is a u64, so that it can count on from any
// first page.
pub data PageNumber { value: u64, margin: Margin, symbols: List<Frozen<Symbol>> }

pub data TooWide { value: u64 }

pub fn numerals_in(table: LetterTable) -> Numerals? {
  digits = try (digits_in(table, "०१२३४५६७८९") else digits_in(table, "0123456789"))
  Numerals { sign: table.helper(:number), digits }
}

fn digits_in(table: LetterTable, print: Str) -> List<Frozen<Symbol>>? {
  var digits = List<Frozen<Symbol>>()
  for char in print.chars {
    :written(symbol) = try table.entries.get([char]) else return none
    if not symbol.is_a(:digit) { return none }
    digits.push(symbol)
  }

  digits
}

// The number sign, if there is one, and then the value in decimal.
pub spec fn Numerals.spelling(self, value: Int) -> List<Frozen<Symbol>> {
  if value < 0 { return [] }
  sign: List<Frozen<Symbol>> = if @sign is some(symbol) { [symbol] } else { [] }
  (if value < 10 { sign } else { @spelling(value / 10) }) + [@digits[value % 10]]
}

fn Numerals.spell(self, value: u64) -> List<Frozen<Symbol>> {
  claim result == @spelling(value)

  var symbols = if value < 10 { List<Frozen<Symbol>>() } else { @spell(value / 10) }
  if value < 10 and @sign is some(sign) { symbols.push(sign) }
  symbols.push(@digits[value % 10])
  symbols
}

pub spec fn PageNumber.line_cells(self) -> List<Cell> {
  cells.repeated(@margin, cells.blank) + @symbols.flat_map(symbol => symbol.cells)
}

pub fn PageNumber.cells(self) -> List<Cell> {
  claim result == @line_cells()

  List.filled(@margin, cells.blank) + @symbols.flat_map(symbol => symbol.cells)
}

pub fn Numerals.write(self, value: u64, width: Int) -> PageNumber {
  claim if succeeds {
    result.value == value
      and result.symbols == @spelling(value)
      and result.line_cells().size == width
  }

  claim fails == (@spelling(value).flat_map(symbol => symbol.cells).size > width)

  symbols = @spell(value)
  size = symbols.flat_map(symbol => symbol.cells).size
  if size > width { fail TooWide { value } }
  PageNumber { value, margin: width - size, symbols }
}
