// How far a letter sign reaches.
//
// A letter sign covers one letter, but nothing in the cells shows where that ends: two dandas are
// the same cells as a double danda, and ण has those of the number sign. A reader takes the longest
// letter that the cells spell.
import ./cells { Cell }
import ./letter_table { LetterTable }

// The runs of cells that a reader could take for one letter.
pub type Spellings { all: Set<List<Cell>> = Set(), pub readonly longest: Size = 0 }

// Each entry by itself, and with the halant and the helper signs that may be written before it.
pub fn Spellings.new(table: LetterTable) -> Spellings {
  symbols = table.entries.filter_map((_, entry) => if entry is :written(one) { one } else { none })
  halants = symbols.filter(symbol => symbol.is_a(:halant))
  var spellings = Spellings {}
  for symbol in symbols {
    if symbol.is_a(:halant) { continue }
    if symbol.is_a(:digit) {
      spellings.add(symbol.cells)
      if table.helper(:number) is some(sign) { spellings.add(sign.cells + symbol.cells) }
      continue
    }

    spellings.add_letter(table, symbol.cells)
    if symbol.is_a(:consonant) {
      for halant in halants {
        spellings.add_letter(table, halant.cells + copy symbol.cells)
      }
    }
  }

  spellings
}

// Whether `cells` begin with a letter of more than `size` cells.
pub fn Spellings.has_longer(self, cells: [Cell], size: Size) -> Bool {
  for end in size + 1..=min(cells.size, @longest) {
    if @all.has(cells[..end]) { return true }
  }

  false
}

fn Spellings.add_letter(edit self, table: LetterTable, cells: [Cell]) {
  @add(cells)
  if table.looks_like_digit(cells) and table.helper(:after_number) is some(sign) {
    @add(sign.cells + cells)
  }
}

fn Spellings.add(edit self, cells: [Cell]) {
  @all.add(copy cells)
  @longest = max(@longest, cells.size)
}
