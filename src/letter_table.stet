// The printing house's letter table, which gives the cells for each piece of print.
import ./cells { Cell, Cells }
import ./settings_file { Statement }

pub table Kind | label: Str {
  letter       | "letter"
  consonant    | "consonant"
  vowel        | "vowel"
  halant       | "halant, written before its consonant"
  digit        | "digit"
  punctuation  | "punctuation"
}

// The signs that braille adds, which have no character in print.
pub table Helper | key: Str         | label: Str {
  number         | "number"         | "number sign"
  after_number   | "after-number"   | "the number ends, so the next cell isn't a digit"
  inherent_vowel | "inherent-vowel" | "inherent vowel, between a consonant and a full vowel"
}

pub type Meaning = printed(Kind, List<Char>) | helper(Helper)
pub data Symbol { meaning: Meaning, cells: Cells }
pub type Entry = written(Frozen<Symbol>) | ignored

pub type LetterTable {
  pub readonly entries: Map<List<Char>, Entry> = Map(),
  pub readonly longest_entry: Size = 0,
  helpers: Map<Helper, Frozen<Symbol>> = Map(),
  digit_starts: Set<Cell> = Set(),
}
  // A symbol is filed under its own print, and a helper sign has none.
  claim every print, entry in @entries { is_entry_for(print, entry) }
  claim every helper, symbol in @helpers { symbol.meaning == :helper(helper) }

spec fn is_entry_for(print: [Char], entry: Entry) -> Bool {
  if entry is :written(symbol) { symbol.meaning is :printed(_, own) and own == print } else { true }
}

pub fn parse(text: Str) -> LetterTable {
  var letters = LetterTable {}
  for statement in settings_file.statements(text) {
    match statement.fields[..] {
      ["ignore", print] => letters.add(statement, parse_print(statement, print), :ignored)
      ["sign", key, dots] => letters.add_helper(statement, key, statement.cells(dots))
      [kind, print, dots] if kind != "ignore" => letters.add_symbol(statement, kind, print, dots)
      else => fail statement.mistake("expected KIND PRINT DOTS, sign NAME DOTS or ignore PRINT")
    }
  }

  letters
}

pub fn LetterTable.helper(self, helper: Helper) -> Frozen<Symbol>? { copy @helpers.get(helper) }

pub fn LetterTable.looks_like_digit(self, cells: [Cell]) -> Bool { @digit_starts.has(cells[0]) }

pub fn Symbol.is_a(self, kind: Kind) -> Bool { @meaning is :printed(own, _) and own == kind }

fn LetterTable.add_symbol(edit self, statement: Statement, kind_name: Str, print: Str, dots: Str) {
  kinds = Kind.all.map(kind => kind.name).join(", ")
  kind = Kind.from_name(kind_name)
    else fail statement.mistake("{kind_name} isn't one of {kinds}, sign or ignore")
  chars = parse_print(statement, print)
  symbol = Symbol { meaning: :printed(kind, chars), cells: statement.cells(dots) }
  if kind == :digit { @digit_starts.add(symbol.cells[0]) }
  @add(statement, chars, :written(Frozen.of(symbol)))
}

fn LetterTable.add(edit self, statement: Statement, print: [Char], take entry: Entry) {
  proved require is_entry_for(print, entry)

  if @entries.has(print) {
    fail statement.mistake("{text_of(print)} is already in the table")
  }

  @entries[copy print] = entry
  @longest_entry = max(@longest_entry, print.size)
}

fn LetterTable.add_helper(edit self, statement: Statement, key: Str, take cells: Cells) {
  keys = Helper.all.map(helper => helper.key).join(", ")
  helper = Helper.all.first_where(helper => helper.key == key)
    else fail statement.mistake("{key} isn't one of {keys}")
  if @helpers.has(helper) { fail statement.mistake("sign {key} is already in the table") }
  @helpers[helper] = Frozen.of(Symbol { meaning: :helper(helper), cells })
}

// Print is written as itself, or as a code such as U+200D for a character that can't be seen.
fn parse_print(statement: Statement, print: Str) -> List<Char> {
  digits = print.strip_prefix("U+") else return print.char_list()
  char = parse_code(digits) else fail statement.mistake("{print} isn't a character's code")
  [char]
}

fn parse_code(digits: Str) -> Char? { Char.of(try u32.of(try digits.parse_digits(16))) }

pub fn text_of(chars: [Char]) -> Text {
  var text = ""
  for char in chars { text.push_char(char) }
  text
}
