// What a book says, worked out from its print and from its braille letters. The claims on
// `spelling.spell` are that the two agree, and nothing here runs.
import ./book { Gap }
import ./emphasis { Emphasis }
import ./letter_table { LetterTable, Symbol }
import ./markup { Printed }
import ./spelling { Letter }

// The characters so far, each with the gap before it, and then the gap after the last of them.
// Those that the table may ignore are left out.
pub spec data Wording { chars: List<(Gap, Char, Emphasis)>, gap: Gap }

pub spec fn may_ignore(table: LetterTable, char: Char) -> Bool {
  any print, entry in table.entries { entry is :ignored and print.has(char) }
}

// A marked line end outranks a space, and a paragraph break outranks both.
pub spec fn with_gap(before: Wording, gap: Gap) -> Wording {
  match (before.gap, gap) {
    (_, :joined) | (:line_end, :space) | (:paragraph, _) => before
    else => Wording { ..before, gap }
  }
}

pub spec fn with_chars(
  table: LetterTable,
  before: Wording,
  chars: [Char],
  emphasis: Emphasis,
) -> Wording {
  last = chars.last() else return before
  so_far = with_chars(table, before, chars[..chars.size - 1], emphasis)
  if may_ignore(table, last) { return so_far }
  Wording { chars: so_far.chars + [(so_far.gap, last, emphasis)], gap: :joined }
}

pub spec fn of_print(table: LetterTable, printed: [Printed]) -> Wording {
  last = printed.last() else return Wording { chars: [], gap: :joined }
  before = of_print(table, printed[..printed.size - 1])
  with_chars(table, with_gap(before, last.gap), [last.char], last.emphasis)
}

// A letter's symbols are read backward, since braille puts a halant before its consonant.
pub spec fn print_of(symbols: [Frozen<Symbol>]) -> List<Char> {
  first = symbols.first() else return []
  rest = print_of(symbols[1..])
  if first.meaning is :printed(_, print) { rest + print } else { rest }
}

pub spec fn of_letters(table: LetterTable, letters: [Letter]) -> Wording {
  last = letters.last() else return Wording { chars: [], gap: :joined }
  before = of_letters(table, letters[..letters.size - 1])
  with_chars(table, with_gap(before, last.gap), print_of(last.symbols), last.emphasis)
}

pub spec fn begins_with_vowel_sign(print: [Char]) -> Bool {
  print.first() is some(first) and 0x093E <= Int(first) <= 0x094C
}

// That's a vowel sign or a full vowel.
pub spec fn ends_in_vowel(print: [Char]) -> Bool {
  print.last() is some(last) and (0x093E <= Int(last) <= 0x094C or 0x0905 <= Int(last) <= 0x0914)
}
