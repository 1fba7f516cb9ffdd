// Why the letters say what the print does: each entry that's matched adds the same to both.
part of spelling

proof fn reads_entry(table: LetterTable, printed: [Printed], start: Int, print: [Char]) {
  require 0 <= start and 0 < print.size <= printed.size - start
  require is_spelled_at(printed, start, print)
  claim wording.of_print(table, printed[..start + print.size]) == wording.with_chars(
    table,
    wording.with_gap(wording.of_print(table, printed[..start]), printed[start].gap),
    print,
    printed[start].emphasis,
  )
  decreases print.size

  if print.size > 1 { reads_entry(table, printed, start, print[..print.size - 1]) }
}

proof fn skips_ignored(table: LetterTable, before: Wording, print: [Char], emphasis: Emphasis) {
  require every char in print { wording.may_ignore(table, char) }
  claim wording.with_chars(table, before, print, emphasis) == before
}

proof fn reads_in_two(
  table: LetterTable,
  before: Wording,
  a: [Char],
  b: [Char],
  emphasis: Emphasis,
) {
  claim wording.with_chars(table, before, a + b, emphasis)
    == wording.with_chars(table, wording.with_chars(table, before, a, emphasis), b, emphasis)
  decreases b.size

  if b.size > 0 { reads_in_two(table, before, a, b[..b.size - 1], emphasis) }
}

proof fn helper_has_no_print(symbols: [Frozen<Symbol>], helper: Frozen<Symbol>) {
  require helper.meaning is :helper(_)
  claim wording.print_of(symbols + [helper]) == wording.print_of(symbols)

  if symbols.size > 0 { helper_has_no_print(symbols[1..], helper) }
}

spec fn say_the_same(a: [Letter], b: [Letter]) -> Bool {
  a.size == b.size and every at in 0..a.size {
    a[at].gap == b[at].gap
      and a[at].emphasis == b[at].emphasis
      and wording.print_of(a[at].symbols) == wording.print_of(b[at].symbols)
  }
}

// These characters stand at `start`, with no gap or change of emphasis among them.
spec fn is_spelled_at(printed: [Printed], start: Int, print: [Char]) -> Bool {
  0 <= start <= printed.size - print.size and every i in 0..print.size {
    printed[start + i].char == print[i]
      and printed[start + i].emphasis == printed[start].emphasis
      and (i == 0 or printed[start + i].gap == :joined)
  }
}

spec fn is_match(table: LetterTable, rest: [Printed], found: Match) -> Bool {
  size = found.used.size
  if not (0 < size <= rest.size and found.used == rest[..size]) { return false }
  entry = found.entry else return size == 1
  print = rest[..size].map(one => one.char)
  is_spelled_at(rest, 0, print) and table.entries.get(print) == entry
}

// While there's no problem, `before` forgets no vowel that ends the last letter, and only has a
// consonant for a halant if that letter can take one.
spec fn describes(before: Before, letters: [Letter]) -> Bool {
  last = letters.last() else return before.base == :nothing
  print = wording.print_of(last.symbols)
  print.size > 0
    and (if before.gap == :joined and wording.ends_in_vowel(print) {
      before.ends_in_vowel
    } else {
      true
    })
    and (before.base == :nothing
      or (before.gap == :joined and before.base == :consonant(last.emphasis)))
}

proof fn reads_match(table: LetterTable, printed: [Printed], start: Int, found: Match) {
  require 0 <= start < printed.size and is_match(table, printed[start..], found)
  claim if found.entry is some(entry) {
    so_far = wording.with_gap(wording.of_print(table, printed[..start]), printed[start].gap)
    wording.of_print(table, printed[..start + found.used.size]) == match entry {
      :ignored => so_far
      :written(symbol) =>
        wording.with_chars(table, so_far, wording.print_of([symbol]), printed[start].emphasis)
    }
  }

  if found.entry is some(entry) {
    print = printed[start..][..found.used.size].map(one => one.char)
    reads_entry(table, printed, start, print)
    so_far = wording.with_gap(wording.of_print(table, printed[..start]), printed[start].gap)
    if entry is :ignored { skips_ignored(table, so_far, print, printed[start].emphasis) }
  }
}
