// Turns print characters into braille letters, with no indicators yet.
part proofs/spelling

import unicode
import ./book { Block, Gap, Position, Problem }
import ./cells { Cell }
import ./emphasis { Emphasis }
import ./letter_table { Entry, Helper, Kind, LetterTable, Symbol }
import ./markup { Printed }
import ./reach { Spellings }
import ./wording { Wording }

pub type Symbols = List<Frozen<Symbol>> where it.size > 0

// One entry of the table, such as a consonant, a vowel sign or a comma, along with any halant or
// helper sign that goes with it. Neither an indicator nor a line break ever falls inside a letter.
pub data Letter {
  symbols: Symbols,
  gap: Gap,
  block: Block,
  emphasis: Emphasis,
  position: Position,
  is_punctuation: Bool,
  // The emphasis changes after this letter, and its cells and the next ones spell a longer letter.
  runs_on: Bool = false,
}

pub data Spelling { letters: List<Letter>, problems: List<Problem> }

// The characters that one entry of the table is used for. An unknown character stands by itself,
// and has no entry.
data Match { used: [Printed], entry: read Entry? }

// What the rules need to know of the print before a match. They all look past ignored characters.
data Before { gap: Gap = :joined, ends_in_vowel: Bool = false, base: Base = :nothing }

// What a halant would apply to.
type Base = consonant(Emphasis) | unknown | nothing

pub spec fn is_known(table: LetterTable, char: Char) -> Bool {
  any print, _ in table.entries { print.has(char) }
}

// Its symbols are the table's own, and it counts as punctuation just if the table says so.
pub spec fn is_from_table(table: LetterTable, letter: Letter) -> Bool {
  (every symbol in letter.symbols {
    if symbol.meaning is :printed(_, print) { table.entries.get(print) == Entry.written(symbol) }
  })
    and letter.is_punctuation
      == any symbol in letter.symbols { symbol.meaning is :printed(:punctuation, _) }
}

// No vowel is written as two letters: one that ends in a vowel is never joined to one that begins
// with a vowel sign.
pub spec fn keeps_vowels_whole(letters: [Letter]) -> Bool {
  every at in 1..letters.size {
    not (letters[at].gap == :joined
      and wording.ends_in_vowel(wording.print_of(letters[at - 1].symbols))
      and wording.begins_with_vowel_sign(wording.print_of(letters[at].symbols)))
  }
}

pub fn spell(table: LetterTable, printed: [Printed]) -> Spelling {
  // Each character that's in none of the table's entries is reported where it stands.
  claim every one in printed {
    is_known(table, one.char) or any problem in result.problems { problem.position == one.position }
  }

  // The letters have each character once and in order, with its emphasis and the gap before it.
  claim if result.problems.is_empty() {
    wording.of_letters(table, result.letters).chars == wording.of_print(table, printed).chars
  }

  claim every letter in result.letters { is_from_table(table, letter) }
  claim if result.problems.is_empty() { keeps_vowels_whole(result.letters) }

  var spelling = spell_entries(table, printed)
  add_helpers(table, edit spelling.letters)
  find_run_ons(Spellings(table), edit spelling.letters)
  spelling
}

// Whether the table ignores all of this print, and there's no problem in it.
pub fn is_ignored(table: LetterTable, printed: [Printed]) -> Bool {
  var at = 0, scratch = List<Char>()
  while at < printed.size {
    found = longest_match(table, printed[at..], edit scratch)
    if found.entry is not some(:ignored) { return false }
    at += found.used.size
  }

  spell_entries(table, printed).problems.is_empty()  // Even an ignored vowel may be split.
}

// The letters with no helper signs yet.
fn spell_entries(table: LetterTable, printed: [Printed]) -> Spelling {
  claim every one in printed {
    is_known(table, one.char) or any problem in result.problems { problem.position == one.position }
  }

  claim if result.problems.is_empty() {
    wording.of_letters(table, result.letters).chars == wording.of_print(table, printed).chars
  }

  claim every letter in result.letters { is_from_table(table, letter) }
  claim if result.problems.is_empty() { keeps_vowels_whole(result.letters) }

  var letters = List<Letter>(), problems = List<Problem>(), before = Before {}
  var at = 0, scratch = List<Char>()
  while at < printed.size {
    invariant if problems.is_empty() {
      wording.with_gap(wording.of_letters(table, letters), before.gap)
        == wording.of_print(table, printed[..at])
    }

    invariant if problems.is_empty() { keeps_vowels_whole(letters) and describes(before, letters) }

    found = longest_match(table, printed[at..], edit scratch)
    before = before.across(printed[at].gap)
    if unknown_character(found) is some(problem) { problems.push(problem) }
    if split_vowel(before, found) is some(problem) { problems.push(problem) }
    if stray_halant(before, found) is some(problem) { problems.push(problem) }

    proof reads_match(table, printed, at, found)
    if found.entry is some(:written(symbol)) {
      add_symbol(table, edit letters, symbol, before, printed[at])
    }

    before = before.past(found)
    at += found.used.size
  }

  Spelling { letters, problems }
}

// An entry can't reach across a space or a change of emphasis, since a letter has just one.
// `print` is only room to work in, so that each match needn't allocate its own.
inline fn longest_match(table: LetterTable, rest: [Printed], edit print: List<Char>) -> Match {
  proved require not rest.is_empty()
  claim is_match(table, rest, result)
  claim if result.entry is not none {
    every i in 0..result.used.size { is_known(table, rest[i].char) }
  }

  print.clear()
  var found = Match { used: rest[..1], entry: none }
  for at, next in rest.first_items(table.longest_entry) {
    invariant is_spelled_at(rest, 0, print)

    if at > 0 and (next.gap != :joined or next.emphasis != rest[0].emphasis) { break }
    print.push(next.char)
    if table.entries.get(print) is some(entry) { found = Match { used: rest[..at + 1], entry } }
  }

  found
}

// No rule reaches back over a space. An ignored character passes its gap on to the next letter.
fn Before.across(self, gap: Gap) -> Before {
  if gap == :joined { self } else { Before { gap: @gap.widest(gap) } }
}

fn Before.past(self, found: Match) -> Before {
  last = found.used.last_where(one => found.counts_for_vowels(one)) else return self
  ends_in_vowel = is_vowel(last.char)
  match found.entry {
    some(:ignored) => Before { ..self, ends_in_vowel }
    some(:written(symbol)) if symbol.is_a(:consonant) => Before {
      ends_in_vowel,
      base: :consonant(last.emphasis),
    }
    some(:written(_)) => Before { ends_in_vowel }
    none => Before { ends_in_vowel, base: :unknown }
  }
}

fn unknown_character(found: Match) -> Problem? {
  if found.entry is not none { return none }
  Printed { char, position, .. } = found.used[0]
  code = "U+{Int(char).hex(4).upper_ascii()}"
  message = "unknown character " + if unicode.is_printable(char) { "{char} ({code})" } else { code }
  Problem { position, message }
}

// A vowel that's typed in two parts can look like one, as काे does like को. An entry may cover
// both, so only a match's first character can be a part that's cut off from the vowel before it.
fn split_vowel(before: Before, found: Match) -> Problem? {
  first = try found.used.first_where(one => found.counts_for_vowels(one))
  if not (before.ends_in_vowel and is_vowel_sign(first.char)) { return none }
  message = "this vowel sign follows a vowel, so it needs retyping or an entry for both"
  Problem { position: first.position, message }
}

// Ignored characters don't keep two vowels apart, but a vowel is one even if it's ignored.
fn Match.counts_for_vowels(self, one: Printed) -> Bool {
  @entry is not some(:ignored) or is_vowel(one.char)
}

fn is_vowel_sign(char: Char) -> Bool { char is '\u{093e}'..='\u{094c}' }

fn is_vowel(char: Char) -> Bool { is_vowel_sign(char) or char is '\u{0905}'..='\u{0914}' }

fn stray_halant(before: Before, found: Match) -> Problem? {
  if not (found.entry is some(:written(symbol)) and symbol.is_a(:halant)) { return none }
  Printed { emphasis, position, .. } = found.used[0]
  match before.base {
    :consonant(own) if own == emphasis => none
    :consonant(_) => Problem {
      position,
      message: "emphasis changes between a consonant and its halant",
    }
    :unknown => none  // It may well be a consonant, so a halant on it isn't blamed.
    :nothing => Problem { position, message: "this halant doesn't follow a consonant" }
  }
}

// A halant joins its consonant's letter, and any other symbol is a new one. `table` is only there
// for the claims.
fn add_symbol(
  table: LetterTable,
  edit letters: List<Letter>,
  symbol: Frozen<Symbol>,
  before: Before,
  first: Printed,
) {
  proved require symbol.meaning is :printed(_, print)
    and table.entries.get(print) == Entry.written(symbol)
  proved require every letter in letters { is_from_table(table, letter) }
  claim every letter in letters { is_from_table(table, letter) }
  claim if describes(before, old letters)
      and (not symbol.is_a(:halant) or before.base == :consonant(first.emphasis))
      and symbol.meaning is :printed(_, print) {
    so_far = wording.with_gap(wording.of_letters(table, old letters), before.gap)
    wording.of_letters(table, letters) == wording.with_chars(table, so_far, print, first.emphasis)
  }

  Printed { block, emphasis, position, .. } = first
  if not symbol.is_a(:halant) {
    is_punctuation = symbol.is_a(:punctuation)
    letters.push(Letter {
      symbols: [symbol],
      gap: before.gap,
      block,
      emphasis,
      position,
      is_punctuation,
    })
  } else if before.base is :consonant(_) {
    edit last = letters[letters.size - 1]
    spec earlier = wording.of_letters(table, (old letters)[..(old letters).size - 1])
    spec consonant = wording.print_of(last.symbols)
    proof reads_in_two(
      table,
      wording.with_gap(earlier, last.gap),
      consonant,
      wording.print_of([symbol]),
      emphasis,
    )
    last.symbols.insert(0, symbol)
  }
}

fn add_helpers(table: LetterTable, edit letters: [Letter]) {
  proved require every letter in letters { is_from_table(table, letter) }
  claim every letter in letters { is_from_table(table, letter) }
  claim say_the_same(old letters, letters)

  for at in 0..letters.size {
    previous = if at > 0 and letters[at].gap == :joined { some(letters[at - 1]) } else { none }
    helper = helper_between(table, previous, letters[at]) else continue
    symbol = table.helper(helper) else continue  // A table needn't use every helper.
    match helper {
      :inherent_vowel => {
        proof helper_has_no_print(letters[at - 1].symbols, symbol)
        letters[at - 1].symbols.push(symbol)
      }
      :number | :after_number => letters[at].symbols.insert(0, symbol)
    }
  }
}

// `previous` is none at the start of a word.
fn helper_between(table: LetterTable, previous: Letter?, next: Letter) -> Helper? {
  before = previous else return if next.has(:digit) { :number } else { none }
  if next.has(:digit) {
    // An indicator may come wherever the emphasis changes, and it would end the number.
    return if before.has(:digit) and before.emphasis == next.emphasis { none } else { :number }
  }

  if before.has(:digit) and table.looks_like_digit(next.symbols[0].cells) { return :after_number }
  if before.is_bare_consonant() and next.has(:vowel) { return :inherent_vowel }
  none
}

fn find_run_ons(spellings: Spellings, edit letters: [Letter]) {
  claim letters.size == (old letters).size and every at, letter in letters {
    letter == Letter { ..(old letters)[at], runs_on: letter.runs_on }
  }

  for at in 1..letters.size {
    if letters[at].gap == :joined and letters[at].emphasis != letters[at - 1].emphasis {
      letters[at - 1].runs_on = runs_on(spellings, letters[at - 1..])
    }
  }
}

// Whether a reader would take the first of these letters to be longer than it is.
fn runs_on(spellings: Spellings, letters: [Letter]) -> Bool {
  var word = List<Cell>()
  for at, letter in letters {
    if at > 0 and (letter.gap != :joined or word.size >= spellings.longest) { break }
    for symbol in letter.symbols { word.extend(symbol.cells) }
  }

  spellings.has_longer(word, letters[0].symbols.sum(symbol => symbol.cells.size))
}

fn Letter.has(self, kind: Kind) -> Bool { @symbols.any(symbol => symbol.is_a(kind)) }

fn Letter.is_bare_consonant(self) -> Bool { @has(:consonant) and not @has(:halant) }
