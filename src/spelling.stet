// Turns print characters into braille letters, with no indicators yet.
part proofs/spelling

import unicode
import ./book { Gap, Position, Problem }
import ./cells { Cell }
import ./emphasis { Emphasis }
import ./letter_table { Entry, Helper, Kind, LetterTable, Symbol }
import ./markup { Printed }
import ./reach { Spellings }
import ./wording { Wording }

pub type Symbols = List<Frozen<Symbol>> where it.size > 0

// One entry of the table, such as a consonant, a vowel sign or a comma, along with any halant or
// helper sign that goes with it. Neither an indicator nor a line break ever falls inside a letter.
pub data Letter {
  symbols: Symbols,
  gap: Gap,
  emphasis: Emphasis,
  position: Position,
  is_punctuation: Bool,
  // The emphasis changes after this letter, and its cells and the next ones spell a longer letter.
  runs_on: Bool = false,
}

pub data Spelling { letters: List<Letter>, problems: List<Problem> }

data Match { size: Size, entry: Entry }

pub spec fn is_known(table: LetterTable, char: Char) -> Bool {
  any print, _ in table.entries { print.has(char) }
}

// Its symbols are the table's own, and it counts as punctuation just if the table says so.
pub spec fn is_from_table(table: LetterTable, letter: Letter) -> Bool {
  (every symbol in letter.symbols {
    if symbol.meaning is :printed(_, print) { table.entries.get(print) == Entry.written(symbol) }
  })
    and letter.is_punctuation
      == any symbol in letter.symbols { symbol.meaning is :printed(:punctuation, _) }
}

// No vowel is written as two letters: one that ends in a vowel is never joined to one that begins
// with a vowel sign.
pub spec fn keeps_vowels_whole(letters: [Letter]) -> Bool {
  every at in 1..letters.size {
    not (letters[at].gap == :joined
      and wording.ends_in_vowel(wording.print_of(letters[at - 1].symbols))
      and wording.begins_with_vowel_sign(wording.print_of(letters[at].symbols)))
  }
}

pub fn spell(table: LetterTable, printed: [Printed]) -> Spelling {
  // Each character that's in none of the table's entries is reported where it stands.
  claim every one in printed {
    is_known(table, one.char) or any problem in result.problems { problem.position == one.position }
  }

  // The letters have each character once and in order, with its emphasis and the gap before it.
  claim if result.problems.is_empty() {
    wording.of_letters(table, result.letters).chars == wording.of_print(table, printed).chars
  }

  claim every letter in result.letters { is_from_table(table, letter) }
  claim if result.problems.is_empty() { keeps_vowels_whole(result.letters) }

  var letters = List<Letter>(), problems = List<Problem>()
  var at = 0, gap = Gap.joined, follows_unknown = false, follows_vowel = false
  while at < printed.size {
    invariant if follows_unknown { not problems.is_empty() }
    invariant if problems.is_empty() {
      wording.with_gap(wording.of_letters(table, letters), gap)
        == wording.of_print(table, printed[..at])
    }

    // No vowel is split so far, and one that ends the last letter hasn't been forgotten.
    invariant if problems.is_empty() { keeps_vowels_whole(letters) }
    invariant if problems.is_empty() and letters.last() is some(last) {
      wording.print_of(last.symbols).size > 0
        and if gap == :joined and wording.ends_in_vowel(wording.print_of(last.symbols)) {
          follows_vowel
        }
    }

    first = printed[at]
    gap = gap.widest(first.gap)  // An ignored character passes its gap on to the next letter.
    if first.gap != :joined {
      follows_unknown = false
      follows_vowel = false
    }

    found = longest_match(table, printed[at..]) else {
      problems.push(Problem { position: first.position, message: unknown_message(first.char) })
      check_vowels(edit problems, edit follows_vowel, printed[at..at + 1])
      gap = :space  // No halant may reach back over a problem to an earlier consonant.
      follows_unknown = true
      at += 1
      continue
    }

    used = printed[at..at + found.size]
    spec print = used.map(one => one.char)
    proof reads_entry(table, printed, at, print)
    if found.entry is :written(symbol) {
      check_vowels(edit problems, edit follows_vowel, used)
      stray_halant = add_symbol(table, edit letters, symbol, Printed { ..first, gap })

      // An unknown character may well be a consonant, so a halant on it isn't blamed.
      if stray_halant is some(problem) and not follows_unknown { problems.push(problem) }
      gap = if stray_halant is none { :joined } else { :space }
      follows_unknown = false
    } else {
      // Ignored characters don't keep two vowels apart.
      check_vowels(edit problems, edit follows_vowel, used.filter(one => is_vowel(one.char)))
      proof skips_ignored(
        table,
        wording.with_gap(wording.of_letters(table, letters), gap),
        print,
        first.emphasis,
      )
    }

    at += found.size
  }

  spec bare = letters
  add_helpers(table, edit letters)
  find_run_ons(Spellings(table), edit letters)
  proof same_wording(table, bare, letters)
  Spelling { letters, problems }
}

// An entry can't reach across a space or a change of emphasis, since a letter has just one.
fn longest_match(table: LetterTable, rest: [Printed]) -> Match? {
  claim if result is some(found) {
    0 < found.size <= rest.size and every i in 0..found.size { is_known(table, rest[i].char) }
  }

  claim if result is some(found) { is_match(table, rest, found) }

  var print = List<Char>(), found: Match? = none
  for at, next in rest.first_items(table.longest_entry) {
    invariant is_spelled_at(rest, 0, print)

    if at > 0 and (next.gap != :joined or next.emphasis != rest[0].emphasis) { break }
    print.push(next.char)
    if table.entries.get(print) is some(entry) { found = Match { size: at + 1, entry } }
  }

  found
}

fn unknown_message(char: Char) -> Text {
  code = "U+{Int(char).hex(4).upper_ascii()}"
  "unknown character " + if unicode.is_printable(char) { "{char} ({code})" } else { code }
}

fn is_vowel_sign(char: Char) -> Bool { char is '\u{093e}'..='\u{094c}' }

fn is_vowel(char: Char) -> Bool { is_vowel_sign(char) or char is '\u{0905}'..='\u{0914}' }

// A vowel that's typed in two parts can look like one, as काे does like को. `used` has the
// characters of one entry, so only its first can be a part that's cut off from the vowel before it.
fn check_vowels(edit problems: List<Problem>, edit follows_vowel: Bool, used: [Printed]) {
  first = used.first() else return
  if follows_vowel and is_vowel_sign(first.char) {
    message = "this vowel sign follows a vowel, so it needs retyping or an entry for both"
    problems.push(Problem { position: first.position, message })
  }

  follows_vowel = is_vowel(used[used.size - 1].char)
}

// `table` is only there for the claims.
fn add_symbol(
  table: LetterTable,
  edit letters: List<Letter>,
  symbol: Frozen<Symbol>,
  printed: Printed,
) -> Problem? {
  proved require symbol.meaning is :printed(_, print)
    and table.entries.get(print) == Entry.written(symbol)
  proved require every letter in letters { is_from_table(table, letter) }
  claim every letter in letters { is_from_table(table, letter) }
  claim if result is none and symbol.meaning is :printed(_, print) {
    before = wording.with_gap(wording.of_letters(table, old letters), printed.gap)
    wording.of_letters(table, letters) == wording.with_chars(table, before, print, printed.emphasis)
  }

  Printed { gap, emphasis, position, .. } = printed
  if not symbol.is_a(:halant) {
    is_punctuation = symbol.is_a(:punctuation)
    letters.push(Letter { symbols: [symbol], gap, emphasis, position, is_punctuation })
    return none
  }

  if gap == :joined and edit letters.last() is some(last) and last.is_bare_consonant() {
    if last.emphasis != emphasis {
      return Problem { position, message: "emphasis changes between a consonant and its halant" }
    }

    spec earlier = wording.of_letters(table, (old letters)[..(old letters).size - 1])
    spec consonant = wording.print_of(last.symbols)
    proof reads_in_two(
      table,
      wording.with_gap(earlier, last.gap),
      consonant,
      wording.print_of([symbol]),
      emphasis,
    )
    last.symbols.insert(0, symbol)
    return none
  }

  Problem { position, message: "this halant doesn't follow a consonant" }
}

fn add_helpers(table: LetterTable, edit letters: [Letter]) {
  proved require every letter in letters { is_from_table(table, letter) }
  claim every letter in letters { is_from_table(table, letter) }
  claim say_the_same(old letters, letters)

  for at in 0..letters.size {
    previous = if at > 0 and letters[at].gap == :joined { some(letters[at - 1]) } else { none }
    helper = helper_between(table, previous, letters[at]) else continue
    symbol = table.helper(helper) else continue  // A table needn't use every helper.
    match helper {
      :inherent_vowel => {
        proof helper_has_no_print(letters[at - 1].symbols, symbol)
        letters[at - 1].symbols.push(symbol)
      }
      :number | :after_number => letters[at].symbols.insert(0, symbol)
    }
  }
}

// `previous` is none at the start of a word.
fn helper_between(table: LetterTable, previous: Letter?, next: Letter) -> Helper? {
  before = previous else return if next.has(:digit) { :number } else { none }
  if next.has(:digit) {
    // An indicator may come wherever the emphasis changes, and it would end the number.
    return if before.has(:digit) and before.emphasis == next.emphasis { none } else { :number }
  }

  if before.has(:digit) and table.looks_like_digit(next.symbols[0].cells) { return :after_number }
  if before.is_bare_consonant() and next.has(:vowel) { return :inherent_vowel }
  none
}

fn find_run_ons(spellings: Spellings, edit letters: [Letter]) {
  claim letters.size == (old letters).size and every at, letter in letters {
    letter == Letter { ..(old letters)[at], runs_on: letter.runs_on }
  }

  for at in 1..letters.size {
    if letters[at].gap == :joined and letters[at].emphasis != letters[at - 1].emphasis {
      letters[at - 1].runs_on = runs_on(spellings, letters[at - 1..])
    }
  }
}

// Whether a reader would take the first of these letters to be longer than it is.
fn runs_on(spellings: Spellings, letters: [Letter]) -> Bool {
  var word = List<Cell>()
  for at, letter in letters {
    if at > 0 and (letter.gap != :joined or word.size >= spellings.longest) { break }
    for symbol in letter.symbols { word.extend(symbol.cells) }
  }

  spellings.has_longer(word, letters[0].symbols.sum(symbol => symbol.cells.size))
}

fn Letter.has(self, kind: Kind) -> Bool { @symbols.any(symbol => symbol.is_a(kind)) }

fn Letter.is_bare_consonant(self) -> Bool { @has(:consonant) and not @has(:halant) }
