// Generates runs of vowels, and tables whose entries cover or ignore any part of them.
import /src/letter_table
import /src/markup { Printed }
import /src/spelling

type Class = sign | full_vowel | other

// Each range of vowels has its first and last character, and its neighbors on both sides.
table Key  | text: Str  | class: Class {
  short_a  | "\u{0904}" | :other
  a        | "\u{0905}" | :full_vowel
  au       | "\u{0914}" | :full_vowel
  ka       | "\u{0915}" | :other
  avagraha | "\u{093d}" | :other
  aa_sign  | "\u{093e}" | :sign
  e_sign   | "\u{0947}" | :sign
  au_sign  | "\u{094c}" | :sign
  halant   | "\u{094d}" | :other
  joiner   | "\u{200d}" | :other
  space    | " "        | :other
  marker   | "_"        | :other
}

fn class_of(char: Char) -> Class {
  Key.all.first_where(key => key.text == "{char}")?.class else :other
}

type Length = Int where 1 <= it <= 3
type Treatment = written | ignored | missing

// What the table does with some characters of the book, so that its entries are often used.
data Listing { start: u8, length: Length, treatment: Treatment }

fn print_of(printed: [Printed]) -> Text { printed.map(one => "{one.char}").join("") }

fn treatments_for(printed: [Printed], listings: [Listing]) -> Map<Text, Treatment> {
  var treatments = Map.of(printed, one => ("{one.char}", Treatment.written))
  treatments["\u{200d}"] = :ignored
  if printed.is_empty() { return treatments }
  for listing in listings {
    listed = printed[Int(listing.start) % printed.size..].first_items(listing.length)
    treatments[print_of(listed)] = listing.treatment
  }

  treatments
}

// The characters that one entry is used for begin at `start`. An unknown one stands by itself.
data Use { start: Size, is_ignored: Bool }

fn uses_for(printed: [Printed], treatments: Map<Text, Treatment>) -> List<Use> {
  var uses = List<Use>()
  while uses.size < printed.size {
    start = uses.size
    var size = 1, is_ignored = false
    for length in 1..=min(3, printed.size - start) {
      part = printed[start..start + length]
      if part[1..].all(one => one.gap == :joined and one.emphasis == part[0].emphasis)
          and treatments.get(print_of(part)) is some(treatment)
          and treatment != :missing {
        size = length
        is_ignored = treatment == :ignored
      }
    }

    uses.grow_by(size, Use { start, is_ignored })
  }

  uses
}

// Looks back from a vowel sign, past any ignored characters, for a vowel of another entry.
fn is_split(printed: [Printed], uses: [Use], at: Size) -> Bool {
  if class_of(printed[at].char) != :sign { return false }
  for before in reverse 0..at {
    if printed[before + 1].gap != :joined { return false }
    if class_of(printed[before].char) != :other { return uses[before] != uses[at] }
    if not uses[before].is_ignored { return false }
  }

  false
}

test "a vowel sign is reported just if it follows a vowel of another entry" (
  keys: List<Key>,
  listings: List<Listing>,
) {
  printed = markup.parse(keys.map(key => key.text).join("")).printed
  treatments = treatments_for(printed, listings)
  entries = treatments.map((print, treatment) => match treatment {
    :written => "letter {print} 1\n"
    :ignored => "ignore {print}\n"
    :missing => ""
  })

  uses = uses_for(printed, treatments)
  var expected = List<Text>()
  for at, one in printed {
    if is_split(printed, uses, at) { expected.push(one.position.text()) }
  }

  reported = spelling.spell(letter_table.parse(entries.join("")), printed).problems
    .filter(problem => problem.message.contains("retyping"))
  expect reported.map(problem => problem.position.text()) == expected
}
