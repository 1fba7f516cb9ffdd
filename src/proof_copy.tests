import ./helpers { house, nepali }
import ./indicator_rules
import ./letter_table

// Blank cells are shown as underscores.
fn proof_of(text: Str, width: Size = 40, rules: Str = house) -> Text {
  done =
    transcript.transcribe(text, letter_table.parse(nepali), indicator_rules.parse(rules), width)
  var proof = ""
  explain(done, part => proof.add(part))
  proof.replace("\u{2800}", "_")
}

test "explains each sign of a passage that runs over two paragraphs" {
  expect proof_of("*म* _त_\n\n*छु*।") == """
    Line 1: __⠸⠶⠍_⠞
    cell  sign  dots      book  meaning
       1  _     0               paragraph indent
       2  _     0               paragraph indent
       3  ⠸⠶    456-2356  1:2   italic passage begins: 3 words in 1:2-3:3, threshold 3
       5  ⠍     134       1:2   म consonant (italic)
       6  _     0               space
       7  ⠞     2345      1:6   त consonant (italic)

    Line 2: __⠸⠶⠡⠥⠸⠄⠲
    cell  sign  dots      book  meaning
       1  _     0               paragraph indent
       2  _     0               paragraph indent
       3  ⠸⠶    456-2356  3:2   italic passage goes on in this paragraph: 3 words in 1:2-3:3, threshold 3
       5  ⠡     16        3:2   छ consonant (italic)
       6  ⠥     136       3:3   ◌ु letter (italic)
       7  ⠸⠄    456-3     3:3   italic passage ends
       9  ⠲     256       3:5   । punctuation


    """
}

test "explains short spans, and the signs that print doesn't have" {
  proof = proof_of("***५***ज **भए**को *म* सत्कारकासाथमा", 14)
  expect proof.contains(
    each(
      "1:4   bold for one letter: 1 word in 1:4-1:4, threshold 3\n",
      "1:4   number sign\n",
      "५ digit (bold italic)\n",
      "the number ends, so the next cell isn't a digit\n",
      "bold word begins: 1 word in 1:12-1:13, threshold 3\n",
      "inherent vowel, between a consonant and a full vowel\n",
      "bold ends before the word does\n",
      "italic for one letter: 1 word in 1:20-1:20, threshold 3\n",
      "halant, written before its consonant\n",
    )
  )
  expect proof_of("कलमकलम", 6).contains("⠐     5     1:4   the word goes on in the next line\n")
}

test "explains the sign before a passage's last word" {
  rules = house.replace("italic passage-end  456-3", "italic last-word 456-2")
  expect proof_of("*म त छु*", rules: rules)
    .contains("1:6   italic passage has this as its last word")
}

test "explains the blanks before a heading" {
  expect proof_of("# म त", 10) == """
    Line 1: ___⠍_⠞
    cell  sign  dots  book  meaning
       1  _     0           centers the heading
       2  _     0           centers the heading
       3  _     0           centers the heading
       4  ⠍     134   1:3   म consonant
       5  _     0           space
       6  ⠞     2345  1:5   त consonant


    """
}

test "lists and counts the empty line before a heading" {
  expect proof_of("म\n# त", 7)
    .contains("म consonant\n\nLine 2: \nempty line before a heading\n\nLine 3: ___⠞\n")
}
