import ./braille_text
import ./helpers { house, listed, nepali }
import ./indicator_rules
import ./letter_table

// Blank cells are shown as spaces.
fn braille(text: Str, width: Size = 40, rules: Str = house, table: Str = nepali) -> Text {
  transcript = transcribe(text, letter_table.parse(table), indicator_rules.parse(rules), width)
  braille_text.write(transcript).replace("\u{2800}", " ")
}

fn refusal(text: Str, width: Size = 40, rules: Str = house, table: Str = nepali) -> Text {
  _ = braille(text, width, rules, table) catch e {
    Refused(refused) = e else panic("the table and the rules are valid")
    return listed(refused.problems)
  }

  "none"
}

fn continuing_with(dots: Str) -> Text { house.replace("continuation 5", "continuation {dots}") }

test "writes each form with the house's cells" {
  expect braille("") == ""
  expect braille("*म* **घर** *कल*म") == "  ⠸⠆⠍ ⠸⠘⠂⠣⠗ ⠸⠂⠅⠇⠸⠄⠍\n"
  expect braille("***म घर गए***।") == "  ⠸⠘⠶⠸⠶⠍ ⠣⠗ ⠛⠁⠑⠸⠄⠸⠘⠄⠲\n"
}

test "neighboring spans merge, even across paragraphs" {
  expect braille(each("*म घर\n\nवन*", "*म* _घ_*र*\n\n\n*वन*")) == "  ⠸⠶⠍ ⠣⠗\n  ⠸⠶⠧⠝⠸⠄\n"
}

test "an opening indicator moves to the next line with its letter" {
  expect braille("कलम *घर*", 9) == "  ⠅⠇⠍\n⠸⠂⠣⠗\n"
  expect braille("कलम *घर*", 10) == "  ⠅⠇⠍ ⠸⠂⠣⠗\n"
  expect braille("कलम*घर*", 8) == "  ⠅⠇⠍⠐\n⠸⠂⠣⠗\n"
}

test "broken markup doesn't hide an unknown character" {
  expect refusal("@ *क\n%")
    == "1:1 unknown character @ (U+0040)|1:3 this * is never closed|2:1 unknown character % (U+0025)"
}

test "a width that's too small is reported" {
  expect refusal("क ***म***", 5) == "1:6 this letter and its signs don't fit on a line of 5 cells"
}

test "letters that spell an indicator are refused" {
  english = house.replace("456-45-", "45-")
  expect braille("**भात** भ ।", rules: english) == "  ⠘⠂⠘⠜⠞ ⠘ ⠲\n"
  expect refusal("म **भँगेरा**", rules: english)
    == "1:5 the cells 45-3 here would be read as the bold word-end sign"
  expect refusal("कऋ", rules: house.replace("456-23\n", "1235\n"))
    == "1:2 the cells 1235 here would be read as the italic letter sign"
}

test "letters that spell an indicator are refused wherever their word is divided" {
  english = house.replace("456-45-", "45-").replace("456-", "46-")
  says = "the cells 45-3 here would be read as the bold word-end sign"
  expect refusal("**कलभँम**", each(7, 8, 9, 40), english) == "1:5 {says}"
  expect refusal("# **कलभँम**", each(11, 12, 13), english) == "1:7 {says}"
  expect refusal("भँकभँकभँ भँ", each(4..12), english) == "1:1 {says}|1:4 {says}|1:7 {says}|1:10 {says}"
}

test "an indicator can be spelled over three lines, or by a shorter one and the next line" {
  expect refusal("घ मकलमघ", each(3, 40), house.replace("456-23\n", "13-123-134-126\n"))
    == "1:4 the cells 13-123-134-126 here would be read as the italic letter sign"
  expect refusal("*कल*मक", each(9, 40), house.replace("456-23\n", "456-3-134\n"))
    == "1:3 the cells 456-3-134 here would be read as the italic letter sign"
}

test "the continuation sign can complete an indicator too" {
  english = continuing_with("3").replace("456-45-", "45-")
  says = "the cells 45-3 here would be read as the bold word-end sign"
  expect refusal("कभकलभँ", 40, english) == "1:5 {says}"
  expect refusal("कभकलभँ", 5, english) == "1:2 {says}|1:5 {says}"
  expect refusal("कभँकल", 5, english) == "1:2 {says}"
}

test "one indicator may begin another, unless the next letter completes it" {
  doubled = house.replace("456-2\n", "46\n").replace("456-2356", "46-46")
  expect braille("*म म म* वा *घर*", rules: doubled) == "  ⠨⠨⠍ ⠍ ⠍⠸⠄ ⠧⠜ ⠨⠣⠗\n"
  expect refusal("*खर*", rules: doubled)
    .starts_with("1:2 the cells 46-46 here would be read as the italic passage sign")
}

test "a letter that would run on into the next gets a word sign and an ending" {
  expect braille("*॥* *।*। *।* ।") == "  ⠸⠆⠲⠲ ⠸⠂⠲⠸⠄⠲ ⠸⠆⠲ ⠲\n"
  expect braille("*२* *ण*ब *ण*ा") == "  ⠸⠆⠼⠃ ⠸⠂⠼⠸⠄⠃ ⠸⠆⠼⠜\n"
  expect braille("५*ज* ५*\u{0902}*ज") == "  ⠼⠑⠸⠆⠰⠚ ⠼⠑⠸⠂⠰⠸⠄⠚\n"
}

test "a word can't seem to go on to the next line" {
  hyphen = continuing_with("36")
  expect braille("घर- कलम", 7, hyphen) == "  ⠣⠗⠤\n⠤ ⠅⠇⠍\n"
  expect braille("*घरघरघ*", 7, hyphen) == "  ⠸⠂⠣⠗⠤\n⠣⠗⠣\n"
  expect braille("*घर-* कलम", 7, hyphen) == "  ⠸⠂⠣⠗⠤\n⠤ ⠅⠇⠍\n"
}

test "several letters can spell the continuation sign, if they're on one line" {
  two_cells = continuing_with("36-2")
  expect braille("क*-*, कलम", 7, two_cells) == "  ⠅⠤⠂\n⠸⠆⠤⠤⠂\n⠂ ⠅⠇⠍\n"
  expect braille("*क*-, कलम", 7, two_cells) == "  ⠸⠆⠅⠤⠂\n⠤⠂ ⠅⠇⠍\n"
  expect braille("क-, कलमकल", 6, two_cells) == "  ⠅⠤⠤⠂\n⠂\n⠅⠇⠍⠅⠇\n"
}

test "an indicator can spell the continuation sign, or keep a letter from doing so" {
  expect braille("म *म म म* कलम", 13, continuing_with("3")) == "  ⠍ ⠸⠶⠍ ⠍\n⠍⠸⠄ ⠅⠇⠍\n"
  expect braille("*म म म-* कलम", 12, continuing_with("36")) == "  ⠸⠶⠍ ⠍ ⠍⠤⠸⠄\n⠅⠇⠍\n"
}

test "a line doesn't end at a space with the cells of the continuation sign" {
  hyphen = continuing_with("36")
  expect braille("जल घर- कलम", 10, hyphen) == "  ⠚⠇\n⠣⠗⠤ ⠅⠇⠍\n"
  expect braille("जल घर — कलम", 12, hyphen) == "  ⠚⠇\n⠣⠗ ⠤⠤ ⠅⠇⠍\n"
}

test "emphasis on those cells doesn't refuse the book" {
  expect braille("*जल घर- कलम जल*", 12, continuing_with("36")) == "  ⠸⠶⠚⠇\n⠣⠗⠤ ⠅⠇⠍ ⠚⠇⠸⠄\n"
}

test "a word that would fit on a line is divided if no space will do" {
  hyphen = continuing_with("36")
  expect braille("घर- कलम", 8, hyphen) == "  ⠣⠗⠤ ⠅⠤\n⠇⠍\n"
  expect braille("घर- कलम", 5, hyphen) == "  ⠣⠗⠤\n⠤ ⠅⠇⠍\n"
  expect braille("घरकलम", 5, hyphen) == "  ⠣⠗⠤\n⠅⠇⠍\n"
}

test "a paragraph may end with the cells of the continuation sign" {
  hyphen = continuing_with("36")
  expect braille("जल *घर-*\n\nकलम", 10, hyphen) == "  ⠚⠇ ⠸⠂⠣⠗⠤\n  ⠅⠇⠍\n"
  expect braille("जल घर-", 8, hyphen) == "  ⠚⠇ ⠣⠗⠤\n"
}

const stuck_at_mark =
  "the line that begins here can't stop at its marked line end, since the cells "
    + "before the mark are the continuation sign's; the rules need another sign"

test "a line that can't end at its mark isn't blamed on a space or the width" {
  hyphen = continuing_with("36")
  expect refusal("घर—\\\nजल", each(5, 40, 1000), hyphen) == "1:3 {stuck_at_mark}"
  expect refusal("— —\\\nजल", 7, hyphen) == "1:1 {stuck_at_mark}"
}

test "a line that doesn't fit as far as its mark is refused like any other" {
  hyphen = continuing_with("36")
  expect refusal("— —\\\nजल", 6, hyphen)
    .starts_with("1:1 a line of 6 cells that begins here could only end at a space")
  expect refusal("—\\\nजल", 3, hyphen)
    == "1:1 this letter and its signs don't fit on a line of 3 cells"
}

test "a word can't seem to go on past a marked line end" {
  hyphen = continuing_with("36")
  expect refusal("जल घर-\\\nकलम", 40, hyphen) == "1:6 {stuck_at_mark}"
  expect braille("जल घर-\\\n\nकलम-\\", 40, hyphen) == "  ⠚⠇ ⠣⠗⠤\n  ⠅⠇⠍⠤\n"
  expect braille("जल घर-,\\\nकलम", 40, continuing_with("36-2")) == "  ⠚⠇\n⠣⠗⠤⠤⠂\n⠂\n⠅⠇⠍\n"
}

test "a danda that stands alone only begins a line if its word has no room for it" {
  expect braille("म घर ।", 6) == "  ⠍\n⠣⠗ ⠲\n"
  expect braille("कलमा ।", 6) == "  ⠅⠇⠍⠜\n⠲\n"
  expect braille("म घर (म)", 6) == "  ⠍ ⠣⠗\n⠶⠍⠶\n"
}

test "a stretch of punctuation alone stays with its word, as one danda does" {
  expect braille("“कलम कलम ।” घर", 10) == "  ⠦⠅⠇⠍\n⠅⠇⠍ ⠲⠴ ⠣⠗\n"
  expect braille("म घर ?!”", 8) == "  ⠍\n⠣⠗ ⠦⠖⠴\n"
  expect braille("म घर ।”\n\nम", 7) == "  ⠍\n⠣⠗ ⠲⠴\n  ⠍\n"
}

test "punctuation may begin a line if its word has no room, or if it begins a word or a paragraph" {
  expect braille("कलमकलम ।” घर", 10) == "  ⠅⠇⠍⠅⠇⠍\n⠲⠴ ⠣⠗\n"
  expect braille("म घर (“म", 7) == "  ⠍ ⠣⠗\n⠶⠦⠍\n"
  expect braille("म घर\n\n।”", 7) == "  ⠍ ⠣⠗\n  ⠲⠴\n"
}

test "a heading is centered with its signs, and any odd cell is on the right" {
  expect braille("# घर\nम", 10) == "    ⠣⠗\n  ⠍\n"
  expect braille("## कलम", 10) == "   ⠅⠇⠍\n"
  expect braille("# *घर*", 11) == "   ⠸⠂⠣⠗\n"
}

test "a heading's lines have six cells less, and no indent" {
  expect braille("# कलम घर", 12) == "   ⠅⠇⠍ ⠣⠗\n"
  expect braille("# कलम घर", 11) == "    ⠅⠇⠍\n    ⠣⠗\n"
  expect braille("# कलमकलम", 11) == "   ⠅⠇⠍⠅⠐\n    ⠇⠍\n"
  expect refusal("# म", each(1, 6))
    == "1:3 this letter and its signs don't fit on a heading's line of 0 cells"
  expect refusal("# - *म*", 9, continuing_with("36"))
    .starts_with("1:3 a heading's line of 3 cells that begins here could only end at a space")
}

test "a heading with no letters is refused" {
  expect refusal("म\n{each("# ", "##  \t", "# \u{200d}")}\nम") == "2:1 this heading has no letters"
  expect refusal("# \n# @\n## ")
    == "1:1 this heading has no letters|2:3 unknown character @ (U+0040)|3:1 this heading has no letters"
  expect braille("\u{200d}\n# \u{200d} ।", 7) == "   ⠲\n"
}

test "a heading of ignored characters is only blamed if it has no other problem or letter" {
  table = "{nepali.replace("letter ा 345", "")}ignore U+093E"
  expect refusal("# \u{200d} \u{093e}\n# \u{200d} म\n# \u{200d}\nम", table: table)
    == "1:1 this heading has no letters|3:1 this heading has no letters"
  expect refusal("# \u{200d}\u{094d}") == "1:4 this halant doesn't follow a consonant"
  expect refusal("# \u{093e}\u{093e}", table: table).starts_with("1:4 this vowel sign follows")
}

test "any other # has to be in the table" {
  expect refusal("#म\n\\# म\n#")
    == "1:1 unknown character # (U+0023)|2:1 unknown character # (U+0023)|3:1 unknown character # (U+0023)"
}

test "an empty line goes before each heading but the book's first line" {
  expect braille("\n\n# म\n## घर जल\nम\n# म", 9) == "    ⠍\n\n   ⠣⠗\n   ⠚⠇\n  ⠍\n\n    ⠍\n"
}

test "a passage sign is repeated at a heading, but not on its later lines" {
  expect braille("*म\n# घर कलम\nम*", 11) == "  ⠸⠶⠍\n\n   ⠸⠶⠣⠗\n    ⠅⠇⠍\n  ⠸⠶⠍⠸⠄\n"
}

test "a mark is no letter for a heading, and no consonant for a halant" {
  expect refusal("# \\\nम") == "1:1 this heading has no letters"
  expect refusal("क\\\n\u{094d}") == "2:1 this halant doesn't follow a consonant"
}
