// These tests run the real main on a simulated machine.
import server/scenarios { CommandResult, read_file, run_command, start_command, write_file }
import ./helpers { house, nepali }

const command = "book --letters letters --rules rules"

fn with_book(book: Str, scene: fn()) {
  files = [("book", book), ("letters", nepali), ("rules", house)]
  scenarios.run(main, autostart: false, files: files.map(x => (x.0, x.1.bytes)), scene)
}

fn with_blanks(braille: Str) -> Text { braille.replace(" ", "\u{2800}") }

fn failure(exit_code: u8, message: Str) -> CommandResult {
  CommandResult { exit_code, stderr: "braille: {message}\n" }
}

test "prints the braille, or saves it" with scenarios {
  with_book("म *घर* **२**\n", () => {
    expect run_command(command) == CommandResult { stdout: with_blanks("  ⠍ ⠸⠂⠣⠗ ⠸⠘⠆⠼⠃\n") }
    expect run_command("{command} --width 8 --out out") == CommandResult {}
    expect read_file("out") == with_blanks("  ⠍ ⠸⠂⠣⠗\n⠸⠘⠆⠼⠃\n")
  })
}

test "saves a proof copy beside the braille" with scenarios {
  with_book("म", () => {
    expect run_command("{command} {each("-p", "--proof")} proof")
      == CommandResult { stdout: with_blanks("  ⠍\n") }
    expect read_file("proof") is some(proof) and proof.contains("134   1:1   म consonant")
  })
}

test "writes BRF, and keeps the proof copy in Unicode" with scenarios {
  with_book("म *घर* **२**\n", () => {
    expect run_command("{command} --width 8 --brf --proof proof")
      == CommandResult { stdout: "  M _1<R\r\n_^2#B\r\n" }
    beside_brf = read_file("proof")
    expect run_command("{command} --width 8 --proof proof").exit_code == 0
    expect read_file("proof") == beside_brf
  })
}

test "the proof copy has every line of the braille, in order" with scenarios {
  with_book("म *घर*\n\nवन", () => {
    braille = run_command("{command} --width 5 --proof proof").stdout
    expect braille == with_blanks("  ⠍\n⠸⠂⠣⠗\n  ⠧⠝\n")
    proof = read_file("proof") else panic("the proof copy was saved")
    titles = proof.lines().filter(line => line.starts_with("Line "))
    expect titles.join("|")
      == with_blanks("Line_1:_  ⠍|Line_2:_⠸⠂⠣⠗|Line_3:_  ⠧⠝").replace("_", " ")
  })
}

test "writes headings, and a # that's a character" with scenarios {
  with_book("# कलम घर जल\n\\# जल #म\n## *घर\nकलम जल* ।\n", () => {
    write_file("letters", "{nepali}punctuation # 56-1456\n")
    expect run_command("{command} -w 14") == CommandResult {
      stdout: with_blanks("    ⠅⠇⠍ ⠣⠗\n      ⠚⠇\n  ⠰⠹ ⠚⠇ ⠰⠹⠍\n\n     ⠸⠶⠣⠗\n  ⠸⠶⠅⠇⠍ ⠚⠇⠸⠄ ⠲\n"),
    }
  })
}

// What's printed for this book, with blank cells shown as spaces and form feeds as |.
fn expect_printed(book: Str, options: Str, braille: Str) {
  with_book(book, () => {
    expect run_command("{command} {options}")
      == CommandResult { stdout: with_blanks(braille).replace("|", "\u{c}") }
  })
}

test "each style follows its own threshold, closing and habit at a paragraph" with scenarios {
  with_book("*घर जल\n\nकलम घर*मा\n\n**घर\n\nजल**\n", () => {
    rules = house
      .replace("italic paragraphs   repeat", "italic paragraphs continue")
      .replace("italic passage-end  456-3", "italic last-word 456-2")
      .replace("bold threshold    3", "bold threshold 2")
    write_file("rules", rules)
    expect run_command(command)
      == CommandResult { stdout: with_blanks("  ⠸⠶⠣⠗ ⠚⠇\n  ⠅⠇⠍ ⠸⠂⠣⠗⠸⠄⠍⠜\n  ⠸⠘⠶⠣⠗\n  ⠸⠘⠶⠚⠇⠸⠘⠄\n") }
  })
}

test "places halants, inherent vowels and the signs of numbers" with scenarios {
  expect_printed(
    "कर्म क्षमा क्\u{200d}ष कए २०जल २,३ २*३*४\n",
    "-w 40",
    "  ⠅⠈⠗⠍ ⠟⠍⠜ ⠈⠅⠯ ⠅⠁⠑ ⠼⠃⠚⠰⠚⠇ ⠼⠃⠂⠼⠉ ⠼⠃⠸⠆⠼⠉⠼⠙\n",
  )
}

test "bold goes outside italic, and plain punctuation keeps spans apart" with scenarios {
  expect_printed(
    "*।*। ***म*** ***घर***मा *घर*, *जल*, *कलम*\n",
    "-w 40",
    "  ⠸⠂⠲⠸⠄⠲ ⠸⠘⠆⠸⠆⠍ ⠸⠘⠂⠸⠂⠣⠗⠸⠄⠸⠘⠄⠍⠜ ⠸⠂⠣⠗⠸⠄⠂\n⠸⠂⠚⠇⠸⠄⠂ ⠸⠂⠅⠇⠍\n",
  )
}

test "two times signs make a span, and an ignored separator joins two words" with scenarios {
  with_book("२*३ र ४*५\n\n२\\*३ र ४\\*५\n\n*घर\u{2028}जल कलम*\n", () => {
    write_file("letters", "{nepali}ignore U+2028\n")
    expect run_command(command) == CommandResult {
      stdout: with_blanks("  ⠼⠃⠸⠶⠼⠉ ⠗ ⠼⠙⠸⠄⠼⠑\n  ⠼⠃⠔⠔⠼⠉ ⠗ ⠼⠙⠔⠔⠼⠑\n  ⠸⠂⠣⠗⠚⠇ ⠸⠂⠅⠇⠍\n"),
    }
  })
}

test "a passage runs on past a page's number" with scenarios {
  expect_printed(
    "*कलम घर जल कलम घर जल कलम* ।\n",
    "-w 10 --page-lines 3 --first-page 9",
    "        ⠼⠊\n  ⠸⠶⠅⠇⠍ ⠣⠗\n⠚⠇ ⠅⠇⠍ ⠣⠗\n|       ⠼⠁⠚\n⠚⠇ ⠅⠇⠍⠸⠄ ⠲\n|",
  )
}

test "a heading stays with its text, and a chapter begins a page" with scenarios {
  expect_printed(
    "# घर\n\nजल\n\n## कलम\n\nम\n\n# जल\n# म\n\nघर\n",
    "-w 12 --page-lines 5",
    "          ⠼⠁\n     ⠣⠗\n  ⠚⠇\n|          ⠼⠃\n    ⠅⠇⠍\n  ⠍\n|          ⠼⠉\n     ⠚⠇\n\n     ⠍\n  ⠣⠗\n|",
  )
}

test "a divided word stays on one page" with scenarios {
  expect_printed(
    "जल\n\nघर कलमकलमकलम म\n",
    "-w 8 --page-lines 4",
    "      ⠼⠁\n  ⠚⠇\n  ⠣⠗\n|      ⠼⠃\n⠅⠇⠍⠅⠇⠍⠅⠐\n⠇⠍ ⠍\n|",
  )
}

test "an empty book has no pages" with scenarios {
  expect_printed(each("", "\n \n"), "--page-lines 2 --brf", "")
}

test "writes pages as BRF, with 0 to 9 if the table lacks the other digits" with scenarios {
  with_book("# घर\n\n**कलम** 12 ।\n\n## जल\n", () => {
    write_file("letters", nepali.replace("digit ०", "# digit ०"))
    expect run_command("{command} -w 12 --page-lines 4 --brf") == CommandResult {
      stdout: "          #A\r\n     <R\r\n  _^1KLM\r\n#AB 4\r\n\u{c}          #B\r\n     JL\r\n\u{c}",
    }
  })
}

fn expect_nothing_written(options: Str, result: CommandResult) {
  expect run_command("{command} {options} --proof proof {each("", "--out out")}") == result
  expect read_file("out") is none and read_file("proof") is none
}

test "refuses a heading with no letters" with scenarios {
  with_book("घर\n## \nजल\n", () => {
    expect_nothing_written("-w 40", failure(1, "book:2:1: this heading has no letters"))
  })
}

test "refuses a halant whose emphasis isn't its consonant's" with scenarios {
  with_book("जल *क*\u{094d}म\n", () => {
    message = "book:1:7: emphasis changes between a consonant and its halant"
    expect_nothing_written("-w 40", failure(1, message))
  })
}

test "refuses a book that would have a page with no text" with scenarios {
  with_book("म\n\n## घर\n\nकलमकलमकलमकलम\n", () => {
    message = "a page of 3 lines that begins here could only end with a heading or a divided word"
    expect_nothing_written("-w 10 --page-lines 3", failure(1, "book:3:4: {message}"))
  })
}

test "refuses pages if the table has no full set of digits" with scenarios {
  with_book(each("घर\n", ""), () => {
    write_file("letters", nepali.replace("digit ९ 24", "").replace("digit 9 24", ""))
    message = "letters: page numbers need all of the digits ० to ९, or all of 0 to 9"
    expect_nothing_written("-w 10 --page-lines 25", failure(2, message))
    expect run_command(command).exit_code == 0
  })
}

test "refuses pages if a later number is wider than the line" with scenarios {
  with_book("घर\n\nजल\n", () => {
    message = "page number 1000 doesn't fit on a line of 4 cells"
    expect_nothing_written("-w 4 --page-lines 2 --first-page 999", failure(2, message))
  })
}

test "refuses wrong options for pages" with scenarios {
  with_book("म", () => {
    options = each("--page-lines 1", "--page-lines 2 --first-page 0", "--first-page 1")
    result = run_command("{command} {options}")
    expect result.exit_code == 2 and result.stdout == ""
  })
}

test "the proof copy gives each line's page, and explains the numbers" with scenarios {
  with_book("म\n## त\n# म", () => {
    options = "-w 7 --page-lines 4 --first-page 12 --brf --proof proof"
    expect run_command("{command} {options}").exit_code == 0
    proof = (read_file("proof") else panic("the proof copy was saved")).replace("\u{2800}", "_")
    expect proof.lines().filter(line => line.starts_with("Page ")).join("|")
      == "Page 12, line 1: ____⠼⠁⠃|Page 12, line 2: __⠍|Page 13, line 1: ____⠼⠁⠉|"
        + "Page 13, line 2: ___⠞|Page 13, line 3: |Page 13, line 4: ___⠍"
    expect proof.contains(
      """
           4  _     0           sets the page number at the right edge
           5  ⠼     3456        number sign of page number 12
           6  ⠁     1           १ digit of page number 12
           7  ⠃     12          २ digit of page number 12
        """.trim()
    )
    expect not proof.contains("\u{c}")
  })
}

test "keeps the lines of a poem" with scenarios {
  expect_printed("घर जल\\\nकलम\\\nम ।\n\nजल  \nघर\n", "-w 20", "  ⠣⠗ ⠚⠇\n⠅⠇⠍\n⠍ ⠲\n  ⠚⠇ ⠣⠗\n")
}

test "spans run on and merge over marked line ends" with scenarios {
  expect_printed(
    "*घर\\\nजल*\\\n*कलम* म\n\n**घर\\\nजल**\n",
    "-w 20",
    "  ⠸⠶⠣⠗\n⠚⠇\n⠅⠇⠍⠸⠄ ⠍\n  ⠸⠘⠂⠣⠗\n⠸⠘⠂⠚⠇\n",
  )
}

test "the text between marks is broken as usual, and a danda may follow one" with scenarios {
  expect_printed(
    "कलम घर जल\\\nम कलमकलमकलम\\\n। घर\n",
    "-w 8",
    "  ⠅⠇⠍ ⠣⠗\n⠚⠇\n⠍\n⠅⠇⠍⠅⠇⠍⠅⠐\n⠇⠍\n⠲ ⠣⠗\n",
  )
}

test "marks make no empty line, and do nothing at a paragraph's edge" with scenarios {
  expect_printed(
    "\\\nघर \\ \t\r\n\\\n  जल\\\n\n## म\\\nकलम\\",
    "-w 12",
    "  ⠣⠗\n⠚⠇\n\n     ⠍\n  ⠅⠇⠍\n",
  )
}

test "any other backslash is a character, which has to be in the table" with scenarios {
  with_book("घर\\\nजल\\ म\n", () => {
    expect_nothing_written("-w 20", failure(1, "book:2:3: unknown character \\ (U+005C)"))
    write_file("book", "घर\\\\\nजल\\\\\\\nम\\क\n")
    write_file("letters", "{nepali}punctuation \\ 56-34\n")
    expect run_command("{command} -w 20")
      == CommandResult { stdout: with_blanks("  ⠣⠗⠰⠌ ⠚⠇⠰⠌\n⠍⠰⠌⠅\n") }
  })
}

test "a page may end at a marked line end" with scenarios {
  with_book("*घर\\\nजल\\\nकलम*\\\nम\n", () => {
    expect run_command("{command} -w 10 --page-lines 3 --brf") == CommandResult {
      stdout: "        #A\r\n  _7<R\r\nJL\r\n\u{c}        #B\r\nKLM_'\r\nM\r\n\u{c}",
    }
  })
}

test "the proof copy never takes the braille's place" with scenarios {
  with_book("म", () => {
    expect run_command("{command} --out new --proof ./new")
      == failure(2, "./new would overwrite new")
    expect read_file("new") == with_blanks("  ⠍\n")
  })
}

test "reports every unknown character, and leaves the old braille alone" with scenarios {
  with_book("म@\n\u{1b}@", () => {
    write_file("out", "old")
    expect run_command("{command} --out out") == CommandResult {
      exit_code: 1,
      stderr: "braille: book:1:2: unknown character @ (U+0040)\n"
        + "braille: book:2:1: unknown character U+001B\n"
        + "braille: book:2:2: unknown character @ (U+0040)\n",
    }

    expect read_file("out") == "old"
  })
}

test "refuses a vowel that's typed in two parts, unless the table has it" with scenarios {
  with_book("काे को अामा आमा कमाए माँ\n", () => {
    expect run_command(command)
      == CommandResult { stdout: with_blanks("  ⠅⠕ ⠅⠕ ⠜⠍⠜ ⠜⠍⠜ ⠅⠍⠜⠑ ⠍⠜⠄\n") }
    write_file("letters", nepali.replace("letter ाे 135", ""))
    write_file("book", "जल\nकाे घर\n")
    message = "this vowel sign follows a vowel, so it needs retyping or an entry for both"
    expect_nothing_written("-w 40", failure(1, "book:2:3: {message}"))
  })
}

test "refuses a book with a line that has no place to end, and writes nothing" with scenarios {
  with_book("जल\n\n— *कलम*\n", () => {
    write_file("rules", house.replace("continuation 5", "continuation 36"))
    message = "book:3:1: a line of 8 cells that begins here could only end at a space, "
      + "with cells that would be read as the continuation sign"
    expect run_command("{command} --width 8 --proof proof") == failure(1, message)
    expect read_file("proof") is none
  })
}

test "refuses a divided word that spells an indicator, with or without pages" with scenarios {
  with_book("**कलभँम**\n", () => {
    write_file("rules", house.replace("456-45-", "45-").replace("456-", "46-"))
    message = "book:1:5: the cells 45-3 here would be read as the bold word-end sign"
    expect_nothing_written(
      "-w 8 {each("", "--page-lines 2", "--page-lines 3")}",
      failure(1, message),
    )
  })
}

test "names the file that can't be used" with scenarios {
  with_book("म", () => {
    expect run_command("gone -l letters -r rules") == failure(2, "gone: no such file or folder")
    expect run_command("book -l rules -r rules").stderr
      .starts_with("braille: rules:4: italic isn't")
    write_file("empty", "")
    expect run_command("book -l letters -r empty") == failure(2, "empty: bold letter is missing")
    write_file("book", [0xff])
    expect run_command(command) == failure(2, "book:1:1: it isn't UTF-8 text")
  })
}

test "gives the place of a Windows quote" with scenarios {
  with_book("", () => {
    write_file("book", concat(["जल\n".repeat(5000), "घर ", [0x93]]))
    expect_nothing_written("-w 40", failure(2, "book:5001:4: it isn't UTF-8 text"))
  })
}

// Each is one character, or a line's end.
table Good    | text: Str {
  ascii       | "a"
  tab         | "\t"
  two_bytes   | "é"
  three_bytes | "घ"
  vowel_sign  | "\u{093e}"
  four_bytes  | "😀"
  replacement | "\u{fffd}"
  lf          | "\n"
  cr_lf       | "\r\n"
}

// A stray byte, a character that's cut off, one that's too long, a surrogate, and UTF-16's mark.
const damage: List<List<u8>> = [
  [0x93],
  [0xe0, 0xa4],
  [0xc0, 0x80],
  [0xed, 0xa0, 0x80],
  [0xff, 0xfe],
]

test "the first bad byte of any file has its line and column" (
  before: List<Good>,
  after: List<u8>,
  has_byte_order_mark: Bool,
) with scenarios {
  var text = if has_byte_order_mark { "\u{feff}" } else { "" }, line = 1, column = 1
  for good in before {
    text.add(good.text)
    if good is :lf | :cr_lf {
      line += 1
      column = 1
    } else {
      column += 1
    }
  }

  with_book("म", () => {
    // The files are read in the opposite order, so each one's damage hides the last one's.
    for file in ["book", "rules", "letters"] {
      for bad in damage {
        write_file(file, concat([text, bad, if after.is_empty() { "" } else { " " }, after]))
        expect run_command(command) == failure(2, "{file}:{line}:{column}: it isn't UTF-8 text")
      }
    }
  })
}

test "refuses a wrong command line" with scenarios {
  with_book("म", () => {
    expect run_command(each("book", "{command} --width 0")).exit_code == 2
    expect run_command("--help").stdout.contains("usage")
  })
}

test "never overwrites an input" with scenarios {
  with_book("म", () => {
    input = each("book", "letters", "rules")
    before = read_file(input)
    output = each(input, "./{input}")
    expect run_command("{command} {each("--out", "--proof")} {output}")
      == failure(2, "{output} would overwrite {input}")
    expect read_file(input) == before
  })
}

test "says when the braille couldn't be saved" with scenarios {
  with_book("म", () => {
    expect run_command("{command} --out gone/out") == failure(3, "gone/out: no such file or folder")
  })
}

test "a reader that goes away ends the tool with 141" with scenarios {
  with_book("म", () => {
    process = start_command(command)
    process.close_output()
    expect process.wait_for_exit(1m) == 141
  })
}
