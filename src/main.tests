// These tests run the real main on a simulated machine.
import server/scenarios { CommandResult, read_file, run_command, start_command, write_file }

const nepali: Str = embed "../samples/nepali.letters"
const house: Str = embed "../samples/house.rules"
const command = "book --letters letters --rules rules"

fn with_book(book: Str, scene: fn()) {
  files = [("book", book), ("letters", nepali), ("rules", house)]
  scenarios.run(main, autostart: false, files: files.map(x => (x.0, x.1.bytes)), scene)
}

fn with_blanks(braille: Str) -> Text { braille.replace(" ", "\u{2800}") }

fn failure(exit_code: u8, message: Str) -> CommandResult {
  CommandResult { exit_code, stderr: "braille: {message}\n" }
}

test "prints the braille, or saves it" with scenarios {
  with_book("म *घर* **२**\n", () => {
    expect run_command(command) == CommandResult { stdout: with_blanks("  ⠍ ⠸⠂⠣⠗ ⠸⠘⠆⠼⠃\n") }
    expect run_command("{command} --width 8 --out out") == CommandResult {}
    expect read_file("out") == with_blanks("  ⠍ ⠸⠂⠣⠗\n⠸⠘⠆⠼⠃\n")
  })
}

test "saves a proof copy beside the braille" with scenarios {
  with_book("म", () => {
    expect run_command("{command} {each("-p", "--proof")} proof")
      == CommandResult { stdout: with_blanks("  ⠍\n") }
    expect read_file("proof") is some(proof) and proof.contains("134   1:1   म consonant")
  })
}

test "writes BRF, and keeps the proof copy in Unicode" with scenarios {
  with_book("म *घर* **२**\n", () => {
    expect run_command("{command} --width 8 --brf --proof proof")
      == CommandResult { stdout: "  M _1<R\r\n_^2#B\r\n" }
    beside_brf = read_file("proof")
    expect run_command("{command} --width 8 --proof proof").exit_code == 0
    expect read_file("proof") == beside_brf
  })
}

test "the proof copy has every line of the braille, in order" with scenarios {
  with_book("म *घर*\n\nवन", () => {
    braille = run_command("{command} --width 5 --proof proof").stdout
    expect braille == with_blanks("  ⠍\n⠸⠂⠣⠗\n  ⠧⠝\n")
    proof = read_file("proof") else panic("the proof copy was saved")
    titles = proof.lines().filter(line => line.starts_with("Line "))
    expect titles.join("|")
      == with_blanks("Line_1:_  ⠍|Line_2:_⠸⠂⠣⠗|Line_3:_  ⠧⠝").replace("_", " ")
  })
}

test "writes headings, and a # that's a character" with scenarios {
  with_book("# कलम घर जल\n\\# जल #म\n## *घर\nकलम जल* ।\n", () => {
    write_file("letters", "{nepali}punctuation # 56-1456\n")
    expect run_command("{command} -w 14") == CommandResult {
      stdout: with_blanks("    ⠅⠇⠍ ⠣⠗\n      ⠚⠇\n  ⠰⠹ ⠚⠇ ⠰⠹⠍\n\n     ⠸⠶⠣⠗\n  ⠸⠶⠅⠇⠍ ⠚⠇⠸⠄ ⠲\n"),
    }
  })
}

test "the proof copy never takes the braille's place" with scenarios {
  with_book("म", () => {
    expect run_command("{command} --out new --proof ./new")
      == failure(2, "./new would overwrite new")
    expect read_file("new") == with_blanks("  ⠍\n")
  })
}

test "reports every unknown character, and leaves the old braille alone" with scenarios {
  with_book("म@\n\u{1b}@", () => {
    write_file("out", "old")
    expect run_command("{command} --out out") == CommandResult {
      exit_code: 1,
      stderr: "braille: book:1:2: unknown character @ (U+0040)\n"
        + "braille: book:2:1: unknown character U+001B\n"
        + "braille: book:2:2: unknown character @ (U+0040)\n",
    }

    expect read_file("out") == "old"
  })
}

test "refuses a book with a line that has no place to end, and writes nothing" with scenarios {
  with_book("जल\n\n— *कलम*\n", () => {
    write_file("rules", house.replace("continuation 5", "continuation 36"))
    message = "book:3:1: a line of 8 cells that begins here could only end at a space, "
      + "with cells that would be read as the continuation sign"
    expect run_command("{command} --width 8 --proof proof") == failure(1, message)
    expect read_file("proof") is none
  })
}

test "names the file that can't be used" with scenarios {
  with_book("म", () => {
    expect run_command("gone -l letters -r rules") == failure(2, "gone: no such file or folder")
    expect run_command("book -l rules -r rules").stderr
      .starts_with("braille: rules:4: italic isn't")
    write_file("empty", "")
    expect run_command("book -l letters -r empty") == failure(2, "empty: bold letter is missing")
    write_file("book", [0xff])
    expect run_command(command) == failure(2, "book: it isn't UTF-8 text")
  })
}

test "refuses a wrong command line" with scenarios {
  with_book("म", () => {
    expect run_command(each("book", "{command} --width 0")).exit_code == 2
    expect run_command("--help").stdout.contains("usage")
  })
}

test "never overwrites an input" with scenarios {
  with_book("म", () => {
    input = each("book", "letters", "rules")
    before = read_file(input)
    expect run_command("{command} {each("--out", "--proof")} ./{input}")
      == failure(2, "./{input} would overwrite {input}")
    expect read_file(input) == before
  })
}

test "says when the braille couldn't be saved" with scenarios {
  with_book("म", () => {
    expect run_command("{command} --out gone/out") == failure(3, "gone/out: no such file or folder")
  })
}

test "a reader that goes away ends the tool with 141" with scenarios {
  with_book("म", () => {
    process = start_command(command)
    process.close_output()
    expect process.wait_for_exit(1m) == 141
  })
}
