// The braille command. This is the only module that reads or writes anything.
import cli
import io
import ./book { position_after }
import ./braille_text
import ./cells { Format }
import ./indicator_rules
import ./letter_table { LetterTable }
import ./page_numbers { TooWide }
import ./paging { FirstPage, PageLines, Paging }
import ./proof_copy
import ./refusals { Refused }
import ./settings_file { Mistake }
import ./transcript

// Writes a book in uncontracted braille, with indicators for its bold and italics.
data Options {
  book: cli.File,
  letters: cli.File,       // the letter table
  rules: cli.File,         // the indicator rules
  width: Width = 40,       // cells on a line
  page_lines: PageLines?,  // make numbered pages of at most this many lines
  first_page: FirstPage?,  // the first page's number, if it isn't 1
  brf: Bool,               // write the braille as ASCII, for an embosser
  out: cli.File?,          // where to write the braille, in place of standard output
  proof: cli.File?,        // where to write a proof copy, which explains each sign
} where first_page is none or page_lines is not none, "--first-page needs --page-lines"

Options is cli.Cli {
  book as "BOOK",
  letters as "-l --letters",
  rules as "-r --rules",
  width as "-w --width",
  out as "-o --out",
  proof as "-p --proof"
}

const standard_output: Path = "/dev/stdout"

type Width = Int where it >= 1

table Trouble | exit_code: u8 {
  book        | 1
  setup       | 2
  output      | 3
}

data Failure { trouble: Trouble, messages: List<Text> }

fn unusable(error: io.Error) -> Failure {
  Failure { trouble: :setup, messages: [error.unquoted()] }
}

fn read(file: cli.File) -> Text {
  bytes = io.read(file.path()) catch e { fail unusable(e) }
  if bytes.find_invalid_utf8() is some(bad) {
    place = position_after(bytes[..bad].utf8() else panic("all before the first bad byte is text"))
    fail Failure {
      trouble: :setup,
      messages: ["{file.text()}:{place.text()}: it isn't UTF-8 text"],
    }
  }

  bytes.into_text() else panic("no byte is bad")
}

fn mistake_in(file: cli.File, mistake: Mistake) -> Failure {
  place = if mistake.line is some(line) { "{file.text()}:{line}" } else { "{file.text()}" }
  Failure { trouble: :setup, messages: ["{place}: {mistake.message}"] }
}

fn refusal_of(book: cli.File, refused: Refused) -> Failure {
  messages =
    refused.problems.map(problem => "{book.text()}:{problem.position.text()}: {problem.message}")
  Failure { trouble: :book, messages }
}

fn unfit_number(number: TooWide, width: Width) -> Failure {
  line = "a line of {width.with_noun("cell", "cells")}"
  Failure { trouble: :setup, messages: ["page number {number.value} doesn't fit on {line}"] }
}

fn paging_for(options: Options, table: LetterTable) -> Paging? {
  lines = try options.page_lines
  numerals = page_numbers.numerals_in(table) else {
    message = "page numbers need all of the digits ० to ९, or all of 0 to 9"
    fail mistake_in(options.letters, Mistake { line: none, message })
  }

  Paging { lines, first: options.first_page else 1, numerals }
}

fn check_distinct(output: cli.File?, kept: cli.File) {
  written = output else return
  is_same = io.is_same_file(written.path(), kept.path()) catch e { fail unusable(e) }
  if is_same {
    fail Failure { trouble: :setup, messages: ["{written.text()} would overwrite {kept.text()}"] }
  }
}

// The shell may have sent standard output to this file. A terminal or a pipe has nothing to lose.
fn check_not_printed_to(file: cli.File) {
  claim if succeeds { is_safe_from_printing(file) }

  is_printed_to = {
    io.is_same_file(standard_output, file.path()) and io.stat(file.path())?.kind == :file
  } catch e {
    fail unusable(e)
  }

  if is_printed_to {
    fail Failure { trouble: :setup, messages: ["{file.text()} is also standard output"] }
  }
}

fn check_outputs_differ(options: Options) {
  proof = options.proof else return
  if options.out is some(out) { return check_distinct(proof, out) }

  // Under these names, the proof copy is printed after the braille, and replaces nothing.
  if proof.text() is not "/dev/stdout" | "/dev/fd/1" { check_not_printed_to(proof) }
}

fn write(file: cli.File?, fill: fn(fn([u8]) fails io.Error) fails io.Error) {
  io.save_or_print(file?.path(), fill) catch e {
    fail Failure { trouble: :output, messages: [e.unquoted()] }
  }
}

// The system has said that standard output isn't this file, or that this isn't a regular file.
spec fn is_safe_from_printing(file: cli.File) -> Bool {
  io.is_same_file(standard_output, file.path()) returned false
    or any io.stat(path) returned found { path == file.path() and found?.kind != :file }
}

fn run(options: Options) {
  // Nothing is written for a book that was refused.
  claim before io.save_or_print(_, _) { transcript.transcribe returned _ }
  claim never uses files except [files.read, io.save_or_print]

  // A file is only saved once it has been found to be none of the inputs.
  claim before io.save_or_print(output, _) {
    if output is some(path) {
      io.is_same_file(path, options.book.path()) returned false
        and io.is_same_file(path, options.letters.path()) returned false
        and io.is_same_file(path, options.rules.path()) returned false
    }
  }

  // Nothing is written until it's known that printing can't change an input either.
  claim before io.save_or_print(_, _) {
    is_safe_from_printing(options.book)
      and is_safe_from_printing(options.letters)
      and is_safe_from_printing(options.rules)
  }

  for input in [options.book, options.letters, options.rules] {
    check_distinct(options.out, input)
    check_distinct(options.proof, input)
    check_not_printed_to(input)
  }

  check_outputs_differ(options)

  letters_text = read(options.letters)
  table = letter_table.parse(letters_text) catch e { fail mistake_in(options.letters, e) }
  pagination = paging_for(options, table)
  rules_text = read(options.rules)
  rules = indicator_rules.parse(rules_text) catch e { fail mistake_in(options.rules, e) }
  text = read(options.book)
  done = transcript.transcribe(text, table, rules, options.width, pagination) catch e {
    fail match e {
      Refused(refused) => refusal_of(options.book, refused)
      TooWide(number) => unfit_number(number, options.width)
    }
  }

  format: Format = if options.brf { :brf } else { :unicode }
  write(options.out, add => add(braille_text.write(done, format)))
  if options.proof is none { return }

  // Two names for one new file can only be noticed now that it exists.
  check_outputs_differ(options)
  write(options.proof, add => proof_copy.explain(done, part => add(part)))
}

fn main() -> u8 {
  options = cli.read<Options>("braille") catch e { return cli.report(e) }
  run(options) catch failure {
    for message in failure.messages { io.print_error("braille: {message}") }
    return failure.trouble.exit_code
  }

  0
}
