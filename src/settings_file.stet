// What the letter table and the rules have in common: each line is a few fields with spaces between
// them, and blank lines and those that begin with # are skipped.
import ./cells { Cells }

// A line that isn't skipped.
pub data Statement { line: Int, fields: List<Text> }

// `line` is none if the mistake is something that the file leaves out.
pub data Mistake { line: Int?, message: Text }

pub fn statements(text: Str) -> List<Statement> {
  var found = List<Statement>()
  for index, line in text.lines() {
    if line.is_blank() or line.trim().starts_with("#") { continue }
    found.push(Statement { line: index + 1, fields: line.words().map(field => "{field}") })
  }

  found
}

pub fn Statement.mistake(self, message: Str) -> Mistake { Mistake { line: @line, message } }

pub fn Statement.cells(self, dots: Str) -> Cells {
  cells.parse(dots) else fail @mistake("expected dots from 1 to 6, such as 45-23, but found {dots}")
}
