// Places in a book, and what can be wrong there.

// Both count from 1, and a column is one character.
pub data Position { line: Int, column: Int }

pub fn Position.text(self) -> Text { "{@line}:{@column}" }

// Where the next character would be. One is added so that a line with nothing on it yet counts.
pub fn position_after(text: Str) -> Position {
  longer = "{text}."
  lines = longer.lines()
  Position { line: lines.size, column: lines[lines.size - 1].char_count() }
}

// What separates a character from the one before it. A book's first character has `paragraph`.
// A `line_end` is a space at which the book says that the braille line has to end. The book
// says so with a backslash, which is called a mark.
pub type Gap = joined | space | line_end | paragraph

// The gap that's left when two of them meet with nothing in between.
pub fn Gap.widest(self, other: Gap) -> Gap {
  if Int(self) >= Int(other) { self } else { other }
}

// The kinds of paragraph.
pub type Block = text | heading | chapter_heading

pub data Problem { position: Position, message: Text }
