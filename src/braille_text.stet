// Writes a transcript as text, in Unicode braille or as BRF.
import ./cells { Cell, Format }
import ./paging { Page, Row }
import ./transcript { Transcript }

spec fn cells_in(transcript: Transcript, row: Row) -> List<Cell> {
  if row is :text(line) { transcript.draft.line_cells(line) } else { [] }
}

spec fn codes_of(transcript: Transcript, rows: [Row], format: Format) -> List<Int> {
  rows.flat_map(row => cells.line_codes(cells_in(transcript, row), format))
}

// A page has its number's line before its rows, and a form feed after them.
spec fn page_codes(transcript: Transcript, page: Page, format: Format) -> List<Int> {
  text = codes_of(transcript, transcript.rows_on(page), format)
  if page.number is some(number) {
    cells.line_codes(number.line_cells(), format) + text + [12]
  } else {
    text
  }
}

pub fn write(transcript: Transcript, format: Format = :unicode) -> Text {
  // The text is each page's lines, and a form feed after a numbered one. The cells are the same in
  // either format.
  claim utf8_chars(result)
    == transcript.pages.flat_map(page => page_codes(transcript, page, format))

  var text = ""
  for page in transcript.pages { text.add(page_text(transcript, page, format)) }
  text
}

fn page_text(transcript: Transcript, page: Page, format: Format) -> Text {
  claim utf8_chars(result) == page_codes(transcript, page, format)

  var text = ""
  rows = transcript.rows[page.start..page.end]
  for at, row in rows {
    invariant utf8_chars(text) == codes_of(transcript, rows[..at], format)

    text.add(
      cells.as_line(if row is :text(line) { transcript.draft.cells_on(line) } else { [] }, format)
    )
  }

  number = page.number else return text
  cells.as_line(number.cells(), format) + text + "\u{c}"
}
