// Writes a transcript as text, in Unicode braille or as BRF.
import ./cells { Cell, Format }
import ./paging { Row, Sheet }
import ./transcript { Transcript }

spec fn cells_in(transcript: Transcript, row: Row) -> List<Cell> {
  if row is :text(line) { transcript.draft.row(line) } else { [] }
}

spec fn codes_of(transcript: Transcript, rows: [Row], format: Format) -> List<Int> {
  rows.flat_map(row => cells.line_codes(cells_in(transcript, row), format))
}

// A page has its number's line before its rows, and a form feed after them.
spec fn sheet_codes(transcript: Transcript, sheet: Sheet, format: Format) -> List<Int> {
  text = codes_of(transcript, transcript.rows_on(sheet), format)
  if sheet.number is some(number) {
    cells.line_codes(number.row(), format) + text + [12]
  } else {
    text
  }
}

pub fn write(transcript: Transcript, format: Format = :unicode) -> Text {
  // The text is each sheet's lines, and a form feed after a page. The cells are the same in either
  // format.
  claim utf8_chars(result)
    == transcript.sheets.flat_map(sheet => sheet_codes(transcript, sheet, format))

  var text = ""
  for sheet in transcript.sheets { text.add(sheet_text(transcript, sheet, format)) }
  text
}

fn sheet_text(transcript: Transcript, sheet: Sheet, format: Format) -> Text {
  claim utf8_chars(result) == sheet_codes(transcript, sheet, format)

  var text = ""
  rows = transcript.rows[sheet.start..sheet.end]
  for at, row in rows {
    invariant utf8_chars(text) == codes_of(transcript, rows[..at], format)

    text.add(
      cells.as_line(if row is :text(line) { transcript.draft.cells_on(line) } else { [] }, format)
    )
  }

  number = sheet.number else return text
  cells.as_line(number.cells(), format) + text + "\u{c}"
}
