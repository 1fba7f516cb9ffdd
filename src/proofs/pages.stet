// Why pages read as the same run does without them. A page never begins in the middle of a heading,
// so a centered line at its top stands just where an empty one was dropped.
part of transcript

spec fn Transcript.is_laid_out(self, pages: Paging?) -> Bool {
  is_whole(@draft)
    and takes_up(@lines, @draft.letters, @draft.letters.size)
    and @rows == paging.spaced(@lines)
    and is_paged(@rows, pages, @sheets)
}

// An empty row leads to a heading, and a heading's line follows that or another of its lines. A
// divided word goes on in the very next row.
spec fn may_follow(above: Row, row: Row, letters: [Letter]) -> Bool {
  match (above, row) {
    (:empty, :empty) => false
    (:empty, :text(line)) => line.block != :text
    (:text(before), :empty) => letters.get(before.end)?.gap == :paragraph
    (:text(before), :text(line)) =>
      letters.get(before.end)?.gap == line.gap and (line.block == :text or before.block != :text)
  }
}

spec fn is_in_order(rows: [Row], letters: [Letter]) -> Bool {
  rows.last() is not some(:empty) and every at, row in rows {
    (if row is :text(line) { is_line_of(line, letters) } else { true })
      and (at == 0 or may_follow(rows[at - 1], row, letters))
  }
}

proof fn spaces_in_order(lines: [Line], letters: [Letter], count: Int) {
  require takes_up(lines, letters, count)
  claim is_in_order(paging.spaced(lines), letters)
  claim paging.spaced(lines).last() == lines.last().map(line => Row.text(line))

  if lines.last() is some(line) {
    spaces_in_order(lines[..lines.size - 1], letters, line.start)
  }
}

proof fn reads_rows_in_two(
  draft: Draft,
  rows: [Row],
  start: Int,
  end: Int,
  style: Style,
  policy: Policy,
) {
  require 0 <= start <= end <= rows.size
  claim read_rows(draft, rows[..end], style, policy) == read_lines(
    read_rows(draft, rows[..start], style, policy),
    draft.tokens_in(rows[start..end]),
    style,
    policy,
  )
}

// What a reader makes of the first `count` sheets.
spec fn Transcript.read_sheets(self, count: Int, style: Style) -> Reader {
  pages = @sheets.first_items(max(count, 0)).map(sheet => @draft.tokens_in(@rows_on(sheet)))
  read_pages(pages, style, @draft.rules.policy(style))
}

proof fn reads_sheets(transcript: Transcript, most: Int, count: Int, style: Style) {
  require is_whole(transcript.draft) and is_in_order(transcript.rows, transcript.draft.letters)
  require paging.is_cut(transcript.rows, most, transcript.sheets)
  require 0 <= count <= transcript.sheets.size
  claim transcript.read_sheets(count, style) == read_rows(
    transcript.draft,
    transcript.rows.first_items(transcript.sheets.get(count - 1)?.end else 0),
    style,
    transcript.draft.rules.policy(style),
  )
  decreases count

  if count > 0 {
    draft = transcript.draft
    rows = transcript.rows
    policy = transcript.draft.rules.policy(style)
    sheet = transcript.sheets[count - 1]
    end = transcript.sheets.get(count - 2)?.end else 0
    reads_sheets(transcript, most, count - 1, style)
    prove paging.is_good_page(rows, most, sheet.start, sheet.end)
    if count > 1 {
      prove paging.is_good_page(rows, most, transcript.sheets[count - 2].start, end)
    }

    before = transcript.read_sheets(count - 1, style)
    page = draft.tokens_in(rows[sheet.start..sheet.end])
    if rows[sheet.start] is :text(line) { shows_its_margin(draft, line) }
    top = if page_reading.margin_of(page[0]) > 2 {
      cross(before, :paragraph, policy)
    } else {
      before
    }

    reads_one_more(draft, rows[..end], :empty, style, policy)
    prove top == read_rows(draft, rows[..sheet.start], style, policy)
    prove transcript.read_sheets(count, style) == read_lines(top, page, style, policy)
    reads_rows_in_two(draft, rows, sheet.start, sheet.end, style, policy)
  }
}

proof fn reads_past_pages(transcript: Transcript, pages: Paging?, style: Style) {
  require transcript.is_laid_out(pages)
  claim transcript.read_back(style)
    == read_rows(transcript.draft, transcript.rows, style, transcript.draft.rules.policy(style))

  spaces_in_order(transcript.lines, transcript.draft.letters, transcript.draft.letters.size)
  if pages is some(asked) {
    reads_sheets(transcript, asked.lines, transcript.sheets.size, style)
  }
}

proof fn ends_pages_well(transcript: Transcript, pages: Paging?) {
  require transcript.is_laid_out(pages)
  claim every at in 0..transcript.sheets.size - 1 { transcript.ends_well(transcript.sheets[at]) }

  spaces_in_order(transcript.lines, transcript.draft.letters, transcript.draft.letters.size)
}
