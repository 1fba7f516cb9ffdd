// Why pages read as the same run does without them. A page never begins in the middle of a heading,
// so a centered line at its top stands just where an empty one was dropped.
part of transcript

spec fn Transcript.is_laid_out(self, pagination: Paging?) -> Bool {
  is_whole(@draft)
    and takes_up(@lines, @draft.letters, @draft.letters.size)
    and @rows == paging.spaced(@lines)
    and is_paged(@rows, pagination, @pages)
}

// An empty row leads to a heading, and a heading's line follows that or another of its lines. A
// divided word goes on in the very next row.
spec fn may_follow(above: Row, row: Row, letters: [Letter]) -> Bool {
  match (above, row) {
    (:empty, :empty) => false
    (:empty, :text(line)) => line.block != :text
    (:text(before), :empty) => letters.get(before.end)?.gap == :paragraph
    (:text(before), :text(line)) =>
      letters.get(before.end)?.gap == line.gap and (line.block == :text or before.block != :text)
  }
}

spec fn is_in_order(rows: [Row], letters: [Letter]) -> Bool {
  rows.last() is not some(:empty) and every at, row in rows {
    (if row is :text(line) { is_line_of(line, letters) } else { true })
      and (at == 0 or may_follow(rows[at - 1], row, letters))
  }
}

proof fn spaces_in_order(lines: [Line], letters: [Letter], count: Int) {
  require takes_up(lines, letters, count)
  claim is_in_order(paging.spaced(lines), letters)
  claim paging.spaced(lines).last() == lines.last().map(line => Row.text(line))

  if lines.last() is some(line) {
    spaces_in_order(lines[..lines.size - 1], letters, line.start)
  }
}

proof fn reads_rows_in_two(
  draft: Draft,
  rows: [Row],
  start: Int,
  end: Int,
  style: Style,
  policy: Policy,
) {
  require 0 <= start <= end <= rows.size
  claim read_rows(draft, rows[..end], style, policy) == read_lines(
    read_rows(draft, rows[..start], style, policy),
    draft.tokens_in(rows[start..end]),
    style,
    policy,
  )
}

// What a reader makes of the first `count` pages.
spec fn Transcript.read_pages(self, count: Int, style: Style) -> Reader {
  tokens = @pages.first_items(max(count, 0)).map(page => @draft.tokens_in(@rows_on(page)))
  read_pages(tokens, style, @draft.rules.policy(style))
}

proof fn reads_pages(transcript: Transcript, most: Int, count: Int, style: Style) {
  require is_whole(transcript.draft) and is_in_order(transcript.rows, transcript.draft.letters)
  require paging.is_cut(transcript.rows, most, transcript.pages)
  require 0 <= count <= transcript.pages.size
  claim transcript.read_pages(count, style) == read_rows(
    transcript.draft,
    transcript.rows.first_items(transcript.pages.get(count - 1)?.end else 0),
    style,
    transcript.draft.rules.policy(style),
  )
  decreases count

  if count > 0 {
    draft = transcript.draft
    rows = transcript.rows
    policy = transcript.draft.rules.policy(style)
    page = transcript.pages[count - 1]
    end = transcript.pages.get(count - 2)?.end else 0
    reads_pages(transcript, most, count - 1, style)
    prove paging.is_good_page(rows, most, page.start, page.end)
    if count > 1 {
      prove paging.is_good_page(rows, most, transcript.pages[count - 2].start, end)
    }

    before = transcript.read_pages(count - 1, style)
    tokens = draft.tokens_in(rows[page.start..page.end])
    if rows[page.start] is :text(line) { shows_its_margin(draft, line) }
    top = if page_reading.margin_of(tokens[0]) > 2 {
      cross(before, :paragraph, policy)
    } else {
      before
    }

    reads_one_more(draft, rows[..end], :empty, style, policy)
    prove top == read_rows(draft, rows[..page.start], style, policy)
    prove transcript.read_pages(count, style) == read_lines(top, tokens, style, policy)
    reads_rows_in_two(draft, rows, page.start, page.end, style, policy)
  }
}

proof fn reads_past_pages(transcript: Transcript, pagination: Paging?, style: Style) {
  require transcript.is_laid_out(pagination)
  claim transcript.read_back(style)
    == read_rows(transcript.draft, transcript.rows, style, transcript.draft.rules.policy(style))

  spaces_in_order(transcript.lines, transcript.draft.letters, transcript.draft.letters.size)
  if pagination is some(asked) {
    reads_pages(transcript, asked.lines, transcript.pages.size, style)
  }
}

proof fn ends_pages_well(transcript: Transcript, pagination: Paging?) {
  require transcript.is_laid_out(pagination)
  claim every at in 0..transcript.pages.size - 1 { transcript.ends_well(transcript.pages[at]) }

  spaces_in_order(transcript.lines, transcript.draft.letters, transcript.draft.letters.size)
}
