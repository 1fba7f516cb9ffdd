// Why the written lines read back. This shows that a reader
// leaves each letter in the state that `reading.mode_at` gives for its marks.
part of transcript

// The line runs past no paragraph's end or marked line end, and its margin shows what kind of line
// it is.
spec fn is_line_of(line: Line, letters: [Letter]) -> Bool {
  line.start < line.end <= letters.size
    and (every at in line.start + 1..line.end { letters[at].gap is :joined | :space })
    and line.gap == letters[line.start].gap
    and if line.block == :text {
      line.margin == if line.gap == :paragraph { 2 } else { 0 }
    } else {
      line.margin > 2
    }
}

// The lines take up the first `count` letters in order, and a paragraph's are all of one kind.
spec fn takes_up(lines: [Line], letters: [Letter], count: Int) -> Bool {
  (lines.last()?.end else 0) == count and every index, line in lines {
    line.start == (if index == 0 { 0 } else { lines[index - 1].end })
      and is_line_of(line, letters)
      and (index == 0 or line.gap == :paragraph or line.block == lines[index - 1].block)
  }
}

spec fn mode_at(draft: Draft, style: Style, policy: Policy, at: Int) -> Mode {
  reading.mode_at(slots_for(draft.letters, style), marks_in(draft, style), policy, at)
}

spec fn marks_in(draft: Draft, style: Style) -> List<Marks> {
  if style == :bold { draft.bold.marks } else { draft.italic.marks }
}

spec fn is_whole(draft: Draft) -> Bool {
  draft.bold.marks.size == draft.letters.size and draft.italic.marks.size == draft.letters.size
}

spec fn found_in(draft: Draft, style: Style, policy: Policy, count: Int) -> List<Found> {
  if not (is_whole(draft) and 0 < count <= draft.letters.size) { return [] }
  at = count - 1
  found_in(draft, style, policy, at) + [
    Found {
      symbols: draft.letters[at].symbols,
      gap: if at == 0 { :paragraph } else { as_read(draft.letters[at].gap) },
      mode: mode_at(draft, style, policy, at),
      has_passage_sign: marks_in(draft, style)[at].opening == :passage,
    },
  ]
}

// A reader who has passed `count` letters and their endings.
spec fn reader_at(draft: Draft, style: Style, policy: Policy, count: Int) -> Reader {
  is_open =
    0 < count <= marks_in(draft, style).size and marks_in(draft, style)[count - 1].ending is none
  Reader {
    found: found_in(draft, style, policy, count),
    mode: if is_open {
      reading.across(mode_at(draft, style, policy, count - 1), :joined, policy)
    } else {
      :plain
    },
    gap: if count == 0 { :paragraph } else { :joined },
    has_passage_sign: false,
  }
}

proof fn reads_in_two(reader: Reader, a: [Token], b: [Token], style: Style, policy: Policy) {
  claim read_tokens(reader, a + b, style, policy)
    == read_tokens(read_tokens(reader, a, style, policy), b, style, policy)
  decreases b.size

  if b.size > 0 { reads_in_two(reader, a, b[..b.size - 1], style, policy) }
}

proof fn reads_openings(reader: Reader, own: Style, marks: Marks, style: Style, policy: Policy) {
  claim read_tokens(reader, opening_tokens(own, marks), style, policy)
    == if own == style {
      Reader {
        ..reader,
        mode: reading.opened(reader.mode, marks),
        has_passage_sign: reader.has_passage_sign or marks.opening == :passage,
      }
    } else {
      reader
    }
}

proof fn reads_letter(draft: Draft, at: Int, style: Style, policy: Policy) {
  require is_whole(draft) and 0 <= at < draft.letters.size
  claim read_tokens(
    cross(reader_at(draft, style, policy, at), as_read(draft.letters[at].gap), policy),
    draft.tokens_of(at),
    style,
    policy,
  ) == reader_at(draft, style, policy, at + 1)

  start = cross(reader_at(draft, style, policy, at), as_read(draft.letters[at].gap), policy)
  bold = opening_tokens(:bold, draft.bold.marks[at])
  reads_openings(start, :bold, draft.bold.marks[at], style, policy)
  reads_in_two(start, bold, opening_tokens(:italic, draft.italic.marks[at]), style, policy)
  reads_openings(
    read_tokens(start, bold, style, policy),
    :italic,
    draft.italic.marks[at],
    style,
    policy,
  )
}

proof fn reads_between(draft: Draft, start: Int, end: Int, style: Style, policy: Policy) {
  require is_whole(draft) and 0 <= start < end <= draft.letters.size
  require every at in start + 1..end { draft.letters[at].gap is :joined | :space }
  claim read_tokens(
    cross(reader_at(draft, style, policy, start), as_read(draft.letters[start].gap), policy),
    draft.tokens_between(start, end),
    style,
    policy,
  ) == reader_at(draft, style, policy, end)
  decreases end - start

  at = end - 1
  first = cross(reader_at(draft, style, policy, start), as_read(draft.letters[start].gap), policy)
  earlier = draft.tokens_between(start, at)
  blanks = blank_tokens(draft.letters[at].gap, at == start)
  if at > start { reads_between(draft, start, at, style, policy) }
  reads_in_two(first, earlier + blanks, draft.tokens_of(at), style, policy)
  reads_letter(draft, at, style, policy)
}

proof fn shows_its_gaps(draft: Draft, start: Int, end: Int) {
  require is_whole(draft) and 0 <= start < end <= draft.letters.size
  claim draft.tokens_between(start, end).size > 0
  claim draft.tokens_between(start, end)[0] is not :blank
  claim draft.tokens_between(start, end).last() is not some(:continuation)
  decreases end - start

  if end - 1 > start { shows_its_gaps(draft, start, end - 1) }
}

proof fn shows_its_margin(draft: Draft, line: Line) {
  require is_whole(draft) and line.start < line.end <= draft.letters.size
  claim draft.tokens_on(line).size > line.margin
  claim page_reading.margin_of(draft.tokens_on(line)) == line.margin

  shows_its_gaps(draft, line.start, line.end)
}

// Reading a line goes from the gap before its first letter to the one after its last.
proof fn reads_line(draft: Draft, line: Line, reader: Reader, style: Style, policy: Policy) {
  require is_whole(draft) and is_line_of(line, draft.letters)
  require (if line.margin == 2 { cross(reader, :paragraph, policy) } else { reader })
    == cross(reader_at(draft, style, policy, line.start), as_read(line.gap), policy)
  claim page_reading.read_line(reader, draft.tokens_on(line), style, policy)
    == reader_after_line(draft, style, policy, line.end)

  shows_its_gaps(draft, line.start, line.end)
  reads_between(draft, line.start, line.end, style, policy)
}

spec fn reader_after_line(draft: Draft, style: Style, policy: Policy, end: Int) -> Reader {
  cross(
    reader_at(draft, style, policy, end),
    if draft.divides_word(end) { :joined } else { :space },
    policy,
  )
}

spec fn read_rows(draft: Draft, rows: [Row], style: Style, policy: Policy) -> Reader {
  read_lines(page_reading.beginning(), draft.tokens_in(rows), style, policy)
}

proof fn reads_one_more(draft: Draft, rows: [Row], row: Row, style: Style, policy: Policy) {
  claim read_rows(draft, rows + [row], style, policy) == page_reading.read_line(
    read_rows(draft, rows, style, policy),
    if row is :text(line) { draft.tokens_on(line) } else { [] },
    style,
    policy,
  )
}

proof fn reads_lines(draft: Draft, lines: [Line], count: Int, style: Style, policy: Policy) {
  require is_whole(draft) and takes_up(lines, draft.letters, count)
  claim read_rows(draft, paging.spaced(lines), style, policy)
    == reader_after_line(draft, style, policy, count)

  if lines.last() is some(line) {
    earlier = lines[..lines.size - 1]
    reads_lines(draft, earlier, line.start, style, policy)
    is_set_off = lines.size > 1 and line.block != :text and line.gap == :paragraph
    above = if is_set_off { paging.spaced(earlier) + [Row.empty] } else { paging.spaced(earlier) }
    reads_line(draft, line, read_rows(draft, above, style, policy), style, policy)
  }
}

spec fn matches_marks(
  letters: [Found],
  draft: Draft,
  style: Style,
  policy: Policy,
  count: Int,
) -> Bool {
  is_whole(draft)
    and letters.size == count
    and count <= draft.letters.size
    and every at, found in letters {
      found.symbols == draft.letters[at].symbols
        and (at == 0 or found.gap == as_read(draft.letters[at].gap))
        and found.mode == mode_at(draft, style, policy, at)
        and found.has_passage_sign == (marks_in(draft, style)[at].opening == :passage)
    }
}

proof fn finds_each(draft: Draft, style: Style, policy: Policy, count: Int) {
  require is_whole(draft) and 0 <= count <= draft.letters.size
  claim matches_marks(found_in(draft, style, policy, count), draft, style, policy, count)

  if count > 0 { finds_each(draft, style, policy, count - 1) }
}

proof fn reads_book(transcript: Transcript, pages: Paging?, style: Style) {
  require transcript.is_laid_out(pages)
  claim is_read_as_marked(
    transcript.read_back(style),
    transcript.draft,
    style,
    transcript.draft.rules.policy(style),
  )

  draft = transcript.draft
  reads_lines(
    draft,
    transcript.lines,
    draft.letters.size,
    style,
    transcript.draft.rules.policy(style),
  )
  reads_past_pages(transcript, pages, style)
  finds_each(draft, style, transcript.draft.rules.policy(style), draft.letters.size)
}

spec fn is_read_as_marked(reader: Reader, draft: Draft, style: Style, policy: Policy) -> Bool {
  reader == cross(reader_at(draft, style, policy, draft.letters.size), :space, policy)
    and matches_marks(reader.found, draft, style, policy, draft.letters.size)
}

spec fn row_of(rules: Rules, tokens: [Token]) -> List<Cell> {
  row_for(rules, tokens.flat_map(signs_in))
}

// Each piece has its letter's gap, and the cells of that letter and its indicators.
spec fn measures(pieces: [Piece], draft: Draft, rules: Rules) -> Bool {
  pieces.size <= draft.letters.size and every at, piece in pieces {
    piece.gap == draft.letters[at].gap and piece.cells == row_of(rules, draft.tokens_of(at))
  }
}

proof fn joins_rows(rules: Rules, a: [Token], b: [Token]) {
  claim row_of(rules, a + b) == row_of(rules, a) + row_of(rules, b)
}

proof fn fills_as_measured(pieces: [Piece], draft: Draft, rules: Rules, start: Int, end: Int) {
  require measures(pieces, draft, rules) and 0 <= start <= end <= pieces.size
  claim row_of(rules, draft.tokens_between(start, end)) == layout.filled_row(pieces, start, end)
  decreases end - start

  if start < end {
    blanks = blank_tokens(draft.letters[end - 1].gap, end - 1 == start)
    fills_as_measured(pieces, draft, rules, start, end - 1)
    prove row_of(rules, blanks)
      == List.filled(layout.blanks_before(pieces[end - 1].gap, end - 1 == start), cells.blank)
  }
}

// A paragraph's pieces are all of one kind.
spec fn keeps_blocks(pieces: [Piece]) -> Bool {
  every at in 1..pieces.size {
    pieces[at].gap == :paragraph or pieces[at].block == pieces[at - 1].block
  }
}

proof fn has_one_block(pieces: [Piece], start: Int, end: Int) {
  require keeps_blocks(pieces) and 0 <= start < end <= pieces.size
  require every at in start + 1..end { pieces[at].gap != :paragraph }
  claim pieces[end - 1].block == pieces[start].block
  decreases end - start

  if end - 1 > start { has_one_block(pieces, start, end - 1) }
}

proof fn writes_blanks(rules: Rules, count: Int) {
  claim row_of(rules, cells.repeated(count, Token.blank)) == cells.repeated(count, cells.blank)
  decreases count

  if count > 0 { writes_blanks(rules, count - 1) }
}

proof fn ends_past_margin(margin: Int, row: [Cell], sign: [Cell]) {
  require not sign.has(cells.blank)
  claim cells.ends_with(cells.repeated(margin, cells.blank) + row, sign)
    == cells.ends_with(row, sign)
}

proof fn writes_as_measured(transcript: Transcript, pieces: [Piece], page: Page, line: Line) {
  require measures(pieces, transcript.draft, transcript.draft.rules)
  require pieces.size == transcript.draft.letters.size
  require page.continuation == transcript.draft.rules.continuation
  require layout.is_good_line(pieces, page, line.start, line.end)
  require layout.is_placed(pieces, page, line)
  claim transcript.draft.row(line).size <= page.width
  claim transcript.shows_division(line)
  claim transcript.is_placed(line, page.width)

  rules = transcript.draft.rules
  margin = cells.repeated(line.margin, Token.blank)
  tokens = transcript.draft.tokens_between(line.start, line.end)
  filled = layout.filled_row(pieces, line.start, line.end)
  fills_as_measured(pieces, transcript.draft, rules, line.start, line.end)
  writes_blanks(rules, line.margin)
  joins_rows(rules, margin, tokens)
  row = cells.repeated(line.margin, cells.blank) + filled
  prove transcript.draft.row(line)
    == if transcript.draft.divides_word(line.end) { row + rules.continuation } else { row }
  ends_past_margin(line.margin, filled, rules.continuation)
}
