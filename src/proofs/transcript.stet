// Why the written lines read back. This shows that a reader leaves each letter in the state that
// `reading.mode_at` gives for its indicators.
part of transcript

spec fn mode_at(draft: Draft, style: Style, policy: Policy, at: Int) -> Mode {
  reading.mode_at(slots_for(draft.letters, style), indicators_in(draft, style), policy, at)
}

spec fn indicators_in(draft: Draft, style: Style) -> List<Indicators> {
  if style == :bold { draft.bold.by_letter } else { draft.italic.by_letter }
}

spec fn is_whole(draft: Draft) -> Bool {
  draft.bold.by_letter.size == draft.letters.size
    and draft.italic.by_letter.size == draft.letters.size
}

spec fn found_in(draft: Draft, style: Style, policy: Policy, count: Int) -> List<Found> {
  if not (is_whole(draft) and 0 < count <= draft.letters.size) { return [] }
  at = count - 1
  found_in(draft, style, policy, at) + [
    Found {
      symbols: draft.letters[at].symbols,
      gap: if at == 0 { :paragraph } else { as_read(draft.letters[at].gap) },
      mode: mode_at(draft, style, policy, at),
      has_passage_sign: indicators_in(draft, style)[at].opening == :passage,
    },
  ]
}

// A reader who has passed `count` letters and their endings.
spec fn reader_at(draft: Draft, style: Style, policy: Policy, count: Int) -> Reader {
  is_open = 0 < count <= indicators_in(draft, style).size
    and indicators_in(draft, style)[count - 1].ending is none
  Reader {
    found: found_in(draft, style, policy, count),
    mode: if is_open {
      reading.across(mode_at(draft, style, policy, count - 1), :joined, policy)
    } else {
      :plain
    },
    gap: if count == 0 { :paragraph } else { :joined },
    has_passage_sign: false,
  }
}

proof fn reads_in_two(reader: Reader, a: [Token], b: [Token], style: Style, policy: Policy) {
  claim read_tokens(reader, a + b, style, policy)
    == read_tokens(read_tokens(reader, a, style, policy), b, style, policy)
  decreases b.size

  if b.size > 0 { reads_in_two(reader, a, b[..b.size - 1], style, policy) }
}

proof fn reads_openings(
  reader: Reader,
  own: Style,
  around: Indicators,
  style: Style,
  policy: Policy,
) {
  claim read_tokens(reader, opening_tokens(own, around), style, policy)
    == if own == style {
      Reader {
        ..reader,
        mode: reading.opened(reader.mode, around),
        has_passage_sign: reader.has_passage_sign or around.opening == :passage,
      }
    } else {
      reader
    }
}

proof fn reads_letter(draft: Draft, at: Int, style: Style, policy: Policy) {
  require is_whole(draft) and 0 <= at < draft.letters.size
  claim read_tokens(
    cross(reader_at(draft, style, policy, at), as_read(draft.letters[at].gap), policy),
    draft.tokens_of(at),
    style,
    policy,
  ) == reader_at(draft, style, policy, at + 1)

  start = cross(reader_at(draft, style, policy, at), as_read(draft.letters[at].gap), policy)
  bold = opening_tokens(:bold, draft.bold.by_letter[at])
  reads_openings(start, :bold, draft.bold.by_letter[at], style, policy)
  reads_in_two(start, bold, opening_tokens(:italic, draft.italic.by_letter[at]), style, policy)
  reads_openings(
    read_tokens(start, bold, style, policy),
    :italic,
    draft.italic.by_letter[at],
    style,
    policy,
  )
}

proof fn reads_between(draft: Draft, start: Int, end: Int, style: Style, policy: Policy) {
  require is_whole(draft) and 0 <= start < end <= draft.letters.size
  require every at in start + 1..end { draft.letters[at].gap is :joined | :space }
  claim read_tokens(
    cross(reader_at(draft, style, policy, start), as_read(draft.letters[start].gap), policy),
    draft.tokens_between(start, end),
    style,
    policy,
  ) == reader_at(draft, style, policy, end)
  decreases end - start

  at = end - 1
  first = cross(reader_at(draft, style, policy, start), as_read(draft.letters[start].gap), policy)
  earlier = draft.tokens_between(start, at)
  blanks = blank_tokens(draft.letters[at].gap, at == start)
  if at > start { reads_between(draft, start, at, style, policy) }
  reads_in_two(first, earlier + blanks, draft.tokens_of(at), style, policy)
  reads_letter(draft, at, style, policy)
}

proof fn shows_its_gaps(draft: Draft, start: Int, end: Int) {
  require is_whole(draft) and 0 <= start < end <= draft.letters.size
  claim draft.tokens_between(start, end).size > 0
  claim draft.tokens_between(start, end)[0] is not :blank
  claim draft.tokens_between(start, end).last() is not some(:continuation)
  decreases end - start

  if end - 1 > start { shows_its_gaps(draft, start, end - 1) }
}

proof fn shows_its_margin(draft: Draft, line: Line) {
  require is_whole(draft) and line.start < line.end <= draft.letters.size
  claim draft.tokens_on(line).size > line.margin
  claim page_reading.margin_of(draft.tokens_on(line)) == line.margin

  shows_its_gaps(draft, line.start, line.end)
}

// Reading a line goes from the gap before its first letter to the one after its last.
proof fn reads_line(draft: Draft, line: Line, reader: Reader, style: Style, policy: Policy) {
  require is_whole(draft) and is_line_of(line, draft.letters)
  require (if line.margin == 2 { cross(reader, :paragraph, policy) } else { reader })
    == cross(reader_at(draft, style, policy, line.start), as_read(line.gap), policy)
  claim page_reading.read_line(reader, draft.tokens_on(line), style, policy)
    == reader_after_line(draft, style, policy, line.end)

  shows_its_gaps(draft, line.start, line.end)
  reads_between(draft, line.start, line.end, style, policy)
}

spec fn reader_after_line(draft: Draft, style: Style, policy: Policy, end: Int) -> Reader {
  cross(
    reader_at(draft, style, policy, end),
    if draft.letters.get(end)?.gap == :joined { :joined } else { :space },
    policy,
  )
}

spec fn read_rows(draft: Draft, rows: [Row], style: Style, policy: Policy) -> Reader {
  read_lines(page_reading.beginning(), draft.tokens_in(rows), style, policy)
}

proof fn reads_one_more(draft: Draft, rows: [Row], row: Row, style: Style, policy: Policy) {
  claim read_rows(draft, rows + [row], style, policy) == page_reading.read_line(
    read_rows(draft, rows, style, policy),
    if row is :text(line) { draft.tokens_on(line) } else { [] },
    style,
    policy,
  )
}

proof fn reads_lines(draft: Draft, lines: [Line], count: Int, style: Style, policy: Policy) {
  require is_whole(draft) and takes_up(lines, draft.letters, count)
  claim read_rows(draft, paging.spaced(lines), style, policy)
    == reader_after_line(draft, style, policy, count)

  if lines.last() is some(line) {
    earlier = lines[..lines.size - 1]
    reads_lines(draft, earlier, line.start, style, policy)
    is_set_off = lines.size > 1 and line.block != :text and line.gap == :paragraph
    above = if is_set_off { paging.spaced(earlier) + [Row.empty] } else { paging.spaced(earlier) }
    reads_line(draft, line, read_rows(draft, above, style, policy), style, policy)
  }
}

spec fn matches_choice(
  letters: [Found],
  draft: Draft,
  style: Style,
  policy: Policy,
  count: Int,
) -> Bool {
  is_whole(draft)
    and letters.size == count
    and count <= draft.letters.size
    and every at, found in letters {
      found.symbols == draft.letters[at].symbols
        and (at == 0 or found.gap == as_read(draft.letters[at].gap))
        and found.mode == mode_at(draft, style, policy, at)
        and found.has_passage_sign == (indicators_in(draft, style)[at].opening == :passage)
    }
}

proof fn finds_each(draft: Draft, style: Style, policy: Policy, count: Int) {
  require is_whole(draft) and 0 <= count <= draft.letters.size
  claim matches_choice(found_in(draft, style, policy, count), draft, style, policy, count)

  if count > 0 { finds_each(draft, style, policy, count - 1) }
}

proof fn reads_book(transcript: Transcript, pagination: Paging?, style: Style) {
  require transcript.is_laid_out(pagination)
  claim is_read_as_chosen(
    transcript.read_back(style),
    transcript.draft,
    style,
    transcript.draft.rules.policy(style),
  )

  draft = transcript.draft
  reads_lines(
    draft,
    transcript.lines,
    draft.letters.size,
    style,
    transcript.draft.rules.policy(style),
  )
  reads_past_pages(transcript, pagination, style)
  finds_each(draft, style, transcript.draft.rules.policy(style), draft.letters.size)
}

spec fn is_read_as_chosen(reader: Reader, draft: Draft, style: Style, policy: Policy) -> Bool {
  reader == cross(reader_at(draft, style, policy, draft.letters.size), :space, policy)
    and matches_choice(reader.found, draft, style, policy, draft.letters.size)
}
