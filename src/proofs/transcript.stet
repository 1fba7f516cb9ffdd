// Why the written lines read back. This spells out the tokens on a line, and shows that a reader
// leaves each letter in the state that `reading.mode_at` gives for its marks.
part of transcript

// What a transcript's tokens depend on, which is neither its rules nor where its lines break.
spec data Marked { letters: List<Letter>, bold: List<Marks>, italic: List<Marks> }

spec fn Transcript.marked(self) -> Marked {
  Marked { letters: @letters, bold: @bold.marks, italic: @italic.marks }
}

spec fn Marked.marks(self, style: Style) -> List<Marks> {
  if style == :bold { @bold } else { @italic }
}

spec fn indicator_token(style: Style, form: Form) -> List<Token> {
  [Token.indicator(Indicator { style, form })]
}

spec fn opening_tokens(style: Style, marks: Marks) -> List<Token> {
  first: List<Token> = match marks.opening {
    some(:letter) => indicator_token(style, :letter)
    some(:word) => indicator_token(style, :word)
    some(:passage) => indicator_token(style, :passage)
    none => []
  }

  if marks.is_last_word { first + indicator_token(style, :last_word) } else { first }
}

spec fn ending_tokens(style: Style, marks: Marks) -> List<Token> {
  match marks.ending {
    some(:word) => indicator_token(style, :word_end)
    some(:passage) => indicator_token(style, :passage_end)
    none => []
  }
}

spec fn Marked.tokens_of(self, at: Int) -> List<Token> {
  if not (0 <= at < min(@letters.size, min(@bold.size, @italic.size))) { return [] }
  opening_tokens(:bold, @bold[at])
    + opening_tokens(:italic, @italic[at])
    + [Token.letter(@letters[at].symbols)]
    + ending_tokens(:italic, @italic[at])
    + ending_tokens(:bold, @bold[at])
}

spec fn blank_tokens(gap: Gap, starts_line: Bool) -> List<Token> {
  if gap == :space and not starts_line { [Token.blank] } else { [] }
}

spec fn Marked.tokens_between(self, start: Int, end: Int) -> List<Token> {
  if not (0 <= start < end <= @letters.size) { return [] }
  @tokens_between(start, end - 1)
    + blank_tokens(@letters[end - 1].gap, end - 1 == start)
    + @tokens_of(end - 1)
}

spec fn Marked.divides_word(self, end: Int) -> Bool {
  0 <= end < @letters.size and @letters[end].gap == :joined
}

spec fn Marked.tokens_on(self, line: Line) -> List<Token> {
  tokens = cells.repeated(line.margin, Token.blank) + @tokens_between(line.start, line.end)
  if @divides_word(line.end) { tokens + [Token.continuation] } else { tokens }
}

spec fn Marked.tokens_in(self, rows: [Row]) -> List<List<Token>> {
  rows.map(row => if row is :text(line) { @tokens_on(line) } else { [] })
}

// The line runs past no paragraph's end or marked line end, and its margin shows what kind of line
// it is.
spec fn is_line_of(line: Line, letters: [Letter]) -> Bool {
  line.start < line.end <= letters.size
    and (every at in line.start + 1..line.end { letters[at].gap is :joined | :space })
    and line.gap == letters[line.start].gap
    and if line.block == :text {
      line.margin == if line.gap == :paragraph { 2 } else { 0 }
    } else {
      line.margin > 2
    }
}

// The lines take up the first `count` letters in order, and a paragraph's are all of one kind.
spec fn takes_up(lines: [Line], letters: [Letter], count: Int) -> Bool {
  (lines.last()?.end else 0) == count and every index, line in lines {
    line.start == (if index == 0 { 0 } else { lines[index - 1].end })
      and is_line_of(line, letters)
      and (index == 0 or line.gap == :paragraph or line.block == lines[index - 1].block)
  }
}

spec fn Marked.mode_at(self, style: Style, policy: Policy, at: Int) -> Mode {
  reading.mode_at(slots_for(@letters, style), @marks(style), policy, at)
}

spec fn Marked.is_whole(self) -> Bool {
  @bold.size == @letters.size and @italic.size == @letters.size
}

spec fn Marked.found(self, style: Style, policy: Policy, count: Int) -> List<Found> {
  if not (@is_whole() and 0 < count <= @letters.size) { return [] }
  at = count - 1
  @found(style, policy, at) + [
    Found {
      symbols: @letters[at].symbols,
      gap: if at == 0 { :paragraph } else { as_read(@letters[at].gap) },
      mode: @mode_at(style, policy, at),
      has_passage_sign: @marks(style)[at].opening == :passage,
    },
  ]
}

// A reader who has passed `count` letters and their endings.
spec fn Marked.reader_at(self, style: Style, policy: Policy, count: Int) -> Reader {
  is_open = 0 < count <= @marks(style).size and @marks(style)[count - 1].ending is none
  Reader {
    found: @found(style, policy, count),
    mode: if is_open {
      reading.across(@mode_at(style, policy, count - 1), :joined, policy)
    } else {
      :plain
    },
    gap: if count == 0 { :paragraph } else { :joined },
    has_passage_sign: false,
  }
}

proof fn reads_in_two(reader: Reader, a: [Token], b: [Token], style: Style, policy: Policy) {
  claim read_tokens(reader, a + b, style, policy)
    == read_tokens(read_tokens(reader, a, style, policy), b, style, policy)
  decreases b.size

  if b.size > 0 { reads_in_two(reader, a, b[..b.size - 1], style, policy) }
}

proof fn reads_openings(reader: Reader, own: Style, marks: Marks, style: Style, policy: Policy) {
  claim read_tokens(reader, opening_tokens(own, marks), style, policy)
    == if own == style {
      Reader {
        ..reader,
        mode: reading.opened(reader.mode, marks),
        has_passage_sign: reader.has_passage_sign or marks.opening == :passage,
      }
    } else {
      reader
    }
}

proof fn reads_letter(book: Marked, at: Int, style: Style, policy: Policy) {
  require book.is_whole() and 0 <= at < book.letters.size
  claim read_tokens(
    cross(book.reader_at(style, policy, at), as_read(book.letters[at].gap), policy),
    book.tokens_of(at),
    style,
    policy,
  ) == book.reader_at(style, policy, at + 1)

  start = cross(book.reader_at(style, policy, at), as_read(book.letters[at].gap), policy)
  bold = opening_tokens(:bold, book.bold[at])
  reads_openings(start, :bold, book.bold[at], style, policy)
  reads_in_two(start, bold, opening_tokens(:italic, book.italic[at]), style, policy)
  reads_openings(read_tokens(start, bold, style, policy), :italic, book.italic[at], style, policy)
}

proof fn reads_between(book: Marked, start: Int, end: Int, style: Style, policy: Policy) {
  require book.is_whole() and 0 <= start < end <= book.letters.size
  require every at in start + 1..end { book.letters[at].gap is :joined | :space }
  claim read_tokens(
    cross(book.reader_at(style, policy, start), as_read(book.letters[start].gap), policy),
    book.tokens_between(start, end),
    style,
    policy,
  ) == book.reader_at(style, policy, end)
  decreases end - start

  at = end - 1
  first = cross(book.reader_at(style, policy, start), as_read(book.letters[start].gap), policy)
  earlier = book.tokens_between(start, at)
  blanks = blank_tokens(book.letters[at].gap, at == start)
  if at > start { reads_between(book, start, at, style, policy) }
  reads_in_two(first, earlier + blanks, book.tokens_of(at), style, policy)
  reads_letter(book, at, style, policy)
}

proof fn shows_its_gaps(book: Marked, start: Int, end: Int) {
  require book.is_whole() and 0 <= start < end <= book.letters.size
  claim book.tokens_between(start, end).size > 0
  claim book.tokens_between(start, end)[0] is not :blank
  claim book.tokens_between(start, end).last() is not some(:continuation)
  decreases end - start

  if end - 1 > start { shows_its_gaps(book, start, end - 1) }
}

proof fn shows_its_margin(book: Marked, line: Line) {
  require book.is_whole() and line.start < line.end <= book.letters.size
  claim book.tokens_on(line).size > line.margin
  claim page_reading.margin_of(book.tokens_on(line)) == line.margin

  shows_its_gaps(book, line.start, line.end)
}

// Reading a line goes from the gap before its first letter to the one after its last.
proof fn reads_line(book: Marked, line: Line, reader: Reader, style: Style, policy: Policy) {
  require book.is_whole() and is_line_of(line, book.letters)
  require (if line.margin == 2 { cross(reader, :paragraph, policy) } else { reader })
    == cross(book.reader_at(style, policy, line.start), as_read(line.gap), policy)
  claim page_reading.read_line(reader, book.tokens_on(line), style, policy)
    == book.reader_after_line(style, policy, line.end)

  shows_its_gaps(book, line.start, line.end)
  reads_between(book, line.start, line.end, style, policy)
}

spec fn Marked.reader_after_line(self, style: Style, policy: Policy, end: Int) -> Reader {
  cross(@reader_at(style, policy, end), if @divides_word(end) { :joined } else { :space }, policy)
}

spec fn Marked.read_rows(self, rows: [Row], style: Style, policy: Policy) -> Reader {
  read_lines(page_reading.beginning(), @tokens_in(rows), style, policy)
}

proof fn reads_one_more(book: Marked, rows: [Row], row: Row, style: Style, policy: Policy) {
  claim book.read_rows(rows + [row], style, policy) == page_reading.read_line(
    book.read_rows(rows, style, policy),
    if row is :text(line) { book.tokens_on(line) } else { [] },
    style,
    policy,
  )
}

proof fn reads_lines(book: Marked, lines: [Line], count: Int, style: Style, policy: Policy) {
  require book.is_whole() and takes_up(lines, book.letters, count)
  claim book.read_rows(paging.spaced(lines), style, policy)
    == book.reader_after_line(style, policy, count)

  if lines.last() is some(line) {
    earlier = lines[..lines.size - 1]
    reads_lines(book, earlier, line.start, style, policy)
    is_set_off = lines.size > 1 and line.block != :text and line.gap == :paragraph
    above = if is_set_off { paging.spaced(earlier) + [Row.empty] } else { paging.spaced(earlier) }
    reads_line(book, line, book.read_rows(above, style, policy), style, policy)
  }
}

spec fn matches_marks(
  letters: [Found],
  book: Marked,
  style: Style,
  policy: Policy,
  count: Int,
) -> Bool {
  book.is_whole()
    and letters.size == count
    and count <= book.letters.size
    and every at, found in letters {
      found.symbols == book.letters[at].symbols
        and (at == 0 or found.gap == as_read(book.letters[at].gap))
        and found.mode == book.mode_at(style, policy, at)
        and found.has_passage_sign == (book.marks(style)[at].opening == :passage)
    }
}

proof fn finds_each(book: Marked, style: Style, policy: Policy, count: Int) {
  require book.is_whole() and 0 <= count <= book.letters.size
  claim matches_marks(book.found(style, policy, count), book, style, policy, count)

  if count > 0 { finds_each(book, style, policy, count - 1) }
}

proof fn reads_book(transcript: Transcript, pages: Paging?, style: Style) {
  require transcript.is_laid_out(pages)
  claim is_read_as_marked(
    transcript.read_back(style),
    transcript.marked(),
    style,
    transcript.rules.policy(style),
  )

  book = transcript.marked()
  reads_lines(book, transcript.lines, book.letters.size, style, transcript.rules.policy(style))
  reads_past_pages(transcript, pages, style)
  finds_each(book, style, transcript.rules.policy(style), book.letters.size)
}

spec fn is_read_as_marked(reader: Reader, book: Marked, style: Style, policy: Policy) -> Bool {
  reader == cross(book.reader_at(style, policy, book.letters.size), :space, policy)
    and matches_marks(reader.found, book, style, policy, book.letters.size)
}

proof fn splits_signs_of(book: Marked, at: Int) {
  require 0 <= at < min(book.letters.size, min(book.bold.size, book.italic.size))
  claim book.tokens_of(at).flat_map(signs_in)
    == opening_tokens(:bold, book.bold[at]).flat_map(signs_in)
      + opening_tokens(:italic, book.italic[at]).flat_map(signs_in)
      + signs_in(:letter(book.letters[at].symbols))
      + ending_tokens(:italic, book.italic[at]).flat_map(signs_in)
      + ending_tokens(:bold, book.bold[at]).flat_map(signs_in)

  bold = opening_tokens(:bold, book.bold[at])
  openings = bold + opening_tokens(:italic, book.italic[at])
  letter = openings + [Token.letter(book.letters[at].symbols)]
  flat_map_join(bold, opening_tokens(:italic, book.italic[at]), signs_in)
  flat_map_join(letter, ending_tokens(:italic, book.italic[at]), signs_in)
}

proof fn splits_signs_between(book: Marked, start: Int, at: Int) {
  require 0 <= start <= at < book.letters.size
  claim book.tokens_between(start, at + 1).flat_map(signs_in)
    == book.tokens_between(start, at).flat_map(signs_in)
      + blank_tokens(book.letters[at].gap, at == start).flat_map(signs_in)
      + book.tokens_of(at).flat_map(signs_in)
}

proof fn signs_blanks(count: Int) {
  claim cells.repeated(count, Token.blank).flat_map(signs_in) == cells.repeated(count, Sign.blank)
  decreases count

  if count > 0 { signs_blanks(count - 1) }
}

proof fn splits_signs_on(book: Marked, line: Line) {
  claim book.tokens_on(line).flat_map(signs_in)
    == cells.repeated(line.margin, Sign.blank)
      + book.tokens_between(line.start, line.end).flat_map(signs_in)
      + if book.divides_word(line.end) { [Sign.continuation] } else { [] }

  signs_blanks(line.margin)
}

spec fn row_of(rules: Rules, tokens: [Token]) -> List<Cell> {
  row_for(rules, tokens.flat_map(signs_in))
}

// Each piece has its letter's gap, and the cells of that letter and its indicators.
spec fn measures(pieces: [Piece], book: Marked, rules: Rules) -> Bool {
  pieces.size <= book.letters.size and every at, piece in pieces {
    piece.gap == book.letters[at].gap and piece.cells == row_of(rules, book.tokens_of(at))
  }
}

proof fn joins_rows(rules: Rules, a: [Token], b: [Token]) {
  claim row_of(rules, a + b) == row_of(rules, a) + row_of(rules, b)
}

proof fn fills_as_measured(pieces: [Piece], book: Marked, rules: Rules, start: Int, end: Int) {
  require measures(pieces, book, rules) and 0 <= start <= end <= pieces.size
  claim row_of(rules, book.tokens_between(start, end)) == layout.filled_row(pieces, start, end)
  decreases end - start

  if start < end {
    blanks = blank_tokens(book.letters[end - 1].gap, end - 1 == start)
    fills_as_measured(pieces, book, rules, start, end - 1)
    prove row_of(rules, blanks)
      == List.filled(layout.blanks_before(pieces[end - 1].gap, end - 1 == start), cells.blank)
  }
}

// A paragraph's pieces are all of one kind.
spec fn keeps_blocks(pieces: [Piece]) -> Bool {
  every at in 1..pieces.size {
    pieces[at].gap == :paragraph or pieces[at].block == pieces[at - 1].block
  }
}

proof fn has_one_block(pieces: [Piece], start: Int, end: Int) {
  require keeps_blocks(pieces) and 0 <= start < end <= pieces.size
  require every at in start + 1..end { pieces[at].gap != :paragraph }
  claim pieces[end - 1].block == pieces[start].block
  decreases end - start

  if end - 1 > start { has_one_block(pieces, start, end - 1) }
}

proof fn writes_blanks(rules: Rules, count: Int) {
  claim row_of(rules, cells.repeated(count, Token.blank)) == cells.repeated(count, cells.blank)
  decreases count

  if count > 0 { writes_blanks(rules, count - 1) }
}

proof fn ends_past_margin(margin: Int, row: [Cell], sign: [Cell]) {
  require not sign.has(cells.blank)
  claim cells.ends_with(cells.repeated(margin, cells.blank) + row, sign)
    == cells.ends_with(row, sign)
}

proof fn writes_as_measured(transcript: Transcript, pieces: [Piece], page: Page, line: Line) {
  require measures(pieces, transcript.marked(), transcript.rules)
  require pieces.size == transcript.letters.size
  require page.continuation == transcript.rules.continuation
  require layout.is_good_line(pieces, page, line.start, line.end)
  require layout.is_placed(pieces, page, line)
  claim transcript.row(line).size <= page.width
  claim transcript.shows_division(line)
  claim transcript.is_placed(line, page.width)

  rules = transcript.rules
  margin = cells.repeated(line.margin, Token.blank)
  tokens = transcript.marked().tokens_between(line.start, line.end)
  filled = layout.filled_row(pieces, line.start, line.end)
  fills_as_measured(pieces, transcript.marked(), rules, line.start, line.end)
  writes_blanks(rules, line.margin)
  joins_rows(rules, margin, tokens)
  row = cells.repeated(line.margin, cells.blank) + filled
  prove transcript.row(line)
    == if transcript.marked().divides_word(line.end) { row + rules.continuation } else { row }
  ends_past_margin(line.margin, filled, rules.continuation)
}
