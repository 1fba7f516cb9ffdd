// Why the written lines read back. This spells out the tokens on a line, and shows that a reader
// leaves each letter in the state that `reading.mode_at` gives for its marks.
part of transcript

// What a transcript's tokens depend on, which is neither its rules nor where its lines break.
spec data Marked { letters: List<Letter>, bold: List<Marks>, italic: List<Marks> }

spec fn Transcript.marked(self) -> Marked {
  Marked { letters: @letters, bold: @bold.marks, italic: @italic.marks }
}

spec fn Marked.marks(self, style: Style) -> List<Marks> {
  if style == :bold { @bold } else { @italic }
}

spec fn indicator_token(style: Style, form: Form) -> List<Token> {
  [Token.indicator(Indicator { style, form })]
}

spec fn opening_tokens(style: Style, marks: Marks) -> List<Token> {
  first: List<Token> = match marks.opening {
    some(:letter) => indicator_token(style, :letter)
    some(:word) => indicator_token(style, :word)
    some(:passage) => indicator_token(style, :passage)
    none => []
  }

  if marks.is_last_word { first + indicator_token(style, :last_word) } else { first }
}

spec fn ending_tokens(style: Style, marks: Marks) -> List<Token> {
  match marks.ending {
    some(:word) => indicator_token(style, :word_end)
    some(:passage) => indicator_token(style, :passage_end)
    none => []
  }
}

spec fn Marked.tokens_of(self, at: Int) -> List<Token> {
  if not (0 <= at < min(@letters.size, min(@bold.size, @italic.size))) { return [] }
  opening_tokens(:bold, @bold[at])
    + opening_tokens(:italic, @italic[at])
    + [Token.letter(@letters[at].symbols)]
    + ending_tokens(:italic, @italic[at])
    + ending_tokens(:bold, @bold[at])
}

spec fn blank_tokens(gap: Gap, starts_line: Bool) -> List<Token> {
  if gap == :space and not starts_line { [Token.blank] } else { [] }
}

spec fn Marked.tokens_between(self, start: Int, end: Int) -> List<Token> {
  if not (0 <= start < end <= @letters.size) { return [] }
  @tokens_between(start, end - 1)
    + blank_tokens(@letters[end - 1].gap, end - 1 == start)
    + @tokens_of(end - 1)
}

spec fn Marked.divides_word(self, end: Int) -> Bool {
  0 <= end < @letters.size and @letters[end].gap == :joined
}

spec fn Marked.tokens_on(self, line: Line) -> List<Token> {
  tokens = List.filled(line.margin, Token.blank) + @tokens_between(line.start, line.end)
  if @divides_word(line.end) { tokens + [Token.continuation] } else { tokens }
}

spec fn Marked.tokens_in(self, rows: [Row]) -> List<List<Token>> {
  rows.map(row => if row is :text(line) { @tokens_on(line) } else { [] })
}

// The lines take up the first `count` letters in order, and none has a paragraph break inside it.
spec fn takes_up(lines: [Line], letters: [Letter], count: Int) -> Bool {
  (lines.last()?.end else 0) == count and every index, line in lines {
    line.start == (if index == 0 { 0 } else { lines[index - 1].end })
      and line.start < line.end <= letters.size
      and every at in line.start + 1..line.end { letters[at].gap != :paragraph }
  }
}

spec fn Marked.mode_at(self, style: Style, policy: Policy, at: Int) -> Mode {
  reading.mode_at(slots_for(@letters, style), @marks(style), policy, at)
}

spec fn Marked.is_whole(self) -> Bool {
  @bold.size == @letters.size and @italic.size == @letters.size
}

spec fn Marked.found(self, style: Style, policy: Policy, count: Int) -> List<Found> {
  if not (@is_whole() and 0 < count <= @letters.size) { return [] }
  at = count - 1
  @found(style, policy, at) + [
    Found {
      symbols: @letters[at].symbols,
      gap: if at == 0 { :paragraph } else { @letters[at].gap },
      mode: @mode_at(style, policy, at),
      has_passage_sign: @marks(style)[at].opening == :passage,
    },
  ]
}

// A reader who has passed `count` letters and their endings.
spec fn Marked.reader_at(self, style: Style, policy: Policy, count: Int) -> Reader {
  is_open = 0 < count <= @marks(style).size and @marks(style)[count - 1].ending is none
  Reader {
    found: @found(style, policy, count),
    mode: if is_open {
      reading.across(@mode_at(style, policy, count - 1), :joined, policy)
    } else {
      :plain
    },
    gap: if count == 0 { :paragraph } else { :joined },
    has_passage_sign: false,
  }
}

proof fn reads_in_two(reader: Reader, a: [Token], b: [Token], style: Style, policy: Policy) {
  claim read_tokens(reader, a + b, style, policy)
    == read_tokens(read_tokens(reader, a, style, policy), b, style, policy)
  decreases b.size

  if b.size > 0 { reads_in_two(reader, a, b[..b.size - 1], style, policy) }
}

proof fn reads_openings(reader: Reader, own: Style, marks: Marks, style: Style, policy: Policy) {
  claim read_tokens(reader, opening_tokens(own, marks), style, policy)
    == if own == style {
      Reader {
        ..reader,
        mode: reading.opened(reader.mode, marks),
        has_passage_sign: reader.has_passage_sign or marks.opening == :passage,
      }
    } else {
      reader
    }
}

proof fn reads_letter(book: Marked, at: Int, style: Style, policy: Policy) {
  require book.is_whole() and 0 <= at < book.letters.size
  claim read_tokens(
    cross(book.reader_at(style, policy, at), book.letters[at].gap, policy),
    book.tokens_of(at),
    style,
    policy,
  ) == book.reader_at(style, policy, at + 1)

  start = cross(book.reader_at(style, policy, at), book.letters[at].gap, policy)
  bold = opening_tokens(:bold, book.bold[at])
  reads_openings(start, :bold, book.bold[at], style, policy)
  reads_in_two(start, bold, opening_tokens(:italic, book.italic[at]), style, policy)
  reads_openings(read_tokens(start, bold, style, policy), :italic, book.italic[at], style, policy)
}

proof fn reads_between(book: Marked, start: Int, end: Int, style: Style, policy: Policy) {
  require book.is_whole() and 0 <= start < end <= book.letters.size
  require every at in start + 1..end { book.letters[at].gap != :paragraph }
  claim read_tokens(
    cross(book.reader_at(style, policy, start), book.letters[start].gap, policy),
    book.tokens_between(start, end),
    style,
    policy,
  ) == book.reader_at(style, policy, end)
  decreases end - start

  at = end - 1
  first = cross(book.reader_at(style, policy, start), book.letters[start].gap, policy)
  earlier = book.tokens_between(start, at)
  blanks = blank_tokens(book.letters[at].gap, at == start)
  if at > start { reads_between(book, start, at, style, policy) }
  prove read_tokens(first, earlier + blanks, style, policy)
    == cross(book.reader_at(style, policy, at), book.letters[at].gap, policy)
  reads_in_two(first, earlier + blanks, book.tokens_of(at), style, policy)
  reads_letter(book, at, style, policy)
}

proof fn shows_its_gaps(book: Marked, start: Int, end: Int) {
  require book.is_whole() and 0 <= start < end <= book.letters.size
  claim book.tokens_between(start, end).size > 0
  claim (book.tokens_between(start, end)[0] is :blank) == (book.letters[start].gap == :paragraph)
  claim book.tokens_between(start, end).last() is not some(:continuation)
  decreases end - start

  if end - 1 > start { shows_its_gaps(book, start, end - 1) }
}

proof fn reads_lines(book: Marked, lines: [Line], count: Int, style: Style, policy: Policy) {
  require book.is_whole() and takes_up(lines, book.letters, count)
  claim read_lines(page_reading.beginning(), book.tokens_in(paging.spaced(lines)), style, policy)
    == cross(
      book.reader_at(style, policy, count),
      if book.divides_word(count) { :joined } else { :space },
      policy,
    )

  if lines.last() is some(line) {
    earlier = lines[..lines.size - 1]
    reads_lines(book, earlier, line.start, style, policy)
    shows_its_gaps(book, line.start, line.end)
    reads_between(book, line.start, line.end, style, policy)
  }
}

spec fn matches_marks(
  letters: [Found],
  book: Marked,
  style: Style,
  policy: Policy,
  count: Int,
) -> Bool {
  book.is_whole()
    and letters.size == count
    and count <= book.letters.size
    and every at, found in letters {
      found.symbols == book.letters[at].symbols
        and (at == 0 or found.gap == book.letters[at].gap)
        and found.mode == book.mode_at(style, policy, at)
        and found.has_passage_sign == (book.marks(style)[at].opening == :passage)
    }
}

proof fn finds_each(book: Marked, style: Style, policy: Policy, count: Int) {
  require book.is_whole() and 0 <= count <= book.letters.size
  claim matches_marks(book.found(style, policy, count), book, style, policy, count)

  if count > 0 { finds_each(book, style, policy, count - 1) }
}

proof fn reads_book(transcript: Transcript, style: Style) {
  require transcript.marked().is_whole()
  require takes_up(transcript.lines, transcript.letters, transcript.letters.size)
  claim is_read_as_marked(
    transcript.read_back(style),
    transcript.marked(),
    style,
    transcript.rules.policy(style),
  )

  book = transcript.marked()
  reads_lines(book, transcript.lines, book.letters.size, style, transcript.rules.policy(style))
  finds_each(book, style, transcript.rules.policy(style), book.letters.size)
}

spec fn is_read_as_marked(reader: Reader, book: Marked, style: Style, policy: Policy) -> Bool {
  reader == cross(book.reader_at(style, policy, book.letters.size), :space, policy)
    and matches_marks(reader.found, book, style, policy, book.letters.size)
}

proof fn splits_signs_of(book: Marked, at: Int) {
  require 0 <= at < min(book.letters.size, min(book.bold.size, book.italic.size))
  claim book.tokens_of(at).flat_map(signs_in)
    == opening_tokens(:bold, book.bold[at]).flat_map(signs_in)
      + opening_tokens(:italic, book.italic[at]).flat_map(signs_in)
      + signs_in(:letter(book.letters[at].symbols))
      + ending_tokens(:italic, book.italic[at]).flat_map(signs_in)
      + ending_tokens(:bold, book.bold[at]).flat_map(signs_in)

  bold = opening_tokens(:bold, book.bold[at])
  openings = bold + opening_tokens(:italic, book.italic[at])
  letter = openings + [Token.letter(book.letters[at].symbols)]
  flat_map_join(bold, opening_tokens(:italic, book.italic[at]), signs_in)
  flat_map_join(letter, ending_tokens(:italic, book.italic[at]), signs_in)
}

proof fn splits_signs_between(book: Marked, start: Int, at: Int) {
  require 0 <= start <= at < book.letters.size
  claim book.tokens_between(start, at + 1).flat_map(signs_in)
    == book.tokens_between(start, at).flat_map(signs_in)
      + blank_tokens(book.letters[at].gap, at == start).flat_map(signs_in)
      + book.tokens_of(at).flat_map(signs_in)
}

spec fn row_of(rules: Rules, tokens: [Token]) -> List<Cell> {
  row_for(rules, tokens.flat_map(signs_in))
}

// Each piece has its letter's gap, and the cells of that letter and its indicators.
spec fn measures(pieces: [Piece], book: Marked, rules: Rules) -> Bool {
  pieces.size <= book.letters.size and every at, piece in pieces {
    piece.gap == book.letters[at].gap and piece.cells == row_of(rules, book.tokens_of(at))
  }
}

proof fn joins_rows(rules: Rules, a: [Token], b: [Token]) {
  claim row_of(rules, a + b) == row_of(rules, a) + row_of(rules, b)
}

proof fn fills_as_measured(pieces: [Piece], book: Marked, rules: Rules, start: Int, end: Int) {
  require measures(pieces, book, rules) and 0 <= start <= end <= pieces.size
  claim row_of(rules, book.tokens_between(start, end)) == layout.filled_row(pieces, start, end)
  decreases end - start

  if start < end {
    blanks = blank_tokens(book.letters[end - 1].gap, end - 1 == start)
    fills_as_measured(pieces, book, rules, start, end - 1)
    prove row_of(rules, blanks)
      == List.filled(layout.blanks_before(pieces[end - 1].gap, end - 1 == start), cells.blank)
  }
}
