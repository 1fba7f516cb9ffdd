// The terms that a transcript's claims are stated in. Nothing here runs, and none of it may be
// merged with the code that it describes.
part of transcript

pub spec fn Transcript.rows_on(self, sheet: Sheet) -> [Row] {
  if sheet.start <= sheet.end <= @rows.size { @rows[sheet.start..sheet.end] } else { [] }
}

// Unless it's the last of its paragraph, the line ends with the cells of the continuation sign
// exactly when it divides a word.
spec fn Transcript.shows_division(self, line: Line) -> Bool {
  next = @draft.letters.get(line.end) else return true
  next.gap == :paragraph
    or cells.ends_with(@draft.row(line), @draft.rules.continuation) == (next.gap == :joined)
}

// The line doesn't have letters from both sides of a marked line end.
spec fn Transcript.keeps_line_ends(self, line: Line) -> Bool {
  every at in line.start + 1..line.end { @draft.letters.get(at)?.gap != :line_end }
}

// The blank cells before a line: two for a paragraph, and for a heading as many as there's room for
// after it, or one less. That's at least three, so it can't be taken for an indent.
spec fn Transcript.is_placed(self, line: Line, width: Int) -> Bool {
  right = width - @draft.row(line).size
  line.gap == @draft.letters.get(line.start)?.gap
    and if line.block == :text {
      line.margin == if line.gap == :paragraph { 2 } else { 0 }
    } else {
      line.margin >= 3 and (right == line.margin or right == line.margin + 1)
    }
}

spec fn is_paged(rows: [Row], pages: Paging?, sheets: [Sheet]) -> Bool {
  if pages is some(asked) { return paging.is_cut(rows, asked.lines, sheets) }
  sheets is [all] and all.number is none and all.start == 0 and all.end == rows.size
}

// The sheet's last line has letters, isn't centered, and is followed by a new word.
spec fn Transcript.ends_well(self, sheet: Sheet) -> Bool {
  @rows_on(sheet).last() is some(:text(line))
    and line.margin <= 2
    and @draft.letters.get(line.end)?.gap != :joined
}

// What a reader makes of all the sheets. `signs_on` is proved to write just these tokens.
spec fn Transcript.read_back(self, style: Style) -> Reader {
  read_pages(
    @sheets.map(sheet => @draft.tokens_in(@rows_on(sheet))),
    style,
    @draft.rules.policy(style),
  )
}

// The reader finds every letter once and in order, in the same words and paragraphs, and with the
// same emphasis. Nothing is left open at the end.
spec fn reads_as(reader: Reader, letters: [Letter], style: Style) -> Bool {
  reader.mode == :plain and reader.found.size == letters.size and every at, found in reader.found {
    found.symbols == letters[at].symbols
      and (at == 0 or found.gap == as_read(letters[at].gap))
      and (found.mode != :plain) == letters[at].emphasis.has(style)
  }
}

// A passage sign begins each span that reaches the threshold, and each later paragraph of it if
// the house asks for that. There are no others.
spec fn follows_threshold(reader: Reader, slots: [Slot], policy: Policy) -> Bool {
  reader.found.size == slots.size and every at, found in reader.found {
    is_repeated = policy.repeats_each_paragraph and slots[at].gap == :paragraph
    found.has_passage_sign
      == (reading.is_in_passage(slots, policy, at)
        and (at == reading.span_start(slots, at) or is_repeated))
  }
}
