// The terms that the claims on `transcribe` are stated in. Those of a single step are in its own
// module, and a line's tokens and cells are in signs_terms.stet. Nothing here runs, and none of it
// may be merged with the code that it describes.
part of transcript

pub spec fn Transcript.rows_on(self, page: Page) -> [Row] {
  if page.start <= page.end <= @rows.size { @rows[page.start..page.end] } else { [] }
}

// The line doesn't have letters from both sides of a marked line end.
spec fn Transcript.keeps_line_ends(self, line: Line) -> Bool {
  every at in line.start + 1..line.end { @draft.letters.get(at)?.gap != :line_end }
}

// The page's last line has letters, isn't centered, and is followed by a new word.
spec fn Transcript.ends_well(self, page: Page) -> Bool {
  @rows_on(page).last() is some(:text(line))
    and line.margin <= 2
    and @draft.letters.get(line.end)?.gap != :joined
}

// What a reader makes of all the pages. `signs_on` is proved to write just these tokens.
spec fn Transcript.read_back(self, style: Style) -> Reader {
  read_pages(
    @pages.map(page => @draft.tokens_in(@rows_on(page))),
    style,
    @draft.rules.policy(style),
  )
}

// The reader finds every letter once and in order, in the same words and paragraphs, and with the
// same emphasis. Nothing is left open at the end.
spec fn reads_as(reader: Reader, letters: [Letter], style: Style) -> Bool {
  reader.mode == :plain and reader.found.size == letters.size and every at, found in reader.found {
    found.symbols == letters[at].symbols
      and (at == 0 or found.gap == as_read(letters[at].gap))
      and (found.mode != :plain) == letters[at].emphasis.has(style)
  }
}

// A passage sign begins each span that reaches the threshold, and each later paragraph of it if
// the house asks for that. There are no others.
spec fn follows_threshold(reader: Reader, slots: [Slot], policy: Policy) -> Bool {
  reader.found.size == slots.size and every at, found in reader.found {
    is_repeated = policy.repeats_each_paragraph and slots[at].gap == :paragraph
    found.has_passage_sign
      == (reading.is_in_passage(slots, policy, at)
        and (at == reading.span_start(slots, at) or is_repeated))
  }
}
