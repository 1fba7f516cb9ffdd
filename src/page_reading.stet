// How a reader follows one style through the written lines, knowing nothing of the print. The
// claims on `transcript.transcribe` are stated in these terms, and nothing here runs.
import ./book { Gap }
import ./emphasis { Style }
import ./indicator_rules { Indicator, Policy }
import ./reading { Mode, across }
import ./spelling { Symbols }

// What's on a line. A letter comes whole, with any halant or helper sign.
pub type Token = blank | letter(Symbols) | indicator(Indicator) | continuation

// A letter as it's read. `has_passage_sign` is whether one came since the letter before.
pub data Found { symbols: Symbols, gap: Gap, mode: Mode, has_passage_sign: Bool }

// `gap` and `has_passage_sign` are what has been seen since the last letter.
pub spec data Reader { found: List<Found>, mode: Mode, gap: Gap, has_passage_sign: Bool }

// A marked line end has no cells, so a reader takes it for a space, as at any other line's end.
pub spec fn as_read(gap: Gap) -> Gap {
  if gap == :line_end { :space } else { gap }
}

pub spec fn cross(reader: Reader, gap: Gap, policy: Policy) -> Reader {
  Reader {
    ..reader,
    mode: across(reader.mode, gap, policy),
    gap: if gap == :joined or reader.gap == :paragraph { reader.gap } else { gap },
  }
}

// An indicator is known only by its effect, since two with the same effect may share their cells.
pub spec fn read_token(reader: Reader, token: Token, style: Style, policy: Policy) -> Reader {
  match token {
    :blank => cross(reader, :space, policy)
    :letter(symbols) => Reader {
      found: reader.found + [
        Found {
          symbols,
          gap: reader.gap,
          mode: reader.mode,
          has_passage_sign: reader.has_passage_sign,
        },
      ],
      mode: across(reader.mode, :joined, policy),
      gap: :joined,
      has_passage_sign: false,
    }
    :indicator(indicator) if indicator.style == style => match indicator.form.effect {
      :one_letter => Reader { ..reader, mode: :letter }
      :until_space => Reader { ..reader, mode: :word }
      :until_ended => Reader { ..reader, mode: :passage, has_passage_sign: true }
      :stop => Reader { ..reader, mode: :plain }
    }
    :indicator(_) | :continuation => reader
  }
}

pub spec fn read_tokens(reader: Reader, tokens: [Token], style: Style, policy: Policy) -> Reader {
  last = tokens.last() else return reader
  read_token(read_tokens(reader, tokens[..tokens.size - 1], style, policy), last, style, policy)
}

pub spec fn margin_of(line: [Token]) -> Int {
  line.find_where(token => token != :blank) else line.size
}

// An empty line or an indent of two cells begins a paragraph. A wider margin only centers a
// heading's line. A line ends a word unless it has the continuation sign.
pub spec fn read_line(reader: Reader, line: [Token], style: Style, policy: Policy) -> Reader {
  if line.is_empty() { return cross(reader, :paragraph, policy) }
  start = if margin_of(line) == 2 { cross(reader, :paragraph, policy) } else { reader }
  end = read_tokens(start, line[margin_of(line)..], style, policy)
  if line.last() is some(:continuation) { end } else { cross(end, :space, policy) }
}

pub spec fn read_lines(
  reader: Reader,
  lines: [List<Token>],
  style: Style,
  policy: Policy,
) -> Reader {
  last = lines.last() else return reader
  read_line(read_lines(reader, lines[..lines.size - 1], style, policy), last, style, policy)
}

pub spec fn beginning() -> Reader {
  Reader { found: [], mode: :plain, gap: :paragraph, has_passage_sign: false }
}

// A page is given without its number's line, which is no part of the text. A heading at its top has
// no empty line before it, and still begins a paragraph.
pub spec fn read_pages(pages: [List<List<Token>>], style: Style, policy: Policy) -> Reader {
  last = pages.last() else return beginning()
  before = read_pages(pages[..pages.size - 1], style, policy)
  has_heading = last.first() is some(line) and margin_of(line) > 2
  read_lines(
    if has_heading { cross(before, :paragraph, policy) } else { before },
    last,
    style,
    policy,
  )
}
