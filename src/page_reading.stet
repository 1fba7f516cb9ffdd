// How a reader follows one style through the written lines, knowing nothing of the print. The
// claims on `transcript.transcribe` are stated in these terms, and nothing here runs.
import ./book { Gap }
import ./emphasis { Style }
import ./indicator_rules { Indicator, Policy }
import ./reading { Mode, across }
import ./spelling { Symbols }

// What's on a line. A letter comes whole, with any halant or helper sign.
pub type Token = blank | letter(Symbols) | indicator(Indicator) | continuation

// A letter as it's read. `has_passage_sign` is whether one came since the letter before.
pub data Found { symbols: Symbols, gap: Gap, mode: Mode, has_passage_sign: Bool }

// `gap` and `has_passage_sign` are what has been seen since the last letter.
pub spec data Reader { found: List<Found>, mode: Mode, gap: Gap, has_passage_sign: Bool }

pub spec fn cross(reader: Reader, gap: Gap, policy: Policy) -> Reader {
  Reader {
    ..reader,
    mode: across(reader.mode, gap, policy),
    gap: if gap == :joined or reader.gap == :paragraph { reader.gap } else { gap },
  }
}

// An indicator is known only by its effect, since two with the same effect may share their cells.
pub spec fn read_token(reader: Reader, token: Token, style: Style, policy: Policy) -> Reader {
  match token {
    :blank => cross(reader, :space, policy)
    :letter(symbols) => Reader {
      found: reader.found + [
        Found {
          symbols,
          gap: reader.gap,
          mode: reader.mode,
          has_passage_sign: reader.has_passage_sign,
        },
      ],
      mode: across(reader.mode, :joined, policy),
      gap: :joined,
      has_passage_sign: false,
    }
    :indicator(indicator) if indicator.style == style => match indicator.form.effect {
      :one_letter => Reader { ..reader, mode: :letter }
      :until_space => Reader { ..reader, mode: :word }
      :until_ended => Reader { ..reader, mode: :passage, has_passage_sign: true }
      :stop => Reader { ..reader, mode: :plain }
    }
    :indicator(_) | :continuation => reader
  }
}

pub spec fn read_tokens(reader: Reader, tokens: [Token], style: Style, policy: Policy) -> Reader {
  last = tokens.last() else return reader
  read_token(read_tokens(reader, tokens[..tokens.size - 1], style, policy), last, style, policy)
}

// An indent begins a paragraph, and a line ends a word unless it has the continuation sign.
pub spec fn read_line(reader: Reader, line: [Token], style: Style, policy: Policy) -> Reader {
  start = if line.first() is some(:blank) { cross(reader, :paragraph, policy) } else { reader }
  end = read_tokens(start, line, style, policy)
  if line.last() is some(:continuation) { end } else { cross(end, :space, policy) }
}

pub spec fn read_page(page: [List<Token>], style: Style, policy: Policy) -> Reader {
  last = page.last()
    else return Reader { found: [], mode: :plain, gap: :paragraph, has_passage_sign: false }
  read_line(read_page(page[..page.size - 1], style, policy), last, style, policy)
}
