// Chooses the indicators for one style. Spans aren't taken from the markup: a span is any longest
// run of emphasized letters, so neighbors merge if only spaces, marked line ends or paragraph
// breaks are between them.
part proofs/indicators

import ./book { Gap }
import ./indicator_rules { Policy }
import ./reading {
  ends_span, ends_with_word, is_in_passage, mode_at, span_end, span_start, word_count,
}

// What the choice needs to know about a letter. If it `runs_on`, its end can't be told from the
// cells, so a letter sign would cover what follows it too.
pub data Slot { gap: Gap, is_emphasized: Bool, is_punctuation: Bool, runs_on: Bool = false }

// `last_word` is where the span's last stretch without a space begins.
pub data Span { start: Size, end: Size, words: Size, last_word: Size }

pub type Opening = letter | word | passage
pub type Ending = word | passage

// The indicators around one letter, in the order that they're written.
pub data Indicators { opening: Opening? = none, is_last_word: Bool = false, ending: Ending? = none }

pub data Choice { by_letter: List<Indicators>, spans: List<Span> }

pub fn choose(slots: [Slot], policy: Policy) -> Choice {
  claim result.by_letter.size == slots.size

  // Reading the indicators back gives every letter the emphasis that it had.
  claim every at, slot in slots {
    (mode_at(slots, result.by_letter, policy, at) != :plain) == slot.is_emphasized
  }

  // A passage sign begins each span that reaches the threshold, and each later paragraph of it if
  // the house asks for that. There are no others.
  claim every at, slot in slots {
    (result.by_letter[at].opening == :passage)
      == (is_in_passage(slots, policy, at)
        and (at == span_start(slots, at)
          or (policy.repeats_each_paragraph and slot.gap == :paragraph)))
  }

  // A passage has no letter or word signs.
  claim every at in 0..slots.size {
    if is_in_passage(slots, policy, at) { result.by_letter[at].opening is none | some(:passage) }
  }

  // A letter sign is never left to cover more than its letter.
  claim every at, slot in slots {
    if slot.runs_on { result.by_letter[at].opening != :letter }
  }

  // A passage is always closed by its last letter, even at the end of a paragraph or the book.
  claim every at in 0..slots.size {
    if ends_span(slots, at) and mode_at(slots, result.by_letter, policy, at) == :passage {
      result.by_letter[at].ending == :passage
    }
  }

  // An ending comes nowhere but at the end of a span.
  claim every at in 0..slots.size {
    if result.by_letter[at].ending is not none { ends_span(slots, at) }
  }

  var by_letter = List<Indicators>(), spans = List<Span>()
  spec var owners = List<Span>()  // The span that each emphasized letter is in.
  var span = Span { start: 0, end: 0, words: 0, last_word: 0 }
  for at, slot in slots {
    invariant by_letter.size == at and owners.size == at
    invariant if at < span.end { span.start < at and is_span(slots, span) }
    invariant if at > 0 and slots[at - 1].is_emphasized { owners[at - 1] == span }
    invariant every i in 0..at { follows_span(slots, policy, owners[i], by_letter[i], i) }

    if slot.is_emphasized and at >= span.end {
      span = span_from(slots, at)
      spans.push(span)
    }

    by_letter.push(
      if slot.is_emphasized { indicators_at(slots, policy, span, at) } else { Indicators {} }
    )
    spec owners = owners + [span]
  }

  prove every at in 0..slots.size {
    mode_at(slots, by_letter, policy, at) == expected_mode(slots, policy, owners[at], at)
  } by {
    reads_as_expected(slots, policy, owners, by_letter, at)
  }

  prove every at in 0..slots.size {
    if slots[at].is_emphasized {
      span_start(slots, at) == owners[at].start and span_end(slots, at) == owners[at].end
    }
  } by {
    if slots[at].is_emphasized { finds_bounds(slots, owners[at], at) }
  }

  Choice { by_letter, spans }
}

fn span_from(slots: [Slot], start: Size) -> Span {
  proved require start < slots.size and slots[start].is_emphasized
  proved require start == 0 or not slots[start - 1].is_emphasized
  claim result.start == start and is_span(slots, result)

  var end = start, words = 0, last_word = start, is_counted = false
  while end < slots.size and slots[end].is_emphasized {
    // This counts a word at its first letter, where `word_count` does at its end.
    invariant words == word_count(slots, start, end)
    invariant is_counted == ends_with_word(slots, start, end)
    invariant last_word == start or (start < last_word < end and slots[last_word].gap != :joined)

    if slots[end].gap != :joined {
      last_word = end
      is_counted = false
    }

    if not is_counted and not slots[end].is_punctuation {
      words += 1
      is_counted = true
    }

    end += 1
  }

  Span { start, end, words, last_word }
}

fn indicators_at(slots: [Slot], policy: Policy, span: Span, at: Size) -> Indicators {
  if span.words >= policy.threshold {
    passage_indicators(slots, policy, span, at)
  } else {
    word_indicators(slots, span, at)
  }
}

fn passage_indicators(slots: [Slot], policy: Policy, span: Span, at: Size) -> Indicators {
  opens = at == span.start or (policy.repeats_each_paragraph and slots[at].gap == :paragraph)
  ending: Ending? = if at + 1 < span.end {
    none
  } else if not policy.has_last_word_sign {
    :passage
  } else if ends_word(slots, at) {
    none
  } else {
    :word
  }

  Indicators {
    opening: if opens { :passage } else { none },
    is_last_word: policy.has_last_word_sign and at == span.last_word,
    ending,
  }
}

// Each word of a short span has indicators of its own.
fn word_indicators(slots: [Slot], span: Span, at: Size) -> Indicators {
  is_first = at == span.start or slots[at].gap != :joined
  is_last = at + 1 == span.end or ends_word(slots, at)
  if is_first and is_last and not slots[at].runs_on { return Indicators { opening: :letter } }
  Indicators {
    opening: if is_first { :word } else { none },
    ending: if is_last and not ends_word(slots, at) { :word } else { none },
  }
}

fn ends_word(slots: [Slot], at: Size) -> Bool {
  at + 1 == slots.size or slots[at + 1].gap != :joined
}
