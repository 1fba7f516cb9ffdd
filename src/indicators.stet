// Chooses the indicators for one style. Spans aren't taken from the markup: a span is any longest
// run of emphasized letters, so neighbors with only spaces or paragraph breaks between them merge.
import ./book { Gap }
import ./indicator_rules { Policy }

// What the choice needs to know about a letter.
pub data Slot { gap: Gap, is_emphasized: Bool, is_punctuation: Bool }

// `last_word` is where the span's last stretch without a space begins.
pub data Span { start: Size, end: Size, words: Size, last_word: Size }

pub type Opening = letter | word | passage
pub type Ending = word | passage

// The indicators around one letter, in the order that they're written.
pub data Marks { opening: Opening? = none, is_last_word: Bool = false, ending: Ending? = none }

pub data Choice { marks: List<Marks>, spans: List<Span> }

pub fn choose(slots: [Slot], policy: Policy) -> Choice {
  var marks = List<Marks>(), spans = List<Span>()
  var span = Span { start: 0, end: 0, words: 0, last_word: 0 }
  for at, slot in slots {
    if slot.is_emphasized and at >= span.end {
      span = span_from(slots, at)
      spans.push(span)
    }

    marks.push(if slot.is_emphasized { marks_at(slots, policy, span, at) } else { Marks {} })
  }

  Choice { marks, spans }
}

fn span_from(slots: [Slot], start: Size) -> Span {
  var end = start, words = 0, last_word = start, is_counted = false
  while end < slots.size and slots[end].is_emphasized {
    if slots[end].gap != :joined {
      last_word = end
      is_counted = false
    }

    if not is_counted and not slots[end].is_punctuation {
      words += 1
      is_counted = true
    }

    end += 1
  }

  Span { start, end, words, last_word }
}

fn marks_at(slots: [Slot], policy: Policy, span: Span, at: Size) -> Marks {
  if span.words >= policy.threshold {
    passage_marks(slots, policy, span, at)
  } else {
    word_marks(slots, span, at)
  }
}

fn passage_marks(slots: [Slot], policy: Policy, span: Span, at: Size) -> Marks {
  opens = at == span.start or (policy.repeats_each_paragraph and slots[at].gap == :paragraph)
  ending: Ending? = if at + 1 < span.end {
    none
  } else if not policy.marks_last_word {
    :passage
  } else if ends_word(slots, at) {
    none
  } else {
    :word
  }

  Marks {
    opening: if opens { :passage } else { none },
    is_last_word: policy.marks_last_word and at == span.last_word,
    ending,
  }
}

// Each word of a short span is marked by itself.
fn word_marks(slots: [Slot], span: Span, at: Size) -> Marks {
  is_first = at == span.start or slots[at].gap != :joined
  is_last = at + 1 == span.end or ends_word(slots, at)
  if is_first and is_last { return Marks { opening: :letter } }
  Marks {
    opening: if is_first { :word } else { none },
    ending: if is_last and not ends_word(slots, at) { :word } else { none },
  }
}

fn ends_word(slots: [Slot], at: Size) -> Bool {
  at + 1 == slots.size or slots[at + 1].gap != :joined
}
