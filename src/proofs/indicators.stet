// Why the claims on `choose` hold: each letter's indicators follow from its span, and so does the
// mode in which it's read.
part of indicators

spec fn is_span(slots: [Slot], span: Span) -> Bool {
  span.start <= span.last_word < span.end <= slots.size
    and (every i in span.start..span.end { slots[i].is_emphasized })
    and (span.start == 0 or not slots[span.start - 1].is_emphasized)
    and (span.end == slots.size or not slots[span.end].is_emphasized)
    and span.words == word_count(slots, span.start, span.end)
    and (every i in span.last_word + 1..span.end { slots[i].gap == :joined })
}

spec fn follows_span(
  slots: [Slot],
  policy: Policy,
  span: Span,
  around: Indicators,
  at: Int,
) -> Bool {
  0 <= at < slots.size
    and if slots[at].is_emphasized {
      is_span(slots, span)
        and span.start <= at < span.end
        and around == indicators_at(slots, policy, span, at)
    } else {
      around == Indicators {}
    }
}

spec fn expected_mode(slots: [Slot], policy: Policy, span: Span, at: Int) -> reading.Mode {
  if not (0 <= at < slots.size and slots[at].is_emphasized) { return :plain }
  if span.words >= policy.threshold {
    return if policy.has_last_word_sign and at >= span.last_word { :word } else { :passage }
  }

  is_first = at == span.start or slots[at].gap != :joined
  is_last = at + 1 == span.end or at + 1 == slots.size or slots[at + 1].gap != :joined
  if is_first and is_last and not slots[at].runs_on { :letter } else { :word }
}

proof fn reads_as_expected(
  slots: [Slot],
  policy: Policy,
  owners: [Span],
  by_letter: [Indicators],
  at: Int,
) {
  require by_letter.size == slots.size and owners.size == slots.size and 0 <= at < slots.size
  require every i in 0..slots.size { follows_span(slots, policy, owners[i], by_letter[i], i) }
  require every i in 1..slots.size {
    if slots[i - 1].is_emphasized and slots[i].is_emphasized { owners[i - 1] == owners[i] }
  }

  claim mode_at(slots, by_letter, policy, at) == expected_mode(slots, policy, owners[at], at)

  if at > 0 { reads_as_expected(slots, policy, owners, by_letter, at - 1) }
}

proof fn finds_bounds(slots: [Slot], span: Span, at: Int) {
  require is_span(slots, span) and span.start <= at < span.end
  claim span_start(slots, at) == span.start and span_end(slots, at) == span.end
}
