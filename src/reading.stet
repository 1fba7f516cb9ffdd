// How a reader follows one style's indicators, and what a span and a word are. The claims on
// `indicators.choose` are stated in these terms, and nothing here runs.
import ./book { Gap }
import ./indicator_rules { Policy }
import ./indicators { Indicators, Slot }

pub type Mode = plain | letter | word | passage

// What's still in force after a gap. If the house repeats its passage sign, a reader expects that.
pub spec fn across(mode: Mode, gap: Gap, policy: Policy) -> Mode {
  match mode {
    :word if gap == :joined => :word
    :passage if gap != :paragraph or not policy.repeats_each_paragraph => :passage
    else => :plain
  }
}

// The sign for a passage's last word may have the same cells as the word sign, and is read as one.
pub spec fn opened(mode: Mode, around: Indicators) -> Mode {
  if around.is_last_word { return :word }
  match around.opening {
    some(:letter) => :letter
    some(:word) => :word
    some(:passage) => :passage
    none => mode
  }
}

// The mode in which the letter `at` is read. The reader sees only the gaps and the indicators.
pub spec fn mode_at(slots: [Slot], by_letter: [Indicators], policy: Policy, at: Int) -> Mode {
  if not (0 <= at < min(slots.size, by_letter.size)) { return :plain }
  has_ended = at == 0 or by_letter[at - 1].ending is not none
  before: Mode = if has_ended { :plain } else { mode_at(slots, by_letter, policy, at - 1) }
  opened(across(before, slots[at].gap, policy), by_letter[at])
}

// Where the run of emphasized letters that leads up to `at` begins.
pub spec fn span_start(slots: [Slot], at: Int) -> Int {
  if 0 < at <= slots.size and slots[at - 1].is_emphasized { span_start(slots, at - 1) } else { at }
}

// Where the run of emphasized letters from `at` on ends.
pub spec fn span_end(slots: [Slot], at: Int) -> Int {
  if 0 <= at < slots.size and slots[at].is_emphasized { span_end(slots, at + 1) } else { at }
}

pub spec fn ends_span(slots: [Slot], at: Int) -> Bool {
  0 <= at < slots.size
    and slots[at].is_emphasized
    and (at + 1 == slots.size or not slots[at + 1].is_emphasized)
}

// Whether the last word of `start..end` has anything but punctuation there.
pub spec fn ends_with_word(slots: [Slot], start: Int, end: Int) -> Bool {
  if not (0 <= start < end <= slots.size) { return false }
  not slots[end - 1].is_punctuation
    or (slots[end - 1].gap == :joined and ends_with_word(slots, start, end - 1))
}

// The words in `start..end` that a space, a marked line end or a paragraph break follows there.
pub spec fn finished_words(slots: [Slot], start: Int, end: Int) -> Int {
  if not (0 <= start < end <= slots.size) { return 0 }
  finishes_one = slots[end - 1].gap != :joined and ends_with_word(slots, start, end - 1)
  finished_words(slots, start, end - 1) + if finishes_one { 1 } else { 0 }
}

pub spec fn word_count(slots: [Slot], start: Int, end: Int) -> Int {
  finished_words(slots, start, end) + if ends_with_word(slots, start, end) { 1 } else { 0 }
}

pub spec fn is_in_passage(slots: [Slot], policy: Policy, at: Int) -> Bool {
  0 <= at < slots.size
    and slots[at].is_emphasized
    and word_count(slots, span_start(slots, at), span_end(slots, at)) >= policy.threshold
}
