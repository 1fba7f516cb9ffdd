// The printing house's indicator rules: the signs for each style, and when to use them.
import ./cells { Cells }
import ./emphasis { Style }
import ./settings_file { Mistake, Statement }

// What an indicator tells a reader to do, which is all that its cells have to show.
pub type Effect = one_letter | until_space | until_ended | stop

pub table Form | key: Str      | effect: Effect {
  letter       | "letter"      | :one_letter
  word         | "word"        | :until_space
  passage      | "passage"     | :until_ended
  last_word    | "last-word"   | :until_space
  word_end     | "word-end"    | :stop
  passage_end  | "passage-end" | :stop
}

pub data Indicator { style: Style, form: Form }

pub type Threshold = Int where it >= 1

pub data Policy {
  // The fewest words that make a passage.
  threshold: Threshold,
  // A passage is closed by a sign before its last word, and not by one after its last letter.
  has_last_word_sign: Bool,
  // The passage sign is written again at the start of each paragraph.
  repeats_each_paragraph: Bool,
}

pub type Rules {
  // Ends a line in the middle of a word.
  pub readonly continuation: Cells,
  // Each style has every form, but just one of `last_word` and `passage_end`.
  pub readonly signs: Map<Indicator, Cells>,
  bold: Policy,
  italic: Policy,
}
  claim can_be_told_apart(@signs)
  // So a line's margin is never part of what looks like the continuation sign.
  claim not @continuation.has(cells.blank)

// Two indicators only share their cells if they do the same thing to the same style.
spec fn can_be_told_apart(signs: Map<Indicator, Cells>) -> Bool {
  every one, own_cells in signs {
    every other, other_cells in signs {
      if own_cells == other_cells {
        one.style == other.style and one.form.effect == other.form.effect
      }
    }
  }
}

pub fn Rules.policy(self, style: Style) -> Policy {
  match style {
    :bold => @bold
    :italic => @italic
  }
}

pub fn Indicator.name(self) -> Text { "{@style.name} {@form.key}" }

pub fn Indicator.reads_like(self, other: Indicator) -> Bool {
  @style == other.style and @form.effect == other.form.effect
}

data Setting { statement: Statement, value: Text }

// The file's settings, by names such as "bold threshold".
type Settings { by_name: Map<Text, Setting> = Map() }

pub fn parse(text: Str) -> Rules {
  settings = read_settings(text)
  var signs = Map<Indicator, Cells>()
  bold = parse_style(settings, edit signs, :bold)
  italic = parse_style(settings, edit signs, :italic)
  continuation = settings.required("continuation")

  Rules { continuation: continuation.statement.cells(continuation.value), signs, bold, italic }
}

fn is_setting(name: Str) -> Bool {
  if name == "continuation" { return true }
  (style, some(key)) = name.cut(' ') else return false
  Style.from_name(style) is not none
    and (key is "threshold" | "paragraphs" or Form.all.any(form => form.key == key))
}

fn read_settings(text: Str) -> Settings {
  var settings = Settings {}
  for statement in settings_file.statements(text) {
    (name, value) = match statement.fields[..] {
      [key, only] => ("{key}", "{only}")
      [style, key, only] => ("{style} {key}", "{only}")
      else => fail statement.mistake("expected a setting and its value, as in bold threshold 3")
    }

    if not is_setting(name) { fail statement.mistake("{name} isn't a setting") }
    if settings.by_name.has(name) { fail statement.mistake("{name} is already set") }
    settings.by_name[name] = Setting { statement, value }
  }

  settings
}

fn Settings.required(self, name: Str) -> Setting {
  @by_name.get(name) else fail Mistake { line: none, message: "{name} is missing" }
}

fn parse_style(settings: Settings, edit signs: Map<Indicator, Cells>, style: Style) -> Policy {
  claim if can_be_told_apart(old signs) { can_be_told_apart(signs) }

  has_last_word_sign = settings.by_name.has("{style.name} last-word")
  if has_last_word_sign and settings.by_name.get("{style.name} passage-end") is some(second) {
    fail second.statement.mistake("{style.name} can have passage-end or last-word, but not both")
  }

  closing: Form = if has_last_word_sign { :last_word } else { :passage_end }
  for form in [Form.letter, :word, :word_end, :passage, closing] {
    indicator = Indicator { style, form }
    add_sign(edit signs, indicator, settings.required(indicator.name()))
  }

  Policy {
    threshold: parse_threshold(settings.required("{style.name} threshold")),
    has_last_word_sign,
    repeats_each_paragraph: parse_repeats(settings.required("{style.name} paragraphs")),
  }
}

fn add_sign(edit signs: Map<Indicator, Cells>, indicator: Indicator, setting: Setting) {
  claim if can_be_told_apart(old signs) { can_be_told_apart(signs) }

  cells = setting.statement.cells(setting.value)
  for other, other_cells in signs {
    if other_cells == cells and not other.reads_like(indicator) {
      fail setting.statement.mistake("{indicator.name()} can't be told from {other.name()}")
    }
  }

  signs[indicator] = cells
}

fn parse_threshold(setting: Setting) -> Threshold {
  if setting.value.parse_digits(10) is some(number) and Threshold.of(number) is some(threshold) {
    return threshold
  }

  fail setting.statement.mistake("expected a number of words from 1 up, but found {setting.value}")
}

fn parse_repeats(setting: Setting) -> Bool {
  match setting.value[..] {
    "repeat" => true
    "continue" => false
    else => fail setting.statement.mistake("expected repeat or continue, but found {setting.value}")
  }
}
