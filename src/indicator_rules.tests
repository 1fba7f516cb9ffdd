import ./helpers { house }

test "reads the sample rules" {
  rules = parse(house)
  expect rules.policy(each(Style.all))
    == Policy { threshold: 3, has_last_word_sign: false, repeats_each_paragraph: true }
  expect rules.signs.size == 10
  expect rules.signs.get(Indicator { style: :bold, form: :word }) is some(sign)
    and cells.as_dots(sign) == "456-45-2"
  expect cells.as_dots(rules.continuation) == "5"
}

test "each style has its own policy, and the last word may share the word sign" {
  rules = parse(
    house
      .replace("italic threshold    3", "italic threshold 4")
      .replace("italic paragraphs   repeat", "italic paragraphs continue")
      .replace("italic passage-end  456-3", "italic last-word 456-2")
  )
  expect rules.policy(:italic)
    == Policy { threshold: 4, has_last_word_sign: true, repeats_each_paragraph: false }
  expect rules.policy(:bold) == parse(house).policy(:bold)
}

fn mistake_after(from: Str, to: Str) -> Text {
  _ = parse(house.replace(from, to)) catch Mistake { line, message } {
    return "{line else 0}: {message}"
  }

  "none"
}

test mistake_after {
  "continuation 5", ""             => "0: continuation is missing"
  "bold passage-end  456-45-3", "" => "0: bold passage-end is missing"
  "continuation 5", "continuation" => "20: expected a setting and its value, as in bold threshold 3"
  "bold letter", "bold leter"      => "14: bold leter isn't a setting"
  "bold letter", "bold word"       => "15: bold word is already set"
  "threshold    3", "threshold 0"  => "12: expected a number of words from 1 up, but found 0"
  "repeat", "again"                => "13: expected repeat or continue, but found again"
  "456-45-2356", "456-45-2"        => "17: bold passage can't be told from bold word"
  "456-45-3", "456-3"              => "8: italic word-end can't be told from bold word-end"
  "continuation", "bold last-word" => "18: bold can have passage-end or last-word, but not both"
}
