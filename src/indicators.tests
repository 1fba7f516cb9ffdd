const usual = Policy { threshold: 3, has_last_word_sign: false, repeats_each_paragraph: true }

// In `text`, capitals and ! are emphasized, . and ! are punctuation, and / is a paragraph break.
// The result has the same text, with its indicators in angle brackets.
fn indicated(text: Str, policy: Policy = usual) -> Text {
  var slots = List<Slot>(), gap = Gap.paragraph
  for char in text.chars {
    if char is ' ' | '/' {
      gap = if char == '/' { :paragraph } else { :space }
      continue
    }

    slots.push(Slot {
      gap,
      is_emphasized: char is 'A'..='Z' | '!',
      is_punctuation: char is '.' | '!',
    })

    gap = :joined
  }

  by_letter = choose(slots, policy).by_letter
  var shown = "", at = 0
  for char in text.chars {
    if char is ' ' | '/' {
      shown.push_char(char)
      continue
    }

    around = by_letter[at]
    if around.opening is some(opening) { shown.add("<{opening.name}>") }
    if around.is_last_word { shown.add("<last>") }
    shown.push_char(char)
    if around.ending is some(ending) { shown.add("<end {ending.name}>") }
    at += 1
  }

  shown
}

test "a short span gets letter and word signs, and an ending only inside a word" {
  expect indicated("") == "" and indicated("ab cd") == "ab cd"
  expect indicated("aBc D") == "a<letter>Bc <letter>D"
  expect indicated("AB CD ef") == "<word>AB <word>CD ef"
  expect indicated("aBC/DE.") == "a<word>BC/<word>DE<end word>."
}

test "the threshold is the fewest words that make a passage" {
  expect indicated("AB CD EF g") == "<passage>AB CD EF<end passage> g"
  expect indicated("AB CD EF", Policy { ..usual, threshold: 4 }) == "<word>AB <word>CD <word>EF"
  expect indicated("A", Policy { ..usual, threshold: 1 }) == "<passage>A<end passage>"
}

test "partly covered words count, and punctuation by itself doesn't" {
  expect indicated("aB CD Ef") == "a<passage>B CD E<end passage>f"
  expect indicated("AB CD !") == "<word>AB <word>CD <letter>!"
  expect indicated("a! AB C!D") == "a<letter>! <word>AB <word>C!D"
}

test "plain punctuation keeps spans apart" {
  expect indicated("A. B. C") == "<letter>A. <letter>B. <letter>C"
}

test "words are counted across paragraphs, and the passage ends once" {
  expect indicated("A/B/C/d") == "<passage>A/<passage>B/<passage>C<end passage>/d"
  expect indicated("A/B/C/d", Policy { ..usual, repeats_each_paragraph: false })
    == "<passage>A/B/C<end passage>/d"
}

test "a passage can be closed before its last word" {
  policy = Policy { ..usual, has_last_word_sign: true }
  expect indicated("A B CD e", policy) == "<passage>A B <last>CD e"
  expect indicated("A B CDe", policy) == "<passage>A B <last>CD<end word>e"
  expect indicated("A B/CD", policy) == "<passage>A B/<passage><last>CD"
}
