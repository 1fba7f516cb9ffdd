# Notes

## Open questions
None.

## Rules that must always hold
1. Reading the indicators back gives every letter the emphasis that it had in print, through
   headings and pages too.
2. A span gets passage signs if it covers at least the threshold's number of words, and never
   otherwise, even if it was typed in pieces or runs over several paragraphs.
3. An opening indicator never ends a line.
4. A character that the table doesn't know always gets the book refused, and is reported. No refusal
   of a book or of its pages writes anything.
5. Every letter is written once and in order, on a line that's no wider than the width. It has the
   same cells and indicators wherever the lines end.
6. The proof copy explains every sign that's in the braille.
7. The book, the table and the rules are never overwritten.
8. A line that isn't the last of its paragraph ends with the continuation sign's cells exactly when
   it divides a word, so a reader of the cells never joins two words.
9. No braille line has letters from both sides of a marked line end.
10. Pages have the lines of the same run without pages, unchanged and in order, apart from page
    numbers and any empty line dropped at a page's top. No page is too long, no number is skipped, and
    no page but the last ends with a heading or half a word.
11. BRF has exactly the Unicode braille's cells.
12. A vowel sign directly after a vowel is reported, unless one entry covers both.
13. No word's letters spell an indicator, even once its parts are rejoined.

## Other rules
Neither SPEC.md nor README.md gives these.

### The markup
- Any run of spaces, tabs and single line breaks is one space. A no-break space is a plain one.
- A line that has just a joiner looks blank, but doesn't end a paragraph.
- A marker that's never closed, closes nothing, or makes an empty span such as `__a__` is a problem.
  So is `*a**b*`, whose middle opens bold.
- A marker or an ignored character, such as a joiner, among a word's opening quotes and brackets
  counts as text, so a marker after those may close a span, as in `*“*a”`.
- An escaped character, such as `\#`, has the column of its backslash.
- A backslash with only no-break spaces after it marks a line end too. One with a joiner after it
  doesn't. A line that has just a joiner and a mark has no letter, so it makes no empty line.
- A marker of emphasis doesn't touch text across a mark. So a `*` right before a mark can close a span
  but can't open one, and with a space before it, it's ordinary text.
- The markup has no lists. A heading's `#`s have to be first on their line, and the space after them
  may be a tab or a no-break space. A line of nothing but `#`s isn't a heading, and nor is `#\`.
- A heading of just digits or punctuation has letters, and one of just ignored characters has none.
  One with an unknown character or a stray halant is only reported for that.

### Letters
- Print is matched exactly, with no Unicode normalization, so a table lists each spelling it wants.
  And क्ष with a joiner in it is written as क्, ष and not by its own entry.
- A vowel sign after a vowel is reported even if the table ignores or lacks either of them. An unknown
  sign then has two problems at one place.
- A consonant and its halant are one letter, and can't differ in emphasis. A vowel sign is a letter
  of its own.
- The number sign is written again after punctuation, and where emphasis changes inside a number.

### Indicators
- A word is whatever stands between spaces, if the span covers at least one of its letters or digits.
  So a hyphenated compound counts once, and a partly covered word counts.
- Spans merge across spaces and paragraph breaks, but not across plain punctuation: `*a*, *b*` is two.
- The longer letter that rules out a letter sign may include a halant, number sign or after-number
  sign before it.
- Where both styles meet at a letter, bold opens first and ends last.
- A `last-word` sign goes before the last stretch without a space, even if that's a lone danda.
- The indicators that read alike, and so may share cells, are one style's two endings, or its `word`
  and `last-word`.
- A divided word that breaks rule 13 has the problems that it would have whole, and any more that its
  lines have with their continuation signs.

### Lines and pages
- A paragraph that isn't a heading begins with two blank cells, and the blank cell is U+2800.
- A line ends at the last place that fits, of the first of these kinds that has one:
  1. The paragraph's end, a marked line end, or a space that isn't followed by a stretch of
     punctuation alone, such as `।”`.
  2. A space that is followed by such a stretch.
  3. Between two letters that have no space between them, with the continuation sign.
- Rule 8 goes by a line's last cells, whether they belong to letters or to indicators.
- Where rules 8 and 9 let a line neither end at a mark nor go past it, the line ends earlier. If the
  continuation sign has several cells, that may part them, and the book is then accepted.
- Earlier lines aren't broken again to make room for one that has no place to end.
- The width has no upper limit. If a margin is too long for memory, the run ends with exit code 102
  and writes nothing.
- A page number's digits have to be `digit` entries. A table with neither set is refused whenever
  pages are asked for, even for an empty book. Only numbers that are written have to fit the line.
- A page number may have the cells of an indicator or the continuation sign.
- A page whose number is too wide, and that would also have no text, is reported for its number.

### Output
- The proof copy has no row for a mark, since it has no cells.
- A run is refused if standard output is redirected to an input, or if the braille is printed to the
  proof copy's file. With `> book`, though, the shell has already emptied the book.
- The braille is saved before the proof copy, each whole or not at all. If the proof copy then can't
  be saved, an older one stays as it was, and the exit code isn't 0. A pipe that closes early, as
  with `| head`, ends the run with 141 before the proof copy is saved.
