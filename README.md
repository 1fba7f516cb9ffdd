# Emphasis for Braille

`braille` is a command for a printing house that turns Nepali books into braille and keeps their bold
and italics. Braille shows emphasis with extra signs, called indicators, and a long passage has
different ones from a single word or letter. The command merges neighboring spans of emphasis, counts
their words, and chooses the indicators by the house's own rules. The braille is uncontracted, so no
word is abbreviated. The command also centers headings, keeps the lines of a poem, makes numbered
pages for an embosser, and writes a proof copy that explains every sign.

## Writing a book in braille
You need three files: the book, the house's letter table, and its rules for indicators. There's one of
each in samples/. This is samples/book.txt, which has a heading, some `*italics*` and some `**bold**`:

    # पहिलो पाठ

    आमाले भन्नुभयो, *हिमाल* *धेरै* *अग्लो छ ।*

    *त्यहाँ सधैं हिउँ पर्छ ।* म २०८३ सालमा **पोखरा**बाट गएँ ।

From the project's folder, build the command and run it:

    stet build -o tmp/braille
    tmp/braille -l samples/nepali.letters -r samples/house.rules samples/book.txt --proof tmp/proof.txt

It prints the book in Unicode braille:

    ⠀⠀⠀⠀⠀⠀⠀⠀⠀⠀⠀⠀⠀⠀⠀⠏⠓⠊⠇⠕⠀⠏⠜⠺
    ⠀⠀⠜⠍⠜⠇⠑⠀⠘⠈⠝⠝⠥⠘⠽⠕⠂⠀⠸⠶⠓⠊⠍⠜⠇⠀⠮⠑⠗⠌⠀⠁⠈⠛⠇⠕⠀⠡⠀⠲
    ⠀⠀⠸⠶⠈⠞⠽⠓⠜⠄⠀⠎⠮⠌⠰⠀⠓⠊⠥⠄⠀⠏⠈⠗⠡⠀⠲⠸⠄⠀⠍⠀⠼⠃⠚⠓⠉
    ⠎⠜⠇⠍⠜⠀⠸⠘⠂⠏⠕⠨⠗⠜⠸⠘⠄⠃⠜⠾⠀⠛⠁⠑⠄⠀⠲

The four italic spans have become one passage, which has ⠸⠶ at its start and at its next paragraph,
and ends with ⠸⠄. The bold part of a word is between ⠸⠘⠂ and ⠸⠘⠄. The proof copy, tmp/proof.txt, has
each line of braille and then a table that explains its signs, like this:

    cell  sign  dots      book  meaning
      19  ⠸⠶    456-2356  3:18  italic passage begins: 8 words in 3:18-5:24, threshold 3
      21  ⠓     125       3:18  ह consonant (italic)

A line has up to 40 cells unless you give `--width N`, and `--out FILE` saves the braille in place of
printing it.

If the book has problems, the command lists them by line and column, writes nothing, and exits with 1.
Problems with the markup and the characters come first, all in one run. Once those are mended, it
reports the first braille line that has no place to end, or else every place that could be misread,
or else the first page that can't be made. It exits with 2 for a wrong option, table or rule, or a
file that can't be read, and with 3 if output couldn't be written.

## Sending a book to an embosser
This makes pages of 25 lines of 40 cells as BRF, with a proof copy to match. The second command sends
the file as it is to a print queue named `embosser`. Your embosser's own software can open it too.

    tmp/braille -l samples/nepali.letters -r samples/house.rules samples/book.txt \
      --width 40 --page-lines 25 --brf --out tmp/book.brf --proof tmp/proof.txt
    lp -d embosser -o raw tmp/book.brf

tmp/book.brf then has this page, and a form feed:

                                          #A
                   PHILO P>W
      >M>LE ^@NNU^YO1 _7HIM>L !ER/ A@GLO * 4
      _7@TYH>' S!/; HIU' P@R* 4_' M #BJHC
    S>LM> _^1PO.R>_^'B>) GAE' 4

**`--page-lines N`,** at least 2, gives pages of at most N lines. Without it there are no pages.
- A page's first line has only its number, at the right edge. A passage runs on past it.
- Numbers count up from 1, or for a later volume from `--first-page N`, which needs `--page-lines`.
  They have the table's number sign, if any, and its digits ० to ९, or else its 0 to 9. If neither set
  is complete, or a number is wider than the line, the exit code is 2.
- A chapter heading begins a new page, unless it directly follows another heading.
- Otherwise a page takes as many lines as fit. But only the last may end with a heading's line, an
  empty line or a line that divides a word, so those move to the next page. If that would leave a page
  with no text, the book is refused at the letter that would begin it, and needs longer or wider pages.
- A form feed follows each page. Short pages aren't padded, and an empty book has no pages.

**`--brf`** writes the same cells as ASCII, with or without pages, and ends each line with CR LF. The
blank cell is a space, and U+2801 to U+283F are, in order:

    A1B'K2L@CIF/MSP"E3H9O6R^DJG>NTQ,*5<-U8V.%[$+X!&;:4\0Z7(_?W]#Y)=

**The proof copy** stays in Unicode, with no form feeds. It has every line, empty ones too. With
pages, each is headed like `Page 12, line 3:`, where the number's line is line 1. If the table gives
cells to a control character, such as a form feed, the proof copy shows it as U+FFFD and not by name.

## The files
All three are UTF-8. If one isn't, the first bad byte is reported by its line and column, with exit
code 2. The ones in samples/ are illustrations, and not an official standard. A table or a set of rules
that was cut short may still be valid, as when `continuation 36` becomes `continuation 3`. The dots in
the proof copy are the only way to notice that.

### The book
The book has `**bold**` and `*italic*` or `_italic_`, with blank lines between paragraphs. A span
may begin or end inside a word, and may run over paragraphs. A marker has to touch the text that it
opens or closes. One with spaces on both sides is ordinary text, as are `\*`, `\_`, `\#` and `\\`.

A style can't be nested in itself, so a marker that would close a span where a word begins is a
problem. That's after a space, or in a run of markers that has text directly after it, and before it
just `(`, `[`, `“`, `‘`, `"` or `'`, back to a space or the line's start. So `*घर “*जल*” कलम*` is
refused, but `*घर “**जल**” कलम*` has a bold word, since a marker may open a span there.

These things can give emphasis that wasn't meant, with no warning:
- Other nesting can't be told from two spans. In `*घर—*जल*—कलम*`, जल is plain and the rest is italic.
- `*a**b**c*` has a bold b, as in Markdown, and `***a****b****c***` is all bold italic. Where an italic
  span begins right after a starred one, write it with `_`, as in `*a*_b_*c*`. Inside bold, the same
  slip takes the bold off a letter, as `**क*घ**ज**म***` does to ज. Check any converter's output for this.
- Markers with a space on both sides are text even inside a span. So `**घर ** जल ** कलम**` is one bold
  passage, with four stars written in it.
- Two footnote stars can make a span. In `a*, … b*` all between them is italic, over any number of
  paragraphs. Write each of them as `\*`.
- Two blanks, as in `क_म र घ_`, or two times signs, as in `२*३ र ४*५`, make a span in the same way, and
  aren't written. Escape them as `\_` or `\*`, and give the character an entry in the table.

A line that begins with one or more `#` and then a space is a heading, and one `#` makes it a chapter
heading. It's a paragraph of its own, even without blank lines around it, and it has to have a letter.
It's broken into lines with no indent and six cells less of width, and each of those is centered, with
any odd cell on the right. An empty line goes before it, except at the top of the book or of a page.
Any other `#` is a character.

A backslash that's last on a line, apart from spaces or tabs, marks a line end, as in a poem or a
list. The braille line ends there, and the next letter begins a new one with no indent, even if it's a
lone danda. This stanza is one paragraph, and its first two lines are one italic passage:

    *हिमाल हाँस्छ,\
    खोला गाउँछ,*\
    हामी घर जान्छौं ।

It's written as:

    ⠀⠀⠸⠶⠓⠊⠍⠜⠇⠀⠓⠜⠄⠈⠎⠡⠂
    ⠨⠕⠇⠜⠀⠛⠜⠥⠄⠡⠂⠸⠄
    ⠓⠜⠍⠔⠀⠣⠗⠀⠚⠜⠈⠝⠡⠪⠰⠀⠲

- The mark has no cells, and needs no entry in the table. In all else it's a space between two words,
  so spans run on and merge over it, no passage sign is repeated after it, and a page may end there.
- A line that's too long is broken as usual.
- Several marks with no letter between them count as one, and a line that has only a mark doesn't end
  its paragraph. A mark before the first letter of a paragraph or a heading, or after its last, does
  nothing.
- `\\` is one backslash and no mark, so a line that ends in `\\\` has a backslash and then a mark.
  Spaces at the end of a line mark nothing.

### The letter table
The table has an entry on each line, and the longest one that matches is used. Cells are
dot numbers, with hyphens between cells. A line that begins with # is a comment.

| Entry | Meaning |
|-|-|
| `letter ा 345` | Any letter or vowel sign. The print may be several characters, or a code such as `U+093E`. |
| `consonant क्ष 12345`, `vowel ए 15` | Letters that a halant or the inherent vowel can apply to. |
| `halant U+094D 4` | Written before the consonant that it follows in print. |
| `digit १ 1`, `punctuation । 256` | Punctuation by itself doesn't count as a word. |
| `ignore U+200D` | Known, but has no cells. |
| `sign number 3456` | Optional. Written before a number. |
| `sign after-number 56` | Optional. Written between a number and a letter that looks like a digit. |
| `sign inherent-vowel 1` | Optional. Written between a consonant and a full vowel. |

A vowel that's typed in parts can look like one vowel, as क, ा, े does like को. So a vowel sign (U+093E
to U+094C) directly after another, or after a full vowel (U+0905 to U+0914), is a problem unless one
entry is used for both, such as `letter ाे 135`. The sample table has the usual six: ाे, ाै, अा, अाे, अाै
and एे. Markers and ignored characters between the two don't excuse it. No entry reaches over a change
of emphasis, or over an ignored character that it doesn't list, so retype those.

The table has three limits:
- A nukta has to be listed with its consonant, so give each pair an entry, as in `consonant ड़ 12456`.
  If the nukta is a `letter` of its own, a halant after it is refused, and a full vowel after it gets
  no inherent vowel.
- Different print can have the same cells, with no warning. The sample table writes गणेश and ग५श
  alike, since ण has the cells of the number sign. The proof copy shows which was printed. If a reader
  couldn't tell from the context, give one of them other cells, or reword the book.
- `ignore` on a separator joins the words around it, which also changes a span's word count. U+2028,
  U+2029, a form feed, a vertical tab and a lone CR are reported as unknown, and the table can't make
  them spaces. So replace them in the book with a space or a line break.

### The rules
The rules have these settings for `italic`, and the same for `bold`.

| Setting | Meaning |
|-|-|
| `italic threshold 3` | The fewest words that make a passage. A shorter span is marked word by word. |
| `italic letter 456-23` | Covers the next letter. Used where just one letter of a word is covered, unless its cells and the next ones spell a longer letter. Then it gets `word` and `word-end`. |
| `italic word 456-2` | Covers the rest of the word. |
| `italic word-end 456-3` | Stops a word sign before its word ends. |
| `italic passage 456-2356` | Covers everything until the passage is closed. |
| `italic passage-end 456-3` | Closes a passage after its last letter. |
| `italic last-word 456-2` | In place of `passage-end`: goes before the last word, and reads like a word sign. |
| `italic paragraphs repeat` | Writes the passage sign again in each paragraph. `continue` doesn't. |

They also have one `continuation 5`, the sign that divides a word when the line can't end at any
space. Letters may share its cells, as a hyphen does with `continuation 36`. A line then never ends
at a space after those cells, so even a short word may be divided. If that leaves a line no place to
end, the book is refused at the line's first letter, and needs another width or another sign. Nor can
a line end at a mark after those cells. So with `continuation 36`, a poem's line that ends in a hyphen
or a dash is refused at any width, unless it's the last of its stanza. If the refused line fits as far
as its mark, the message names the marked line end, and says that another sign is needed.

## How sure it is
What's *proved* holds for every input, and the compiler checks that. What's *only tested* has been
tried on many inputs. Two limits apply to all that follows:
- The proofs rely on the program having understood the table, the rules, the options and the markup,
  and that's only tested. It includes finding the book's emphasis, spaces, paragraphs, headings, marked
  line ends, escapes and problems, and giving bold and italics each its own settings.
- What's proved of the braille holds for every book that's accepted. That a good book is accepted is
  only tested.

### The braille says what the book says
It's proved that reading the braille back gives every letter once and in order, in the same words and
paragraphs, through headings and pages. A marked line end reads as a space, and page numbers are
skipped. The proof takes it that a reader knows where each letter begins and ends, which letter it is,
and which cells are the continuation sign. The cells alone may not tell letters apart, as the table's
limits say.

It's proved that those letters are the table's own entries for the book's characters, leaving out any
character that's in an `ignore` entry. It's also proved that no vowel is written in two parts: within a
word, a letter whose print begins with a vowel sign never comes right after one whose print ends in a
vowel.

Choosing the longest entry, and placing halants and the table's `sign` entries, are only tested.

### The emphasis is right
It's proved that the same reader finds every letter's emphasis, and that every passage is closed. A
span is proved to have passage signs exactly when its word count reaches the threshold. An opening
indicator is proved never to end a line, or to come right before a blank or a continuation sign.

Every run checks that the text's cells spell no indicator but those that were meant, either on a line
or once a divided word is rejoined without its continuation signs. It also checks that two indicators
only share cells if they read alike. If not, the book or the rules are refused. Both checks are proved
to miss nothing. Page numbers aren't checked, since they're no part of the text.

Choosing between a letter sign and a word sign is only tested. So is the rule that a letter sign's
reach can be told from the cells.

### Lines and headings are well set
It's proved that no line is wider than the width, or has letters from both sides of a marked line end.
A line that isn't the last of its paragraph is proved to end with the continuation sign's cells exactly
when it divides a word. Each line of a heading is proved to be centered, with at least three cells on
each side, and the heading to have one empty line before it, except at the top of the book or of a page.

It's proved that each line ends at the last place that fits, of the best kind that has one. NOTES.md
lists the kinds. That this search is given the right width, punctuation and headings is only tested.

### Pages are ready to emboss
It's proved that the pages have the book's lines once and in order, apart from an empty one at a page's
top. No page is too long, and none but the last ends with a heading's line, an empty line or half a
word. A chapter heading begins a page unless it directly follows a heading, and each page takes as many
lines as it may. Page numbers count up from the first, in decimal, and end at the right edge.

It's also proved that the braille has just the cells of the signs and of any page numbers, with a form
feed after each page. BRF has the same cells, and a different character for each.

Choosing the digits for page numbers is only tested, and so is the list of BRF's characters above.

### Problems are reported
It's proved that reading the markup loses no character, and keeps their order, lines and columns. That
proof leaves out spaces, tabs, the `#`s that begin a heading, and every `*`, `_` and `\`, even one
that's text. Apart from those, a character that's nowhere in the table is proved to get the book
refused, with a problem at its line and column. No braille or proof copy is written for that book, or
for one in whose markup a problem was found.

It's proved that breaking lines only gives up at a letter if a line that begins there has no place to
end, and the same goes for cutting pages. A marked line end is the reason for giving up on a line
exactly when the line fits as far as a mark.

Some reports are only tested. They're those of a character that the table has only inside a longer
entry, such as a nukta by itself, and of a split vowel of which the table ignores a part. So are the
place and wording for any split vowel, for a line or a page that can't be made, and for a byte that
isn't UTF-8. That the command lists every problem that was found, and gives the right exit code, is
only tested too.

### Your files are safe
It's proved that the braille and the proof copy are only written once the system has said that they
won't go into the file of the book, the table or the rules, by name or through standard output. That
can't protect a file that's piped in, as with `cat book |`. Nor does it cover error messages, which
`2>> book` would add to the book.

That the command prints or saves the text that was made is only tested. So is all of the proof copy,
and that it never takes the braille's place.

### How it's tested
The tests in src/generated/ make books, tables and rules, some with letters that begin one another
or spell indicators or the continuation sign. They read the braille back from its cells alone. They
also compare it, its pages, each refusal and each column of the proof copy with those of a plain
transcriber. Neither that nor the reader shares code with the program.

A script runs a book of 300,000 words, with and without pages, and a poem as long. With its proof copy,
such a book takes a second or two and about 200 MB of memory. The whole book is held in memory, so one
of 3 million words takes about 20 seconds and 1.8 GB. To check all of this yourself, run
`stet prove --thorough` and then `stet test --thorough --scripts`.
