# Emphasis for Braille

`braille` writes a book in uncontracted braille, using a printing house's own letter table and
indicator rules. It merges neighboring spans of bold or italics, counts their words, and gives each
span letter, word or passage signs. It can also write a proof copy that explains every sign.

    stet build -o tmp/braille
    tmp/braille -l samples/nepali.letters -r samples/house.rules samples/book.txt --proof tmp/proof.txt

The braille is Unicode, 40 cells to a line, on standard output. `--width N` and `--out FILE` change
that. The proof copy has each line, and then rows like these:

    cell  sign  dots      book  meaning
      19  ⠸⠶    456-2356  3:18  italic passage begins: 8 words in 3:18-5:24, threshold 3
      21  ⠓     125       3:18  ह consonant (italic)

It exits with 1 if the book has problems, and then lists each by line and column and writes nothing.
It exits with 2 for a wrong option, table or rule, or a file that can't be read, and with 3 if
output couldn't be written.

## The files
All three are UTF-8. The ones in samples/ are illustrations, and not an official standard.

**The book** has `**bold**` and `*italic*` or `_italic_`, with blank lines between paragraphs. A span
may begin or end inside a word, and may run over paragraphs. A marker has to touch the text that it
opens or closes. One with spaces on both sides is ordinary text, as are `\*`, `\_` and `\\`.

**The letter table** has an entry on each line, and the longest one that matches is used. Cells are
dot numbers, with hyphens between cells. A line that begins with # is a comment.

| Entry | Meaning |
|-|-|
| `letter ा 345` | Any letter or vowel sign. The print may be several characters, or a code such as `U+093E`. |
| `consonant क्ष 12345`, `vowel ए 15` | Letters that a halant or the inherent vowel can apply to. |
| `halant U+094D 4` | Written before the consonant that it follows in print. |
| `digit १ 1`, `punctuation । 256` | Punctuation by itself doesn't count as a word. |
| `ignore U+200D` | Known, but has no cells. |
| `sign number 3456` | Optional. Written before a number. |
| `sign after-number 56` | Optional. Written between a number and a letter that looks like a digit. |
| `sign inherent-vowel 1` | Optional. Written between a consonant and a full vowel. |

**The rules** have these settings for `italic`, and the same for `bold`.

| Setting | Meaning |
|-|-|
| `italic threshold 3` | The fewest words that make a passage. A shorter span is marked word by word. |
| `italic letter 456-23` | Covers the next letter. Used where just one letter of a word is covered, unless its cells and the next ones spell a longer letter. Then it gets `word` and `word-end`. |
| `italic word 456-2` | Covers the rest of the word. |
| `italic word-end 456-3` | Stops a word sign before its word ends. |
| `italic passage 456-2356` | Covers everything until the passage is closed. |
| `italic passage-end 456-3` | Closes a passage after its last letter. |
| `italic last-word 456-2` | In place of `passage-end`: goes before the last word, and reads like a word sign. |
| `italic paragraphs repeat` | Writes the passage sign again in each paragraph. `continue` doesn't. |

They also have one `continuation 5`, the sign that divides a word too long for a line.

## How sure it is
**Proved,** for every book and policy:
- Reading the chosen indicators back gives each letter its emphasis, and every passage is closed.
- A span gets passage signs exactly when its word count reaches the threshold.
- Among a line's signs, an opening indicator is never last, or before a blank or a continuation sign.
- Line breaking keeps every letter once and in order, and fits the page by the widths that it's given.
- Once the markup is read, a character that's in no entry of the table is reported, and then
  nothing is written.

**Checked on every run:** the finished cells spell no indicator but those that were meant. If they
do, the book is refused. That check is itself only tested.

**Only tested:** reading the three files and the markup, spelling letters and measuring them, turning
the chosen indicators into cells, the proof copy, and never overwriting an input. One test generates
books and rules, and reads the braille back from its cells with a reader of its own. A script runs a
book of 300,000 words, which takes about two seconds with its proof copy.
