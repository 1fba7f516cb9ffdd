# Reviews

## 2027-01-09, after marked line ends (2115d78)
**No bug found.**

### What I tried
- 20,000 books built from known letters, gaps and emphasis, with random rules, widths, headings, marks,
  pages and BRF. The braille, or the place of the refusal, always matched a transcriber that I wrote for
  this review, and the proof copy always had the braille's cells.
- 20,000 scraps of random markup, with no panic, and about 120 books by hand: backslashes beside markers
  and headings, CR LF, byte order marks, joiners, numbers, and the least and greatest option values.
- Outputs that reach an input or each other through links, `..` and descriptors. A full disk, a closed
  output, files cut short, a book replaced during a run, two runs at once, and the braille piped back in.
  A run killed at five moments left each output whole, either old or new.
- 22 large or odd books, most of 300,000 words or signs, with proof copies. The slowest, of 300,000
  pages, took 3.7 s. The largest, 300,000 words on one braille line, took 650 MB.

### For the owner to decide
None of these is a bug by README.md or NOTES.md, but each could hurt a user. They use the sample table
and rules unless they say otherwise, and all but the first exit with 0 and no warning.

1. **With `continuation 36`, a poem's line can't end in a hyphen or a dash.** `भन्यो—\` and then `“घर”`
   is refused at any width, and that's an ordinary way to bring in speech. README.md says so, but the
   message blames "a line of 40 cells" and "a space", and doesn't mention the mark. Should such a line
   be allowed, or the message say that only another sign will do?
2. **Two blanks or two times signs make a span,** as footnote stars do. The exercise `क_म र घ_` loses
   both blanks and gets an italic passage, even if the table has `_`. So does `२*३ र ४*५` with its
   stars. README.md warns only of footnotes, and school readers may have these. Should it name them?
3. **Emphasis inside the same marker is misread if punctuation touches it.** `_घर “__जल__” कलम_` is all
   italic, with no bold, though `__जल__` alone is refused. In `*घर “*जल*” कलम*`, जल is plain and its
   quotes are italic. Should those be refused?
4. **A space inside each of two markers turns them into text.** `**घर ** जल ** कलम**` is one bold
   passage with four stars written in it, and जल is bold too. Should a run of stars between spaces be
   refused while a span is open?
5. **A book that's piped in can be overwritten.** `cat book | braille … /dev/stdin --out book` replaces
   it with the braille, since the program can't see where a pipe comes from. `2>> book` adds any error
   messages to it. Is that within NOTES.md's rule 7?
6. **A table or rules cut short in the last entry can still be valid.** `continuation 36` cut to
   `continuation 3` is taken as it stands. The proof copy's dots are the only way to notice.

An earlier ticket settled the following, and they still behave as README.md and NOTES.md say:
- `*क**ख**ग*` has a bold ख, and `***क****ख****ग***` is all bold italic.
- `राम*, घर गए ।` and a later paragraph's `सीता*` make all between them italic.
- गणेश and ग५श have the same cells.
- If the nukta is a `letter` of its own, ड़इ loses its inherent vowel, and a halant after it is refused.
- A line that has only a joiner looks blank but doesn't end a paragraph, and a joiner inside क्ष changes
  its cells.

## 2027-01-09, a second look at the same code (5f775e4)
**No bug found.** This review looked where the one above didn't.

### What I tried
- Every well-nested way to mark up one to four letters, with and without spaces: 57,775 books. Each
  that follows README.md's advice on `_` was accepted, with the emphasis that was meant. The only
  misreadings are of its known limit, an italic span right after a starred one. Inside bold, that can
  also take the bold off a letter, as `**क*घ**ज**म***` does to ज.
- Every word of up to three letters, from 21 whose cells resemble one another's, with every emphasis:
  599,844 words, under each of two sets of rules. The same letters with different emphasis never had
  the same cells.
- 10,000 books with no marked line end, against the program as it was before marks (fb36b7e). The
  braille, proof copy, messages and exit code were always the same, as NOTES.md's rule 15 asks.
- 20,000 damaged tables and rules. None caused a panic, and no refusal printed any braille.
- About 60 books by hand, with what converters leave behind, Markdown's other signs, Nepali conjuncts
  and numbers, and table entries of several characters.
- About 60 command lines, with odd file names, hard links, named pipes and closed streams. Output to a
  socket, a terminal device and a slow nonblocking pipe was whole, and a file size limit left the file
  that didn't fit as it was.
- A book of 3 million words took 22 s and 1.6 GB with pages and a proof copy. A million problems were
  listed in about a second, and a table of 27,000 entries caused no delay.

### For the owner to decide
These use the sample table and rules unless they say otherwise. The first three exit with 0 and no
warning.

1. **A vowel that's typed in two parts is written as two vowels.** `काे` (क, ा, े) can look just like
   `को`, but gives ⠅⠜⠑ and not ⠅⠕. So too `अामा` gives ⠁⠜⠍⠜, where `आमा` gives ⠜⠍⠜. NOTES.md says that
   print is matched exactly, but each part is known, so nothing tells the house that an entry is
   missing. `letter ाे 135` and `vowel अा 345` mend these two. Should the sample table have such
   entries, or README.md warn of them?
2. **Ignoring an unknown separator joins the words around it.** U+2028, U+2029, a form feed, a
   vertical tab and a lone CR are rightly reported, but the table can't call them spaces. With
   `ignore U+2028`, the book `*घर<U+2028>जल कलम*` has घरजल as one word, and so gets word signs and not a
   passage. Should README.md say to replace these in the book, or should they be spaces?
3. **Letters that spell an indicator get through if the word is divided between them.** Take English
   indicators, which are the sample's with 45 for 456-45 and 46 for 456. `**कलभँम**` is refused at
   widths 7, 9 and 40, as NOTES.md says. At width 8 it's written as `⠀⠀⠘⠂⠅⠇⠘⠐` and then `⠄⠍`. That's
   right for a reader who knows that no indicator is ever divided. One who first rejoins the word has
   the cells of `**कल**म`. Should it be refused at every width?
4. **A byte that isn't UTF-8 is reported with no place.** One Windows quote (0x93) after 5,000 good
   lines gives only "it isn't UTF-8 text", and exit code 2. Should the message give its line?
5. **The proof copy doesn't name a control character.** With `punctuation U+000C 25-25`, to show where
   a print page ends, the row has U+FFFD and "punctuation". Should it give the code, as the message for
   an unknown character does?
