# Reviews

## 2027-01-09, after marked line ends (2115d78)
**No bug found.**

### What I tried
- 20,000 books built from known letters, gaps and emphasis, with random rules, widths, headings, marks,
  pages and BRF. The braille, or the place of the refusal, always matched a transcriber that I wrote for
  this review, and the proof copy always had the braille's cells.
- 20,000 scraps of random markup, with no panic, and about 120 books by hand: backslashes beside markers
  and headings, CR LF, byte order marks, joiners, numbers, and the least and greatest option values.
- Outputs that reach an input or each other through links, `..` and descriptors. A full disk, a closed
  output, files cut short, a book replaced during a run, two runs at once, and the braille piped back in.
  A run killed at five moments left each output whole, either old or new.
- 22 large or odd books, most of 300,000 words or signs, with proof copies. The slowest, of 300,000
  pages, took 3.7 s. The largest, 300,000 words on one braille line, took 650 MB.

### For the owner to decide
None of these is a bug by README.md or NOTES.md, but each could hurt a user. They use the sample table
and rules unless they say otherwise, and all but the first exit with 0 and no warning.

1. **With `continuation 36`, a poem's line can't end in a hyphen or a dash.** `भन्यो—\` and then `“घर”`
   is refused at any width, and that's an ordinary way to bring in speech. README.md says so, but the
   message blames "a line of 40 cells" and "a space", and doesn't mention the mark. Should such a line
   be allowed, or the message say that only another sign will do?
2. **Two blanks or two times signs make a span,** as footnote stars do. The exercise `क_म र घ_` loses
   both blanks and gets an italic passage, even if the table has `_`. So does `२*३ र ४*५` with its
   stars. README.md warns only of footnotes, and school readers may have these. Should it name them?
3. **Emphasis inside the same marker is misread if punctuation touches it.** `_घर “__जल__” कलम_` is all
   italic, with no bold, though `__जल__` alone is refused. In `*घर “*जल*” कलम*`, जल is plain and its
   quotes are italic. Should those be refused?
4. **A space inside each of two markers turns them into text.** `**घर ** जल ** कलम**` is one bold
   passage with four stars written in it, and जल is bold too. Should a run of stars between spaces be
   refused while a span is open?
5. **A book that's piped in can be overwritten.** `cat book | braille … /dev/stdin --out book` replaces
   it with the braille, since the program can't see where a pipe comes from. `2>> book` adds any error
   messages to it. Is that within NOTES.md's rule 7?
6. **A table or rules cut short in the last entry can still be valid.** `continuation 36` cut to
   `continuation 3` is taken as it stands. The proof copy's dots are the only way to notice.

An earlier ticket settled the following, and they still behave as README.md and NOTES.md say:
- `*क**ख**ग*` has a bold ख, and `***क****ख****ग***` is all bold italic.
- `राम*, घर गए ।` and a later paragraph's `सीता*` make all between them italic.
- गणेश and ग५श have the same cells.
- If the nukta is a `letter` of its own, ड़इ loses its inherent vowel, and a halant after it is refused.
- A line that has only a joiner looks blank but doesn't end a paragraph, and a joiner inside क्ष changes
  its cells.
