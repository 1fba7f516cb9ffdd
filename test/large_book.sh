#!/bin/sh
# Runs books that are far longer than a novel through the built program, $PROGRAM.
set -eu

samples=$(dirname "$0")/../samples
braille() { "$PROGRAM" --letters "$samples/nepali.letters" --rules "$samples/house.rules" "$@"; }
count() { grep -oF -- "$1" "$2" | wc -l; }

# 300,000 words, in one italic passage of 50,000 paragraphs.
awk 'BEGIN { for (i = 0; i < 50000; i++) print "_नेपाल **सुन्दर** छ, हामी घर जान्छौं।_\n" }' > book
braille book --out braille --proof proof
[ "$(count ⠸⠶ braille)" -eq 50000 ]
[ "$(count ⠸⠄ braille)" -eq 1 ]
[ "$(count ⠸⠘⠂ braille)" -eq 50000 ]
[ "$(grep -c '^Line ' proof)" -eq "$(wc -l < braille)" ]
grep -qF 'italic passage begins: 300,000 words' proof

# One word of 500,000 letters.
awk 'BEGIN { for (i = 0; i < 250000; i++) printf "क*म*" }' > word
braille word --out braille
[ "$(count ⠸⠆⠍ braille)" -eq 250000 ]

# One stretch of punctuation, of 500,000 cells, which begins the second line and is divided after
# every 39.
awk 'BEGIN { printf "क "; for (i = 0; i < 250000; i++) printf "।”" }' > punctuation
braille punctuation --out braille
[ "$(wc -l < braille)" -eq 12822 ]

# 100,000 unknown characters, which are all reported.
awk 'BEGIN { for (i = 0; i < 100000; i++) print "क@" }' > unknown
if braille unknown 2> errors; then exit 1; fi
[ "$(count 'unknown character @' errors)" -eq 100000 ]

# 300,000 words again, with a chapter or a section before every fifth paragraph, in pages of BRF.
awk 'BEGIN {
  for (i = 0; i < 50000; i++) {
    if (i % 5 == 0) print (i % 500 ? "## _पाठ_" : "# _पाठ_")
    print "_नेपाल **सुन्दर** छ, हामी घर जान्छौं।_\n"
  }
}' > chapters
braille chapters --brf --out unpaged
braille chapters --brf --page-lines 25 --out paged --proof proof
pages=$(tr -cd '\f' < paged | wc -c)
[ "$(grep -c '^Page .*, line 1: ' proof)" -eq "$pages" ]
[ "$(grep -c '^Page ' proof)" -eq "$(wc -l < paged)" ]
grep -q "^Page $pages, line 1: " proof
awk 'NR > 1 && !/^\f/ && !/^\r$/' paged > paged_text
awk '!/^\r$/' unpaged | cmp - paged_text

# 300,000 words again, as one italic stanza of 100,000 lines, with each line's mark given twice.
awk 'BEGIN { for (i = 0; i < 100000; i++) print "_हामी घर जान्छौं ।_\\\n\\" }' > poem
braille poem --out braille --proof proof
[ "$(wc -l < braille)" -eq 100000 ]
[ "$(count ⠸⠶ braille)" -eq 1 ]
[ "$(grep -c '^Line ' proof)" -eq 100000 ]
braille poem --brf --page-lines 26 --out paged
[ "$(tr -cd '\f' < paged | wc -c)" -eq 4000 ]

# 100,000 vowels in two parts, which are all reported.
awk 'BEGIN { for (i = 0; i < 100000; i++) print "आे" }' > vowels
if braille vowels 2> errors; then exit 1; fi
[ "$(count 'needs retyping' errors)" -eq 100000 ]

# 100,000 spans after brackets, on one line.
awk 'BEGIN { for (i = 0; i < 100000; i++) printf "((*घर*)) " }' > brackets
braille brackets --out braille
[ "$(count ⠸⠂ braille)" -eq 100000 ]

# One word that spells an indicator 100,000 times, often where it's divided. Each is reported once.
sed 's/456-45-/45-/' "$samples/house.rules" > english
awk 'BEGIN { for (i = 0; i < 100000; i++) printf "भँ" }' > lookalikes
if "$PROGRAM" -l "$samples/nepali.letters" -r english lookalikes 2> errors; then exit 1; fi
[ "$(count 'bold word-end sign' errors)" -eq 100000 ]
[ "$(sort -u errors | wc -l)" -eq 100000 ]
