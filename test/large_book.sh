#!/bin/sh
# Runs books that are far longer than a novel through the built program, $PROGRAM.
set -eu

samples=$(dirname "$0")/../samples
braille() { "$PROGRAM" --letters "$samples/nepali.letters" --rules "$samples/house.rules" "$@"; }
count() { grep -oF -- "$1" "$2" | wc -l; }

# 300,000 words, in one italic passage of 50,000 paragraphs.
awk 'BEGIN { for (i = 0; i < 50000; i++) print "_नेपाल **सुन्दर** छ, हामी घर जान्छौं।_\n" }' > book
braille book --out braille --proof proof
[ "$(count ⠸⠶ braille)" -eq 50000 ]
[ "$(count ⠸⠄ braille)" -eq 1 ]
[ "$(count ⠸⠘⠂ braille)" -eq 50000 ]
[ "$(grep -c '^Line ' proof)" -eq "$(wc -l < braille)" ]
grep -qF 'italic passage begins: 300,000 words' proof

# One word of 500,000 letters.
awk 'BEGIN { for (i = 0; i < 250000; i++) printf "क*म*" }' > word
braille word --out braille
[ "$(count ⠸⠆⠍ braille)" -eq 250000 ]

# One stretch of 500,000 marks, which begins the second line and is divided after every 39.
awk 'BEGIN { printf "क "; for (i = 0; i < 250000; i++) printf "।”" }' > marks
braille marks --out braille
[ "$(wc -l < braille)" -eq 12822 ]

# 100,000 unknown characters, which are all reported.
awk 'BEGIN { for (i = 0; i < 100000; i++) print "क@" }' > unknown
if braille unknown 2> errors; then exit 1; fi
[ "$(count 'unknown character @' errors)" -eq 100000 ]
