#!/bin/sh
# Tests the output and exit codes of the built program, $PROGRAM. It runs in an empty folder.
set -eu

# Runs a command, saves what it prints in the files out and err, and checks its exit code.
expect_exit() {
  expected_code=$1
  shift
  code=0
  "$@" > out 2> err || code=$?
  if [ "$code" != "$expected_code" ]; then
    echo "$*: expected exit code $expected_code, but got $code: $(cat err)"
    exit 1
  fi
}

expect_text() {
  grep -qF -- "$2" "$1" || { echo "expected '$2' in $1, but got: $(cat "$1")"; exit 1; }
}

samples=$(dirname "$0")/../samples
braille() { "$PROGRAM" --letters "$samples/nepali.letters" --rules "$samples/house.rules" "$@"; }

echo '*म घर* _गए_' > book
expect_exit 0 braille book
echo '⠀⠀⠸⠶⠍⠀⠣⠗⠀⠛⠁⠑⠸⠄' | diff - out

# The proof copy may be printed too, after the braille.
echo '*घर* म' > short
expect_exit 0 braille short --proof /dev/stdout
diff - out << 'END'
⠀⠀⠸⠂⠣⠗⠀⠍
Line 1: ⠀⠀⠸⠂⠣⠗⠀⠍
cell  sign  dots   book  meaning
   1  ⠀     0            paragraph indent
   2  ⠀     0            paragraph indent
   3  ⠸⠂    456-2  1:2   italic word begins: 1 word in 1:2-1:3, threshold 3
   5  ⠣     126    1:2   घ consonant (italic)
   6  ⠗     1235   1:3   र consonant (italic)
   7  ⠀     0            space
   8  ⠍     134    1:6   म consonant

END

ln -s book link
expect_exit 2 braille book --out link
expect_text err 'link would overwrite book'

# Standard output is the file out here.
expect_exit 2 braille book --proof out
expect_text err 'out is also standard output'

echo 'म @' > unknown
expect_exit 1 braille unknown --out result
expect_text err 'unknown:1:3: unknown character @ (U+0040)'
[ ! -e result ]

# No memory could hold the margin of this heading, or of this page number.
echo '# म' > heading
expect_exit 102 braille heading --width 922337203685477580 --out result
expect_exit 102 braille book --width 9223372036854775807 --page-lines 2 --out result
[ ! -e result ]

expect_exit 2 braille missing
expect_text err 'no such file or folder'

expect_exit 0 braille --help
expect_text out usage
