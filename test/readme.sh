#!/bin/sh
# Runs README.md's examples with the built program, $PROGRAM, and expects what it shows of them.
set -eu

project=$(dirname "$0")/..
cp -R "$project/samples" .
mkdir tmp
ln -s "$PROGRAM" tmp/braille
sed -n 's/^    //p' "$project/README.md" > shown

expect_shown() {
  [ -s "$1" ]
  if grep -v '^$' "$1" | grep -vxFf shown; then
    echo "README.md doesn't show those lines of $1"
    exit 1
  fi
}

sed -n '/^tmp\/braille /{ /\\$/N; p; }' shown | sh -e > printed
expect_shown samples/book.txt
expect_shown printed
tr -d '\r\f' < tmp/book.brf > page
expect_shown page

# Only a part of the proof copy is shown.
[ "$(grep -xFf shown tmp/proof.txt | sort -u | wc -l)" -eq 3 ]
