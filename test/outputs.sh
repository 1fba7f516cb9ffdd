#!/bin/sh
# Sends the braille and the proof copy to each pair of files, by each route that a shell has. No
# input may change, and a run has to succeed, with both outputs kept, just if no two files clash.
set -eu

samples=$(dirname "$0")/../samples
braille() { "$PROGRAM" --letters letters --rules rules book "$@"; }

mkdir originals
echo '*म घर*' > originals/book
cp "$samples/nepali.letters" originals/letters
cp "$samples/house.rules" originals/rules
ln -s book link-to-book
ln -s one link-to-one

# A plain > is left out for an input, which the shell would empty before the program starts.
routes_to() {
  case $1 in
    *one) echo option append in_place named_stream redirect ;;
    *) echo option append in_place named_stream ;;
  esac
}

by_option() { braille --out "$1" --proof "$2"; }
by_append() { braille --proof "$2" >> "$1"; }
by_in_place() { braille --proof "$2" 1<> "$1"; }
by_named_stream() { braille --out /dev/stdout --proof "$2" >> "$1"; }
by_redirect() { braille --proof "$2" > "$1"; }

has_braille() { grep -qx '⠀⠀⠸⠆⠍⠀⠸⠂⠣⠗' "$1"; }
has_proof() { grep -q '^Line 1: ' "$1"; }

failures=0
report() {
  echo "$1"
  failures=$((failures + 1))
}

for out in book letters rules link-to-book one link-to-one; do
  for proof in book letters rules link-to-book one link-to-one two; do
    for route in $(routes_to "$out"); do
      cp originals/* .
      rm -f one two
      run="braille to $out by $route, proof copy to $proof"
      code=0
      "by_$route" "$out" "$proof" 2> err || code=$?

      for input in book letters rules; do
        cmp -s "$input" "originals/$input" || report "$run: $input was changed"
      done

      case "$out $proof" in
        *'one two') [ "$code" = 0 ] && has_braille one && has_proof two || report "$run: lost" ;;
        *) [ "$code" = 2 ] || report "$run: exit code $code" ;;
      esac
    done
  done
done

# A stream takes one after the other.
for stream in /dev/stdout /dev/fd/1; do
  braille --proof "$stream" > one
  braille --proof "$stream" | cat > two
  for both in one two; do
    has_braille "$both" && has_proof "$both" || report "proof copy to $stream: lost in $both"
  done
done

# A device isn't a file that could be overwritten.
"$PROGRAM" --letters letters --rules rules /dev/null > /dev/null

[ "$failures" = 0 ]
