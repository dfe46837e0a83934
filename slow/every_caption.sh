#!/bin/sh
# Captions every isomer of the largest formula. This can take over a minute, so it's run by hand,
# with the built program's full path in $PROGRAM.
set -euf
folder=$(mktemp -d)
trap 'rm -r "$folder"' EXIT
cd "$folder"

"$PROGRAM" draw --names C16H34O | sed -n 's/^Isomer \([0-9]*\) (\(.*\)): /\1 \2 /p' > isomers

# Every isomer is captioned in capitals, and each pair in the second half is swapped.
awk '
  function caption(number, name, structure, meant, written) {
    print structure ": " toupper(written) > "set"
    print "Line " number ": " structure " is isomer " number " (" name ")."
    if (meant == number) return
    print "Line " number ": the caption should be " name ", not " toupper(written) \
      ", which is isomer " meant "."
  }

  NR <= 125275 { caption($1, $2, $3, $1, $2); next }
  NR % 2 == 0 { split($0, held); next }
  { caption(held[1], held[2], held[3], $1, $2); caption($1, $2, $3, held[1], held[2]) }
  END {
    print "\nComplete: 251,275 of 251,275 isomers of C16H34O, " \
      "with 0 repeats, 0 mistakes and 126,000 wrong captions."
  }' isomers > wanted

code=0
"$PROGRAM" check --names C16H34O set > checked || code=$?
[ "$code" = 1 ] || { echo "expected to exit with 1, but got $code"; exit 1; }
cmp checked wanted

# The name command gives the same names. A command line only has room for some of them.
awk 'NR % 100 == 0 { print $2 }' isomers > wanted
"$PROGRAM" name $(awk 'NR % 100 == 0 { print $3 }' isomers) | cmp - wanted
