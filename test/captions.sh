#!/bin/sh
# Swaps the captions of the largest formula's first and last isomers, for the built program,
# $PROGRAM. It starts in an empty folder.
set -eu

first='CCCCCCCCCCCCCCCCO'
last='CC(C)(C)C(C)(C)COCC(C)(C)C(C)(C)C'
last_name='2,2,3,3-tetramethyl-1-(2,2,3,3-tetramethylbutoxy)butane'
printf '%s\n' "$first: $last_name" "$last: 1-Hexadecanol" > set

code=0
"$PROGRAM" check --names C16H34O set > checked || code=$?
{
  echo "exit $code"
  sed -n '1,6p; $p' checked
  grep -c '^Missing isomer [0-9]* (.*): C' checked
} > found

diff - found <<END
exit 1
Line 1: $first is isomer 1 (hexadecan-1-ol).
Line 1: the caption should be hexadecan-1-ol, not $last_name, which is isomer 251275.
Line 2: $last is isomer 251275 ($last_name).
Line 2: the caption should be $last_name, not 1-Hexadecanol, which is isomer 1.

Missing isomer 2 (hexadecan-2-ol): CCCCCCCCCCCCCCC(O)C
Incomplete: 2 of 251,275 isomers of C16H34O, with 0 repeats, 0 mistakes and 2 wrong captions.
251273
END
