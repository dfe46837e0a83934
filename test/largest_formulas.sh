#!/bin/sh
# Runs the largest formulas through the built program, $PROGRAM. It starts in an empty folder.
set -eu
. "$(dirname "$0")/expect.sh"

expect_equal "$("$PROGRAM" count C16H34)" 10359
expect_equal "$("$PROGRAM" count C16H33Cl)" 124906
expect_equal "$("$PROGRAM" count C16H34O)" 251275

# The structures that draw prints are a complete set.
"$PROGRAM" draw C16H34O > drawn
sed -n 's/^Isomer [0-9]*: //p' drawn > set
"$PROGRAM" check C16H34O set > checked
expect_equal "$(tail -n 1 checked)" \
  'Complete: 251,275 of 251,275 isomers of C16H34O, with 0 repeats and 0 mistakes.'

# Each of them gets the number that it was drawn under.
awk -F '[ :]+' '/^Isomer/ { print "Line " $2 ": " $3 " is isomer " $2 "." }' drawn > numbered
grep '^Line' checked | cmp - numbered

# It's incomplete once one of them is swapped for the first, written from its other end.
code=0
sed '200000s/.*/OCCCCCCCCCCCCCCCC/' set | "$PROGRAM" check C16H34O > checked || code=$?
expect_equal "$code" 1
expect_equal "$(grep '^Missing' checked)" "Missing isomer 200000: $(sed -n 200000p set)"
expect_equal "$(tail -n 1 checked)" \
  'Incomplete: 251,274 of 251,275 isomers of C16H34O, with 1 repeat and 0 mistakes.'

# An empty set is missing every isomer, however many there are.
"$PROGRAM" draw C16H34 | sed '1d; s/^Isomer/Missing isomer/' > wanted
code=0
"$PROGRAM" check C16H34 < /dev/null > checked || code=$?
expect_equal "$code" 1
sed '1d; $d' checked | sed '$d' | cmp - wanted
expect_equal "$(tail -n 1 checked)" \
  'Incomplete: 0 of 10,359 isomers of C16H34, with 0 repeats and 0 mistakes.'
