#!/bin/sh
# Runs the largest formulas through the built program, $PROGRAM. It starts in an empty folder.
set -eu

expect_equal() {
  [ "$1" = "$2" ] || { echo "expected '$2', but got '$1'"; exit 1; }
}

expect_equal "$("$PROGRAM" count C16H34)" 10359
expect_equal "$("$PROGRAM" count C16H33Cl)" 124906
expect_equal "$("$PROGRAM" count C16H34O)" 251275
