#!/bin/sh
# Runs --only through the built program, $PROGRAM, for the smaller formulas with oxygen and the
# largest. It starts in an empty folder.
set -eu
. "$(dirname "$0")/expect.sh"

# Each kind's listing is just the whole listing's entries that show an OH, or those that don't.
for carbons in $(seq 2 12) 16; do
  formula="C${carbons}H$((2 * carbons + 2))O"
  "$PROGRAM" draw "$formula" | awk -v RS= '
    NR == 1 { next }
    NR % 2 == 0 { heading = $0; next }
    { print "\n" heading "\n\n" $0 > (/OH|HO/ ? "alcohols" : "ethers") }'
  for kind in alcohols ethers; do
    "$PROGRAM" draw --only "$kind" "$formula" > "drawn_$kind"
    sed 1d "drawn_$kind" | cmp - "$kind"
  done
done

# The rest is about the last and largest formula.
expect_equal "$(head -n 1 drawn_alcohols)" 'C16H34O has 124,906 alcohols.'
expect_equal "$(head -n 1 drawn_ethers)" 'C16H34O has 126,369 ethers.'
expect_equal "$("$PROGRAM" count --only ethers C16H34O)" 126369

sed -n 's/^Isomer [0-9]*: //p' alcohols > set
"$PROGRAM" check --only alcohols C16H34O set > checked
expect_equal "$(tail -n 1 checked)" \
  'Complete: 124,906 of 124,906 alcohols of C16H34O, with 0 repeats and 0 mistakes.'

# No number of alcohols makes up for the first ether.
sed -n 's/^Isomer [0-9]*: //p' ethers | sed 1d >> set
code=0
"$PROGRAM" check --only ethers C16H34O set > checked || code=$?
expect_equal "$code" 1
expect_equal "$(grep -c "it's an alcohol, not an ether.$" checked)" 124906
expect_equal "$(grep '^Missing' checked)" 'Missing isomer 124907: CCCCCCCCCCCCCCCOC'
expect_equal "$(tail -n 1 checked)" \
  'Incomplete: 126,368 of 126,369 ethers of C16H34O, with 0 repeats and 124,906 mistakes.'
