#!/bin/sh
# Has the built program reconcile five million lines with a list in another order.
. "$(dirname "$0")/helpers.sh"

# A sample has a few labels twice, so the list is a little shorter, and some lines are repeats.
sample 5000000 | sort -u | sed 's/$/,Aisle 1/' > stock
sample 5000000 --errors 100000 > typed
sample 5000000 --errors 100000 --key > planted

# It takes about 4 seconds, but the other scripts are running too.
run_within 30 'reconcile stock typed'
findings='4,898,517 found, 1,483 repeated, 0 unlisted, 36,416 mistyped, 63,584 malformed'
expect_exit 1 "5,000,000 lines: $findings; 4,998,460 listed, 99,943 missing"
cp out report

# The wrong lines are exactly as `check` prints them.
run 'check typed'
expect_exit 1
grep -E ' (mistyped|malformed): ' report | expect_same - out

# The missing labels are those that no line has.
sort typed > sorted
cut -d , -f 1 stock | comm -23 - sorted > skipped
grep '^missing' report | cut -d '"' -f 2 | cmp - skipped

# Each was typed with one slip, so its hint is that line, or by chance an earlier one.
awk -F '"' '
  FILENAME == "planted" { split($3, words, " "); line[words[2]] = substr($1, 6) + 0; next }
  /^missing/ {
    hint = substr($5, length(", maybe line ") + 1) + 0
    if (hint < 1 || hint > line[$2]) { print "a wrong hint: " $0; exit 1 }
  }
' planted report

# A place of 30 MB is shown whole, and a lone CR at the far end of it is still noticed.
yes 'Kühlraum 2' | head -n 2500000 | tr '\n' ' ' > place
echo 000000000000 > typed
{ printf '000000000000\n400638133334,'; cat place; printf '\r\n'; } > stock
run 'reconcile stock typed'
expect_exit 1
{ printf 'missing: "400638133334" at "'; cat place; echo '"'; } | expect_same out -

{ printf '400638133334,'; cat place; printf '\r000000000000\n'; } > stock
run 'reconcile stock typed'
expect_refused 'stock list line 1: has a CR without an LF'
