#!/bin/sh
# Runs the built program, $PROGRAM, at full size.
set -eu

# Checks a file or standard input, which has failures, and saves the report and the summary.
check() {
  code=0
  "$PROGRAM" check "$@" > report 2> summary || code=$?
  [ "$code" = 1 ] || { echo "expected exit code 1, but got $code: $(cat summary)"; exit 1; }
}

# Five million labels take seconds at most, and just the planted errors are reported.
"$PROGRAM" sample 5000000 --errors 50000 > labels
"$PROGRAM" sample 5000000 --errors 50000 --key | cut -d '"' -f 1,2 > planted
[ "$(wc -l < planted)" -eq 50000 ]
started=$(date +%s)
check < labels
seconds=$(($(date +%s) - started))
[ "$seconds" -le 5 ] || { echo "five million labels took $seconds seconds"; exit 1; }
cut -d '"' -f 1,2 report | cmp - planted
grep -q '^5,000,000 lines: 4,950,000 good' summary

# The report is the same with CR LF, and through a pipe.
mv report expected
awk '{ printf "%s\r\n", $0 }' labels | check
cmp report expected

# And from a file with CR LF and a byte-order mark, on one core or several.
{ printf '\357\273\277'; awk '{ printf "%s\r\n", $0 }' labels; } > marked
for cores in 1 3; do
  (export STET_CORES=$cores; check marked)
  cmp report expected
done

# Below a heading, each failure is one row further down, from a file or through a pipe.
{ echo Label; cat labels; } > headed
awk -F : -v OFS=: '{ $1 = "line " substr($1, 6) + 1 } 1' expected > shifted
started=$(date +%s)
check --heading headed
seconds=$(($(date +%s) - started))
[ "$seconds" -le 5 ] || { echo "with a heading, they took $seconds seconds"; exit 1; }
cmp report shifted
grep -q '^5,000,000 lines: 4,950,000 good' summary
cat headed | check --heading
cmp report shifted

# The cores stop if the report can't be written, and quietly if its reader has gone.
{ "$PROGRAM" check labels 2> summary || echo $? > code; } | head -n 1 > /dev/null
[ "$(cat code summary)" = 141 ]
if [ -w /dev/full ]; then
  "$PROGRAM" check labels > /dev/full 2> summary || echo $? > code
  [ "$(cat code)" = 3 ]
fi

# A plain check in another language finds the same lines. Every third line gets random check
# digits, so that many are right in one sum only.
head -n 200000 labels |
  awk 'NR % 3 == 0 { $0 = substr($0, 1, 10) sprintf("%02d", int(rand() * 100)) } 1' > scrambled
awk '{
  first = 0; second = 0
  for (place = 1; place <= 10; place++) {
    first += place * substr($0, place, 1)
    second += place * place * substr($0, place, 1)
  }
  if (length($0) != 12 || /[^0-9]/ || substr($0, 11, 1) + 0 != first % 11 ||
      substr($0, 12, 1) + 0 != second % 11) print "line " NR
}' scrambled > expected
check < scrambled
cut -d : -f 1 report | cmp - expected

# Checking carries on after a line of 100 MB.
{ head -c 100000000 /dev/zero; printf '\n400638133334\n400638133343\n'; } | check
grep -q '^3 lines: 1 good, 1 mistyped, 1 malformed$' summary

# A heading may be that long too.
{ head -c 100000000 /dev/zero; echo; cat labels; } > headed
check --heading headed
cmp report shifted

# But it isn't one if there's a lone CR at its far end.
{ head -c 100000000 /dev/zero; printf '\r400683133334\r\n400638133334\n'; } > headed
check --heading headed
grep -q '^2 lines: 1 good, 0 mistyped, 1 malformed$' summary
cat headed | check --heading
grep -q '^2 lines: 1 good, 0 mistyped, 1 malformed$' summary
