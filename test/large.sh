#!/bin/sh
# Has the built program check files at full size.
. "$(dirname "$0")/helpers.sh"

# The command that ran last has to have found just the failures in the file $1.
expect_failures() {
  expect_exit 1
  expect_same out "$1"
}

# Five million labels take seconds at most, and just the planted errors are reported.
sample 5000000 --errors 50000 > labels
sample 5000000 --errors 50000 --key | cut -d '"' -f 1,2 > planted
[ "$(wc -l < planted)" -eq 50000 ]
run_within 5 'check < labels'
expect_exit 1
cut -d '"' -f 1,2 out | expect_same - planted
grep -q '^5,000,000 lines: 4,950,000 good' err

# The report is the same with CR LF, and through a pipe.
cp out expected
with_crlf() { awk '{ printf "%s\r\n", $0 }' labels; }
run 'with_crlf | check'
expect_failures expected

# And from a file with CR LF and a byte-order mark, on one core or several.
{ printf '\357\273\277'; with_crlf; } > marked
for cores in 1 3; do
  run "(export STET_CORES=$cores; check marked)"
  expect_failures expected
done

# Below a heading, each failure is one row further down, from a file or through a pipe.
{ echo Label; cat labels; } > headed
awk -F : -v OFS=: '{ $1 = "line " substr($1, 6) + 1 } 1' expected > shifted
run_within 5 'check --heading headed'
expect_failures shifted
grep -q '^5,000,000 lines: 4,950,000 good' err
run 'cat headed | check --heading'
expect_failures shifted

# The cores stop if the report can't be written, and quietly if its reader has gone.
run_into_head 'check labels'
expect_exit 141 ''
if [ -w /dev/full ]; then
  run 'check labels > /dev/full'
  expect_exit 3
fi

# A plain check in another language finds the same lines. Every third line gets random check
# digits, so that many are right in one sum only.
head -n 200000 labels |
  awk 'NR % 3 == 0 { $0 = substr($0, 1, 10) sprintf("%02d", int(rand() * 100)) } 1' > scrambled
awk '{
  first = 0; second = 0
  for (place = 1; place <= 10; place++) {
    first += place * substr($0, place, 1)
    second += place * place * substr($0, place, 1)
  }
  if (length($0) != 12 || /[^0-9]/ || substr($0, 11, 1) + 0 != first % 11 ||
      substr($0, 12, 1) + 0 != second % 11) print "line " NR
}' scrambled > expected
run 'check < scrambled'
expect_exit 1
cut -d : -f 1 out | expect_same - expected

# Checking carries on after a line of 100 MB.
huge_line() { head -c 100000000 /dev/zero; }
{ huge_line; printf '\n400638133334\n400638133343\n'; } | run check
expect_exit 1 '3 lines: 1 good, 1 mistyped, 1 malformed'

# A heading may be that long too.
{ huge_line; echo; cat labels; } > headed
run 'check --heading headed'
expect_failures shifted

# But it isn't one if there's a lone CR at its far end.
{ huge_line; printf '\r400683133334\r\n400638133334\n'; } > headed
for command in 'check --heading headed' 'cat headed | check --heading'; do
  run "$command"
  expect_exit 1 '2 lines: 1 good, 0 mistyped, 1 malformed'
done
