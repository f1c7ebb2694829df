#!/bin/sh
# Tests the output and exit codes of the built program.
. "$(dirname "$0")/helpers.sh"

printf '400638133334\n' > good
run 'check good'
expect_exit 0
test ! -s out

printf '400638133334\n400683133334\n4006381333\n' > bad
cat > expected <<'END'
line 2: "400683133334" mistyped: the check digits don't match
line 3: "4006381333" malformed: too short
END
for command in 'check bad' 'cat bad | check'; do
  run "$command"
  expect_exit 1 '3 lines: 1 good, 1 mistyped, 1 malformed'
  expect_same out expected
done

run 'check missing'
expect_refused '"missing": no such file or folder'

for nothing in '' '\357\273\277'; do
  printf "$nothing" > empty
  for command in \
    'check empty' \
    'check < empty' \
    'check <> empty' \
    'cat empty | check' \
    'check < /dev/null' \
    '{ read -r heading; check; } < good'
  do
    run "$command"
    expect_refused 'the input is empty'
  done
done

if [ -w /dev/full ]; then
  run 'check bad > /dev/full'
  expect_exit 3
  expect_text err 'the output is incomplete'
fi

run '"$PROGRAM" --help'
expect_exit 0
expect_text out usage
