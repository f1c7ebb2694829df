#!/bin/sh
# Tests the output and exit codes of the built program, $PROGRAM. It runs in an empty folder.
set -eu

# Runs a command, saves what it prints in the files out and err, and checks its exit code.
expect_exit() {
  expected_code=$1
  shift
  code=0
  "$@" > out 2> err || code=$?
  if [ "$code" != "$expected_code" ]; then
    echo "$*: expected exit code $expected_code, but got $code: $(cat err)"
    exit 1
  fi
}

expect_text() {
  grep -qF -- "$2" "$1" || { echo "expected '$2' in $1, but got: $(cat "$1")"; exit 1; }
}

printf '400638133334\n' > good
expect_exit 0 "$PROGRAM" check good
test ! -s out

printf '400638133334\n400683133334\n4006381333\n' > bad
cat > expected <<'END'
line 2: "400683133334" mistyped: the check digits don't match
line 3: "4006381333" malformed: too short
END
expect_exit 1 "$PROGRAM" check bad
diff expected out
expect_text err '3 lines: 1 good, 1 mistyped, 1 malformed'

cat bad | expect_exit 1 "$PROGRAM" check
diff expected out

expect_exit 2 "$PROGRAM" check missing
expect_text err 'no such file or folder'

for nothing in '' '\357\273\277'; do
  printf "$nothing" > empty
  for command in \
    '"$PROGRAM" check empty' \
    '"$PROGRAM" check < empty' \
    '"$PROGRAM" check <> empty' \
    'cat empty | "$PROGRAM" check' \
    '"$PROGRAM" check < /dev/null' \
    '{ read -r heading; "$PROGRAM" check; } < good'
  do
    expect_exit 2 sh -c "$command"
    test ! -s out
    echo 'stocktake: the input is empty' | diff - err
  done
done

if [ -w /dev/full ]; then
  expect_exit 3 sh -c '"$PROGRAM" check bad > /dev/full'
  expect_text err 'the output is incomplete'
fi

expect_exit 0 "$PROGRAM" --help
expect_text out usage
