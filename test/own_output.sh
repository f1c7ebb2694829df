#!/bin/sh
# Sends the report of the built program to the file that it's checking.
. "$(dirname "$0")/helpers.sh"

# Runs the command $1 with a fresh copy of `original` in f. Afterwards, f has to have the same bytes
# as the file $2.
expect_own_output_refused() {
  cp original f
  run "$1"
  expect_refused 'the input is also the output'
  expect_same f "$2"
}

printf '400638133334\n400683133334' > mistyped
printf '400638133334\n' > good
sample 50000 --errors 100 > large  # The cores read this one.
: > empty
make_linked_file

# Whatever the file holds, and however it's reached on either side.
for contents in good mistyped large empty; do
  cp $contents original
  for command in \
    'check f' \
    'check "$PWD/./f"' \
    'check symbolic' \
    'check hard' \
    'check /dev/stdout' \
    'check < f' \
    'check - < hard' \
    'check /dev/stdin < f' \
    'check <> f' \
    '{ read -r heading || :; check; } < f'
  do
    for output in '>> f' '>> symbolic' '>> hard' '1<> f'; do
      expect_own_output_refused "$command $output" original
    done
    expect_own_output_refused "ln f gone; { rm gone; $command; } >> gone" original
    expect_own_output_refused "$command > f" empty  # The shell has emptied it.
  done
done

# Another file with the same bytes isn't refused, and nor is a device that's on both sides.
cp mistyped f
run 'cp -p f twin; check f >> twin'
expect_exit 1 '2 lines: 1 good, 1 mistyped, 0 malformed'
run 'check < /dev/null > /dev/null'
expect_refused 'the input is empty'

# Nor is a terminal.
script -qec true /dev/null < /dev/null > /dev/null 2>&1 ||
  skip 'no terminal was tried, for lack of script -e'
check_in_terminal() { script -qec '"$PROGRAM" check' /dev/null; }
run 'echo 4006 | check_in_terminal'
expect_exit 1 ''
expect_text out 'line 1: "4006" malformed: too short'
expect_text out '1 line: 0 good, 0 mistyped, 1 malformed'
run 'check_in_terminal < empty'
expect_exit 2 ''
expect_text out 'stocktake: the input is empty'
