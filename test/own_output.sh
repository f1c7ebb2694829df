#!/bin/sh
# Sends the report of the built program, $PROGRAM, to the file that it's checking.
set -eu

# Runs the command $1 with a fresh copy of `original` in f. $2 is its exit code and standard error.
expect_result() {
  cp original f
  code=0
  eval "$1" 2> err || code=$?
  [ "$code $(cat err)" = "$2" ] || { echo "$1: exit code $code, $(cat err)"; exit 1; }
}

# Afterwards, f has to have the same bytes as the file $2.
expect_refused() {
  expect_result "$1" '2 stocktake: the input is also the output'
  cmp -s "$2" f || { echo "$1 changed the file, which ends with: $(tail -n 1 f)"; exit 1; }
}

printf '400638133334\n400683133334' > mistyped
printf '400638133334\n' > good
"$PROGRAM" sample 50000 --errors 100 > large  # The cores read this one.
: > empty
: > f
ln -s f symbolic
ln f hard

# Whatever the file holds, and however it's reached on either side.
for contents in good mistyped large empty; do
  cp $contents original
  for command in \
    '"$PROGRAM" check f' \
    '"$PROGRAM" check "$PWD/./f"' \
    '"$PROGRAM" check symbolic' \
    '"$PROGRAM" check hard' \
    '"$PROGRAM" check /dev/stdout' \
    '"$PROGRAM" check < f' \
    '"$PROGRAM" check - < hard' \
    '"$PROGRAM" check /dev/stdin < f' \
    '"$PROGRAM" check <> f' \
    '{ read -r heading || :; "$PROGRAM" check; } < f'
  do
    for output in '>> f' '>> symbolic' '>> hard' '1<> f'; do
      expect_refused "$command $output" original
    done
    expect_refused "ln f gone; { rm gone; $command; } >> gone" original
    expect_refused "$command > f" empty  # The shell has emptied it.
  done
done

# Another file with the same bytes isn't refused, and nor is a device that's on both sides.
cp mistyped original
summary='2 lines: 1 good, 1 mistyped, 0 malformed'
expect_result 'cp -p f twin; "$PROGRAM" check f >> twin' "1 $summary"
expect_result '"$PROGRAM" check < /dev/null > /dev/null' '2 stocktake: the input is empty'

# Nor is a terminal.
script -qec true /dev/null < /dev/null > /dev/null 2>&1 ||
  { echo "no terminal was tried, for lack of script -e" > "${SKIP_FILE:-/dev/stderr}"; exit 0; }
expect_result 'echo 4006 | script -qec "\"\$PROGRAM\" check" /dev/null > screen' '1 '
grep -q 'line 1: "4006" malformed: too short' screen
grep -q '1 line: 0 good, 0 mistyped, 1 malformed' screen
expect_result 'script -qec "\"\$PROGRAM\" check" /dev/null < empty > screen' '2 '
grep -q 'stocktake: the input is empty' screen
