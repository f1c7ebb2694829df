#!/bin/sh
# Has the built program, $PROGRAM, reconcile files that are linked, piped, changed or its output.
set -eu

reconcile() { "$PROGRAM" reconcile "$@"; }

# Runs the command $1. $2 is its exit code and standard error.
expect_result() {
  code=0
  eval "$1" > out 2> err || code=$?
  [ "$code $(cat err)" = "$2" ] || { echo "$1: exit code $code, $(cat err)"; exit 1; }
}

expect_refused() {
  expect_result "$1" "2 stocktake: $2"
  [ ! -s out ] && cmp -s original f || { echo "$1 wrote something"; exit 1; }
}

printf '400638133334\n755361038567\n' > good
echo hello > bad
: > empty
: > f
ln -s f symbolic
ln f hard

# These are refused whatever either file holds, and however it's reached.
for contents in good bad empty; do
  cp $contents original
  cp $contents f
  for typed in f '"$PWD/./f"' symbolic hard '< f' '- < hard' '/dev/stdin < f' '<> f'; do
    expect_refused "reconcile f $typed" 'the input is also the stock list'
    for other in good bad empty f; do
      expect_refused "reconcile $other $typed >> f" 'the input is also the output'
      expect_refused "reconcile symbolic $other 1<> hard" 'the input is also the output'
    done
  done
  expect_refused 'reconcile /dev/stdin < f' 'the input is also the stock list'
  expect_refused '{ read -r heading || :; reconcile f; } < f' 'the input is also the stock list'
done

# A copy is another file, and either may be a pipe. One pipe can't count as both.
findings='0 repeated, 0 unlisted, 0 mistyped, 0 malformed'
cp -p good twin
for command in \
  'reconcile good twin' \
  'reconcile good < twin' \
  'cat good | reconcile good' \
  'cat good | reconcile /dev/stdin good'
do
  expect_result "$command" "0 2 lines: 2 found, $findings; 2 listed, 0 missing"
done
expect_refused 'cat good | reconcile /dev/stdin' 'the input is empty'

mkdir folder
"$PROGRAM" check folder 2> message || :
expect_result 'reconcile folder good' "2 $(cat message)"
expect_result 'reconcile good folder' "2 $(cat message)"

# The report may be lost among the stocktake's lines, or among the missing labels.
"$PROGRAM" sample 20000 | sort -u > many
head -n 1 many > one
for files in 'one many' 'many one'; do
  { reconcile $files 2> err || echo $? > code; } | head -n 1 > /dev/null
  [ "$(cat code err)" = 141 ]
  [ -w /dev/full ] || continue
  "$PROGRAM" check bad > /dev/full 2> message || :
  expect_result "reconcile $files > /dev/full" "3 $(cat message)"
done

# Reconciles copies of $1 and $2, and runs the command $3 while the report waits, as in a pager.
reconcile_during() {
  cp $1 stock
  cp $2 typed
  { code=0; reconcile stock typed 2> err || code=$?; echo $code > code; } |
    { IFS= read -r first; eval "$3"; printf '%s\n' "$first"; cat; } > report
}

reconcile many one > expected 2> summary || :
for name in stock typed; do
  for change in ": > $name" "echo 000000000000 >> $name"; do
    reconcile_during good many "$change"
    [ "$(cat code) $(cat err)" = "2 stocktake: \"$name\": it has changed since it was read" ]
    [ "$(grep -c '^missing' report)" = 0 ]

    # Once the missing labels have begun, the report is finished.
    reconcile_during many one "$change"
    [ "$(cat code) $(cat err)" = "1 $(cat summary)" ]
    cmp expected report
  done
done
