#!/bin/sh
# Has the built program reconcile files that are linked, piped, changed or its output.
. "$(dirname "$0")/helpers.sh"

# The command $1 has to be refused with the message $2, and leave f as `original` is.
expect_harmless_refusal() {
  run "$1"
  expect_refused "$2"
  expect_same f original
}

printf '400638133334\n755361038567\n' > good
echo hello > bad
: > empty
make_linked_file

# These are refused whatever either file holds, and however it's reached.
for contents in good bad empty; do
  cp $contents original
  cp $contents f
  for typed in f '"$PWD/./f"' symbolic hard '< f' '- < hard' '/dev/stdin < f' '<> f'; do
    expect_harmless_refusal "reconcile f $typed" 'the input is also the stock list'
    for other in good bad empty f; do
      expect_harmless_refusal "reconcile $other $typed >> f" 'the input is also the output'
      expect_harmless_refusal "reconcile symbolic $other 1<> hard" 'the input is also the output'
    done
  done
  expect_harmless_refusal 'reconcile /dev/stdin < f' 'the input is also the stock list'
  expect_harmless_refusal '{ read -r heading || :; reconcile f; } < f' \
    'the input is also the stock list'
done

# A copy is another file, and either may be a pipe. One pipe can't count as both.
findings='0 repeated, 0 unlisted, 0 mistyped, 0 malformed'
cp -p good twin
for command in \
  'reconcile good twin' \
  'reconcile good < twin' \
  'cat good | reconcile good' \
  'cat good | reconcile /dev/stdin good'
do
  run "$command"
  expect_exit 0 "2 lines: 2 found, $findings; 2 listed, 0 missing"
done
expect_harmless_refusal 'cat good | reconcile /dev/stdin' 'the input is empty'

mkdir folder
run 'check folder'
message=$(cat err)
for files in 'folder good' 'good folder'; do
  run "reconcile $files"
  expect_exit 2 "$message"
done

# The report may be lost among the stocktake's lines, or among the missing labels.
sample 20000 | sort -u > many
head -n 1 many > one
for files in 'one many' 'many one'; do
  run_into_head "reconcile $files"
  expect_exit 141 ''
  [ -w /dev/full ] || continue
  run 'check bad > /dev/full'
  message=$(cat err)
  run "reconcile $files > /dev/full"
  expect_exit 3 "$message"
done

# Reconciles copies of $1 and $2, and runs the command $3 while the report waits.
reconcile_during() {
  cp $1 stock
  cp $2 typed
  run_into_pager 'reconcile stock typed' "$3"
}

run 'reconcile many one'
cp out expected
summary=$(cat err)
for name in stock typed; do
  for change in ": > $name" "echo 000000000000 >> $name"; do
    reconcile_during good many "$change"
    expect_exit 2 "stocktake: \"$name\": it has changed since it was read"
    [ "$(grep -c '^missing' out)" = 0 ]

    # Once the missing labels have begun, the report is finished.
    reconcile_during many one "$change"
    expect_exit 1 "$summary"
    expect_same out expected
  done
done
