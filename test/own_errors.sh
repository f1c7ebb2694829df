#!/bin/sh
# Sends the standard error of the built program, $PROGRAM, to a file that it's reading.
set -eu

check() { "$PROGRAM" check "$@"; }
reconcile() { "$PROGRAM" reconcile "$@"; }

# Runs the command $1 with a fresh copy of `original` in f, and saves its exit code and output in $2.
run() {
  cp original f
  code=0
  eval "$1" > "$2" || code=$?
  echo "exit code $code" >> "$2"
}

# With the redirection $2, the command $1 has to leave f alone, and give its usual output and exit
# code.
expect_kept() {
  run "$1 2> err" expected
  run "$1 $2" result
  cmp -s original f || { echo "$1 $2 changed the file, which ends with: $(tail -n 1 f)"; exit 1; }
  cmp -s expected result || { echo "$1 $2 ended with: $(tail -n 2 result)"; exit 1; }
}

printf '400638133334\n755361038567' > good

cp good original
expect_kept 'check f >> f' '2>&1'
expect_kept 'reconcile f good >> f' '2>&1'
expect_kept 'check f' '2>> f'
