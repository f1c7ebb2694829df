#!/bin/sh
# Sends the report of the built program, $PROGRAM, to the file that it's checking.
set -eu

# Runs the command $1 with a fresh copy of `original` in f.
expect_refused() {
  cp original f
  code=0
  eval "$1" 2> err || code=$?
  cmp -s original f || { echo "$1 changed the file, which ends with: $(tail -n 1 f)"; exit 1; }
  [ "$code $(cat err)" = '2 stocktake: the input is also the output' ] ||
    { echo "$1: exit code $code, $(cat err)"; exit 1; }
}

printf '400638133334\n400683133334' > original
expect_refused '"$PROGRAM" check f >> f'
