#!/bin/sh
# Changes a file while the built program, $PROGRAM, is checking it.
set -eu

repeated() { yes "$2" | head -n "$1"; }

# A short line, more failures than a pipe can hold the report of, and then $1 good labels.
labels() {
  echo 4006381333
  repeated 30000 400683133334
  repeated "$1" 400638133334
}

# Runs the command $2 while the report of the command $1 is waiting to be read, as it would in a
# pager. What's printed has to be true of the file as it was, and mustn't look like a result.
expect_noticed() {
  eval "$1" > expected 2> summary || [ $? = 1 ]
  { code=0; eval "$1" 2> summary || code=$?; echo $code > code; } |
    { IFS= read -r first; eval "$2"; printf '%s\n' "$first"; cat; } > report
  if [ "$(cat code)" != 2 ] || grep -q good summary; then
    echo "$1, during $2: exit code $(cat code), $(cat summary), and the report ends with:"
    tail -n 2 report
    exit 1
  fi

  head -c "$(wc -c < report)" expected | cmp - report
}

# The clerk mends the short line and saves, which moves all the others. The first file is read in
# order, and the second is longer than the cores can read ahead.
for good in 5000 2000000; do
  labels $good > labels
  sed '1s/$/34/' labels > mended
  expect_noticed '"$PROGRAM" check labels' 'cat mended > labels'
  labels $good > labels
  expect_noticed '"$PROGRAM" check < labels' 'cat mended > labels'
done

# Standard input is still a file after a script has read a heading from it, or if it's open for
# writing too.
for command in '{ read -r heading; "$PROGRAM" check; } < labels' '"$PROGRAM" check <> labels'; do
  for change in ': > labels' 'echo 400683133334 >> labels'; do
    labels 5000 > labels
    expect_noticed "$command" "$change"
  done
done
