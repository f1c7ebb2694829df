#!/bin/sh
# Changes a file while the built program, $PROGRAM, is checking it.
set -eu

repeated() { yes "$2" | head -n "$1"; }

# A short line, more failures than a pipe can hold the report of, and then $1 good labels.
labels() {
  echo 4006381333
  repeated 30000 400683133334
  repeated "$1" 400638133334
}

# Runs the command $2 while the report of the command $1 is waiting to be read, as it would in a
# pager. What's printed has to be true of the file as it was, and mustn't look like a result.
expect_noticed() {
  eval "$1" > expected 2> summary || [ $? = 1 ]
  { code=0; eval "$1" 2> summary || code=$?; echo $code > code; } |
    { IFS= read -r first; eval "$2"; printf '%s\n' "$first"; cat; } > report
  if [ "$(cat code)" != 2 ] || grep -q good summary; then
    echo "$1, during $2: exit code $(cat code), $(cat summary), and the report ends with:"
    tail -n 2 report
    exit 1
  fi

  head -c "$(wc -c < report)" expected | cmp - report
}

# Tries each kind of change on the file `original`. Mending the short line moves all the others.
expect_all_noticed() {
  for change in \
    "sed '1s/\$/34/' original > labels" \
    'tr 48 84 < original > labels' \
    ': > labels' \
    'echo 400683133334 >> labels'
  do
    cp original labels
    touch -t 202001010000 labels  # The disk's clock may not tick before the change.
    expect_noticed "$1" "$change"
  done
}

# However the file is given. The first is small enough to read in order, and the second is longer
# than the cores can read ahead.
ln -sf labels link
for good in 5000 2000000; do
  labels $good > original
  expect_all_noticed '"$PROGRAM" check labels'
  expect_all_noticed '"$PROGRAM" check link'
  expect_all_noticed '"$PROGRAM" check < labels'
  expect_all_noticed '"$PROGRAM" check /dev/stdin < labels'
  expect_all_noticed '"$PROGRAM" check <> labels'
  expect_all_noticed '{ read -r heading; "$PROGRAM" check; } < labels'
done
