#!/bin/sh
# Changes a file while the built program is checking it.
. "$(dirname "$0")/helpers.sh"

repeated() { yes "$2" | head -n "$1"; }

# A short line, more failures than a pipe can hold the report of, and then $1 good labels.
labels() {
  echo 4006381333
  repeated 30000 400683133334
  repeated "$1" 400638133334
}

# Runs the command $1 on a fresh copy of `original`, and the command $2 while its report is waiting
# to be read, as it would in a pager.
check_during() {
  cp original labels
  touch -t 202001010000 labels  # The disk's clock may not tick before the change.
  run_into_pager "$1" "$2"
}

# What's printed has to be true of the file as it was, and mustn't look like a result. Mending the
# short line moves all the others. $2 is what the message calls the file.
expect_changes_noticed() {
  message="stocktake: \"$2\": it has changed since it was read"
  for change in \
    "sed '1s/\$/34/' original > labels" \
    'tr 48 84 < original > labels' \
    ': > labels' \
    'head -n 20000 original > labels' \
    'echo 400683133334 >> labels'
  do
    check_during "$1" "$change"
    expect_exit 2 "$message"
    head -c "$(wc -c < out)" expected | expect_same out -
  done
}

# These only change what the name leads to, so the file is still checked as it was.
expect_renames_ignored() {
  for change in 'mv labels moved' 'rm labels' 'echo 4006 > saved; mv saved labels'; do
    check_during "$1" "$change"
    expect_exit 1 "$summary"
    expect_same out expected
  done
}

try_changes() {
  cp original labels
  run "$1"
  expect_exit 1
  cp out expected
  summary=$(cat err)
  expect_changes_noticed "$1" "$2"
  expect_renames_ignored "$1"
}

# However the file is given. The first is small enough to read in order, the cores have read all of
# the second by the time it changes, and the third is longer than they can read ahead.
ln -sf labels link
for good in 5000 20000 2000000; do
  labels $good > original
  try_changes 'check labels' labels
  try_changes 'check link' link
  try_changes 'check < labels' 'standard input'
  try_changes 'check /dev/stdin < labels' /dev/stdin
  try_changes 'check <> labels' 'standard input'
  try_changes '{ read -r heading; check; } < labels' 'standard input'
done
