#!/bin/sh
# Sends the standard error of the built program to a file that it's reading.
. "$(dirname "$0")/helpers.sh"

run_on_fresh_copy() {
  cp original f
  run "$1"
}

# With the redirection $2, the command $1 has to leave f alone, and give its usual output and exit
# code.
expect_kept() {
  run_on_fresh_copy "$1"
  cp out usual_out
  usual_code=$(cat code)
  run_on_fresh_copy "$1 $2"
  expect_same f original
  expect_same out usual_out
  expect_exit "$usual_code"
}

printf '400638133334\n755361038567' > good
printf '400638133334\n400683133334' > mistyped
sample 50000 --errors 100 > large  # The cores read this one.
: > empty
make_linked_file
mkdir folder

# Whichever summary or message there would be.
for contents in good mistyped empty large; do
  cp $contents original
  for command in \
    'check f' \
    'check f >> f' \
    'reconcile f good' \
    'reconcile good f' \
    'reconcile f empty' \
    'reconcile mistyped f' \
    'reconcile f f' \
    'reconcile f good >> f' \
    'reconcile f missing' \
    'reconcile missing f' \
    'reconcile missing < f' \
    'reconcile f folder' \
    'reconcile good/below f' \
    'cat good | reconcile f'
  do
    expect_kept "$command" '2>> f'
  done
  expect_kept 'check f >> f' '2>&1'
  expect_kept 'reconcile f good >> f' '2>&1'
  if [ -w /dev/full ]; then expect_kept 'check f > /dev/full' '2>> f'; fi
done

# However the file is reached on either side.
cp mistyped original
for errors in '2>> f' '2>> symbolic' '2>> hard' '2<> f'; do
  for name in f '"$PWD/./f"' symbolic hard '/dev/stdin < f' '/dev/fd/3 3< f'; do
    expect_kept "check $name" "$errors"
    expect_kept "reconcile good $name" "$errors"
    expect_kept "reconcile $name good" "$errors"
  done
  for command in check 'reconcile good'; do
    for input in '< f' '- < hard' '<> f'; do expect_kept "$command $input" "$errors"; done
    expect_kept "{ read -r first; $command; } < f" "$errors"
    expect_kept "ln f gone; { rm gone; $command; } < gone" "$errors"
  done
done

# Even if it's renamed, or added to, while the report waits in a pager.
yes 400683133334 | head -n 30000 > original
for command in 'check f' 'reconcile good f'; do
  expect_kept "{ $command | { head -n 1; mv f moved; cat > rest; mv moved f; } > first; }" '2>> f'

  cp original f
  run_into_pager "$command 2>> f" 'echo 4006 >> f'
  expect_exit 2
  [ "$(tail -n 1 f)" = 4006 ]
done

# Any other file is still written to: a copy, or a standard input that isn't the stocktake.
cp good original
for command in 'check twin' 'check twin < f' 'reconcile twin good < f' 'reconcile twin missing'; do
  cp -p good twin
  run_on_fresh_copy "$command"
  [ -s err ]
  cat original err > expected
  run_on_fresh_copy "$command 2>> f"
  expect_same f expected
done

# So is this one, if the command line is wrong.
run_on_fresh_copy 'check f --wrong 2>> f'
expect_text f --wrong
