#!/bin/sh
# Sends the standard error of the built program, $PROGRAM, to a file that it's reading.
set -eu

check() { "$PROGRAM" check "$@"; }
reconcile() { "$PROGRAM" reconcile "$@"; }

# Runs the command $1 with a fresh copy of `original` in f, and saves its exit code and output in $2.
run() {
  cp original f
  code=0
  eval "$1" > "$2" || code=$?
  echo "exit code $code" >> "$2"
}

# With the redirection $2, the command $1 has to leave f alone, and give its usual output and exit
# code.
expect_kept() {
  run "$1 2> err" expected
  run "$1 $2" result
  cmp -s original f || { echo "$1 $2 changed the file, which ends with: $(tail -n 1 f)"; exit 1; }
  cmp -s expected result || { echo "$1 $2 ended with: $(tail -n 2 result)"; exit 1; }
}

printf '400638133334\n755361038567' > good
printf '400638133334\n400683133334' > mistyped
"$PROGRAM" sample 50000 --errors 100 > large  # The cores read this one.
: > empty
: > f
ln -s f symbolic
ln f hard
mkdir folder

# Whichever summary or message there would be.
for contents in good mistyped empty large; do
  cp $contents original
  for command in \
    'check f' \
    'check f >> f' \
    'reconcile f good' \
    'reconcile good f' \
    'reconcile f empty' \
    'reconcile mistyped f' \
    'reconcile f f' \
    'reconcile f good >> f' \
    'reconcile f missing' \
    'reconcile missing f' \
    'reconcile missing < f' \
    'reconcile f folder' \
    'reconcile good/below f' \
    'cat good | reconcile f'
  do
    expect_kept "$command" '2>> f'
  done
  expect_kept 'check f >> f' '2>&1'
  expect_kept 'reconcile f good >> f' '2>&1'
  if [ -w /dev/full ]; then expect_kept 'check f > /dev/full' '2>> f'; fi
done

# However the file is reached on either side.
cp mistyped original
for errors in '2>> f' '2>> symbolic' '2>> hard' '2<> f'; do
  for name in f '"$PWD/./f"' symbolic hard '/dev/stdin < f' '/dev/fd/3 3< f'; do
    expect_kept "check $name" "$errors"
    expect_kept "reconcile good $name" "$errors"
    expect_kept "reconcile $name good" "$errors"
  done
  for command in check 'reconcile good'; do
    for input in '< f' '- < hard' '<> f'; do expect_kept "$command $input" "$errors"; done
    expect_kept "{ read -r first; $command; } < f" "$errors"
    expect_kept "ln f gone; { rm gone; $command; } < gone" "$errors"
  done
done

# Even if it's renamed, or added to, while the report waits in a pager.
yes 400683133334 | head -n 30000 > original
for command in 'check f' 'reconcile good f'; do
  expect_kept "{ $command | { head -n 1; mv f moved; cat > rest; mv moved f; } > first; }" '2>> f'

  cp original f
  { $command 2>> f || echo $? > code; } | { head -n 1; echo 4006 >> f; cat; } > rest
  [ "$(cat code) $(tail -n 1 f)" = '2 4006' ]
done

# Any other file is still written to: a copy, or a standard input that isn't the stocktake.
cp good original
for command in 'check twin' 'check twin < f' 'reconcile twin good < f' 'reconcile twin missing'; do
  cp -p good twin
  run "$command 2> err" expected
  run "$command 2>> f" result
  [ -s err ]
  cat original err | cmp - f
done

# So is this one, if the command line is wrong.
run 'check f --wrong 2>> f' result
grep -q -e --wrong f
