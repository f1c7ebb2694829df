# What the scripts here share. Each runs the built program, $PROGRAM, in an empty folder.
# A COMMAND is a line of shell, so it may have its own pipes and redirections.
set -eu
export LC_ALL=C

check() { "$PROGRAM" check "$@"; }
reconcile() { "$PROGRAM" reconcile "$@"; }
sample() { "$PROGRAM" sample "$@"; }

give_up() { echo "$1" >&2; exit 1; }

# skip REASON: leaves out the rest of the script.
skip() { echo "$1" > "${SKIP_FILE:-/dev/stderr}"; exit 0; }

# Makes an empty file, f, with two links to it, which are called symbolic and hard.
make_linked_file() {
  : > f
  ln -s f symbolic
  ln f hard
}

# Running a command. Each way saves its standard error in the file err, and its exit code in code.

# record COMMAND: leaves its standard output alone.
record() {
  echo "$1" > last_command
  : > code
  if eval "$1" 2> err; then echo 0 > code; else echo $? > code; fi
}

# run COMMAND: saves its standard output in the file out.
run() { record "$1" > out; }

# run_into_head COMMAND: closes its standard output after one line.
run_into_head() { record "$1" | head -n 1 > out; }

# run_into_pager COMMAND CHANGE: runs the command CHANGE while the output is waiting to be read.
run_into_pager() {
  record "$1" | { IFS= read -r top_line; eval "$2"; printf '%s\n' "$top_line"; cat; } > out
  echo "$1, during $2" > last_command
}

# Checking the command that ran last.

reject() {
  give_up "$(cat last_command): $1
exit code: $(cat code)
standard error: $(cat err)
the output ends with: $(tail -n 2 out)"
}

# expect_exit CODE [LINE]: LINE is all of standard error, and is '' for nothing.
expect_exit() {
  [ "$(cat code)" = "$1" ] || reject "expected exit code $1"
  [ $# = 2 ] || return 0
  { [ -z "$2" ] || printf '%s\n' "$2"; } | cmp -s - err || reject "expected the message '$2'"
}

# expect_refused MESSAGE
expect_refused() {
  expect_exit 2 "stocktake: $1"
  [ ! -s out ] || reject 'expected no output'
}

# expect_same FILE EXPECTED_FILE
expect_same() { cmp "$1" "$2" || reject "$1 differs from $2"; }

# expect_text FILE TEXT
expect_text() { grep -qF -- "$2" "$1" || reject "expected '$2' in $1"; }

# run_within SECONDS COMMAND: does what `run` does, and gives up if that took longer.
run_within() {
  started=$(date +%s)
  run "$2"
  seconds=$(($(date +%s) - started))
  [ "$seconds" -le "$1" ] || reject "it took $seconds seconds"
}
