#!/bin/sh
# Runs each copy of the vector code that this processor can: AVX-512, AVX2 and SSE. The proofs and
# the other tests are about the source, and $PROGRAM is usually a development build, which has no
# vector instructions. So this makes an optimized build, and compares its reports with $PROGRAM's.
. "$(dirname "$0")/helpers.sh"

here=$PWD
(cd "$(dirname "$0")/.." && stet build -o "$here/optimized") > build.log 2>&1 ||
  { cat build.log; exit 1; }

# Every byte goes in every column of two labels, and in their line endings. The runs of good labels
# between them take each change to other lanes. One label's terms are all 0, so only the test for
# stray characters can catch some of its changes.
changed_labels() {
  awk -v ending="$1" 'BEGIN {
    split("000000000000 400638133334", labels)
    for (round = 0; round < 8; round++) {
      line = labels[round % 2 + 1] ending
      for (column = 1; column <= length(line); column++) {
        for (byte = 1; byte < 256; byte++) {
          for (good = int(rand() * 18); good > 0; good--) printf "%s", line
          printf "%s%c%s", substr(line, 1, column - 1), byte, substr(line, column + 1)
        }
      }
    }
  }'
}

{ sample 200000 --errors 4000; sample 50000 --errors 50000; } > sampled
{
  cat sampled
  awk '{ printf "%s\r\n", $0 }' sampled
  changed_labels '\n'
  changed_labels '\r\n' | tr '\001' '\000'  # Not every awk can print a NUL.
} > labels

run 'check labels > expected 2>&1'
expect_exit 1
run './optimized check labels > report 2>&1'
expect_exit 1
expect_same report expected

only_one="only this processor's own copy was run"
[ "$(uname -sm)" = 'Linux x86_64' ] || skip "$only_one, since this isn't Linux on x86-64"
gdb -nx -batch -ex run --args ./optimized --help 2>&1 | grep -q 'exited normally' ||
  skip "$only_one, since gdb can't run a program here"
nm optimized > symbols || skip "$only_one, since there's no nm"

# Each copy of check_run passes the call on to the next if the processor lacks its instructions.
# Stet has no setting to hide those, so gdb keeps only some bits of what the runtime found out. The
# last copy that's entered is the one that did the work.
run_copy() {
  {
    echo 'break *find_level'
    for copy in v4 v3 v2; do
      echo "tbreak *'$(grep -o "checker.Findings.check_run#.*$copy\$" symbols)'"
      printf 'commands\necho entered %s\\n\ncontinue\nend\n' "$copy"
    done
    echo 'run check labels > report 2>&1'
    echo 'finish'
    echo "set \$rax = \$rax & $2"
    echo 'continue'
  } > commands
  rm report
  STET_CORES=1 gdb -nx -batch -x commands ./optimized > gdb.log 2>&1 || { cat gdb.log; exit 1; }
  [ "$(grep '^entered' gdb.log | tail -n 1)" = "entered $1" ] && grep -q 'with code 01' gdb.log ||
    { echo "the copy $1 didn't do the check:"; cat gdb.log; exit 1; }
  cmp report expected
}

# The runtime has a bit for each group of instructions that it found. With none, it runs the SSE
# copy. The lowest five include 0x10, which the AVX2 copy needs, and leave out those for AVX-512.
no_features=0
up_to_avx2=0x1f
run_copy v2 $no_features
if grep -qw avx2 /proc/cpuinfo; then run_copy v3 $up_to_avx2; fi
