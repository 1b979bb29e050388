#!/bin/sh
# Tests the output and exit codes of the built program, $PROGRAM. It runs in an empty folder.
set -eu

# Runs a command, saves what it prints in the files out and err, and checks its exit code.
expect_exit() {
  expected_code=$1
  shift
  code=0
  "$@" > out 2> err || code=$?
  if [ "$code" != "$expected_code" ]; then
    echo "$*: expected exit code $expected_code, but got $code: $(cat err)"
    exit 1
  fi
}

expect_text() {
  grep -qF -- "$2" "$1" || { echo "expected '$2' in $1, but got: $(cat "$1")"; exit 1; }
}

printf 'film 10 style video\nhome 20 style\nstyle 5\nvideo 900\n' > objects
printf 'premiere film\nfront home\n' > captures
expect_exit 0 "$PROGRAM" objects captures --budget 100 --out plan
expect_text out 'kept 1 of 2 captures and 2 of 4 objects, in 25 of 100 bytes'
printf 'front\t2\t25\t100\n' | diff - plan/keep-captures.tsv
printf 'premiere\t1\t915\t100\n' | diff - plan/evict-captures.tsv
printf 'home\t20\nstyle\t5\n' | diff - plan/keep-objects.tsv
printf 'film\t10\nvideo\t900\n' | diff - plan/evict-objects.tsv

# An input may be a pipe, and the output may be an empty folder.
mkdir piped
cat objects | expect_exit 0 "$PROGRAM" /dev/stdin captures --budget 100 --out piped/
diff plan piped

# One pipe can't be both inputs, since the objects would leave nothing of it for the captures.
cat objects | expect_exit 2 "$PROGRAM" /dev/stdin /dev/fd/0 --budget 100 --out drained
expect_text err 'have to be different files'
test ! -e drained

# Two pipes can.
cat captures | { cat objects | expect_exit 0 "$PROGRAM" /dev/stdin /dev/fd/3 -b 100 -o both; } 3<&0
diff plan both

# A mirror may be a pipe too, but not another input's.
printf 'video 900\nstyle 5\n' | expect_exit 0 "$PROGRAM" objects captures -b 100 -o update --mirror /dev/stdin
printf 'delete\tvideo\t5\ncopy\thome\t25\npublish\tfront\t25\n' | diff - update/steps.tsv
diff plan/keep-objects.tsv update/mirror.tsv
cat objects | expect_exit 2 "$PROGRAM" /dev/stdin captures -b 100 -o drained --mirror /dev/fd/0
expect_text err 'have to be different files'
test ! -e drained

# A writer that fails at once leaves an empty pipe.
false | expect_exit 1 "$PROGRAM" objects /dev/stdin --budget 100 --out unranked
expect_text err '/dev/stdin: this input names no captures'
test ! -s out
test ! -e unranked

expect_exit 1 "$PROGRAM" captures objects --budget 100 --out swapped
test ! -e swapped

expect_exit 2 "$PROGRAM" missing captures --budget 100 --out other
expect_text err 'no such file or folder'

# The output never replaces an earlier plan, or an input.
expect_exit 3 "$PROGRAM" objects captures --budget 0 --out plan
diff plan piped
expect_exit 3 "$PROGRAM" objects captures --budget 0 --out objects
expect_text objects 'video 900'

expect_exit 0 "$PROGRAM" --help
expect_text out usage
