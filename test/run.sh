#!/bin/sh
# Tests the output and exit codes of the built program, $PROGRAM. It runs in an empty folder.
set -eu

# Runs a command, saves what it prints in the files out and err, and checks its exit code.
expect_exit() {
  expected_code=$1
  shift
  code=0
  "$@" > out 2> err || code=$?
  if [ "$code" != "$expected_code" ]; then
    echo "$*: expected exit code $expected_code, but got $code: $(cat err)"
    exit 1
  fi
}

expect_text() {
  grep -qF -- "$2" "$1" || { echo "expected '$2' in $1, but got: $(cat "$1")"; exit 1; }
}

printf 'order: ld\n1AC.1: plan\n' > round
expect_exit 0 "$PROGRAM" round
expect_text out 'Dropped by neg: 1'

# A report that can't be written mustn't pass for a complete one.
if [ -w /dev/full ]; then
  expect_exit 3 sh -c '"$PROGRAM" round > /dev/full'
  expect_text err 'the report is incomplete'
fi

printf '1NC.1 >1AC.2: no\n' >> round
expect_exit 1 "$PROGRAM" round
expect_text err 'round:3: 1AC.2 is missing'
test ! -s out

expect_exit 2 "$PROGRAM" missing
expect_text err 'no such file or folder'

expect_exit 0 "$PROGRAM" --help
expect_text out usage
