#!/bin/sh
# Tests the output and exit codes of the built program, $PROGRAM. It runs in an empty folder.
set -eu

# Runs a command, saves what it prints in the files out and err, and checks its exit code.
expect_exit() {
  expected_code=$1
  shift
  code=0
  "$@" > out 2> err || code=$?
  if [ "$code" != "$expected_code" ]; then
    echo "$*: expected exit code $expected_code, but got $code: $(cat err)"
    exit 1
  fi
}

expect_text() {
  grep -qF -- "$2" "$1" || { echo "expected '$2' in $1, but got: $(cat "$1")"; exit 1; }
}

printf 'part NEW\nnotice 1 | OLD -> NEW:2\n' > parts
expect_exit 0 "$PROGRAM" --catalog parts --model W1 --serial 150 OLD
expect_text out '1 x OLD -> 2 x NEW (notice 1)'

expect_exit 1 "$PROGRAM" -c parts -m W1 -s 150 OTHER
expect_text out 'dead end: OTHER'

expect_exit 2 "$PROGRAM" -c missing -m W1 -s 150 OLD
expect_text err 'no such file or folder'

if [ -c /dev/full ]; then
  expect_exit 3 sh -c '"$PROGRAM" -c parts -m W1 -s 150 OLD > /dev/full'
  expect_text err 'the output is incomplete'
fi

expect_exit 0 "$PROGRAM" --help
expect_text out usage
