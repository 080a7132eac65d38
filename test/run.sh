#!/bin/sh
# Tests the output and exit codes of the built program, $PROGRAM. It runs in an empty folder.
set -eu

# Runs a command, saves what it prints in the files out and err, and checks its exit code.
expect_exit() {
  expected_code=$1
  shift
  code=0
  "$@" > out 2> err || code=$?
  if [ "$code" != "$expected_code" ]; then
    echo "$*: expected exit code $expected_code, but got $code: $(cat err)"
    exit 1
  fi
}

expect_text() {
  grep -qF -- "$2" "$1" || { echo "expected '$2' in $1, but got: $(cat "$1")"; exit 1; }
}

expect_exit 0 "$PROGRAM" sample demo
expect_exit 3 "$PROGRAM" sample demo
expect_text err 'it already exists'

expect_exit 1 "$PROGRAM" compare demo/old demo/new
expect_text out 'OVER by 174,712'
expect_exit 0 "$PROGRAM" compare demo/new demo/new
expect_text out 'From build 4101 to build 4101: 0 bytes'

expect_exit 1 "$PROGRAM" bill demo/old demo/new
expect_text out 'OVER by 70,069'
expect_exit 0 "$PROGRAM" bill demo/new demo/new --overhead 0

# A report that's lost mustn't pass for a verdict on the budgets.
if [ -w /dev/full ]; then
  expect_exit 3 sh -c '"$PROGRAM" compare demo/new demo/new > /dev/full'
  expect_text err 'the output is incomplete'
  expect_exit 3 sh -c '"$PROGRAM" bill demo/new demo/new > /dev/full'
  expect_text err 'the output is incomplete'
fi

expect_exit 2 "$PROGRAM" compare demo/old demo/new --top many

cp demo/old/names.txt demo/new/names.txt
expect_exit 2 "$PROGRAM" compare demo/old demo/new
expect_text err "it's for build 4100, but the bundle is build 4101"

expect_exit 2 "$PROGRAM" map missing
expect_text err 'no such file or folder'

expect_exit 0 "$PROGRAM" --help
expect_text out usage
