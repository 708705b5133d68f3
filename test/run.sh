#!/bin/sh
# Tests the output and exit codes of the built program, $PROGRAM. It runs in an empty folder.
set -eu

# Runs a command, saves what it prints in the files out and err, and checks its exit code.
expect_exit() {
  expected_code=$1
  shift
  code=0
  "$@" > out 2> err || code=$?
  if [ "$code" != "$expected_code" ]; then
    echo "$*: expected exit code $expected_code, but got $code: $(cat err)"
    exit 1
  fi
}

expect_text() {
  grep -qF -- "$2" "$1" || { echo "expected '$2' in $1, but got: $(cat "$1")"; exit 1; }
}

examples=$(dirname "$0")/../examples

expect_exit 1 "$PROGRAM" "$examples/t-junction.mesh" "$examples/t-junction.outline"
expect_text out 'stays clean: 1 bit'

expect_exit 0 "$PROGRAM" "$examples/t-junction.mesh" "$examples/t-junction.outline" --down-to 1

expect_exit 2 "$PROGRAM" missing "$examples/t-junction.outline"
expect_text err 'no such file or folder'

# A clean mesh whose report is lost doesn't count as a pass.
to_full_disk() { "$@" > /dev/full; }
if [ -c /dev/full ]; then
  expect_exit 3 to_full_disk \
    "$PROGRAM" "$examples/t-junction.mesh" "$examples/t-junction.outline" --down-to 1
  expect_text err 'the report is incomplete'
fi

expect_exit 0 "$PROGRAM" --help
expect_text out usage
