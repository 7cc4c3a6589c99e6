#!/bin/sh
# Tests the output and exit codes of the built program, $PROGRAM. It runs in an empty folder.
set -e

# Runs a command, saves what it prints in the files out and err, and checks its exit code.
expect_exit() {
  expected_code=$1
  shift
  code=0
  "$@" > out 2> err || code=$?
  if [ "$code" != "$expected_code" ]; then
    echo "$*: expected exit code $expected_code, but got $code: $(cat err)"
    exit 1
  fi
}

expect_text() {
  grep -qF -- "$2" "$1" || { echo "expected '$2' in $1, but got: $(cat "$1")"; exit 1; }
}

example=$(dirname "$0")/../example
expect_exit 0 "$PROGRAM" "$example/van.json" "$example/mounts.csv"
diff "$example/cards.txt" out

expect_exit 0 "$PROGRAM" "$example/loadings.json" "$example/mounts.csv"
diff "$example/loadings.txt" out

expect_exit 0 "$PROGRAM" "$example/kept.json" "$example/mounts.csv"
diff "$example/kept.txt" out

expect_exit 2 "$PROGRAM" "$example/van.json" "$example/mounts.csv" --step-us 1000
expect_text err 'too coarse for mount Bobbin 40 under Microscope. Use 441 or less.'
test ! -s out

short=$(dirname "$0")/short
expect_exit 3 sh -c '"$0" "$1.json" "$1.csv" > /dev/full' "$PROGRAM" "$short"
expect_text err 'the output is incomplete'

expect_exit 2 "$PROGRAM" missing.json missing.csv
expect_text err 'no such file or folder'

expect_exit 0 "$PROGRAM" --help
expect_text out usage
