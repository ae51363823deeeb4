#!/bin/sh
# Tests the output and exit codes of the built program, $PROGRAM. It runs in an empty folder.
set -eu

# Runs a command, saves what it prints in the files out and err, and checks its exit code.
expect_exit() {
  expected_code=$1
  shift
  code=0
  "$@" > out 2> err || code=$?
  if [ "$code" != "$expected_code" ]; then
    echo "$*: expected exit code $expected_code, but got $code: $(cat err)"
    exit 1
  fi
}

expect_text() {
  grep -qF -- "$2" "$1" || { echo "expected '$2' in $1, but got: $(cat "$1")"; exit 1; }
}

expect_exit 0 "$PROGRAM" sample demo
expect_exit 0 "$PROGRAM" chart demo/readings.csv demo/timetable.csv
expect_text out '</svg>'
expect_text err 'Back lawn jumped'
expect_text err 'Flow never stopped on 5 nights'
expect_text err 'The timer runs about'

expect_exit 3 "$PROGRAM" chart demo/readings.csv demo/timetable.csv -o nowhere/chart.svg

expect_exit 2 "$PROGRAM" chart missing demo/timetable.csv
expect_text err 'no such file or folder'

expect_exit 0 "$PROGRAM" --help
expect_text out usage
