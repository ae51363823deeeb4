#!/bin/sh
# Tests the output and exit codes of the built program, $PROGRAM. It runs in an empty folder.
set -eu

# Runs a command, saves what it prints in the files out and err, and checks its exit code.
expect_exit() {
  expected_code=$1
  shift
  code=0
  "$@" > out 2> err || code=$?
  if [ "$code" != "$expected_code" ]; then
    echo "$*: expected exit code $expected_code, but got $code: $(cat err)"
    exit 1
  fi
}

expect_text() {
  grep -qF -- "$2" "$1" || { echo "expected '$2' in $1, but got: $(cat "$1")"; exit 1; }
}

expect_exit 0 "$PROGRAM" sample demo
expect_exit 0 "$PROGRAM" chart demo/readings.csv demo/timetable.csv
expect_text out '</svg>'

# README.md shows these findings.
diff - err <<'END'
Back lawn jumped 53%: look for a broken head. It drew 12.8 gal/min on 3 runs since Jul 20, against its normal 8.4 gal/min. That's 348 gal extra.
Flow never stopped on 5 nights: look for a leak. It ran all night first on Jul 22 and last on Jul 26, 2026, at 0.22 gal/min. In all it lost 1,702 gal. At this rate it's 317 gal a day.
The timer runs about 37 min late. Its clock or the timetable is off. The chart allows for that.
END

expect_exit 3 "$PROGRAM" chart demo/readings.csv demo/timetable.csv -o nowhere/chart.svg

expect_exit 2 "$PROGRAM" chart missing demo/timetable.csv
expect_text err 'no such file or folder'

expect_exit 0 "$PROGRAM" --help
expect_text out usage
