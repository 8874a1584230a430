#!/bin/sh
# Runs the built program on the example, whose report is kept beside it.
set -eu
example=$(dirname "$0")/../example

run_example() {
  "$PROGRAM" --layout "$example/layout.json" --weights "$example/weights.csv" "$example/counts.csv"
}

run_example > report.txt
diff "$example/report.txt" report.txt

expect_lost_report() {
  code=0
  run_example || code=$?
  [ "$code" = 3 ] || { echo "a report lost to $1 exited with $code" >&2; exit 1; }
}

if [ -e /dev/full ]; then
  expect_lost_report "a full disk" > /dev/full
fi

# The pipe's only reader has gone before the program starts.
mkfifo pipe
true < pipe &
{ wait; expect_lost_report "a closed pipe"; } > pipe
