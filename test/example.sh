#!/bin/sh
# Runs the built program on the example, whose report is kept beside it.
set -eu
example=$(dirname "$0")/../example

run_example() {
  "$PROGRAM" --layout "$example/layout.json" --weights "$example/weights.csv" "$example/counts.csv"
}

run_example > report.txt
diff "$example/report.txt" report.txt

if [ -e /dev/full ]; then
  code=0
  run_example > /dev/full || code=$?
  [ "$code" = 3 ] || { echo "a lost report exited with $code"; exit 1; }
fi
