#!/bin/sh
# Runs the built program on the example, whose report is kept beside it.
set -eu
example=$(dirname "$0")/../example

"$PROGRAM" --layout "$example/layout.json" --weights "$example/weights.csv" "$example/counts.csv" > report.txt
diff "$example/report.txt" report.txt
