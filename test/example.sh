#!/bin/sh
# Runs the built program, $PROGRAM, on the README's example.
set -eu
example=$(dirname "$0")/../example

"$PROGRAM" --threshold 0.2 "$example/forecasts.csv" "$example/readings.csv" > report.txt
diff "$example/report.txt" report.txt

# A report that couldn't be written isn't a success.
if [ -e /dev/full ]; then
  code=0
  "$PROGRAM" --threshold 0.2 "$example"/*.csv > /dev/full 2> error.txt || code=$?
  [ "$code" = 3 ]
  grep -q 'the report is incomplete' error.txt
fi
