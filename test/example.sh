#!/bin/sh
# Runs the built program, $PROGRAM, on the README's examples.
set -eu
example=$(dirname "$0")/../example

"$PROGRAM" --threshold 0.2 "$example/forecasts.csv" "$example/readings.csv" > report.txt
diff "$example/report.txt" report.txt

"$PROGRAM" --threshold 0.2 --missing 9999 "$example/forecasts.csv" "$example/coded_readings.csv" \
  > coded.txt
diff "$example/report.txt" coded.txt

# The README shows just the first table that has bins.
"$PROGRAM" --threshold 0.2 --bins 0,0.1,0.5,1 "$example/forecasts.csv" "$example/readings.csv" \
  > binned.txt
sed -n '/^    From /,/^    Resolution is/s/^    //p' "$example/../README.md" > shown.txt
sed -n '/^From /,$p; /^Resolution is/q' binned.txt | diff shown.txt -

# A report that couldn't be written isn't a success.
if [ -e /dev/full ]; then
  code=0
  "$PROGRAM" --threshold 0.2 "$example/forecasts.csv" "$example/readings.csv" \
    > /dev/full 2> error.txt || code=$?
  [ "$code" = 3 ]
  grep -q 'the report is incomplete' error.txt
fi
