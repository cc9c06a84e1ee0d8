# Notes

## Rules that must always hold
1. A forecast is scored only when readings from its own station cover its exact window, with no gap
   and no overhang. If they do, and they agree on whether it rained, it is scored.
2. A missing observation never passes for dry weather, and no rain is counted twice.
3. No window is scored dry when readings inside it, with no time counted twice, measured enough to
   count as rain.
4. Adding a measured reading never moves a forecast from `missing` to `overhang`.
5. A file with named codes gives just the report that it would give with `NA` in their place, and an
   amount within one part in a million of a named code never counts as measured.
6. Every forecast is counted once, under its own lead time: either scored, or excluded and tallied.
   That holds however often it's listed, so giving a file twice gives just the report that giving it
   once does. Only a repeat is merged: forecasts that differ in station, time of issue, lead or window
   are separate, even if they cover the same hours.
7. The reliability table counts every scored forecast in exactly one row: that of its stated
   probability, or with `--bins` that of the bin whose edges hold it. Each row shows how many were
   scored, and how often it rained.
8. With `--min-count K`, no bin has fewer than K scored forecasts, unless it's its lead time's only
   bin.
9. The Brier score is the mean squared gap between probability and outcome.
10. Reliability minus resolution plus uncertainty matches the score, apart from rounding, with bins or
    without. Bins never change the Brier score, uncertainty or an exclusion.
11. Input that can't be understood stops the run and is pointed out. It's never skipped or guessed at.
12. No row vanishes inside a quoted cell that has a line break and enough commas for a row, since such
    a cell stops the run. One with a line break and too few commas is read, so stray quotes in the
    header, or in three different columns, can still join rows unnoticed.

## Other rules that a user would notice
- A repeated forecast's values are compared once they're read and rounded, so `0.7999999999999999`
  repeats `0.8`. Two different probabilities stop the run even if the forecast would be excluded.
- Station names have to match exactly, apart from spaces around them. Column names ignore case.
- A header that repeats a column that's read stops the run. Other columns may share a name.
- A line break in a quoted cell is LF or CR LF. A CR alone isn't one, since it never ends a row.
- A station with forecasts but no readings is named at the end of the report, and its forecasts are
  excluded as gaps. Files with no forecasts at all are an error.
- A missing reading that only touches a window's start or end shares no time with it.
- Readings inside a window can only turn it from dry to a conflict. A wet total stands though a longer
  one is 0, and a window that no run fits keeps its reason, however much rain is inside it.
- A table's probabilities or edges all have the fewest places that round none of them, and at least
  two. Only the edges that are left after joining count.
- Scores, means and frequencies are rounded to four places, and a half upward. The three parts and
  the two shares of resolution are worked out to a trillionth first, so one that's exactly halfway, or
  that close to it, may go either way. One that rounds to 0.0000 has no minus sign.
- Resolution's shares are added before they're rounded, so as printed they may miss it by 0.0001.
- A lead time with nothing to score shows `-` for its scores and has no table, even with `--bins`. The
  run still succeeds.
- The N of `--bins` and the K of `--min-count` are written in digits alone, so `10.0` is a wrong
  option. K has no upper limit. Edges have no spaces, and zeros at an edge's end don't count as places.
- The threshold has to be above 0, with at most six decimal places.
- A code for `--missing` may be 0, and repeating one is harmless. One that isn't a number with at most
  six decimal places, such as `T` or `NA`, is a wrong option. Zeros at its end don't count as places.
- A code may be too large to be an amount, as `1e20` is. A cell then has to equal it exactly.
- How near an amount is to a code is judged after its rounding, so only an equal one is near a code
  below 1. An amount that's negative or too large is refused as such, even beside a code.
