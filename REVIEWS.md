# Reviews

## 2027-01-06, at 19b2f18

No bug found.

### What was tried, on the built program
- 4,000 random sets of files against a new model in exact fractions, with overlapping readings, codes,
  mixed offsets and spellings, repeats, bins and `--min-count`. Every number matched, and each report
  stayed the same with its files shuffled and one given twice.
- About 160 odd cells, options and files, such as exponents, `24:00`, week dates, the year 9999,
  byte-order marks, line breaks inside quotes, one file pasted below another, and files cut short.
- Links, pipes, odd file names, the report as input, and a full or closed output.
- 2 million forecasts with random probabilities, 500,000 stations, 300,000 lead times, 10,000 files, a
  million repeats, and a year of rolling or cumulative totals by the minute. Each took under 5 seconds.

### For the owner to decide
Each of these follows README.md or NOTES.md, but could hurt a user. The first four change the scores
with no warning, and exit with 0. The threshold is 0.2 unless another is given.

1. **A file that's cut off inside its last number is scored.** An amount of `0.8` cut to `0.` is dry,
   and such a probability is 0. With `--missing 9999`, a `9999` cut to `999` is wet. Should a last line
   with no line break get a warning?
2. **A code that was exported from a 32-bit float counts as rain.** With `--missing 999.9`, an amount
   of `999.9000244140625` is wet, since it differs within six places. `--missing 999.900024` is needed.
   Should an amount that's so near a code stop the run?
3. **A total at the threshold can be dry after rounding.** Three readings of `0.3333333333333333` are
   dry at `--threshold 1`. So is `50.79999923706055`, a 32-bit 50.8, at `--threshold 50.8`. A slightly
   lower threshold avoids both. Is that enough?
4. **Some readings that contradict each other are scored.** A period that's listed both as `0` and as
   `NA` is dry, even if a later download meant to withdraw the 0. A 12-hour `5` is wet inside a 24-hour
   `0`. A 12-hour `0` is dry though the day's total is `5` and its other half is `0` too. Should these
   be excluded?
5. **A forecast that's listed again with another probability stops the run.** This is the open question
   in NOTES.md. The message gives only the later row, so the user has to search for the earlier one.
6. **Lengths of time are read more strictly than other numbers.** A `lead` of `2.400000e+01` or a
   `window` of `1.2e1` stops the run, though an amount may have an exponent. A `window` of `0.333333`
   is 1199.999 seconds, so it's excluded as an overhang beside a 20-minute reading. `24`, `12` and
   `20m` are the spellings to use. Should the others be accepted?
7. **Many long windows are slow.** A year of 30-day windows that start every hour, with a reading every
   minute, took 28 seconds for one station.
