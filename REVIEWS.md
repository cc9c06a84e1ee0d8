# Reviews

## 2027-01-06, at 19b2f18

No bug found.

### What was tried, on the built program
- 4,000 random sets of files against a new model in exact fractions, with overlapping readings, codes,
  mixed offsets and spellings, repeats, bins and `--min-count`. Every number matched, and each report
  stayed the same with its files shuffled and one given twice.
- About 160 odd cells, options and files, such as exponents, `24:00`, week dates, the year 9999,
  byte-order marks, line breaks inside quotes, one file pasted below another, and files cut short.
- Links, pipes, odd file names, the report as input, and a full or closed output.
- 2 million forecasts with random probabilities, 500,000 stations, 300,000 lead times, 10,000 files, a
  million repeats, and a year of rolling or cumulative totals by the minute. Each took under 5 seconds.

### For the owner to decide
Each of these follows README.md or NOTES.md, but could hurt a user. The first four change the scores
with no warning, and exit with 0. The threshold is 0.2 unless another is given.

1. **A file that's cut off inside its last number is scored.** An amount of `0.8` cut to `0.` is dry,
   and such a probability is 0. With `--missing 9999`, a `9999` cut to `999` is wet. Should a last line
   with no line break get a warning?
2. **A code that was exported from a 32-bit float counts as rain.** With `--missing 999.9`, an amount
   of `999.9000244140625` is wet, since it differs within six places. `--missing 999.900024` is needed.
   Should an amount that's so near a code stop the run?
3. **A total at the threshold can be dry after rounding.** Three readings of `0.3333333333333333` are
   dry at `--threshold 1`. So is `50.79999923706055`, a 32-bit 50.8, at `--threshold 50.8`. A slightly
   lower threshold avoids both. Is that enough?
4. **Some readings that contradict each other are scored.** A period that's listed both as `0` and as
   `NA` is dry, even if a later download meant to withdraw the 0. A 12-hour `5` is wet inside a 24-hour
   `0`. A 12-hour `0` is dry though the day's total is `5` and its other half is `0` too. Should these
   be excluded?
5. **A forecast that's listed again with another probability stops the run.** This is the open question
   in NOTES.md. The message gives only the later row, so the user has to search for the earlier one.
6. **Lengths of time are read more strictly than other numbers.** A `lead` of `2.400000e+01` or a
   `window` of `1.2e1` stops the run, though an amount may have an exponent. A `window` of `0.333333`
   is 1199.999 seconds, so it's excluded as an overhang beside a 20-minute reading. `24`, `12` and
   `20m` are the spellings to use. Should the others be accepted?
7. **Many long windows are slow.** A year of 30-day windows that start every hour, with a reading every
   minute, took 28 seconds for one station.

## 2027-01-06, second review, at 96cd3b1

One bug found, and it's about speed. No wrong number, lost row or panic was found, apart from the
points for the owner below.

### Bug: ordinary windows of one to three days take minutes
The input is a year from 50 gauges that report every minute, with hourly forecasts for 24, 48 and 72
hours. That's 26 million readings and 1.3 million forecasts, with no overlapping or missing readings.

    from datetime import datetime, timedelta
    t = [f"{datetime(2026, 1, 1) + timedelta(minutes=m):%Y-%m-%dT%H:%MZ}" for m in range(525_601)]
    with open("r.csv", "w") as r, open("f.csv", "w") as f:
        r.write("station,start,end,amount\n")
        f.write("station,issued,lead,window,probability\n")
        for s in range(50):
            for m in range(525_600):
                r.write(f"S{s},{t[m]},{t[m + 1]},{0.2 if m % 7200 == 0 else 0}\n")
            for m in range(0, 361 * 1440, 60):
                for hours in 24, 48, 72:
                    f.write(f"S{s},{t[m]},24,{hours},0.3\n")

- **What it did:** `tmp/main -t 0.2 f.csv r.csv` took 151 seconds. The report was right: 1,299,600
  scored, 518,400 wet, and a Brier score of 0.2496.
- **What it should do:** print that in seconds. The same rows take 15 seconds with windows of 1, 2 and
  3 hours, and a plain Python script got the same counts and score from these files in 68.
- One season shows it too: 200 gauges that report every five minutes, with hourly forecasts for seven
  windows from 1 to 72 hours, took 46 seconds for 8 million rows.

README.md warns that many long windows take longer, and point 7 above saw it with 30-day windows. It's
called a bug here because windows that are in everyday use reach minutes.

### What else was tried, on the built program
- 200,000 forecasts from 1850 to 2200, each with two readings, and every time written in a random one
  of 599 zones and six ISO 8601 forms. All were paired correctly. Also days across a clock change.
- 1,500 files with a bad row below repeats, blank lines and quoted line breaks. Each message had the
  true line.
- About 150 more cells, options and files, such as other programs' ways to write a length of time, leap
  seconds, UTF-16, stray quotes, repeated options, and station names that only look alike.
- A 4.4 GB file, by name and through a pipe. A file that was replaced again and again during 100 runs.
  A 4 MB report into a slow, non-blocking pipe.
- README.md's two timings, which hold. Readings that are listed 30 times, and 30 years of hourly ones.

### For the owner to decide
These follow README.md, NOTES.md or the CSV standard, but could hurt a user. Each exits with 0.

8. **Stray quotes in an ignored column can swallow rows.** Take six forecasts whose last column, `note`,
   holds `a`, `"`, `b`, `c`, `"` and `d`, where `"` is a ditto mark typed by hand. The report has 3
   scored and 0 excluded, and the Brier score moves from 0.3400 to 0.2400. It's valid CSV, with three
   rows inside one note. Should a cell that holds what looks like whole rows get a warning?
9. **Pooling window lengths can show skill that isn't there.** At one lead time, always saying 0 for
   1-hour windows and 1 for 24-hour ones earns resolution just because longer windows are wetter. The
   section names the lengths, but the summary doesn't. Should each length be scored separately?
10. **A local day across a clock change is scored on other hours.** In London, a `1d` window that
    starts at 09:00 on 28 March 2026 ends at 10:00 local time. With hourly readings, rain from 09:00 to
    10:00 on the 29th makes it wet. With daily readings from 09:00, it's excluded as an overhang.
    NOTES.md says that a day is always 24 hours. Should README.md say so too, and that such a day has to
    be written as `23h` or `25h`?
11. **A repeated `--threshold` or `--bins` silently keeps the last.** `-t 0.2 -t 5` prints one report,
    for 5, as its first line says. Since `--missing` may be repeated, should these be refused?
