# brier

This command tells a forecaster how good a season's rain forecasts were. You give it files of forecast
probabilities and of rain gauge readings, and the amount that counts as rain. For each lead time, it
prints the Brier score, the score's three parts and a reliability table. A forecast is scored only if
readings cover its exact window, so a missing observation never passes for dry weather.

## Scoring forecasts

The command needs two kinds of CSV file. The first lists forecasts, and example/forecasts.csv begins
like this:

    station,issued,lead,window,probability
    Kew,2026-03-01T06:00Z,24,12,0.8

This forecast gives Kew an 80% chance of rain in the 12 hours that start 24 hours after its issue.
Those 12 hours are its window, and the 24 are its lead time.

The second kind lists gauge readings, and example/readings.csv begins like this:

    station,start,end,amount
    Kew,2026-03-02T06:00Z,2026-03-02T12:00Z,0.1
    Kew,2026-03-02T12:00Z,2026-03-02T18:00Z,0.1

Each `amount` is what fell from `start` to `end`. These two readings fit that forecast's window end to
end, and add up to 0.2. A window is wet if its total is at least the threshold, which is in the same
unit as the readings.

From the top of this project, build the command and run it on those files:

    stet build
    tmp/main --threshold 0.2 example/forecasts.csv example/readings.csv

It prints this report:

    Rain is a total of 0.2 or more in a forecast's window.

    Lead  Scored  Excluded   Brier  Reliability  Resolution  Uncertainty
     24h       5         2  0.1600       0.0267      0.1067       0.2400
     48h       5         2  0.2520       0.0187      0.0067       0.2400

    Brier = reliability - resolution + uncertainty, apart from rounding.
    Lower is better for Brier and reliability, and higher is better for resolution.

    Lead 24h (windows of 12h)
    Probability  Scored  Rained  Frequency
           0.20       3       1     0.3333
           0.80       2       2     1.0000
    Excluded 1 (missing): a reading in the window is marked as missing
    Excluded 1 (overhang): the readings span the window, but no run of them fits it exactly

    Lead 48h (windows of 12h)
    Probability  Scored  Rained  Frequency
           0.30       2       1     0.5000
           0.60       3       2     0.6667
    Excluded 1 (gap): no reading is listed for some or all of the window
    Excluded 1 (missing): a reading in the window is marked as missing

The exit code is 0 after a report, 1 for bad data, 2 for a wrong option or an unreadable file, and 3 if
the report couldn't be written. Giving `--threshold`, `--bins` or `--min-count` more than once is a
wrong option, even with the same value.

## Reading the report

- The **Brier score** is the mean squared gap between each probability and its outcome, which is 1 for
  a wet window and 0 for a dry one.
- **Reliability** measures how far the probabilities were from how often it really rained.
- **Resolution** measures how well the forecasts separated wet windows from dry ones.
- **Uncertainty** measures how variable the weather itself was.

Each lead time then has a reliability table, which shows how often it rained after each stated
probability. Below the table, the forecasts that couldn't be scored are counted by reason.

A forecast is scored from a run of its own station's measured readings that fits its window end to
end. A gauge's readings may overlap, as hourly amounts and daily totals do, and any run that fits will
do. If none fits, the forecast is excluded for the first of these reasons that applies:

1. It's a `gap` if some of the window has no reading listed.
2. It's `missing` if a reading that's marked as missing shares some time with the window.
3. Otherwise it's an `overhang`: the readings span the window, but no run of them fits it exactly.

A forecast is excluded as a `conflict` if one run says that its window was wet and another that it was
dry. A dry total is also a conflict if readings that lie wholly inside its window add up to the
threshold or more. They may touch or lie apart, but those that share time are never added together.
A reading that reaches outside the window is no evidence either way, since its rain may have fallen
there: a total of 0 for 06:00 to 18:00 is still dry beside a 5 for 17:00 to 19:00.

## The files

Give any number of UTF-8 CSV files, in any order. The header says which kind each is. Columns and rows
may be in any order, and other columns are ignored.

Times are ISO 8601, and need `Z` or an offset such as `+01:00`, so files from different time zones can
be mixed. `lead` and `window` are in hours, or have a unit, as in `90m` or `2d`. `probability` is from
0 to 1.

Files may overlap, as monthly downloads often do. A forecast that's listed more than once, in one file
or in several, counts as one, and repeated readings are harmless too. Two rows are the same forecast
if they have the same station, time of issue, lead and window, however the times and lengths are
spelled. If their probabilities differ, the run stops at the later row, since the command can't tell
which you meant. The message also gives the first row that listed that forecast, taking the files in
the order given.

Two stray quotes, such as ditto marks in a column of notes, make one cell of all the rows between them.
So a quoted cell stops the run if it holds both a line break and at least as many commas as separate
the header's columns: five, if there are six columns. That goes for any column of any row, even the
header, and even for a real note.

## Missing readings

Leave an amount empty, or write `NA` or `NaN`, if it's missing. If your files have a code for missing,
name it with `--missing`, once for each code. The file example/coded_readings.csv has `9999` where
example/readings.csv has `NA`, so this prints the same report as before:

    tmp/main --threshold 0.2 --missing 9999 example/forecasts.csv example/coded_readings.csv

Every amount that equals a code is then a missing reading, in all files. A code is a number with at
most six decimal places. It matches by value once the amount is rounded, so `9999` matches `9999.0` and
`9.999e3`. It never applies to another column, or to a window's total. Unless they're named, `9999` is
read as rain and `-999` stops the run. A letter such as `T` always stops it.

An amount that, once it's rounded, equals no code but differs from one by no more than one part in a
million of that code stops the run. So beside `--missing 1000`, both `999.999` and `1000.001` stop it,
and `1000.001001` is rain. This catches an export that writes 999.9 as `999.9000244140625`. The message
shows the rounded amount, here `999.900024`, which you can then name with `--missing` too.

## Bins

The reliability table has a row for each stated probability. If yours have many places, each row holds
only a forecast or two, and reliability and resolution then measure noise. `--bins` groups them.

- `--bins 10` makes ten even bins, and any whole number from 1 to 100 will do. The edges are rounded
  to six places.
- `--bins 0,0.05,0.3,1` gives the edges themselves. They start at 0, rise strictly, end at 1, and have
  at most six decimal places.
- `--min-count 30`, beside `--bins`, joins thin bins for each lead time separately. Going up from 0, a
  bin with fewer than 30 scored forecasts takes in the next, until it has 30 or more. If the last is
  still short, it joins the one before, if there is one. Excluded forecasts never count.

A bin includes its From but not its To, and the last also includes 1. A probability is placed after
it's rounded to six places. This scores the example in three bins:

    tmp/main --threshold 0.2 --bins 0,0.1,0.5,1 example/forecasts.csv example/readings.csv

The table for 24 hours then looks like this, where Mean is the bin's mean probability:

    From    To  Scored    Mean  Rained  Frequency
    0.00  0.10       0       -       0          -
    0.10  0.50       3  0.2000       1     0.3333
    0.50  1.00       2  0.8000       2     1.0000
    Resolution is 0.1067 between bins and 0.0000 within them.

Bins don't change the Brier score, uncertainty or the exclusions. For the rest, take each scored
forecast's probability p and outcome o, its bin's mean probability m and rain frequency f, and the lead
time's rain frequency b.

- **Reliability** is the mean of (m - f)².
- **Resolution between bins** is the mean of (f - b)². It says how well the bins separate wet from dry.
- **Resolution within bins** is the mean of 2(p - m)(o - f) - (p - m)². It's how much worse the Brier
  score would be if every forecast had stated its bin's mean. It's negative if the differences inside
  the bins did more harm than good.

The summary's resolution is the sum of those two shares, so that the parts still add up to the score.
It may be negative too. Other tools may print only the first share as resolution, so compare theirs
with the number between bins.

## Limits

- A lead time pools all its window lengths, which its heading in the report names. That can look like
  skill, since longer windows are wetter: always saying 0 for an hour and 1 for a day earns resolution.
  To judge each length by itself, run the command on just its forecasts.
- A day in `lead` or `window` is always 24 hours. So write a local day across a clock change as `23h`
  or `25h`, or else its window will end an hour away from the readings' day.
- As they're read, probabilities and amounts are rounded to six decimal places, and `lead` and `window`
  to a millisecond. Each amount is rounded before it's added, so if yours are very small, use a unit
  such as millimetres: in metres, `4e-7` is read as 0.
- A quoted cell that has a line break, but too few commas for a row, is read as it stands. So stray
  quotes in the header, or in three different columns, can still join rows unnoticed.
- A file needn't end with a line break. So one that's cut off inside its last number can't be detected,
  and a last amount of `0.8` that has become `0.` is read as 0. Check that your files are whole.
- Everything is held in memory. Eight million forecasts and 2.6 million readings took about 11 seconds
  and 1.5 GB.
- Many long windows are slow at a gauge where any two different readings overlap, as a daily total does
  with the day's other readings, or where one period is listed with two amounts. There each different
  window is added up reading by reading. A year of 30-day windows that start every hour, with a reading
  every minute, takes about 15 seconds for each such gauge. At any other gauge, long windows take no
  longer than short ones, even with gaps, missing readings and repeated rows. A year from ten of those
  that report every minute, with hourly forecasts for 24, 48 and 72 hours, takes about 2 seconds.
- Overflow isn't ruled out by proof. It's checked at run time, and would stop the run.

## What's proved

These hold for every run that finishes. The proofs start at a row's cells and stop at the results.
Getting the cells from the file, and printing the results in the right places, are only tested.

**Reading the files**

- Every file on the command line is read. If one can't be read, or a row is refused, no report is
  printed. Otherwise the number of rows loaded is the number in the files, including repeats.
- No cell of a file that's loaded has both a line break and as many commas as separate its header's
  columns.
- Loading a row stores the values that its cells were read as, under its own station, and changes
  nothing else. A forecast's window starts exactly its lead time after issue.
- Every forecast that's loaded is kept just once, however often it's listed, and no other is kept. All
  its rows give the same probability, so none is chosen over another.
- A cell is read as a missing amount exactly when it's empty, `NA` or `NaN`, in upper or lower case, or
  is a number that `--missing` named. Any other amount, and every probability, has to be a number.
  A decimal below a trillion with up to six places is read exactly, or refused if it's out of range or
  too near a code.
- Every reading is checked against all the codes as it's loaded, so no code is stored as an amount, and
  nor is a number within one part in a million of one. Nearness to a code that's too large to be an
  amount is only tested.

**The results that the report is made from,** for the forecasts and readings that were read, and the
threshold and bins that were given

- A missing observation never passes for dry weather: a forecast is scored only if its own station
  measured every instant of its window. Time that's listed both as measured and as missing counts as
  measured.
- No window is scored dry when readings inside it, with no time counted twice, measured enough to
  count as rain. Nor does a gauge ever call a window dry and a part of it wet.
- A forecast is wet exactly when measured readings from its own station fit its window end to end,
  with no gap or overhang, and every such run of readings reaches the threshold. So no rain is counted
  twice. It's dry exactly when a run fits, and neither a run nor any set of readings that lie inside
  the window and share no time reaches the threshold. Any other window that a run fits is a conflict.
- A window that no run of measured readings fits is a gap if some of it has no reading listed, as at a
  station with no readings. Otherwise it's missing if a reading that's marked as missing shares some
  time with it, and an overhang if none does.
- The order of the readings makes no difference, and nor does repeating one. Adding readings to a
  gauge never turns a missing window into an overhang or a gap.
- Loading the same rows more often, or in another order, leaves the same forecasts to be scored or
  excluded, each with the same outcome.
- Each lead time has one result, shortest first. Its scored and excluded forecasts add up to those
  that have that lead time, and each excluded one is kept with its own reason.
- A lead time's reliability table counts just its wet and dry outcomes, with one row for each stated
  probability unless there are bins. Excluded forecasts never reach the table or the scores.
- The Brier score is the mean squared gap between probability and outcome, rounded to four places.
- Reliability, resolution and uncertainty each follow their own textbook formula. With bins, they
  follow the formulas above, and resolution is the sum of its two shares. Each is right to within five
  trillionths before it's rounded to four places.
- After rounding, reliability minus resolution plus uncertainty is within 0.0001 of the Brier score,
  with bins or without.

**The bins**

- Edges start at 0, rise strictly and end at 1. Those of even bins are rounded to the nearest millionth.
- Every scored forecast is counted in exactly one bin, the one whose edges hold its probability.
- Bins never change the Brier score, uncertainty or the number of exclusions for any reason.
- With `--min-count K`, no bin has fewer than K scored forecasts, unless it's its lead time's only bin.
  Each bin but the last ends at the first given edge where it has K, and no given edge would split the
  last into two that each have K. Without that option, the bins have just the given edges.

**The report**

- Apart from its help, the command prints just one report, which is made from those results.
- The stations that have forecasts but no readings are all found.
- The division that gives a frequency or a bin's mean is rounded correctly to four places.

## What's only tested

Tests check the following, but no proof does.

- Each row's cells come from the file unchanged, and from the right columns, and nothing changes a
  stored value while later rows are loaded.
- Good files are accepted, even with repeats, and the header tells forecasts from readings. A refusal
  points to the right files and lines, and has the right exit code.
- Times, lengths of time and the options' values are read correctly, and so is a number that has more
  than six places or is a trillion or more.
- A whole report with named codes is the one that `NA` would give, and one with a file given twice is
  the one that giving it once would give.
- Long windows take no longer than short ones where readings don't overlap.
- An option that takes one value is refused if it's given twice.
- The report leaves nothing out: every lead time is in the summary and has a section, with all its
  table's rows and its exclusions, and every station that has forecasts but no readings is named.
- The report shows the results correctly: which number goes in which column, which counts a frequency
  or a mean is made from, the count for each reason, the threshold, the edges, minus signs and the
  wording.

The tests in src/main.tests run the command on generated files, and compare its report with that of a
plain model in src/testing/. Those in src/command/ run it on one topic each, such as options or bins.
The script test/season.py checks all the numbers in a season's report against exact fractions, and
test/speed.py checks the time per row on several shapes of large input. Both need Python 3. The model
and both scripts are run with bins and without, and with repeated forecasts. The script test/example.sh
runs this page's examples.

To check the proofs, run `stet prove`. To run all the tests, run `stet test --scripts`.
