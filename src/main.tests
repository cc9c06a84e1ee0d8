// Runs the real main on a simulated machine. The tests here are of the whole report, and those in
// command/ use the same helpers for one topic each.
import server/scenarios { CommandResult, run_command, start_command }
import ./testing/gauge_model { Rain }
import ./testing/report_model
import ./testing/samples {
  daily_forecasts, daily_readings, forecast, forecast_file, reading, reading_file,
}
import ./testing/small_world {
  AnyNumber, EvenBins, Forecast, Forecasts, Observation, Observations, bin_options, forecast_csv,
  in_agreement, is_repeat_of, reading_csv, without_repeats,
}

pub const example_forecasts: Str = embed "../example/forecasts.csv"
pub const example_readings: Str = embed "../example/readings.csv"
const example_report: Str = embed "../example/report.txt"

// Runs the command on a machine that has just these files, each a name and its contents.
pub fn run_on_files(arguments: Str, files: [(Str, [u8])]) -> CommandResult {
  var ran: CommandResult? = none
  scenarios.run(main, autostart: false, files: files, () => { ran = run_command(arguments) })
  ran else panic("a scene runs to its end")
}

// The machine has the example's forecasts.csv and readings.csv, for the arguments to name.
pub fn run_on_example(arguments: Str) -> CommandResult {
  run_on_files(arguments, [
    ("forecasts.csv", example_forecasts),
    ("readings.csv", example_readings),
  ])
}

// Puts the rows in forecasts.csv and readings.csv, and names those after the options.
pub fn run_on_rows(options: Str, forecasts: [Str], readings: [Str]) -> CommandResult {
  run_on_files("{options} forecasts.csv readings.csv", [
    ("forecasts.csv", forecast_file(forecasts)),
    ("readings.csv", reading_file(readings)),
  ])
}

const legend = """
  Brier = reliability - resolution + uncertainty, apart from rounding.
  Lower is better for Brier and reliability, and higher is better for resolution.
  """

const bins_legend = "A bin includes its From but not its To, and the last also includes 1."

fn printed(threshold: Str, paragraphs: [Str]) -> CommandResult {
  heading = "Rain is a total of {threshold} or more in a forecast's window."
  CommandResult { stdout: "{heading}\n\n{paragraphs.join("\n\n")}\n" }
}

// A run that printed a whole report, with no bins.
pub fn reported(summary: Str, sections: Str) -> CommandResult {
  printed("0.2", [summary, legend, sections])
}

pub fn reported_with_bins(summary: Str, sections: Str) -> CommandResult {
  printed("0.2", [summary, "{legend}\n{bins_legend}", sections])
}

pub fn stopped(exit_code: u8, message: Str) -> CommandResult {
  CommandResult { exit_code, stderr: "brier: {message}\n" }
}

test "the example, with its files in any order and its readings repeated" with scenarios {
  files = each("forecasts.csv readings.csv", "readings.csv forecasts.csv readings.csv")
  expect run_on_example("--threshold 0.2 {files}") == CommandResult { stdout: example_report }
}

test "a reader that goes away ends the tool with 141" with scenarios {
  files: List<(Str, [u8])> = [
    ("forecasts.csv", example_forecasts),
    ("readings.csv", example_readings),
  ]
  scenarios.run(main, autostart: false, files: files, () => {
    process = start_command("-t 1 forecasts.csv readings.csv")
    process.close_output()
    expect process.wait_for_exit(1m) == 141
  })
}

test "every code that's named is missing, and one that isn't may stop the run" with scenarios {
  forecasts = [
    forecast("Kew", 6, 18, "0.8"),
    forecast("Lille", 6, 18, "0.8"),
    forecast("Oban", 6, 18, "0.8"),
    forecast("Wick", 6, 18, "0.2"),
  ]
  readings = [
    reading("Kew", 6, 12, "0"),
    reading("Kew", 12, 18, "9999.0"),
    reading("Lille", 6, 18, "-999"),
    reading("Oban", 6, 18, "99.99"),
    reading("Wick", 6, 18, "0"),
    reading("Wick", 7, 8, "9999"),
  ]
  summary = """
    Lead  Scored  Excluded   Brier  Reliability  Resolution  Uncertainty
      0h       2         2  0.0400       0.0400      0.2500       0.2500
    """
  section = """
    Lead 0h (windows of 12h)
    Probability  Scored  Rained  Frequency
           0.20       1       0     0.0000
           0.80       1       1     1.0000
    Excluded 2 (missing): a reading in the window is marked as missing
    """
  expect run_on_rows("-t 0.2 --missing 9999 --missing -999", forecasts, readings)
    == reported(summary, section)
  expect run_on_rows("-t 0.2 --missing 9999", forecasts, readings) == stopped(
    1,
    `readings.csv:4: amount is "-999": expected an amount of 0 or more, or an empty cell or NA if it's missing`,
  )
}

test "a code applies to no other column, and not to a window's total" with scenarios {
  forecasts = ["12,2026-03-01T06:00Z,12,12,0.8", "Kew,2026-03-01T06:00Z,12,12,0.2"]
  readings = [
    "12,2026-03-01T18:00Z,2026-03-02T00:00Z,6",
    "12,2026-03-02T00:00Z,2026-03-02T06:00Z,6",
    "Kew,2026-03-01T18:00Z,2026-03-02T06:00Z,12",
  ]
  summary = """
    Lead  Scored  Excluded   Brier  Reliability  Resolution  Uncertainty
     12h       1         1  0.0400       0.0400      0.0000       0.0000
    """
  section = """
    Lead 12h (windows of 12h)
    Probability  Scored  Rained  Frequency
           0.80       1       1     1.0000
    Excluded 1 (missing): a reading in the window is marked as missing
    """
  codes = each("--missing 12", "--missing 12 --missing 0.8")
  expect run_on_rows("-t 0.2 {codes}", forecasts, readings) == reported(summary, section)
}

test "a code that's too large to be an amount is missing too" with scenarios {
  forecasts = [forecast("Kew", 6, 18, "0.8")]
  readings = [reading("Kew", 6, 18, "9.96921E+36")]
  ran = run_on_rows("--threshold 0.2 --missing 9.96921e36", forecasts, readings)
  expect (ran.exit_code, ran.stderr) == (0, "")
  expect ran.stdout.contains("Excluded 1 (missing)")
}

test "every bin has a row, unless its lead time has nothing scored" with scenarios {
  forecasts = daily_forecasts(24, "0.1 0.2 0.5 0.7 0.9 0.02") + daily_forecasts(48, "- - - - - 0.4")
  readings = daily_readings("0 0 0.1 3.5 0.2 NA")
  summary = """
    Lead  Scored  Excluded   Brier  Reliability  Resolution  Uncertainty
     24h       5         1  0.0800       0.0097      0.1697       0.2400
     48h       0         1       -            -           -            -
    """
  sections = """
    Lead 24h (windows of 12h)
    From    To  Scored    Mean  Rained  Frequency
    0.00  0.05       0       -       0          -
    0.05  0.30       2  0.1500       0     0.0000
    0.30  1.00       3  0.7000       2     0.6667
    Resolution is 0.1067 between bins and 0.0630 within them.
    Excluded 1 (missing): a reading in the window is marked as missing

    Lead 48h (windows of 12h)
    Nothing could be scored.
    Excluded 1 (missing): a reading in the window is marked as missing
    """
  expect run_on_rows("-t 0.2 --bins 0,0.05,0.3,1", forecasts, readings)
    == reported_with_bins(summary, sections)
}

test "a probability is placed after its rounding, and the last bin includes 1" with scenarios {
  forecasts = daily_forecasts(24, "0 0.1 0.299999 0.3 0.29999999999999993 0.7 0.9 0.95 1")
  readings = daily_readings("0 0 0 1 0 2 4 0 6")
  summary = """
    Lead  Scored  Excluded   Brier  Reliability  Resolution  Uncertainty
     24h       9         0  0.1869       0.0568      0.1167       0.2469
    """
  sections = """
    Lead 24h (windows of 12h)
    From    To  Scored    Mean  Rained  Frequency
    0.00  0.10       1  0.0000       0     0.0000
    0.10  0.20       1  0.1000       0     0.0000
    0.20  0.30       1  0.3000       0     0.0000
    0.30  0.40       2  0.3000       1     0.5000
    0.40  0.50       0       -       0          -
    0.50  0.60       0       -       0          -
    0.60  0.70       0       -       0          -
    0.70  0.80       1  0.7000       1     1.0000
    0.80  0.90       0       -       0          -
    0.90  1.00       3  0.9500       2     0.6667
    Resolution is 0.1173 between bins and -0.0006 within them.
    """
  expect run_on_rows("-t 0.2 --bins 10", forecasts, readings)
    == reported_with_bins(summary, sections)
}

test "even bins have the edges that are printed" with scenarios {
  forecasts = daily_forecasts(24, "0 0.333332 0.3333333333 0.666666 0.6666666667 1 0.5")
  readings = daily_readings("0 0 1 0 2 3 0")
  summary = """
    Lead  Scored  Excluded   Brier  Reliability  Resolution  Uncertainty
     24h       7         0  0.1944       0.0278      0.0782       0.2449
    """
  sections = """
    Lead 24h (windows of 12h)
        From        To  Scored    Mean  Rained  Frequency
    0.000000  0.333333       2  0.1667       0     0.0000
    0.333333  0.666667       3  0.5000       1     0.3333
    0.666667  1.000000       2  0.8333       2     1.0000
    Resolution is 0.1497 between bins and -0.0714 within them.
    """
  expect run_on_rows("-t 0.2 --bins 3", forecasts, readings)
    == reported_with_bins(summary, sections)
}

test "resolution may be negative, but never -0.0000" with scenarios {
  forecasts = daily_forecasts(24, "0.1 0.6 0.8")
    + daily_forecasts(48, "0.51 0.5 0.49")
    + daily_forecasts(72, "0.499 0.5 0.501")
    + daily_forecasts(96, "0.49999 0.5 0.50001")
  readings = daily_readings("1 0 0")
  summary = """
    Lead  Scored  Excluded   Brier  Reliability  Resolution  Uncertainty
     24h       3         0  0.6033       0.0278     -0.3533       0.2222
     48h       3         0  0.2434       0.0278      0.0066       0.2222
     72h       3         0  0.2507       0.0278     -0.0007       0.2222
     96h       3         0  0.2500       0.0278      0.0000       0.2222
    """
  sections = """
    Lead 24h (windows of 12h)
    From    To  Scored    Mean  Rained  Frequency
    0.00  1.00       3  0.5000       1     0.3333
    Resolution is 0.0000 between bins and -0.3533 within them.

    Lead 48h (windows of 12h)
    From    To  Scored    Mean  Rained  Frequency
    0.00  1.00       3  0.5000       1     0.3333
    Resolution is 0.0000 between bins and 0.0066 within them.

    Lead 72h (windows of 12h)
    From    To  Scored    Mean  Rained  Frequency
    0.00  1.00       3  0.5000       1     0.3333
    Resolution is 0.0000 between bins and -0.0007 within them.

    Lead 96h (windows of 12h)
    From    To  Scored    Mean  Rained  Frequency
    0.00  1.00       3  0.5000       1     0.3333
    Resolution is 0.0000 between bins and 0.0000 within them.
    """
  expect run_on_rows("-t 0.2 --bins 1", forecasts, readings)
    == reported_with_bins(summary, sections)
}

test "a bin's mean is rounded once, and a half upward" with scenarios {
  forecasts = daily_forecasts(24, "0.00005 0.500049 0.50005")
  readings = daily_readings("0 0 0")
  expect run_on_rows("-t 1 --bins 2", forecasts, readings).stdout.contains("""
    0.00  0.50       1  0.0001       0     0.0000
    0.50  1.00       2  0.5000       0     0.0000
    """)
}

test "thin bins are joined for each lead time, and excluded forecasts don't count" with scenarios {
  forecasts = daily_forecasts(24, "0.02 0.11 0.05 0.2 0.4 0.45 0.55 0.6 0.93 0.9")
    + daily_forecasts(48, "0.1 0.1 0.1 0.1 0.8 0.3 0.8 0.55 0.8 0.3")
    + daily_forecasts(72, "0.2 - 0.5 - 0.9")
  readings = daily_readings("0 0 9999 0 1 0 2 0.2 5")
  summary = """
    Lead  Scored  Excluded   Brier  Reliability  Resolution  Uncertainty
     24h       8         2  0.1228       0.0332      0.1604       0.2500
     48h       8         2  0.0553       0.0178      0.2125       0.2500
     72h       2         1  0.0250       0.0025      0.2275       0.2500
    """
  sections = """
    Lead 24h (windows of 12h)
    From    To  Scored    Mean  Rained  Frequency
    0.00  0.25       3  0.1100       0     0.0000
    0.25  1.00       5  0.5860       4     0.8000
    Resolution is 0.1500 between bins and 0.0104 within them.
    Excluded 1 (gap): no reading is listed for some or all of the window
    Excluded 1 (missing): a reading in the window is marked as missing

    Lead 48h (windows of 12h)
     From     To  Scored    Mean  Rained  Frequency
    0.000  0.125       3  0.1000       0     0.0000
    0.125  1.000       5  0.6500       4     0.8000
    Resolution is 0.1500 between bins and 0.0625 within them.
    Excluded 1 (gap): no reading is listed for some or all of the window
    Excluded 1 (missing): a reading in the window is marked as missing

    Lead 72h (windows of 12h)
    From    To  Scored    Mean  Rained  Frequency
    0.00  1.00       2  0.5500       1     0.5000
    Resolution is 0.0000 between bins and 0.2275 within them.
    Excluded 1 (missing): a reading in the window is marked as missing
    """
  expect run_on_rows("-t 0.2 --bins 8 --min-count 3 --missing 9999", forecasts, readings)
    == reported_with_bins(summary, sections)
}

test "a least count has no upper limit" with scenarios {
  forecasts = daily_forecasts(24, "0.2 0.8")
  readings = daily_readings("0 1")
  count = each("2", "3", "99999999999999999999")
  ran = run_on_rows("-t 1 --bins 10 --min-count {count}", forecasts, readings)
  expect (ran.exit_code, ran.stderr) == (0, "")
  expect ran == run_on_rows("-t 1 --bins 1", forecasts, readings)
}

test "a forecast that's listed three times counts once" with scenarios {
  forecasts = [
    forecast("Kew", 6, 18, "0.8", lead: 24),
    forecast("Kew", 30, 42, "0.3", lead: 24),
    forecast("Kew", 6, 18, "0.8", lead: 24),
    forecast("Kew", 6, 18, "0.8", lead: 24),
  ]
  readings = [reading("Kew", 6, 18, "1.0"), reading("Kew", 30, 42, "0")]
  summary = """
    Lead  Scored  Excluded   Brier  Reliability  Resolution  Uncertainty
     24h       2         0  0.0650       0.0650      0.2500       0.2500
    """
  section = """
    Lead 24h (windows of 12h)
    Probability  Scored  Rained  Frequency
           0.30       1       0     0.0000
           0.80       1       1     1.0000
    """
  expect run_on_rows("-t 0.2", forecasts, readings) == reported(summary, section)
}

test "downloads may overlap, whatever their spelling and their other columns" with scenarios {
  february = """
    station,issued,lead,window,probability,downloaded
    Kew,2026-02-28T06:00Z,24,12,0.1,2026-03-02
    Kew,2026-03-01T06:00Z,24,12,0.7,2026-03-02
    """
  march = """
    downloaded,probability,window,lead,issued,station
    2026-04-02,0.70,720m,1d,2026-03-01T07:00+01:00,Kew
    2026-04-02,0.70,720m,1d,2026-03-02T07:00+01:00,Kew
    """
  readings = [
    "Kew,2026-03-01T06:00Z,2026-03-01T18:00Z,0",
    "Kew,2026-03-02T06:00Z,2026-03-02T18:00Z,2.4",
    "Kew,2026-03-03T06:00Z,2026-03-03T18:00Z,0.1",
  ]
  summary = """
    Lead  Scored  Excluded   Brier  Reliability  Resolution  Uncertainty
     24h       3         0  0.1967       0.0300      0.0556       0.2222
    """
  section = """
    Lead 24h (windows of 12h)
    Probability  Scored  Rained  Frequency
           0.10       1       0     0.0000
           0.70       2       1     0.5000
    """
  ran = run_on_files("--threshold 0.2 february.csv readings.csv march.csv", [
    ("february.csv", february),
    ("readings.csv", reading_file(readings)),
    ("march.csv", march),
  ])
  expect ran == reported(summary, section)
}

test "files that are given twice have each exclusion counted once" with scenarios {
  forecasts = [
    forecast("Kew", 6, 18, "0.4", lead: 24),
    forecast("Kew", 30, 42, "0.9", lead: 24),
    forecast("Lille", 6, 18, "0.5", lead: 24),
  ]
  readings = [reading("Kew", 6, 18, "0.1"), reading("Kew", 30, 42, "NA")]
  summary = """
    Lead  Scored  Excluded   Brier  Reliability  Resolution  Uncertainty
     24h       1         2  0.1600       0.1600      0.0000       0.0000
    """
  sections = """
    Lead 24h (windows of 12h)
    Probability  Scored  Rained  Frequency
           0.40       1       0     0.0000
    Excluded 1 (gap): no reading is listed for some or all of the window
    Excluded 1 (missing): a reading in the window is marked as missing

    Stations with forecasts but no readings:
      Lille
    """
  ran = run_on_files("-t 0.2 forecasts.csv readings.csv forecasts.csv readings.csv", [
    ("forecasts.csv", forecast_file(forecasts)),
    ("readings.csv", reading_file(readings)),
  ])
  expect ran == reported(summary, sections)
}

test "forecasts for the same hours aren't taken for repeats" with scenarios {
  forecasts = [
    "Kew,2026-03-02T06:00Z,24,12,0.6",
    "Lille,2026-03-02T06:00Z,24,12,0.6",
    "Kew,2026-03-01T06:00Z,48,12,0.6",
    "Kew,2026-03-02T06:00Z,24,6,0.6",
    "Kew,2026-03-01T06:00Z,24,12,0.6",
    "Kew,2026-03-02T06:00Z,24,12,0.6",  // the only repeat
  ]
  readings = [
    "Kew,2026-03-02T06:00Z,2026-03-02T18:00Z,0",
    "Kew,2026-03-03T06:00Z,2026-03-03T12:00Z,0",
    "Kew,2026-03-03T12:00Z,2026-03-03T18:00Z,3",
    "Lille,2026-03-03T06:00Z,2026-03-03T18:00Z,0.2",
  ]
  summary = """
    Lead  Scored  Excluded   Brier  Reliability  Resolution  Uncertainty
     24h       4         0  0.2600       0.0100      0.0000       0.2500
     48h       1         0  0.1600       0.1600      0.0000       0.0000
    """
  sections = """
    Lead 24h (windows of 6h, 12h)
    Probability  Scored  Rained  Frequency
           0.60       4       2     0.5000

    Lead 48h (windows of 12h)
    Probability  Scored  Rained  Frequency
           0.60       1       1     1.0000
    """
  expect run_on_rows("-t 0.2", forecasts, readings) == reported(summary, sections)
}

test "a repeat doesn't help a bin to reach its least count" with scenarios {
  forecasts = [
    forecast("Kew", 6, 18, "0.2", lead: 24),
    forecast("Kew", 6, 18, "0.2", lead: 24),
    forecast("Kew", 30, 42, "0.6", lead: 24),
    forecast("Kew", 54, 66, "0.7", lead: 24),
  ]
  readings = [reading("Kew", 6, 18, "0"), reading("Kew", 30, 42, "1"), reading("Kew", 54, 66, "5")]
  summary = """
    Lead  Scored  Excluded   Brier  Reliability  Resolution  Uncertainty
     24h       3         0  0.0967       0.0278      0.1533       0.2222
    """
  section = """
    Lead 24h (windows of 12h)
    From    To  Scored    Mean  Rained  Frequency
    0.00  1.00       3  0.5000       2     0.6667
    Resolution is 0.0000 between bins and 0.1533 within them.
    """
  expect run_on_rows("-t 0.2 --bins 2 --min-count 2", forecasts, readings)
    == reported_with_bins(summary, section)
}

test "a bad row below a repeat is pointed out by its true line" with scenarios {
  forecasts = [
    forecast("Kew", 6, 18, "0.8", lead: 24),
    forecast("Kew", 6, 18, "0.8", lead: 24),
    forecast("Kew", 30, 42, "1.5", lead: 24),
  ]
  readings = [reading("Kew", 6, 18, "1.0")]
  expect run_on_rows("-t 0.2", forecasts, readings)
    == stopped(1, `forecasts.csv:4: probability is "1.5": expected a probability from 0 to 1`)
}

test "an amount that's nearly a code stops the run, and is shown rounded" with scenarios {
  (code, amounts, found) = each(
    (
      "999.9",
      "0 999.9000244140625 999.9 999.901024",
      `3: amount is "999.9000244140625": 999.900024 is within one part in a million of the code 999.900000`,
    ),
    (
      "1000",
      "1000.001001 999.998999 1000 999.999",
      `5: amount is "999.999": 999.999000 is within one part in a million of the code 1000.000000`,
    ),
  )
  forecasts = daily_forecasts(24, "0.2 0.2 0.8 0.8")
  readings = daily_readings(amounts)
  expect run_on_rows("--threshold 0.2 --missing {code}", forecasts, readings)
    == stopped(1, "readings.csv:{found}. If it's a code too, name it with --missing")
}

test "an amount that equals a code is missing, however near another it is" with scenarios {
  forecasts = daily_forecasts(24, "0.2 0.2 0.8 0.8")
  readings = daily_readings("0 999.9000244140625 999.9 999.901024")
  summary = """
    Lead  Scored  Excluded   Brier  Reliability  Resolution  Uncertainty
     24h       2         2  0.0400       0.0400      0.2500       0.2500
    """
  section = """
    Lead 24h (windows of 12h)
    Probability  Scored  Rained  Frequency
           0.20       1       0     0.0000
           0.80       1       1     1.0000
    Excluded 2 (missing): a reading in the window is marked as missing
    """
  expect run_on_rows("-t 0.2 --missing 999.9 --missing 999.900024", forecasts, readings)
    == reported(summary, section)
}

fn stopped_by_second_probability(later: Str, first: Str) -> CommandResult {
  stopped(
    1,
    "{later}: the forecast at {first} has the same station, time of issue, lead and window, "
      + "but a different probability",
  )
}

test "a second probability is refused with the first row that listed its forecast" with scenarios {
  february = ["Kew,2026-02-28T06:00Z,24,12,0.1", "Kew,2026-03-01T06:00Z,24,12,0.8"]
  ran = run_on_files("--threshold 0.2 february.csv again.csv readings.csv march.csv", [
    ("february.csv", forecast_file(february)),
    ("again.csv", forecast_file(["Kew,2026-03-01T06:00Z,24,12,0.80"])),
    ("readings.csv", reading_file(["Kew,2026-03-02T06:00Z,2026-03-02T18:00Z,1.0"])),
    ("march.csv", forecast_file(["Kew,2026-03-01T07:00+01:00,1d,720m,0.7"])),
  ])
  expect ran == stopped_by_second_probability("march.csv:2", "february.csv:3")
}

fn expect_as_model(forecasts: [Forecast], readings: [Observation], bins: EvenBins?) {
  half = readings.size / 2
  ran = run_on_files("-t 2 {bin_options(bins)} early.csv forecasts.csv late.csv", [
    ("early.csv", reading_csv(readings[..half])),
    ("forecasts.csv", forecast_csv(forecasts)),
    ("late.csv", reading_csv(readings[half..])),
  ])
  expect (ran.exit_code, ran.stderr) == (0, "")
  report_model.expect_match(ran.stdout, without_repeats(forecasts), readings, bins)
}

test "what main prints matches a plain model" (drawn: Forecasts, readings: Observations)
    with scenarios {
  expect_as_model(in_agreement(drawn), readings, none)
}

test "what main prints with bins matches a plain model" (
  drawn: Forecasts,
  rain: [Rain; 3],
  others: Observations,
  bins: EvenBins,
) with scenarios {
  // Kew has hourly readings, so that enough forecasts are scored to fill several bins.
  var readings = others.filter(each => each.station is :ayr)
  for start in 0..3 {
    readings.push(Observation { station: :kew, start, length: 1, rain: rain[start] })
  }

  expect_as_model(in_agreement(drawn), readings, bins)
}

fn expect_as_na(drawn: [Forecast], readings: [Observation], first: AnyNumber, second: AnyNumber) {
  // A code may be a measured amount too, and then that reading is missing.
  marked = readings.map(each => {
    is_code = each.rain is some(rain) and [first, second].has(AnyNumber(rain))
    Observation { ..each, rain: if is_code { none } else { each.rain } }
  })

  is_near_a_code = marked.any(
    each => each.rain is some(rain)
      and [first, second].any(
        code => (i128(code.units) - rain * 1_000_000).abs() <= code.units / 1_000_000
      )
  )

  half = readings.size / 2
  files: List<(Str, [u8])> = [
    ("forecasts.csv", forecast_csv(without_repeats(drawn))),
    ("marked.csv", reading_csv(marked)),
    ("early.csv", reading_csv(readings[..half], "{first}")),
    ("late.csv", reading_csv(readings[half..], "{second}00")),
  ]
  codes = "--missing {first} --missing={second} --missing {first}"
  ran = run_on_files("-t 2 early.csv {codes} forecasts.csv late.csv", files)
  if is_near_a_code {
    expect (ran.exit_code, ran.stdout) == (1, "")
    expect ran.stderr.contains("is within one part in a million of the code")
  } else {
    expect (ran.exit_code, ran.stderr) == (0, "")
    expect ran == run_on_files("-t 2 forecasts.csv marked.csv", files)
  }
}

test "named codes give just the report that NA would" (
  drawn: Forecasts,
  readings: Observations,
  first: AnyNumber,
  second: AnyNumber,
) with scenarios {
  expect_as_na(drawn, readings, first, second)

  // A code that's drawn is seldom near an amount, as this one is.
  expect_as_na(drawn, readings, first, 2.000002)
}

test "giving a file twice gives just the report that giving it once does" (
  drawn: Forecasts,
  readings: Observations,
  bins: EvenBins?,
  position: u8,
) with scenarios {
  forecasts = in_agreement(drawn)
  half = forecasts.size / 2
  once: List<Text> = ["early.csv", "readings.csv", "late.csv"]
  files: List<(Str, [u8])> = [
    ("early.csv", forecast_csv(forecasts[..half])),
    ("readings.csv", reading_csv(readings)),
    ("late.csv", forecast_csv(forecasts[half..])),
  ]
  ran = run_on_files("-t 2 {bin_options(bins)} {once.join(" ")}", files)
  expect (ran.exit_code, ran.stderr) == (0, "")
  for file in once {
    var twice = copy once
    twice.insert(Int(position) % (once.size + 1), file)
    expect run_on_files("-t 2 {bin_options(bins)} {twice.join(" ")}", files) == ran
  }
}

test "the run stops at the first row that gives a forecast a second probability, and names both" (
  drawn: Forecasts,
  position: u8,
) with scenarios {
  // The rows are in two files, and blank lines set the second one's apart from their positions.
  cut = Int(position) % (drawn.size + 1)
  places = List.filled_by(drawn.size, at => if at < cut {
    "z.csv:{at + 2}"
  } else {
    "a.csv:{2 * (at - cut) + 3}"
  })

  ran = run_on_files("-t 2 z.csv readings.csv a.csv", [
    ("z.csv", forecast_csv(drawn[..cut])),
    ("readings.csv", example_readings),
    ("a.csv", forecast_csv(drawn[cut..]).replace("\n", "\n\n")),
  ])
  for at, each in drawn {
    first = drawn.find_where(other => is_repeat_of(each, other)) else panic("it repeats itself")
    if each == drawn[first] { continue }
    expect ran == stopped_by_second_probability(places[at], places[first])
    return
  }

  expect (ran.exit_code, ran.stderr) == (0, "")
}
