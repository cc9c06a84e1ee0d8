// These tests run the real main on a simulated machine.
import server/scenarios { CommandResult, run_command, start_command, write_file }

const example_forecasts: Str = embed "../example/forecasts.csv"
const example_readings: Str = embed "../example/readings.csv"
const example_report: Str = embed "../example/report.txt"

fn with_example(scene: fn()) {
  scenarios.run(main, autostart: false, () => {
    write_file("forecasts.csv", example_forecasts)
    write_file("readings.csv", example_readings)
    scene()
  })
}

fn stopped(exit_code: u8, message: Str) -> CommandResult {
  CommandResult { exit_code, stderr: "brier: {message}\n" }
}

test "the example, with its files in any order and its readings repeated" with scenarios {
  files = each("forecasts.csv readings.csv", "readings.csv forecasts.csv readings.csv")
  with_example(() => {
    expect run_command("--threshold 0.2 {files}") == CommandResult { stdout: example_report }
  })
}

test "bad input prints no scores, and exits with 1" with scenarios {
  with_example(() => {
    write_file(
      "bad.csv",
      "station,start,end,amount\nKew,2026-03-02T06:00Z,2026-03-02T12:00Z,-999\n",
    )
    expect run_command("-t 1 forecasts.csv readings.csv bad.csv") == stopped(
      1,
      `bad.csv:2: amount is "-999": expected an amount of 0 or more, or an empty cell or NA if it's missing`,
    )
    expect run_command("-t 1 readings.csv") == stopped(1, "the files have no forecasts")
  })
}

test "a wrong command line or an unreadable file exits with 2" with scenarios {
  with_example(() => {
    expect run_command("forecasts.csv") == stopped(2, "--threshold is needed (see --help)")
    expect run_command("-t 0 forecasts.csv")
      == stopped(2, "--threshold must be at least 0.000001 (see --help)")
    expect run_command("-t 1 forecasts.csv lost.csv")
      == stopped(2, "lost.csv: no such file or folder")
  })
}

test "a reader that goes away ends the tool with 141" with scenarios {
  with_example(() => {
    process = start_command("-t 1 forecasts.csv readings.csv")
    process.close_output()
    expect process.wait_for_exit(1m) == 141
  })
}

// Runs the command on these rows, where 0.2 counts as rain, and checks its whole report.
fn expect_report(forecasts: [Str], readings: [Str], summary: Str, sections: Str) {
  scenarios.run(main, autostart: false, () => {
    write_file("forecasts.csv", "station,issued,lead,window,probability\n{forecasts.join("\n")}\n")
    write_file("readings.csv", "station,start,end,amount\n{readings.join("\n")}\n")
    stdout = """
      Rain is a total of 0.2 or more in a forecast's window.

      {summary}

      Brier = reliability - resolution + uncertainty, apart from rounding.
      Lower is better for Brier and reliability, and higher is better for resolution.

      {sections}

      """
    expect run_command("--threshold 0.2 forecasts.csv readings.csv") == CommandResult { stdout }
  })
}

// Expects these readings to exclude Kew's forecast for 06:00 to 18:00 on March 2.
fn expect_excluded(readings: [Str], reason: Str) {
  summary = """
    Lead  Scored  Excluded  Brier  Reliability  Resolution  Uncertainty
     24h       0         1      -            -           -            -
    """
  section = "Lead 24h (windows of 12h)\nNothing could be scored.\nExcluded 1 {reason}"
  expect_report(["Kew,2026-03-01T06:00Z,24,12,0.8"], readings, summary, section)
}

const daily_total = "Kew,2026-03-02T00:00Z,2026-03-03T00:00Z,3"

test "a daily total doesn't hide a missing reading inside the window" with scenarios {
  readings = [
    "Kew,2026-03-02T06:00Z,2026-03-02T12:00Z,0.1",
    "Kew,2026-03-02T12:00Z,2026-03-02T18:00Z,NA",
    daily_total,
  ]
  expect_excluded(readings, "(missing): a reading in the window is marked as missing")
}

test "a missing reading counts even if it's only partly inside the window" with scenarios {
  readings = [
    "Kew,2026-03-02T03:00Z,2026-03-02T09:00Z,",
    "Kew,2026-03-02T09:00Z,2026-03-02T18:00Z,0",
    daily_total,
  ]
  expect_excluded(readings, "(missing): a reading in the window is marked as missing")
}

test "a missing reading that only touches the window doesn't count" with scenarios {
  readings = [
    "Kew,2026-03-02T00:00Z,2026-03-02T06:00Z,NA",
    "Kew,2026-03-02T18:00Z,2026-03-03T00:00Z,NA",
    daily_total,
  ]
  expect_excluded(
    readings,
    "(overhang): the readings span the window, but no run of them fits it exactly",
  )
}

test "a gap comes ahead of a missing reading that another reading covers" with scenarios {
  readings = [
    "Kew,2026-03-02T06:00Z,2026-03-02T09:00Z,NA",
    "Kew,2026-03-02T00:00Z,2026-03-02T12:00Z,3",
    "Kew,2026-03-02T15:00Z,2026-03-02T18:00Z,0",
  ]
  expect_excluded(readings, "(gap): no reading is listed for some or all of the window")
}

test "a missing reading excludes only the windows that no measured readings fit" with scenarios {
  forecasts = [
    "Kew,2026-03-01T00:00Z,24,12,0.1",
    "Kew,2026-03-01T00:00Z,36,12,0.7",
    "Kew,2026-02-28T00:00Z,48,24,0.6",
  ]
  readings = [
    "Kew,2026-03-02T00:00Z,2026-03-02T06:00Z,0",
    "Kew,2026-03-02T06:00Z,2026-03-02T12:00Z,0.1",
    "Kew,2026-03-02T12:00Z,2026-03-02T18:00Z,NA",
    "Kew,2026-03-02T18:00Z,2026-03-03T00:00Z,0",
    daily_total,
  ]
  summary = """
    Lead  Scored  Excluded   Brier  Reliability  Resolution  Uncertainty
     24h       1         0  0.0100       0.0100      0.0000       0.0000
     36h       0         1       -            -           -            -
     48h       1         0  0.1600       0.1600      0.0000       0.0000
    """
  sections = """
    Lead 24h (windows of 12h)
    Probability  Scored  Rained  Frequency
           0.10       1       0     0.0000

    Lead 36h (windows of 12h)
    Nothing could be scored.
    Excluded 1 (missing): a reading in the window is marked as missing

    Lead 48h (windows of 24h)
    Probability  Scored  Rained  Frequency
           0.60       1       1     1.0000
    """
  expect_report(forecasts, readings, summary, sections)
}

test "each station's reason comes from its own readings" with scenarios {
  forecasts = [
    "Kew,2026-03-01T06:00Z,24,12,0.8",
    "Ayr,2026-03-01T06:00Z,24,12,0.3",
    "Lille,2026-03-01T06:00Z,24,12,0.5",
  ]
  readings = [
    // A conflict stands, whatever is missing.
    "Kew,2026-03-02T06:00Z,2026-03-02T18:00Z,0",
    "Kew,2026-03-02T06:00Z,2026-03-02T12:00Z,1",
    "Kew,2026-03-02T12:00Z,2026-03-02T18:00Z,0",
    "Kew,2026-03-02T08:00Z,2026-03-02T09:00Z,NA",
    "Ayr,2026-03-02T00:00Z,2026-03-03T00:00Z,0",
    // A long outage reaches the window, though one that starts later doesn't.
    "Lille,2026-02-28T00:00Z,2026-03-02T07:00Z,NA",
    "Lille,2026-03-01T00:00Z,2026-03-01T01:00Z,NA",
    "Lille,2026-03-02T00:00Z,2026-03-03T00:00Z,2",
  ]
  summary = """
    Lead  Scored  Excluded  Brier  Reliability  Resolution  Uncertainty
     24h       0         3      -            -           -            -
    """
  section = """
    Lead 24h (windows of 12h)
    Nothing could be scored.
    Excluded 1 (missing): a reading in the window is marked as missing
    Excluded 1 (overhang): the readings span the window, but no run of them fits it exactly
    Excluded 1 (conflict): overlapping readings disagree on whether it rained
    """
  expect_report(forecasts, readings, summary, section)
}

test "stations with no readings are named once each, in order, and are gaps" with scenarios {
  forecasts = [
    "kew,2026-03-01T06:00Z,24,12,0",
    "Kew,2026-03-01T06:00Z,24,12,0.8",
    "Ayr,2026-03-01T06:00Z,24,12,0",
    "Ayr,2026-03-02T06:00Z,24,12,0",
  ]
  readings = [
    // Kew has a reading, though it's missing, and Lille has no forecasts. So neither is named.
    "Kew,2026-03-02T06:00Z,2026-03-02T18:00Z,NA",
    "Lille,2026-03-02T06:00Z,2026-03-02T18:00Z,0",
  ]
  summary = """
    Lead  Scored  Excluded  Brier  Reliability  Resolution  Uncertainty
     24h       0         4      -            -           -            -
    """
  sections = """
    Lead 24h (windows of 12h)
    Nothing could be scored.
    Excluded 3 (gap): no reading is listed for some or all of the window
    Excluded 1 (missing): a reading in the window is marked as missing

    Stations with forecasts but no readings:
      Ayr
      kew
    """
  expect_report(forecasts, readings, summary, sections)
}
