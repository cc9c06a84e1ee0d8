// Files that are refused, and odd ones that are read.
import server/scenarios { CommandResult }
import ../main {
  example_forecasts, example_readings, reported, run_on_example, run_on_files, run_on_rows, stopped,
}
import ../testing/samples {
  daily_forecasts, daily_readings, forecast_file, reading, reading_file, reading_header,
}

// Gives the command a file named bad.csv, ahead of the example's.
fn run_on_bad_file(contents: [u8]) -> CommandResult {
  run_on_files("-t 1 bad.csv forecasts.csv readings.csv", [
    ("bad.csv", contents),
    ("forecasts.csv", example_forecasts),
    ("readings.csv", example_readings),
  ])
}

const stray_quote = "a stray quote may have swallowed rows: "
  + "a quoted cell has a line break and enough commas for a whole row"

test "bad input prints no scores, and exits with 1" with scenarios {
  ran = run_on_files("-t 1 forecasts.csv readings.csv bad.csv", [
    ("forecasts.csv", example_forecasts),
    ("readings.csv", example_readings),
    ("bad.csv", reading_file([reading("Kew", 6, 12, "-999")])),
  ])
  expect ran == stopped(
    1,
    `bad.csv:2: amount is "-999": expected an amount of 0 or more, or an empty cell or NA if it's missing`,
  )
  expect run_on_example("-t 1 readings.csv") == stopped(1, "the files have no forecasts")
}

test "any cell that can't be read stops the run, though good rows follow it" with scenarios {
  good = each(example_forecasts, example_readings).lines()
  columns = good[0].split(',').list()
  at = each(0..5)
  if at >= columns.size { return }

  // Any text is a station's name, so there the bad cell is an empty one.
  bad = if columns[at] == "station" { "" } else { "-1" }
  var cells = good[2].split(',').list()
  cells[at] = bad
  ran = run_on_bad_file("{good[0]}\n{good[1]}\n{cells.join(",")}\n{good[3]}\n")
  expect (ran.exit_code, ran.stdout) == (1, "")
  expect ran.stderr.starts_with("brier: bad.csv:3: {columns[at]} is \"{bad}\": expected ")
}

test "a file that isn't sound CSV, or isn't UTF-8, stops the run" with scenarios {
  row = "Kew,2026-03-02T06:00Z,2026-03-02T12:00Z"
  (contents, line) = each(
    ("{reading_header.trim()},Amount\n{row},NA,0\n", 1),  // two columns for the amount
    (reading_file(["{row},0,5"]), 2),  // a decimal comma, which mustn't be read as 0
    (reading_file(["\"{row},0", "{row},0"]), 2),  // a quote that's never closed
  )
  ran = run_on_bad_file(contents)
  expect (ran.exit_code, ran.stdout) == (1, "")
  expect ran.stderr.starts_with("brier: bad.csv:{line}: ")
  expect run_on_bad_file(concat([reading_header, [0xc5], "{row},0\n"]))
    == stopped(2, "bad.csv: it isn't UTF-8 text")
}

test "ditto marks in the last column don't lose forecasts" with scenarios {
  forecasts = """
    station,issued,lead,window,probability,note
    Kew,2026-03-01T06:00Z,24,12,0.2,a
    Kew,2026-03-02T06:00Z,24,12,0.3,"
    Kew,2026-03-03T06:00Z,24,12,0.4,b
    Kew,2026-03-04T06:00Z,24,12,0.5,c
    Kew,2026-03-05T06:00Z,24,12,0.6,"
    Kew,2026-03-06T06:00Z,24,12,0.7,d
    """
  ran = run_on_files("--threshold 0.2 forecasts.csv readings.csv", [
    ("forecasts.csv", forecasts),
    ("readings.csv", example_readings),
  ])
  expect ran == stopped(1, "forecasts.csv:3: {stray_quote}")
}

test "ditto marks in the first column don't lose readings" with scenarios {
  readings = """
    observer,station,start,end,amount
    Met,Kew,2026-03-02T06:00Z,2026-03-02T18:00Z,1
    Met,Kew,2026-03-03T06:00Z,2026-03-03T18:00Z,0
    ",Kew,2026-03-04T06:00Z,2026-03-04T18:00Z,1
    ",Kew,2026-03-05T06:00Z,2026-03-05T18:00Z,0
    """
  ran = run_on_files("--threshold 0.2 forecasts.csv readings.csv", [
    ("forecasts.csv", example_forecasts),
    ("readings.csv", readings),
  ])
  expect ran == stopped(1, "readings.csv:4: {stray_quote}")
}

test "a quoted cell that can't hold a row is read" with scenarios {
  forecasts = """
    station,issued,lead,window,probability,note
    Kew,2026-03-01T06:00Z,24,12,0.2,"dry, cold, calm,
    clear, bright"
    Kew,2026-03-02T06:00Z,24,12,0.8,"rain, hail, sleet, snow, fog, wind, thunder"
    Kew,2026-03-03T06:00Z,24,12,0.8,"an 8"" gauge"
    """
  readings = [
    "Kew,2026-03-02T06:00Z,2026-03-02T18:00Z,0",
    "Kew,2026-03-03T06:00Z,2026-03-03T18:00Z,1.4",
    "Kew,2026-03-04T06:00Z,2026-03-04T18:00Z,0",
  ]
  summary = """
    Lead  Scored  Excluded   Brier  Reliability  Resolution  Uncertainty
     24h       3         0  0.2400       0.0733      0.0556       0.2222
    """
  section = """
    Lead 24h (windows of 12h)
    Probability  Scored  Rained  Frequency
           0.20       1       0     0.0000
           0.80       2       1     0.5000
    """
  ran = run_on_files("--threshold 0.2 forecasts.csv readings.csv", [
    ("forecasts.csv", forecasts),
    ("readings.csv", reading_file(readings)),
  ])
  expect ran == reported(summary, section)
}

test "a spreadsheet's export is scored, whatever its spelling and its line endings" with scenarios {
  forecasts = "\u{feff}Probability, Station ,Issued,Lead,Window\r\n"
    + "0.125,\"Kew, London\",2026-03-02T04:30Z,90m,0.5\r\n\r\n"
    + "9e-1,\"Kew, London\",2026-03-02T10:30+05:30,1.5,30m\r\n"
  readings = "STATION,flag,start,end,amount,flag\r\n"
    + "\"Kew, London\",A,2026-03-02T06:00Z,2026-03-02T06:30Z, 0.009 ,B\r\n"
    + "\"Kew, London\",,2026-03-02T06:30Z,2026-03-02T07:00Z,0.009999999776482582,"
  summary = """
    Lead  Scored  Excluded   Brier  Reliability  Resolution  Uncertainty
     90m       2         0  0.0128       0.0128      0.2500       0.2500
    """
  section = """
    Lead 90m (windows of 30m)
    Probability  Scored  Rained  Frequency
          0.125       1       0     0.0000
          0.900       1       1     1.0000
    """
  ran = run_on_files("--threshold 0.01 forecasts.csv readings.csv", [
    ("forecasts.csv", forecasts),
    ("readings.csv", readings),
  ])
  expect ran == reported(summary, section, threshold: "0.01")
}

test "a time with no offset stops the run" with scenarios {
  forecasts = ["Kew,2026-03-01T06:00Z,24,12,0.4", "Kew,2026-03-02T06:00,24,12,0.4"]
  expect run_on_rows("-t 0.2", forecasts, daily_readings("0 1")) == stopped(
    1,
    `forecasts.csv:3: issued is "2026-03-02T06:00": expected a time with its offset, `
      + "such as 2026-03-01T06:00Z or 2026-03-01T07:00+01:00",
  )
}

test "a second column for the amount stops the run, whatever its case" with scenarios {
  ran = run_on_files("-t 0.2 forecasts.csv readings.csv", [
    ("forecasts.csv", forecast_file(daily_forecasts(24, "0.4"))),
    ("readings.csv", "{reading_header.trim()},Amount\n{reading("Kew", 6, 18, "0")},5\n"),
  ])
  expect ran == stopped(1, "readings.csv:1: two columns are named amount")
}

test "a file that isn't there stops the run, though the others could be scored" with scenarios {
  expect run_on_example("-t 0.2 forecasts.csv readings.csv lost.csv")
    == stopped(2, "lost.csv: no such file or folder")
}
