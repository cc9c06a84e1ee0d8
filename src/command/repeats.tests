// Forecasts that are listed again, and files that are given twice.
import server/scenarios { CommandResult }
import ../main {
  example_readings, reported, reported_with_bins, run_on_files, run_on_rows, stopped,
}
import ../testing/samples { forecast, forecast_file, reading, reading_file }
import ../testing/small_world {
  EvenBins, ModelForecasts, Observations, bin_options, forecast_csv, in_agreement, is_repeat_of,
  reading_csv,
}

fn stopped_by_second_probability(later: Str, first: Str) -> CommandResult {
  stopped(
    1,
    "{later}: the forecast at {first} has the same station, time of issue, lead and window, "
      + "but a different probability",
  )
}

test "a forecast that's listed three times counts once" with scenarios {
  forecasts = [
    forecast("Kew", 6, 18, "0.8", lead: 24),
    forecast("Kew", 30, 42, "0.3", lead: 24),
    forecast("Kew", 6, 18, "0.8", lead: 24),
    forecast("Kew", 6, 18, "0.8", lead: 24),
  ]
  readings = [reading("Kew", 6, 18, "1.0"), reading("Kew", 30, 42, "0")]
  summary = """
    Lead  Scored  Excluded   Brier  Reliability  Resolution  Uncertainty
     24h       2         0  0.0650       0.0650      0.2500       0.2500
    """
  section = """
    Lead 24h (windows of 12h)
    Probability  Scored  Rained  Frequency
           0.30       1       0     0.0000
           0.80       1       1     1.0000
    """
  expect run_on_rows("-t 0.2", forecasts, readings) == reported(summary, section)
}

test "downloads may overlap, whatever their spelling and their other columns" with scenarios {
  february = """
    station,issued,lead,window,probability,downloaded
    Kew,2026-02-28T06:00Z,24,12,0.1,2026-03-02
    Kew,2026-03-01T06:00Z,24,12,0.7,2026-03-02
    """
  march = """
    downloaded,probability,window,lead,issued,station
    2026-04-02,0.70,720m,1d,2026-03-01T07:00+01:00,Kew
    2026-04-02,0.70,720m,1d,2026-03-02T07:00+01:00,Kew
    """
  readings = [
    "Kew,2026-03-01T06:00Z,2026-03-01T18:00Z,0",
    "Kew,2026-03-02T06:00Z,2026-03-02T18:00Z,2.4",
    "Kew,2026-03-03T06:00Z,2026-03-03T18:00Z,0.1",
  ]
  summary = """
    Lead  Scored  Excluded   Brier  Reliability  Resolution  Uncertainty
     24h       3         0  0.1967       0.0300      0.0556       0.2222
    """
  section = """
    Lead 24h (windows of 12h)
    Probability  Scored  Rained  Frequency
           0.10       1       0     0.0000
           0.70       2       1     0.5000
    """
  ran = run_on_files("--threshold 0.2 february.csv readings.csv march.csv", [
    ("february.csv", february),
    ("readings.csv", reading_file(readings)),
    ("march.csv", march),
  ])
  expect ran == reported(summary, section)
}

test "files that are given twice have each exclusion counted once" with scenarios {
  forecasts = [
    forecast("Kew", 6, 18, "0.4", lead: 24),
    forecast("Kew", 30, 42, "0.9", lead: 24),
    forecast("Lille", 6, 18, "0.5", lead: 24),
  ]
  readings = [reading("Kew", 6, 18, "0.1"), reading("Kew", 30, 42, "NA")]
  summary = """
    Lead  Scored  Excluded   Brier  Reliability  Resolution  Uncertainty
     24h       1         2  0.1600       0.1600      0.0000       0.0000
    """
  sections = """
    Lead 24h (windows of 12h)
    Probability  Scored  Rained  Frequency
           0.40       1       0     0.0000
    Excluded 1 (gap): no reading is listed for some or all of the window
    Excluded 1 (missing): a reading in the window is marked as missing

    Stations with forecasts but no readings:
      Lille
    """
  ran = run_on_files("-t 0.2 forecasts.csv readings.csv forecasts.csv readings.csv", [
    ("forecasts.csv", forecast_file(forecasts)),
    ("readings.csv", reading_file(readings)),
  ])
  expect ran == reported(summary, sections)
}

test "forecasts for the same hours aren't taken for repeats" with scenarios {
  forecasts = [
    "Kew,2026-03-02T06:00Z,24,12,0.6",
    "Lille,2026-03-02T06:00Z,24,12,0.6",
    "Kew,2026-03-01T06:00Z,48,12,0.6",
    "Kew,2026-03-02T06:00Z,24,6,0.6",
    "Kew,2026-03-01T06:00Z,24,12,0.6",
    "Kew,2026-03-02T06:00Z,24,12,0.6",  // the only repeat
  ]
  readings = [
    "Kew,2026-03-02T06:00Z,2026-03-02T18:00Z,0",
    "Kew,2026-03-03T06:00Z,2026-03-03T12:00Z,0",
    "Kew,2026-03-03T12:00Z,2026-03-03T18:00Z,3",
    "Lille,2026-03-03T06:00Z,2026-03-03T18:00Z,0.2",
  ]
  summary = """
    Lead  Scored  Excluded   Brier  Reliability  Resolution  Uncertainty
     24h       4         0  0.2600       0.0100      0.0000       0.2500
     48h       1         0  0.1600       0.1600      0.0000       0.0000
    """
  sections = """
    Lead 24h (windows of 6h, 12h)
    Probability  Scored  Rained  Frequency
           0.60       4       2     0.5000

    Lead 48h (windows of 12h)
    Probability  Scored  Rained  Frequency
           0.60       1       1     1.0000
    """
  expect run_on_rows("-t 0.2", forecasts, readings) == reported(summary, sections)
}

test "a repeat doesn't help a bin to reach its least count" with scenarios {
  forecasts = [
    forecast("Kew", 6, 18, "0.2", lead: 24),
    forecast("Kew", 6, 18, "0.2", lead: 24),
    forecast("Kew", 30, 42, "0.6", lead: 24),
    forecast("Kew", 54, 66, "0.7", lead: 24),
  ]
  readings = [reading("Kew", 6, 18, "0"), reading("Kew", 30, 42, "1"), reading("Kew", 54, 66, "5")]
  summary = """
    Lead  Scored  Excluded   Brier  Reliability  Resolution  Uncertainty
     24h       3         0  0.0967       0.0278      0.1533       0.2222
    """
  section = """
    Lead 24h (windows of 12h)
    From    To  Scored    Mean  Rained  Frequency
    0.00  1.00       3  0.5000       2     0.6667
    Resolution is 0.0000 between bins and 0.1533 within them.
    """
  expect run_on_rows("-t 0.2 --bins 2 --min-count 2", forecasts, readings)
    == reported_with_bins(summary, section)
}

test "a bad row below a repeat is pointed out by its true line" with scenarios {
  forecasts = [
    forecast("Kew", 6, 18, "0.8", lead: 24),
    forecast("Kew", 6, 18, "0.8", lead: 24),
    forecast("Kew", 30, 42, "1.5", lead: 24),
  ]
  readings = [reading("Kew", 6, 18, "1.0")]
  expect run_on_rows("-t 0.2", forecasts, readings)
    == stopped(1, `forecasts.csv:4: probability is "1.5": expected a probability from 0 to 1`)
}

test "a second probability is refused with the first row that listed its forecast" with scenarios {
  february = ["Kew,2026-02-28T06:00Z,24,12,0.1", "Kew,2026-03-01T06:00Z,24,12,0.8"]
  ran = run_on_files("--threshold 0.2 february.csv again.csv readings.csv march.csv", [
    ("february.csv", forecast_file(february)),
    ("again.csv", forecast_file(["Kew,2026-03-01T06:00Z,24,12,0.80"])),
    ("readings.csv", reading_file(["Kew,2026-03-02T06:00Z,2026-03-02T18:00Z,1.0"])),
    ("march.csv", forecast_file(["Kew,2026-03-01T07:00+01:00,1d,720m,0.7"])),
  ])
  expect ran == stopped_by_second_probability("march.csv:2", "february.csv:3")
}

test "giving a file twice gives just the report that giving it once does" (
  drawn: ModelForecasts,
  readings: Observations,
  bins: EvenBins?,
  position: u8,
) with scenarios {
  forecasts = in_agreement(drawn)
  half = forecasts.size / 2
  once: List<Text> = ["early.csv", "readings.csv", "late.csv"]
  files: List<(Str, [u8])> = [
    ("early.csv", forecast_csv(forecasts[..half])),
    ("readings.csv", reading_csv(readings)),
    ("late.csv", forecast_csv(forecasts[half..])),
  ]
  ran = run_on_files("-t 2 {bin_options(bins)} {once.join(" ")}", files)
  expect (ran.exit_code, ran.stderr) == (0, "")
  for file in once {
    var twice = copy once
    twice.insert(Int(position) % (once.size + 1), file)
    expect run_on_files("-t 2 {bin_options(bins)} {twice.join(" ")}", files) == ran
  }
}

test "the run stops at the first row that gives a forecast a second probability, and names both" (
  drawn: ModelForecasts,
  position: u8,
) with scenarios {
  // The rows are in two files, and blank lines set the second one's apart from their positions.
  cut = Int(position) % (drawn.size + 1)
  places = List.filled_by(drawn.size, at => if at < cut {
    "z.csv:{at + 2}"
  } else {
    "a.csv:{2 * (at - cut) + 3}"
  })

  ran = run_on_files("-t 2 z.csv readings.csv a.csv", [
    ("z.csv", forecast_csv(drawn[..cut])),
    ("readings.csv", example_readings),
    ("a.csv", forecast_csv(drawn[cut..]).replace("\n", "\n\n")),
  ])
  for at, each in drawn {
    first = drawn.find_where(other => is_repeat_of(each, other)) else panic("it repeats itself")
    if each == drawn[first] { continue }
    expect ran == stopped_by_second_probability(places[at], places[first])
    return
  }

  expect (ran.exit_code, ran.stderr) == (0, "")
}
