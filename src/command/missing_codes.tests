// Codes that are named with --missing.
import server/scenarios
import ../main { reported, run_on_files, run_on_rows, stopped }
import ../testing/samples { daily_forecasts, daily_readings, forecast, reading }
import ../testing/small_world {
  AnyNumber, ModelForecast, ModelForecasts, Observation, Observations, forecast_csv, reading_csv,
  without_repeats,
}

fn expect_as_na(
  drawn: [ModelForecast],
  readings: [Observation],
  first: AnyNumber,
  second: AnyNumber,
) {
  // A code may be a measured amount too, and then that reading is missing.
  marked = readings.map(each => {
    is_code = each.rain is some(rain) and [first, second].has(AnyNumber(rain))
    Observation { ..each, rain: if is_code { none } else { each.rain } }
  })

  is_near_a_code = marked.any(
    each => each.rain is some(rain)
      and [first, second].any(
        code => (i128(code.units) - rain * 1_000_000).abs() <= code.units / 1_000_000
      )
  )

  half = readings.size / 2
  files: List<(Str, [u8])> = [
    ("forecasts.csv", forecast_csv(without_repeats(drawn))),
    ("marked.csv", reading_csv(marked)),
    ("early.csv", reading_csv(readings[..half], "{first}")),
    ("late.csv", reading_csv(readings[half..], "{second}00")),
  ]
  codes = "--missing {first} --missing={second} --missing {first}"
  ran = run_on_files("-t 2 early.csv {codes} forecasts.csv late.csv", files)
  if is_near_a_code {
    expect (ran.exit_code, ran.stdout) == (1, "")
    expect ran.stderr.contains("is within one part in a million of the code")
  } else {
    expect (ran.exit_code, ran.stderr) == (0, "")
    expect ran == run_on_files("-t 2 forecasts.csv marked.csv", files)
  }
}

test "every code that's named is missing, and one that isn't may stop the run" with scenarios {
  forecasts = [
    forecast("Kew", 6, 18, "0.8"),
    forecast("Lille", 6, 18, "0.8"),
    forecast("Oban", 6, 18, "0.8"),
    forecast("Wick", 6, 18, "0.2"),
  ]
  readings = [
    reading("Kew", 6, 12, "0"),
    reading("Kew", 12, 18, "9999.0"),
    reading("Lille", 6, 18, "-999"),
    reading("Oban", 6, 18, "99.99"),
    reading("Wick", 6, 18, "0"),
    reading("Wick", 7, 8, "9999"),
  ]
  summary = """
    Lead  Scored  Excluded   Brier  Reliability  Resolution  Uncertainty
      0h       2         2  0.0400       0.0400      0.2500       0.2500
    """
  section = """
    Lead 0h (windows of 12h)
    Probability  Scored  Rained  Frequency
           0.20       1       0     0.0000
           0.80       1       1     1.0000
    Excluded 2 (missing): a reading in the window is marked as missing
    """
  expect run_on_rows("-t 0.2 --missing 9999 --missing -999", forecasts, readings)
    == reported(summary, section)
  expect run_on_rows("-t 0.2 --missing 9999", forecasts, readings) == stopped(
    1,
    `readings.csv:4: amount is "-999": expected an amount of 0 or more, or an empty cell or NA if it's missing`,
  )
}

test "a code applies to no other column, and not to a window's total" with scenarios {
  forecasts = ["12,2026-03-01T06:00Z,12,12,0.8", "Kew,2026-03-01T06:00Z,12,12,0.2"]
  readings = [
    "12,2026-03-01T18:00Z,2026-03-02T00:00Z,6",
    "12,2026-03-02T00:00Z,2026-03-02T06:00Z,6",
    "Kew,2026-03-01T18:00Z,2026-03-02T06:00Z,12",
  ]
  summary = """
    Lead  Scored  Excluded   Brier  Reliability  Resolution  Uncertainty
     12h       1         1  0.0400       0.0400      0.0000       0.0000
    """
  section = """
    Lead 12h (windows of 12h)
    Probability  Scored  Rained  Frequency
           0.80       1       1     1.0000
    Excluded 1 (missing): a reading in the window is marked as missing
    """
  codes = each("--missing 12", "--missing 12 --missing 0.8")
  expect run_on_rows("-t 0.2 {codes}", forecasts, readings) == reported(summary, section)
}

test "a code that's too large to be an amount is missing too" with scenarios {
  forecasts = [forecast("Kew", 6, 18, "0.8")]
  readings = [reading("Kew", 6, 18, "9.96921E+36")]
  ran = run_on_rows("--threshold 0.2 --missing 9.96921e36", forecasts, readings)
  expect (ran.exit_code, ran.stderr) == (0, "")
  expect ran.stdout.contains("Excluded 1 (missing)")
}

test "an amount that's nearly a code stops the run, and is shown rounded" with scenarios {
  (code, amounts, found) = each(
    (
      "999.9",
      "0 999.9000244140625 999.9 999.901024",
      `3: amount is "999.9000244140625": 999.900024 is within one part in a million of the code 999.900000`,
    ),
    (
      "1000",
      "1000.001001 999.998999 1000 999.999",
      `5: amount is "999.999": 999.999000 is within one part in a million of the code 1000.000000`,
    ),
  )
  forecasts = daily_forecasts(24, "0.2 0.2 0.8 0.8")
  readings = daily_readings(amounts)
  expect run_on_rows("--threshold 0.2 --missing {code}", forecasts, readings)
    == stopped(1, "readings.csv:{found}. If it's a code too, name it with --missing")
}

test "an amount that equals a code is missing, however near another it is" with scenarios {
  forecasts = daily_forecasts(24, "0.2 0.2 0.8 0.8")
  readings = daily_readings("0 999.9000244140625 999.9 999.901024")
  summary = """
    Lead  Scored  Excluded   Brier  Reliability  Resolution  Uncertainty
     24h       2         2  0.0400       0.0400      0.2500       0.2500
    """
  section = """
    Lead 24h (windows of 12h)
    Probability  Scored  Rained  Frequency
           0.20       1       0     0.0000
           0.80       1       1     1.0000
    Excluded 2 (missing): a reading in the window is marked as missing
    """
  expect run_on_rows("-t 0.2 --missing 999.9 --missing 999.900024", forecasts, readings)
    == reported(summary, section)
}

test "named codes give just the report that NA would" (
  drawn: ModelForecasts,
  readings: Observations,
  first: AnyNumber,
  second: AnyNumber,
) with scenarios {
  expect_as_na(drawn, readings, first, second)

  // A code that's drawn is seldom near an amount, as this one is.
  expect_as_na(drawn, readings, first, 2.000002)
}

test "huge codes match in any spelling, and leave other amounts measured" with scenarios {
  forecasts = daily_forecasts(24, "0.4 0.4 0.7")
  readings = daily_readings("9.96921E+36 100000000000000000000.0 9999")
  summary = """
    Lead  Scored  Excluded   Brier  Reliability  Resolution  Uncertainty
     24h       1         2  0.0900       0.0900      0.0000       0.0000
    """
  section = """
    Lead 24h (windows of 12h)
    Probability  Scored  Rained  Frequency
           0.70       1       1     1.0000
    Excluded 2 (missing): a reading in the window is marked as missing
    """
  expect run_on_rows("-t 0.2 --missing 9.96921e36 --missing 1e20", forecasts, readings)
    == reported(summary, section)
}

test "an amount can be too near a code that's just too large to be one" with scenarios {
  forecasts = daily_forecasts(24, "0.4 0.4")
  readings = daily_readings("9223372036855 9223372036854")
  expect run_on_rows("-t 0.2 --missing 9223372036855", forecasts, readings) == stopped(
    1,
    `readings.csv:3: amount is "9223372036854": 9223372036854.000000 is within one part in a million `
      + "of the code 9223372036855. If it's a code too, name it with --missing",
  )
}
