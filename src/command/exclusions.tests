// Which forecasts are excluded, and for what reason.
import server/scenarios
import ../main { reported, run_on_rows }
import ../testing/samples { forecast, reading }

// Expects these readings to exclude Kew's forecast for 06:00 to 18:00.
fn expect_excluded(readings: [Text], reason: Str) {
  lead = each(0, 24)
  summary = """
    Lead  Scored  Excluded  Brier  Reliability  Resolution  Uncertainty
    {"{lead}h".pad_start(4)}       0         1      -            -           -            -
    """
  section = "Lead {lead}h (windows of 12h)\nNothing could be scored.\nExcluded 1 {reason}"
  expect run_on_rows("-t 0.2", [forecast("Kew", 6, 18, "0.8", lead)], readings)
    == reported(summary, section)
}

test "a daily total doesn't hide a missing reading inside the window" with scenarios {
  readings = [
    reading("Kew", 6, 12, "0.1"),
    reading("Kew", 12, 18, "NA"),
    reading("Kew", 0, 24, "3"),
  ]
  expect_excluded(readings, "(missing): a reading in the window is marked as missing")
}

test "a missing reading counts even if it's only partly inside the window" with scenarios {
  readings = [reading("Kew", 3, 9, ""), reading("Kew", 9, 18, "0"), reading("Kew", 0, 24, "3")]
  expect_excluded(readings, "(missing): a reading in the window is marked as missing")
}

test "a missing reading that only touches the window doesn't count" with scenarios {
  readings = [reading("Kew", 0, 6, "NA"), reading("Kew", 18, 24, "NA"), reading("Kew", 0, 24, "3")]
  expect_excluded(
    readings,
    "(overhang): the readings span the window, but no run of them fits it exactly",
  )
}

test "a gap comes ahead of a missing reading that another reading covers" with scenarios {
  readings = [reading("Kew", 6, 9, "NA"), reading("Kew", 0, 12, "3"), reading("Kew", 15, 18, "0")]
  expect_excluded(readings, "(gap): no reading is listed for some or all of the window")
}

test "a missing reading excludes only the windows that no measured readings fit" with scenarios {
  forecasts = [
    forecast("Kew", 0, 12, "0.1", lead: 24),
    forecast("Kew", 12, 24, "0.7", lead: 36),
    forecast("Kew", 0, 24, "0.6", lead: 48),
  ]
  readings = [
    reading("Kew", 0, 6, "0"),
    reading("Kew", 6, 12, "0.1"),
    reading("Kew", 12, 18, "NA"),
    reading("Kew", 18, 24, "0"),
    reading("Kew", 0, 24, "3"),
  ]
  summary = """
    Lead  Scored  Excluded   Brier  Reliability  Resolution  Uncertainty
     24h       1         0  0.0100       0.0100      0.0000       0.0000
     36h       0         1       -            -           -            -
     48h       1         0  0.1600       0.1600      0.0000       0.0000
    """
  sections = """
    Lead 24h (windows of 12h)
    Probability  Scored  Rained  Frequency
           0.10       1       0     0.0000

    Lead 36h (windows of 12h)
    Nothing could be scored.
    Excluded 1 (missing): a reading in the window is marked as missing

    Lead 48h (windows of 24h)
    Probability  Scored  Rained  Frequency
           0.60       1       1     1.0000
    """
  expect run_on_rows("-t 0.2", forecasts, readings) == reported(summary, sections)
}

test "each station's reason comes from its own readings" with scenarios {
  forecasts = [
    forecast("Kew", 6, 18, "0.8", lead: 24),
    forecast("Ayr", 6, 18, "0.3", lead: 24),
    forecast("Lille", 6, 18, "0.5", lead: 24),
  ]
  readings = [
    // A conflict stands, whatever is missing.
    reading("Kew", 6, 18, "0"),
    reading("Kew", 6, 12, "1"),
    reading("Kew", 12, 18, "0"),
    reading("Kew", 8, 9, "NA"),
    reading("Ayr", 0, 24, "0"),
    // A long outage reaches the window, though one that starts later doesn't.
    reading("Lille", -48, 7, "NA"),
    reading("Lille", -24, -23, "NA"),
    reading("Lille", 0, 24, "2"),
  ]
  summary = """
    Lead  Scored  Excluded  Brier  Reliability  Resolution  Uncertainty
     24h       0         3      -            -           -            -
    """
  section = """
    Lead 24h (windows of 12h)
    Nothing could be scored.
    Excluded 1 (missing): a reading in the window is marked as missing
    Excluded 1 (overhang): the readings span the window, but no run of them fits it exactly
    Excluded 1 (conflict): overlapping readings disagree on whether it rained
    """
  expect run_on_rows("-t 0.2", forecasts, readings) == reported(summary, section)
}

test "stations with no readings are named once each, in order, and are gaps" with scenarios {
  forecasts = [
    forecast("kew", 6, 18, "0", lead: 24),
    forecast("Kew", 6, 18, "0.8", lead: 24),
    forecast("Ayr", 6, 18, "0", lead: 24),
    forecast("Ayr", 30, 42, "0", lead: 24),
  ]
  readings = [
    // Kew has a reading, though it's missing, and Lille has no forecasts. So neither is named.
    reading("Kew", 6, 18, "NA"),
    reading("Lille", 6, 18, "0"),
  ]
  summary = """
    Lead  Scored  Excluded  Brier  Reliability  Resolution  Uncertainty
     24h       0         4      -            -           -            -
    """
  sections = """
    Lead 24h (windows of 12h)
    Nothing could be scored.
    Excluded 3 (gap): no reading is listed for some or all of the window
    Excluded 1 (missing): a reading in the window is marked as missing

    Stations with forecasts but no readings:
      Ayr
      kew
    """
  expect run_on_rows("-t 0.2", forecasts, readings) == reported(summary, sections)
}

test "a dry total conflicts with rain inside it, though the rest is missing" with scenarios {
  readings = [reading("Kew", 6, 18, "0"), reading("Kew", 6, 12, "5"), reading("Kew", 12, 18, "NA")]
  expect_excluded(readings, "(conflict): overlapping readings disagree on whether it rained")
}

test "readings inside a dry total add up if they lie apart, but not if they overlap"
    with scenarios {
  forecasts = [
    forecast("Apart", 6, 18, "0.8"),
    forecast("Below", 6, 18, "0.2"),
    forecast("Overlap", 6, 18, "0.2"),
    forecast("Repeat", 6, 18, "0.2"),
  ]
  readings = [
    reading("Apart", 6, 18, "0.1"),
    reading("Apart", 6, 7, "0.1"),
    reading("Apart", 17, 18, "0.1"),
    reading("Below", 6, 18, "0"),
    reading("Below", 7, 8, "0.19"),
    reading("Overlap", 6, 18, "0.1"),
    reading("Overlap", 7, 9, "0.1"),
    reading("Overlap", 8, 10, "0.1"),
    reading("Repeat", 6, 18, "0.1"),
    reading("Repeat", 7, 8, "0.1"),
    reading("Repeat", 7, 8, "0.1"),
  ]
  summary = """
    Lead  Scored  Excluded   Brier  Reliability  Resolution  Uncertainty
      0h       3         1  0.0400       0.0400      0.0000       0.0000
    """
  section = """
    Lead 0h (windows of 12h)
    Probability  Scored  Rained  Frequency
           0.20       3       0     0.0000
    Excluded 1 (conflict): overlapping readings disagree on whether it rained
    """
  expect run_on_rows("-t 0.2", forecasts, readings) == reported(summary, section)
}

test "two small readings contradict a dry total, though a larger one hides them" with scenarios {
  readings = [
    reading("Kew", 6, 18, "0"),
    reading("Kew", 6, 12, "0.15"),
    reading("Kew", 7, 8, "0.1"),
    reading("Kew", 9, 10, "0.1"),
  ]
  expect_excluded(readings, "(conflict): overlapping readings disagree on whether it rained")
}

test "only a dry window is contradicted, and only by rain that's wholly inside it" with scenarios {
  forecasts = [
    forecast("Across", 6, 18, "0.2"),
    forecast("Both", 6, 18, "0.2"),
    forecast("Wet", 6, 18, "0.8"),
    forecast("Gap", 6, 18, "0.8"),
    forecast("Outage", 6, 18, "0.8"),
  ]
  readings = [
    reading("Across", 6, 18, "0"),
    reading("Across", 17, 19, "5"),
    reading("Both", 6, 18, "0"),
    reading("Both", 6, 18, "NA"),
    reading("Wet", 6, 18, "3"),
    reading("Wet", 6, 12, "0"),
    reading("Wet", 0, 24, "0"),
    reading("Gap", 6, 12, "5"),
    reading("Outage", 6, 12, "5"),
    reading("Outage", 12, 18, "NA"),
  ]
  summary = """
    Lead  Scored  Excluded   Brier  Reliability  Resolution  Uncertainty
      0h       3         2  0.0400       0.0400      0.2222       0.2222
    """
  section = """
    Lead 0h (windows of 12h)
    Probability  Scored  Rained  Frequency
           0.20       2       0     0.0000
           0.80       1       1     1.0000
    Excluded 1 (gap): no reading is listed for some or all of the window
    Excluded 1 (missing): a reading in the window is marked as missing
    """
  expect run_on_rows("-t 0.2", forecasts, readings) == reported(summary, section)
}

test "an overlap on another day changes none of a gauge's outcomes" with scenarios {
  var forecasts = List<Text>(), readings = List<Text>()
  for (station, lead) in [("Kew", 24), ("Ayr", 48)] {
    for at, probability in ["0.8", "0.3", "0.5", "0.5", "0.5"] {
      forecasts.push(forecast(station, 4 * at, 4 * at + 4, probability, lead))
    }

    readings += [
      reading(station, 0, 2, "0.1"),
      reading(station, 2, 4, "0.1"),
      reading(station, 4, 6, "0.199999"),
      reading(station, 6, 8, "0"),
      reading(station, 8, 9, "5"),
      reading(station, 10, 12, "0"),
      reading(station, 12, 13, "0"),
      reading(station, 13, 15, "NA"),
      reading(station, 15, 16, "0"),
      reading(station, 16, 18, "0"),
      reading(station, 18, 21, "0"),
    ]
  }

  readings += [reading("Ayr", 72, 96, "3"), reading("Ayr", 78, 84, "1")]
  summary = """
    Lead  Scored  Excluded   Brier  Reliability  Resolution  Uncertainty
     24h       2         3  0.0650       0.0650      0.2500       0.2500
     48h       2         3  0.0650       0.0650      0.2500       0.2500
    """
  sections = """
    Lead 24h (windows of 4h)
    Probability  Scored  Rained  Frequency
           0.30       1       0     0.0000
           0.80       1       1     1.0000
    Excluded 1 (gap): no reading is listed for some or all of the window
    Excluded 1 (missing): a reading in the window is marked as missing
    Excluded 1 (overhang): the readings span the window, but no run of them fits it exactly

    Lead 48h (windows of 4h)
    Probability  Scored  Rained  Frequency
           0.30       1       0     0.0000
           0.80       1       1     1.0000
    Excluded 1 (gap): no reading is listed for some or all of the window
    Excluded 1 (missing): a reading in the window is marked as missing
    Excluded 1 (overhang): the readings span the window, but no run of them fits it exactly
    """
  expect run_on_rows("-t 0.2", forecasts, readings) == reported(summary, sections)
}

test "a day is 24 hours, so one across a clock change is written 23h or 25h" with scenarios {
  forecasts = [
    "Kew,2026-03-27T09:00Z,1d,23h,0.7",
    "Kew,2026-03-26T09:00Z,2d,1d,0.6",
    "Kew,2026-10-23T09:00+01:00,1d,25h,0.2",
  ]
  readings = [
    "Kew,2026-03-28T09:00Z,2026-03-29T09:00+01:00,2.5",
    "Kew,2026-03-29T09:00+01:00,2026-03-30T09:00+01:00,0",
    "Kew,2026-10-24T09:00+01:00,2026-10-25T09:00Z,0",
  ]
  summary = """
    Lead  Scored  Excluded   Brier  Reliability  Resolution  Uncertainty
     24h       2         0  0.0650       0.0650      0.2500       0.2500
     48h       0         1       -            -           -            -
    """
  sections = """
    Lead 24h (windows of 23h, 25h)
    Probability  Scored  Rained  Frequency
           0.20       1       0     0.0000
           0.70       1       1     1.0000

    Lead 48h (windows of 24h)
    Nothing could be scored.
    Excluded 1 (overhang): the readings span the window, but no run of them fits it exactly
    """
  expect run_on_rows("-t 1", forecasts, readings) == reported(summary, sections, threshold: "1")
}
