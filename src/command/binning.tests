// Reports with --bins and --min-count.
import server/scenarios
import ../main { reported_with_bins, run_on_rows }
import ../testing/samples { daily_forecasts, daily_readings }

test "every bin has a row, unless its lead time has nothing scored" with scenarios {
  forecasts = daily_forecasts(24, "0.1 0.2 0.5 0.7 0.9 0.02") + daily_forecasts(48, "- - - - - 0.4")
  readings = daily_readings("0 0 0.1 3.5 0.2 NA")
  summary = """
    Lead  Scored  Excluded   Brier  Reliability  Resolution  Uncertainty
     24h       5         1  0.0800       0.0097      0.1697       0.2400
     48h       0         1       -            -           -            -
    """
  sections = """
    Lead 24h (windows of 12h)
    From    To  Scored    Mean  Rained  Frequency
    0.00  0.05       0       -       0          -
    0.05  0.30       2  0.1500       0     0.0000
    0.30  1.00       3  0.7000       2     0.6667
    Resolution is 0.1067 between bins and 0.0630 within them.
    Excluded 1 (missing): a reading in the window is marked as missing

    Lead 48h (windows of 12h)
    Nothing could be scored.
    Excluded 1 (missing): a reading in the window is marked as missing
    """
  expect run_on_rows("-t 0.2 --bins 0,0.05,0.3,1", forecasts, readings)
    == reported_with_bins(summary, sections)
}

test "a probability is placed after its rounding, and the last bin includes 1" with scenarios {
  forecasts = daily_forecasts(24, "0 0.1 0.299999 0.3 0.29999999999999993 0.7 0.9 0.95 1")
  readings = daily_readings("0 0 0 1 0 2 4 0 6")
  summary = """
    Lead  Scored  Excluded   Brier  Reliability  Resolution  Uncertainty
     24h       9         0  0.1869       0.0568      0.1167       0.2469
    """
  sections = """
    Lead 24h (windows of 12h)
    From    To  Scored    Mean  Rained  Frequency
    0.00  0.10       1  0.0000       0     0.0000
    0.10  0.20       1  0.1000       0     0.0000
    0.20  0.30       1  0.3000       0     0.0000
    0.30  0.40       2  0.3000       1     0.5000
    0.40  0.50       0       -       0          -
    0.50  0.60       0       -       0          -
    0.60  0.70       0       -       0          -
    0.70  0.80       1  0.7000       1     1.0000
    0.80  0.90       0       -       0          -
    0.90  1.00       3  0.9500       2     0.6667
    Resolution is 0.1173 between bins and -0.0006 within them.
    """
  expect run_on_rows("-t 0.2 --bins 10", forecasts, readings)
    == reported_with_bins(summary, sections)
}

test "even bins have the edges that are printed" with scenarios {
  forecasts = daily_forecasts(24, "0 0.333332 0.3333333333 0.666666 0.6666666667 1 0.5")
  readings = daily_readings("0 0 1 0 2 3 0")
  summary = """
    Lead  Scored  Excluded   Brier  Reliability  Resolution  Uncertainty
     24h       7         0  0.1944       0.0278      0.0782       0.2449
    """
  sections = """
    Lead 24h (windows of 12h)
        From        To  Scored    Mean  Rained  Frequency
    0.000000  0.333333       2  0.1667       0     0.0000
    0.333333  0.666667       3  0.5000       1     0.3333
    0.666667  1.000000       2  0.8333       2     1.0000
    Resolution is 0.1497 between bins and -0.0714 within them.
    """
  expect run_on_rows("-t 0.2 --bins 3", forecasts, readings)
    == reported_with_bins(summary, sections)
}

test "resolution may be negative, but never -0.0000" with scenarios {
  forecasts = daily_forecasts(24, "0.1 0.6 0.8")
    + daily_forecasts(48, "0.51 0.5 0.49")
    + daily_forecasts(72, "0.499 0.5 0.501")
    + daily_forecasts(96, "0.49999 0.5 0.50001")
  readings = daily_readings("1 0 0")
  summary = """
    Lead  Scored  Excluded   Brier  Reliability  Resolution  Uncertainty
     24h       3         0  0.6033       0.0278     -0.3533       0.2222
     48h       3         0  0.2434       0.0278      0.0066       0.2222
     72h       3         0  0.2507       0.0278     -0.0007       0.2222
     96h       3         0  0.2500       0.0278      0.0000       0.2222
    """
  sections = """
    Lead 24h (windows of 12h)
    From    To  Scored    Mean  Rained  Frequency
    0.00  1.00       3  0.5000       1     0.3333
    Resolution is 0.0000 between bins and -0.3533 within them.

    Lead 48h (windows of 12h)
    From    To  Scored    Mean  Rained  Frequency
    0.00  1.00       3  0.5000       1     0.3333
    Resolution is 0.0000 between bins and 0.0066 within them.

    Lead 72h (windows of 12h)
    From    To  Scored    Mean  Rained  Frequency
    0.00  1.00       3  0.5000       1     0.3333
    Resolution is 0.0000 between bins and -0.0007 within them.

    Lead 96h (windows of 12h)
    From    To  Scored    Mean  Rained  Frequency
    0.00  1.00       3  0.5000       1     0.3333
    Resolution is 0.0000 between bins and 0.0000 within them.
    """
  expect run_on_rows("-t 0.2 --bins 1", forecasts, readings)
    == reported_with_bins(summary, sections)
}

test "a bin's mean is rounded once, and a half upward" with scenarios {
  forecasts = daily_forecasts(24, "0.00005 0.500049 0.50005")
  readings = daily_readings("0 0 0")
  expect run_on_rows("-t 1 --bins 2", forecasts, readings).stdout.contains("""
    0.00  0.50       1  0.0001       0     0.0000
    0.50  1.00       2  0.5000       0     0.0000
    """)
}

test "thin bins are joined for each lead time, and excluded forecasts don't count" with scenarios {
  forecasts = daily_forecasts(24, "0.02 0.11 0.05 0.2 0.4 0.45 0.55 0.6 0.93 0.9")
    + daily_forecasts(48, "0.1 0.1 0.1 0.1 0.8 0.3 0.8 0.55 0.8 0.3")
    + daily_forecasts(72, "0.2 - 0.5 - 0.9")
  readings = daily_readings("0 0 9999 0 1 0 2 0.2 5")
  summary = """
    Lead  Scored  Excluded   Brier  Reliability  Resolution  Uncertainty
     24h       8         2  0.1228       0.0332      0.1604       0.2500
     48h       8         2  0.0553       0.0178      0.2125       0.2500
     72h       2         1  0.0250       0.0025      0.2275       0.2500
    """
  sections = """
    Lead 24h (windows of 12h)
    From    To  Scored    Mean  Rained  Frequency
    0.00  0.25       3  0.1100       0     0.0000
    0.25  1.00       5  0.5860       4     0.8000
    Resolution is 0.1500 between bins and 0.0104 within them.
    Excluded 1 (gap): no reading is listed for some or all of the window
    Excluded 1 (missing): a reading in the window is marked as missing

    Lead 48h (windows of 12h)
     From     To  Scored    Mean  Rained  Frequency
    0.000  0.125       3  0.1000       0     0.0000
    0.125  1.000       5  0.6500       4     0.8000
    Resolution is 0.1500 between bins and 0.0625 within them.
    Excluded 1 (gap): no reading is listed for some or all of the window
    Excluded 1 (missing): a reading in the window is marked as missing

    Lead 72h (windows of 12h)
    From    To  Scored    Mean  Rained  Frequency
    0.00  1.00       2  0.5500       1     0.5000
    Resolution is 0.0000 between bins and 0.2275 within them.
    Excluded 1 (missing): a reading in the window is marked as missing
    """
  expect run_on_rows("-t 0.2 --bins 8 --min-count 3 --missing 9999", forecasts, readings)
    == reported_with_bins(summary, sections)
}

test "a least count has no upper limit" with scenarios {
  forecasts = daily_forecasts(24, "0.2 0.8")
  readings = daily_readings("0 1")
  count = each("2", "3", "99999999999999999999")
  ran = run_on_rows("-t 1 --bins 10 --min-count {count}", forecasts, readings)
  expect (ran.exit_code, ran.stderr) == (0, "")
  expect ran == run_on_rows("-t 1 --bins 1", forecasts, readings)
}
