import ./testing/samples { row }

fn result(lead: Duration, take rows: List<Row>, take exclusions: List<Exclusion>) -> LeadResult {
  parts = scores.decompose(scores.separate(rows))
  LeadResult { lead, window_lengths: [90m, 24h], scores: parts, rows, bins: none, exclusions }
}

test "the report has a summary, and then each lead time's table and exclusions" {
  rows: List<Row> = [row(0, 2, 0), row(0.5, 3, 2)]
  results = [result(0s, rows, [:conflict, :gap, :missing, :gap]), result(120h, [], [:overhang])]
  expect text(results, 10, ["Ayr"]) == """
    Rain is a total of 10 or more in a forecast's window.

    Lead  Scored  Excluded   Brier  Reliability  Resolution  Uncertainty
      0h       5         4  0.1500       0.0167      0.1067       0.2400
    120h       0         1       -            -           -            -

    Brier = reliability - resolution + uncertainty, apart from rounding.
    Lower is better for Brier and reliability, and higher is better for resolution.

    Lead 0h (windows of 90m, 24h)
    Probability  Scored  Rained  Frequency
           0.00       2       0     0.0000
           0.50       3       2     0.6667
    Excluded 2 (gap): no reading is listed for some or all of the window
    Excluded 1 (missing): a reading in the window is marked as missing
    Excluded 1 (conflict): overlapping readings disagree on whether it rained

    Lead 120h (windows of 90m, 24h)
    Nothing could be scored.
    Excluded 1 (overhang): the readings span the window, but no run of them fits it exactly

    Stations with forecasts but no readings:
      Ayr

    """
}

test "close probabilities can be told apart" {
  rows = [row(0.333, 1, 0), row(0.3333, 1, 1)]
  expect table_by_probability(rows) == """
    Probability  Scored  Rained  Frequency
         0.3330       1       0     0.0000
         0.3333       1       1     1.0000

    """
}

test "a length of time is never rounded" { expect length_text(90s) == "90s" }

test "a station's name can't control the terminal or add lines" {
  shown = text([], 1, ["\u{1b}[2J\nKew"])
  expect not shown.contains("\u{1b}")
  expect not shown.contains("\nKew")
}
