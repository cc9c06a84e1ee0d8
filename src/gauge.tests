import ./testing/samples { hours }

fn fell(start: Int, end: Int, amount: Amount?) -> Reading {
  Reading { period: hours(start, end), amount }
}

// The outcome from 06:00 to 12:00, where 0.8 counts as rain.
fn morning(take readings: List<Reading>) -> Outcome { Gauge(readings).outcome(hours(6, 12), 0.8) }

test "a total that reaches the threshold exactly is wet" {
  expect morning([fell(6, 9, 0.1), fell(9, 12, 0.7)]) == :wet
  expect morning([fell(6, 9, 0.1), fell(9, 12, 0.699999)]) == :dry
}

test "rain just before or after the window doesn't count" {
  expect morning([fell(12, 13, 9), fell(6, 12, 0), fell(5, 6, 9)]) == :dry
}

test "a window with a hole in it isn't scored, even if enough rain was seen" {
  expect morning([]) == :excluded(:gap)
  expect morning([fell(6, 8, 0), fell(9, 12, 0)]) == :excluded(:gap)
  expect morning([fell(6, 11, 50)]) == :excluded(:gap)
  expect morning([fell(6, 9, 0), fell(9, 12, none)]) == :excluded(:missing)
}

test "a gap is reported ahead of a missing reading, and that ahead of an overhang" {
  expect morning([fell(5, 9, 0), fell(10, 12, none)]) == :excluded(:gap)
  expect morning([fell(5, 9, 0), fell(9, 12, none)]) == :excluded(:missing)
}

test "a reading that overhangs the window isn't used, even if it's zero" {
  expect morning([fell(5, 12, 0)]) == :excluded(:overhang)
  expect morning([fell(6, 9, 0), fell(9, 13, 0)]) == :excluded(:overhang)
  expect morning([fell(0, 24, 0), fell(1, 2, 0)]) == :excluded(:overhang)
}

test "repeated and overlapping readings aren't added together" {
  expect morning([fell(6, 12, 0.5), fell(6, 12, 0.5)]) == :dry
  expect morning([fell(6, 12, 0.5), fell(6, 9, 0.2), fell(9, 12, 0.3)]) == :dry
}

test "a longer total stands in for a missing reading" {
  expect morning([fell(6, 9, none), fell(9, 12, 0), fell(6, 12, 1)]) == :wet
}

test "readings conflict only if they disagree on whether it rained" {
  expect morning([fell(6, 12, 1), fell(6, 9, 0), fell(9, 12, 0.7)]) == :excluded(:conflict)
  expect morning([fell(6, 12, 1), fell(6, 9, 0), fell(9, 12, 0.9)]) == :wet
}

test "rain inside a dry total is a conflict once it reaches the threshold exactly" {
  expect morning([fell(6, 12, 0), fell(7, 8, 0.1), fell(8, 9, 0.7)]) == :excluded(:conflict)
  expect morning([fell(6, 12, 0), fell(7, 8, 0.1), fell(8, 9, 0.699999)]) == :dry
}

test "the largest amounts don't overflow" {
  most = Amount.units(Int.max_value())
  expect morning([fell(6, 9, most), fell(9, 12, most)]) == :wet
  expect morning([fell(6, 12, 0), fell(6, 7, most), fell(8, 9, most)]) == :excluded(:conflict)
}

// A small world, in which readings often touch and overlap.
type Hour = Int where 0 <= it <= 4
type Length = Int where 1 <= it <= 3
type Rain = Int where 0 <= it <= 2
data Row { start: Hour, length: Length, rain: Rain? }

// Lists the total of every way to fill the hours with measured rows, end to end.
fn model_totals(rows: [Row], start: Int, end: Int) -> List<Int> {
  if start >= end {
    return if start == end { [0] } else { [] }
  }

  var totals = List<Int>()
  for row in rows {
    if row.start == start and row.rain is some(rain) {
      for rest in model_totals(rows, start + row.length, end) { totals.push_unique(rain + rest) }
    }
  }

  totals
}

// Lists the total of every set of measured rows within the hours, of which no two share an hour.
fn model_sums(rows: [Row], start: Int, end: Int) -> List<Int> {
  if start == end { return [0] }

  // Either none of the set starts in the first hour, or just one does.
  var sums = model_sums(rows, start + 1, end)
  for row in rows {
    if row.start == start and start + row.length <= end and row.rain is some(rain) {
      for rest in model_sums(rows, start + row.length, end) { sums.push_unique(rain + rest) }
    }
  }

  sums
}

fn model_misfit(rows: [Row], start: Int, end: Int) -> Exclusion {
  var reason = Exclusion.overhang
  for hour in start..end {
    during = rows.filter(row => row.start <= hour < row.start + row.length)
    if during.is_empty() { return :gap }
    if during.any(row => row.rain is none) { reason = :missing }
  }

  reason
}

fn model_outcome(rows: [Row], start: Int, end: Int, threshold: Int) -> Outcome {
  totals = model_totals(rows, start, end)
  if totals.is_empty() { return :excluded(model_misfit(rows, start, end)) }
  if totals.all(total => total >= threshold) { return :wet }
  if totals.any(total => total >= threshold) { return :excluded(:conflict) }
  if model_sums(rows, start, end).any(sum => sum >= threshold) {
    :excluded(:conflict)
  } else {
    :dry
  }
}

fn gauge_of(rows: [Row]) -> Gauge {
  Gauge(
    rows.map(row => fell(row.start, row.start + row.length, row.rain.map(rain => Amount(rain))))
  )
}

fn expect_as_model(rows: [Row]) {
  gauge = gauge_of(rows)
  for start in 0..6 {
    for end in start + 1..=7 {
      for threshold in 1..=3 {
        expect gauge.outcome(hours(start, end), Amount(threshold))
          == model_outcome(rows, start, end, threshold)
      }
    }
  }
}

test "every window's outcome matches a search of all the runs and sets" (rows: List<Row>) {
  expect_as_model(rows)
}

fn are_apart(a: Row, b: Row) -> Bool {
  a.start + a.length <= b.start or b.start + b.length <= a.start
}

test "rows that only overlap their repeats have running totals, which match it too" (
  drawn: List<Row>,
) {
  var rows = List<Row>()
  for row in drawn + drawn[..drawn.size / 2] {
    if rows.all(kept => kept == row or are_apart(kept, row)) { rows.push(row) }
  }

  expect gauge_of(rows).rain_before is not none
  expect_as_model(rows)
}
