import ./testing/gauge_model { ModelReading }
import ./testing/samples { hours }

fn fell(start: Int, end: Int, amount: Amount?) -> Reading {
  Reading { period: hours(start, end), amount }
}

// The outcome from 06:00 to 12:00, where 0.8 counts as rain.
fn morning(take readings: List<Reading>) -> Outcome { Gauge(readings).outcome(hours(6, 12), 0.8) }

test "a total that reaches the threshold exactly is wet" {
  expect morning([fell(6, 9, 0.1), fell(9, 12, 0.7)]) == :wet
  expect morning([fell(6, 9, 0.1), fell(9, 12, 0.699999)]) == :dry
}

test "rain just before or after the window doesn't count" {
  expect morning([fell(12, 13, 9), fell(6, 12, 0), fell(5, 6, 9)]) == :dry
}

test "a window with a hole in it isn't scored, even if enough rain was seen" {
  expect morning([]) == :excluded(:gap)
  expect morning([fell(6, 8, 0), fell(9, 12, 0)]) == :excluded(:gap)
  expect morning([fell(6, 11, 50)]) == :excluded(:gap)
  expect morning([fell(6, 9, 0), fell(9, 12, none)]) == :excluded(:missing)
}

test "a gap is reported ahead of a missing reading, and that ahead of an overhang" {
  expect morning([fell(5, 9, 0), fell(10, 12, none)]) == :excluded(:gap)
  expect morning([fell(5, 9, 0), fell(9, 12, none)]) == :excluded(:missing)
}

test "a reading that overhangs the window isn't used, even if it's zero" {
  expect morning([fell(5, 12, 0)]) == :excluded(:overhang)
  expect morning([fell(6, 9, 0), fell(9, 13, 0)]) == :excluded(:overhang)
  expect morning([fell(0, 24, 0), fell(1, 2, 0)]) == :excluded(:overhang)
}

test "repeated and overlapping readings aren't added together" {
  expect morning([fell(6, 12, 0.5), fell(6, 12, 0.5)]) == :dry
  expect morning([fell(6, 12, 0.5), fell(6, 9, 0.2), fell(9, 12, 0.3)]) == :dry
}

test "a longer total stands in for a missing reading" {
  expect morning([fell(6, 9, none), fell(9, 12, 0), fell(6, 12, 1)]) == :wet
}

test "readings conflict only if they disagree on whether it rained" {
  expect morning([fell(6, 12, 1), fell(6, 9, 0), fell(9, 12, 0.7)]) == :excluded(:conflict)
  expect morning([fell(6, 12, 1), fell(6, 9, 0), fell(9, 12, 0.9)]) == :wet
}

test "rain inside a dry total is a conflict once it reaches the threshold exactly" {
  expect morning([fell(6, 12, 0), fell(7, 8, 0.1), fell(8, 9, 0.7)]) == :excluded(:conflict)
  expect morning([fell(6, 12, 0), fell(7, 8, 0.1), fell(8, 9, 0.699999)]) == :dry
}

test "the largest amounts don't overflow" {
  most = Amount.units(Int.max_value())
  expect morning([fell(6, 9, most), fell(9, 12, most)]) == :wet
  expect morning([fell(6, 12, 0), fell(6, 7, most), fell(8, 9, most)]) == :excluded(:conflict)
}

fn gauge_of(readings: [ModelReading]) -> Gauge {
  Gauge(readings.map(each => fell(each.start, each.end(), each.rain.map(rain => Amount(rain)))))
}

fn expect_as_model(readings: [ModelReading]) {
  gauge = gauge_of(readings)
  for start in 0..6 {
    for end in start + 1..=7 {
      for threshold in 1..=3 {
        expect gauge.outcome(hours(start, end), Amount(threshold))
          == gauge_model.outcome(readings, start, end, threshold)
      }
    }
  }
}

test "every window's outcome matches a search of all the runs and sets" (
  readings: List<ModelReading>,
) {
  expect_as_model(readings)
}

fn are_apart(a: ModelReading, b: ModelReading) -> Bool { a.end() <= b.start or b.end() <= a.start }

test "readings that only overlap their repeats take the fast way, and match it too" (
  drawn: List<ModelReading>,
) {
  var readings = List<ModelReading>()
  for each in drawn + drawn[..drawn.size / 2] {
    if readings.all(kept => kept == each or are_apart(kept, each)) { readings.push(each) }
  }

  expect not gauge_of(readings).has_overlaps
  expect_as_model(readings)
}
