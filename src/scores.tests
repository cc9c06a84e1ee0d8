fn row(probability: Probability, forecasts: Int, wet: Int) -> Row {
  Row { probability, forecasts, wet }
}

fn scores(brier: Score, reliability: Score, resolution: Score, uncertainty: Score) -> Scores {
  Scores { brier, reliability, resolution, uncertainty }
}

test "the table has a row for each stated probability, in order" {
  pairs = [
    Pair { probability: 0.7, rained: true },
    Pair { probability: 0.1, rained: false },
    Pair { probability: 0.700001, rained: true },
    Pair { probability: 0.7, rained: false },
  ]
  expect reliability_table(pairs) == [row(0.1, 1, 0), row(0.7, 2, 1), row(0.700001, 1, 1)]
}

test "no forecasts have no score" { expect decompose(reliability_table([])) is none }

test "perfect, perfectly wrong and climatological forecasts" {
  expect decompose([row(0, 3, 0), row(1, 1, 1)]) == scores(0, 0, 0.1875, 0.1875)
  expect decompose([row(0, 1, 1), row(1, 3, 0)]) == scores(1, 1, 0.1875, 0.1875)
  expect decompose([row(0.25, 4, 1)]) == scores(0.1875, 0, 0, 0.1875)
}

test "a season with no rain has no resolution or uncertainty" {
  expect decompose([row(0.1, 1, 0), row(0.3, 1, 0)]) == scores(0.05, 0.05, 0, 0)
}

test "a half rounds upward" {
  expect decompose([row(0, 1, 0), row(0.01, 1, 0)]) == scores(0.0001, 0.0001, 0, 0)
}

// The reliability is exactly 0.21875, but two of its terms are thirds, which are rounded down.
test "a part that's exactly halfway may round downward" {
  expect decompose([row(0.25, 1, 0), row(0.5, 3, 1), row(0.75, 6, 1)])
    == scores(0.3688, 0.2187, 0.01, 0.16)
}

test "a trillion forecasts don't overflow" {
  half = 500_000_000_000
  expect decompose([row(0, half, half), row(1, half, 0)]) == scores(1, 1, 0.25, 0.25)
}

fn average(pairs: [Pair], value: fn(Pair) -> F64) -> F64 {
  var total = 0.0
  for pair in pairs { total += value(pair) }
  total / F64(pairs.size)
}

fn observed(pair: Pair) -> F64 {
  if pair.rained { 1.0 } else { 0.0 }
}

// How often it rained after forecasts with the same probability as this one.
fn frequency(pairs: [Pair], like: Pair) -> F64 {
  average(pairs.filter(pair => pair.probability == like.probability), observed)
}

fn is_rounded_from(score: Score, value: F64) -> Bool { (F64(score) - value).abs() <= 0.000050001 }

test "the scores match the textbook's formulas" (
  choices: [Probability; 4],
  draws: List<(u8, Bool)>,
) {
  pairs = draws.map(((choice, rained)) => Pair { probability: choices[choice % 4], rained })
  found = decompose(reliability_table(pairs)) else {
    expect pairs.is_empty()
    return
  }

  base_rate = average(pairs, observed)
  brier = average(pairs, pair => (F64(pair.probability) - observed(pair)).powi(2))
  reliability = average(pairs, pair => (F64(pair.probability) - frequency(pairs, pair)).powi(2))
  resolution = average(pairs, pair => (frequency(pairs, pair) - base_rate).powi(2))
  expect is_rounded_from(found.brier, brier)
  expect is_rounded_from(found.reliability, reliability)
  expect is_rounded_from(found.resolution, resolution)
  expect is_rounded_from(found.uncertainty, base_rate * (1.0 - base_rate))
  expect (found.reliability - found.resolution + found.uncertainty - found.brier).abs() <= 0.0001
}
