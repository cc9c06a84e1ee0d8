import ./testing/samples { row }

fn score_rows(rows: [Row]) -> Scores? { decompose(separate(rows)) }

// These are for rows that are each a group, so all the resolution is between them.
fn scores(brier: Score, reliability: Score, resolution: Score, uncertainty: Score) -> Scores {
  Scores {
    brier,
    reliability,
    resolution,
    uncertainty,
    between_groups: resolution,
    within_groups: 0,
  }
}

test "the table has a row for each stated probability, in order" {
  pairs = [
    Pair { probability: 0.7, rained: true },
    Pair { probability: 0.1, rained: false },
    Pair { probability: 0.700001, rained: true },
    Pair { probability: 0.7, rained: false },
  ]
  expect reliability_table(pairs) == [row(0.1, 1, 0), row(0.7, 2, 1), row(0.700001, 1, 1)]
}

test "no forecasts have no score" { expect score_rows(reliability_table([])) is none }

test "perfect, perfectly wrong and climatological forecasts" {
  expect score_rows([row(0, 3, 0), row(1, 1, 1)]) == scores(0, 0, 0.1875, 0.1875)
  expect score_rows([row(0, 1, 1), row(1, 3, 0)]) == scores(1, 1, 0.1875, 0.1875)
  expect score_rows([row(0.25, 4, 1)]) == scores(0.1875, 0, 0, 0.1875)
}

test "a season with no rain has no resolution or uncertainty" {
  expect score_rows([row(0.1, 1, 0), row(0.3, 1, 0)]) == scores(0.05, 0.05, 0, 0)
}

test "a half rounds upward" {
  expect score_rows([row(0, 1, 0), row(0.01, 1, 0)]) == scores(0.0001, 0.0001, 0, 0)
}

// The reliability is exactly 0.21875, but two of its terms are thirds, which are rounded down.
test "a part that's exactly halfway may round downward" {
  expect score_rows([row(0.25, 1, 0), row(0.5, 3, 1), row(0.75, 6, 1)])
    == scores(0.3688, 0.2187, 0.01, 0.16)
}

test "a trillion forecasts don't overflow" {
  half = 500_000_000_000
  expect score_rows([row(0, half, half), row(1, half, 0)]) == scores(1, 1, 0.25, 0.25)
}

fn average(pairs: [Pair], value: fn(Pair) -> F64) -> F64 {
  var total = 0.0
  for pair in pairs { total += value(pair) }
  total / F64(pairs.size)
}

fn observed(pair: Pair) -> F64 {
  if pair.rained { 1.0 } else { 0.0 }
}

// How often it rained after forecasts with the same probability as this one.
fn frequency(pairs: [Pair], like: Pair) -> F64 {
  average(pairs.filter(pair => pair.probability == like.probability), observed)
}

fn is_rounded_from(score: Score, value: F64) -> Bool { (F64(score) - value).abs() <= 0.000050001 }

test "the scores match the textbook's formulas" (
  choices: [Probability; 4],
  draws: List<(u8, Bool)>,
) {
  pairs = draws.map(((choice, rained)) => Pair { probability: choices[choice % 4], rained })
  found = score_rows(reliability_table(pairs)) else {
    expect pairs.is_empty()
    return
  }

  base_rate = average(pairs, observed)
  brier = average(pairs, pair => (F64(pair.probability) - observed(pair)).powi(2))
  reliability = average(pairs, pair => (F64(pair.probability) - frequency(pairs, pair)).powi(2))
  resolution = average(pairs, pair => (frequency(pairs, pair) - base_rate).powi(2))
  expect is_rounded_from(found.brier, brier)
  expect is_rounded_from(found.reliability, reliability)
  expect is_rounded_from(found.resolution, resolution)
  expect is_rounded_from(found.uncertainty, base_rate * (1.0 - base_rate))
  expect (found.reliability - found.resolution + found.uncertainty - found.brier).abs() <= 0.0001
}

fn pooled(rows: [Row]) -> Group {
  var group = Group {}
  for each in rows { group = group.plus(each.group()) }
  group
}

test "rows that share a group have resolution within it, and an empty group adds nothing" {
  low = pooled([row(0.1, 1, 0), row(0.2, 1, 0)])
  high = pooled([row(0.5, 1, 0), row(0.7, 1, 1), row(0.9, 1, 1)])
  expect decompose([Group {}, low, high])
    == Scores { ..scores(0.08, 0.0097, 0.1697, 0.24), between_groups: 0.1067, within_groups: 0.063 }
  expect decompose([Group {}, Group {}]) is none
}

test "a trillion forecasts in one group don't overflow, and their resolution may be negative" {
  half = 500_000_000_000
  expect decompose([pooled([row(0, half, half), row(1, half, 0)])])
    == Scores { ..scores(1, 0, -0.75, 0.25), between_groups: 0, within_groups: -0.75 }
}

test "the scores of any groups match the formulas for each forecast" (parted: List<List<Pair>>) {
  pairs = parted.flat_map(members => members)
  found = decompose(parted.map(members => pooled(reliability_table(members)))) else {
    expect pairs.is_empty()
    return
  }

  b = average(pairs, observed)
  var reliability = 0.0, between = 0.0, within = 0.0
  for members in parted {
    m = average(members, pair => F64(pair.probability))
    f = average(members, observed)
    for pair in members {
      (p, o) = (F64(pair.probability), observed(pair))
      reliability += (m - f).powi(2) / F64(pairs.size)
      between += (f - b).powi(2) / F64(pairs.size)
      within += (2.0 * (p - m) * (o - f) - (p - m).powi(2)) / F64(pairs.size)
    }
  }

  expect is_rounded_from(found.reliability, reliability)
  expect is_rounded_from(found.between_groups, between)
  expect is_rounded_from(found.within_groups, within)
  expect is_rounded_from(found.resolution, between + within)
  expect (found.reliability - found.resolution + found.uncertainty - found.brier).abs() <= 0.0001

  ungrouped = score_rows(reliability_table(pairs))
  expect (ungrouped?.brier, ungrouped?.uncertainty) == (found.brier, found.uncertainty)
}
