// The reliability table, the Brier score and its three parts (Murphy, 1973).
part proofs/scores

pub type Probability = Decimal(6) where 0 <= it <= 1

// A forecast that can be scored, and what happened.
pub data Pair { probability: Probability, rained: Bool }

// How many forecasts stated this probability, and after how many of them it rained.
pub data Row { probability: Probability, forecasts: Int, wet: Int }
  where forecasts >= 1, 0 <= wet <= forecasts

// The squared gap between a probability and a zero-or-one outcome, in trillionths.
pub spec fn squared_gap(probability: Probability, rained: Bool) -> Int {
  gap = probability.units - if rained { 1_000_000 } else { 0 }
  gap * gap
}

pub spec fn row_gaps(row: Row) -> Int {
  row.wet * squared_gap(row.probability, true)
    + (row.forecasts - row.wet) * squared_gap(row.probability, false)
}

pub spec fn is_count(row: Row, pairs: [Pair]) -> Bool {
  row.forecasts == pairs.count(pair => pair.probability == row.probability)
    and row.wet == pairs.count(pair => pair.probability == row.probability and pair.rained)
}

// Says that the lowest probability comes first, and that none has two rows.
pub spec fn is_in_order(rows: [Row]) -> Bool {
  every j in 0..rows.size {
    every i in 0..j { rows[i].probability < rows[j].probability }
  }
}

// Has a row for each stated probability, lowest first. Wider bins would break the decomposition.
pub fn reliability_table(pairs: [Pair]) -> List<Row> {
  claim is_in_order(result)
  claim every row in result { is_count(row, pairs) }
  claim every pair in pairs { result.any(row => row.probability == pair.probability) }
  claim result.sum(row => row.forecasts) == pairs.size
  claim result.sum(row_gaps) == pairs.sum(pair => squared_gap(pair.probability, pair.rained))

  var counts = Map<Probability, Row>()
  for at, pair in pairs {
    invariant every probability, row in counts {
      row.probability == probability and is_count(row, pairs[..at])
    }

    invariant every done in pairs[..at] { counts.has(done.probability) }
    invariant counts.values().sum(row => row.forecasts) == at
    invariant counts.values().sum(row_gaps)
      == pairs[..at].sum(done => squared_gap(done.probability, done.rained))

    wet = if pair.rained { 1 } else { 0 }
    counts[pair.probability] = match counts.get(pair.probability) {
      some(row) => Row { ..row, forecasts: row.forecasts + 1, wet: row.wet + wet }
      none => Row { probability: pair.probability, forecasts: 1, wet }
    }
  }

  counts.values().sorted_by(row => row.probability)
}

pub type Score = Decimal(4)

pub data Scores { brier: Score, reliability: Score, resolution: Score, uncertainty: Score }

// The sums are whole numbers, so they don't depend on the order of the input. Probabilities are in
// millionths, and so their squares are in trillionths.
const certain = 1_000_000
const trillionths_per_score_unit = 100_000_000

// The sum of the squared gaps between probability and outcome.
fn Row.squared_error(self) -> i128 {
  stated: i128 = @probability.units
  @wet * (certain - stated) * (certain - stated) + (@forecasts - @wet) * stated * stated
}

// Returns `count * (total / count)²`, which is what `count` values would add up to if each were
// replaced by the square of their mean. It's short by less than a trillionth.
fn squares_of_mean(total: i128, count: Int) -> i128 {
  require count >= 1

  total * total / count
}

// The squared gap between the stated probability and how often it rained, once for each forecast.
fn Row.miscalibration(self) -> i128 {
  squares_of_mean(i128(@forecasts) * @probability.units - i128(@wet) * certain, @forecasts)
}

// Rounds the mean of some trillionths to the nearest Score, and a half upward.
fn mean(total: i128, count: Int) -> Score {
  require count >= 1
  claim is_mean(result, total, count)

  step = i128(count) * trillionths_per_score_unit
  Score.units(Int((2 * total + step).floor_div(2 * step)))
}

// Says that a score is within half of its last place of `trillionths / count`.
pub spec fn is_mean(score: Score, trillionths: Int, count: Int) -> Bool {
  -50_000_000 * count < score.units * 100_000_000 * count - trillionths <= 50_000_000 * count
}

// Says that the parts match the score, to within one in the last place.
pub spec fn adds_up(scores: Scores) -> Bool {
  -1
    <= scores.reliability.units
      - scores.resolution.units
      + scores.uncertainty.units
      - scores.brier.units
    <= 1
}

// The textbook's formulas, for a row of n forecasts of probability p that saw rain with frequency
// f, where b is the frequency over all the rows. Each term is in trillionths, rounded down.

// n (p - f)²
pub spec fn reliability_term(row: Row) -> Int {
  gap = row.forecasts * row.probability.units - row.wet * 1_000_000  // n (p - f)
  gap * gap / row.forecasts
}

// n (f - b)²
pub spec fn resolution_term(row: Row, all_forecasts: Int, all_wet: Int) -> Int {
  if all_forecasts < 1 { return 0 }
  gap = (row.wet * all_forecasts - all_wet * row.forecasts) * 1_000_000  // n N (f - b)
  gap * gap / (row.forecasts * all_forecasts * all_forecasts)
}

// N b (1 - b), for all N forecasts
pub spec fn uncertainty_term(all_forecasts: Int, all_wet: Int) -> Int {
  if all_forecasts < 1 { return 0 }
  all_wet * (all_forecasts - all_wet) * 1_000_000_000_000 / all_forecasts
}

// Like `is_mean`, but allows a trillionth more for the terms that were rounded down.
pub spec fn is_near_mean(score: Score, trillionths: Int, count: Int) -> Bool {
  -50_000_001 * count <= score.units * 100_000_000 * count - trillionths <= 50_000_001 * count
}

// Says that each of the three parts follows its own formula.
pub spec fn are_parts_of(scores: Scores, rows: [Row]) -> Bool {
  forecasts = rows.sum(row => row.forecasts)
  wet = rows.sum(row => row.wet)
  resolution = rows.sum(row => resolution_term(row, forecasts, wet))
  is_near_mean(scores.reliability, rows.sum(reliability_term), forecasts)
    and is_near_mean(scores.resolution, resolution, forecasts)
    and is_near_mean(scores.uncertainty, uncertainty_term(forecasts, wet), forecasts)
}

// Returns none if there's nothing to score.
pub fn decompose(rows: [Row]) -> Scores? {
  claim (result is none) == rows.is_empty()
  claim if result is some(scores) {
    is_mean(scores.brier, rows.sum(row_gaps), rows.sum(row => row.forecasts))
  }

  claim if result is some(scores) { adds_up(scores) }
  claim if result is some(scores) { are_parts_of(scores, rows) }

  var forecasts = 0, wet = 0
  var squared_error: i128 = 0, miscalibration: i128 = 0, squared_frequency: i128 = 0
  for at, row in rows {
    invariant forecasts == rows[..at].sum(done => done.forecasts) and forecasts >= at
    invariant wet == rows[..at].sum(done => done.wet) and 0 <= wet <= forecasts
    invariant miscalibration == rows[..at].sum(reliability_term)

    // Resolution's lemma starts from this sum.
    invariant squared_frequency == rows[..at].sum(frequency_term)

    // This holds exactly, since a row's miscalibration and squared frequency lose the same
    // fraction.
    invariant squared_error == miscalibration - squared_frequency + wet * certain * certain

    forecasts += row.forecasts
    wet += row.wet
    squared_error += row.squared_error()
    miscalibration += row.miscalibration()
    squared_frequency += squares_of_mean(i128(row.wet) * certain, row.forecasts)
  }

  if forecasts == 0 { return none }

  // Resolution is the variance of the rows' rain frequencies, and uncertainty that of the outcomes.
  // Each is a mean square less the square of the same mean, the overall frequency of rain.
  squared_base_rate = squares_of_mean(i128(wet) * certain, forecasts)
  proof resolution_is_a_variance(rows, forecasts, wet, squared_base_rate)
  proof uncertainty_is_a_variance(forecasts, wet, squared_base_rate)
  Scores {
    brier: mean(squared_error, forecasts),
    reliability: mean(miscalibration, forecasts),
    resolution: mean(squared_frequency - squared_base_rate, forecasts),
    uncertainty: mean(i128(wet) * certain * certain - squared_base_rate, forecasts),
  }
}
