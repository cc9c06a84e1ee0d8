// The reliability table, the Brier score and its three parts (Murphy, 1973).

pub type Probability = Decimal(6) where 0 <= it <= 1

// A forecast that can be scored, and what happened.
pub data Pair { probability: Probability, rained: Bool }

// How many forecasts stated this probability, and after how many of them it rained.
pub data Row { probability: Probability, forecasts: Int, wet: Int }
  where forecasts >= 1, 0 <= wet <= forecasts

// Has a row for each stated probability, lowest first. Wider bins would break the decomposition.
pub fn reliability_table(pairs: [Pair]) -> List<Row> {
  var rows = List<Row>()
  for probability, group in pairs.group_by(pair => pair.probability) {
    rows.push(Row { probability, forecasts: group.size, wet: group.count(pair => pair.rained) })
  }

  rows.sort_by(row => row.probability)
  rows
}

pub type Score = Decimal(4)

pub data Scores { brier: Score, reliability: Score, resolution: Score, uncertainty: Score }

// The sums are whole numbers, so they don't depend on the order of the input. Probabilities are in
// millionths, and so their squares are in trillionths.
const certain = 1_000_000
const trillionths_per_score_unit = 100_000_000

// The sum of the squared gaps between probability and outcome.
fn Row.squared_error(self) -> i128 {
  stated: i128 = @probability.units
  @wet * (certain - stated) * (certain - stated) + (@forecasts - @wet) * stated * stated
}

// Returns `count * (total / count)²`, which is what `count` values would add up to if each were
// replaced by the square of their mean. It's short by less than a trillionth.
fn squares_of_mean(total: i128, count: Int) -> i128 {
  require count >= 1

  total * total / count
}

// The squared gap between the stated probability and how often it rained, once for each forecast.
fn Row.miscalibration(self) -> i128 {
  squares_of_mean(i128(@forecasts) * @probability.units - i128(@wet) * certain, @forecasts)
}

// Rounds the mean of some trillionths to the nearest Score, and a half upward.
fn mean(total: i128, count: Int) -> Score {
  require count >= 1

  step = i128(count) * trillionths_per_score_unit
  Score.units(Int((2 * total + step).floor_div(2 * step)))
}

// Returns none if there's nothing to score.
pub fn decompose(rows: [Row]) -> Scores? {
  var forecasts = 0, wet = 0
  var squared_error: i128 = 0, miscalibration: i128 = 0, squared_frequency: i128 = 0
  for row in rows {
    forecasts += row.forecasts
    wet += row.wet
    squared_error += row.squared_error()
    miscalibration += row.miscalibration()
    squared_frequency += squares_of_mean(i128(row.wet) * certain, row.forecasts)
  }

  if forecasts == 0 { return none }

  // Resolution is the variance of the rows' rain frequencies, and uncertainty that of the outcomes.
  // Each is a mean square less the square of the same mean, the overall frequency of rain.
  squared_base_rate = squares_of_mean(i128(wet) * certain, forecasts)
  Scores {
    brier: mean(squared_error, forecasts),
    reliability: mean(miscalibration, forecasts),
    resolution: mean(squared_frequency - squared_base_rate, forecasts),
    uncertainty: mean(i128(wet) * certain * certain - squared_base_rate, forecasts),
  }
}
