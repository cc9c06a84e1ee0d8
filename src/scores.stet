// The reliability table, the Brier score and its three parts (Murphy, 1973).
part proofs/scores

pub type Probability = Decimal(6) where 0 <= it <= 1

// A forecast that can be scored, and what happened.
pub data Pair { probability: Probability, rained: Bool }

// How many forecasts stated this probability, and after how many of them it rained.
pub data Row { probability: Probability, forecasts: Int, wet: Int }
  where forecasts >= 1, 0 <= wet <= forecasts

// The squared gap between a probability and a zero-or-one outcome, in trillionths.
pub spec fn squared_gap(probability: Probability, rained: Bool) -> Int {
  gap = probability.units - if rained { 1_000_000 } else { 0 }
  gap * gap
}

pub spec fn row_gaps(row: Row) -> Int {
  row.wet * squared_gap(row.probability, true)
    + (row.forecasts - row.wet) * squared_gap(row.probability, false)
}

pub spec fn is_count(row: Row, pairs: [Pair]) -> Bool {
  row.forecasts == pairs.count(pair => pair.probability == row.probability)
    and row.wet == pairs.count(pair => pair.probability == row.probability and pair.rained)
}

// Says that the lowest probability comes first, and that none has two rows.
pub spec fn is_in_order(rows: [Row]) -> Bool {
  every j in 0..rows.size {
    every i in 0..j { rows[i].probability < rows[j].probability }
  }
}

// Has a row for each stated probability, lowest first.
pub fn reliability_table(pairs: [Pair]) -> List<Row> {
  claim is_in_order(result)
  claim every row in result { is_count(row, pairs) }
  claim every pair in pairs { result.any(row => row.probability == pair.probability) }
  claim result.sum(row => row.forecasts) == pairs.size
  claim result.sum(row => row.wet) == pairs.count(pair => pair.rained)
  claim result.sum(row_gaps) == pairs.sum(pair => squared_gap(pair.probability, pair.rained))

  var counts = Map<Probability, Row>()
  for at, pair in pairs {
    invariant every probability, row in counts {
      row.probability == probability and is_count(row, pairs[..at])
    }

    invariant every done in pairs[..at] { counts.has(done.probability) }
    invariant counts.values().sum(row => row.forecasts) == at
    invariant counts.values().sum(row => row.wet) == pairs[..at].count(done => done.rained)
    invariant counts.values().sum(row_gaps)
      == pairs[..at].sum(done => squared_gap(done.probability, done.rained))

    wet = if pair.rained { 1 } else { 0 }
    counts[pair.probability] = match counts.get(pair.probability) {
      some(row) => Row { ..row, forecasts: row.forecasts + 1, wet: row.wet + wet }
      none => Row { probability: pair.probability, forecasts: 1, wet }
    }
  }

  counts.values().sorted_by(row => row.probability)
}

pub type Score = Decimal(4)

pub data Scores {
  brier: Score,
  reliability: Score,
  resolution: Score,
  uncertainty: Score,
  // The two shares of resolution. The second is 0 if no group has two different probabilities.
  between_groups: Score,
  within_groups: Score,
}

// The sums are whole numbers, so they don't depend on the order of the input. Probabilities are in
// millionths, and so their squares are in trillionths.
const certain = 1_000_000
const trillionths_per_score_unit = 100_000_000

// Forecasts that are compared with one frequency of rain: those of a row, or of several rows.
pub data Group {
  forecasts: Int = 0,
  wet: Int = 0,
  probability_sum: Int = 0,
  squared_error: i128 = 0,  // the sum of the squared gaps between probability and outcome
} where 0 <= wet <= forecasts, probability_sum >= 0

// Says that the group has just these rows' forecasts.
pub spec fn is_group_of(group: Group, rows: [Row]) -> Bool {
  group.forecasts == rows.sum(row => row.forecasts)
    and group.wet == rows.sum(row => row.wet)
    and group.probability_sum == rows.sum(row => row.forecasts * row.probability.units)
    and group.squared_error == rows.sum(row_gaps)
}

pub fn Row.group(self) -> Group {
  claim is_group_of(result, [self]) and has_nothing_within(result)

  stated: i128 = @probability.units
  Group {
    forecasts: @forecasts,
    wet: @wet,
    probability_sum: @forecasts * @probability.units,
    squared_error: @wet * (certain - stated) * (certain - stated)
      + (@forecasts - @wet) * stated * stated,
  }
}

pub spec fn has_one_for_each(groups: [Group], rows: [Row]) -> Bool {
  groups.size == rows.size and every at, group in groups { is_group_of(group, [rows[at]]) }
}

// Makes each row a group of its own.
pub fn separate(rows: [Row]) -> List<Group> {
  claim has_one_for_each(result, rows) and result.all(has_nothing_within)
  claim result.sum(group => group.forecasts) == rows.sum(row => row.forecasts)
  claim result.sum(group => group.wet) == rows.sum(row => row.wet)
  claim result.sum(group => group.squared_error) == rows.sum(row_gaps)

  rows.map(row => row.group())
}

pub fn Group.plus(self, other: Group) -> Group {
  Group {
    forecasts: @forecasts + other.forecasts,
    wet: @wet + other.wet,
    probability_sum: @probability_sum + other.probability_sum,
    squared_error: @squared_error + other.squared_error,
  }
}

// Returns `count * (total / count)²`, which is what `count` values would add up to if each were
// replaced by the square of their mean. It's short by less than a trillionth.
fn squares_of_mean(total: i128, count: Int) -> i128 {
  require count >= 1

  total * total / count
}

// The squared gap between the mean probability and how often it rained, once for each forecast.
fn Group.miscalibration(self) -> i128 {
  squares_of_mean(@probability_sum - i128(@wet) * certain, @forecasts)
}

// Rounds the mean of some trillionths to the nearest Score, and a half upward.
fn mean(total: i128, count: Int) -> Score {
  require count >= 1
  claim is_mean(result, total, count)

  step = i128(count) * trillionths_per_score_unit
  Score.units(Int((2 * total + step).floor_div(2 * step)))
}

// Says that a score is within half of its last place of `trillionths / count`.
pub spec fn is_mean(score: Score, trillionths: Int, count: Int) -> Bool {
  -50_000_000 * count < score.units * 100_000_000 * count - trillionths <= 50_000_000 * count
}

// Says that the parts match the score, to within one in the last place.
pub spec fn adds_up(scores: Scores) -> Bool {
  -1
    <= scores.reliability.units
      - scores.resolution.units
      + scores.uncertainty.units
      - scores.brier.units
    <= 1
}

// The textbook's formulas, for a group of n forecasts of mean probability m that saw rain with
// frequency f, where b is the frequency over all the groups. Each term is in trillionths, rounded
// down.

// n (m - f)²
pub spec fn reliability_term(group: Group) -> Int {
  if group.forecasts < 1 { return 0 }
  gap = group.probability_sum - group.wet * 1_000_000  // n (m - f)
  gap * gap / group.forecasts
}

// n (f - b)²
pub spec fn resolution_term(group: Group, all_forecasts: Int, all_wet: Int) -> Int {
  if group.forecasts < 1 or all_forecasts < 1 { return 0 }
  gap = (group.wet * all_forecasts - all_wet * group.forecasts) * 1_000_000  // n N (f - b)
  gap * gap / (group.forecasts * all_forecasts * all_forecasts)
}

// The sum of 2 (p - m)(o - f) - (p - m)² over the forecasts, where p is the probability and o the
// outcome. That comes to n (m - f)² + n f (1 - f), less the sum of (p - o)².
pub spec fn within_term(group: Group) -> Int {
  spread = group.wet * 1_000_000_000_000 - group.squared_error
  if group.forecasts < 1 { return spread }
  spread + (group.probability_sum * (group.probability_sum - 2 * group.wet * 1_000_000)).floor_div(
    group.forecasts
  )
}

// n² (2 (p - m)(o - f) - (p - m)²), added up over a row of the group.
pub spec fn row_within(row: Row, group: Group) -> Int {
  above_mean = group.forecasts * row.probability.units - group.probability_sum  // n (p - m)
  if_wet = (group.forecasts - group.wet) * 1_000_000                            // n (o - f)
  if_dry = -group.wet * 1_000_000
  row.wet * (2 * above_mean * if_wet - above_mean * above_mean)
    + (row.forecasts - row.wet) * (2 * above_mean * if_dry - above_mean * above_mean)
}

// The short form in `within_term` is the sum over the forecasts, rounded down.
pub proof fn within_term_is_a_sum(group: Group, rows: [Row]) {
  require is_group_of(group, rows), group.forecasts >= 1

  spec square = group.forecasts * group.forecasts
  claim 0 <= rows.sum(row => row_within(row, group)) - square * within_term(group) < square

  within_expands(rows, group)
  n = group.forecasts
  cross = group.probability_sum * (group.probability_sum - 2 * group.wet * 1_000_000)
  prove rows.sum(row => row_within(row, group)) - square * within_term(group)
    == n * cross.floor_mod(n)
}

// N b (1 - b), for all N forecasts
pub spec fn uncertainty_term(all_forecasts: Int, all_wet: Int) -> Int {
  if all_forecasts < 1 { return 0 }
  all_wet * (all_forecasts - all_wet) * 1_000_000_000_000 / all_forecasts
}

// Like `is_mean`, but allows a trillionth more for the terms that were rounded down.
pub spec fn is_near_mean(score: Score, trillionths: Int, count: Int) -> Bool {
  -50_000_001 * count <= score.units * 100_000_000 * count - trillionths <= 50_000_001 * count
}

// Says that reliability, uncertainty and the shares of resolution each follow their own formula.
pub spec fn are_parts_of(scores: Scores, groups: [Group]) -> Bool {
  forecasts = groups.sum(group => group.forecasts)
  wet = groups.sum(group => group.wet)
  between = groups.sum(group => resolution_term(group, forecasts, wet))
  is_near_mean(scores.reliability, groups.sum(reliability_term), forecasts)
    and is_near_mean(scores.between_groups, between, forecasts)
    and is_near_mean(scores.within_groups, groups.sum(within_term), forecasts)
    and is_near_mean(scores.uncertainty, uncertainty_term(forecasts, wet), forecasts)
}

// Says that resolution is the sum of its shares, before they're rounded. Both have terms that were
// rounded down, so it allows two trillionths more than `is_near_mean` does.
pub spec fn has_both_shares(scores: Scores, groups: [Group]) -> Bool {
  forecasts = groups.sum(group => group.forecasts)
  wet = groups.sum(group => group.wet)
  shares = groups.sum(group => resolution_term(group, forecasts, wet)) + groups.sum(within_term)
  -50_000_003 * forecasts
    <= scores.resolution.units * 100_000_000 * forecasts - shares
    <= 50_000_003 * forecasts
}

// Says that the squared error is just what it would be if every forecast stated the group's mean.
pub spec fn has_nothing_within(group: Group) -> Bool {
  group.forecasts >= 1
    and group.forecasts * (group.squared_error - group.wet * 1_000_000_000_000)
      == group.probability_sum * (group.probability_sum - 2 * group.wet * 1_000_000)
}

// Says that the Brier score and uncertainty come from the totals alone, however they're grouped.
pub spec fn follows_totals(scores: Scores, forecasts: Int, wet: Int, squared_error: Int) -> Bool {
  forecasts >= 1
    and is_mean(scores.brier, squared_error, forecasts)
    and is_mean(
      scores.uncertainty,
      wet * 1_000_000_000_000 - wet * wet * 1_000_000_000_000 / forecasts,
      forecasts,
    )
}

// Returns none if there's nothing to score.
pub fn decompose(groups: [Group]) -> Scores? {
  claim (result is none) == groups.all(group => group.forecasts == 0)
  claim if result is some(scores) {
    follows_totals(
      scores,
      groups.sum(group => group.forecasts),
      groups.sum(group => group.wet),
      groups.sum(group => group.squared_error),
    )
  }

  claim if result is some(scores) { adds_up(scores) }
  claim if result is some(scores) { are_parts_of(scores, groups) }
  claim if result is some(scores) { has_both_shares(scores, groups) }
  claim if result is some(scores) and groups.all(has_nothing_within) {
    scores.resolution == scores.between_groups
  }

  var all = Group {}, miscalibration: i128 = 0, squared_frequency: i128 = 0
  for at, group in groups {
    invariant all.forecasts == groups[..at].sum(done => done.forecasts)
    invariant all.squared_error == groups[..at].sum(done => done.squared_error)
    invariant miscalibration == groups[..at].sum(reliability_term)

    // Resolution's lemma starts from this sum.
    invariant squared_frequency == groups[..at].sum(frequency_term)

    spec within_so_far =
      miscalibration - squared_frequency + all.wet * certain * certain - all.squared_error

    invariant 0 <= within_so_far - groups[..at].sum(within_term) <= all.forecasts
    invariant if groups.all(has_nothing_within) { within_so_far == 0 }

    proof within_is_a_difference(group)
    all = all.plus(group)
    if group.forecasts == 0 { continue }
    miscalibration += group.miscalibration()
    squared_frequency += squares_of_mean(i128(group.wet) * certain, group.forecasts)
  }

  if all.forecasts == 0 { return none }

  // Resolution between groups is the variance of their rain frequencies, and uncertainty that of
  // the outcomes. Each is a mean square less the square of the same mean, the overall frequency.
  squared_outcomes = i128(all.wet) * certain * certain
  squared_base_rate = squares_of_mean(i128(all.wet) * certain, all.forecasts)
  between = squared_frequency - squared_base_rate

  // Resolution within groups is how much the error would grow if each forecast had stated its
  // group's mean probability.
  within = miscalibration - squared_frequency + squared_outcomes - all.squared_error
  proof resolution_is_a_variance(groups, all.forecasts, all.wet, squared_base_rate)
  proof uncertainty_is_a_variance(all.forecasts, all.wet, squared_base_rate)
  Scores {
    brier: mean(all.squared_error, all.forecasts),
    reliability: mean(miscalibration, all.forecasts),
    resolution: mean(between + within, all.forecasts),
    uncertainty: mean(squared_outcomes - squared_base_rate, all.forecasts),
    between_groups: mean(between, all.forecasts),
    within_groups: mean(within, all.forecasts),
  }
}
