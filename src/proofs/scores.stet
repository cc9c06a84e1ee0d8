// The lemmas behind the three parts. The code takes each variance as a mean square less a squared
// mean, and these show that it's the textbook's, to within a trillionth for each forecast.
part of scores

// n f², in trillionths and rounded down.
spec fn frequency_term(group: Group) -> Int {
  if group.forecasts < 1 { return 0 }
  (group.wet * 1_000_000) * (group.wet * 1_000_000) / group.forecasts
}

// N² (n b² - 2 n f b), in trillionths. It's what N² n (f - b)² has besides N² n f².
spec fn cross_terms(forecasts: Int, wet: Int, all_forecasts: Int, all_wet: Int) -> Int {
  (forecasts * all_wet * all_wet - 2 * wet * all_wet * all_forecasts) * 1_000_000_000_000
}

proof fn group_expands(group: Group, forecasts: Int, wet: Int) {
  require forecasts >= 1

  spec square = forecasts * forecasts
  spec lost = square * (resolution_term(group, forecasts, wet) - frequency_term(group))
    - cross_terms(group.forecasts, group.wet, forecasts, wet)
  claim -square * group.forecasts <= lost <= square * group.forecasts

  n = group.forecasts
  if n == 0 { return }
  term = resolution_term(group, forecasts, wet)
  gap = (group.wet * forecasts - wet * n) * 1_000_000
  rain = (group.wet * 1_000_000) * (group.wet * 1_000_000)

  // Expands (f - b)². The rest bounds what the two divisions drop.
  prove gap * gap == square * rain + n * cross_terms(n, group.wet, forecasts, wet)
  prove n * square * term <= gap * gap < n * square * (term + 1)
  prove n * frequency_term(group) <= rain < n * (frequency_term(group) + 1)
}

proof fn groups_expand(groups: [Group], forecasts: Int, wet: Int) {
  require forecasts >= 1

  spec square = forecasts * forecasts
  spec lost = square * (
    groups.sum(group => resolution_term(group, forecasts, wet)) - groups.sum(frequency_term)
  )
    - cross_terms(
      groups.sum(group => group.forecasts),
      groups.sum(group => group.wet),
      forecasts,
      wet,
    )
  spec count = groups.sum(group => group.forecasts)
  claim -square * count <= lost <= square * count

  if groups.last() is some(last) {
    groups_expand(groups[..groups.size - 1], forecasts, wet)
    group_expands(last, forecasts, wet)
  }
}

// Says that `squared` is N b², in trillionths and rounded down.
spec fn is_squared_base_rate(squared: Int, forecasts: Int, wet: Int) -> Bool {
  forecasts * squared <= wet * wet * 1_000_000_000_000 < forecasts * (squared + 1)
}

proof fn resolution_is_a_variance(
  groups: [Group],
  forecasts: Int,
  wet: Int,
  squared_base_rate: Int,
) {
  require forecasts == groups.sum(group => group.forecasts), wet == groups.sum(group => group.wet)
  require forecasts >= 1, is_squared_base_rate(squared_base_rate, forecasts, wet)

  spec lost = groups.sum(group => resolution_term(group, forecasts, wet))
    - (groups.sum(frequency_term) - squared_base_rate)
  claim -forecasts <= lost <= forecasts

  groups_expand(groups, forecasts, wet)
}

proof fn uncertainty_is_a_variance(forecasts: Int, wet: Int, squared_base_rate: Int) {
  require forecasts >= 1, 0 <= wet <= forecasts
  require is_squared_base_rate(squared_base_rate, forecasts, wet)
  claim 0 <= wet * 1_000_000_000_000 - squared_base_rate - uncertainty_term(forecasts, wet) <= 1
}

proof fn within_is_a_difference(group: Group) {
  spec within = reliability_term(group)
    - frequency_term(group)
    + group.wet * 1_000_000_000_000
    - group.squared_error
  claim 0 <= within - within_term(group) <= min(group.forecasts, 1)
  claim if has_nothing_within(group) { within == 0 }

  n = group.forecasts
  if n == 0 { return }
  rain = group.wet * 1_000_000
  gap = group.probability_sum - rain
  prove n * reliability_term(group) <= gap * gap < n * (reliability_term(group) + 1)

  // This term is rounded down in the same way.
  prove n * frequency_term(group) <= rain * rain < n * (frequency_term(group) + 1)
}

// This holds for any group, since the rows' own totals stand in for the group's.
proof fn within_expands(rows: [Row], group: Group) {
  spec n = group.forecasts
  spec rain = group.wet * 1_000_000
  spec wet = rows.sum(row => row.wet) * 1_000_000
  spec probability_sum = rows.sum(row => row.forecasts * row.probability.units)
  claim rows.sum(row => row_within(row, group))
    == n * n * (wet * 1_000_000 - rows.sum(row_gaps))
      + 2 * n * (probability_sum * (group.probability_sum - rain) - group.probability_sum * wet)
      + rows.sum(row => row.forecasts) * group.probability_sum * (2 * rain - group.probability_sum)

  if rows.last() is some(last) { within_expands(rows[..rows.size - 1], group) }
}
