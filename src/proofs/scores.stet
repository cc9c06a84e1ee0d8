// The lemmas behind the three parts. The code takes each variance as a mean square less a squared
// mean, and these show that it's the textbook's, to within a trillionth for each row.
part of scores

// n f², in trillionths and rounded down.
spec fn frequency_term(row: Row) -> Int {
  (row.wet * 1_000_000) * (row.wet * 1_000_000) / row.forecasts
}

// N² (n b² - 2 n f b), in trillionths. It's what N² n (f - b)² has besides N² n f².
spec fn cross_terms(forecasts: Int, wet: Int, all_forecasts: Int, all_wet: Int) -> Int {
  (forecasts * all_wet * all_wet - 2 * wet * all_wet * all_forecasts) * 1_000_000_000_000
}

proof fn row_expands(row: Row, forecasts: Int, wet: Int) {
  require forecasts >= 1

  spec square = forecasts * forecasts
  spec lost = square * (resolution_term(row, forecasts, wet) - frequency_term(row))
    - cross_terms(row.forecasts, row.wet, forecasts, wet)
  claim -square <= lost <= square

  n = row.forecasts
  term = resolution_term(row, forecasts, wet)
  gap = (row.wet * forecasts - wet * n) * 1_000_000
  rain = (row.wet * 1_000_000) * (row.wet * 1_000_000)

  // Expands (f - b)². The rest bounds what the two divisions drop.
  prove gap * gap == square * rain + n * cross_terms(n, row.wet, forecasts, wet)
  prove n * square * term <= gap * gap < n * square * (term + 1)
  prove n * frequency_term(row) <= rain < n * (frequency_term(row) + 1)
}

proof fn rows_expand(rows: [Row], forecasts: Int, wet: Int) {
  require forecasts >= 1

  spec square = forecasts * forecasts
  spec lost = square * (
    rows.sum(row => resolution_term(row, forecasts, wet)) - rows.sum(frequency_term)
  ) - cross_terms(rows.sum(row => row.forecasts), rows.sum(row => row.wet), forecasts, wet)
  claim -square * rows.size <= lost <= square * rows.size

  if rows.last() is some(last) {
    rows_expand(rows[..rows.size - 1], forecasts, wet)
    row_expands(last, forecasts, wet)
  }
}

// Says that `squared` is N b², in trillionths and rounded down.
spec fn is_squared_base_rate(squared: Int, forecasts: Int, wet: Int) -> Bool {
  forecasts * squared <= wet * wet * 1_000_000_000_000 < forecasts * (squared + 1)
}

proof fn resolution_is_a_variance(rows: [Row], forecasts: Int, wet: Int, squared_base_rate: Int) {
  require forecasts == rows.sum(row => row.forecasts), wet == rows.sum(row => row.wet)
  require forecasts >= 1, is_squared_base_rate(squared_base_rate, forecasts, wet)

  spec lost = rows.sum(row => resolution_term(row, forecasts, wet))
    - (rows.sum(frequency_term) - squared_base_rate)
  claim -rows.size <= lost <= rows.size

  rows_expand(rows, forecasts, wet)
  scaled = forecasts * (lost - squared_base_rate) + wet * wet * 1_000_000_000_000
  prove -forecasts * forecasts * rows.size
    <= forecasts * scaled
    <= forecasts * forecasts * rows.size
}

proof fn uncertainty_is_a_variance(forecasts: Int, wet: Int, squared_base_rate: Int) {
  require forecasts >= 1, 0 <= wet <= forecasts
  require is_squared_base_rate(squared_base_rate, forecasts, wet)
  claim 0 <= wet * 1_000_000_000_000 - squared_base_rate - uncertainty_term(forecasts, wet) <= 1
}
