// The lemmas behind the bins.
part of bins

proof fn takes_row(before: Bin, after: Bin, rows: [Row], at: Int) {
  require 0 <= at < rows.size, is_filled_from(before, rows[..at])
  require after.from == before.from, after.to == before.to

  spec row = rows[at]

  require if holds(before.from, before.to, row.probability) {
    after.group.forecasts == before.group.forecasts + row.forecasts
      and after.group.wet == before.group.wet + row.wet
      and after.group.probability_sum
        == before.group.probability_sum + row.forecasts * row.probability.units
      and after.group.squared_error == before.group.squared_error + scores.row_gaps(row)
  } else {
    after == before
  }

  claim is_filled_from(after, rows[..at + 1])
}

// The rows that two neighboring bins hold are those that the joined bin holds.
proof fn held_splits(rows: [Row], from: Probability, edge: Probability, to: Probability) {
  require from <= edge < to

  spec (low, high, both) =
    (rows_held(rows, from, edge), rows_held(rows, edge, to), rows_held(rows, from, to))
  claim both.sum(row => row.forecasts)
    == low.sum(row => row.forecasts) + high.sum(row => row.forecasts)
  claim both.sum(row => row.wet) == low.sum(row => row.wet) + high.sum(row => row.wet)
  claim both.sum(row => row.forecasts * row.probability.units)
    == low.sum(row => row.forecasts * row.probability.units)
      + high.sum(row => row.forecasts * row.probability.units)
  claim both.sum(scores.row_gaps) == low.sum(scores.row_gaps) + high.sum(scores.row_gaps)
}

proof fn stays_unsplittable(bin: Bin, short: Bin, binning: Binning, rows: [Row]) {
  require bin.to == short.from, ends_first(bin, binning, rows)
  require count_held(rows, short.from, short.to) < binning.min_count
  claim is_unsplittable(Bin { ..bin, to: short.to }, binning, rows)

  prove every edge in binning.edges.values {
    if short.from <= edge < short.to { count_held(rows, edge, short.to) < binning.min_count }
  }
}

proof fn one_bin_holds(bins: [Bin], end: Probability, stated: Probability) {
  require reach(bins, end)
  claim bins.count(bin => holds(bin.from, bin.to, stated))
    == if holds(0, end, stated) { 1 } else { 0 }

  if bins.last() is some(last) { one_bin_holds(bins[..bins.size - 1], last.from, stated) }
}

proof fn totals_are_kept(bins: [Bin], end: Probability, rows: [Row]) {
  require reach(bins, end), every bin in bins { is_filled_from(bin, rows) }

  spec held = rows_held(rows, 0, end)
  claim bins.sum(bin => bin.group.forecasts) == held.sum(row => row.forecasts)
  claim bins.sum(bin => bin.group.wet) == held.sum(row => row.wet)
  claim bins.sum(bin => bin.group.squared_error) == held.sum(scores.row_gaps)

  if bins.last() is some(last) {
    totals_are_kept(bins[..bins.size - 1], last.from, rows)
    held_splits(rows, 0, last.from, end)
  }
}

proof fn all_are_counted(bins: [Bin], rows: [Row]) {
  require reach(bins, 1), every bin in bins { is_filled_from(bin, rows) }
  claim count_each_once(bins, rows)

  totals_are_kept(bins, 1, rows)
  prove every stated: Probability { bins.count(bin => holds(bin.from, bin.to, stated)) == 1 } by {
    one_bin_holds(bins, 1, stated)
  }
}
