// Gathers the rows of a reliability table into bins of probability.
part proofs/bins

import ./scores { Group, Probability, Row }

const most_even_bins = 100

type Number = Decimal(6)

// Where the bins start and end.
pub type Edges { pub readonly values: List<Probability> }
  claim are_edges(@values)

// Says that the values start at 0, rise strictly and end at 1.
pub spec fn are_edges(values: [Probability]) -> Bool {
  values.size >= 2
    and values[0] == 0
    and values[values.size - 1] == 1
    and every j in 0..values.size {
      every i in 0..j { values[i] < values[j] }
    }
}

fn even_edges(count: Int) -> Edges {
  require 1 <= count <= most_even_bins

  // Each edge is within half a millionth of its fraction.
  claim result.values.size == count + 1
  claim every at, edge in result.values {
    -count <= 2 * (edge.units * count - at * 1_000_000) <= count
  }

  values = List.filled_by(count + 1, at => Probability.units((at * 1_000_000 + count / 2) / count))
  Edges { values }
}

fn listed_edges(take values: List<Probability>) -> Edges? {
  claim (result is not none) == are_edges(values)
  claim if result is some(edges) { edges.values == values }

  if values.first() != 0 or values.last() != 1 { return none }
  if any at in 1..values.size { values[at - 1] >= values[at] } { return none }
  Edges { values }
}

pub Edges is Shown {
  fn text(self) -> Text { @values.map(edge => edge.text()).join(",") }
}

pub Edges is FromText {
  misfit = "has to be a whole number from 1 to 100, or edges that rise from 0 to 1 with at most 6 decimal places, such as 0,0.05,0.3,1"

  fn read(text: Str) -> Edges? {
    if text.parse_digits(10) is some(count) {
      return if 1 <= count <= most_even_bins { even_edges(count) } else { none }
    }

    var values = List<Probability>()
    for word in text.split(',') {
      value = try Number.read(word)
      if not 0 <= value <= 1 { return none }
      values.push(Probability.units(value.units))
    }

    listed_edges(values)
  }
}

pub data Bin { from: Probability, to: Probability, group: Group }

// A bin includes its lower edge but not its upper one, and the last also includes 1.
pub spec fn holds(from: Probability, to: Probability, stated: Probability) -> Bool {
  from <= stated and (stated < to or to == 1)
}

pub spec fn rows_held(rows: [Row], from: Probability, to: Probability) -> [Row] {
  rows.filter(row => holds(from, to, row.probability))
}

// Says that the bin has just the rows whose probability it holds.
pub spec fn is_filled_from(bin: Bin, rows: [Row]) -> Bool {
  scores.is_group_of(bin.group, rows_held(rows, bin.from, bin.to))
}

// Says that the bins run from 0 to `end`, and that each starts where the one before ends.
pub spec fn reach(bins: [Bin], end: Probability) -> Bool {
  last = bins.last() else return end == 0
  bins[0].from == 0
    and last.to == end
    and (every bin in bins { bin.from < bin.to })
    and every at in 1..bins.size { bins[at - 1].to == bins[at].from }
}

// Has a bin between each edge and the next, lowest first, even if it's empty.
fn fill(edges: Edges, rows: [Row]) -> List<Bin> {
  claim result.size == edges.values.size - 1
  claim every at, bin in result {
    bin.from == edges.values[at] and bin.to == edges.values[at + 1]
  }

  claim reach(result, 1)
  claim every bin in result { is_filled_from(bin, rows) }

  var bins = List.filled_by(edges.values.size - 1, at => Bin {
    from: edges.values[at],
    to: edges.values[at + 1],
    group: Group {},
  })

  for done, row in rows {
    invariant bins.size == edges.values.size - 1
    invariant every at, bin in bins {
      bin.from == edges.values[at] and bin.to == edges.values[at + 1]
    }

    invariant every bin in bins { is_filled_from(bin, rows[..done]) }

    at = bins.partition_point(bin => bin.from <= row.probability) - 1
    prove every other, bin in bins { holds(bin.from, bin.to, row.probability) == (other == at) }
    spec before = bins
    bins[at].group = bins[at].group.plus(row.group())
    prove every other, bin in bins { is_filled_from(bin, rows[..done + 1]) } by {
      takes_row(before[other], bin, rows, done)
    }
  }

  bins
}

// Makes the last bin end where `next` does, and take in its forecasts.
fn widen_last(edit bins: List<Bin>, next: Bin) {
  edit last = bins[bins.size - 1]
  last = Bin { from: last.from, to: next.to, group: last.group.plus(next.group) }
}

fn ends_short(bins: [Bin], min_count: Int) -> Bool {
  bins.last() is some(last) and last.group.forecasts < min_count
}

// The fewest scored forecasts that a bin should have.
pub data MinCount { value: Size } where value >= 1

pub MinCount is Shown {
  fn text(self) -> Text { "{@value}" }
}

pub MinCount is FromText {
  misfit = "has to be a whole number of 1 or more"

  fn read(text: Str) -> MinCount? {
    // No lead time has more forecasts than a Size can count, so any larger number joins the same
    // bins.
    value = try text.parse_size_clamped()
    if value >= 1 { MinCount { value } } else { none }
  }
}

// How the user wants probabilities to be grouped. With a `min_count` of 0, no bins are joined.
pub data Binning { edges: Edges, min_count: Size = 0 }

pub spec fn count_held(rows: [Row], from: Probability, to: Probability) -> Int {
  rows_held(rows, from, to).sum(row => row.forecasts)
}

// Says that the bin ends at the first of the user's edges that gives it enough forecasts.
pub spec fn ends_first(bin: Bin, binning: Binning, rows: [Row]) -> Bool {
  every edge in binning.edges.values {
    if bin.from < edge < bin.to { count_held(rows, bin.from, edge) < binning.min_count }
  }
}

// Says that none of the user's edges would split the bin in two that each had enough forecasts.
pub spec fn is_unsplittable(bin: Bin, binning: Binning, rows: [Row]) -> Bool {
  every edge in binning.edges.values {
    if bin.from < edge < bin.to {
      count_held(rows, bin.from, edge) < binning.min_count
        or count_held(rows, edge, bin.to) < binning.min_count
    }
  }
}

// Says that these are the bins that the user asked for, and that they have just these rows.
pub spec fn are_bins_of(bins: [Bin], binning: Binning, rows: [Row]) -> Bool {
  reach(bins, 1) and every bin in bins {
    is_filled_from(bin, rows)
      and binning.edges.values.has(bin.to)
      and (bin.group.forecasts >= binning.min_count or bins.size == 1)
      and (bin.to == 1 or ends_first(bin, binning, rows))
      and is_unsplittable(bin, binning, rows)
  }
}

// Says that each probability has exactly one bin, and that no forecast is lost or counted twice.
pub spec fn count_each_once(bins: [Bin], rows: [Row]) -> Bool {
  (every stated: Probability { bins.count(bin => holds(bin.from, bin.to, stated)) == 1 })
    and bins.sum(bin => bin.group.forecasts) == rows.sum(row => row.forecasts)
    and bins.sum(bin => bin.group.wet) == rows.sum(row => row.wet)
    and bins.sum(bin => bin.group.squared_error) == rows.sum(scores.row_gaps)
}

// The bins for one lead time's rows, lowest first. Going up from 0, a short bin takes in the next.
// If the last is still short, it joins the one before.
pub fn Binning.apply(self, rows: [Row]) -> List<Bin> {
  claim are_bins_of(result, self, rows)
  claim count_each_once(result, rows)

  var joined = List<Bin>()
  for at, bin in fill(@edges, rows) {
    invariant reach(joined, @edges.values[at])
    invariant every each in joined { is_filled_from(each, rows) }
    invariant every each in joined { @edges.values.has(each.to) }
    invariant every each in joined { ends_first(each, self, rows) }
    invariant every before in 0..joined.size - 1 { joined[before].group.forecasts >= @min_count }

    prove every edge in @edges.values { not bin.from < edge < bin.to }
    if ends_short(joined, @min_count) {
      proof held_splits(rows, joined[joined.size - 1].from, bin.from, bin.to)
      widen_last(edit joined, bin)
    } else {
      joined.push(bin)
    }
  }

  if joined.size >= 2 and ends_short(joined, @min_count) {
    short = joined.remove(joined.size - 1)
    proof held_splits(rows, joined[joined.size - 1].from, short.from, short.to)
    proof stays_unsplittable(joined[joined.size - 1], short, self, rows)
    widen_last(edit joined, short)
  }

  proof all_are_counted(joined, rows)
  joined
}
