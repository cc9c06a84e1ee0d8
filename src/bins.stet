// Gathers the rows of a reliability table into bins of probability.
import ./scores { Group, Probability, Row }

const most_even_bins = 100

type Number = Decimal(6)

// Where the bins start and end.
pub type Edges { pub readonly values: List<Probability> }
  claim are_edges(@values)

// Says that the values start at 0, rise strictly and end at 1.
pub spec fn are_edges(values: [Probability]) -> Bool {
  values.size >= 2
    and values[0] == 0
    and values[values.size - 1] == 1
    and every j in 0..values.size {
      every i in 0..j { values[i] < values[j] }
    }
}

fn even_edges(count: Int) -> Edges {
  require 1 <= count <= most_even_bins

  // Each edge is within half a millionth of its fraction.
  claim result.values.size == count + 1
  claim every at, edge in result.values {
    -count <= 2 * (edge.units * count - at * 1_000_000) <= count
  }

  values = List.filled_by(count + 1, at => Probability.units((at * 1_000_000 + count / 2) / count))
  Edges { values }
}

fn listed_edges(take values: List<Probability>) -> Edges? {
  claim (result is not none) == are_edges(values)
  claim if result is some(edges) { edges.values == values }

  if values.first() != 0 or values.last() != 1 { return none }
  if any at in 1..values.size { values[at - 1] >= values[at] } { return none }
  Edges { values }
}

pub Edges is Shown {
  fn text(self) -> Text { @values.map(edge => edge.text()).join(",") }
}

pub Edges is FromText {
  misfit = "has to be a whole number from 1 to 100, or edges that rise from 0 to 1 with at most 6 decimal places, such as 0,0.05,0.3,1"

  fn read(text: Str) -> Edges? {
    if text.parse_digits(10) is some(count) {
      return if 1 <= count <= most_even_bins { even_edges(count) } else { none }
    }

    var values = List<Probability>()
    for word in text.split(',') {
      value = try Number.read(word)
      if not 0 <= value <= 1 { return none }
      values.push(Probability.units(value.units))
    }

    listed_edges(values)
  }
}

pub data Bin { from: Probability, to: Probability, group: Group }

// A bin includes its lower edge but not its upper one, and the last also includes 1.
pub spec fn holds(from: Probability, to: Probability, stated: Probability) -> Bool {
  from <= stated and (stated < to or to == 1)
}

// Says that each bin has just the rows whose probability it holds.
pub spec fn are_filled_from(bins: [Bin], rows: [Row]) -> Bool {
  every bin in bins {
    scores.is_group_of(bin.group, rows.filter(row => holds(bin.from, bin.to, row.probability)))
  }
}

// Has a bin between each edge and the next, lowest first, even if it's empty.
fn fill(edges: Edges, rows: [Row]) -> List<Bin> {
  claim result.size == edges.values.size - 1
  claim every at, bin in result {
    bin.from == edges.values[at] and bin.to == edges.values[at + 1]
  }

  claim are_filled_from(result, rows)

  var bins = List.filled_by(edges.values.size - 1, at => Bin {
    from: edges.values[at],
    to: edges.values[at + 1],
    group: Group {},
  })

  for row in rows {
    at = bins.partition_point(bin => bin.from <= row.probability) - 1
    bins[at].group = bins[at].group.plus(row.group())
  }

  bins
}

// Makes the last bin end where `next` does, and take in its forecasts.
fn widen_last(edit bins: List<Bin>, next: Bin) {
  edit last = bins[bins.size - 1]
  last = Bin { from: last.from, to: next.to, group: last.group.plus(next.group) }
}

fn ends_short(bins: [Bin], min_count: Int) -> Bool {
  bins.last() is some(last) and last.group.forecasts < min_count
}

// Going up from 0, a short bin takes in the next. If the last is still short, it joins the one
// before.
fn join_thin(bins: [Bin], min_count: Int) -> List<Bin> {
  var joined = List<Bin>()
  for bin in bins {
    if ends_short(joined, min_count) { widen_last(edit joined, bin) } else { joined.push(bin) }
  }

  if joined.size >= 2 and ends_short(joined, min_count) {
    short = joined.remove(joined.size - 1)
    widen_last(edit joined, short)
  }

  joined
}

// The fewest scored forecasts that a bin should have.
pub data MinCount { value: Size } where value >= 1

pub MinCount is Shown {
  fn text(self) -> Text { "{@value}" }
}

pub MinCount is FromText {
  misfit = "has to be a whole number of 1 or more"

  fn read(text: Str) -> MinCount? {
    // No lead time has more forecasts than a Size can count, so any larger number joins the same
    // bins.
    value = try text.parse_size_clamped()
    if value >= 1 { MinCount { value } } else { none }
  }
}

// How the user wants probabilities to be grouped. With a `min_count` of 0, no bins are joined.
pub data Binning { edges: Edges, min_count: Size = 0 }

// The bins for one lead time's rows, lowest first.
pub fn Binning.apply(self, rows: [Row]) -> List<Bin> { join_thin(fill(@edges, rows), @min_count) }
