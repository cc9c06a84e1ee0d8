import ./testing/samples { row }

fn edges(text: Str) -> Edges { Edges.read(text) else panic("these are edges") }

test "a whole number makes even bins, whose edges are rounded to six places" {
  expect edges("1").values == [0, 1]
  expect edges("3").values == [0, 0.333333, 0.666667, 1]
  count = each(1..=100)
  values = edges("{count}").values
  expect values.size == count + 1
  for at, edge in values { expect edge.text() == (F64(at) / F64(count)).to_fixed(6) }
}

test "a list gives the edges themselves" {
  expect edges(each("0,0.05,0.3,1", "0.0,5e-2,.3000000,1.00")).values == [0, 0.05, 0.3, 1]
  expect edges("0,1").values == [0, 1]
  expect edges("0,0.000001,0.999999,1").values == [0, 0.000001, 0.999999, 1]
}

test "anything else is refused" {
  expect Edges.read(each("", "0", "101", "-1", "2.5", "1.0", "ten", "99999999999999999999")) is none
  expect Edges.read(each("0.1,1", "0,0.9", "0,0.5,0.5,1", "0,0.6,0.5,1", "1,0", "0,0,1", "0,1,1"))
    is none
  expect Edges.read(each("0,1.5,1", "-0.1,0,1", "0,50,100", "0,0.1234567,1", "0,nan,1")) is none
  expect Edges.read(each(",", "0,", "0,,1", "0,1,", ",0,1", "0, 1", "0;1")) is none
}

test "a bin includes its lower edge, and the last includes 1" {
  rows = [row(0, 1, 0), row(0.299999, 2, 1), row(0.3, 4, 2), row(0.9, 8, 3), row(1, 16, 16)]
  bins = fill(edges("0,0.3,0.5,0.9,1"), rows)
  expect bins.map(bin => (bin.from, bin.to, bin.group.forecasts, bin.group.wet))
    == [(0, 0.3, 3, 1), (0.3, 0.5, 4, 2), (0.5, 0.9, 0, 0), (0.9, 1, 24, 19)]
  expect bins.map(bin => bin.group.probability_sum) == [599_998, 1_200_000, 0, 23_200_000]
}

// Puts these numbers of forecasts in four even bins, and returns each joined bin's end and count.
fn join_quarters(counts: [Int; 4], min_count: Size) -> List<(Probability, Int)> {
  var rows = List<Row>()
  for at, count in counts {
    if count > 0 { rows.push(row(Probability.units(at * 250_000), count, 0)) }
  }

  Binning { edges: edges("4"), min_count }.apply(rows).map(bin => (bin.to, bin.group.forecasts))
}

test "a thin bin takes in the next until it has enough, and no further" {
  expect join_quarters([1, 1, 1, 3], 3) == [(0.75, 3), (1, 3)]
  expect join_quarters([3, 1, 5, 3], 3) == [(0.25, 3), (0.75, 6), (1, 3)]
  expect join_quarters([0, 1, 0, 1], 1) == [(0.5, 1), (1, 1)]
}

test "a last bin that's still short joins the one before, if there is one" {
  expect join_quarters([3, 3, 1, 1], 3) == [(0.25, 3), (1, 5)]
  expect join_quarters([1, 1, 0, 0], 1) == [(0.25, 1), (1, 1)]
  expect join_quarters([1, 0, 1, 0], 3) == [(1, 2)]
  expect join_quarters([0, 0, 0, 0], 1) == [(1, 0)]
}

test "with no least count, even empty bins stay apart" {
  expect join_quarters([0, 1, 0, 0], 0) == [(0.25, 0), (0.5, 1), (0.75, 0), (1, 0)]
}
