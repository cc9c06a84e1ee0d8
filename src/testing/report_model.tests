// A slow, plain model of the whole report, for the small world. It calls none of the real code.
import ../gauge { Outcome }
import ./gauge_model { ModelReading }
import ./small_world { EvenBins, ModelForecast, Observation, Station }

// Expects the report to have just the model's numbers, for forecasts that have no repeats.
pub fn expect_match(
  report: Str,
  forecasts: [ModelForecast],
  readings: [Observation],
  bins: EvenBins?,
) {
  found = findings(report)
  expected = model_findings(forecasts, readings, bins)
  expect found.size == expected.size
  for at, line in found { expect fits(line, expected[at]) }
}

// A total of 2 is rain.
fn model_outcome(forecast: ModelForecast, readings: [Observation]) -> Outcome {
  own = readings
    .filter(each => each.station == forecast.station)
    .map(each => ModelReading { start: each.start, length: each.length, rain: each.rain })
  gauge_model.outcome(own, forecast.start, forecast.start + forecast.length, 2)
}

// Rounds a fraction to four places, and a half upward.
fn four_places(top: Int, bottom: Int) -> Text {
  units = (20_000 * top + bottom).floor_div(2 * bottom)
  sign = if units < 0 { "-" } else { "" }
  "{sign}{units.abs() / 10_000}.{(units.abs() % 10_000).zero_pad(4)}"
}

// Likewise, but either neighbor will do for an exact half, as in "0.2187|0.2188".
fn nearest_four_places(top: Int, bottom: Int) -> Text {
  if (20_000 * top).floor_mod(2 * bottom) != bottom { return four_places(top, bottom) }
  "{four_places((10_000 * top).floor_div(bottom), 10_000)}|{four_places(top, bottom)}"
}

data Judged { quarters: Int, outcome: Outcome }

data ModelScores { summary: Text, shares: Text }

// The Brier score and its parts, each as a mean over the scored forecasts, which are in these
// groups.
fn model_scores(groups: [List<Judged>]) -> ModelScores {
  scored = groups.flat_map(alike => alike)
  if scored.is_empty() { return ModelScores { summary: "- - - -", shares: "" } }

  // This stands for 1. Any count up to 12 divides a quarter of it, so every mean is a whole number.
  one = 4 * 27_720
  wet = scored.count(each => each.outcome is :wet)
  base_rate = one * wet / scored.size
  var brier = 0, reliability = 0, between = 0, within = 0, uncertainty = 0
  for alike in groups {
    for each in alike {
      frequency = one * alike.count(other => other.outcome is :wet) / alike.size
      mean = one * alike.sum(other => other.quarters) / 4 / alike.size
      stated = one * each.quarters / 4
      observed = if each.outcome is :wet { one } else { 0 }
      brier += (stated - observed).pow(2)
      reliability += (mean - frequency).pow(2)
      between += (frequency - base_rate).pow(2)
      within += 2 * (stated - mean) * (observed - frequency) - (stated - mean).pow(2)
      uncertainty += (observed - base_rate).pow(2)
    }
  }

  whole = scored.size * one * one
  ModelScores {
    summary: "{four_places(brier, whole)} {nearest_four_places(reliability, whole)} "
      + "{nearest_four_places(between + within, whole)} {four_places(uncertainty, whole)}",
    shares: "Resolution is {nearest_four_places(between, whole)} between bins and "
      + "{nearest_four_places(within, whole)} within them.",
  }
}

// The forecasts from edge number `from` up to edge number `to`. None of them states 1.
fn model_members(scored: [Judged], even: EvenBins, from: Int, to: Int) -> List<Judged> {
  scored.filter(each => 4 * from <= each.quarters * even.count < 4 * to)
}

// The numbers of the edges that joining leaves. One stays if there's enough on both sides of it.
fn model_edges(scored: [Judged], even: EvenBins) -> List<Int> {
  var kept: List<Int> = [0]
  for edge in 1..even.count {
    below = model_members(scored, even, kept[kept.size - 1], edge)
    above = model_members(scored, even, edge, even.count)
    if min(below.size, above.size) >= even.min_count { kept.push(edge) }
  }

  kept + [even.count]
}

// A lead time's scores as the summary has them, and the lines of its table.
fn model_table(scored: [Judged]) -> (Text, List<Text>) {
  var groups = List<List<Judged>>(), lines = List<Text>()
  for quarters in 1..=3 {
    alike = scored.filter(each => each.quarters == quarters)
    if alike.is_empty() { continue }
    wet = alike.count(each => each.outcome is :wet)
    lines.push("0.{25 * quarters} {alike.size} {wet} {four_places(wet, alike.size)}")
    groups.push(alike)
  }

  (model_scores(groups).summary, lines)
}

fn model_binned_table(scored: [Judged], even: EvenBins) -> (Text, List<Text>) {
  kept = model_edges(scored, even)
  var edges = kept.map(edge => (F64(edge) / F64(even.count)).to_fixed(6))
  while edges.all(edge => edge.size > "0.00".size and edge.ends_with("0")) {
    for edit edge in edges { edge.truncate(edge.size - 1) }
  }

  var groups = List<List<Judged>>(), lines = List<Text>()
  for at in 1..kept.size {
    alike = model_members(scored, even, kept[at - 1], kept[at])
    wet = alike.count(each => each.outcome is :wet)
    cells = if alike.is_empty() {
      "0 - 0 -"
    } else {
      mean = four_places(alike.sum(each => each.quarters), 4 * alike.size)
      "{alike.size} {mean} {wet} {four_places(wet, alike.size)}"
    }

    lines.push("{edges[at - 1]} {edges[at]} {cells}")
    groups.push(alike)
  }

  found = model_scores(groups)
  (found.summary, lines + [found.shares])
}

fn model_exclusions(judged: [Judged]) -> List<Text> {
  var lines = List<Text>()
  for reason in ["gap", "missing", "overhang", "conflict"] {
    count = judged.count(each => each.outcome is :excluded(found) and found.name == reason)
    if count > 0 { lines.push("Excluded {count} ({reason})") }
  }

  lines
}

// The lines of the report that depend on the data, as `findings` gives them.
fn model_findings(
  forecasts: [ModelForecast],
  readings: [Observation],
  bins: EvenBins?,
) -> List<Text> {
  var summary = List<Text>(), sections = List<Text>()
  for lead in 1..=2 {
    ahead = forecasts.filter(each => each.lead == lead)
    if ahead.is_empty() { continue }
    judged =
      ahead.map(each => Judged { quarters: each.quarters, outcome: model_outcome(each, readings) })
    scored = judged.filter(each => each.outcome is :wet | :dry)
    (parts, lines) = match bins {
      some(even) if not scored.is_empty() => model_binned_table(scored, even)
      else => model_table(scored)
    }

    summary.push("{lead}h {scored.size} {judged.size - scored.size} {parts}")
    lengths = [1, 2].filter(length => ahead.any(each => each.length == length))
    sections.push("Lead {lead}h (windows of {lengths.map(length => "{length}h").join(", ")})")
    sections += lines + model_exclusions(judged)
  }

  for station in Station.all {
    has_forecasts = forecasts.any(each => each.station == station)
    if has_forecasts and not readings.any(each => each.station == station) {
      sections.push(station.name)
    }
  }

  summary + sections
}

// Leaves out a report's padding and fixed wording, which have tests of their own.
fn findings(printed: Str) -> List<Text> {
  fixed = [
    "Rain is", "Lead Scored", "Brier =", "Lower is", "A bin", "Probability", "From", "Nothing",
    "Stations",
  ]
  printed.lines()
    .map(line => line.cut(':').0.words().list().join(" "))
    .filter(line => not line.is_empty() and not fixed.any(start => line.starts_with(start)))
}

fn fits(line: Str, model: Str) -> Bool {
  words = line.words().list()
  choices = model.words().list()
  words.size == choices.size and every at in 0..words.size { choices[at].split('|').has(words[at]) }
}
