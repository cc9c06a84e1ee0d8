// Lays out the results as plain text.
import printf
import unicode
import ./bins { Bin }
import ./gauge { Amount, Exclusion }
import ./scores { Group, Probability, Row, Scores }
import ./verify { LeadResult }

const legend = """
  Brier = reliability - resolution + uncertainty, apart from rounding.
  Lower is better for Brier and reliability, and higher is better for resolution.

  """

const bins_legend = "A bin includes its From but not its To, and the last also includes 1.\n"

// Each section ends with a newline, and a blank line goes between them.
pub fn text(results: [LeadResult], threshold: Amount, stations_without_gauge: [Text]) -> Text {
  // No lead time and no station is left out.
  claim result.contains(summary(results))
  claim every each in results { result.contains(lead_section(each)) }
  claim every name in stations_without_gauge { result.contains(station_line(name)) }

  rain = threshold.text().without_trailing_zeros()
  var sections: List<Text> = [
    "Rain is a total of {rain} or more in a forecast's window.\n",
    summary(results),
    if results.any(each => each.bins is not none) { legend + bins_legend } else { legend },
  ]
  sections += results.map(lead_section)
  if not stations_without_gauge.is_empty() {
    names = stations_without_gauge.map(station_line)
    sections.push("Stations with forecasts but no readings:\n" + names.join(""))
  }

  sections.join("\n")
}

fn station_line(name: Str) -> Text { "  {printf.replace_control_chars(name)}\n" }

fn summary(results: [LeadResult]) -> Text {
  aligned(
    ["Lead", "Scored", "Excluded", "Brier", "Reliability", "Resolution", "Uncertainty"],
    results.map(summary_cells),
  )
}

fn summary_cells(result: LeadResult) -> List<Text> {
  scored = result.rows.sum(row => row.forecasts)
  counts: List<Text> = [length_text(result.lead), "{scored}", "{result.exclusions.size}"]
  parts = result.scores else return counts + ["-", "-", "-", "-"]
  counts + ["{parts.brier}", "{parts.reliability}", "{parts.resolution}", "{parts.uncertainty}"]
}

fn lead_section(result: LeadResult) -> Text {
  lengths = result.window_lengths.map(length_text).join(", ")
  var section = "Lead {length_text(result.lead)} (windows of {lengths})\n"
  section += match (result.scores, result.bins) {
    (none, _) => "Nothing could be scored.\n"
    (some(_), none) => table_by_probability(result.rows)
    (some(parts), some(binned)) => table_by_bin(binned) + shares_of_resolution(parts)
  }

  for reason in Exclusion.all {
    count = result.exclusions.count(excluded => excluded == reason)
    if count > 0 {
      section += "Excluded {count} ({reason.name}): {reason.meaning}\n"
    }
  }

  section
}

// A number from 0 to 1, as a table shows it.
type Fraction = Decimal(4)

// How often it rained, rounded to four places, and a half upward.
fn frequency(wet: Int, forecasts: Int) -> Fraction {
  require forecasts >= 1, wet >= 0
  claim -forecasts < 2 * (result.units * forecasts - 10_000 * wet) <= forecasts

  Fraction.from_ratio(wet, forecasts, :half_up) else panic("a frequency is from 0 to 1")
}

// It's rounded as a frequency is.
fn mean_probability(group: Group) -> Fraction {
  require group.forecasts >= 1
  claim -50 * group.forecasts
    < 100 * result.units * group.forecasts - group.probability_sum
    <= 50 * group.forecasts

  Fraction.from_ratio(group.probability_sum, group.forecasts * 1_000_000, :half_up)
    else panic("a probability is from 0 to 1")
}

// Every probability in a table gets the same number of places, and enough that none is rounded.
fn common_width(probabilities: [Probability]) -> Int {
  var width = "0.00".size
  for probability in probabilities {
    width = max(width, probability.text().without_trailing_zeros().size)
  }

  width
}

fn table_by_probability(rows: [Row]) -> Text {
  width = common_width(rows.map(row => row.probability))
  aligned(["Probability", "Scored", "Rained", "Frequency"], rows.map(row => [
    row.probability.text().first_bytes(width),
    "{row.forecasts}",
    "{row.wet}",
    "{frequency(row.wet, row.forecasts)}",
  ]))
}

fn table_by_bin(binned: [Bin]) -> Text {
  // Each bin starts at 0 or where another ends.
  width = common_width(binned.map(bin => bin.to))
  aligned(["From", "To", "Scored", "Mean", "Rained", "Frequency"], binned.map(bin => {
    group = bin.group
    is_empty = group.forecasts == 0
    [
      bin.from.text().first_bytes(width),
      bin.to.text().first_bytes(width),
      "{group.forecasts}",
      if is_empty { "-" } else { "{mean_probability(group)}" },
      "{group.wet}",
      if is_empty { "-" } else { "{frequency(group.wet, group.forecasts)}" },
    ]
  }))
}

fn shares_of_resolution(parts: Scores) -> Text {
  "Resolution is {parts.between_groups} between bins and {parts.within_groups} within them.\n"
}

fn aligned(take headings: List<Text>, take rows: List<List<Text>>) -> Text {
  alignments = headings.map(_ => unicode.Align.right)
  rows.insert(0, headings)
  unicode.format_table(rows, alignments)
}

// Forecasters count in hours, even past a day.
fn length_text(length: Duration) -> Text {
  if length % 1h == 0s { return "{length / 1h}h" }
  if length % 1m == 0s { "{length / 1m}m" } else { "{length}" }
}
