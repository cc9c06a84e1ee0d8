// Lays out the results as plain text.
import printf
import unicode
import ./gauge { Amount, Exclusion }
import ./scores { Row }
import ./verify { LeadResult }

const legend = """
  Brier = reliability - resolution + uncertainty, apart from rounding.
  Lower is better for Brier and reliability, and higher is better for resolution.

  """

// Each section ends with a newline, and a blank line goes between them.
pub fn text(results: [LeadResult], threshold: Amount, stations_without_gauge: [Text]) -> Text {
  // No lead time and no station is left out.
  claim result.contains(summary(results))
  claim every each in results { result.contains(lead_section(each)) }
  claim every name in stations_without_gauge { result.contains(station_line(name)) }

  rain = threshold.text().without_trailing_zeros()
  var sections: List<Text> = [
    "Rain is a total of {rain} or more in a forecast's window.\n",
    summary(results),
    legend,
  ]
  sections += results.map(lead_section)
  if not stations_without_gauge.is_empty() {
    names = stations_without_gauge.map(station_line)
    sections.push("Stations with forecasts but no readings:\n" + names.join(""))
  }

  sections.join("\n")
}

fn station_line(name: Str) -> Text { "  {printf.replace_control_chars(name)}\n" }

fn summary(results: [LeadResult]) -> Text {
  aligned(
    ["Lead", "Scored", "Excluded", "Brier", "Reliability", "Resolution", "Uncertainty"],
    results.map(summary_cells),
  )
}

fn summary_cells(result: LeadResult) -> List<Text> {
  scored = result.rows.sum(row => row.forecasts)
  counts: List<Text> = [length_text(result.lead), "{scored}", "{result.exclusions.size}"]
  parts = result.scores else return counts + ["-", "-", "-", "-"]
  counts + ["{parts.brier}", "{parts.reliability}", "{parts.resolution}", "{parts.uncertainty}"]
}

fn lead_section(result: LeadResult) -> Text {
  lengths = result.window_lengths.map(length_text).join(", ")
  var section = "Lead {length_text(result.lead)} (windows of {lengths})\n"
  section += if result.rows.is_empty() {
    "Nothing could be scored.\n"
  } else {
    reliability(result.rows)
  }

  for reason in Exclusion.all {
    count = result.exclusions.count(excluded => excluded == reason)
    if count > 0 {
      section += "Excluded {count} ({reason.name}): {reason.meaning}\n"
    }
  }

  section
}

type Frequency = Decimal(4)

// How often it rained, rounded to four places, and a half upward.
fn frequency(row: Row) -> Frequency {
  claim -row.forecasts < 2 * (result.units * row.forecasts - 10_000 * row.wet) <= row.forecasts

  Frequency.from_ratio(row.wet, row.forecasts, :half_up) else panic("a frequency is from 0 to 1")
}

fn reliability(rows: [Row]) -> Text {
  // Every probability gets the same number of places, and enough that none is rounded.
  var width = "0.00".size
  for row in rows {
    width = max(width, row.probability.text().without_trailing_zeros().size)
  }

  aligned(["Probability", "Scored", "Rained", "Frequency"], rows.map(row => [
    row.probability.text().first_bytes(width),
    "{row.forecasts}",
    "{row.wet}",
    "{frequency(row)}",
  ]))
}

fn aligned(take headings: List<Text>, take rows: List<List<Text>>) -> Text {
  alignments = headings.map(_ => unicode.Align.right)
  rows.insert(0, headings)
  unicode.format_table(rows, alignments)
}

// Forecasters count in hours, even past a day.
fn length_text(length: Duration) -> Text {
  if length % 1h == 0s { return "{length / 1h}h" }
  if length % 1m == 0s { "{length / 1m}m" } else { "{length}" }
}
