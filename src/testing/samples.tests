// Builds the values and files that tests of several modules start from.
import ../periods { Period }
import ../scores { Probability, Row }

// The period between two hours, which are counted from the start of 1970.
pub fn hours(start: Int, end: Int) -> Period {
  Period { start: Moment.epoch() + start * 1h, end: Moment.epoch() + end * 1h }
}

// A row of a reliability table.
pub fn row(probability: Probability, forecasts: Int, wet: Int) -> Row {
  Row { probability, forecasts, wet }
}

pub const forecast_header = "station,issued,lead,window,probability\n"
pub const reading_header = "station,start,end,amount\n"

pub fn forecast_file(rows: [Str]) -> Text { forecast_header + lines(rows) }
pub fn reading_file(rows: [Str]) -> Text { reading_header + lines(rows) }

fn lines(rows: [Str]) -> Text { rows.map(each => "{each}\n").join("") }

// The rows below give their times as hours from the start of March 2, 2026.
fn timestamp(hour: Int) -> Moment { Moment.from_seconds(1_772_409_600) + hour * 1h }

// A forecast for the window from `start` to `end`, which was issued `lead` hours before it.
pub fn forecast(station: Str, start: Int, end: Int, probability: Str, lead: Int = 0) -> Text {
  "{station},{timestamp(start - lead)},{lead},{end - start},{probability}"
}

pub fn reading(station: Str, start: Int, end: Int, amount: Str) -> Text {
  "{station},{timestamp(start)},{timestamp(end)},{amount}"
}

// Kew's forecasts for 06:00 to 18:00, with a word for each day. A day with a `-` has none.
pub fn daily_forecasts(lead: Int, probabilities: Str) -> List<Text> {
  var rows = List<Text>()
  for day, probability in probabilities.words().list() {
    if probability == "-" { continue }
    rows.push(forecast("Kew", 24 * day + 6, 24 * day + 18, probability, lead))
  }

  rows
}

// Kew's readings for the same hours.
pub fn daily_readings(amounts: Str) -> List<Text> {
  var rows = List<Text>()
  for day, amount in amounts.words().list() {
    rows.push(reading("Kew", 24 * day + 6, 24 * day + 18, amount))
  }

  rows
}
