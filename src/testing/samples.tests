// Builds the values and files that tests of several modules start from.
import ../periods { Period }
import ../scores { Probability, Row }

// The period between two hours, which are counted from the start of 1970.
pub fn hours(start: Int, end: Int) -> Period {
  Period { start: Moment.epoch() + start * 1h, end: Moment.epoch() + end * 1h }
}

// A row of a reliability table.
pub fn row(probability: Probability, forecasts: Int, wet: Int) -> Row {
  Row { probability, forecasts, wet }
}

pub const forecast_header = "station,issued,lead,window,probability\n"
pub const reading_header = "station,start,end,amount\n"

pub fn forecast_file(rows: [Str]) -> Text { forecast_header + lines(rows) }
pub fn reading_file(rows: [Str]) -> Text { reading_header + lines(rows) }

fn lines(rows: [Str]) -> Text { rows.map(each => "{each}\n").join("") }
