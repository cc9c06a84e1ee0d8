// Collects forecasts and readings from CSV files, and tells the two kinds apart by their headers.
import csv
import time
import ./cells
import ./gauge { Reading }
import ./periods { Period }
import ./scores { Probability }

// What a forecast is about, and how far ahead. These also fix its time of issue.
pub data Target { station: Text, lead: Duration, window: Period }

pub type Archive {
  pub readonly forecasts: Map<Target, Probability> = Map(),
  pub readonly readings: Map<Text, List<Reading>> = Map(),  // by station
}
  claim every _, readings in @readings { not readings.is_empty() }

pub spec fn Archive.readings_at(self, station: Str) -> [Reading] {
  if @readings.get(station) is some(readings) { readings } else { [] }
}

pub data BadInput { line: Int, message: Text }

const forecast_columns: List<Text> = ["station", "issued", "lead", "window", "probability"]
const reading_columns: List<Text> = ["station", "start", "end", "amount"]

pub fn Archive.new() -> Archive { Archive {} }

pub fn Archive.add_file(edit self, text: Str) {
  @add_rows(text) catch csv.ParseError(e) {
    fail BadInput { line: e.line, message: "{e.kind.message()}" }
  }
}

fn Archive.add_rows(edit self, text: Str) {
  var reader = csv.named_reader(text, ',')
  reader.rename_columns(name => name.trim().lower_ascii())
  has_forecasts = forecast_columns.all(name => reader.names.has(name))
  has_readings = reading_columns.all(name => reader.names.has(name))
  if has_forecasts == has_readings {
    forecasts = forecast_columns.join(",")
    readings = reading_columns.join(",")
    fail bad_row(reader, "expected a header with either {forecasts} or {readings}")
  }

  while reader.next() {
    if has_forecasts { @add_forecast(reader) } else { @add_reading(reader) }
  }
}

fn Archive.add_forecast(edit self, row: csv.Reader) {
  station = read_cell(row, "station", cells.station)
  issued = read_cell(row, "issued", cells.moment)
  lead = read_cell(row, "lead", cells.lead)
  length = read_cell(row, "window", cells.window_length)
  probability = read_cell(row, "probability", cells.probability)

  // Sums of times stop at a limit far beyond this one, so a window that passes is exact.
  start = issued + lead
  end = start + length
  if end.ms() > time.max_millis { fail bad_row(row, "the window ends after the year 9999") }

  target = Target { station, lead, window: Period { start, end } }
  if @forecasts.put(target, probability) is not none {
    fail bad_row(row, "an earlier forecast has the same station, time of issue, lead and window")
  }
}

fn Archive.add_reading(edit self, row: csv.Reader) {
  station = read_cell(row, "station", cells.station)
  start = read_cell(row, "start", cells.moment)
  end = read_cell(row, "end", cells.moment)
  amount = read_cell(row, "amount", cells.amount)
  if end <= start { fail bad_row(row, "the reading has to end after it starts") }
  @readings.get_or_insert(station, []).push(Reading { period: Period { start, end }, amount })
}

fn read_cell<T: Owned>(row: csv.Reader, column: Str, parse: fn(Str) -> T fails cells.Problem) -> T {
  cell = row.get(column) else panic("the header has every column that's read")
  parse(cell.trim()) catch problem {
    fail bad_row(row, "{column} is \"{cell}\": {problem.message}")
  }
}

fn bad_row(row: csv.Reader, message: Str) -> BadInput { BadInput { line: row.line, message } }
