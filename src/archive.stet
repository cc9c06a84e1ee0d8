// Collects forecasts and readings from CSV files, and tells the two kinds apart by their headers.
import csv
import time
import ./cells
import ./codes { Code }
import ./gauge { Reading }
import ./periods { Period }
import ./scores { Probability }

// What tells one forecast from another. These also fix its time of issue.
pub data ForecastKey { station: Text, lead: Duration, window: Period }

pub data Forecast { key: ForecastKey, probability: Probability }

// A forecast's probability, with the file and line that first listed it.
pub data FirstListing { probability: Probability, file: Frozen<Text>, line: Int }

pub type Archive {
  pub readonly forecasts: Map<ForecastKey, FirstListing> = Map(),
  pub readonly readings: Map<Text, List<Reading>> = Map(),            // by station
  pub readonly listings: ProofOnly<List<Forecast>> = proof_only([]),  // one for each row
}
  claim every _, readings in @readings { not readings.is_empty() }

  // The forecasts are just those that were listed, and no row's probability is overruled.
  claim every listing in @listings {
    @forecasts.get(listing.key)?.probability == listing.probability
  }
  claim every key, first in @forecasts {
    @listings.has(Forecast { key, probability: first.probability })
  }

pub spec fn Archive.readings_at(self, station: Str) -> [Reading] {
  if @readings.get(station) is some(readings) { readings } else { [] }
}

pub data BadInput { line: Int, message: Text }

const forecast_columns: List<Text> = ["station", "issued", "lead", "window", "probability"]
const reading_columns: List<Text> = ["station", "start", "end", "amount"]

// How many rows it was made from, including repeats.
pub spec fn Archive.row_count(self) -> Int {
  @listings.size + @readings.values().sum(readings => readings.size)
}

// How many rows a CSV file has after its header, apart from blank lines.
pub spec fn rows_below_header(text: Str) -> Int {
  max(csv.table_of(csv.without_bom(text, true), ',').size - 1, 0)
}

// Says that none of a row's cells has both a line break and as many commas as separate the columns.
// One that had taken in a whole row would have both.
spec fn holds_no_row(row: [List<u8>], columns: Int) -> Bool {
  every cell in row {
    not cell.has('\n') or cell.count(byte => byte == ',') < columns - 1
  }
}

// Says that of every row of a CSV file, even its header.
spec fn hides_no_row(text: Str) -> Bool {
  rows = csv.table_of(csv.without_bom(text, true), ',')
  every row in rows { holds_no_row(row, rows[0].size) }
}

pub fn Archive.new() -> Archive { Archive {} }

// An amount that equals one of the codes is a missing reading.
pub fn Archive.add_file(edit self, name: Str, text: Str, codes: [Code]) {
  // No row is skipped, and none replaces another.
  claim if succeeds {
    @row_count() == (old self).row_count() + rows_below_header(text)
  }

  // No row vanishes inside another row's cell.
  claim if succeeds { hides_no_row(text) }

  // Every reading is checked against all the codes.
  claim before Archive.add_reading(_, _, checked) { checked == codes }

  @add_rows(Frozen.of(copy name), text, codes) catch csv.ParseError(e) {
    fail BadInput { line: e.line, message: "{e.kind.message()}" }
  }
}

fn Archive.add_rows(edit self, file: Frozen<Text>, text: Str, codes: [Code]) {
  claim if succeeds {
    @row_count() == (old self).row_count() + rows_below_header(text)
  }

  claim if succeeds { hides_no_row(text) }

  // A named_reader would refuse any name that's repeated, even among the columns that are ignored.
  var reader = csv.reader(text, ',')
  _ = reader.next()
  names = reader.row.map(name => name.trim().lower_ascii())
  check_quotes(CsvRow { line: reader.line, names, cells: reader.row })
  kind = kind_of_file(names, reader.line)
  spec rows = csv.table_of(csv.without_bom(text, true), ',')
  spec var done = 1
  while reader.next() {
    invariant @row_count() + csv.table_of(reader.remaining(), ',').size
      == (old self).row_count() + rows_below_header(text)
    invariant 0 < done <= rows.size and csv.table_of(reader.remaining(), ',') == rows[done..]
    invariant every each in rows[..done] { holds_no_row(each, names.size) }

    row = CsvRow { line: reader.line, names, cells: reader.row }
    check_quotes(row)
    prove rows[done] == row.cells.map(cell => cell.bytes)
    spec done += 1
    if row.cells.size != names.size {
      fail bad_row(row, "a row has a different number of cells than the header")
    }

    match kind {
      :forecasts => @add_forecast(file, row)
      :readings => @add_reading(row, codes)
    }
  }
}

type Kind = forecasts | readings

fn kind_of_file(names: [Text], line: Int) -> Kind {
  has_forecasts = forecast_columns.all(name => names.has(name))
  has_readings = reading_columns.all(name => names.has(name))
  if has_forecasts == has_readings {
    forecasts = forecast_columns.join(",")
    readings = reading_columns.join(",")
    fail BadInput { line, message: "expected a header with either {forecasts} or {readings}" }
  }

  for column in if has_forecasts { forecast_columns } else { reading_columns } {
    if names.count(name => name == column) > 1 {
      fail BadInput { line, message: "two columns are named {column}" }
    }
  }

  if has_forecasts { :forecasts } else { :readings }
}

// A row of a file, with the names in its header.
data CsvRow { line: Int, names: [Text], cells: [Text] }

// Two stray quotes, such as ditto marks, are valid CSV, and make one cell of all that's between
// them.
fn check_quotes(row: CsvRow) {
  claim succeeds == holds_no_row(row.cells.map(cell => cell.bytes), row.names.size)

  separators = row.names.size - 1
  if row.cells.any(cell => cell.has('\n') and cell.bytes.count(byte => byte == ',') >= separators) {
    fail bad_row(
      row,
      "a stray quote may have swallowed rows: "
        + "a quoted cell has a line break and enough commas for a whole row",
    )
  }
}

spec fn cell_in(row: CsvRow, column: Str) -> Str {
  if row.names.find(column) is some(at) and row.cells.get(at) is some(cell) {
    cell.trim()
  } else {
    ""
  }
}

fn Archive.add_forecast(edit self, file: Frozen<Text>, row: CsvRow) {
  claim if succeeds { @row_count() == (old self).row_count() + 1 }
  claim identical(@readings, old @readings)

  // It lists just this row's forecast, whose window starts exactly its lead time after issue.
  claim if succeeds {
    @listings.last() is some(added)
      and @listings == old @listings + [added]
      and added.key.station == cell_in(row, "station")
      and added.key.lead == cells.lead(cell_in(row, "lead"))
      and added.key.window.start.micros()
        == cells.moment(cell_in(row, "issued")).micros() + added.key.lead.micros()
      and added.key.window.end.micros()
        == added.key.window.start.micros() + cells.window_length(cell_in(row, "window")).micros()
      and added.probability == cells.probability(cell_in(row, "probability"))
  }

  // A repeat changes no forecast. Any other row adds one, and leaves the rest as they were.
  claim if succeeds and @listings.last() is some(added) {
    if (old @listings).has(added) {
      identical(@forecasts, old @forecasts)
    } else {
      @forecasts.entry_list()
        == (old @forecasts).entry_list() + [
          MapEntry {
            key: added.key,
            value: FirstListing { probability: added.probability, file, line: row.line },
          },
        ]
    }
  }

  station = read_cell(row, "station", cells.station)
  issued = read_cell(row, "issued", cells.moment)
  lead = read_cell(row, "lead", cells.lead)
  length = read_cell(row, "window", cells.window_length)
  probability = read_cell(row, "probability", cells.probability)

  // Sums of times stop at a limit far beyond this one, so a window that passes is exact.
  start = issued + lead
  end = start + length
  if end.ms() > time.max_millis { fail bad_row(row, "the window ends after the year 9999") }

  key = ForecastKey { station, lead, window: Period { start, end } }

  // A repeat is harmless, but to choose between two probabilities would be a guess.
  first = @forecasts.get_or_insert(key, FirstListing { probability, file, line: row.line })
  if first.probability != probability {
    fail bad_row(
      row,
      "the forecast at {first.file.value}:{first.line} has the same station, time of issue, "
        + "lead and window, but a different probability",
    )
  }

  @listings = proof_only(@listings + [Forecast { key, probability }])
}

fn Archive.add_reading(edit self, row: CsvRow, codes: [Code]) {
  claim if succeeds { @row_count() == (old self).row_count() + 1 }
  claim identical(@forecasts, old @forecasts) and @listings == old @listings

  // It adds just this row's reading, to its own station. If its amount is missing, it stays so.
  spec named = cell_in(row, "station")
  claim every other: Text {
    other == named or @readings_at(other) == (old self).readings_at(other)
  }

  claim if succeeds {
    @readings_at(named).last() is some(added)
      and @readings_at(named) == (old self).readings_at(named) + [added]
      and added.period.start == cells.moment(cell_in(row, "start"))
      and added.period.end == cells.moment(cell_in(row, "end"))
      and added.amount == cells.amount(cell_in(row, "amount"), codes)
  }

  station = read_cell(row, "station", cells.station)
  start = read_cell(row, "start", cells.moment)
  end = read_cell(row, "end", cells.moment)
  amount = read_cell(row, "amount", cell => cells.amount(cell, codes))
  if end <= start { fail bad_row(row, "the reading has to end after it starts") }
  @readings.get_or_insert(station, []).push(Reading { period: Period { start, end }, amount })
}

fn read_cell<T: Owned>(row: CsvRow, column: Str, parse: fn(Str) -> T fails cells.Problem) -> T {
  at = row.names.find(column) else panic("the header has every column that's read")
  cell = row.cells[at]
  parse(cell.trim()) catch problem {
    fail bad_row(row, "{column} is \"{cell}\": {problem.message()}")
  }
}

fn bad_row(row: CsvRow, message: Str) -> BadInput { BadInput { line: row.line, message } }
