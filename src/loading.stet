// Adds the rows of CSV files to an archive, and tells forecasts from readings by a file's header.
import time
import ./archive { Archive, Disagreement, Forecast, ForecastKey, Origin }
import ./cells
import ./codes { Code }
import ./csv_file { CsvFile, CsvRow, file_hides_no_row, rows_below_header }
import ./gauge { Reading }
import ./periods { Period }

const forecast_columns: List<Text> = ["station", "issued", "lead", "window", "probability"]
const reading_columns: List<Text> = ["station", "start", "end", "amount"]

// An amount that equals one of the codes is a missing reading.
pub fn add_file(edit archive: Archive, name: Str, text: Str, codes: [Code]) {
  // No row is skipped, and none replaces another.
  claim if succeeds {
    archive.row_count() == (old archive).row_count() + rows_below_header(text)
  }

  // No row vanishes inside another row's cell.
  claim if succeeds { file_hides_no_row(text) }

  // Every reading is checked against all the codes.
  claim before add_reading_row(_, _, checked) { checked == codes }

  var file = CsvFile.open(text)
  kind = kind_of_file(file.row())
  shared_name = Frozen.of(copy name)
  while file.next() {
    invariant archive.row_count() + file.rows_left()
      == (old archive).row_count() + rows_below_header(text)
    invariant if file.rest_hides_no_row() { file_hides_no_row(text) }

    match kind {
      :forecasts => add_forecast_row(edit archive, shared_name, file.row())
      :readings => add_reading_row(edit archive, file.row(), codes)
    }
  }
}

type Kind = forecasts | readings

fn kind_of_file(header: CsvRow) -> Kind {
  names = header.names
  has_forecasts = forecast_columns.all(name => names.has(name))
  has_readings = reading_columns.all(name => names.has(name))
  if has_forecasts == has_readings {
    forecasts = forecast_columns.join(",")
    readings = reading_columns.join(",")
    fail header.refusal("expected a header with either {forecasts} or {readings}")
  }

  for column in if has_forecasts { forecast_columns } else { reading_columns } {
    if names.count(name => name == column) > 1 {
      fail header.refusal("two columns are named {column}")
    }
  }

  if has_forecasts { :forecasts } else { :readings }
}

spec fn cell_in(row: CsvRow, column: Str) -> Str {
  if row.names.find(column) is some(at) and row.cells.get(at) is some(cell) {
    cell.trim()
  } else {
    ""
  }
}

fn add_forecast_row(edit archive: Archive, file: Frozen<Text>, row: CsvRow) {
  claim if succeeds { archive.row_count() == (old archive).row_count() + 1 }
  claim identical(archive.readings, old archive.readings)

  // It lists just this row's forecast, whose window starts exactly its lead time after issue.
  claim if succeeds {
    archive.listings.last() is some(added)
      and archive.listings == old archive.listings + [added]
      and added.key.station == cell_in(row, "station")
      and added.key.lead == cells.lead(cell_in(row, "lead"))
      and added.key.window.start.micros()
        == cells.moment(cell_in(row, "issued")).micros() + added.key.lead.micros()
      and added.key.window.end.micros()
        == added.key.window.start.micros() + cells.window_length(cell_in(row, "window")).micros()
      and added.probability == cells.probability(cell_in(row, "probability"))
  }

  // It's listed as coming from this row.
  claim before Archive.add_forecast(_, _, origin) { origin == Origin { file, line: row.line } }

  station = read_cell(row, "station", cells.station)
  issued = read_cell(row, "issued", cells.moment)
  lead = read_cell(row, "lead", cells.lead)
  length = read_cell(row, "window", cells.window_length)
  probability = read_cell(row, "probability", cells.probability)

  // Sums of times stop at a limit far beyond this one, so a window that passes is exact.
  start = issued + lead
  end = start + length
  if end.ms() > time.max_millis { fail row.refusal("the window ends after the year 9999") }

  key = ForecastKey { station, lead, window: Period { start, end } }
  origin = Origin { file, line: row.line }
  archive.add_forecast(Forecast { key, probability }, origin) catch Disagreement { first } {
    fail row.refusal(
      "the forecast at {first.file.value}:{first.line} has the same station, time of issue, "
        + "lead and window, but a different probability"
    )
  }
}

fn add_reading_row(edit archive: Archive, row: CsvRow, codes: [Code]) {
  claim if succeeds { archive.row_count() == (old archive).row_count() + 1 }
  claim identical(archive.forecasts, old archive.forecasts)
    and archive.listings == old archive.listings

  // It adds just this row's reading, to its own station. If its amount is missing, it stays so.
  spec named = cell_in(row, "station")
  claim every other: Text {
    other == named or archive.readings_at(other) == (old archive).readings_at(other)
  }

  claim if succeeds {
    archive.readings_at(named).last() is some(added)
      and archive.readings_at(named) == (old archive).readings_at(named) + [added]
      and added.period.start == cells.moment(cell_in(row, "start"))
      and added.period.end == cells.moment(cell_in(row, "end"))
      and added.amount == cells.amount(cell_in(row, "amount"), codes)
  }

  station = read_cell(row, "station", cells.station)
  start = read_cell(row, "start", cells.moment)
  end = read_cell(row, "end", cells.moment)
  amount = read_cell(row, "amount", cell => cells.amount(cell, codes))
  if end <= start { fail row.refusal("the reading has to end after it starts") }
  archive.add_reading(station, Reading { period: Period { start, end }, amount })
}

fn read_cell<T: Owned>(row: CsvRow, column: Str, parse: fn(Str) -> T fails cells.Problem) -> T {
  at = row.names.find(column) else panic("the header has every column that's read")
  cell = row.cells[at]
  parse(cell.trim()) catch problem {
    fail row.refusal("{column} is \"{cell}\": {problem.message()}")
  }
}
