// Collects forecasts and readings from CSV files, and tells the two kinds apart by their headers.
import time
import ./cells
import ./codes { Code }
import ./csv_file { CsvFile, CsvRow }
import ./gauge { Reading }
import ./periods { Period }
import ./scores { Probability }

// What tells one forecast from another. These also fix its time of issue.
pub data ForecastKey { station: Text, lead: Duration, window: Period }

pub data Forecast { key: ForecastKey, probability: Probability }

// A forecast's probability, with the file and line that first listed it.
pub data FirstListing { probability: Probability, file: Frozen<Text>, line: Int }

pub type Archive {
  pub readonly forecasts: Map<ForecastKey, FirstListing> = Map(),
  pub readonly readings: Map<Text, List<Reading>> = Map(),            // by station
  pub readonly listings: ProofOnly<List<Forecast>> = proof_only([]),  // one for each row
}
  claim every _, readings in @readings { not readings.is_empty() }

  // The forecasts are just those that were listed, and no row's probability is overruled.
  claim every listing in @listings {
    @forecasts.get(listing.key)?.probability == listing.probability
  }
  claim every key, first in @forecasts {
    @listings.has(Forecast { key, probability: first.probability })
  }

pub spec fn Archive.readings_at(self, station: Str) -> [Reading] {
  if @readings.get(station) is some(readings) { readings } else { [] }
}

const forecast_columns: List<Text> = ["station", "issued", "lead", "window", "probability"]
const reading_columns: List<Text> = ["station", "start", "end", "amount"]

// How many rows it was made from, including repeats.
pub spec fn Archive.row_count(self) -> Int {
  @listings.size + @readings.values().sum(readings => readings.size)
}

pub fn Archive.new() -> Archive { Archive {} }

// An amount that equals one of the codes is a missing reading.
pub fn Archive.add_file(edit self, name: Str, text: Str, codes: [Code]) {
  // No row is skipped, and none replaces another.
  claim if succeeds {
    @row_count() == (old self).row_count() + csv_file.rows_below_header(text)
  }

  // No row vanishes inside another row's cell.
  claim if succeeds { csv_file.file_hides_no_row(text) }

  // Every reading is checked against all the codes.
  claim before Archive.add_reading(_, _, checked) { checked == codes }

  var file = CsvFile.open(text)
  kind = kind_of_file(file.row())
  shared_name = Frozen.of(copy name)
  while file.next() {
    invariant @row_count() + file.rows_left()
      == (old self).row_count() + csv_file.rows_below_header(text)
    invariant if file.rest_hides_no_row() { csv_file.file_hides_no_row(text) }

    match kind {
      :forecasts => @add_forecast(shared_name, file.row())
      :readings => @add_reading(file.row(), codes)
    }
  }
}

type Kind = forecasts | readings

fn kind_of_file(header: CsvRow) -> Kind {
  names = header.names
  has_forecasts = forecast_columns.all(name => names.has(name))
  has_readings = reading_columns.all(name => names.has(name))
  if has_forecasts == has_readings {
    forecasts = forecast_columns.join(",")
    readings = reading_columns.join(",")
    fail header.refusal("expected a header with either {forecasts} or {readings}")
  }

  for column in if has_forecasts { forecast_columns } else { reading_columns } {
    if names.count(name => name == column) > 1 {
      fail header.refusal("two columns are named {column}")
    }
  }

  if has_forecasts { :forecasts } else { :readings }
}

spec fn cell_in(row: CsvRow, column: Str) -> Str {
  if row.names.find(column) is some(at) and row.cells.get(at) is some(cell) {
    cell.trim()
  } else {
    ""
  }
}

fn Archive.add_forecast(edit self, file: Frozen<Text>, row: CsvRow) {
  claim if succeeds { @row_count() == (old self).row_count() + 1 }
  claim identical(@readings, old @readings)

  // It lists just this row's forecast, whose window starts exactly its lead time after issue.
  claim if succeeds {
    @listings.last() is some(added)
      and @listings == old @listings + [added]
      and added.key.station == cell_in(row, "station")
      and added.key.lead == cells.lead(cell_in(row, "lead"))
      and added.key.window.start.micros()
        == cells.moment(cell_in(row, "issued")).micros() + added.key.lead.micros()
      and added.key.window.end.micros()
        == added.key.window.start.micros() + cells.window_length(cell_in(row, "window")).micros()
      and added.probability == cells.probability(cell_in(row, "probability"))
  }

  // A repeat changes no forecast. Any other row adds one, and leaves the rest as they were.
  claim if succeeds and @listings.last() is some(added) {
    if (old @listings).has(added) {
      identical(@forecasts, old @forecasts)
    } else {
      @forecasts.entry_list()
        == (old @forecasts).entry_list() + [
          MapEntry {
            key: added.key,
            value: FirstListing { probability: added.probability, file, line: row.line },
          },
        ]
    }
  }

  station = read_cell(row, "station", cells.station)
  issued = read_cell(row, "issued", cells.moment)
  lead = read_cell(row, "lead", cells.lead)
  length = read_cell(row, "window", cells.window_length)
  probability = read_cell(row, "probability", cells.probability)

  // Sums of times stop at a limit far beyond this one, so a window that passes is exact.
  start = issued + lead
  end = start + length
  if end.ms() > time.max_millis { fail row.refusal("the window ends after the year 9999") }

  key = ForecastKey { station, lead, window: Period { start, end } }

  // A repeat is harmless, but to choose between two probabilities would be a guess.
  first = @forecasts.get_or_insert(key, FirstListing { probability, file, line: row.line })
  if first.probability != probability {
    fail row.refusal(
      "the forecast at {first.file.value}:{first.line} has the same station, time of issue, "
        + "lead and window, but a different probability"
    )
  }

  @listings = proof_only(@listings + [Forecast { key, probability }])
}

fn Archive.add_reading(edit self, row: CsvRow, codes: [Code]) {
  claim if succeeds { @row_count() == (old self).row_count() + 1 }
  claim identical(@forecasts, old @forecasts) and @listings == old @listings

  // It adds just this row's reading, to its own station. If its amount is missing, it stays so.
  spec named = cell_in(row, "station")
  claim every other: Text {
    other == named or @readings_at(other) == (old self).readings_at(other)
  }

  claim if succeeds {
    @readings_at(named).last() is some(added)
      and @readings_at(named) == (old self).readings_at(named) + [added]
      and added.period.start == cells.moment(cell_in(row, "start"))
      and added.period.end == cells.moment(cell_in(row, "end"))
      and added.amount == cells.amount(cell_in(row, "amount"), codes)
  }

  station = read_cell(row, "station", cells.station)
  start = read_cell(row, "start", cells.moment)
  end = read_cell(row, "end", cells.moment)
  amount = read_cell(row, "amount", cell => cells.amount(cell, codes))
  if end <= start { fail row.refusal("the reading has to end after it starts") }
  @readings.get_or_insert(station, []).push(Reading { period: Period { start, end }, amount })
}

fn read_cell<T: Owned>(row: CsvRow, column: Str, parse: fn(Str) -> T fails cells.Problem) -> T {
  at = row.names.find(column) else panic("the header has every column that's read")
  cell = row.cells[at]
  parse(cell.trim()) catch problem {
    fail row.refusal("{column} is \"{cell}\": {problem.message()}")
  }
}
