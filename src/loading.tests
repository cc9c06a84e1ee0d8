import csv
import ./scores { Probability }
import ./testing/samples { forecast_header, hours, reading_header }

fn load(files: [Text]) -> Archive {
  var archive = Archive()
  for at, file in files { add_file(edit archive, "{at + 1}.csv", file, []) }
  archive
}

fn refusal(files: [Text]) -> Text {
  _ = load(files) catch e { return "{e.line}: {e.message}" }
  "accepted"
}

fn probabilities(archive: Archive) -> Map<ForecastKey, Probability> {
  Map.of_pairs(archive.forecasts.map((key, first) => (key, first.probability)))
}

test "a window starts its lead time after issue" {
  archive = load(["{forecast_header}Kew,1970-01-01T06:00Z,24,12,0.3\n"])
  key = ForecastKey { station: "Kew", lead: 24h, window: hours(30, 42) }
  expect probabilities(archive) == Map.of_pairs([(key, Probability.units(300_000))])
}

test "readings are gathered by station from every file" {
  archive = load([
    "{reading_header}Kew,1970-01-01T00:00Z,1970-01-01T06:00Z,1.5\n",
    "{reading_header}Ayr,1970-01-01T00:00Z,1970-01-01T01:00Z,0\n",
    "{reading_header}Kew,1970-01-01T06:00Z,1970-01-01T12:00Z,",
  ])
  expect archive.readings.keys() == ["Kew", "Ayr"]
  expect archive.readings["Kew"] == [
    Reading { period: hours(0, 6), amount: 1.5 },
    Reading { period: hours(6, 12), amount: none },
  ]
}

test "a spreadsheet's export is read, with its columns in any order" {
  archive = load([
    "\u{feff}Amount, End ,Start,Note,Station\r\n"
      + " 2 ,1970-01-01T06:00Z,1970-01-01T00:00Z,hail,\"Kew, London\"\r\n\r\n",
  ])
  expect archive.readings["Kew, London"] == [Reading { period: hours(0, 6), amount: 2 }]
}

test "columns that aren't read may share a name" {
  archive = load([
    "station,start,end,amount,flag,temp,flag\nKew,1970-01-01T00:00Z,1970-01-01T06:00Z,2,A,7,B\n",
  ])
  expect archive.readings["Kew"] == [Reading { period: hours(0, 6), amount: 2 }]
}

// A column to add to a file. Its name is one of a few, so that names often repeat.
data Column { position: u8, name: u8, cell: Text, more_commas: u8 }

fn csv_text(rows: [List<Text>]) -> Text {
  var writer = csv.Writer.for_programs(',')
  for row in rows { writer.write_row(row) }
  writer.take_text()
}

test "other columns make no difference, whatever and wherever they are" (others: List<Column>) {
  (file, name_from_other_kind) = each(
    ("{forecast_header}Kew,2026-03-01T00:00Z,24,6,0.3\n", "amount"),
    ("{reading_header}Kew,2026-03-01T00:00Z,2026-03-01T06:00Z,1.5\n", "window"),
  )
  names = ["", " ", "flag", "Flag", " flag", "station id", name_from_other_kind]
  var rows = csv.rows(file, ',')
  for other in others {
    at = Int(other.position) % (rows[0].size + 1)
    rows[0].insert(at, names[Int(other.name) % names.size])
    rows[1].insert(at, other.cell + ",".repeat(Int(other.more_commas) % 10))
  }

  if rows[1].any(cell => cell.has('\n') and cell.count(",") >= rows[0].size - 1) {
    expect refusal([csv_text(rows)]).starts_with("2: a stray quote may have swallowed rows")
    return
  }

  padded = load([csv_text(rows)])
  plain = load([file])
  expect padded.forecasts == plain.forecasts and padded.readings == plain.readings
}

// A column of notes that were typed by hand, for each of four rows.
data Notes { position: u8, is_ditto: [Bool; 4] }

// Marks in three columns can make a cell that has to be read as a real note (see README.md).
type NoteColumns = List<Notes> where it.size <= 2

test "wherever ditto marks are typed, every row is loaded or the file is refused" (
  columns: NoteColumns,
) {
  (header, values) = each(
    (forecast_header, "2026-03-01T00:00Z,24,6,0.3"),
    (reading_header, "2026-03-01T00:00Z,2026-03-01T06:00Z,1.5"),
  )
  var rows = csv.rows("{header}A,{values}\nB,{values}\nC,{values}\nD,{values}\n", ',')
  for notes in columns {
    at = Int(notes.position) % (rows[0].size + 1)
    rows[0].insert(at, "note")
    for row, is_ditto in notes.is_ditto {
      rows[row + 1].insert(at, if is_ditto { `"` } else { "a" })
    }
  }

  archive = load([rows.map(row => row.join(",")).join(each("\n", "\r\n", "\n\n"))]) catch _ {
    expect columns.any(notes => notes.is_ditto.has(true))
    return
  }

  expect archive.forecasts.size + archive.readings.size == 4
}

test "a cell is refused just if it has a line break and as many commas as the header" {
  file = each(
    "a,station,issued,lead,window,probability,b\n,Kew,2026-03-01T00:00Z,24,6,0.3,\n",
    "a,station,start,end,amount,\"b,c\"\n,Kew,2026-03-01T00:00Z,2026-03-01T06:00Z,1.5,\"\n\"\n",
  )
  var rows = csv.rows(file, ',')
  separators = rows[0].size - 1
  (row, column) = each((0, 0), (0, separators), (1, 0), (1, 1), (1, separators))
  commas = separators + each(-1, 0, 1)
  ending = each("", "\r", "\n", "\r\n")
  rows[row][column] = "{",".repeat(commas)}{ending}"
  answer = refusal([csv_text(rows)])
  if commas >= separators and ending.has('\n') {
    expect answer.starts_with("{row + 1}: a stray quote may have swallowed rows")
  } else {
    expect answer == "accepted"
  }
}

test "a stray quote is named ahead of the other faults that it causes" {
  times = "2026-03-01T00:00Z,2026-03-01T06:00Z"
  (file, line) = each(
    ("{reading_header}Kew,{times},\"\nAyr,{times},\"\n", 2),  // an amount that's no number
    ("{reading_header}\",{times},0\nAyr,{times},\"\n", 2),    // too few cells
    ("station,start,end,\"amount\nKew,{times},\"\n", 1),      // a header of neither kind
  )
  expect refusal([file]).starts_with("{line}: a stray quote may have swallowed rows")
}

test "a column that's read can't be there twice" {
  file = each(
    "{forecast_header}Kew,2026-03-01T00:00Z,24,6,0.3\n",
    "{reading_header}Kew,2026-03-01T00:00Z,2026-03-01T06:00Z,1.5\n",
  )
  var rows = csv.rows(file, ',')
  at = each(0..rows[0].size)
  name = rows[0][at]
  rows[0].push(each(name, " {name.upper_ascii()}"))
  rows[1].push("0")
  expect refusal([csv_text(rows)]).starts_with("1: two columns ")
}

test "a header has to be of one kind" {
  file =
    each("", "station,start,end\n", "station,issued,lead,window,probability,start,end,amount\n")
  expect refusal([file])
    == "1: expected a header with either "
      + "station,issued,lead,window,probability or station,start,end,amount"
}

test "a bad row is pointed out" {
  expect refusal(["{forecast_header}\nKew,2026-03-01T00:00Z,24,6,30\n"])
    == `3: probability is "30": expected a probability from 0 to 1`
  expect refusal(["{forecast_header} ,2026-03-01T00:00Z,24,6,0.3\n"])
    == `2: station is " ": expected a station's name`
  expect refusal(["{reading_header}Kew,2026-03-01T01:00+01:00,2026-03-01T00:00Z,0\n"])
    == "2: the reading has to end after it starts"
  expect refusal(["{forecast_header}Kew,2026-03-01T00:00Z,30000y,6,0.3\n"])
    == "2: the window ends after the year 9999"
}

test "a row that's cut short isn't taken for a missing reading" {
  expect refusal(["{reading_header}Kew,2026-03-01T00:00Z,2026-03-01T06:00Z\n"]).starts_with("2: ")
}

const kew_forecast: Text = "{forecast_header}Kew,2026-03-01T00:00Z,24,6,0.3\n"

test "a forecast that's listed again is kept once, however it's spelled" {
  again = each(
    "Kew,2026-03-01T00:00Z,24,6,0.3",
    " Kew ,2026-03-01T01:00+01:00,1d,360m,0.30",
    "\"Kew\",2026-02-28T16:00:00-08:00,24.0,0.25d,3e-1",
    "Kew,2026-03-01T00:00Z,23.999999999999996,6,0.30000000000000004",
  )
  once = load([kew_forecast]).forecasts
  expect load(["{kew_forecast}{again}\n"]).forecasts == once
  expect load([kew_forecast, "{forecast_header}{again}\n"]).forecasts == once
}

test "a forecast can't be given two probabilities, however it's spelled" {
  probability = each("0.4", "0.300001", "0")
  again = "Kew,2026-03-01T01:00+01:00,1d,6,{probability}\n"
  message = "the forecast at 1.csv:2 has the same station, time of issue, lead and window, "
    + "but a different probability"
  expect refusal([kew_forecast, "{forecast_header}{again}"]) == "2: {message}"
  expect refusal(["{forecast_header}{again}", kew_forecast]) == "2: {message}"
  expect refusal(["{kew_forecast}Kew,2026-03-01T00:00Z,24,6,0.3\n{again}"]) == "4: {message}"
}

test "forecasts that differ in station, time of issue, lead or window are separate" {
  other = each(
    "Ayr,2026-03-01T00:00Z,24,6",
    "kew,2026-03-01T00:00Z,24,6",
    "Kew,2026-03-01T00:00+01:00,24,6",
    "Kew,2026-03-01T00:00Z,48,6",
    "Kew,2026-03-01T12:00Z,12,6",  // the same hours
    "Kew,2026-03-01T00:00Z,24,3",
  )
  expect load([kew_forecast, "{forecast_header}{other},0.3\n"]).forecasts.size == 2
}

test "a damaged file is read or refused, and never panics" (position: u16, new_byte: u8?) {
  file = each(
    "{forecast_header}Kew,2026-03-01T00:00Z,24,90m,0.3\n",
    "{reading_header}\"Kew\",2026-03-01T00:00Z,2026-03-01T07:00+01:00,1.5\n",
  )
  var bytes = copy file.bytes
  at = Int(position) % bytes.size
  if new_byte is some(byte) { bytes[at] = byte } else { bytes.truncate(at) }
  _ = refusal([bytes.utf8_lossy()])
}
