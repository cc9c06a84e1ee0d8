// Reads a CSV file a row at a time, and refuses one whose rows don't line up with its header.
// What's called for every row is inline, which saves about 1% of a run.
import csv

pub data BadInput { line: Int, message: Text }

// A row of a file, with the names in its header.
pub data CsvRow { line: Int, names: [Text], cells: [Text] }

pub fn CsvRow.refusal(self, message: Str) -> BadInput { BadInput { line: @line, message } }

pub type CsvFile { reader: csv.Reader, names: List<Text> }
  // It splits at commas, and skips blank lines.
  claim @reader.separator_byte() == ',' and not @reader.is_exact()

// Reads the header, which is then the current row.
pub fn CsvFile.open(text: Str) -> CsvFile {
  claim if succeeds { result.rows_left() == rows_below_header(text) }
  claim if succeeds and result.rest_hides_no_row() { file_hides_no_row(text) }

  // A named_reader would refuse any name that's repeated, even among the columns that are ignored.
  var reader = csv.reader(text, ',')
  _ = advance(edit reader)
  names = reader.row.map(name => name.trim().lower_ascii())
  file = CsvFile { reader, names }
  check_quotes(file.row())
  file
}

pub fn CsvFile.row(self) -> CsvRow {
  CsvRow { line: @reader.line, names: @names, cells: @reader.row }
}

// Moves to the next row, or returns false if there's none.
pub inline fn CsvFile.next(edit self) -> Bool {
  claim if succeeds {
    if result { @rows_left() == (old self).rows_left() - 1 } else { (old self).rows_left() == 0 }
  }

  claim if succeeds and (not result or @rest_hides_no_row()) { (old self).rest_hides_no_row() }

  if not advance(edit @reader) { return false }
  row = @row()
  check_quotes(row)
  if row.cells.size != row.names.size {
    fail row.refusal("a row has a different number of cells than the header")
  }

  true
}

inline fn advance(edit reader: csv.Reader) -> Bool {
  reader.next() catch e {
    fail BadInput { line: e.line, message: "{e.kind.message()}" }
  }
}

// How many rows a CSV file has after its header, apart from blank lines.
pub spec fn rows_below_header(text: Str) -> Int {
  max(csv.table_of(csv.without_bom(text, true), ',').size - 1, 0)
}

pub spec fn CsvFile.rows_left(self) -> Int { csv.table_of(@reader.remaining(), ',').size }

// Two stray quotes, such as ditto marks, are valid CSV, and make one cell of all that's between
// them.
inline fn check_quotes(row: CsvRow) {
  claim succeeds == row_hides_no_row(row.cells.map(cell => cell.bytes), row.names.size)

  separators = row.names.size - 1
  if row.cells.any(cell => cell.has('\n') and cell.bytes.count(byte => byte == ',') >= separators) {
    fail row.refusal(
      "a stray quote may have swallowed rows: "
        + "a quoted cell has a line break and enough commas for a whole row"
    )
  }
}

// Says that none of a row's cells has both a line break and as many commas as separate the columns.
// One that had taken in a whole row would have both.
spec fn row_hides_no_row(row: [List<u8>], columns: Int) -> Bool {
  every cell in row {
    not cell.has('\n') or cell.count(byte => byte == ',') < columns - 1
  }
}

// Says that of every row of a file, even its header.
pub spec fn file_hides_no_row(text: Str) -> Bool {
  rows = csv.table_of(csv.without_bom(text, true), ',')
  every row in rows { row_hides_no_row(row, rows[0].size) }
}

// Says it of the rows that haven't been read. A caller's loop needs this to prove it of the file.
pub spec fn CsvFile.rest_hides_no_row(self) -> Bool {
  every row in csv.table_of(@reader.remaining(), ',') { row_hides_no_row(row, @names.size) }
}
