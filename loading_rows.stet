// Splits a file into its rows, and picks out the columns that are read.
part of loading

// The cells are in the order that their columns were asked for.
data Row { line: Size, cells: List<Text> }

// `positions` has the place in a row of each column that's read. `is_ignored` has an item for
// every column in the file.
data Header { positions: List<Size>, is_ignored: List<Bool> }

// Returns each row's cells in these columns, trimmed. Any other columns are ignored.
fn rows_of(text: Str, columns: [Str]) -> List<Row> {
  var rows = List<Row>()
  {
    // A named reader would refuse a repeated name even in the columns that are ignored.
    var reader = csv.reader(text, ',')
    if not next_filled_row(edit reader) { fail missing_column(1, columns[0]) }
    header = read_header(reader, columns)
    while next_filled_row(edit reader) { rows.push(read_row(reader, header)) }
  } catch csv.ParseError(e) {
    fail BadInput { line: e.line, problem: "{e.kind.message()}" }
  }

  rows
}

// Moves to the next row that has anything in it, or returns false if there's none. A spreadsheet
// writes a cleared row as just its commas.
fn next_filled_row(edit reader: csv.Reader) -> Bool {
  while reader.next() {
    if reader.row.any(cell => not unicode.trim(cell).is_empty()) { return true }
  }

  false
}

fn read_header(reader: csv.Reader, columns: [Str]) -> Header {
  headings = reader.row.map(heading => unicode.trim(heading).lower_ascii())
  is_ignored = headings.map(heading => not columns.has(heading))
  refuse_dittos(reader, is_ignored)
  positions = columns.map(column => position_of(reader.line, headings, column))
  Header { positions, is_ignored }
}

fn position_of(line: Size, headings: [Text], column: Str) -> Size {
  if headings.count(heading => heading == column) > 1 {
    fail BadInput { line, problem: "two columns have the same name" }
  }

  headings.find_where(heading => heading == column) else fail missing_column(line, column)
}

fn missing_column(line: Size, column: Str) -> BadInput {
  BadInput { line, problem: "there's no column named {column}" }
}

fn read_row(reader: csv.Reader, header: Header) -> Row {
  refuse_dittos(reader, header.is_ignored)

  // A stray or a missing comma would move the later cells into the wrong columns.
  if reader.row.size != header.is_ignored.size {
    fail csv.ParseError { line: reader.line, kind: :wrong_cell_count }
  }

  cells = header.positions.map(at => Text(unicode.trim(reader.row[at])))
  Row { line: reader.line, cells }
}

// This comes before a row's other checks, since rows that are joined often fail those too, and the
// dittos are what has to be mended.
fn refuse_dittos(reader: csv.Reader, is_ignored: [Bool]) fails BadInput {
  if dittos.have_joined(reader.row, is_ignored) {
    fail BadInput {
      line: reader.line,
      problem: "a ditto mark (\") seems to join this row to the next, so write out what it stands for",
    }
  }
}
