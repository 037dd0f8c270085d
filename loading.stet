// Reads the published list and the field book, which are both CSV with a header row.

pub module

import csv
import unicode
import ./network { BookedRun, Network, Observation, Refusal }
import ./tolerance { Height, Kilometres, Length, Metres, Order }

pub data BadInput { line: Size, problem: Text }

// Adds the benchmarks in the columns `name` and `height_m`. A blank height means that none is
// published. If it fails, it adds none.
pub fn add_benchmarks(edit survey: Network, published_list: Str) fails BadInput {
  claim if fails { identical(survey, old survey) }

  var extended = survey
  for Row { line, cells } in rows_of(published_list, ["name", "height_m"]) {
    if cells[0].is_empty() { fail BadInput { line, problem: "the name is blank" } }
    height: Height? = if cells[1].is_empty() {
      none
    } else {
      read_height(line, "height_m", cells[1])
    }

    extended.add_benchmark(cells[0], height) catch refusal {
      fail BadInput { line, problem: refusal.message() }
    }
  }

  survey = extended
}

// Adds the runs in the columns `from`, `to`, `rise_m`, `length_km` and `order`. If it fails, it
// adds none. It refuses a file whose runs are all there already, since each would check itself.
pub fn add_runs(edit survey: Network, field_book: Str) fails BadInput {
  claim if fails { identical(survey, old survey) }

  rows = run_rows(field_book)
  var extended = survey, booked = List<BookedRun>()
  each_run(rows, (from, to, observation) => {
    extended.add_run(from, to, observation)
    booked.push(BookedRun { from, to, observation })
  })

  if rows.first() is some(first) and survey.has_all(booked) {
    fail BadInput { line: first.line, problem: "every run in this file is already in the network" }
  }

  survey = extended
}

// Takes out one run for each row of a file that has a field book's form. If it fails, it takes out
// none.
pub fn leave_out_runs(edit survey: Network, field_book: Str) fails BadInput {
  claim if fails { identical(survey, old survey) }

  var reduced = survey
  each_run(
    run_rows(field_book),
    (from, to, observation) => reduced.leave_out(from, to, observation),
  )
  survey = reduced
}

fn run_rows(field_book: Str) -> List<Row> {
  rows_of(field_book, ["from", "to", "rise_m", "length_km", "order"])
}

fn each_run(rows: [Row], change: fn(Str, Str, Observation) fails Refusal) fails BadInput {
  for Row { line, cells } in rows {
    observation = Observation {
      rise: read_height(line, "rise_m", cells[2]),
      length: read_length(line, cells[3]),
      order: read_order(line, cells[4]),
    }

    change(cells[0], cells[1], observation) catch refusal {
      fail BadInput { line, problem: refusal.message() }
    }
  }
}

data Row { line: Size, cells: List<Text> }

// Returns each row's cells in these columns, trimmed. Any other columns are ignored.
fn rows_of(text: Str, columns: [Str]) -> List<Row> {
  var rows = List<Row>()
  {
    // A named reader would refuse a repeated name even in the columns that are ignored.
    var reader = csv.reader(text, ',')
    has_header = next_filled_row(edit reader)
    header = if has_header { reader.row.map(name => unicode.trim(name).lower_ascii()) } else { [] }
    header_line = if has_header { reader.line } else { 1 }
    is_ignored = header.map(name => not columns.has(name))
    if has_header { refuse_dittos(reader, is_ignored) }
    positions = columns.map(column => position_of(header_line, header, column))
    while next_filled_row(edit reader) {
      refuse_dittos(reader, is_ignored)

      // A stray or a missing comma would move the later cells into the wrong columns.
      if reader.row.size != header.size {
        fail csv.ParseError { line: reader.line, kind: :wrong_cell_count }
      }

      cells = positions.map(at => Text(unicode.trim(reader.row[at])))
      rows.push(Row { line: reader.line, cells })
    }
  } catch csv.ParseError(e) {
    fail BadInput { line: e.line, problem: "{e.kind.message()}" }
  }

  rows
}

// Moves to the next row that has anything in it, or returns false if there's none. A spreadsheet
// writes a cleared row as just its commas.
fn next_filled_row(edit reader: csv.Reader) -> Bool {
  while reader.next() {
    if reader.row.any(cell => not unicode.trim(cell).is_empty()) { return true }
  }

  false
}

fn refuse_dittos(reader: csv.Reader, is_ignored: [Bool]) fails BadInput {
  if is_joined_by_dittos(reader.row, is_ignored) {
    fail BadInput {
      line: reader.line,
      problem: "a ditto mark (\") seems to join this row to the next, so write out what it stands for",
    }
  }
}

// A ditto mark opens a quoted cell, and the next one closes it. That's valid CSV, but the cell
// swallows the rows between them.
fn is_joined_by_dittos(row: [Text], is_ignored: [Bool]) -> Bool {
  var opened = List<Size>()
  for at, cell in row {
    if is_ignored.get(at) == true and follows_ditto(cell) { opened.push(at) }
  }

  if opened.any(at => spans_rows(row[at])) { return true }

  // Two dittos on one line make a cell that ends in a comma, and move the later cells to the left.
  // What joins the rows may then be in any column, or in two.
  pair = opened.first_where(at => row[at].ends_with(",")) else return false
  spans_rows(row[pair + 1..].filter(cell => follows_ditto(cell)).join(""))
}

// True if a cell begins as the text after a ditto mark does, with the end of a cell or of a row.
fn follows_ditto(cell: Str) -> Bool {
  (spaces, rest) = unicode.split_prefix_where(cell, c => c.is_space())
  has_line_break(spaces) or rest.starts_with(",")
}

fn spans_rows(text: Str) -> Bool { text.has(',') and has_line_break(text) }

fn has_line_break(text: Str) -> Bool { text.has('\n') or text.has('\r') }

fn position_of(line: Size, header: [Text], column: Str) -> Size {
  if header.count(name => name == column) > 1 {
    fail BadInput { line, problem: "two columns have the same name" }
  }

  header.find_where(name => name == column)
    else fail BadInput { line, problem: "there's no column named {column}" }
}

fn read_height(line: Size, column: Str, cell: Str) -> Height {
  if Metres.read(cell) is some(metres) and Height.of(metres) is some(height) { return height }
  fail bad_cell(line, column, cell, "a number from -20000 to 20000, with at most 6 decimals")
}

fn read_length(line: Size, cell: Str) -> Length {
  if Kilometres.read(cell) is some(km) and Length.of(km) is some(length) { return length }
  fail bad_cell(
    line,
    "length_km",
    cell,
    "a number above 0 and up to 40000, with at most 6 decimals",
  )
}

fn read_order(line: Size, cell: Str) -> Order {
  Order.from_name(cell.lower_ascii())
    else fail bad_cell(line, "order", cell, "first, second or third")
}

fn bad_cell(line: Size, column: Str, cell: Str, expected: Str) -> BadInput {
  BadInput { line, problem: "{column} is \"{cell}\", but must be {expected}" }
}
