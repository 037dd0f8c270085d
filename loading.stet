// Reads the published list and the field book, which are both CSV with a header row.

pub module

part loading_rows

import csv
import unicode
import ./dittos
import ./network { BookedRun, Network, Observation, Refusal }
import ./tolerance { Height, Kilometres, Length, Metres, Order }

pub data BadInput { line: Size, problem: Text }

// Adds the benchmarks in the columns `name` and `height_m`. A blank height means that none is
// published. If it fails, it adds none.
pub fn add_benchmarks(edit survey: Network, published_list: Str) fails BadInput {
  claim if fails { identical(survey, old survey) }

  var extended = survey
  for Row { line, cells } in rows_of(published_list, ["name", "height_m"]) {
    [name, height] = cells else panic("a row has a cell for each column")
    if name.is_empty() { fail BadInput { line, problem: "the name is blank" } }
    published: Height? = if height.is_empty() {
      none
    } else {
      read_height(line, "height_m", height)
    }

    extended.add_benchmark(name, published) catch refusal { fail refused(line, refusal) }
  }

  survey = extended
}

// Adds the runs in the columns `from`, `to`, `rise_m`, `length_km` and `order`. If it fails, it
// adds none. It refuses a file whose runs are all there already, since each would check itself.
pub fn add_runs(edit survey: Network, field_book: Str) fails BadInput {
  claim if fails { identical(survey, old survey) }

  rows = run_rows(field_book)
  var extended = survey, booked = List<BookedRun>()
  for row in rows {
    run = read_run(row)
    extended.add_run(run.from, run.to, run.observation) catch refusal {
      fail refused(row.line, refusal)
    }

    booked.push(run)
  }

  if rows.first() is some(first) and survey.has_all(booked) {
    fail BadInput { line: first.line, problem: "every run in this file is already in the network" }
  }

  survey = extended
}

// Takes out one run for each row of a file that has a field book's form. If it fails, it takes out
// none.
pub fn leave_out_runs(edit survey: Network, field_book: Str) fails BadInput {
  claim if fails { identical(survey, old survey) }

  var reduced = survey
  for row in run_rows(field_book) {
    run = read_run(row)
    reduced.leave_out(run.from, run.to, run.observation) catch refusal {
      fail refused(row.line, refusal)
    }
  }

  survey = reduced
}

fn refused(line: Size, refusal: Refusal) -> BadInput {
  BadInput { line, problem: refusal.message() }
}

// The rows are left unread, so that a run that the network refuses is named ahead of a bad figure
// in a later row.
fn run_rows(field_book: Str) -> List<Row> {
  rows_of(field_book, ["from", "to", "rise_m", "length_km", "order"])
}

fn read_run(row: Row) -> BookedRun {
  [from, to, rise, length, order] = row.cells else panic("a row has a cell for each column")
  observation = Observation {
    rise: read_height(row.line, "rise_m", rise),
    length: read_length(row.line, length),
    order: read_order(row.line, order),
  }

  BookedRun { from, to, observation }
}

fn read_height(line: Size, column: Str, cell: Str) -> Height {
  if Metres.read(cell) is some(metres) and Height.of(metres) is some(height) { return height }
  fail bad_cell(line, column, cell, "a number from -20000 to 20000, with at most 6 decimals")
}

fn read_length(line: Size, cell: Str) -> Length {
  if Kilometres.read(cell) is some(km) and Length.of(km) is some(length) { return length }
  fail bad_cell(
    line,
    "length_km",
    cell,
    "a number above 0 and up to 40000, with at most 6 decimals",
  )
}

fn read_order(line: Size, cell: Str) -> Order {
  Order.from_name(cell.lower_ascii())
    else fail bad_cell(line, "order", cell, "first, second or third")
}

fn bad_cell(line: Size, column: Str, cell: Str, expected: Str) -> BadInput {
  BadInput { line, problem: "{column} is \"{cell}\", but must be {expected}" }
}
