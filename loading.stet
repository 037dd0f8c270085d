// Reads the published list and the field book, which are both CSV with a header row.

pub module

part loading_rows

import csv
import unicode
import ./dittos
import ./network { BookedRun, Network, Observation, Refusal }
import ./tolerance { Height, Kilometres, Length, Metres, Order }

pub data BadInput { line: Size, problem: Text }

// Adds the benchmarks in the columns `name` and `height_m`. A blank height means that none is
// published. If it fails, it adds none.
pub fn add_benchmarks(edit survey: Network, published_list: Str) fails BadInput {
  claim if fails { identical(survey, old survey) }

  var extended = survey
  for Row { line, cells } in rows_of(published_list, ["name", "height_m"]) {
    if cells[0].is_empty() { fail BadInput { line, problem: "the name is blank" } }
    height: Height? = if cells[1].is_empty() {
      none
    } else {
      read_height(line, "height_m", cells[1])
    }

    extended.add_benchmark(cells[0], height) catch refusal {
      fail BadInput { line, problem: refusal.message() }
    }
  }

  survey = extended
}

// Adds the runs in the columns `from`, `to`, `rise_m`, `length_km` and `order`. If it fails, it
// adds none. It refuses a file whose runs are all there already, since each would check itself.
pub fn add_runs(edit survey: Network, field_book: Str) fails BadInput {
  claim if fails { identical(survey, old survey) }

  rows = run_rows(field_book)
  var extended = survey, booked = List<BookedRun>()
  each_run(rows, (from, to, observation) => {
    extended.add_run(from, to, observation)
    booked.push(BookedRun { from, to, observation })
  })

  if rows.first() is some(first) and survey.has_all(booked) {
    fail BadInput { line: first.line, problem: "every run in this file is already in the network" }
  }

  survey = extended
}

// Takes out one run for each row of a file that has a field book's form. If it fails, it takes out
// none.
pub fn leave_out_runs(edit survey: Network, field_book: Str) fails BadInput {
  claim if fails { identical(survey, old survey) }

  var reduced = survey
  each_run(
    run_rows(field_book),
    (from, to, observation) => reduced.leave_out(from, to, observation),
  )
  survey = reduced
}

fn run_rows(field_book: Str) -> List<Row> {
  rows_of(field_book, ["from", "to", "rise_m", "length_km", "order"])
}

fn each_run(rows: [Row], change: fn(Str, Str, Observation) fails Refusal) fails BadInput {
  for Row { line, cells } in rows {
    observation = Observation {
      rise: read_height(line, "rise_m", cells[2]),
      length: read_length(line, cells[3]),
      order: read_order(line, cells[4]),
    }

    change(cells[0], cells[1], observation) catch refusal {
      fail BadInput { line, problem: refusal.message() }
    }
  }
}

fn read_height(line: Size, column: Str, cell: Str) -> Height {
  if Metres.read(cell) is some(metres) and Height.of(metres) is some(height) { return height }
  fail bad_cell(line, column, cell, "a number from -20000 to 20000, with at most 6 decimals")
}

fn read_length(line: Size, cell: Str) -> Length {
  if Kilometres.read(cell) is some(km) and Length.of(km) is some(length) { return length }
  fail bad_cell(
    line,
    "length_km",
    cell,
    "a number above 0 and up to 40000, with at most 6 decimals",
  )
}

fn read_order(line: Size, cell: Str) -> Order {
  Order.from_name(cell.lower_ascii())
    else fail bad_cell(line, "order", cell, "first, second or third")
}

fn bad_cell(line: Size, column: Str, cell: Str, expected: Str) -> BadInput {
  BadInput { line, problem: "{column} is \"{cell}\", but must be {expected}" }
}
