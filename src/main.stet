// benchtie FIELD_BOOK PUBLISHED_LIST
//
// Reads the two files, and prints the report on their benchmarks.
import cli
import io
import system
import ./assessment
import ./loading { BadInput }
import ./network { Network }
import ./printing
import ./tolerance

// Reports which published benchmark heights agree with the leveling.
data Options {
  field_book: cli.File,      // CSV with the columns from, to, rise_m, length_km and order
  published_list: cli.File,  // CSV with the columns name and height_m
}

Options is cli.Cli {
  field_book as "FIELD_BOOK", published_list as "PUBLISHED_LIST"
}

// The ways that a run can fail. Each one holds the message for the user.
type Failure = bad_input(Text) | read_failed(Text) | write_failed(Text)

fn load(file: cli.File, add: fn(Str) fails BadInput) {
  text = io.read_text(file.path()) catch e { fail Failure.read_failed("{e}") }
  add(text) catch e {
    fail Failure.bad_input("{file.text()}:{e.line}: {e.problem}")
  }
}

fn run(options: Options) {
  var survey = Network()
  load(options.published_list, text => loading.add_benchmarks(edit survey, text))
  load(options.field_book, text => loading.add_runs(edit survey, text))

  output = printing.report_text(assessment.assess(survey, tolerance.standard_rule))
  io.with_stdout(printer => printer(output)) catch e {
    fail Failure.write_failed("the output is incomplete: {e.text()}")
  }
}

// Prints the message on standard error, with any control characters escaped, and returns the code.
fn report_error(exit_code: u8, message: Str) -> u8 {
  io.report(exit_code, "benchtie: {system.unquoted_line(message)}")
}

fn main() -> u8 {
  options = cli.read<Options>("benchtie") catch e { return cli.report(e) }
  run(options) catch failure {
    return match failure {
      :bad_input(message) => report_error(1, message)
      :read_failed(message) => report_error(2, message)
      :write_failed(message) => report_error(3, message)
    }
  }

  0
}
