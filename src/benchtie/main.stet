// benchtie [OPTIONS] FIELD_BOOK PUBLISHED_LIST
//
// Reads the two files, and prints the report on their benchmarks. If the options ask for changes,
// it reports on the changed network, and lists the verdicts that differ. With --csv, it prints
// just the benchmarks, and any warnings go to standard error. It writes no file.
import benchtie
import cli
import io
import system
import unix { Stderr }
import benchtie/changes
import benchtie/loading { BadInput }
import benchtie/network { Network }
import benchtie/printing
import benchtie/tolerance { Factor, Millimetres, Order }

// Reports which published benchmark heights agree with the leveling. With --add-runs, --leave-out,
// --retire or --new-tolerance, it also lists the verdicts that those change.
data Options {
  field_book: cli.File,               // CSV with the columns from, to, rise_m, length_km and order
  published_list: cli.File,           // CSV with the columns name and height_m
  tolerances: List<OrderFactor>,      // mm per √km, in place of first=4, second=8 or third=12
  all_runs: Bool,                     // show the check of every run, and not just the suspects
  csv: Bool,                          // print just the benchmarks, as CSV; warnings go to stderr
  added_runs: List<cli.File>,         // add the runs of another field book
  left_out: List<cli.File>,           // leave out the runs that a file lists, as a field book does
  retired: List<Text>,                // retire a benchmark, and the runs that touch it
  new_tolerances: List<OrderFactor>,  // change an order's tolerance
} where not (csv and all_runs), "--csv can't be used with --all-runs"

Options is cli.Cli {
  field_book as "FIELD_BOOK",
  published_list as "PUBLISHED_LIST",
  tolerances as "--tolerance ORDER=MM",
  added_runs as "--add-runs FILE",
  left_out as "--leave-out FILE",
  retired as "--retire NAME",
  new_tolerances as "--new-tolerance ORDER=MM"
}

fn Options.has_changes(self) -> Bool {
  @added_runs.size + @left_out.size + @retired.size + @new_tolerances.size > 0
}

data OrderFactor { order: Order, factor: Factor }

OrderFactor is Shown {
  fn text(self) -> Text { "{@order.name}={@factor}" }
}

OrderFactor is FromText {
  misfit = "must be an order and a factor from 0 to 1000, as in second=6.5"

  fn read(text: Str) -> OrderFactor? {
    (name, digits) = text.cut('=')
    order = try Order.from_name(name.lower_ascii())
    OrderFactor { order, factor: try Factor.of(try Millimetres.read(try digits)) }
  }
}

// The last factor that's given for an order is the one that counts.
fn factor_of(order: Order, given: [OrderFactor]) -> Factor {
  given.last_where(each => each.order == order)?.factor else order.standard_factor
}

// The ways that a run can fail. Each one holds the message for the user.
type Failure = bad_input(Text) | read_failed(Text) | write_failed(Text)

fn load(file: cli.File, apply: fn(Str) fails BadInput) {
  text = io.read_text(file.path()) catch e { fail Failure.read_failed("{e}") }
  apply(text) catch e {
    fail Failure.bad_input("{file.text()}:{e.line}: {e.problem}")
  }
}

// Runs are added first, so that a new run can be left out too, or go with a retired mark. Marks are
// retired last, so that their runs are still there to be left out.
fn assess_changed(take survey: Network, options: Options) -> benchtie.Report {
  for file in options.added_runs { load(file, text => loading.add_runs(edit survey, text)) }
  for file in options.left_out {
    load(file, text => loading.leave_out_runs(edit survey, text))
  }

  for name in Set.of(options.retired) {
    survey.retire(name) catch refusal { fail Failure.bad_input("--retire: {refusal.message()}") }
  }

  factors = options.tolerances + options.new_tolerances
  benchtie.assess(survey, order => factor_of(order, factors))
}

fn run(options: Options) {
  var survey = Network()
  load(options.published_list, text => loading.add_benchmarks(edit survey, text))
  load(options.field_book, text => loading.add_runs(edit survey, text))

  if options.csv {
    print_csv(assess_changed(survey, options))
    return
  }

  before = benchtie.assess(survey, order => factor_of(order, options.tolerances))
  output = if options.has_changes() {
    after = assess_changed(survey, options)
    "{printing.report_text(after, options.all_runs)}\n{printing.changes_text(changes.between(before, after))}"
  } else {
    printing.report_text(before, options.all_runs)
  }

  print_output(output)
}

fn print_csv(report: benchtie.Report) {
  // Standard output gets the library's CSV, and nothing else.
  claim if succeeds { io.printed() == printing.csv_text(report).bytes }

  // No verdict goes out until the warnings have.
  claim before print_output(_) {
    printing.warnings_text(report).is_empty()
      or Stderr.write(printing.warnings_text(report)) returned :done
  }

  warnings = printing.warnings_text(report)
  if not warnings.is_empty() and Stderr.write(warnings) is not :done {
    fail Failure.write_failed("the output is incomplete: its warnings couldn't be written")
  }

  print_output(printing.csv_text(report))
}

fn print_output(output: Str) {
  io.with_stdout(printer => printer(output)) catch e {
    fail Failure.write_failed("the output is incomplete: {e.text()}")
  }
}

// Prints the message on standard error, with any control characters escaped, and returns the code.
fn report_error(exit_code: u8, message: Str) -> u8 {
  io.report(exit_code, "benchtie: {system.unquoted_line(message)}")
}

fn main() -> u8 {
  options = cli.read<Options>("benchtie") catch e { return cli.report(e) }
  run(options) catch failure {
    return match failure {
      :bad_input(message) => report_error(1, message)
      :read_failed(message) => report_error(2, message)
      :write_failed(message) => report_error(3, message)
    }
  }

  0
}
