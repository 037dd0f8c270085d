// What the command's tests share. They run the real main on a simulated machine.
import benchtie/tolerance { Order }
import server/scenarios { CommandResult, run_command, write_file }
import ./main

// Runs a test's commands on a machine that starts with no files.
pub fn with_tool(scene: fn()) { scenarios.run(main.main, autostart: false, scene) }

// Saves the two files as `book` and `list`, and runs the command on them.
pub fn run_on(book: Str, list: Str, options: Str = "") -> CommandResult {
  write_file("book", book)
  write_file("list", list)
  run_command("book list {options}")
}

// Surveys.

pub const run_header = "from,to,rise_m,length_km,order\n"

pub const sample_book: Str = embed "../../sample/field_book.csv"
pub const sample_list: Str = embed "../../sample/published.csv"
pub const sample_report: Str = embed "../../sample/report.txt"
pub const sample_new_runs: Str = embed "../../sample/new_runs.csv"

pub fn run_on_sample(options: Str = "") -> CommandResult {
  run_on(sample_book, sample_list, options)
}

// The sample, with the run from DEPOT to BRIDGE 100 mm out.
pub const misbooked_book: Text = sample_book.replace("-3.4830", "-3.5830")

pub const loop_list = "name,height_m\nA,10\nB,11\nC,12\n"

// Four marks in a line, of which D is published 12 mm too high.
pub const four_book: Text = "{run_header}A,B,1,1,first\nB,C,1,1,first\nC,D,1,1,first\n"
pub const four_list = "name,height_m\nA,10\nB,11\nC,12\nD,13.012\n"

pub fn run_on_four(options: Str = "") -> CommandResult { run_on(four_book, four_list, options) }

// Runs the command on a line of marks, whose last three are all published 0.5 m too low.
pub fn run_on_line(options: Str = "") -> CommandResult {
  list = "name,height_m\nA,100\nB,101\nC,102\nD,103\nLINK,\nX,104.5\nY,105.5\nZ,106.5\n"
  ends = ["A,B", "B,C", "C,D", "D,LINK", "LINK,X", "X,Y", "Y,Z"]
  run_on(run_header + ends.map(pair => "{pair},1,1,second\n").join(""), list, options)
}

// Runs the command on three runs between two marks, of which the first is 30 mm off the others.
pub fn run_on_repeats(options: Str) -> CommandResult {
  book = "{run_header}A,B,1,1,first\nA,B,1.03,1,first\nB,A,-1.03,1,first\n"
  run_on(book, "name,height_m\nA,10\nB,11\n", options)
}

// Runs the command on a line of four marks, of which B and D have moved.
pub fn run_on_spur(options: Str = "") -> CommandResult {
  book = "{run_header}A,B,1,1,second\nB,C,1,1,second\nC,D,1,1,second\n"
  run_on(book, "name,height_m\nA,10\nB,11.1\nC,12\nD,13.2\n", options)
}

// Reading what's printed.

// Returns the last paragraph of a command that succeeded.
pub fn ending_of(outcome: CommandResult) -> Text {
  expect outcome.exit_code == 0
  outcome.stdout.split_text("\n\n").last() else panic("a split has a last part")
}

pub fn verdicts_in(outcome: CommandResult) -> List<Text> {
  table = outcome.stdout.cut_text("\n\n").0.lines()
  column = table[0].find_bytes("Verdict") else panic("a report has a column of verdicts")
  table[1..].map(row => Text(row[column..]))
}

// Returns the marks, the figures and the word of each run that's shown.
pub fn checks_in(outcome: CommandResult) -> List<Text> {
  rows = outcome.stdout.lines().map(line => line.words().list())
  rows
    .filter(row => row.size == 9 and Order.from_name(row[7]) is not none)
    .map(row => "{row[0]} {row[1]} {row[5]} {row[6]} {row[8]}")
}

// What's expected.

pub const hanging = "disturbed: hangs on an unchecked run"
pub const doubt_line = "Part 1 has runs that don't close, so its verdicts are in doubt."

pub fn part_line(part: Int) -> Text {
  "Part {part} is joined to no other part, so its marks are confirmed only against each other.\n"
}

// The list of changes when D, of the four marks, comes to agree.
pub const cleared = "Changed  Before     After\nD        disturbed  confirmed, held fixed\n"

pub fn refusal(exit_code: u8, message: Str) -> CommandResult {
  CommandResult { exit_code, stderr: "benchtie: {message}\n" }
}

pub fn already_there(place: Str) -> CommandResult {
  refusal(1, "{place}: every run in this file is already in the network")
}

pub fn bad_rise(place: Str) -> CommandResult {
  refusal(
    1,
    "{place}: rise_m is \"up\", but must be a number from -20000 to 20000, with at most 6 decimals",
  )
}
