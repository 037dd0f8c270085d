import csv
import ./benchtie { assess }
import ./exact { first_marks }
import ./loading
import ./network { Network }
import ./surveys { level_line, leveled, name_at }
import ./tolerance { Height, Length, standard_rule }

test "each unsettled mark says why, and a contested part is pointed out" {
  var survey = level_line([10, 10.006, 10.012, none, 1, 2])
  survey.retire("E")
  survey.add_benchmark("G\u{1b}", none)
  expect report_text(assess(survey, standard_rule)) == """
    Benchmark  Part  Published m  Adjusted m  Residual mm  Tolerance mm  Verdict
    A             1    10.000000   10.003000       -3.000         4.000  unsettled: in only some of the largest sets
    B             1    10.006000   10.003000       +3.000         4.000  confirmed, held fixed
    C             1    10.012000   10.003000       +9.000         4.000  unsettled: in only some of the largest sets
    D             1            -   10.003000            -             -  unsettled: no published height
    F             2     2.000000           -            -             -  unsettled: no run touches it
    G\u{fffd}            3            -           -            -             -  unsettled: no published height

    1 confirmed, 0 disturbed, 5 unsettled; 1 held fixed
    In part 1, several sets tie for largest. Its figures are by the lowest of them.

    """
}

test "a lone height isn't called contested" {
  text = report_text(assess(level_line([10, none]), standard_rule))
  expect text.contains("unsettled: no other height in its part\n")
  expect text.ends_with("0 confirmed, 0 disturbed, 2 unsettled; 0 held fixed\n")
}

fn warning(part: Int) -> Text {
  "In part {part}, several sets tie for largest. Its figures are by the lowest of them."
}

fn cut_off_line(part: Int) -> Text {
  "Part {part} is joined to no other part, so its marks are confirmed only against each other."
}

test "each contested part is pointed out once, and no other" {
  is_contested = [each(false, true), each(false, true), each(false, true)]

  // Three pairs, once the marks between them are retired.
  var survey = level_line(is_contested.flat_map(contested => [
    some(10),
    if contested { 11 } else { 10 },
    none,
  ]))
  for name in ["C", "F", "I"] { survey.retire(name) }

  lines = report_text(assess(survey, standard_rule)).lines()
  expect lines[9..].map(line => Text(line))
    == [1, 2, 3].filter(part => is_contested[part - 1]).map(warning)
      + [1, 2, 3].filter(part => not is_contested[part - 1]).map(cut_off_line)
}

fn doubt_line(part: Int) -> Text {
  "Part {part} has runs that don't close, so its verdicts are in doubt."
}

test "the suspects of all parts are in one table, after the lines about parts" {
  var survey = Network()
  for name in ["A", "B", "C", "D", "E", "F", "G"] {
    survey.add_benchmark(name, if name < "F" { none } else { 10 })
  }

  survey.add_run("A", "D", leveled(1))
  for (from, to) in [("E", "D"), ("B", "C"), ("F", "G")] { survey.add_run(from, to, leveled(0)) }
  survey.add_run("E", "D", leveled(0.1, 3))
  survey.add_run("B", "C", leveled(0.01, 0.25, :second))
  survey.add_run("F", "G", leveled(0))
  expect report_text(assess(survey, standard_rule)).cut_text("\n\n").1 == """
    2 confirmed, 0 disturbed, 5 unsettled; 0 held fixed
    {cut_off_line(3)}

    {doubt_line(1)}
    {doubt_line(2)}
    From  To  Part     Rise m  Length km  Misclosure mm  Allowed mm  Order   Check
    B     C      2   0.000000   1.000000        -10.000       5.657  first   suspect
    B     C      2   0.010000   0.250000        +10.000       5.657  second  suspect
    D     E      1  -0.100000   3.000000       -100.000       8.000  first   suspect
    D     E      1   0.000000   1.000000       +100.000       8.000  first   suspect

    """
}

test "when all runs are asked for, the section is there even if there are none" {
  expect report_text(assess(level_line([10]), standard_rule), all_runs: true).ends_with(
    " held fixed\n\nFrom  To  Part  Rise m  Length km  Misclosure mm  Allowed mm  Order  Check\n"
  )
}

test "a change shows both statuses, and which report lacks the benchmark" {
  confirmed = Status { verdict: :confirmed, is_held: false }
  expect changes_text([
    Change { name: "NEW", before: none, after: Status { verdict: :unsettled, is_held: false } },
    Change { name: "OLD", before: Status { verdict: :disturbed, is_held: false }, after: none },
    Change { name: "PIN", before: confirmed, after: Status { ..confirmed, is_held: true } },
  ]) == """
    Changed  Before      After
    NEW      not listed  unsettled
    OLD      disturbed   retired
    PIN      confirmed   confirmed, held fixed

    """
}

test "a confirmed mark that isn't held is neither called so nor counted" {
  expect report_text(assess(level_line([-0.000001, 0]), standard_rule)) == """
    Benchmark  Part  Published m  Adjusted m  Residual mm  Tolerance mm  Verdict
    A             1    -0.000001   -0.000001        0.000         4.000  confirmed
    B             1     0.000000   -0.000001       +0.001         4.000  confirmed

    2 confirmed, 0 disturbed, 0 unsettled; 0 held fixed

    """
}

// Generated networks have few runs for their marks, so that they're often in several parts.

type Mark = Int where 0 <= it < 8
type Step = Int where 0 <= it <= 2
data DrawnRun { from: Mark, to: Mark, is_short: Bool }

// Each run rises by 5 mm for each of its steps. One that ends where it starts is passed over.
fn report_on(heights: [Height?], runs: [(DrawnRun, Step)]) -> Report {
  var survey = Network()
  for at, height in heights { survey.add_benchmark(name_at(at), height) }
  for (DrawnRun { from, to, is_short }, step) in runs {
    if from == to { continue }
    observation = leveled(Metres.units(step * 5000), if is_short { 0.1 } else { 1 })
    survey.add_run(name_at(from), name_at(to), observation)
  }

  assess(survey, standard_rule)
}

data Drawn { steps: [Step?; 8], runs: [(DrawnRun, Step); 9] }

fn Drawn.report(self) -> Report {
  report_on(@steps.map(step => step.map(count => Height.units(count * 7000 - 7000))), @runs)
}

test "where several parts have runs, no mark is confirmed without the line for its part" (
  steps: [Step?; 8],
  drawn: [DrawnRun; 6],
) {
  runs = drawn.filter(run => run.from != run.to)
  heights = steps.map(step => step.map(count => Height.units(count * 5000)))
  report = report_on(heights, runs.map(run => (run, 0)))
  firsts = first_marks(8, runs.map(run => surveys.run(run.from, run.to)))
  is_divided = runs.any(run => firsts[run.from] != firsts[runs[0].from])
  var expected = List<Text>()
  for part in 1..=8 {
    if is_divided
        and report.findings.any(each => each.part == part and each.verdict == :confirmed) {
      expected.push("{cut_off_line(part)}\n")
    }
  }

  // They end the report, and there are no others.
  for text in [report_text(report), warnings_text(report)] {
    expect text.ends_with(expected.join("")) and text.count("is joined to") == expected.size
  }
}

test "no part has a run that doesn't close without the warning and a suspect" (
  drawn: [(DrawnRun, Step); 9],
  all_runs: Bool,
) {
  report = report_on(List.filled(8, none), drawn)
  lines = report_text(report, all_runs).lines()
  for part in 1..=8 {
    closures = report.runs.filter(run => run.part == part).filter_map(run => run.closure)
    is_in_doubt = closures.any(closure => closure.misclosure.abs() > closure.allowance)
    expect lines.has(doubt_line(part)) == is_in_doubt
    expect lines.any(line => line.ends_with("  suspect") and line.words().get(2) == "{part}")
      == is_in_doubt
  }
}

// Few lengths are drawn, so that a part's longest runs often tie.
const lengths: List<Length> = [1, 100, 100.000001, 3800]

type LengthChoice = Int where 0 <= it < 4

test "no part has a run of more than 100 km without the warning, as the table shows that run" (
  steps: [Step?; 8],
  drawn: [(Mark, Mark, Step, LengthChoice); 7],
) {
  // The table replaces the control characters in a name, and drops its direction marks.
  names = ["A", "B\u{1b}", "C\nC", "D\u{200e}", "E", "F", "G", "H"]
  var survey = Network()
  for at, step in steps {
    survey.add_benchmark(names[at], step.map(metres => Height(metres)))
  }

  for (from, to, rise, length) in drawn {
    if from != to {
      survey.add_run(names[from], names[to], leveled(Height(rise), lengths[length]))
    }
  }

  report = assess(survey, standard_rule)
  whole = report_text(report, all_runs: true)
  rows = whole.lines().last_items(report.runs.size).map(line => line.words().list())
  var expected = ""
  for part in 1..=8 {
    for length in ["3800.000000", "100.000001"] {
      row = rows.first_where(cells => cells[2] == "{part}" and cells[4] == length) else continue
      expected.add("Part {part} has a run of {length} km, from {row[0]} to {row[1]}. ")
      expected.add("Check that its lengths aren't in metres.\n")
      break
    }
  }

  // They end the lines about parts, and there are no others.
  for text in [whole, report_text(report), warnings_text(report)] {
    expect text.count("has a run of") == expected.count("\n")
    expect text.ends_with(expected) or text.contains("{expected}\n")
  }

  expect "{whole.split_text("\n\n").list()[1]}\n".ends_with(expected)
}

// The CSV.

test "the CSV has no plus signs, an empty cell for each dash, and each mark's remark" {
  var survey = level_line([10, 10.006, 10.012, none, 1, -2, none, 3, 4])
  for name in ["E", "H"] { survey.retire(name) }
  expect csv_text(assess(survey, standard_rule)) == """
    name,part,height_m,adjusted_m,residual_mm,tolerance_mm,verdict,held,remark
    A,1,10.000000,10.003000,-3.000,4.000,unsettled,no,in only some of the largest sets
    B,1,10.006000,10.003000,3.000,4.000,confirmed,yes,
    C,1,10.012000,10.003000,9.000,4.000,unsettled,no,in only some of the largest sets
    D,1,,10.003000,,,unsettled,no,no published height
    F,2,-2.000000,-2.000000,,,unsettled,no,no other height in its part
    G,2,,-2.000000,,,unsettled,no,no published height
    I,3,4.000000,,,,unsettled,no,no run touches it

    """
}

fn csv_of_lone_mark(name: Str) -> Text {
  var survey = Network()
  survey.add_benchmark(name, none)
  csv_text(assess(survey, standard_rule))
}

test "a name is quoted if it has a comma, a quote or a line break" {
  (name, cell) =
    each(("a,b", `"a,b"`), (`"a"`, `"""a"""`), ("a\nb", "\"a\nb\""), ("a\rb", "\"a\rb\""))

  expect csv_of_lone_mark(name) == "{csv_header}{cell},1,,,,,unsettled,no,no published height\n"
}

test "any other name is written just as it is" {
  name = each(
    "BM 7",
    "-",
    "+1",
    "=A1",
    "007",
    "a;b",
    "a\tb",
    "G\u{1b}",
    "\u{feff}A",
    "Église",
    "\u{200b}",
  )
  expect csv_of_lone_mark(name) == "{csv_header}{name},1,,,,,unsettled,no,no published height\n"
}

test "the warnings are all that the report has after its counts" (drawn: Drawn) {
  report = drawn.report()
  lines = report_text(report).lines()
  expect lines[10].ends_with(" held fixed")
  expect warnings_text(report) == lines[11..].map(line => "{line}\n").join("").trim_prefix("\n")
}

test "each row of the CSV has what the table has" (drawn: Drawn) {
  report = drawn.report()
  var expected = Text(csv_header)
  for line in report_text(report).lines()[1..=8] {
    words = line.words().list()
    figures = words[..6].map(word => if word == "-" { "" } else { word.trim_prefix("+") })
    held = if line.ends_with(", held fixed") { "yes" } else { "no" }
    after_colon = line.cut_text(": ").1 else ""
    verdict = words[6].trim_suffix(",").trim_suffix(":")
    expected.add("{figures.join(",")},{verdict},{held},{after_colon}\n")
  }

  expect csv_text(report) == expected
}

test "a name that a file couldn't hold is refused, and the others come back from the CSV" {
  var survey = level_line([10])
  for name in ["", " ", " A", "B\n", "B\u{a0}"] {
    expect survey.add_benchmark(name, 11) fails :bad_name(_)
    expect survey.listing() == level_line([10]).listing()
  }

  for name in ["BM 1", "BM\u{a0}1"] { survey.add_benchmark(name, 11) }
  var read_back = Network()
  loading.add_benchmarks(edit read_back, csv_text(assess(survey, standard_rule)))
  expect read_back.listing().marks.map(mark => mark.name) == ["A", "BM 1", "BM\u{a0}1"]
}

// What a CSV reader or a spreadsheet might take for something other than part of a name.
const awkward: List<Text> = [
  ",",
  `"`,
  "\n",
  "\r",
  " ",
  "\t",
  "\u{feff}",
  "\u{0}",
  "=",
  "\\",
  "é",
  "\u{a0}",
  "\u{200b}",
]

type Awkward = Int where 0 <= it < 13
data Listed { start: List<Awkward>, middle: Text, end: List<Awkward>, height: Height? }

fn spelled(characters: [Awkward]) -> Text { characters.map(at => awkward[at]).join("") }

test "the CSV reads back as the same published list, whatever the names are" (marks: List<Listed>) {
  var survey = Network()
  for Listed { start, middle, end, height } in marks {
    // Whichever names the library accepts have to come back.
    name = spelled(start) + middle + spelled(end)
    for spelling in [name, "x{name}x"] {
      survey.add_benchmark(spelling, height) catch _ {}
    }
  }

  text = csv_text(assess(survey, standard_rule))
  expect csv.rows(text, ',')[1..].map(row => row[0])
    == survey.listing().marks.map(mark => mark.name)

  var read_back = Network()
  loading.add_benchmarks(edit read_back, text)
  expect read_back.listing() == survey.listing()
}
