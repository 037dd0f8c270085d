// Reports as plain text for a surveyor to read, or as CSV for a spreadsheet.

pub module

import unicode
import ./benchtie { Finding, Report, Verdict }
import ./changes { Change, Status }
import ./checking { CheckedRun }
import ./tolerance { Metres, Millimetres }
import ./warnings

// The section on runs is there only if there are suspects, and lists only those, unless `all_runs`
// asks for every run.
pub fn report_text(report: Report, all_runs: Bool = false) -> Text {
  findings = report.findings
  header: List<Text> = [
    "Benchmark", "Part", "Published m", "Adjusted m", "Residual mm", "Tolerance mm", "Verdict",
  ]
  rows = findings.map(each => row_of(each, :report))
  var text =
    unicode.format_table([header] + rows, [:left, :right, :right, :right, :right, :right, :left])

  counts =
    Verdict.all.map(verdict => "{findings.count(each => each.verdict == verdict)} {verdict.name}")
  held = findings.count(each => each.is_held)
  text.add("\n{counts.join(", ")}; {held} held fixed\n")
  text + after_counts(report, all_runs)
}

// Returns what the report says after its counts, which is empty if there's nothing to warn of.
pub fn warnings_text(report: Report) -> Text {
  after_counts(report, all_runs: false).trim_prefix("\n")
}

// A blank line comes before the section on runs, even if no lines about parts do.
fn after_counts(report: Report, all_runs: Bool) -> Text {
  lines = lines_about_parts(report)
  section = section_on_runs(report.runs, all_runs)
  if section.is_empty() { lines } else { "{lines}\n{section}" }
}

fn lines_about_parts(report: Report) -> Text {
  var text = ""
  for part in warnings.contested_parts(report.findings) {
    text.add(
      "In part {part}, several sets tie for largest. Its figures are by the lowest of them.\n"
    )
  }

  for part in warnings.cut_off_parts(report.findings) {
    text.add(
      "Part {part} is joined to no other part, so its marks are confirmed only against each other.\n"
    )
  }

  for run in warnings.overlong_runs(report.runs) {
    text.add("Part {run.part} has a run of {run.observation.length} km, ")
    text.add("from {as_in_table(run.from)} to {as_in_table(run.to)}. ")
    text.add("Check that its lengths aren't in metres.\n")
  }

  text
}

// A table replaces control characters, so that a name can't break a line or drive a terminal.
fn as_in_table(name: Str) -> Text { unicode.format_table([[name]], []).trim_suffix("\n") }

fn section_on_runs(runs: [CheckedRun], all_runs: Bool) -> Text {
  shown = runs.filter(run => all_runs or run.outcome == :suspect)
  if not all_runs and shown.is_empty() { return "" }

  var text = ""
  for part in warnings.parts_in_doubt(runs) {
    text.add("Part {part} has runs that don't close, so its verdicts are in doubt.\n")
  }

  text + table_of_runs(shown)
}

fn table_of_runs(runs: [CheckedRun]) -> Text {
  header: List<Text> = [
    "From", "To", "Part", "Rise m", "Length km", "Misclosure mm", "Allowed mm", "Order", "Check",
  ]
  unicode.format_table([header] + runs.map(row_of_run), [
    :left,
    :left,
    :right,
    :right,
    :right,
    :right,
    :right,
  ])
}

fn row_of_run(run: CheckedRun) -> List<Text> {
  (misclosure, allowed) = if run.closure is some(closure) {
    (Notation.report.signed(closure.misclosure), "{closure.allowance}")
  } else {
    ("-", "-")
  }

  [
    run.from,
    run.to,
    "{run.part}",
    "{run.observation.rise}",
    "{run.observation.length}",
    misclosure,
    allowed,
    run.observation.order.name,
    run.outcome.word,
  ]
}

// How the report and the CSV differ in writing a figure that's absent, or one that's above zero.
table Notation | absent: Str | plus: Str {
  report       | "-"         | "+"
  csv          | ""          | ""
}

fn Notation.height(self, height: Metres?) -> Text {
  if height is some(metres) { "{metres}" } else { @absent }
}

fn Notation.signed(self, figure: Millimetres) -> Text {
  if figure > 0 { "{@plus}{figure}" } else { "{figure}" }
}

// Returns a benchmark's row of the report, or its row of the CSV as far as its verdict.
fn row_of(finding: Finding, notation: Notation) -> List<Text> {
  (residual, allowed): (Text, Text) = if finding.grounds is :compared(comparison) {
    (notation.signed(comparison.residual), "{comparison.tolerance}")
  } else {
    (notation.absent, notation.absent)
  }

  [
    if notation == :csv { csv_name(finding.name) } else { finding.name },
    "{finding.part}",
    notation.height(finding.published),
    notation.height(finding.adjusted),
    residual,
    allowed,
    if notation == :csv { finding.verdict.name } else { verdict_text(finding) },
  ]
}

fn verdict_text(finding: Finding) -> Text {
  Finding { verdict, is_held, .. } = finding
  if not is_held and remark(finding) is some(words) { return "{verdict.name}: {words}" }
  status_text(Status { verdict, is_held })
}

fn status_text(status: Status) -> Text {
  if status.is_held { "{status.verdict.name}, held fixed" } else { status.verdict.name }
}

// The CSV doesn't quote a remark, so none may have a comma.
fn remark(finding: Finding) -> Str? {
  match finding.grounds {
    :compared(_) if warnings.is_contested(finding) => "in only some of the largest sets"
    :compared(_) if finding.is_hanging => "hangs on an unchecked run"
    :compared(_) => none
    :no_height => "no published height"
    :no_run => "no run touches it"
    :no_other_height => "no other height in its part"
  }
}

const csv_header = "name,part,height_m,adjusted_m,residual_mm,tolerance_mm,verdict,held,remark\n"

// Returns a header and a row for each benchmark, which `loading` can read as a published list.
// It has no room for warnings, so show `warnings_text` along with it.
pub fn csv_text(report: Report) -> Text {
  var text = Text(csv_header)
  for finding in report.findings {
    for cell in row_of(finding, :csv) { text.add("{cell},") }
    held = if finding.is_held { "yes" } else { "no" }
    text.add("{held},{remark(finding) else ""}\n")
  }

  text
}

// A `csv.Writer` would also quote a name that starts with a byte-order mark.
fn csv_name(name: Str) -> Text {
  needs_quotes = name.bytes.any(byte => byte is ',' | '"' | '\n' | '\r')
  if needs_quotes { "\"{name.replace(`"`, `""`)}\"" } else { name }
}

pub fn changes_text(changed: [Change]) -> Text {
  if changed.is_empty() { return "No verdict changes.\n" }
  header: List<Text> = ["Changed", "Before", "After"]
  rows: List<List<Text>> = changed.map(change => [
    change.name,
    change.before.map(status_text) else "not listed",
    change.after.map(status_text) else "retired",
  ])
  unicode.format_table([header] + rows, [])
}
