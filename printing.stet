// Reports as plain text for a surveyor to read, or as CSV for a spreadsheet.

pub module

import unicode
import ./benchtie { Finding, Report, Verdict }
import ./changes { Change, Status }
import ./checking { CheckedRun }
import ./tolerance { Metres, Millimetres }
import ./warnings

// The section on runs is there only if there are suspects, and lists only those, unless `all_runs`
// asks for every run.
pub fn report_text(report: Report, all_runs: Bool = false) -> Text {
  findings = report.findings
  header: List<Text> = [
    "Benchmark", "Part", "Published m", "Adjusted m", "Residual mm", "Tolerance mm", "Verdict",
  ]
  table = unicode.format_table([header] + findings.map(row_of), [
    :left,
    :right,
    :right,
    :right,
    :right,
    :right,
    :left,
  ])

  counts =
    Verdict.all.map(verdict => "{findings.count(each => each.verdict == verdict)} {verdict.name}")
  held = findings.count(each => each.is_held)
  text = "{table}\n{counts.join(", ")}; {held} held fixed\n{lines_about_parts(report)}"
  section = section_on_runs(report.runs, all_runs)
  if section.is_empty() { text } else { "{text}\n{section}" }
}

// Returns what the report says after its counts, which is empty if there's nothing to warn of.
pub fn warnings_text(report: Report) -> Text {
  lines = lines_about_parts(report)
  section = section_on_runs(report.runs, all_runs: false)
  if lines.is_empty() or section.is_empty() { lines + section } else { "{lines}\n{section}" }
}

fn lines_about_parts(report: Report) -> Text {
  var text = ""
  for part in warnings.contested_parts(report.findings) {
    text.add(
      "In part {part}, several sets tie for largest. Its figures are by the lowest of them.\n"
    )
  }

  for part in warnings.cut_off_parts(report.findings) {
    text.add(
      "Part {part} is joined to no other part, so its marks are confirmed only against each other.\n"
    )
  }

  for run in warnings.overlong_runs(report.runs) {
    text.add("Part {run.part} has a run of {run.observation.length} km, ")
    text.add("from {as_in_table(run.from)} to {as_in_table(run.to)}. ")
    text.add("Check that its lengths aren't in metres.\n")
  }

  text
}

// A table replaces control characters, so that a name can't break a line or drive a terminal.
fn as_in_table(name: Str) -> Text { unicode.format_table([[name]], []).trim_suffix("\n") }

fn section_on_runs(runs: [CheckedRun], all_runs: Bool) -> Text {
  shown = runs.filter(run => all_runs or run.outcome == :suspect)
  if not all_runs and shown.is_empty() { return "" }

  var text = ""
  for part in warnings.parts_in_doubt(runs) {
    text.add("Part {part} has runs that don't close, so its verdicts are in doubt.\n")
  }

  text + table_of_runs(shown)
}

fn table_of_runs(runs: [CheckedRun]) -> Text {
  header: List<Text> = [
    "From", "To", "Part", "Rise m", "Length km", "Misclosure mm", "Allowed mm", "Order", "Check",
  ]
  unicode.format_table([header] + runs.map(row_of_run), [
    :left,
    :left,
    :right,
    :right,
    :right,
    :right,
    :right,
  ])
}

fn row_of_run(run: CheckedRun) -> List<Text> {
  (misclosure, allowed) = if run.closure is some(closure) {
    (signed(closure.misclosure), "{closure.allowance}")
  } else {
    ("-", "-")
  }

  [
    run.from,
    run.to,
    "{run.part}",
    "{run.observation.rise}",
    "{run.observation.length}",
    misclosure,
    allowed,
    run.observation.order.name,
    run.outcome.word,
  ]
}

fn row_of(finding: Finding) -> List<Text> {
  (residual, allowed) = if finding.grounds is :compared(comparison) {
    (signed(comparison.residual), "{comparison.tolerance}")
  } else {
    ("-", "-")
  }

  [
    finding.name,
    "{finding.part}",
    height_text(finding.published, absent: "-"),
    height_text(finding.adjusted, absent: "-"),
    residual,
    allowed,
    verdict_text(finding),
  ]
}

fn verdict_text(finding: Finding) -> Text {
  verdict = finding.verdict.name
  if finding.is_held { return "{verdict}, held fixed" }
  if remark(finding) is some(words) { "{verdict}: {words}" } else { verdict }
}

// The CSV doesn't quote a remark, so none may have a comma.
fn remark(finding: Finding) -> Str? {
  match finding.grounds {
    :compared(_) if warnings.is_contested(finding) => "in only some of the largest sets"
    :compared(_) if finding.is_hanging => "hangs on an unchecked run"
    :compared(_) => none
    :no_height => "no published height"
    :no_run => "no run touches it"
    :no_other_height => "no other height in its part"
  }
}

fn height_text(height: Metres?, absent: Str) -> Text {
  if height is some(metres) { "{metres}" } else { absent }
}

fn signed(residual: Millimetres) -> Text {
  if residual > 0 { "+{residual}" } else { "{residual}" }
}

const csv_header = "name,part,height_m,adjusted_m,residual_mm,tolerance_mm,verdict,held,remark\n"

// Returns a header and a row for each benchmark, which `loading` can read as a published list.
// It has no room for warnings, so show `warnings_text` along with it.
pub fn csv_text(report: Report) -> Text { csv_header + report.findings.map(csv_row).join("") }

fn csv_row(finding: Finding) -> Text {
  (residual, allowed) = if finding.grounds is :compared(comparison) {
    ("{comparison.residual}", "{comparison.tolerance}")
  } else {
    ("", "")
  }

  cells: List<Text> = [
    name_cell(finding.name),
    "{finding.part}",
    height_text(finding.published, absent: ""),
    height_text(finding.adjusted, absent: ""),
    residual,
    allowed,
    finding.verdict.name,
    if finding.is_held { "yes" } else { "no" },
    remark(finding) else "",
  ]
  "{cells.join(",")}\n"
}

// A `csv.Writer` would also quote a name that starts with a byte-order mark.
fn name_cell(name: Str) -> Text {
  needs_quotes = name.bytes.any(byte => byte is ',' | '"' | '\n' | '\r')
  if needs_quotes { "\"{name.replace(`"`, `""`)}\"" } else { name }
}

pub fn changes_text(changed: [Change]) -> Text {
  if changed.is_empty() { return "No verdict changes.\n" }
  header: List<Text> = ["Changed", "Before", "After"]
  rows: List<List<Text>> = changed.map(change => [
    change.name,
    status_text(change.before, absent: "not listed"),
    status_text(change.after, absent: "retired"),
  ])
  unicode.format_table([header] + rows, [])
}

fn status_text(status: Status?, absent: Str) -> Text {
  Status { verdict, is_held } = status else return absent
  if is_held { "{verdict.name}, held fixed" } else { verdict.name }
}
