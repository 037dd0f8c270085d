// Reports as plain text for a surveyor to read, or as CSV for a spreadsheet.

pub module

import unicode
import ./benchtie { Finding, Report, Verdict }
import ./changes { Change, Status }
import ./checking { CheckedRun }
import ./tolerance { Length, Metres, Millimetres }

// The section on runs is there only if there are suspects, and lists only those, unless `all_runs`
// asks for every run.
pub fn report_text(report: Report, all_runs: Bool = false) -> Text {
  findings = report.findings
  header: List<Text> = [
    "Benchmark", "Part", "Published m", "Adjusted m", "Residual mm", "Tolerance mm", "Verdict",
  ]
  table = unicode.format_table([header] + findings.map(row_of), [
    :left,
    :right,
    :right,
    :right,
    :right,
    :right,
    :left,
  ])

  counts =
    Verdict.all.map(verdict => "{findings.count(each => each.verdict == verdict)} {verdict.name}")
  held = findings.count(each => each.is_held)
  text = "{table}\n{counts.join(", ")}; {held} held fixed\n{lines_about_parts(report)}"
  section = section_on_runs(report.runs, all_runs)
  if section.is_empty() { text } else { "{text}\n{section}" }
}

// Returns what the report says after its counts, which is empty if there's nothing to warn of.
pub fn warnings_text(report: Report) -> Text {
  lines = lines_about_parts(report)
  section = section_on_runs(report.runs, all_runs: false)
  if lines.is_empty() or section.is_empty() { lines + section } else { "{lines}\n{section}" }
}

fn lines_about_parts(report: Report) -> Text {
  findings = report.findings
  var text = ""

  // Another of the largest sets would give other heights, so nobody should build on these unwarned.
  tied_parts = Set.of(findings.filter(is_contested).map(each => each.part))
  for part in tied_parts.keys().sorted() {
    text.add(
      "In part {part}, several sets tie for largest. Its figures are by the lowest of them.\n"
    )
  }

  // All of a part's marks may be out by the same amount, and nothing in the report would show it.
  for part in cut_off_parts(findings) {
    text.add(
      "Part {part} is joined to no other part, so its marks are confirmed only against each other.\n"
    )
  }

  // Lengths in metres make the tolerances so loose that a mark that has moved can be held fixed.
  for run in overlong_runs(report.runs) {
    text.add("Part {run.part} has a run of {run.observation.length} km, ")
    text.add("from {as_in_table(run.from)} to {as_in_table(run.to)}. ")
    text.add("Check that its lengths aren't in metres.\n")
  }

  text
}

// A table replaces control characters, so that a name can't break a line or drive a terminal.
fn as_in_table(name: Str) -> Text { unicode.format_table([[name]], []).trim_suffix("\n") }

const longest_likely_run: Length = 100

// True if no run in its part is longer than the one at `at`, and none before it is as long.
spec fn is_first_longest(runs: [CheckedRun], at: Int) -> Bool {
  0 <= at < runs.size and every position, other in runs {
    other.part != runs[at].part
      or other.observation.length < runs[at].observation.length
      or (other.observation.length == runs[at].observation.length and position >= at)
  }
}

// Returns the longest run of each part that has an unlikely one, in order of part.
fn overlong_runs(runs: [CheckedRun]) -> List<CheckedRun> {
  claim every run in runs {
    if run.observation.length > 100 { result.any(picked => picked.part == run.part) }
  }

  claim every picked in result {
    picked.observation.length > 100
      and any at in 0..runs.size { runs[at] == picked and is_first_longest(runs, at) }
  }

  claim every later in 0..result.size {
    every earlier in 0..later { result[earlier].part < result[later].part }
  }

  var longest = Map<Size, Size>()
  for at, run in runs {
    invariant every part, best in longest {
      is_first_longest(runs[..at], best)
        and runs[best].part == part
        and runs[best].observation.length > 100
    }

    invariant every done in 0..at {
      if runs[done].observation.length > 100 { longest.has(runs[done].part) }
    }

    to_beat =
      longest.get(run.part).map(best => runs[best].observation.length) else longest_likely_run
    if run.observation.length > to_beat { longest[run.part] = at }
  }

  longest.keys().sorted().map(part => runs[longest[part]])
}

fn section_on_runs(runs: [CheckedRun], all_runs: Bool) -> Text {
  shown = runs.filter(run => all_runs or run.outcome == :suspect)
  if not all_runs and shown.is_empty() { return "" }

  var text = ""
  for part in parts_in_doubt(runs) {
    text.add("Part {part} has runs that don't close, so its verdicts are in doubt.\n")
  }

  text + table_of_runs(shown)
}

// Returns the parts that have a suspect, in order.
fn parts_in_doubt(runs: [CheckedRun]) -> List<Size> {
  claim every part: Size {
    result.has(part) == runs.any(run => run.part == part and run.outcome == :suspect)
  }

  claim every later in 0..result.size {
    every earlier in 0..later { result[earlier] < result[later] }
  }

  Set.of(runs.filter(run => run.outcome == :suspect).map(run => run.part)).keys().sorted()
}

fn table_of_runs(runs: [CheckedRun]) -> Text {
  header: List<Text> = [
    "From", "To", "Part", "Rise m", "Length km", "Misclosure mm", "Allowed mm", "Order", "Check",
  ]
  unicode.format_table([header] + runs.map(row_of_run), [
    :left,
    :left,
    :right,
    :right,
    :right,
    :right,
    :right,
  ])
}

fn row_of_run(run: CheckedRun) -> List<Text> {
  (misclosure, allowed) = if run.closure is some(closure) {
    (signed(closure.misclosure), "{closure.allowance}")
  } else {
    ("-", "-")
  }

  [
    run.from,
    run.to,
    "{run.part}",
    "{run.observation.rise}",
    "{run.observation.length}",
    misclosure,
    allowed,
    run.observation.order.name,
    run.outcome.word,
  ]
}

// A part is connected, and a run joins two different marks, so it has runs if it has two marks.
spec fn has_runs(findings: [Finding], part: Size) -> Bool {
  findings.count(each => each.part == part) >= 2
}

spec fn is_divided(findings: [Finding]) -> Bool {
  any a in findings {
    any b in findings {
      a.part != b.part and has_runs(findings, a.part) and has_runs(findings, b.part)
    }
  }
}

// If two or more parts have runs, returns those that have a confirmed mark, in order.
fn cut_off_parts(findings: [Finding]) -> List<Size> {
  claim every part: Size {
    result.has(part)
      == (is_divided(findings)
        and findings.any(each => each.part == part and each.verdict == :confirmed))
  }

  claim every later in 0..result.size {
    every earlier in 0..later { result[earlier] < result[later] }
  }

  var mark_counts = Map<Size, Int>()
  for done, finding in findings {
    invariant every part: Size {
      (mark_counts.get(part) else 0) == findings[..done].count(each => each.part == part)
    }

    mark_counts.increment(finding.part)
  }

  with_runs = findings.filter(each => mark_counts[each.part] >= 2)
  prove every finding in with_runs { findings.has(finding) and has_runs(findings, finding.part) }
  if with_runs.all(each => each.part == with_runs[0].part) { return [] }
  prove is_divided(findings)
  Set.of(findings.filter(each => each.verdict == :confirmed).map(each => each.part)).keys().sorted()
}

fn is_contested(finding: Finding) -> Bool {
  finding.verdict == :unsettled and finding.grounds is :compared(_)
}

fn row_of(finding: Finding) -> List<Text> {
  (residual, allowed) = if finding.grounds is :compared(comparison) {
    (signed(comparison.residual), "{comparison.tolerance}")
  } else {
    ("-", "-")
  }

  [
    finding.name,
    "{finding.part}",
    height_text(finding.published, absent: "-"),
    height_text(finding.adjusted, absent: "-"),
    residual,
    allowed,
    verdict_text(finding),
  ]
}

fn verdict_text(finding: Finding) -> Text {
  verdict = finding.verdict.name
  if finding.is_held { return "{verdict}, held fixed" }
  if remark(finding) is some(words) { "{verdict}: {words}" } else { verdict }
}

// The CSV doesn't quote a remark, so none may have a comma.
fn remark(finding: Finding) -> Str? {
  match finding.grounds {
    :compared(_) if is_contested(finding) => "in only some of the largest sets"
    :compared(_) if finding.is_hanging => "hangs on an unchecked run"
    :compared(_) => none
    :no_height => "no published height"
    :no_run => "no run touches it"
    :no_other_height => "no other height in its part"
  }
}

fn height_text(height: Metres?, absent: Str) -> Text {
  if height is some(metres) { "{metres}" } else { absent }
}

fn signed(residual: Millimetres) -> Text {
  if residual > 0 { "+{residual}" } else { "{residual}" }
}

const csv_header = "name,part,height_m,adjusted_m,residual_mm,tolerance_mm,verdict,held,remark\n"

// Returns a header and a row for each benchmark, which `loading` can read as a published list.
// It has no room for warnings, so show `warnings_text` along with it.
pub fn csv_text(report: Report) -> Text { csv_header + report.findings.map(csv_row).join("") }

fn csv_row(finding: Finding) -> Text {
  (residual, allowed) = if finding.grounds is :compared(comparison) {
    ("{comparison.residual}", "{comparison.tolerance}")
  } else {
    ("", "")
  }

  cells: List<Text> = [
    name_cell(finding.name),
    "{finding.part}",
    height_text(finding.published, absent: ""),
    height_text(finding.adjusted, absent: ""),
    residual,
    allowed,
    finding.verdict.name,
    if finding.is_held { "yes" } else { "no" },
    remark(finding) else "",
  ]
  "{cells.join(",")}\n"
}

// A `csv.Writer` would also quote a name that starts with a byte-order mark.
fn name_cell(name: Str) -> Text {
  needs_quotes = name.bytes.any(byte => byte is ',' | '"' | '\n' | '\r')
  if needs_quotes { "\"{name.replace(`"`, `""`)}\"" } else { name }
}

pub fn changes_text(changed: [Change]) -> Text {
  if changed.is_empty() { return "No verdict changes.\n" }
  header: List<Text> = ["Changed", "Before", "After"]
  rows: List<List<Text>> = changed.map(change => [
    change.name,
    status_text(change.before, absent: "not listed"),
    status_text(change.after, absent: "retired"),
  ])
  unicode.format_table([header] + rows, [])
}

fn status_text(status: Status?, absent: Str) -> Text {
  Status { verdict, is_held } = status else return absent
  if is_held { "{verdict.name}, held fixed" } else { verdict.name }
}
