// Reports as plain text, for a surveyor to read.

pub module

import unicode
import ./benchtie { Finding, Report, Verdict }
import ./changes { Change, Status }
import ./tolerance { Metres, Millimetres }

pub fn report_text(report: Report) -> Text {
  findings = report.findings
  header: List<Text> = [
    "Benchmark", "Part", "Published m", "Adjusted m", "Residual mm", "Tolerance mm", "Verdict",
  ]
  table = unicode.format_table([header] + findings.map(row_of), [
    :left,
    :right,
    :right,
    :right,
    :right,
    :right,
    :left,
  ])

  counts =
    Verdict.all.map(verdict => "{findings.count(each => each.verdict == verdict)} {verdict.name}")
  held = findings.count(each => each.is_held)
  var text = "{table}\n{counts.join(", ")}; {held} held fixed\n"

  // Another of the largest sets would give other heights, so nobody should build on these unwarned.
  tied_parts = Set.of(findings.filter(is_contested).map(each => each.part))
  for part in tied_parts.keys().sorted() {
    text.add(
      "In part {part}, several sets tie for largest. Its figures are by the lowest of them.\n"
    )
  }

  text
}

fn is_contested(finding: Finding) -> Bool {
  finding.verdict == :unsettled and finding.grounds is :compared(_)
}

fn row_of(finding: Finding) -> List<Text> {
  (residual, allowed) = if finding.grounds is :compared(comparison) {
    (signed(comparison.residual), "{comparison.tolerance}")
  } else {
    ("-", "-")
  }

  [
    finding.name,
    "{finding.part}",
    height_text(finding.published),
    height_text(finding.adjusted),
    residual,
    allowed,
    "{finding.verdict.name}{remark(finding)}",
  ]
}

fn remark(finding: Finding) -> Str {
  match finding.grounds {
    :compared(_) if finding.is_held => ", held fixed"
    :compared(_) if is_contested(finding) => ": in only some of the largest sets"
    :compared(_) => ""
    :no_height => ": no published height"
    :no_run => ": no run touches it"
    :no_other_height => ": no other height in its part"
  }
}

fn height_text(height: Metres?) -> Text {
  if height is some(metres) { "{metres}" } else { "-" }
}

fn signed(residual: Millimetres) -> Text {
  if residual > 0 { "+{residual}" } else { "{residual}" }
}

pub fn changes_text(changed: [Change]) -> Text {
  if changed.is_empty() { return "No verdict changes.\n" }
  header: List<Text> = ["Changed", "Before", "After"]
  rows: List<List<Text>> = changed.map(change => [
    change.name,
    status_text(change.before, absent: "not listed"),
    status_text(change.after, absent: "retired"),
  ])
  unicode.format_table([header] + rows, [])
}

fn status_text(status: Status?, absent: Str) -> Text {
  Status { verdict, is_held } = status else return absent
  if is_held { "{verdict.name}, held fixed" } else { verdict.name }
}
