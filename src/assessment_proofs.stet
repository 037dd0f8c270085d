// Lemmas about reports.
part of assessment

// No two marks share a name, so sorting the findings by name puts each at its mark's position.
proof fn names_line_up(findings: [Finding], marks: [ListedMark]) {
  require network.is_sorted_by_name(marks)
  require every later in 0..findings.size {
    every earlier in 0..later { findings[earlier].name < findings[later].name }
  }

  require every finding in findings {
    any mark in marks { mark.name == finding.name }
  }

  require every mark in marks {
    any finding in findings { mark.name == finding.name }
  }

  claim findings.size == marks.size
  claim every at, finding in findings { finding.name == marks[at].name }

  same_members_sorted(
    findings.map(finding => finding.name),
    marks.map(mark => mark.name),
    (a, b) => a < b,
  )
}
