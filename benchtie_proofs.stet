// Lemmas about reports.
part of benchtie

// No two marks share a name, so sorting the findings by name puts each at its mark's position.
proof fn names_line_up(findings: [Finding], marks: [ListedMark]) {
  require network.is_sorted_by_name(marks)
  require every later in 0..findings.size {
    every earlier in 0..later { findings[earlier].name < findings[later].name }
  }

  require every finding in findings {
    any mark in marks { mark.name == finding.name }
  }

  require every mark in marks {
    any finding in findings { mark.name == finding.name }
  }

  claim findings.size == marks.size
  claim every at, finding in findings { finding.name == marks[at].name }

  same_members_sorted(
    findings.map(finding => finding.name),
    marks.map(mark => mark.name),
    (a, b) => a < b,
  )
}

// A mark's band comes after those of the marks before it.
proof fn bands_around(
  shape: [AdjustedMark],
  marks: [ListedMark],
  tolerances: [Tolerance?],
  at: Int,
) {
  require 0 <= at < shape.size

  spec earlier = bands_of(shape[..at], marks, tolerances)
  spec later = bands_of(shape[at + 1..], marks, tolerances)
  claim bands_of(shape, marks, tolerances)
    == if band_of(shape[at], marks, tolerances) is some(band) {
      earlier + [band] + later
    } else {
      earlier + later
    }
}

proof fn judged_findings_are_borne_out(
  findings: [Finding],
  part: Int,
  shape: [AdjustedMark],
  marks: [ListedMark],
  tolerances: [Tolerance?],
) {
  require are_findings_on(findings, part, shape, marks), judges(findings, shape, marks, tolerances)
  claim every finding in findings { is_borne_out(finding) }

  prove every at, finding in findings { is_borne_out(finding) } by {
    bands_around(shape, marks, tolerances, at)
  }
}
