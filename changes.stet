// Which verdicts differ between two reports.

pub module

import ./benchtie { Finding, Report, Verdict }

pub data Status { verdict: Verdict, is_held: Bool }

// A status is none in a report that doesn't have the benchmark, as after it's retired.
pub data Change { name: Text, before: Status?, after: Status? }

spec fn status_in(findings: [Finding], name: Str) -> Status? {
  finding = try findings.last_where(each => each.name == name)
  Status { verdict: finding.verdict, is_held: finding.is_held }
}

// Returns the benchmarks whose status isn't the same in both reports, sorted by name.
pub fn between(before: Report, after: Report) -> List<Change> {
  claim every name: Text {
    result.any(change => change.name == name)
      == (status_in(before.findings, name) != status_in(after.findings, name))
  }

  claim every change in result {
    change.before == status_in(before.findings, change.name)
      and change.after == status_in(after.findings, change.name)
  }

  claim every later in 0..result.size {
    every earlier in 0..later { result[earlier].name < result[later].name }
  }

  earlier = statuses(before)
  later = statuses(after)
  names = Set.of(earlier.keys() + later.keys()).keys().sorted()
  prove every name: Text { names.has(name) == (earlier.has(name) or later.has(name)) }
  prove every j in 0..names.size {
    every i in 0..j { names[i] < names[j] }
  }

  paired = names.map(name => Change { name, before: earlier.get(name), after: later.get(name) })
  prove every j in 0..paired.size {
    every i in 0..j { paired[i].name < paired[j].name }
  }

  prove every name: Text {
    if names.has(name) {
      paired.has(Change { name, before: earlier.get(name), after: later.get(name) })
    }
  }

  paired.filter(change => change.before != change.after)
}

fn statuses(report: Report) -> Map<Text, Status> {
  claim every name: Text { result.get(name) == status_in(report.findings, name) }

  var by_name = Map<Text, Status>()
  for finding in report.findings {
    by_name[finding.name] = Status { verdict: finding.verdict, is_held: finding.is_held }
  }

  by_name
}
