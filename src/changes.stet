// Which verdicts differ between two reports.
import ./agreement { Verdict }
import ./assessment { Report }

pub data Status { verdict: Verdict, is_held: Bool }

// A status is none in a report that doesn't have the benchmark, as after it's retired.
pub data Change { name: Text, before: Status?, after: Status? }

// Returns the benchmarks whose status isn't the same in both reports, sorted by name.
pub fn between(before: Report, after: Report) -> List<Change> {
  earlier = statuses(before)
  later = statuses(after)
  names = Set.of(earlier.keys() + later.keys()).keys().sorted()
  names
    .map(name => Change { name, before: earlier.get(name), after: later.get(name) })
    .filter(change => change.before != change.after)
}

fn statuses(report: Report) -> Map<Text, Status> {
  Map.of(
    report.findings,
    each => (each.name, Status { verdict: each.verdict, is_held: each.is_held }),
  )
}
