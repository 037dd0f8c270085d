// Which parts have to be warned of, as the claims in warnings.stet state it.
part of warnings

// A part is connected, and a run joins two different marks, so it has runs if it has two marks.
spec fn has_runs(findings: [Finding], part: Size) -> Bool {
  findings.count(each => each.part == part) >= 2
}

spec fn is_divided(findings: [Finding]) -> Bool {
  any a in findings {
    any b in findings {
      a.part != b.part and has_runs(findings, a.part) and has_runs(findings, b.part)
    }
  }
}

// True if no run in its part is longer than the one at `at`, and none before it is as long.
spec fn is_first_longest(runs: [CheckedRun], at: Int) -> Bool {
  0 <= at < runs.size and every position, other in runs {
    other.part != runs[at].part
      or other.observation.length < runs[at].observation.length
      or (other.observation.length == runs[at].observation.length and position >= at)
  }
}
