// Chooses which parts of a report are warned of. The words are in printing.stet.
part warnings_rules

import ./benchtie { Finding }
import ./checking { CheckedRun }
import ./tolerance { Length }

// True if a mark is in some of its part's largest sets, but not in all of them.
pub fn is_contested(finding: Finding) -> Bool {
  finding.verdict == :unsettled and finding.grounds is :compared(_)
}

// Returns the parts that have several largest sets, in order. Another of those sets would give
// other heights, so nobody should build on these unwarned.
pub fn contested_parts(findings: [Finding]) -> List<Size> {
  Set.of(findings.filter(is_contested).map(each => each.part)).keys().sorted()
}

// If two or more parts have runs, returns those that have a confirmed mark, in order. All of such
// a part's marks may be out by the same amount, and nothing in the report would show it.
pub fn cut_off_parts(findings: [Finding]) -> List<Size> {
  claim every part: Size {
    result.has(part)
      == (is_divided(findings)
        and findings.any(each => each.part == part and each.verdict == :confirmed))
  }

  claim every later in 0..result.size {
    every earlier in 0..later { result[earlier] < result[later] }
  }

  var mark_counts = Map<Size, Int>()
  for done, finding in findings {
    invariant every part: Size {
      (mark_counts.get(part) else 0) == findings[..done].count(each => each.part == part)
    }

    mark_counts.increment(finding.part)
  }

  with_runs = findings.filter(each => mark_counts[each.part] >= 2)
  prove every finding in with_runs { findings.has(finding) and has_runs(findings, finding.part) }
  if with_runs.all(each => each.part == with_runs[0].part) { return [] }
  prove is_divided(findings)
  Set.of(findings.filter(each => each.verdict == :confirmed).map(each => each.part)).keys().sorted()
}

const longest_likely_run: Length = 100

// Returns the longest run of each part that has an unlikely one, in order of part. Lengths in
// metres make the tolerances so loose that a mark that has moved can be held fixed.
pub fn overlong_runs(runs: [CheckedRun]) -> List<CheckedRun> {
  claim every run in runs {
    if run.observation.length > 100 { result.any(picked => picked.part == run.part) }
  }

  claim every picked in result {
    picked.observation.length > 100
      and any at in 0..runs.size { runs[at] == picked and is_first_longest(runs, at) }
  }

  claim every later in 0..result.size {
    every earlier in 0..later { result[earlier].part < result[later].part }
  }

  var longest = Map<Size, Size>()
  for at, run in runs {
    invariant every part, best in longest {
      is_first_longest(runs[..at], best)
        and runs[best].part == part
        and runs[best].observation.length > 100
    }

    invariant every done in 0..at {
      if runs[done].observation.length > 100 { longest.has(runs[done].part) }
    }

    to_beat =
      longest.get(run.part).map(best => runs[best].observation.length) else longest_likely_run
    if run.observation.length > to_beat { longest[run.part] = at }
  }

  longest.keys().sorted().map(part => runs[longest[part]])
}

// Returns the parts that have a suspect, in order.
pub fn parts_in_doubt(runs: [CheckedRun]) -> List<Size> {
  claim every part: Size {
    result.has(part) == runs.any(run => run.part == part and run.outcome == :suspect)
  }

  claim every later in 0..result.size {
    every earlier in 0..later { result[earlier] < result[later] }
  }

  Set.of(runs.filter(run => run.outcome == :suspect).map(run => run.part)).keys().sorted()
}
