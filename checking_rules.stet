// What the checked runs have to say, as the claims on `check_runs` and `assess` state it.
part of checking

spec fn are_same_but_for_sign(a: Closure?, b: Closure?) -> Bool {
  (some(one), some(other)) = (a, b) else return a == b
  one.allowance == other.allowance and one.misclosure.units.abs() == other.misclosure.units.abs()
}

spec fn does_not_close(run: CheckedRun) -> Bool {
  run.closure is some(closure) and closure.misclosure.units.abs() > closure.allowance.units
}

// True if `a` has the greater ratio of its misclosure's magnitude to its allowance.
spec fn has_greater_ratio(a: Closure, b: Closure) -> Bool {
  a.misclosure.units.abs() * b.allowance.units > b.misclosure.units.abs() * a.allowance.units
}

// True if each run has the word that its figures, and those of the others in its part, call for.
internal spec fn have_right_outcomes(runs: [CheckedRun]) -> Bool {
  every run in runs {
    if run.closure is some(own) {
      is_outdone = any other in runs {
        other.part == run.part and other.closure is some(theirs) and has_greater_ratio(theirs, own)
      }

      run.outcome
        == if not does_not_close(run) { :passing } else if is_outdone { :failing } else { :suspect }
    } else {
      run.outcome == :unchecked
    }
  }
}

// True if no part has a run that doesn't close without a suspect.
internal spec fn have_suspects(runs: [CheckedRun]) -> Bool {
  every run in runs {
    if does_not_close(run) {
      any other in runs { other.part == run.part and other.outcome == :suspect }
    }
  }
}

// True if `runs` are the listing's, in its order, and each is in the part of its first mark.
internal spec fn are_runs_of(runs: [CheckedRun], listing: Listing, mark_parts: [Size]) -> Bool {
  runs.size == listing.runs.size and every at, listed in listing.runs {
    listing.marks.get(listed.from)?.name == runs[at].from
      and listing.marks.get(listed.to)?.name == runs[at].to
      and mark_parts.get(listed.from) == runs[at].part
      and listed.observation == runs[at].observation
  }
}

// True if the runs that have figures are those on loops, and those of one series have the same.
internal spec fn follow_series(closures: [Closure?], legs: [Leg?]) -> Bool {
  closures.size == legs.size and every a in 0..legs.size {
    (closures[a] is none) == (legs[a] is none) and every b in 0..legs.size {
      if legs[a]?.series == legs[b]?.series { are_same_but_for_sign(closures[a], closures[b]) }
    }
  }
}
