// Lemmas about the ratios of runs.
part of checking

// True if `worst` has, for each part with figures, some of them that no others there outdo.
spec fn are_worst(worst: Map<Size, Closure>, parts: [Size], closures: [Closure?]) -> Bool {
  closures.size == parts.size
    and (every at in 0..parts.size {
      if closures[at] is some(closure) {
        worst.get(parts[at]) is some(known) and not has_greater_ratio(closure, known)
      }
    })
    and every part, known in worst {
      any at in 0..parts.size { parts[at] == part and closures[at] == known }
    }
}

// Whatever outdoes the greater of two ratios also outdoes the lesser.
proof fn ratios_are_ordered(lesser: Closure, greater: Closure) {
  require not has_greater_ratio(lesser, greater)
  claim every other: Closure {
    if has_greater_ratio(other, greater) { has_greater_ratio(other, lesser) }
  }
}

// It's enough to compare each run with the worst in its part, and that one is a suspect if any run
// there doesn't close.
proof fn the_worst_decide(
  runs: [CheckedRun],
  worst: Map<Size, Closure>,
  parts: [Size],
  closures: [Closure?],
) {
  require are_worst(worst, parts, closures), runs.size == parts.size
  require every at, run in runs {
    run.part == parts[at]
      and run.closure == closures[at]
      and run.outcome
        == if run.closure is some(own) {
          if not does_not_close(run) {
            :passing
          } else if has_greater_ratio(worst[run.part], own) {
            :failing
          } else {
            :suspect
          }
        } else {
          :unchecked
        }
  }

  claim have_right_outcomes(runs) and have_suspects(runs)

  prove every run in runs {
    if run.closure is some(own) and not has_greater_ratio(worst[run.part], own) {
      every other in runs {
        if other.part == run.part and other.closure is some(theirs) {
          not has_greater_ratio(theirs, own)
        }
      }
    }
  }
}
