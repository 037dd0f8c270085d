// Why a search of a few shifts settles what holds for all of them.
part of agreement

// True if every tie that agrees with `inner` agrees with `outer`.
spec fn is_within(ties: [Tie], inner: Int, outer: Int) -> Bool {
  every tie in ties {
    if fits(tie, inner) { fits(tie, outer) }
  }
}

spec fn are_candidates(ties: [Tie], candidates: [Candidate]) -> Bool {
  candidates.size == ties.size and every at, candidate in candidates {
    candidate.shift == ties[at].offset - ties[at].tolerance
      and candidate.size == support(ties, candidate.shift)
  }
}

// True if `shifts` has a shift for each largest set, and no others.
spec fn are_leaders(ties: [Tie], leaders: Leaders) -> Bool {
  leaders.shifts.size > 0
    and (every shift: Int { support(ties, shift) <= leaders.size })
    and (every leader in leaders.shifts { support(ties, leader) == leaders.size })
    and every shift: Int {
      if support(ties, shift) == leaders.size {
        any leader in leaders.shifts {
          is_within(ties, shift, leader) and is_within(ties, leader, shift)
        }
      }
    }
}

proof fn subset_is_no_larger(ties: [Tie], inner: Int, outer: Int) {
  require is_within(ties, inner, outer)
  claim support(ties, inner) <= support(ties, outer)
  claim if support(ties, inner) == support(ties, outer) { is_within(ties, outer, inner) }
}

// Returns the position of the tie whose range starts highest, of those that agree with `shift`.
spec fn last_to_start(ties: [Tie], shift: Int) -> Int {
  claim if ties.size > 0 { 0 <= result < ties.size }
  claim every tie in ties {
    if fits(tie, shift) {
      fits(ties[result], shift)
        and tie.offset - tie.tolerance <= ties[result].offset - ties[result].tolerance
    }
  }

  if ties.size <= 1 { return 0 }
  last = ties[ties.size - 1]
  at = last_to_start(ties[..ties.size - 1], shift)
  is_later = last.offset - last.tolerance > ties[at].offset - ties[at].tolerance
  if fits(last, shift) and (is_later or not fits(ties[at], shift)) { ties.size - 1 } else { at }
}

proof fn a_candidate_covers(ties: [Tie], candidates: [Candidate], shift: Int) {
  require ties.size > 0, are_candidates(ties, candidates)
  claim any candidate in candidates {
    is_within(ties, shift, candidate.shift)
      and support(ties, shift) <= candidate.size
      and (support(ties, shift) < candidate.size or is_within(ties, candidate.shift, shift))
  }

  subset_is_no_larger(ties, shift, candidates[last_to_start(ties, shift)].shift)
}

proof fn largest_candidates_lead(ties: [Tie], candidates: [Candidate], leaders: Leaders) {
  require ties.size > 0, are_candidates(ties, candidates), leaders.shifts.size > 0
  require every candidate in candidates {
    candidate.size <= leaders.size
      and (candidate.size < leaders.size or leaders.shifts.has(candidate.shift))
  }

  require every leader in leaders.shifts { support(ties, leader) == leaders.size }
  claim are_leaders(ties, leaders)

  prove every shift: Int { support(ties, shift) <= leaders.size } by {
    a_candidate_covers(ties, candidates, shift)
  }

  prove every shift: Int {
    if support(ties, shift) == leaders.size {
      any leader in leaders.shifts {
        is_within(ties, shift, leader) and is_within(ties, leader, shift)
      }
    }
  } by {
    a_candidate_covers(ties, candidates, shift)
  }
}
