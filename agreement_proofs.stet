// Why a search of a few shifts settles what holds for all of them.
part of agreement

// True if every tie that agrees with `inner` agrees with `outer`.
spec fn is_within(ties: [Tie], inner: Int, outer: Int) -> Bool {
  every tie in ties {
    if fits(tie, inner) { fits(tie, outer) }
  }
}

// True if one of `shifts` has the same agreeing ties as `shift`.
spec fn has_set_of(ties: [Tie], shifts: [Shift], shift: Int) -> Bool {
  any listed in shifts {
    is_within(ties, shift, listed) and is_within(ties, listed, shift)
  }
}

spec fn are_candidates(ties: [Tie], candidates: [Candidate]) -> Bool {
  candidates.size == ties.size and every at, candidate in candidates {
    candidate.shift == ties[at].offset - ties[at].tolerance
      and candidate.size == support(ties, candidate.shift)
  }
}

// True if `shifts` has a shift for each largest set, and no others.
spec fn are_leaders(ties: [Tie], leaders: Leaders) -> Bool {
  leaders.shifts.size > 0
    and (every shift: Int { support(ties, shift) <= leaders.size })
    and (every leader in leaders.shifts { support(ties, leader) == leaders.size })
    and every shift: Int {
      if support(ties, shift) == leaders.size { has_set_of(ties, leaders.shifts, shift) }
    }
}

proof fn subset_is_no_larger(ties: [Tie], inner: Int, outer: Int) {
  require is_within(ties, inner, outer)
  claim support(ties, inner) <= support(ties, outer)
  claim if support(ties, inner) == support(ties, outer) { is_within(ties, outer, inner) }
}

// Returns the position of the tie whose range starts highest, of those that agree with `shift`.
spec fn last_to_start(ties: [Tie], shift: Int) -> Int {
  claim if ties.size > 0 { 0 <= result < ties.size }
  claim every tie in ties {
    if fits(tie, shift) {
      fits(ties[result], shift)
        and tie.offset - tie.tolerance <= ties[result].offset - ties[result].tolerance
    }
  }

  if ties.size <= 1 { return 0 }
  last = ties[ties.size - 1]
  at = last_to_start(ties[..ties.size - 1], shift)
  is_later = last.offset - last.tolerance > ties[at].offset - ties[at].tolerance
  if fits(last, shift) and (is_later or not fits(ties[at], shift)) { ties.size - 1 } else { at }
}

proof fn a_candidate_covers(ties: [Tie], candidates: [Candidate], shift: Int) {
  require ties.size > 0, are_candidates(ties, candidates)
  claim any candidate in candidates {
    is_within(ties, shift, candidate.shift)
      and support(ties, shift) <= candidate.size
      and (support(ties, shift) < candidate.size or is_within(ties, candidate.shift, shift))
  }

  subset_is_no_larger(ties, shift, candidates[last_to_start(ties, shift)].shift)
}

proof fn largest_candidates_lead(ties: [Tie], candidates: [Candidate], leaders: Leaders) {
  require ties.size > 0, are_candidates(ties, candidates), leaders.shifts.size > 0
  require every candidate in candidates {
    candidate.size <= leaders.size
      and (candidate.size < leaders.size or leaders.shifts.has(candidate.shift))
  }

  require every leader in leaders.shifts { support(ties, leader) == leaders.size }
  claim are_leaders(ties, leaders)

  prove every shift: Int { support(ties, shift) <= leaders.size } by {
    a_candidate_covers(ties, candidates, shift)
  }
}

proof fn middle_is_centered(ties: [Tie], middle: Int, low: Int, high: Int) {
  require middle == (low + high).floor_div(2)
  require any tie in ties { fits(tie, middle) and tie.offset - tie.tolerance == low }
  require any tie in ties { fits(tie, middle) and tie.offset + tie.tolerance == high }
  require every tie in ties {
    if fits(tie, middle) { fits(tie, low) and fits(tie, high) }
  }

  claim is_centered(ties, middle)
}

// A largest set that agrees below `shift` also agrees at its leader, which is no lower than
// `lowest`. So it agrees somewhere in the range of the lowest leader's set, and is that set.
proof fn lowest_leader_is_lowest(ties: [Tie], leaders: Leaders, lowest: Int, shift: Int) {
  require are_leaders(ties, leaders), leaders.shifts.has(lowest)
  require every leader in leaders.shifts { lowest <= leader }
  require is_within(ties, lowest, shift), is_within(ties, shift, lowest)
  claim is_lowest(ties, shift)

  prove every lower: Int {
    if lower < shift and is_largest(ties, lower) {
      is_within(ties, lower, lowest) and is_within(ties, lowest, lower)
    }
  } by {
    if lower >= lowest { subset_is_no_larger(ties, lowest, lower) }
  }
}

spec fn is_rival(ties: [Tie], largest_size: Int, shift: Int) -> Bool {
  support(ties, shift) == largest_size - 1
    and any tie in ties { fits(tie, shift) and is_disturbed(ties, tie) }
}

spec fn lists_rivals(ties: [Tie], largest_size: Int, rivals: [Shift]) -> Bool {
  (every rival in rivals { is_rival(ties, largest_size, rival) }) and every shift: Int {
    if is_rival(ties, largest_size, shift) { has_set_of(ties, rivals, shift) }
  }
}

spec fn lists_rival_candidates(
  ties: [Tie],
  largest_size: Int,
  candidates: [Candidate],
  rivals: [Shift],
) -> Bool {
  (every rival in rivals { is_rival(ties, largest_size, rival) })
    and every candidate in candidates {
      if is_rival(ties, largest_size, candidate.shift) { rivals.has(candidate.shift) }
    }
}

// The candidate that covers a rival has its disturbed tie, so it isn't largest, and adds no tie.
proof fn candidates_cover_rivals(
  ties: [Tie],
  candidates: [Candidate],
  leaders: Leaders,
  rivals: [Shift],
) {
  require are_candidates(ties, candidates), are_leaders(ties, leaders)
  require lists_rival_candidates(ties, leaders.size, candidates, rivals)
  claim lists_rivals(ties, leaders.size, rivals)

  prove every shift: Int {
    if is_rival(ties, leaders.size, shift) { has_set_of(ties, rivals, shift) }
  } by {
    covering = candidates[last_to_start(ties, shift)].shift
    subset_is_no_larger(ties, shift, covering)
  }
}

spec fn is_in_every_rival(ties: [Tie], largest_size: Int, tie: Tie) -> Bool {
  every shift: Int {
    if is_rival(ties, largest_size, shift) { fits(tie, shift) }
  }
}

proof fn support_without(ties: [Tie], dropped: Int, shift: Int) {
  require 0 <= dropped < ties.size
  claim support(without(ties, dropped), shift)
    == support(ties, shift) - Int(fits(ties[dropped], shift))
}

// A confirmed tie is in every largest set, so without it they're one smaller, and still largest.
proof fn largest_without(ties: [Tie], leaders: Leaders, dropped: Int) {
  require 0 <= dropped < ties.size, are_leaders(ties, leaders), is_confirmed(ties, ties[dropped])
  claim every shift: Int {
    is_largest(without(ties, dropped), shift)
      == (support(without(ties, dropped), shift) == leaders.size - 1)
  }

  support_without(ties, dropped, leaders.shifts[0])
}

// A set that draws level, and isn't a rival, is only an old largest set less the dropped tie. Each
// of its ties reaches some leader, and so reaches the leader that's nearest to `shift`.
proof fn no_new_set_leads(ties: [Tie], leaders: Leaders, dropped: Int, shift: Int) {
  require 0 <= dropped < ties.size, are_leaders(ties, leaders), is_confirmed(ties, ties[dropped])
  require support(ties, shift) == leaders.size - 1, not fits(ties[dropped], shift)
  require not is_rival(ties, leaders.size, shift)
  claim any leader in leaders.shifts {
    every at, tie in ties { at == dropped or fits(tie, shift) == fits(tie, leader) }
  }

  rest = without(ties, dropped)
  nearest =
    (if shift > ties[dropped].offset { leaders.shifts.max() } else { leaders.shifts.min() }) else 0
  prove every leader in leaders.shifts { fits(ties[dropped], leader) }
  prove every tie in ties {
    if fits(tie, shift) {
      any leader in leaders.shifts { fits(tie, leader) }
    }
  }

  // So this set is inside that leader's. Without the dropped tie they have one size, and are equal.
  prove is_within(ties, shift, nearest)
  subset_is_no_larger(rest, shift, nearest)
}

// With no rival to draw level, the largest sets are the old ones, less the dropped tie.
proof fn verdict_without(ties: [Tie], leaders: Leaders, dropped: Int, at: Int) {
  require 0 <= dropped < ties.size, are_leaders(ties, leaders), is_confirmed(ties, ties[dropped])
  require 0 <= at < ties.size, at != dropped, is_in_every_rival(ties, leaders.size, ties[dropped])
  claim is_disturbed(without(ties, dropped), ties[at]) == is_disturbed(ties, ties[at])
  claim is_confirmed(without(ties, dropped), ties[at])
    == (is_confirmed(ties, ties[at]) and leaders.size > 2)

  rest = without(ties, dropped)
  largest_without(ties, leaders, dropped)
  prove every shift: Int {
    if is_largest(ties, shift) { is_largest(rest, shift) }
  }

  prove every shift: Int {
    if is_largest(rest, shift) {
      any old_shift: Int {
        is_largest(ties, old_shift) and fits(ties[at], shift) == fits(ties[at], old_shift)
      }
    }
  } by {
    if is_largest(rest, shift) and not fits(ties[dropped], shift) {
      no_new_set_leads(ties, leaders, dropped, shift)
    }
  }
}

proof fn effect_of_dropping(ties: [Tie], leaders: Leaders, dropped: Int) {
  require 0 <= dropped < ties.size, are_leaders(ties, leaders), is_confirmed(ties, ties[dropped])
  claim dropping_changes_nothing(ties, dropped)
    == (is_in_every_rival(ties, leaders.size, ties[dropped])
      and (leaders.size > 2
        or every at, tie in ties { at == dropped or not is_confirmed(ties, tie) }))

  if is_in_every_rival(ties, leaders.size, ties[dropped]) {
    prove every at, tie in ties {
      at == dropped
        or has_same_verdict(ties, without(ties, dropped), tie)
          == (leaders.size > 2 or not is_confirmed(ties, tie))
    } by {
      if at != dropped { verdict_without(ties, leaders, dropped, at) }
    }
  } else {
    // A rival that lacks the dropped tie draws level, and its disturbed tie is disturbed no longer.
    prove every shift: Int {
      if is_rival(ties, leaders.size, shift) and not fits(ties[dropped], shift) {
        not dropping_changes_nothing(ties, dropped)
      }
    }
  }
}

pub proof fn a_lone_tie_is_unsettled(ties: [Tie]) {
  require ties.size == 1
  claim not is_confirmed(ties, ties[0]) and not is_disturbed(ties, ties[0])

  prove is_largest(ties, ties[0].offset)
}
