// Why a search of a few shifts settles what holds for all of them.
part of agreement

// True if every band that agrees with `inner` agrees with `outer`.
spec fn is_within(bands: [Band], inner: Int, outer: Int) -> Bool {
  every band in bands {
    if allows(band, inner) { allows(band, outer) }
  }
}

// True if one of `shifts` has the same agreeing bands as `shift`.
spec fn has_set_of(bands: [Band], shifts: [Shift], shift: Int) -> Bool {
  any listed in shifts {
    is_within(bands, shift, listed) and is_within(bands, listed, shift)
  }
}

spec fn are_candidates(bands: [Band], candidates: [Candidate]) -> Bool {
  candidates.size == bands.size and every at, candidate in candidates {
    candidate.shift == bands[at].offset - bands[at].tolerance
      and candidate.size == support(bands, candidate.shift)
  }
}

// True if `shifts` has a shift for each largest set, and no others.
spec fn are_leaders(bands: [Band], leaders: Leaders) -> Bool {
  leaders.shifts.size > 0
    and (every shift: Int { support(bands, shift) <= leaders.size })
    and (every leader in leaders.shifts { support(bands, leader) == leaders.size })
    and every shift: Int {
      if support(bands, shift) == leaders.size { has_set_of(bands, leaders.shifts, shift) }
    }
}

proof fn subset_is_no_larger(bands: [Band], inner: Int, outer: Int) {
  require is_within(bands, inner, outer)
  claim support(bands, inner) <= support(bands, outer)
  claim if support(bands, inner) == support(bands, outer) { is_within(bands, outer, inner) }
}

// Returns the position of the band that starts highest, of those that agree with `shift`.
spec fn last_to_start(bands: [Band], shift: Int) -> Int {
  claim if bands.size > 0 { 0 <= result < bands.size }
  claim every band in bands {
    if allows(band, shift) {
      allows(bands[result], shift)
        and band.offset - band.tolerance <= bands[result].offset - bands[result].tolerance
    }
  }

  if bands.size <= 1 { return 0 }
  last = bands[bands.size - 1]
  at = last_to_start(bands[..bands.size - 1], shift)
  is_later = last.offset - last.tolerance > bands[at].offset - bands[at].tolerance
  if allows(last, shift) and (is_later or not allows(bands[at], shift)) {
    bands.size - 1
  } else {
    at
  }
}

proof fn a_candidate_covers(bands: [Band], candidates: [Candidate], shift: Int) {
  require bands.size > 0, are_candidates(bands, candidates)
  claim any candidate in candidates {
    is_within(bands, shift, candidate.shift)
      and support(bands, shift) <= candidate.size
      and (support(bands, shift) < candidate.size or is_within(bands, candidate.shift, shift))
  }

  subset_is_no_larger(bands, shift, candidates[last_to_start(bands, shift)].shift)
}

proof fn largest_candidates_lead(bands: [Band], candidates: [Candidate], leaders: Leaders) {
  require bands.size > 0, are_candidates(bands, candidates), leaders.shifts.size > 0
  require every candidate in candidates {
    candidate.size <= leaders.size
      and (candidate.size < leaders.size or leaders.shifts.has(candidate.shift))
  }

  require every leader in leaders.shifts { support(bands, leader) == leaders.size }
  claim are_leaders(bands, leaders)

  prove every shift: Int { support(bands, shift) <= leaders.size } by {
    a_candidate_covers(bands, candidates, shift)
  }
}

proof fn middle_is_centered(bands: [Band], middle: Int, low: Int, high: Int) {
  require middle == (low + high).floor_div(2)
  require any band in bands { allows(band, middle) and band.offset - band.tolerance == low }
  require any band in bands {
    allows(band, middle) and band.offset + band.tolerance == high
  }

  require every band in bands {
    if allows(band, middle) { allows(band, low) and allows(band, high) }
  }

  claim is_centered(bands, middle)
}

// A largest set that agrees below `shift` also agrees at its leader, which is no lower than
// `lowest`. So it agrees somewhere in the range of the lowest leader's set, and is that set.
proof fn lowest_leader_is_lowest(bands: [Band], leaders: Leaders, lowest: Int, shift: Int) {
  require are_leaders(bands, leaders), leaders.shifts.has(lowest)
  require every leader in leaders.shifts { lowest <= leader }
  require is_within(bands, lowest, shift), is_within(bands, shift, lowest)
  claim is_lowest(bands, shift)

  prove every lower: Int {
    if lower < shift and is_largest(bands, lower) {
      is_within(bands, lower, lowest) and is_within(bands, lowest, lower)
    }
  } by {
    if lower >= lowest { subset_is_no_larger(bands, lowest, lower) }
  }
}

spec fn is_rival(bands: [Band], largest_size: Int, shift: Int) -> Bool {
  support(bands, shift) == largest_size - 1
    and any band in bands { allows(band, shift) and is_disturbed(bands, band) }
}

spec fn lists_rivals(bands: [Band], largest_size: Int, rivals: [Shift]) -> Bool {
  (every rival in rivals { is_rival(bands, largest_size, rival) }) and every shift: Int {
    if is_rival(bands, largest_size, shift) { has_set_of(bands, rivals, shift) }
  }
}

spec fn lists_rival_candidates(
  bands: [Band],
  largest_size: Int,
  candidates: [Candidate],
  rivals: [Shift],
) -> Bool {
  (every rival in rivals { is_rival(bands, largest_size, rival) })
    and every candidate in candidates {
      if is_rival(bands, largest_size, candidate.shift) { rivals.has(candidate.shift) }
    }
}

// The candidate that covers a rival has its disturbed band, so it isn't largest, and adds no band.
proof fn candidates_cover_rivals(
  bands: [Band],
  candidates: [Candidate],
  leaders: Leaders,
  rivals: [Shift],
) {
  require are_candidates(bands, candidates), are_leaders(bands, leaders)
  require lists_rival_candidates(bands, leaders.size, candidates, rivals)
  claim lists_rivals(bands, leaders.size, rivals)

  prove every shift: Int {
    if is_rival(bands, leaders.size, shift) { has_set_of(bands, rivals, shift) }
  } by {
    covering = candidates[last_to_start(bands, shift)].shift
    subset_is_no_larger(bands, shift, covering)
  }
}

spec fn is_in_every_rival(bands: [Band], largest_size: Int, band: Band) -> Bool {
  every shift: Int {
    if is_rival(bands, largest_size, shift) { allows(band, shift) }
  }
}

proof fn support_without(bands: [Band], dropped: Int, shift: Int) {
  require 0 <= dropped < bands.size
  claim support(without(bands, dropped), shift)
    == support(bands, shift) - Int(allows(bands[dropped], shift))
}

// A confirmed band is in every largest set, so without it they're one smaller, and still largest.
proof fn largest_without(bands: [Band], leaders: Leaders, dropped: Int) {
  require 0 <= dropped < bands.size,
    are_leaders(bands, leaders),
    is_confirmed(bands, bands[dropped])
  claim every shift: Int {
    is_largest(without(bands, dropped), shift)
      == (support(without(bands, dropped), shift) == leaders.size - 1)
  }

  support_without(bands, dropped, leaders.shifts[0])
}

// A set that draws level, and isn't a rival, is only an old largest set less the dropped band. Each
// of its bands reaches some leader, and so reaches the leader that's nearest to `shift`.
proof fn no_new_set_leads(bands: [Band], leaders: Leaders, dropped: Int, shift: Int) {
  require 0 <= dropped < bands.size,
    are_leaders(bands, leaders),
    is_confirmed(bands, bands[dropped])
  require support(bands, shift) == leaders.size - 1, not allows(bands[dropped], shift)
  require not is_rival(bands, leaders.size, shift)
  claim any leader in leaders.shifts {
    every at, band in bands { at == dropped or allows(band, shift) == allows(band, leader) }
  }

  rest = without(bands, dropped)
  nearest =
    (if shift > bands[dropped].offset { leaders.shifts.max() } else { leaders.shifts.min() }) else 0
  prove every leader in leaders.shifts { allows(bands[dropped], leader) }
  prove every band in bands {
    if allows(band, shift) {
      any leader in leaders.shifts { allows(band, leader) }
    }
  }

  // So this set is inside that leader's. Without the dropped band they have one size, and are
  // equal.
  prove is_within(bands, shift, nearest)
  subset_is_no_larger(rest, shift, nearest)
}

// With no rival to draw level, the largest sets are the old ones, less the dropped band.
proof fn verdict_without(bands: [Band], leaders: Leaders, dropped: Int, at: Int) {
  require 0 <= dropped < bands.size,
    are_leaders(bands, leaders),
    is_confirmed(bands, bands[dropped])
  require 0 <= at < bands.size,
    at != dropped,
    is_in_every_rival(bands, leaders.size, bands[dropped])
  claim is_disturbed(without(bands, dropped), bands[at]) == is_disturbed(bands, bands[at])
  claim is_confirmed(without(bands, dropped), bands[at])
    == (is_confirmed(bands, bands[at]) and leaders.size > 2)

  rest = without(bands, dropped)
  largest_without(bands, leaders, dropped)
  prove every shift: Int {
    if is_largest(bands, shift) { is_largest(rest, shift) }
  }

  prove every shift: Int {
    if is_largest(rest, shift) {
      any old_shift: Int {
        is_largest(bands, old_shift) and allows(bands[at], shift) == allows(bands[at], old_shift)
      }
    }
  } by {
    if is_largest(rest, shift) and not allows(bands[dropped], shift) {
      no_new_set_leads(bands, leaders, dropped, shift)
    }
  }
}

proof fn effect_of_dropping(bands: [Band], leaders: Leaders, dropped: Int) {
  require 0 <= dropped < bands.size,
    are_leaders(bands, leaders),
    is_confirmed(bands, bands[dropped])
  claim dropping_changes_nothing(bands, dropped)
    == (is_in_every_rival(bands, leaders.size, bands[dropped])
      and (leaders.size > 2
        or every at, band in bands { at == dropped or not is_confirmed(bands, band) }))

  if is_in_every_rival(bands, leaders.size, bands[dropped]) {
    prove every at, band in bands {
      at == dropped
        or has_same_verdict(bands, without(bands, dropped), band)
          == (leaders.size > 2 or not is_confirmed(bands, band))
    } by {
      if at != dropped { verdict_without(bands, leaders, dropped, at) }
    }
  } else {
    // A rival that lacks the dropped band draws level, and its disturbed band is disturbed no
    // longer.
    prove every shift: Int {
      if is_rival(bands, leaders.size, shift) and not allows(bands[dropped], shift) {
        not dropping_changes_nothing(bands, dropped)
      }
    }
  }
}

pub proof fn a_lone_band_is_unsettled(bands: [Band]) {
  require bands.size == 1
  claim not is_confirmed(bands, bands[0]) and not is_disturbed(bands, bands[0])

  prove is_largest(bands, bands[0].offset)
}
