// Finds the largest set of published heights that agree with a shape, and judges each height by it.
//
// A shape has no height of its own, so it may be shifted up or down as a whole. Each published
// height agrees with one range of shifts, and a largest set is where the most ranges overlap.
// Everything here is in whole micrometres.
part agreement_proofs

// This leaves room to add and subtract a few of them.
pub type Offset = Int where -(1 << 60) <= it <= 1 << 60
type Shift = Int where -(1 << 61) <= it <= 1 << 61

// How a benchmark is tied to the shape. `offset` is its published height less its adjusted one.
pub data Tie { offset: Offset, tolerance: u32 }

pub type Verdict = confirmed | disturbed | unsettled

// The rules, as the claims state them.

pub spec fn fits(tie: Tie, shift: Int) -> Bool {
  -tie.tolerance <= tie.offset - shift <= tie.tolerance
}

pub spec fn support(ties: [Tie], shift: Int) -> Int { ties.count(tie => fits(tie, shift)) }

pub spec fn is_largest(ties: [Tie], shift: Int) -> Bool {
  every other: Int { support(ties, other) <= support(ties, shift) }
}

// True if no other largest set agrees at a lower shift.
pub spec fn is_lowest(ties: [Tie], shift: Int) -> Bool {
  every lower: Int {
    if lower < shift and is_largest(ties, lower) {
      every tie in ties { fits(tie, lower) == fits(tie, shift) }
    }
  }
}

// True if `shift` is the middle, rounded down, of the range that all its agreeing ties allow.
pub spec fn is_centered(ties: [Tie], shift: Int) -> Bool {
  any first in ties {
    any last in ties {
      low = first.offset - first.tolerance
      high = last.offset + last.tolerance
      fits(first, shift)
        and fits(last, shift)
        and 0 <= (high - shift) - (shift - low) <= 1
        and every tie in ties {
          if fits(tie, shift) { fits(tie, low) and fits(tie, high) }
        }
    }
  }
}

// Any height agrees with itself, so it takes two to confirm one.
pub spec fn is_confirmed(ties: [Tie], tie: Tie) -> Bool {
  every shift: Int {
    if is_largest(ties, shift) { fits(tie, shift) and support(ties, shift) >= 2 }
  }
}

pub spec fn is_disturbed(ties: [Tie], tie: Tie) -> Bool {
  every shift: Int {
    if is_largest(ties, shift) { not fits(tie, shift) }
  }
}

pub spec fn without(ties: [Tie], dropped: Int) -> [Tie] { ties[..dropped] + ties[dropped + 1..] }

pub spec fn has_same_verdict(before: [Tie], after: [Tie], tie: Tie) -> Bool {
  is_confirmed(after, tie) == is_confirmed(before, tie)
    and is_disturbed(after, tie) == is_disturbed(before, tie)
}

pub spec fn dropping_changes_nothing(ties: [Tie], dropped: Int) -> Bool {
  every at, tie in ties {
    at == dropped or has_same_verdict(ties, without(ties, dropped), tie)
  }
}

fn Tie.lowest_shift(self) -> Shift { @offset - @tolerance }
fn Tie.highest_shift(self) -> Shift { @offset + @tolerance }

fn Tie.agrees(self, shift: Shift) -> Bool {
  claim result == fits(self, shift)

  (@offset - shift).abs() <= @tolerance
}

// A shift, and how many ties agree with it.
data Candidate { shift: Shift, size: Size }

// A shift can be lowered to the start of some tie's range without losing a tie, so those starts are
// the only shifts to try.
fn candidates_of(ties: [Tie]) -> List<Candidate> {
  claim are_candidates(ties, result)

  ties.map(tie => {
    shift = tie.lowest_shift()
    Candidate { shift, size: ties.count(other => other.agrees(shift)) }
  })
}

// The sets that tie for largest, each as a shift that just its members agree with.
data Leaders { size: Size, shifts: List<Shift> }

fn leaders_of(ties: [Tie], candidates: [Candidate]) -> Leaders {
  proved require ties.size > 0 and are_candidates(ties, candidates)
  claim are_leaders(ties, result)

  size = candidates.map(candidate => candidate.size).max() else panic("there's a tie")
  shifts = candidates.filter(candidate => candidate.size == size).map(candidate => candidate.shift)
  leaders = Leaders { size, shifts }
  proof largest_candidates_lead(ties, candidates, leaders)
  leaders
}

fn verdict_of(ties: [Tie], leaders: Leaders, tie: Tie) -> Verdict {
  proved require are_leaders(ties, leaders) and ties.has(tie)
  claim (result == :confirmed) == is_confirmed(ties, tie)
  claim (result == :disturbed) == is_disturbed(ties, tie)

  if not leaders.shifts.any(shift => tie.agrees(shift)) { return :disturbed }
  if leaders.size >= 2 and leaders.shifts.all(shift => tie.agrees(shift)) { return :confirmed }
  :unsettled
}

// Returns the shifts of the rivals: the sets that are one short of the largest, and have a
// disturbed tie. If a confirmed tie outside one were dropped, that set would draw level with the
// largest.
fn rivals_of(ties: [Tie], candidates: [Candidate], leaders: Leaders) -> List<Shift> {
  proved require are_candidates(ties, candidates) and are_leaders(ties, leaders)
  claim lists_rivals(ties, leaders.size, result)

  disturbed = ties.filter(tie => verdict_of(ties, leaders, tie) == :disturbed)
  prove every tie in disturbed { ties.has(tie) and is_disturbed(ties, tie) }
  prove every tie in ties {
    if is_disturbed(ties, tie) { disturbed.has(tie) }
  }

  var rivals = List<Shift>()
  for done, Candidate { shift, size } in candidates {
    invariant lists_rival_candidates(ties, leaders.size, candidates[..done], rivals)

    if size == leaders.size - 1 and disturbed.any(tie => tie.agrees(shift)) { rivals.push(shift) }
  }

  proof candidates_cover_rivals(ties, candidates, leaders, rivals)
  rivals
}

// Decides what dropping a confirmed tie would do, without searching again for each one.
fn can_drop(ties: [Tie], leaders: Leaders, rivals: [Shift], at: Size) -> Bool {
  proved require at < ties.size and is_confirmed(ties, ties[at])
  proved require are_leaders(ties, leaders) and lists_rivals(ties, leaders.size, rivals)
  claim result == dropping_changes_nothing(ties, at)

  proof effect_of_dropping(ties, leaders, at)
  if not rivals.all(shift => ties[at].agrees(shift)) { return false }
  if leaders.size > 2 { return true }

  // Half of a pair confirms nothing, so no other tie may be relying on this one.
  for other, tie in ties {
    if other != at and verdict_of(ties, leaders, tie) == :confirmed { return false }
  }

  true
}

// Returns the middle of the range that's shared by all the ties that agree with `shift`. That
// leaves the most room between their residuals and their tolerances.
fn centered(ties: [Tie], shift: Shift) -> Shift {
  proved require is_largest(ties, shift)
  claim is_within(ties, shift, result) and is_within(ties, result, shift)
  claim is_centered(ties, result)

  members = ties.filter(tie => tie.agrees(shift))
  low = members.map(tie => tie.lowest_shift()).max() else panic("a largest set has a member")
  high = members.map(tie => tie.highest_shift()).min() else panic("a largest set has a member")
  middle = (low + high).floor_div(2)
  proof subset_is_no_larger(ties, shift, middle)
  proof middle_is_centered(ties, middle, low, high)
  middle
}

// `residual` is the published height less the shifted shape's.
pub data Standing { verdict: Verdict, residual: Int, agrees: Bool, is_held: Bool }

// The ties whose standing `agrees` are the agreeing set. If several sets tie for largest, it's the
// one with the lowest shift.
pub data Agreement { shift: Int, standings: List<Standing> }

// Returns a standing for each tie, in the same order.
pub fn search(ties: [Tie]) -> Agreement {
  require ties.size > 0
  claim result.standings.size == ties.size
  claim is_largest(ties, result.shift)
  claim is_lowest(ties, result.shift) and is_centered(ties, result.shift)
  claim every at, standing in result.standings {
    standing.residual == ties[at].offset - result.shift
      and standing.agrees == (standing.residual.abs() <= ties[at].tolerance)
      and (standing.verdict == :confirmed) == is_confirmed(ties, ties[at])
      and (standing.verdict == :disturbed) == is_disturbed(ties, ties[at])
  }

  claim every at, standing in result.standings {
    standing.is_held == (is_confirmed(ties, ties[at]) and dropping_changes_nothing(ties, at))
  }

  // Nobody is shown a residual that contradicts its verdict.
  claim every standing in result.standings {
    standing.verdict != if standing.agrees { :disturbed } else { :confirmed }
  }

  candidates = candidates_of(ties)
  leaders = leaders_of(ties, candidates)
  rivals = rivals_of(ties, candidates, leaders)
  lowest = leaders.shifts.min() else panic("some set is largest")
  shift = centered(ties, lowest)
  proof lowest_leader_is_lowest(ties, leaders, lowest, shift)

  standings = List.filled_by(ties.size, at => {
    tie = ties[at]
    verdict = verdict_of(ties, leaders, tie)
    is_held = verdict == :confirmed and can_drop(ties, leaders, rivals, at)
    Standing { verdict, residual: tie.offset - shift, agrees: tie.agrees(shift), is_held }
  })

  Agreement { shift, standings }
}
