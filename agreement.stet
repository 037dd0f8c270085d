// Finds the largest set of published heights that agree with a shape, and judges each height by it.
//
// A shape has no height of its own, so it may be shifted up or down as a whole. Each published
// height agrees with one range of shifts, its band, and a largest set is where the most bands
// overlap. Everything here is in whole micrometres.
part agreement_proofs

// This leaves room to add and subtract a few of them.
pub type Offset = Int where -(1 << 60) <= it <= 1 << 60
type Shift = Int where -(1 << 61) <= it <= 1 << 61

// The shifts that a published height agrees with, which are those within `tolerance` of `offset`.
// That's the published height less the one in the shape.
pub data Band { offset: Offset, tolerance: u32 }

pub type Verdict = confirmed | disturbed | unsettled

// The rules, as the claims state them.

pub spec fn allows(band: Band, shift: Int) -> Bool {
  -band.tolerance <= band.offset - shift <= band.tolerance
}

pub spec fn support(bands: [Band], shift: Int) -> Int { bands.count(band => allows(band, shift)) }

pub spec fn is_largest(bands: [Band], shift: Int) -> Bool {
  every other: Int { support(bands, other) <= support(bands, shift) }
}

// True if no other largest set agrees at a lower shift.
pub spec fn is_lowest(bands: [Band], shift: Int) -> Bool {
  every lower: Int {
    if lower < shift and is_largest(bands, lower) {
      every band in bands { allows(band, lower) == allows(band, shift) }
    }
  }
}

// True if `shift` is the middle, rounded down, of the range that all its agreeing bands allow.
pub spec fn is_centered(bands: [Band], shift: Int) -> Bool {
  any first in bands {
    any last in bands {
      low = first.offset - first.tolerance
      high = last.offset + last.tolerance
      allows(first, shift)
        and allows(last, shift)
        and 0 <= (high - shift) - (shift - low) <= 1
        and every band in bands {
          if allows(band, shift) { allows(band, low) and allows(band, high) }
        }
    }
  }
}

// Any height agrees with itself, so it takes two to confirm one.
pub spec fn is_confirmed(bands: [Band], band: Band) -> Bool {
  every shift: Int {
    if is_largest(bands, shift) { allows(band, shift) and support(bands, shift) >= 2 }
  }
}

pub spec fn is_disturbed(bands: [Band], band: Band) -> Bool {
  every shift: Int {
    if is_largest(bands, shift) { not allows(band, shift) }
  }
}

pub spec fn without(bands: [Band], dropped: Int) -> [Band] {
  bands[..dropped] + bands[dropped + 1..]
}

pub spec fn has_same_verdict(before: [Band], after: [Band], band: Band) -> Bool {
  is_confirmed(after, band) == is_confirmed(before, band)
    and is_disturbed(after, band) == is_disturbed(before, band)
}

pub spec fn dropping_changes_nothing(bands: [Band], dropped: Int) -> Bool {
  every at, band in bands {
    at == dropped or has_same_verdict(bands, without(bands, dropped), band)
  }
}

fn Band.lowest_shift(self) -> Shift { @offset - @tolerance }
fn Band.highest_shift(self) -> Shift { @offset + @tolerance }

fn Band.agrees(self, shift: Shift) -> Bool {
  claim result == allows(self, shift)

  (@offset - shift).abs() <= @tolerance
}

// A shift, and how many bands agree with it.
data Candidate { shift: Shift, size: Size }

// A shift can be lowered to the start of some band without losing a band, so those starts are
// the only shifts to try.
fn candidates_of(bands: [Band]) -> List<Candidate> {
  claim are_candidates(bands, result)

  bands.map(band => {
    shift = band.lowest_shift()
    Candidate { shift, size: bands.count(other => other.agrees(shift)) }
  })
}

// The largest sets, each as a shift that just its members agree with.
data Leaders { size: Size, shifts: List<Shift> }

fn leaders_of(bands: [Band], candidates: [Candidate]) -> Leaders {
  proved require bands.size > 0 and are_candidates(bands, candidates)
  claim are_leaders(bands, result)

  size = candidates.map(candidate => candidate.size).max() else panic("there's a band")
  shifts = candidates.filter(candidate => candidate.size == size).map(candidate => candidate.shift)
  leaders = Leaders { size, shifts }
  proof largest_candidates_lead(bands, candidates, leaders)
  leaders
}

fn verdict_of(bands: [Band], leaders: Leaders, band: Band) -> Verdict {
  proved require are_leaders(bands, leaders) and bands.has(band)
  claim (result == :confirmed) == is_confirmed(bands, band)
  claim (result == :disturbed) == is_disturbed(bands, band)

  if not leaders.shifts.any(shift => band.agrees(shift)) { return :disturbed }
  if leaders.size >= 2 and leaders.shifts.all(shift => band.agrees(shift)) { return :confirmed }
  :unsettled
}

// Returns the shifts of the rivals: the sets that are one short of the largest, and have a
// disturbed band. If a confirmed band outside one were dropped, that set would draw level with the
// largest.
fn rivals_of(bands: [Band], candidates: [Candidate], leaders: Leaders) -> List<Shift> {
  proved require are_candidates(bands, candidates) and are_leaders(bands, leaders)
  claim lists_rivals(bands, leaders.size, result)

  disturbed = bands.filter(band => verdict_of(bands, leaders, band) == :disturbed)
  prove every band in disturbed { bands.has(band) and is_disturbed(bands, band) }
  prove every band in bands {
    if is_disturbed(bands, band) { disturbed.has(band) }
  }

  var rivals = List<Shift>()
  for done, Candidate { shift, size } in candidates {
    invariant lists_rival_candidates(bands, leaders.size, candidates[..done], rivals)

    if size == leaders.size - 1 and disturbed.any(band => band.agrees(shift)) { rivals.push(shift) }
  }

  proof candidates_cover_rivals(bands, candidates, leaders, rivals)
  rivals
}

// Decides what dropping a confirmed band would do, without searching again for each one.
fn can_drop(bands: [Band], leaders: Leaders, rivals: [Shift], at: Size) -> Bool {
  proved require at < bands.size and is_confirmed(bands, bands[at])
  proved require are_leaders(bands, leaders) and lists_rivals(bands, leaders.size, rivals)
  claim result == dropping_changes_nothing(bands, at)

  proof effect_of_dropping(bands, leaders, at)
  if not rivals.all(shift => bands[at].agrees(shift)) { return false }
  if leaders.size > 2 { return true }

  // Half of a pair confirms nothing, so no other band may be relying on this one.
  for other, band in bands {
    if other != at and verdict_of(bands, leaders, band) == :confirmed { return false }
  }

  true
}

// Returns the middle of the range that's shared by all the bands that agree with `shift`. That
// leaves the most room between their residuals and their tolerances.
fn centered(bands: [Band], shift: Shift) -> Shift {
  proved require is_largest(bands, shift)
  claim is_within(bands, shift, result) and is_within(bands, result, shift)
  claim is_centered(bands, result)

  members = bands.filter(band => band.agrees(shift))
  low = members.map(band => band.lowest_shift()).max() else panic("a largest set has a member")
  high = members.map(band => band.highest_shift()).min() else panic("a largest set has a member")
  middle = (low + high).floor_div(2)
  proof subset_is_no_larger(bands, shift, middle)
  proof middle_is_centered(bands, middle, low, high)
  middle
}

// `residual` is the published height less the shifted shape's.
pub data Standing { verdict: Verdict, residual: Int, agrees: Bool, is_held: Bool }

// The bands whose standing `agrees` are the agreeing set. If several sets are largest, it's the
// one with the lowest shift.
pub data Agreement { shift: Int, standings: List<Standing> }

// Returns a standing for each band, in the same order.
pub fn search(bands: [Band]) -> Agreement {
  require bands.size > 0
  claim result.standings.size == bands.size
  claim is_largest(bands, result.shift)
  claim is_lowest(bands, result.shift) and is_centered(bands, result.shift)
  claim every at, standing in result.standings {
    standing.residual == bands[at].offset - result.shift
      and standing.agrees == (standing.residual.abs() <= bands[at].tolerance)
      and (standing.verdict == :confirmed) == is_confirmed(bands, bands[at])
      and (standing.verdict == :disturbed) == is_disturbed(bands, bands[at])
  }

  claim every at, standing in result.standings {
    standing.is_held == (is_confirmed(bands, bands[at]) and dropping_changes_nothing(bands, at))
  }

  // Nobody is shown a residual that contradicts its verdict.
  claim every standing in result.standings {
    standing.verdict != if standing.agrees { :disturbed } else { :confirmed }
  }

  candidates = candidates_of(bands)
  leaders = leaders_of(bands, candidates)
  rivals = rivals_of(bands, candidates, leaders)
  lowest = leaders.shifts.min() else panic("some set is largest")
  shift = centered(bands, lowest)
  proof lowest_leader_is_lowest(bands, leaders, lowest, shift)

  standings = List.filled_by(bands.size, at => {
    band = bands[at]
    verdict = verdict_of(bands, leaders, band)
    is_held = verdict == :confirmed and can_drop(bands, leaders, rivals, at)
    Standing { verdict, residual: band.offset - shift, agrees: band.agrees(shift), is_held }
  })

  Agreement { shift, standings }
}
