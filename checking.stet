// Checks each run against all the others, to find the ones that should be leveled again.

pub module

part checking_proofs, checking_rules

import ./adjustment { Fit }
import ./loops { Leg, Series }
import ./network { Listing, Observation }
import ./tolerance { Millimetres }

// `from` comes before `to` by name, and the rise and the misclosure are signed to suit. A run
// that's on no loop has no closure.
pub data CheckedRun {
  from: Text,
  to: Text,
  part: Size,
  observation: Observation,
  closure: Closure?,
  outcome: Outcome,
}

pub table Outcome | word: Str {
  unchecked       | "unchecked"
  passing         | "passes"
  suspect         | "suspect"
  failing         | "fails"
}

// `misclosure` is a run's rise, less the rise between its marks when the other runs are adjusted
// without it. `allowance` is the root of the sum of those two rises' variances.
pub data Closure { misclosure: Millimetres, allowance: Allowance }
pub type Allowance = Millimetres where it > 0

internal fn check_runs(listing: Listing, mark_parts: [Size], fits: [Fit]) -> List<CheckedRun> {
  claim are_runs_of(result, listing, mark_parts)
  claim have_right_outcomes(result) and have_suspects(result)
  claim follow_series(
    result.map(run => run.closure),
    loops.legs_of(listing.marks.size, listing.runs),
  )

  closures = closures_of(loops.legs_of(listing.marks.size, listing.runs), fits)
  parts = listing.runs.map(run => mark_parts[run.from])
  worst = worst_by_part(parts, closures)
  checked = List.filled_by(listing.runs.size, at => CheckedRun {
    from: listing.marks[listing.runs[at].from].name,
    to: listing.marks[listing.runs[at].to].name,
    part: parts[at],
    observation: listing.runs[at].observation,
    closure: closures[at],
    outcome: closures[at].map(closure => closure.outcome(worst[parts[at]])) else :unchecked,
  })

  proof the_worst_decide(checked, worst, parts, closures)
  checked
}

fn Closure.outcome(self, worst_in_part: Closure) -> Outcome {
  if @misclosure.abs() <= @allowance { return :passing }
  if worst_in_part.is_worse_than(self) { :failing } else { :suspect }
}

// The ratios are compared without dividing, so that equal ones tie.
fn Closure.is_worse_than(self, other: Closure) -> Bool {
  claim result == has_greater_ratio(self, other)

  i128(@misclosure.abs().units) * other.allowance.units
    > i128(other.misclosure.abs().units) * @allowance.units
}

fn worst_by_part(parts: [Size], closures: [Closure?]) -> Map<Size, Closure> {
  proved require closures.size == parts.size
  claim are_worst(result, parts, closures)

  var worst = Map<Size, Closure>()
  for at, part in parts {
    invariant are_worst(worst, parts[..at], closures[..at])

    closure = closures[at] else continue
    if worst.get(part) is some(known) and not closure.is_worse_than(known) { continue }
    if worst.get(part) is some(known) {
      proof ratios_are_ordered(known, closure)
    }

    worst[part] = closure
  }

  worst
}

// Returns each run's figures, or none if it's on no loop.
fn closures_of(legs: [Leg?], fits: [Fit]) -> List<Closure?> {
  claim follow_series(result, legs)

  // A series is worked out just once, so that rounding can't set one of its runs ahead of the
  // others. The run with the most redundancy gives the most accurate figures.
  var clearest = Map<Series, Fit>()
  for at, place in legs {
    Leg { series, is_forward } = place else continue
    if clearest.get(series) is some(known) and known.redundancy >= fits[at].redundancy { continue }
    clearest[series] = if is_forward {
      fits[at]
    } else {
      Fit { ..fits[at], residual: -fits[at].residual }
    }
  }

  legs.map(place => {
    Leg { series, is_forward } = try place
    forward = closure_of(clearest[series])
    if is_forward { forward } else { forward.reversed() }
  })
}

fn Closure.reversed(self) -> Closure { Closure { ..self, misclosure: -@misclosure } }

// The adjusted rise is a weighted mean of the run's own and the one that the other runs give, and
// the redundancy is the weight of the latter. So neither figure needs another adjustment.
fn closure_of(fit: Fit) -> Closure {
  Closure {
    misclosure: nearest_micrometre(fit.residual / fit.redundancy),
    allowance: nearest_micrometre(fit.standard_error / fit.redundancy.sqrt()),
  }
}

// Exact halves are common, and may come out a little short. The nudge rounds them all away from
// zero.
fn nearest_micrometre(micrometres: F64) -> Millimetres {
  nudged = micrometres + 0.000001.copysign(micrometres)
  Millimetres.units(nudged.round().to_int() else panic("a run on a loop has some redundancy"))
}
