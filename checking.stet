// Checks each run against all the others, to find the ones that should be leveled again.

pub module

import ./adjustment { Fit }
import ./loops { Leg, Series }
import ./tolerance { Millimetres }

// `misclosure` is a run's rise, less the rise between its marks when the other runs are adjusted
// without it. `allowance` is the root of the sum of those two rises' variances.
pub data Closure { misclosure: Millimetres, allowance: Allowance }
pub type Allowance = Millimetres where it > 0

internal spec fn are_same_but_for_sign(a: Closure?, b: Closure?) -> Bool {
  (some(one), some(other)) = (a, b) else return a == b
  one.allowance == other.allowance and one.misclosure.units.abs() == other.misclosure.units.abs()
}

// Returns each run's figures, or none if it's on no loop.
internal fn closures_of(legs: [Leg?], fits: [Fit]) -> List<Closure?> {
  claim result.size == legs.size
  claim every at, closure in result { (closure is none) == (legs[at] is none) }
  claim every a in 0..legs.size {
    every b in 0..legs.size {
      if legs[a]?.series == legs[b]?.series { are_same_but_for_sign(result[a], result[b]) }
    }
  }

  // A series is worked out just once, so that rounding can't set one of its runs ahead of the
  // others. The run with the most redundancy gives the most accurate figures.
  var clearest = Map<Series, Fit>()
  for at, place in legs {
    Leg { series, is_forward } = place else continue
    if clearest.get(series) is some(known) and known.redundancy >= fits[at].redundancy { continue }
    clearest[series] = if is_forward {
      fits[at]
    } else {
      Fit { ..fits[at], residual: -fits[at].residual }
    }
  }

  legs.map(place => {
    Leg { series, is_forward } = try place
    forward = closure_of(clearest[series])
    if is_forward { forward } else { forward.reversed() }
  })
}

fn Closure.reversed(self) -> Closure { Closure { ..self, misclosure: -@misclosure } }

// The adjusted rise is a weighted mean of the run's own and the one that the other runs give, and
// the redundancy is the weight of the latter. So neither figure needs another adjustment.
fn closure_of(fit: Fit) -> Closure {
  Closure {
    misclosure: nearest_micrometre(fit.residual / fit.redundancy),
    allowance: nearest_micrometre(fit.standard_error / fit.redundancy.sqrt()),
  }
}

// Exact halves are common, and may come out a little short. The nudge rounds them all away from
// zero.
fn nearest_micrometre(micrometres: F64) -> Millimetres {
  nudged = micrometres + 0.000001.copysign(micrometres)
  Millimetres.units(nudged.round().to_int() else panic("a run on a loop has some redundancy"))
}
