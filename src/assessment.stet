// Adjusts a network, and reports on each of its benchmarks.
import ./adjustment { AdjustedMark }
import ./agreement { Tie, Verdict }
import ./network { ListedMark, ListedRun, Listing, Network }
import ./tolerance { Factor, Height, Metres, Millimetres, Order, Tolerance }

// There's a finding for each benchmark, sorted by name.
pub data Report { findings: List<Finding> }

pub data Finding {
  name: Text,
  // Each connected part of the network is judged by itself. They're numbered from 1.
  part: Size,
  published: Height?,
  // The height in the shape, once that's shifted onto the agreeing set. It's none if there's no
  // published height to shift it by, or no run to this mark.
  adjusted: Metres?,
  verdict: Verdict,
  is_held: Bool,
  grounds: Grounds,
}

// What decided a verdict. A benchmark that couldn't be compared is unsettled.
pub type Grounds = compared(Comparison) | no_height | no_run | no_other_height

// `residual` is the published height less the adjusted one.
pub data Comparison { residual: Millimetres, tolerance: Tolerance, is_in_agreeing_set: Bool }

// Asks `rule` once for each order's factor, as `tolerance.standard_rule` gives it.
pub fn assess(survey: Network, rule: readonly fn(Order) -> Factor) -> Report {
  listing = survey.listing()
  tolerances = tightest_tolerances(listing, rule)

  var findings = List<Finding>()
  for at, part in adjustment.adjust(listing.marks.size, listing.runs) {
    findings.append(assess_part(at + 1, part.marks, listing.marks, tolerances))
  }

  findings.sort_by(finding => finding.name[..])
  Report { findings }
}

spec fn touches(run: ListedRun, position: Int) -> Bool {
  run.from == position or run.to == position
}

spec fn tolerance_of(run: ListedRun, rule: readonly fn(Order) -> Factor) -> Tolerance {
  tolerance.of_run(rule(run.observation.order), run.observation.length)
}

// The least tolerance of the runs that touch a mark, or none if no run does.
spec fn tightest_of(
  runs: [ListedRun],
  position: Int,
  rule: readonly fn(Order) -> Factor,
) -> Tolerance? {
  claim every run in runs {
    if touches(run, position) { result is some(least) and least <= tolerance_of(run, rule) }
  }

  claim result is none
    or any run in runs { touches(run, position) and result == tolerance_of(run, rule) }

  last = runs.last() else return none
  earlier = tightest_of(runs[..runs.size - 1], position, rule)
  if not touches(last, position) { return earlier }
  if earlier is some(least) and least <= tolerance_of(last, rule) {
    least
  } else {
    tolerance_of(last, rule)
  }
}

fn tightest_tolerances(listing: Listing, rule: readonly fn(Order) -> Factor) -> List<Tolerance?> {
  claim result.size == listing.marks.size
  claim every position, allowed in result { allowed == tightest_of(listing.runs, position, rule) }

  factors = Order.all.map(order => rule(order))
  var tightest = List<Tolerance?>.filled(listing.marks.size, none)
  for done, run in listing.runs {
    invariant tightest.size == listing.marks.size
    invariant every position, allowed in tightest {
      allowed == tightest_of(listing.runs[..done], position, rule)
    }

    allowed = tolerance.of_run(factors[Int(run.observation.order)], run.observation.length)
    prove allowed == tolerance.of_run(rule(run.observation.order), run.observation.length)
    tightest[run.from] = min(tightest[run.from] else allowed, allowed)
    tightest[run.to] = min(tightest[run.to] else allowed, allowed)
  }

  tightest
}

fn assess_part(
  part: Size,
  shape: [AdjustedMark],
  marks: [ListedMark],
  tolerances: [Tolerance?],
) -> List<Finding> {
  var findings = shape.map(mark => uncompared(part, marks[mark.position], shape.size))

  // Each tie is kept with the position of its finding.
  var tied = List<(Size, Tie)>()
  for at, mark in shape {
    published = marks[mark.position].published else continue
    allowed = tolerances[mark.position] else continue
    tied.push(
      (at, Tie { offset: published.units - mark.micrometres, tolerance: u32(allowed.units) })
    )
  }

  if tied.is_empty() { return findings }
  found = agreement.search(tied.map(((_, tie)) => tie))
  for at, mark in shape {
    findings[at].adjusted = Metres.units(mark.micrometres + found.shift)
  }

  if tied.size == 1 { return findings }
  for index, (at, tie) in tied {
    standing = found.standings[index]
    findings[at].verdict = standing.verdict
    findings[at].is_held = standing.is_held
    findings[at].grounds = :compared(Comparison {
      residual: Millimetres.units(standing.residual),
      tolerance: Millimetres.units(tie.tolerance),
      is_in_agreeing_set: standing.agrees,
    })
  }

  findings
}

// Returns the finding that a mark keeps unless its height can be compared with another.
fn uncompared(part: Size, mark: ListedMark, part_size: Size) -> Finding {
  ListedMark { name, published } = mark
  grounds: Grounds = if published is none {
    :no_height
  } else if part_size == 1 {
    :no_run
  } else {
    :no_other_height
  }

  Finding { name, part, published, adjusted: none, verdict: :unsettled, is_held: false, grounds }
}
