// Adjusts a network, and reports on each of its benchmarks.

pub module

part benchtie_proofs, benchtie_rules

import ./adjustment { AdjustedMark, Adjustment }
import ./agreement { Band }
import ./checking { CheckedRun }
import ./loops
import ./network { ListedMark, ListedRun, Listing, Network }
import ./tolerance { Factor, Height, Length, Metres, Millimetres, Order, Tolerance }

pub type Verdict = agreement.Verdict

// There's a finding for each benchmark, sorted by name. The runs are sorted by their marks' names,
// and then by rise, length and order.
pub data Report { findings: List<Finding>, runs: List<CheckedRun> = [] }

pub data Finding {
  name: Text,
  // Each connected part of the network is judged by itself. They're numbered from 1.
  part: Size,
  published: Height?,
  // The height in the shape, once that's shifted onto the agreeing set. It's none if there's no
  // published height to shift it by, or no run to this mark.
  adjusted: Metres?,
  verdict: Verdict,
  is_held: Bool,
  grounds: Grounds,
  // It's disturbed, but one run is all that joins it to its part's confirmed marks. A blunder in
  // that run would look just the same, and can't be seen.
  is_hanging: Bool = false,
}

// What decided a verdict. A benchmark that couldn't be compared is unsettled.
pub type Grounds = compared(Comparison) | no_height | no_run | no_other_height

// `residual` is the published height less the adjusted one.
pub data Comparison { residual: Millimetres, tolerance: Tolerance, is_in_agreeing_set: Bool }

// Asks `rule` once for each order's factor, as `tolerance.standard_rule` gives it.
pub fn assess(survey: Network, rule: readonly fn(Order) -> Factor) -> Report {
  spec listed = survey.listing()

  // It has each benchmark once, in order of name, with its published height.
  claim result.findings.size == listed.marks.size
  claim every at, finding in result.findings {
    finding.name == listed.marks[at].name and finding.published == listed.marks[at].published
  }

  // Each part is judged by its own shape, and each mark by the tolerance that its runs give it.
  claim every at, part in adjustment.adjust(listed.marks.size, listed.runs).parts {
    reports_on_part(result.findings, at + 1, part.marks, listed.marks, tolerances_of(listed, rule))
  }

  // Whatever the rules above say, nobody is shown a verdict that its own figures contradict.
  claim every finding in result.findings { is_borne_out(finding) }
  claim every finding in result.findings { not finding.is_hanging or finding.verdict == :disturbed }

  // It has each run once, with the word that its figures call for.
  claim checking.are_runs_of(result.runs, listed, result.findings.map(finding => finding.part))
  claim checking.have_right_outcomes(result.runs)

  // No blunder that shows goes without a suspect, and no run in a series is blamed ahead of the
  // rest.
  claim checking.have_suspects(result.runs)
  claim checking.follow_series(
    result.runs.map(run => run.closure),
    loops.legs_of(listed.marks.size, listed.runs),
  )

  listing = survey.listing()
  tolerances = mark_tolerances(listing, rule)
  prove tolerances == tolerances_of(listed, rule)
  Adjustment { parts, fits } = adjustment.adjust(listing.marks.size, listing.runs)

  var findings = List<Finding>()
  spec var by_part = List<List<Finding>>()
  for at, part in parts {
    invariant by_part.size == at
    invariant every finding in findings { is_borne_out(finding) }
    invariant every done, found in by_part {
      are_findings_on(found, done + 1, parts[done].marks, listing.marks)
        and judges(found, parts[done].marks, listing.marks, tolerances)
    }

    invariant every found in by_part {
      every finding in found { findings.has(finding) }
    }

    invariant every finding in findings {
      any done in 0..at {
        any mark in parts[done].marks { finding.name == listing.marks[mark.position].name }
      }
    }

    invariant findings.all_distinct(finding => finding.name)

    found = assess_part(at + 1, part.marks, listing.marks, tolerances)
    proof judged_findings_are_borne_out(found, at + 1, part.marks, listing.marks, tolerances)
    spec by_part = by_part + [found]
    prove found.all_distinct(finding => finding.name)
    prove every finding in findings {
      every other in found { finding.name != other.name }
    }

    findings.append(found)
  }

  prove every finding in findings {
    any mark in listing.marks { mark.name == finding.name }
  }

  prove every position in 0..listing.marks.size {
    any finding in findings { listing.marks[position].name == finding.name }
  }

  findings.sort_by(finding => finding.name[..])
  proof names_line_up(findings, listing.marks)
  prove every at, part in parts {
    part.marks.map(mark => findings[mark.position]) == by_part[at]
  }

  hangs = loops.hanging_marks(listing.runs, findings.map(each => each.verdict == :confirmed))
  for at, edit finding in findings {
    finding.is_hanging = finding.verdict == :disturbed and hangs[at]
  }

  runs = checking.check_runs(listing, findings.map(finding => finding.part), fits)
  Report { findings, runs }
}

// A run that's shorter than this is a short tie, such as one to a reference mark.
const short_tie_limit: Length = 0.2

// Returns, for each mark, the tightest tolerance of its runs that aren't short ties, or else the
// loosest of its short ties. It's none if no run touches the mark.
fn mark_tolerances(listing: Listing, rule: readonly fn(Order) -> Factor) -> List<Tolerance?> {
  claim result == tolerances_of(listing, rule)

  factors = Order.all.map(order => rule(order))
  var tightest = List<Tolerance?>.filled(listing.marks.size, none)
  var loosest_short = List<Tolerance?>.filled(listing.marks.size, none)
  for done, run in listing.runs {
    invariant every position, allowed in tightest {
      allowed == tightest_of(listing.runs[..done], position, rule)
    }

    invariant every position, allowed in loosest_short {
      allowed == loosest_short_of(listing.runs[..done], position, rule)
    }

    allowed = tolerance.of_run(factors[Int(run.observation.order)], run.observation.length)
    if run.observation.length < short_tie_limit {
      loosest_short[run.from] = max(loosest_short[run.from] else allowed, allowed)
      loosest_short[run.to] = max(loosest_short[run.to] else allowed, allowed)
    } else {
      tightest[run.from] = min(tightest[run.from] else allowed, allowed)
      tightest[run.to] = min(tightest[run.to] else allowed, allowed)
    }
  }

  List.filled_by(listing.marks.size, position => tightest[position] else loosest_short[position])
}

fn assess_part(
  part: Size,
  shape: [AdjustedMark],
  marks: [ListedMark],
  tolerances: [Tolerance?],
) -> List<Finding> {
  proved require shape.size > 0 and tolerances.size == marks.size
  proved require every mark in shape { mark.position < marks.size }
  claim are_findings_on(result, part, shape, marks)
  claim judges(result, shape, marks, tolerances)

  var findings =
    shape.map(mark => uncompared(part, marks[mark.position], tolerances[mark.position]))
  spec blank = findings

  // Each band is kept with the position of its finding.
  var banded = List<(Size, Band)>()
  for at, mark in shape {
    invariant banded.map(((_, band)) => band) == bands_of(shape[..at], marks, tolerances)
    invariant every index, entry in banded {
      entry.0 < at
        and band_of(shape[entry.0], marks, tolerances) == entry.1
        and bands_of(shape[..entry.0], marks, tolerances).size == index
    }

    invariant every earlier in 0..at {
      band_of(shape[earlier], marks, tolerances) is none
        or (banded.get(bands_of(shape[..earlier], marks, tolerances).size) is some(entry)
          and entry.0 == earlier)
    }

    published = marks[mark.position].published else continue
    allowed = tolerances[mark.position] else continue
    banded.push(
      (at, Band { offset: published.units - mark.micrometres, tolerance: u32(allowed.units) })
    )
  }

  if banded.is_empty() { return findings }
  bands = banded.map(((_, band)) => band)
  found = agreement.search(bands)
  for at, mark in shape {
    invariant findings.size == shape.size
    invariant every k, finding in findings {
      finding == Finding { ..blank[k], adjusted: finding.adjusted }
        and (k >= at
          or (finding.adjusted is some(height)
            and height.units == shape[k].micrometres + found.shift))
    }

    findings[at].adjusted = Metres.units(mark.micrometres + found.shift)
  }

  spec shifted = findings
  if banded.size == 1 { return findings }
  for index, (at, band) in banded {
    invariant findings.size == shape.size
    invariant every k, finding in findings {
      finding.name == shifted[k].name
        and finding.part == part
        and finding.published == shifted[k].published
        and finding.adjusted == shifted[k].adjusted
    }

    invariant every k, finding in findings {
      band_of(shape[k], marks, tolerances) is not none or finding == shifted[k]
    }

    invariant every done in 0..index {
      is_compared(findings[banded[done].0], bands, done, found.shift)
    }

    standing = found.standings[index]
    findings[at].verdict = standing.verdict
    findings[at].is_held = standing.is_held
    findings[at].grounds = :compared(Comparison {
      residual: Millimetres.units(standing.residual),
      tolerance: Millimetres.units(band.tolerance),
      is_in_agreeing_set: standing.agrees,
    })
  }

  findings
}

// Returns the finding that a mark keeps unless its height can be compared with another.
fn uncompared(part: Size, mark: ListedMark, allowed: Tolerance?) -> Finding {
  ListedMark { name, published } = mark
  grounds: Grounds = if published is none {
    :no_height
  } else if allowed is none {
    :no_run
  } else {
    :no_other_height
  }

  Finding { name, part, published, adjusted: none, verdict: :unsettled, is_held: false, grounds }
}
