// Adjusts a network, and reports on each of its benchmarks.

pub module

part benchtie_proofs, benchtie_rules

import ./adjustment { AdjustedMark, Adjustment }
import ./agreement { Agreement, Band, Standing }
import ./checking { CheckedRun }
import ./loops
import ./network { ListedMark, ListedRun, Listing, Network }
import ./tolerance { Factor, Height, Length, Metres, Millimetres, Order, Tolerance }

pub type Verdict = agreement.Verdict

// There's a finding for each benchmark, sorted by name. The runs are sorted by their marks' names,
// and then by rise, length and order.
pub data Report { findings: List<Finding>, runs: List<CheckedRun> = [] }

pub data Finding {
  name: Text,
  // Each connected part of the network is judged by itself. They're numbered from 1.
  part: Size,
  published: Height?,
  // The height in the shape, once that's shifted onto the agreeing set. It's none if there's no
  // published height to shift it by, or no run to this mark.
  adjusted: Metres?,
  verdict: Verdict,
  is_held: Bool,
  grounds: Grounds,
  // It's disturbed, but one run is all that joins it to its part's confirmed marks. A blunder in
  // that run would look just the same, and can't be seen.
  is_hanging: Bool = false,
}

// What decided a verdict. A benchmark that couldn't be compared is unsettled.
pub type Grounds = compared(Comparison) | no_height | no_run | no_other_height

// `residual` is the published height less the adjusted one.
pub data Comparison { residual: Millimetres, tolerance: Tolerance, is_in_agreeing_set: Bool }

// Asks `rule` once for each order's factor, as `tolerance.standard_rule` gives it.
pub fn assess(survey: Network, rule: readonly fn(Order) -> Factor) -> Report {
  spec listed = survey.listing()

  // It has each benchmark once, in order of name, with its published height.
  claim result.findings.size == listed.marks.size
  claim every at, finding in result.findings {
    finding.name == listed.marks[at].name and finding.published == listed.marks[at].published
  }

  // Each part is judged by its own shape, and each mark by the tolerance that its runs give it.
  claim every at, part in adjustment.adjust(listed.marks.size, listed.runs).parts {
    reports_on_part(result.findings, at + 1, part.marks, listed.marks, tolerances_of(listed, rule))
  }

  // Whatever the rules above say, nobody is shown a verdict that its own figures contradict.
  claim every finding in result.findings { is_borne_out(finding) }
  claim every finding in result.findings { not finding.is_hanging or finding.verdict == :disturbed }

  // It has each run once, with the word that its figures call for.
  claim checking.are_runs_of(result.runs, listed, result.findings.map(finding => finding.part))
  claim checking.have_right_outcomes(result.runs)

  // No blunder that shows goes without a suspect, and no run in a series is blamed ahead of the
  // rest.
  claim checking.have_suspects(result.runs)
  claim checking.follow_series(
    result.runs.map(run => run.closure),
    loops.legs_of(listed.marks.size, listed.runs),
  )

  listing = survey.listing()
  tolerances = mark_tolerances(listing, rule)
  prove tolerances == tolerances_of(listed, rule)
  Adjustment { parts, fits } = adjustment.adjust(listing.marks.size, listing.runs)

  var findings = List<Finding>()
  spec var by_part = List<List<Finding>>()
  for at, part in parts {
    invariant by_part.size == at
    invariant every finding in findings { is_borne_out(finding) }
    invariant every done, found in by_part {
      are_findings_on(found, done + 1, parts[done].marks, listing.marks)
        and judges(found, parts[done].marks, listing.marks, tolerances)
    }

    invariant every found in by_part {
      every finding in found { findings.has(finding) }
    }

    invariant every finding in findings {
      any done in 0..at {
        any mark in parts[done].marks { finding.name == listing.marks[mark.position].name }
      }
    }

    invariant findings.all_distinct(finding => finding.name)

    found = assess_part(at + 1, part.marks, listing.marks, tolerances)
    proof judged_findings_are_borne_out(found, at + 1, part.marks, listing.marks, tolerances)
    spec by_part = by_part + [found]
    prove found.all_distinct(finding => finding.name)
    prove every finding in findings {
      every other in found { finding.name != other.name }
    }

    findings.append(found)
  }

  prove every finding in findings {
    any mark in listing.marks { mark.name == finding.name }
  }

  prove every position in 0..listing.marks.size {
    any finding in findings { listing.marks[position].name == finding.name }
  }

  findings.sort_by(finding => finding.name[..])
  proof names_line_up(findings, listing.marks)
  prove every at, part in parts {
    part.marks.map(mark => findings[mark.position]) == by_part[at]
  }

  hangs = loops.hanging_marks(listing.runs, findings.map(each => each.verdict == :confirmed))
  for at, edit finding in findings {
    finding.is_hanging = finding.verdict == :disturbed and hangs[at]
  }

  runs = checking.check_runs(listing, findings.map(finding => finding.part), fits)
  Report { findings, runs }
}

// A run that's shorter than this is a short tie, such as one to a reference mark.
const short_tie_limit: Length = 0.2

// Returns, for each mark, the tightest tolerance of its runs that aren't short ties, or else the
// loosest of its short ties. It's none if no run touches the mark.
fn mark_tolerances(listing: Listing, rule: readonly fn(Order) -> Factor) -> List<Tolerance?> {
  claim result == tolerances_of(listing, rule)

  factors = Order.all.map(order => rule(order))
  var tightest = List<Tolerance?>.filled(listing.marks.size, none)
  var loosest_short = List<Tolerance?>.filled(listing.marks.size, none)
  for done, run in listing.runs {
    invariant every position, allowed in tightest {
      allowed == tightest_of(listing.runs[..done], position, rule)
    }

    invariant every position, allowed in loosest_short {
      allowed == loosest_short_of(listing.runs[..done], position, rule)
    }

    allowed = tolerance.of_run(factors[Int(run.observation.order)], run.observation.length)
    if run.observation.length < short_tie_limit {
      loosest_short[run.from] = max(loosest_short[run.from] else allowed, allowed)
      loosest_short[run.to] = max(loosest_short[run.to] else allowed, allowed)
    } else {
      tightest[run.from] = min(tightest[run.from] else allowed, allowed)
      tightest[run.to] = min(tightest[run.to] else allowed, allowed)
    }
  }

  List.filled_by(listing.marks.size, position => tightest[position] else loosest_short[position])
}

// Returns a finding for each mark of one part's shape, in the same order.
fn assess_part(
  part: Size,
  shape: [AdjustedMark],
  marks: [ListedMark],
  tolerances: [Tolerance?],
) -> List<Finding> {
  proved require shape.size > 0 and tolerances.size == marks.size
  proved require every mark in shape { mark.position < marks.size }
  claim are_findings_on(result, part, shape, marks)
  claim judges(result, shape, marks, tolerances)

  bands = shape.filter_map(mark => band_for(mark, marks[mark.position], tolerances[mark.position]))
  prove bands == bands_of(shape, marks, tolerances)
  if bands.is_empty() {
    return shape.map(
      mark => uncompared(part, marks[mark.position], none, tolerances[mark.position])
    )
  }

  Agreement { shift, standings } = agreement.search(bands)
  var findings = List<Finding>(), next_band = 0
  findings.reserve(shape.size)
  for at, mark in shape {
    invariant are_findings_on(findings, part, shape[..at], marks)
    invariant bands.size < 2 or next_band == bands_of(shape[..at], marks, tolerances).size
    invariant every done, finding in findings {
      finding.adjusted is some(height) and height.units == shape[done].micrometres + shift
    }

    invariant every done, finding in findings {
      if bands.size >= 2 and band_of(shape[done], marks, tolerances) is not none {
        is_compared(finding, bands, bands_of(shape[..done], marks, tolerances).size, shift)
      } else {
        is_uncompared(finding, tolerances[shape[done].position] is not none)
      }
    }

    proof bands_around(shape, marks, tolerances, at)
    (listed, allowed) = (marks[mark.position], tolerances[mark.position])
    adjusted = Metres.units(mark.micrometres + shift)

    // A lone height places the shape, but has nothing to be compared with.
    if bands.size >= 2 and band_for(mark, listed, allowed) is some(band) {
      findings.push(compared(part, listed, adjusted, band, standings[next_band]))
      next_band += 1
    } else {
      findings.push(uncompared(part, listed, adjusted, allowed))
    }
  }

  findings
}

// It's none if the mark has no published height, or no run to give it a tolerance.
fn band_for(mark: AdjustedMark, listed: ListedMark, allowed: Tolerance?) -> Band? {
  (some(published), some(limit)) = (listed.published, allowed) else return none
  Band { offset: published.units - mark.micrometres, tolerance: u32(limit.units) }
}

fn compared(
  part: Size,
  mark: ListedMark,
  adjusted: Metres,
  band: Band,
  standing: Standing,
) -> Finding {
  ListedMark { name, published } = mark
  Standing { verdict, residual, agrees, is_held } = standing
  comparison = Comparison {
    residual: Millimetres.units(residual),
    tolerance: Millimetres.units(band.tolerance),
    is_in_agreeing_set: agrees,
  }

  Finding { name, part, published, adjusted, verdict, is_held, grounds: :compared(comparison) }
}

fn uncompared(part: Size, mark: ListedMark, adjusted: Metres?, allowed: Tolerance?) -> Finding {
  ListedMark { name, published } = mark
  grounds: Grounds = if published is none {
    :no_height
  } else if allowed is none {
    :no_run
  } else {
    :no_other_height
  }

  Finding { name, part, published, adjusted, verdict: :unsettled, is_held: false, grounds }
}
