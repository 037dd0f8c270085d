// What a report has to say, as the claims on `assess` state it.
part of benchtie

spec fn touches(run: ListedRun, position: Int) -> Bool {
  run.from == position or run.to == position
}

spec fn is_short_tie(run: ListedRun) -> Bool { run.observation.length < 0.2 }

spec fn tolerance_of(run: ListedRun, rule: readonly fn(Order) -> Factor) -> Tolerance {
  tolerance.of_run(rule(run.observation.order), run.observation.length)
}

// The least tolerance of the runs that touch a mark and aren't short ties, if there are any.
spec fn tightest_of(
  runs: [ListedRun],
  position: Int,
  rule: readonly fn(Order) -> Factor,
) -> Tolerance? {
  claim every run in runs {
    if touches(run, position) and not is_short_tie(run) {
      result is some(least) and least <= tolerance_of(run, rule)
    }
  }

  claim result is none or any run in runs {
    touches(run, position) and not is_short_tie(run) and result == tolerance_of(run, rule)
  }

  last = runs.last() else return none
  earlier = tightest_of(runs[..runs.size - 1], position, rule)
  if not touches(last, position) or is_short_tie(last) { return earlier }
  if earlier is some(least) and least <= tolerance_of(last, rule) {
    least
  } else {
    tolerance_of(last, rule)
  }
}

// The greatest tolerance of the short ties that touch a mark, if there are any.
spec fn loosest_short_of(
  runs: [ListedRun],
  position: Int,
  rule: readonly fn(Order) -> Factor,
) -> Tolerance? {
  claim every run in runs {
    if touches(run, position) and is_short_tie(run) {
      result is some(greatest) and greatest >= tolerance_of(run, rule)
    }
  }

  claim result is none or any run in runs {
    touches(run, position) and is_short_tie(run) and result == tolerance_of(run, rule)
  }

  last = runs.last() else return none
  earlier = loosest_short_of(runs[..runs.size - 1], position, rule)
  if not touches(last, position) or not is_short_tie(last) { return earlier }
  if earlier is some(greatest) and greatest >= tolerance_of(last, rule) {
    greatest
  } else {
    tolerance_of(last, rule)
  }
}

// Each mark's tolerance. Its short ties count only if it has no other run.
spec fn tolerances_of(listing: Listing, rule: readonly fn(Order) -> Factor) -> [Tolerance?] {
  range_list(0, listing.marks.size).map(position => {
    tightest_of(listing.runs, position, rule) else loosest_short_of(listing.runs, position, rule)
  })
}

// A mark has a band if it has both a published height and a tolerance.
spec fn band_of(mark: AdjustedMark, marks: [ListedMark], tolerances: [Tolerance?]) -> Band? {
  published = try (try marks.get(mark.position)).published
  allowed = try try tolerances.get(mark.position)
  Band { offset: published.units - mark.micrometres, tolerance: u32(allowed.units) }
}

spec fn bands_of(shape: [AdjustedMark], marks: [ListedMark], tolerances: [Tolerance?]) -> [Band] {
  shape.filter_map(mark => band_of(mark, marks, tolerances))
}

// True if a finding has the figures and the verdict of the band at `index`.
spec fn is_compared(finding: Finding, bands: [Band], index: Int, shift: Int) -> Bool {
  band = bands.get(index) else return false
  finding.grounds is :compared(comparison)
    and comparison.residual.units == band.offset - shift
    and comparison.tolerance.units == band.tolerance
    and comparison.is_in_agreeing_set == agreement.allows(band, shift)
    and (finding.verdict == :confirmed) == agreement.is_confirmed(bands, band)
    and (finding.verdict == :disturbed) == agreement.is_disturbed(bands, band)
    and finding.is_held
      == (agreement.is_confirmed(bands, band) and agreement.dropping_changes_nothing(bands, index))
}

// True if a finding is unsettled, and gives the first thing that's lacking as the reason.
spec fn is_uncompared(finding: Finding, has_run: Bool) -> Bool {
  finding.verdict == :unsettled and not finding.is_held and match finding.grounds {
    :compared(_) => false
    :no_height => finding.published is none
    :no_run => finding.published is not none and not has_run
    :no_other_height => finding.published is not none and has_run
  }
}

// True if `findings` are about the marks of this part's shape, in the same order.
spec fn are_findings_on(
  findings: [Finding],
  part: Int,
  shape: [AdjustedMark],
  marks: [ListedMark],
) -> Bool {
  findings.size == shape.size and every at, finding in findings {
    marks.get(shape[at].position) is some(mark)
      and finding.part == part
      and finding.name == mark.name
      and finding.published == mark.published
  }
}

// True if `findings` have the right figures and verdicts for the marks of one part's shape. The
// whole shape is moved by one shift, which is the one that `agreement.search` claims to find.
spec fn judges(
  findings: [Finding],
  shape: [AdjustedMark],
  marks: [ListedMark],
  tolerances: [Tolerance?],
) -> Bool {
  if shape.size == 0 or findings.size != shape.size { return false }
  bands = bands_of(shape, marks, tolerances)
  shift = (findings[0].adjusted else 0).units - shape[0].micrometres
  (bands.size == 0
      or (agreement.is_largest(bands, shift)
        and agreement.is_lowest(bands, shift)
        and agreement.is_centered(bands, shift)))
    and (every at, mark in shape {
      if findings[at].adjusted is some(height) {
        bands.size > 0 and height.units == mark.micrometres + shift
      } else {
        bands.size == 0
      }
    })
    and every at, mark in shape {
      if bands.size >= 2 and band_of(mark, marks, tolerances) is not none {
        is_compared(findings[at], bands, bands_of(shape[..at], marks, tolerances).size, shift)
      } else {
        is_uncompared(findings[at], tolerances.get(mark.position) is some(some(_)))
      }
    }
}

// True if a whole report's `findings` are right about one part.
spec fn reports_on_part(
  findings: [Finding],
  part: Int,
  shape: [AdjustedMark],
  marks: [ListedMark],
  tolerances: [Tolerance?],
) -> Bool {
  if any mark in shape { mark.position >= findings.size } { return false }
  own = shape.map(mark => findings[mark.position])
  are_findings_on(own, part, shape, marks) and judges(own, shape, marks, tolerances)
}

// What a reader can check from one finding alone.
spec fn is_borne_out(finding: Finding) -> Bool {
  if finding.is_held and finding.verdict != :confirmed { return false }
  :compared(comparison) = finding.grounds else return finding.verdict == :unsettled
  published = finding.published else return false
  adjusted = finding.adjusted else return false
  is_within = comparison.residual.units.abs() <= comparison.tolerance.units
  comparison.residual.units == published.units - adjusted.units
    and comparison.is_in_agreeing_set == is_within
    and finding.verdict != if is_within { :disturbed } else { :confirmed }
}

// Adding short ties, however many and wherever they're listed, tightens no mark's tolerance, and
// doesn't change that of a mark that has a longer run.
internal proof fn short_ties_do_no_harm(
  before: Listing,
  after: Listing,
  rule: readonly fn(Order) -> Factor,
  position: Int,
) {
  require 0 <= position < before.marks.size, after.marks.size == before.marks.size
  require every run in before.runs { after.runs.has(run) }
  require every run in after.runs { before.runs.has(run) or is_short_tie(run) }

  spec earlier = tolerances_of(before, rule)[position]
  spec later = tolerances_of(after, rule)[position]
  claim if earlier is some(had) { later is some(has) and has >= had }
  claim if (any run in before.runs { touches(run, position) and not is_short_tie(run) }) {
    later == earlier
  }
}

// Withdrawing the published height of a held mark changes no other verdict in its part. The shape
// and the tolerances come from the runs, so they stay as they were.
internal proof fn a_held_height_can_be_withdrawn(
  before: [Finding],
  after: [Finding],
  shape: [AdjustedMark],
  marks: [ListedMark],
  remaining: [ListedMark],
  tolerances: [Tolerance?],
  held: Int,
) {
  require 0 <= held < shape.size, remaining.size == marks.size
  require every at, mark in shape {
    mark.position < marks.size
      and remaining[mark.position].published
        == if at == held { none } else { marks[mark.position].published }
  }

  require judges(before, shape, marks, tolerances), before[held].is_held
  require judges(after, shape, remaining, tolerances)
  claim every at in 0..shape.size { at == held or after[at].verdict == before[at].verdict }

  bands = bands_of(shape, marks, tolerances)
  index = bands_of(shape[..held], marks, tolerances).size
  prove bands_of(shape[..held], remaining, tolerances) == bands_of(shape[..held], marks, tolerances)
  prove bands_of(shape[held + 1..], remaining, tolerances)
    == bands_of(shape[held + 1..], marks, tolerances)
  bands_around(shape, remaining, tolerances, held)
  rest = bands_of(shape, remaining, tolerances)
  prove rest == agreement.without(bands, index)
  prove every at in 0..shape.size { at == held or after[at].verdict == before[at].verdict } by {
    if at != held and band_of(shape[at], marks, tolerances) is some(band) {
      bands_around(shape, remaining, tolerances, at)
      prove rest[bands_of(shape[..at], remaining, tolerances).size] == band
      prove agreement.has_same_verdict(bands, rest, band)
      if rest.size == 1 { agreement.a_lone_band_is_unsettled(rest) }
    }
  }
}
