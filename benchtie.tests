import ./surveys { level_line, leveled, name_at }
import ./tolerance { Kilometres, Length, standard_rule }

fn findings(survey: Network) -> List<Finding> { assess(survey, standard_rule).findings }
fn verdicts(survey: Network) -> List<Verdict> { findings(survey).map(each => each.verdict) }

fn Finding.comparison(self) -> Comparison {
  :compared(comparison) = @grounds else panic("{@name} wasn't compared")
  comparison
}

test "a mark that has sunk is disturbed, and the others are held" {
  found = findings(level_line([10, 10.002, 10.03, 10.001]))
  expect found.map(each => each.is_held) == [true, true, false, true]
  expect found[2] == Finding {
    name: "C",
    part: 1,
    published: 10.03,
    adjusted: 10.001,
    verdict: :disturbed,
    is_held: false,
    grounds: :compared(Comparison { residual: 29, tolerance: 4, is_in_agreeing_set: false }),
  }
}

test "only a disturbed mark hangs, and only if its own part has confirmed marks" {
  var survey = level_line([11, 10, 10, 10, none, none, 1, 1, 2, 2, 3])
  survey.retire("F")
  found = findings(survey)
  expect found.filter(each => each.verdict == :disturbed).map(each => each.name) == ["A", "K"]
  expect found.filter(each => each.is_hanging).map(each => each.name) == ["A"]
}

test "one micrometre decides" {
  expect verdicts(level_line([10, 10, 10.008])) == [:confirmed, :confirmed, :confirmed]
  expect verdicts(level_line([10, 10, 10.008001])) == [:confirmed, :confirmed, :disturbed]
}

test "a mark has the tightest tolerance of its runs, by the surveyor's rule" {
  var survey = level_line([10, 10, 10])
  survey.add_benchmark("D", 10)
  survey.add_run("C", "D", leveled(0, 0.25, :third))
  survey.add_run("A", "B", leveled(0, 2, :second))
  factors = Map<Order, Factor>.of_pairs([(:first, 5), (:second, 3), (:third, 20)])
  report = assess(survey, order => factors[order])
  expect report.findings.map(each => each.comparison().tolerance) == [4.243, 4.243, 5, 10]
}

test "a mark that has only short ties has the loosest of them" {
  var survey = Network()
  for at, height in [10, 11, 12] { survey.add_benchmark(name_at(at), Height(height)) }
  survey.add_run("A", "B", leveled(1, 0.04, :third))
  survey.add_run("B", "C", leveled(1, 0.09, :first))
  found = findings(survey)
  expect found.map(each => each.comparison().tolerance) == [2.4, 2.4, 1.2]
  expect found.all(each => each.is_held)
}

test "a mark's short ties are passed over, even if they're looser than its other runs" {
  var survey = level_line([10, 10, 10])
  survey.add_run("A", "B", leveled(0, 0.199999, :third))
  survey.add_run("B", "C", leveled(0, 0.01, :first))
  expect findings(survey).map(each => each.comparison().tolerance) == [4, 4, 4]
}

test "a short tie joins its marks, and is weighted as any run is" {
  var survey = level_line([10, none])
  survey.add_benchmark("C", none)
  survey.add_run("A", "B", leveled(0.011, 0.1))
  survey.add_run("B", "C", leveled(1, 0.02))
  expect findings(survey).map(each => each.adjusted) == [10, 10.01, 11.01]
}

test "a mark that can't be compared is unsettled, and says why" {
  var survey = level_line([10, none])
  survey.add_benchmark("X", 5)
  for name in ["Y", "Z"] { survey.add_benchmark(name, none) }
  survey.add_run("Y", "Z", leveled(1))

  found = findings(survey)
  expect found.all(each => each.verdict == :unsettled and not each.is_held)
  expect found.map(each => each.grounds)
    == [:no_other_height, :no_height, :no_run, :no_height, :no_height]
  expect found.map(each => each.adjusted) == [10, 10, none, none, none]
  expect found.map(each => each.part) == [1, 1, 2, 3, 3]
  expect findings(Network()).is_empty()
}

test "parts that no run connects are judged apart" {
  var survey = level_line([10, 10, 10, 10, 11, 11])
  expect verdicts(survey)[4..] == [:disturbed, :disturbed]
  survey.retire("D")
  expect verdicts(survey) == List.filled(5, Verdict.confirmed)
}

fn outcomes(survey: Network) -> List<Text> {
  assess(survey, standard_rule).runs.map(run => Text(run.outcome.word))
}

test "each part's suspects are the runs with its greatest ratio, and not its greatest misclosure" {
  var survey = level_line(List.filled(7, none))
  survey.retire("E")
  survey.add_run("A", "B", leveled(0.02))
  survey.add_run("B", "C", leveled(0.05, 99))
  survey.add_run("F", "G", leveled(0.006))
  expect outcomes(survey)
    == ["suspect", "suspect", "fails", "fails", "unchecked", "suspect", "suspect"]
}

test "runs on different loops are all suspects if their rounded figures have the same ratio" {
  var survey = level_line([none, none, none])
  survey.add_run("A", "B", leveled(0.016, 3))
  survey.add_run("B", "C", leveled(0.024, 8))
  expect outcomes(survey) == ["suspect", "suspect", "suspect", "suspect"]

  survey.leave_out("B", "C", leveled(0.024, 8))
  survey.add_run("B", "C", leveled(0.024001, 8))
  expect outcomes(survey) == ["fails", "fails", "suspect", "suspect"]
}

// Generated networks are nearly level, so that many of their heights almost agree.

type Mark = Int where 0 <= it < 6
type Wobble = Int where -8 <= it <= 8
type RunKilometres = Int where 1 <= it <= 4
data SketchedRun { from: Mark, to: Mark, wobble: Wobble, kilometres: RunKilometres, order: Order }
data Sketch { wobbles: [Wobble; 6], unpublished: Mark?, runs: [SketchedRun; 9] }

fn Sketch.network(self, dropped: Int? = none) -> Network {
  var survey = Network()
  for at, wobble in @wobbles {
    is_published = @unpublished != at and dropped != at
    survey.add_benchmark(name_at(at), if is_published { Metres.units(wobble * 3000) } else { none })
  }

  for SketchedRun { from, to, wobble, kilometres, order } in @runs {
    if from == to { continue }
    observation = leveled(Metres.units(wobble * 101), Length(kilometres), order)
    survey.add_run(name_at(from), name_at(to), observation)
  }

  survey
}

test "withdrawing the height of a held mark changes no other verdict" (sketch: Sketch) {
  before = verdicts(sketch.network())
  for at, finding in findings(sketch.network()) {
    after = verdicts(sketch.network(dropped: at))
    changes_nothing = after[..at] + after[at + 1..] == before[..at] + before[at + 1..]
    expect finding.is_held == (finding.verdict == :confirmed and changes_nothing)
  }
}

test "a report's figures bear out its agreeing sets, and no shift does better" (sketch: Sketch) {
  compared = findings(sketch.network()).filter(each => each.grounds is :compared(_))
  for finding in compared {
    Comparison { residual, tolerance: allowed, is_in_agreeing_set } = finding.comparison()
    expect finding.adjusted.map(height => height.units + residual.units)
      == finding.published.map(height => height.units)
    expect is_in_agreeing_set == (residual.abs() <= allowed)

    others = compared.filter(each => each.part == finding.part).map(each => each.comparison())
    expect others.count(each => (each.residual - residual - allowed).abs() <= each.tolerance)
      <= others.count(each => each.is_in_agreeing_set)
  }
}

fn shape(report: Report) -> List<Metres?> {
  report.findings.map(finding => {
    first = try report.findings.first_where(each => each.part == finding.part)
    (try finding.adjusted) - (try first.adjusted)
  })
}

test "neither the published heights nor the tolerances bend the shape" (
  sketch: Sketch,
  wobbles: [Wobble; 6],
  factors: [Factor; 3],
) {
  other = assess(Sketch { ..sketch, wobbles }.network(), order => factors[Int(order)])
  expect shape(other) == shape(assess(sketch.network(), standard_rule))
}

test "the order and the direction of the runs don't matter" (sketch: Sketch) {
  var backward = sketch
  backward.runs.reverse()
  for edit run in backward.runs {
    run = SketchedRun { ..run, from: run.to, to: run.from, wobble: -run.wobble }
  }

  expect assess(backward.network(), standard_rule) == assess(sketch.network(), standard_rule)
}

test "neither the published heights nor the tolerances change the check of a run" (
  sketch: Sketch,
  wobbles: [Wobble; 6],
  factors: [Factor; 3],
) {
  other = assess(Sketch { ..sketch, wobbles }.network(), order => factors[Int(order)])
  expect other.runs == assess(sketch.network(), standard_rule).runs
}

// Without its errors a sketch is level, so one blunder is all that's wrong with it.
test "a lone blunder is always among the suspects, unless it's on no loop" (
  sketch: Sketch,
  from: Mark,
  to: Mark,
) {
  var level = sketch
  for edit run in level.runs { run.wobble = 0 }
  var survey = level.network()
  if from != to { survey.add_run(name_at(from), name_at(to), leveled(1)) }

  for run in assess(survey, standard_rule).runs.filter(run => run.observation.rise != 0) {
    closure = run.closure else continue
    expect run.outcome == :suspect and closure.misclosure.units == run.observation.rise.units
  }
}

// A short tie may lead to any mark, or to a new one beside the sketch's six.
type ShortLength = Kilometres where 0 < it < 0.2
data ShortTie { from: Mark, to: Mark?, length: ShortLength, order: Order }

fn tolerance_in(survey: Network, at: Int) -> Tolerance? {
  :compared(comparison) = findings(survey)[at].grounds else return none
  comparison.tolerance
}

test "a short tie tightens no tolerance, and changes none that a longer run gave" (
  sketch: Sketch,
  short_ties: [ShortTie; 4],
) {
  var survey = sketch.network()
  survey.add_benchmark("RM", none)
  for ShortTie { from, to, length, order } in short_ties {
    if to == from { continue }
    before = survey
    survey.add_run(name_at(from), to.map(name_at) else "RM", leveled(0, Length(length), order))
    for at in 0..6 {
      had = tolerance_in(before, at) else continue
      has = tolerance_in(survey, at) else panic("a new run leaves a mark compared")
      expect has >= had
      if sketch.runs.any(run => run.from != run.to and (run.from == at or run.to == at)) {
        expect has == had
      }
    }
  }
}
