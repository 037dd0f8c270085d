import random
import ./exact { first_marks }
import ./surveys { run }

test "a spur is on no loop, and a repeated run makes one" {
  expect legs_of(0, []).is_empty()
  expect legs_of(4, [run(0, 1), run(1, 2), run(1, 2)]).map(leg => leg is none)
    == [true, false, false]
}

test "a long ring is one series" {
  ring = List.filled_by(5000, at => run(at, (at + 1) % 5000))
  legs = legs_of(5000, ring).filter_map(leg => leg)
  expect legs.count(leg => leg == legs[0]) == 4999
  expect legs[4999] == Leg { ..legs[0], is_forward: not legs[0].is_forward }
}

// The model leaves runs out, and sees what's still connected.

fn without(left_out: [Int], runs: [ListedRun]) -> List<ListedRun> {
  List.filled_by(runs.size, at => at).filter(at => not left_out.has(at)).map(at => runs[at])
}

type MarkCount = Int where 1 <= it <= 12

// There are few runs for the marks, so that spurs and series are common.
fn random_runs(edit rng: random.Rng, mark_count: Size) -> List<ListedRun> {
  List
    .filled_by(rng.below(2 * mark_count + 1), _ => (rng.below(mark_count), rng.below(mark_count)))
    .filter(((a, b)) => a != b)
    .map(((a, b)) => run(a, b))
}

test "runs are in one series just when every loop through one passes the other" (
  mark_count: MarkCount,
  seed: u64,
) {
  var rng = random.new(seed)
  runs = random_runs(edit rng, mark_count)
  legs = legs_of(mark_count, runs)
  for at, one in runs {
    alone = first_marks(mark_count, without([at], runs))
    expect (legs[at] is none) == (alone[one.from] != alone[one.to])

    for earlier, other in runs[..at] {
      (some(leg), some(other_leg)) = (legs[at], legs[earlier]) else continue
      firsts = first_marks(mark_count, without([at, earlier], runs))
      expect (leg.series == other_leg.series) == (firsts[one.from] != firsts[one.to])
      if leg.series == other_leg.series {
        expect (leg.is_forward == other_leg.is_forward) == (firsts[one.to] == firsts[other.from])
      }
    }
  }
}

test "a mark hangs just when leaving out some run cuts it off from all its anchors" (
  mark_count: MarkCount,
  seed: u64,
) {
  var rng = random.new(seed)
  runs = random_runs(edit rng, mark_count)
  is_anchor = List.filled_by(mark_count, _ => rng.below(4) == 0)
  for mark, hangs in hanging_marks(runs, is_anchor) {
    // The last of these leaves nothing out.
    is_anchored = List.filled_by(runs.size + 1, left_out => {
      firsts = first_marks(mark_count, without([left_out], runs))
      List
        .filled_by(mark_count, other => is_anchor[other] and firsts[other] == firsts[mark])
        .has(true)
    })

    expect hangs == (is_anchored[runs.size] and is_anchored.has(false))
  }
}
