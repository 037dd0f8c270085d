import random
import ./exact { connected_parts, exact_allowance, exact_part }
import ./network { ListedRun }
import ./surveys { run }
import ./tolerance { Height, Length, Order }

fn closures(mark_count: Size, runs: [ListedRun]) -> List<Closure?> {
  closures_of(loops.legs_of(mark_count, runs), adjustment.adjust(mark_count, runs).fits)
}

test "a lone loop's runs all have its misclosure, and a spur has none" {
  closure = Closure { misclosure: 7, allowance: 12 }
  expect closures(4, [run(0, 1, 1, 2), run(1, 2, 1, 3), run(0, 2, 1.993, 4), run(2, 3, 1)])
    == [closure, closure, closure.reversed(), none]
}

test "half a micrometre is rounded away from zero, in every run" {
  length: Length = each(0.1, 0.3, 0.7, 1.1, 2.3)
  runs = [
    run(0, 1, 987.654321, length),
    run(0, 1, 987.654322, length),
    run(0, 1, 987.654322, length),
  ]
  expect closures(2, runs).map(closure => closure?.misclosure) == [-0.001, 0.001, 0.001]
}

// No series hides the short run here, since the rest of its loop is leveled twice. Its redundancy
// is about one in 10^14.
test "the shortest run is checked to the micrometre by 500 of the longest and steepest" {
  line = List.filled_by(
    500,
    at => run(at, at + 1, if at < 250 { 20_000 } else { -20_000 }, 40_000, :third),
  )
  expect closures(501, [run(0, 500, 0.123457, 0.000001)] + line + line)[0]
    == Closure { misclosure: 123.457, allowance: 37_947.332 }
}

type MarkCount = Int where 2 <= it <= 9

// Lengths are spread over every order of magnitude, and include both limits.
fn random_length(edit rng: random.Rng) -> Length {
  Length.units(match rng.below(4) {
    0 => 1
    1 => 40_000_000_000
    else => 1 + rng.below(4 * 10.pow(rng.below(11)))
  })
}

fn random_runs(edit rng: random.Rng, mark_count: Size) -> List<ListedRun> {
  lengths = List.filled_by(4, _ => random_length(edit rng))
  var runs = List<ListedRun>()
  for _ in 0..rng.below(3 * mark_count) {
    (a, b) = (rng.below(mark_count), rng.below(mark_count))
    rise = Height.units(rng.below(40_000_000_001) - 20_000_000_000)
    if a != b {
      runs.push(run(a, b, rise, lengths[rng.below(4)], Order.all[rng.below(3)]))
    }
  }

  runs
}

// Within a nanometre of half way, either neighbor will do.
test "each run's figures are those of an exact adjustment without it" (
  mark_count: MarkCount,
  seed: u64,
) {
  var rng = random.new(seed)
  runs = random_runs(edit rng, mark_count)
  for at, found in closures(mark_count, runs) {
    ListedRun { from, to, observation } = runs[at]
    others = runs[..at] + runs[at + 1..]
    parts = connected_parts(mark_count, others)
    members = parts.first_where(part => part.has(from) and part.has(to)) else {
      expect found is none
      continue
    }

    closure = found else panic("a run on a loop has figures")
    var heights = List.filled(mark_count, 0)
    for index, height in exact_part(members, others) { heights[members[index]] = height }
    misclosure = observation.rise.units * 1000 - (heights[to] - heights[from])
    expect (closure.misclosure.units * 1000 - misclosure).abs() <= 501
    expect (closure.allowance.units * 1000 - exact_allowance(members, others, runs[at])).abs()
      <= 501
  }
}

test "runs that lie on just the same loops have the same figures, but for sign" (
  mark_count: MarkCount,
  seed: u64,
) {
  var rng = random.new(seed)
  runs = random_runs(edit rng, mark_count)
  part_count = connected_parts(mark_count, runs).size
  found = closures(mark_count, runs)
  for b in 0..runs.size {
    for a in 0..b {
      (some(one), some(other)) = (found[a], found[b]) else continue
      if connected_parts(mark_count, runs[..a] + runs[a + 1..b] + runs[b + 1..]).size > part_count {
        expect one.allowance == other.allowance and one.misclosure.abs() == other.misclosure.abs()
      }
    }
  }
}
