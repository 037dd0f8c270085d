import big { Integer }
import random
import ./exact { connected_parts, exact_part, variance }
import ./surveys { run }
import ./tolerance { Height, Length, Order }

fn shape(mark_count: Size, runs: [ListedRun]) -> List<List<(Int, Int)>> {
  adjust(mark_count, runs).parts
    .map(part => part.marks.map(mark => (Int(mark.position), mark.micrometres)))
}

test "a loop's misclosure is shared out by length" {
  loop_runs = [run(0, 1, 1, 1), run(1, 2, 1, 2), run(0, 2, 2.006, 3)]
  expect shape(3, loop_runs) == [[(0, 0), (1, 1_001_000), (2, 2_003_000)]]
}

test "a loop's runs share its one redundancy by length, and a spur has none" {
  runs = [run(0, 1, 1, 1), run(1, 2, 1, 4), run(0, 2, 2.014, 9), run(2, 3, 5, 16)]
  fits = adjust(4, runs).fits
  for at, (residual, standard_error, redundancy) in [
    (-1000.0, 4000.0, 1.0 / 14.0),
    (-4000.0, 8000.0, 4.0 / 14.0),
    (9000.0, 12_000.0, 9.0 / 14.0),
    (0.0, 16_000.0, 0.0),
  ] {
    expect fits[at].residual.is_near(residual, 1e-9)
    expect fits[at].standard_error.is_near(standard_error, 1e-9)
    expect fits[at].redundancy.is_near(redundancy, 1e-15)
  }
}

test "a first-order run counts for nine of the third order" {
  expect shape(2, [run(0, 1, 1), run(0, 1, 1.01, order: :third)]) == [[(0, 0), (1, 1_001_000)]]
}

test "marks that no runs connect are in separate parts" {
  expect shape(0, []).is_empty()
  expect shape(5, [run(1, 4, -2), run(0, 3, 1)])
    == [[(0, 0), (3, 1_000_000)], [(1, 0), (4, -2_000_000)], [(2, 0)]]
}

test "a long line of the steepest runs loses no micrometre" {
  runs = List.filled_by(2000, at => run(at, at + 1, 19_999.999999, 0.7))
  expect shape(2001, runs)[0] == List.filled_by(2001, at => (at, at * 19_999_999_999))
}

// Along a fan, the links between far marks get so weak that their weights reach zero.
test "a fan of short runs with a rim of long ones keeps its shape" {
  spokes = List.filled_by(300, at => run(at, 300, Height.units(300 - at), 0.000001))
  rim = List.filled_by(299, at => run(at, at + 1, 0.000001, 40_000, :third))
  expect shape(301, spokes + rim + [run(0, 299, 0.000299, 40_000, :third)])
    == [List.filled_by(301, at => (at, at))]
}

// The model solves the normal equations in whole numbers, by Cramer's rule.

const model_marks = 5
type Mark = Int where 0 <= it < model_marks
data Leveled { a: Mark, b: Mark, observation: Observation }

fn determinant(rows: [List<Integer>]) -> Integer {
  top = rows.first() else return Integer.from_int(1)
  var total = Integer.from_int(0)
  for column, entry in top {
    term = entry.mul(determinant(rows[1..].map(row => row[..column] + row[column + 1..])))
    total = if column % 2 == 0 { total.add(term) } else { total.sub(term) }
  }

  total
}

// Returns each mark's height above mark 0 in nanometres, or none if they aren't all connected.
fn exact_heights(runs: [ListedRun]) -> List<Int>? {
  var scale = Integer.from_int(1)
  for each_run in runs { scale = scale.mul_int(variance(each_run.observation)) }

  zeros = List.filled(model_marks, Integer.from_int(0))
  var normal = List.filled(model_marks, zeros), sums = copy zeros
  for ListedRun { from, to, observation } in runs {
    weight = try scale.div_rounded(Integer.from_int(variance(observation)), :down)
    for (near, far, sign) in [(from, to, -1), (to, from, 1)] {
      normal[near][near] = normal[near][near].add(weight)
      normal[near][far] = normal[near][far].sub(weight)
      sums[near] = sums[near].add(weight.mul_int(sign * observation.rise.units * 1000))
    }
  }

  reduced = normal[1..].map(row => copy row[1..])
  var heights: List<Int> = [0]
  for column in 0..reduced.size {
    var replaced = copy reduced
    for row in 0..reduced.size { replaced[row][column] = sums[row + 1] }
    height = try determinant(replaced).div_rounded(determinant(reduced), :half_even)
    heights.push(height.to_int() else panic("five marks span less than 100 km"))
  }

  heights
}

test "each height is the exact solution, to the nearest micrometre" (leveled: [Leveled; 12]) {
  runs = leveled
    .filter(each_run => each_run.a != each_run.b)
    .map(Leveled { a, b, observation } => ListedRun { from: min(a, b), to: max(a, b), observation })
  parts = adjust(model_marks, runs).parts
  solution = exact_heights(runs)
  expect (parts.size == 1) == (solution is not none)

  // Within a nanometre of half way, either neighbor will do.
  if solution is some(nanometres) {
    for mark in parts[0].marks {
      expect (mark.micrometres * 1000 - nanometres[mark.position]).abs() <= 501
    }
  }
}

// Cramer's rule is too slow for more marks, so these use the model in exact.tests.

type MarkCount = Int where 1 <= it <= 16
type GroupCount = Int where 1 <= it <= 4

// Shares the marks out at random, so that the groups' positions are interleaved.
fn random_groups(edit rng: random.Rng, mark_count: Size, group_count: Size) -> List<List<Size>> {
  var groups = List.filled(group_count, List<Size>())
  for mark in 0..mark_count { groups[rng.below(group_count)].push(mark) }
  groups
}

test "every part of a larger network has its exact solution" (
  mark_count: MarkCount,
  group_count: GroupCount,
  lengths: [Length; 4],
  seed: u64,
) {
  var rng = random.new(seed), runs = List<ListedRun>()
  for group in random_groups(edit rng, mark_count, group_count) {
    for _ in 0..rng.below(4 * group.size + 1) {
      (a, b) = (group[rng.below(group.size)], group[rng.below(group.size)])
      if a == b { continue }
      rise = Height.units(rng.below(40_000_000_001) - 20_000_000_000)
      runs.push(run(min(a, b), max(a, b), rise, lengths[rng.below(4)], Order.all[rng.below(3)]))
    }
  }

  parts = adjust(mark_count, runs).parts
  expected = connected_parts(mark_count, runs)
  expect parts.map(part => part.marks.map(mark => Int(mark.position))) == expected
  for at, members in expected {
    for index, nanometres in exact_part(members, runs) {
      expect (parts[at].marks[index].micrometres * 1000 - nanometres).abs() <= 501
    }
  }
}

// A network of any size can be built around its answer. If each run of a loop is out by the same
// multiple of its variance, their pulls on every mark cancel, so the true heights still fit best.
test "hundreds of marks get the heights that their loops were built around" (
  group_count: GroupCount,
  seed: u64,
) {
  var rng = random.new(seed), runs = List<ListedRun>()
  heights = List.filled_by(200, _ => rng.below(9_000_000_000))
  for group in random_groups(edit rng, heights.size, group_count) {
    for _ in 0..group.size / 3 {
      marks = Set.of(List.filled_by(6, _ => group[rng.below(group.size)])).keys()
      if marks.size < 2 { continue }
      pull = rng.below(7) - 3
      for at, start in marks {
        end = marks[(at + 1) % marks.size]
        length = Length.units(1 + rng.below(10.pow(1 + rng.below(8))))
        order = Order.all[rng.below(3)]
        error = pull * variance(Observation { rise: 0, length, order })
        rise = Height.units(heights[end] - heights[start] + error)
        runs.push(run(start, end, rise, length, order))
      }
    }
  }

  parts = connected_parts(heights.size, runs)
  expect shape(heights.size, runs) == parts.map(members => {
    members.map(mark => (mark, heights[mark] - heights[members[0]]))
  })

  // The redundancies of any network add up to the number of runs that it could do without.
  redundancy = adjust(heights.size, runs).fits.sum(fit => fit.redundancy)
  expect redundancy.is_near(F64(runs.size - heights.size + parts.size), 1e-9)
}
