// A slow model of the adjustment, for the tests to share. It eliminates in whole numbers, and finds
// the parts by itself.
import big { Integer }
import ./network { ListedRun, Observation }

// The unit is the variance of a first-order run of 1 mm, which is 16 square micrometres.
pub fn variance(observation: Observation) -> Int {
  observation.length.units * match observation.order {
    :first => 1
    :second => 4
    :third => 9
  }
}

// Returns, for each mark, the first mark that it's connected to.
pub fn first_marks(mark_count: Size, runs: [ListedRun]) -> List<Int> {
  var firsts = List.filled_by(mark_count, mark => Int(mark))
  for ListedRun { from, to, .. } in runs {
    (kept, joined) = (min(firsts[from], firsts[to]), max(firsts[from], firsts[to]))
    firsts = firsts.map(first => if first == joined { kept } else { first })
  }

  firsts
}

// Returns the parts in order of their first marks, each with its marks in order.
pub fn connected_parts(mark_count: Size, runs: [ListedRun]) -> List<List<Int>> {
  firsts = first_marks(mark_count, runs)
  List.filled_by(mark_count, mark => Int(mark)).group_by(mark => firsts[mark]).values()
}

fn quotient(dividend: Integer, divisor: Integer) -> Integer {
  dividend.div_rounded(divisor, :half_even) else panic("a connected part has one solution")
}

// Solves equations whose last column is their right side, by Bareiss's method. Only the last
// division leaves a remainder.
fn solve(take rows: List<List<Integer>>) -> List<Int> {
  var divisor = Integer.from_int(1)
  for pivot in 0..rows.size {
    top = copy rows[pivot]
    for at, edit row in rows {
      if at == pivot { continue }
      row = List.filled_by(row.size, column => {
        quotient(row[column].mul(top[pivot]).sub(top[column].mul(row[pivot])), divisor)
      })
    }

    divisor = top[pivot]
  }

  rows.map(row => quotient(row[rows.size], divisor).to_int() else panic("a height fits"))
}

// Every run's variance divides this, so it makes their weights whole.
fn scale_of(runs: [ListedRun]) -> Integer {
  var scale = Integer.from_int(36)
  for units in Set.of(runs.map(each_run => each_run.observation.length.units)) {
    scale = scale.mul_int(units)
  }

  scale
}

// Returns a row for each member, whose last column is its right side, in nanometres.
fn normal_equations(members: [Int], runs: [ListedRun]) -> List<List<Integer>> {
  scale = scale_of(runs)
  var rows = List.filled(members.size, List.filled(members.size + 1, Integer.from_int(0)))
  for ListedRun { from, to, observation } in runs {
    (some(start), some(end)) = (members.find(from), members.find(to)) else continue
    weight = quotient(scale, Integer.from_int(variance(observation)))
    for (near, far, sign) in [(start, end, -1), (end, start, 1)] {
      edit row = rows[near]
      row[near] = row[near].add(weight)
      row[far] = row[far].sub(weight)
      row[members.size] =
        row[members.size].add(weight.mul_int(sign * observation.rise.units * 1000))
    }
  }

  rows
}

fn solve_above_first(rows: [List<Integer>]) -> List<Int> {
  [0] + solve(rows[1..].map(row => copy row[1..]))
}

// Returns each member's height above the first, in nanometres.
pub fn exact_part(members: [Int], runs: [ListedRun]) -> List<Int> {
  solve_above_first(normal_equations(members, runs))
}

// Returns the root of the sum of a run's variance and that of the rise that `others` give between
// its marks, in nanometres. The latter is read from the inverse of their normal equations.
pub fn exact_allowance(members: [Int], others: [ListedRun], run: ListedRun) -> Int {
  signs = members.map(mark => Int(mark == run.to) - Int(mark == run.from))
  var rows = normal_equations(members, others)
  for at, edit row in rows {
    row[members.size] = scale_of(others).mul_int(signs[at] * 1_000_000)
  }

  var millionths = Integer.from_int(variance(run.observation) * 1_000_000)
  for at, entry in solve_above_first(rows) { millionths = millionths.add_int(signs[at] * entry) }
  millionths.mul_int(16).magnitude.sqrt().to_integer().to_int() else panic("an allowance fits")
}
