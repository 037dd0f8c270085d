fn ties_at(offsets: [Offset], tolerance: u32 = 2) -> List<Tie> {
  offsets.map(offset => Tie { offset, tolerance })
}

fn verdicts(ties: [Tie]) -> List<Verdict> { search(ties).standings.map(each => each.verdict) }
fn residuals(ties: [Tie]) -> List<Int> { search(ties).standings.map(each => each.residual) }

test "the largest set is confirmed, and the rest are disturbed" {
  ties = ties_at([130, 100, 101, 102])
  expect verdicts(ties) == [:disturbed, :confirmed, :confirmed, :confirmed]
  expect residuals(ties) == [29, -1, 0, 1]
}

test "a residual may equal its tolerance, and not exceed it" {
  expect verdicts(ties_at([0, 4])) == [:confirmed, :confirmed]
  expect residuals(ties_at([0, 4])) == [-2, 2]
  expect verdicts(ties_at([0, 5])) == [:unsettled, :unsettled]
}

test "sets of equal size leave unsettled the ties that they differ on" {
  ties = ties_at([8, 4, 0, 50])
  expect verdicts(ties) == [:unsettled, :confirmed, :unsettled, :disturbed]
  expect residuals(ties) == [6, 2, -2, 48]
}

test "a middle that falls between two micrometres is rounded down" {
  expect search(ties_at([0, 1])).shift == 0
  expect search(ties_at([-1, 0])).shift == -1
  expect residuals(ties_at([100, 103])) == [-1, 2]
}

test "a height can't confirm itself" { expect verdicts(ties_at([7])) == [:unsettled] }

fn held(ties: [Tie]) -> List<Bool> { search(ties).standings.map(each => each.is_held) }

test "a pair is confirmed, but it takes a third to hold one" {
  expect held(ties_at([0, 1])) == [false, false]
  expect held(ties_at([0, 1, 2])) == [true, true, true]
}

test "nothing is held when a separate set is only one short" {
  expect held(ties_at([0, 0, 0, 50, 50])) == [false, false, false, false, false]
  expect held(ties_at([0, 0, 0, 0, 50, 50])) == [true, true, true, true, false, false]
}

test "the ties that keep a disturbed one out aren't held" {
  ties = ties_at([0, 0, 3, 3, 6])
  expect verdicts(ties) == [:confirmed, :confirmed, :confirmed, :confirmed, :disturbed]
  expect held(ties) == [false, false, true, true, false]
}

// The model tries every subset of a few small ties, at every shift.

type SmallOffset = Int where -8 <= it <= 8
type SmallTolerance = u32 where it <= 4
data SmallTie { offset: SmallOffset, tolerance: SmallTolerance }
type SmallTies = List<SmallTie> where 1 <= it.size <= 7

fn largest_subsets(ties: [Tie]) -> List<List<Int>> {
  var subsets: List<List<Int>> = [[]]
  for at in 0..ties.size { subsets += subsets.map(subset => subset + [at]) }

  shifts = List.filled_by(25, at => at - 12)
  agreeing = subsets.filter(subset => shifts.any(shift => {
    subset.all(at => (ties[at].offset - shift).abs() <= ties[at].tolerance)
  }))

  agreeing.filter(subset => agreeing.all(other => other.size <= subset.size))
}

fn model_verdicts(ties: [Tie]) -> List<Verdict> {
  largest = largest_subsets(ties)
  List.filled_by(ties.size, at => {
    count = largest.count(subset => subset.has(at))
    if count == 0 { return Verdict.disturbed }
    if count == largest.size and largest[0].size > 1 { :confirmed } else { :unsettled }
  })
}

test "the search agrees with trying every subset" (small: SmallTies) {
  ties = small.map(tie => Tie { offset: tie.offset, tolerance: tie.tolerance })
  standings = search(ties).standings
  expect verdicts(ties) == model_verdicts(ties)
  expect largest_subsets(ties)
    .has(List.filled_by(ties.size, at => at).filter(at => standings[at].agrees))
}

test "the shift is the middle one of those that the lowest largest set allows" (small: SmallTies) {
  ties = small.map(tie => Tie { offset: tie.offset, tolerance: tie.tolerance })
  ranges = largest_subsets(ties).map(subset => List.filled_by(25, at => at - 12).filter(shift => {
    subset.all(at => (ties[at].offset - shift).abs() <= ties[at].tolerance)
  }))

  lowest = ranges.sorted()[0]
  expect search(ties).shift == lowest[(lowest.size - 1) / 2]
}

test "a tie is held just if it's confirmed and dropping it changes no verdict" (small: SmallTies) {
  ties = small.map(tie => Tie { offset: tie.offset, tolerance: tie.tolerance })
  before = model_verdicts(ties)
  expect held(ties) == List.filled_by(ties.size, at => {
    before[at] == :confirmed
      and model_verdicts(ties[..at] + ties[at + 1..]) == before[..at] + before[at + 1..]
  })
}
