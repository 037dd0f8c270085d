// Which runs lie on which loops. This goes by the network's connections alone, so it's exact.
//
// A depth-first walk reaches each mark by one run, its branch. Every other run is a closer, which
// leads back from a mark to one that the walk passed on its way there. A closer makes one loop with
// the branches between its ends, and all other loops are sums of those. So two runs lie on just the
// same loops if they lie on the loops of just the same closers.
import graph { UnionFind }
import ./network { ListedRun }

// Stands for a set of runs that lie on just the same loops, by the closers of those loops. The
// nearest is the one that leads back least far. All the others pass every branch above that it
// does, so two branches that agree on it and on the count have the same closers.
pub data Series { nearest_closer: Size, closer_count: Int }

// Any loop through a series goes the same way along all its runs that are forward, and the other
// way along the rest.
pub data Leg { series: Series, is_forward: Bool }

// Returns each run's place in its series, or none if it's on no loop.
pub fn legs_of(mark_count: Size, runs: [ListedRun]) -> List<Leg?> {
  walk = Walk(mark_count, runs, List.filled_by(mark_count, mark => mark))
  counts = walk.closer_counts()
  var legs = List<Leg?>.filled(runs.size, none)

  // A branch that has its leg is merged with its parent, so that later closers skip it.
  var done = UnionFind.new()
  for closer in walk.closers.sorted_by(each => -each.upper) {
    series = Series { nearest_closer: closer.run, closer_count: 1 }
    legs[closer.run] = Leg { series, is_forward: runs[closer.run].from == walk.marks[closer.lower] }

    while done.find(closer.lower) > closer.upper {
      at = done.find(closer.lower)
      branch = walk.branches[at] else panic("a mark below another has a branch")
      legs[branch.run] = Leg {
        series: Series { ..series, closer_count: counts[at] },
        is_forward: runs[branch.run].to == walk.marks[at],
      }

      _ = done.union(at, branch.upper)
    }
  }

  legs
}

// Returns, for each mark, whether it's connected to some anchors, and leaving out one run could cut
// it off from them all.
pub fn hanging_marks(runs: [ListedRun], is_anchor: [Bool]) -> List<Bool> {
  claim result.size == is_anchor.size

  // Each walk starts at an anchor, so it's only the marks below a branch that can be cut off.
  starts = List.filled_by(is_anchor.size, mark => mark).filter(mark => is_anchor[mark])
  walk = Walk(is_anchor.size, runs, starts)
  counts = walk.closer_counts()
  anchors = walk.totals_below(walk.marks.map(mark => Int(is_anchor[mark])))

  var hangs = List.filled(is_anchor.size, false)
  for at, mark in walk.marks {
    branch = walk.branches[at] else continue
    hangs[mark] = hangs[walk.marks[branch.upper]] or (counts[at] == 0 and anchors[at] == 0)
  }

  hangs
}

// `marks` are in the order that they were reached, and the rest refers to them by that order. A
// mark where the walk started has no branch.
data Walk { marks: List<Size> = [], branches: List<Branch?> = [], closers: List<Closer> = [] }
data Branch { run: Size, upper: Size }
data Closer { run: Size, upper: Size, lower: Size }

// Walks each part that has one of the `starts`, from the first of them.
fn Walk.new(mark_count: Size, runs: [ListedRun], starts: [Int]) -> Walk {
  var touching = List.filled(mark_count, List<Size>())
  for at, run in runs {
    touching[run.from].push(at)
    touching[run.to].push(at)
  }

  var walk = Walk {}, reached = List<Size?>.filled(mark_count, none)
  var waiting: List<(Size, Branch?)> = starts.reversed().map(mark => (mark, none))
  while waiting.pop() is some((mark, branch)) {
    if reached[mark] is not none { continue }
    here = walk.marks.size
    reached[mark] = here
    walk.marks.push(mark)
    walk.branches.push(branch)

    for run in touching[mark] {
      if branch?.run == run { continue }
      far_end = if runs[run].from == mark { runs[run].to } else { runs[run].from }
      if reached[far_end] is some(upper) {
        walk.closers.push(Closer { run, upper, lower: here })
      } else {
        waiting.push((far_end, Branch { run, upper: here }))
      }
    }
  }

  walk
}

// Returns, for each mark's branch, how many closers' loops it's on.
fn Walk.closer_counts(self) -> List<Int> {
  var counts = List.filled(@marks.size, 0)
  for closer in @closers {
    counts[closer.lower] += 1
    counts[closer.upper] -= 1
  }

  @totals_below(counts)
}

// Adds to each mark's amount those of all the marks that were reached through it.
fn Walk.totals_below(self, take amounts: List<Int>) -> List<Int> {
  for at, branch in reverse @branches {
    if branch is some(Branch { upper, .. }) { amounts[upper] += amounts[at] }
  }

  amounts
}
