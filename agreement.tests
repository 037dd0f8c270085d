fn bands_at(offsets: [Offset], tolerance: u32 = 2) -> List<Band> {
  offsets.map(offset => Band { offset, tolerance })
}

fn verdicts(bands: [Band]) -> List<Verdict> { search(bands).standings.map(each => each.verdict) }
fn residuals(bands: [Band]) -> List<Int> { search(bands).standings.map(each => each.residual) }

test "the largest set is confirmed, and the rest are disturbed" {
  bands = bands_at([130, 100, 101, 102])
  expect verdicts(bands) == [:disturbed, :confirmed, :confirmed, :confirmed]
  expect residuals(bands) == [29, -1, 0, 1]
}

test "a residual may equal its tolerance, and not exceed it" {
  expect verdicts(bands_at([0, 4])) == [:confirmed, :confirmed]
  expect residuals(bands_at([0, 4])) == [-2, 2]
  expect verdicts(bands_at([0, 5])) == [:unsettled, :unsettled]
}

test "sets of equal size leave unsettled the bands that they differ on" {
  bands = bands_at([8, 4, 0, 50])
  expect verdicts(bands) == [:unsettled, :confirmed, :unsettled, :disturbed]
  expect residuals(bands) == [6, 2, -2, 48]
}

test "a middle that falls between two micrometres is rounded down" {
  expect search(bands_at([0, 1])).shift == 0
  expect search(bands_at([-1, 0])).shift == -1
  expect residuals(bands_at([100, 103])) == [-1, 2]
}

test "a height can't confirm itself" { expect verdicts(bands_at([7])) == [:unsettled] }

fn held(bands: [Band]) -> List<Bool> { search(bands).standings.map(each => each.is_held) }

test "a pair is confirmed, but it takes a third to hold one" {
  expect held(bands_at([0, 1])) == [false, false]
  expect held(bands_at([0, 1, 2])) == [true, true, true]
}

test "nothing is held when a separate set is only one short" {
  expect held(bands_at([0, 0, 0, 50, 50])) == [false, false, false, false, false]
  expect held(bands_at([0, 0, 0, 0, 50, 50])) == [true, true, true, true, false, false]
}

test "the bands that keep a disturbed one out aren't held" {
  bands = bands_at([0, 0, 3, 3, 6])
  expect verdicts(bands) == [:confirmed, :confirmed, :confirmed, :confirmed, :disturbed]
  expect held(bands) == [false, false, true, true, false]
}

// The model tries every subset of a few small bands, at every shift.

type SmallOffset = Int where -8 <= it <= 8
type SmallTolerance = u32 where it <= 4
data SmallBand { offset: SmallOffset, tolerance: SmallTolerance }
type SmallBands = List<SmallBand> where 1 <= it.size <= 7

fn largest_subsets(bands: [Band]) -> List<List<Int>> {
  var subsets: List<List<Int>> = [[]]
  for at in 0..bands.size { subsets += subsets.map(subset => subset + [at]) }

  shifts = List.filled_by(25, at => at - 12)
  agreeing = subsets.filter(subset => shifts.any(shift => {
    subset.all(at => (bands[at].offset - shift).abs() <= bands[at].tolerance)
  }))

  agreeing.filter(subset => agreeing.all(other => other.size <= subset.size))
}

fn model_verdicts(bands: [Band]) -> List<Verdict> {
  largest = largest_subsets(bands)
  List.filled_by(bands.size, at => {
    count = largest.count(subset => subset.has(at))
    if count == 0 { return Verdict.disturbed }
    if count == largest.size and largest[0].size > 1 { :confirmed } else { :unsettled }
  })
}

test "the search agrees with trying every subset" (small: SmallBands) {
  bands = small.map(band => Band { offset: band.offset, tolerance: band.tolerance })
  standings = search(bands).standings
  expect verdicts(bands) == model_verdicts(bands)
  expect largest_subsets(bands)
    .has(List.filled_by(bands.size, at => at).filter(at => standings[at].agrees))
}

test "the shift is the middle one of those that the lowest largest set allows" (small: SmallBands) {
  bands = small.map(band => Band { offset: band.offset, tolerance: band.tolerance })
  ranges = largest_subsets(bands).map(subset => List.filled_by(25, at => at - 12).filter(shift => {
    subset.all(at => (bands[at].offset - shift).abs() <= bands[at].tolerance)
  }))

  lowest = ranges.sorted()[0]
  expect search(bands).shift == lowest[(lowest.size - 1) / 2]
}

test "a band is held just if it's confirmed and dropping it changes no verdict" (
  small: SmallBands,
) {
  bands = small.map(band => Band { offset: band.offset, tolerance: band.tolerance })
  before = model_verdicts(bands)
  expect held(bands) == List.filled_by(bands.size, at => {
    before[at] == :confirmed
      and model_verdicts(bands[..at] + bands[at + 1..]) == before[..at] + before[at + 1..]
  })
}
