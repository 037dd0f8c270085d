// The free adjustment: the heights that fit the runs best, by least squares, with no mark held.
//
// It takes marks out one at a time, and replaces the runs that meet at each with equivalent links
// between its neighbors (the star-mesh transform). That's Gaussian elimination of the normal
// equations, in a form that never subtracts one weight from another, so it stays accurate when very
// short runs meet very long ones. Taking the mark with the fewest links first keeps it sparse.
import ./network { ListedRun, Observation }
import ./precise { Precise }

// There's a fit for each run, in the order that they were given.
pub data Adjustment { parts: List<Part>, fits: List<Fit> }

// How a run sits in the shape, in micrometres. `residual` is its rise less the adjusted one.
// `redundancy` is the share of a mistake in the run that shows in its residual, while the rest
// bends the shape. It's near 1 if the other runs fix the rise well, and 0 if the run is on no loop.
pub data Fit { residual: F64, standard_error: F64, redundancy: F64 }

// Runs say nothing about the height between marks that they don't connect, so each connected part
// of a network has a shape of its own.
pub data Part { marks: List<AdjustedMark> }

// This leaves room to take it from a published height.
pub type Micrometres = Int where -(1 << 59) <= it <= 1 << 59

// `micrometres` is the height above the part's first mark. That mark isn't held: moving it moves
// the whole part, and changes no difference.
pub data AdjustedMark { position: Size, micrometres: Micrometres }

// All that's known about the rise from one mark to another. Links in parallel simply add up.
data Link { weight: Precise = Precise {}, weighted_rise: Precise = Precise {} }

// A mark that was taken out, and the links that it had then, by the position of their far ends.
data Star { center: Size, links: List<(Size, Link)> }

pub spec fn Part.has(self, position: Int) -> Bool {
  any mark in @marks { mark.position == position }
}

// True if each mark is in just one of the parts, once, and they have no other marks.
pub spec fn shares_out(mark_count: Int, parts: [Part]) -> Bool {
  (every position in 0..mark_count {
    any part in parts { part.has(position) }
  })
    and (every part in parts {
      part.marks.size > 0 and every at, mark in part.marks {
        mark.position < mark_count
          and every earlier in 0..at { part.marks[earlier].position < mark.position }
      }
    })
    and every at, part in parts {
      every earlier in 0..at {
        every mark in part.marks { not parts[earlier].has(mark.position) }
      }
    }
}

// The parts are in order of their first marks, each with its marks in order.
pub fn adjust(mark_count: Size, runs: [ListedRun]) -> Adjustment {
  require every run in runs { run.to < mark_count }
  claim shares_out(mark_count, result.parts)

  stars = eliminate(links_of(mark_count, runs))

  // The last mark to be taken out of a part had no links left. It's the root of the others.
  var heights = List.filled(mark_count, Precise {})
  var roots = List.filled_by(mark_count, position => position)
  for star in reverse stars {
    (neighbor, _) = star.links.first() else continue
    roots[star.center] = roots[neighbor]
    heights[star.center] = star.center_height(heights)
  }

  variances = rise_variances(stars)
  Adjustment {
    parts: members_by_root(roots).map((_, positions) => part_of(positions, heights)),
    fits: runs.map(run => fit_of(run, heights, variances)),
  }
}

fn members_by_root(roots: [Int]) -> Map<Int, List<Size>> {
  claim groups_roots(roots, result)

  var members = Map<Int, List<Size>>()
  for position, root in roots {
    invariant groups_roots(roots[..position], members)

    members.get_or_insert(root, []).push(position)
  }

  members
}

spec fn groups_roots(roots: [Int], members: Map<Int, List<Size>>) -> Bool {
  (every position, root in roots { members.get(root) is some(group) and group.has(position) })
    and every root, group in members {
      group.size > 0 and every at, position in group {
        position < roots.size
          and roots[position] == root
          and every earlier in 0..at { group[earlier] < position }
      }
    }
}

// A run's variance grows with its length, and with the square of its order's standard factor.
fn weight_of(observation: Observation) -> Precise {
  factor = F64(observation.order.standard_factor)
  Precise(1.0 / (factor * factor * F64(observation.length)))
}

fn links_of(mark_count: Size, runs: [ListedRun]) -> List<Map<Size, Link>> {
  var links = List.filled(mark_count, Map<Size, Link>())
  for run in runs {
    weight = weight_of(run.observation)
    weighted_rise = weight.times(Precise(F64(run.observation.rise.units)))
    connect(edit links, run.from, run.to, Link { weight, weighted_rise })
  }

  links
}

fn connect(edit links: List<Map<Size, Link>>, from: Size, to: Size, link: Link) {
  edit forward = links[from].get_or_insert(to, Link {})
  forward.weight = forward.weight.plus(link.weight)
  forward.weighted_rise = forward.weighted_rise.plus(link.weighted_rise)

  edit back = links[to].get_or_insert(from, Link {})
  back.weight = back.weight.plus(link.weight)
  back.weighted_rise = back.weighted_rise.minus(link.weighted_rise)
}

// Takes out every mark, and returns them in that order.
fn eliminate(take links: List<Map<Size, Link>>) -> List<Star> {
  var stars = List<Star>(), is_out = List.filled(links.size, false)

  // A mark is queued again whenever its links change, and its older entries are skipped.
  var queue = Heap.of(List.filled_by(links.size, at => (links[at].size, at)), (a, b) => a < b)
  while queue.pop((a, b) => a < b) is some((link_count, center)) {
    if is_out[center] or link_count != links[center].size { continue }
    is_out[center] = true

    star = Star { center, links: replace(edit links[center], Map()).map((to, link) => (to, link)) }
    star.add_mesh(edit links)
    for (neighbor, _) in star.links {
      _ = links[neighbor].swap_remove(center)
      queue.push((links[neighbor].size, neighbor), (a, b) => a < b)
    }

    stars.push(star)
  }

  stars
}

fn Star.weight(self) -> Precise { precise.sum(@links, ((_, link)) => link.weight) }

// Links each pair of neighbors as the center did.
fn Star.add_mesh(self, edit links: List<Map<Size, Link>>) {
  total = @weight()
  for at, (from, a) in @links {
    for (to, b) in @links[..at] {
      weight = a.weight.times(b.weight).over(total)
      weighted_rise =
        a.weight.times(b.weighted_rise).minus(b.weight.times(a.weighted_rise)).over(total)
      connect(edit links, from, to, Link { weight, weighted_rise })
    }
  }
}

// Returns the weighted mean of the heights that the neighbors give the center.
fn Star.center_height(self, heights: [Precise]) -> Precise {
  precise
    .sum(@links, ((to, link)) => link.weight.times(heights[to]).minus(link.weighted_rise))
    .over(@weight())
}

// Returns the variance of the adjusted rise from each mark to each neighbor that it had when it was
// taken out, in the units of 1 / weight. That covers every pair that a run or a mesh ever linked,
// so each star finds the variances between its neighbors among those of the later stars.
fn rise_variances(stars: [Star]) -> List<Map<Size, Precise>> {
  var variances = List.filled(stars.size, Map<Size, Precise>())

  // Where each mark is among the links of the star in hand. A Map would be several times slower.
  var slots = List<Size?>.filled(stars.size, none)
  for star in reverse stars {
    total = star.weight()
    shares = star.links.map(((_, link)) => link.weight.over(total))
    for at, (neighbor, _) in star.links { slots[neighbor] = at }

    // For each neighbor, this is the weighted mean of its variances to them all.
    var means = List.filled(shares.size, Precise {})
    for at, (neighbor, _) in star.links {
      for other, variance in variances[neighbor] {
        slot = slots[other] else continue
        means[at] = means[at].plus(shares[slot].times(variance))
        means[slot] = means[slot].plus(shares[at].times(variance))
      }
    }

    // The center is the neighbors' weighted mean, give or take the errors of its own links. The
    // variance from that mean to a neighbor is the neighbor's own mean, less half of the overall
    // one.
    var overall = Precise {}
    for at, mean in means { overall = overall.plus(shares[at].times(mean)) }
    for at, (neighbor, _) in star.links {
      from_mean = means[at].minus(overall.times(Precise(0.5)))
      variances[star.center][neighbor] = from_mean.plus(Precise(1.0).over(total))
      slots[neighbor] = none
    }
  }

  variances
}

fn fit_of(run: ListedRun, heights: [Precise], variances: [Map<Size, Precise>]) -> Fit {
  ListedRun { from, to, observation } = run
  weight = weight_of(observation)
  adjusted_rise = heights[to].minus(heights[from])
  adjusted_variance = variances[from].get(to) else variances[to][from]
  Fit {
    residual: Precise(F64(observation.rise.units)).minus(adjusted_rise).nearest_float(),
    standard_error: micrometres_per_mm / weight.rough.sqrt(),
    redundancy: Precise(1.0).minus(weight.times(adjusted_variance)).nearest_float(),
  }
}

const micrometres_per_mm = 1000.0

fn part_of(positions: [Size], heights: [Precise]) -> Part {
  claim result.marks.size == positions.size
  claim every at, mark in result.marks { mark.position == positions[at] }

  // Plain floats are ample here. The extra digits could only move a height that's half way between
  // two micrometres, where either is as near as the other.
  origin = heights[positions[0]].rough
  marks = positions.map(position => {
    micrometres = (heights[position].rough - origin).round().to_int(-(1 << 59), 1 << 59)
      else panic("an adjusted height is no more than the rises add up to")
    AdjustedMark { position, micrometres }
  })

  Part { marks }
}
