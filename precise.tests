test "what a plain float would lose is kept" {
  (large, one) = (Precise(1e20), Precise(1.0))
  expect large.plus(one).minus(large) == Precise { rough: 0.0, error: 1.0 }
  expect sum([1.0, 1e20, 2.0, -1e20], term => Precise(term)).nearest_float() == 3.0
}

type Whole = Int where 1 <= it <= 1 << 50

test "two ways to the same number agree to 30 digits" (wholes: [Whole; 4]) {
  [a, b, c, d] = wholes.map(whole => Precise(F64(whole))) else panic("there are four")
  apart = a.over(b).plus(c.over(d))
  together = a.times(d).plus(c.times(b)).over(b.times(d))
  expect apart.minus(together).nearest_float().abs() <= 1e-30 * apart.rough
  expect apart.over(together).times(apart).minus(together).nearest_float().abs()
    <= 1e-30 * apart.rough
}

test "the rough part is what plain floats give" (wholes: [Whole; 4]) {
  [a, b, c, d] = wholes.map(whole => Precise(F64(whole))) else panic("there are four")
  expect a.over(b).times(c).minus(d).plus(a).rough
    == a.rough / b.rough * c.rough - d.rough + a.rough
}
