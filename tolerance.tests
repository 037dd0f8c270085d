test "an exact root isn't rounded" {
  expect of_run(4, 1) == 4
  expect of_run(12, 6.25) == 30
  expect of_run(8, 0.01) == 0.8
}

test "any other is rounded up, however little is left over" {
  expect of_run(4, 2) == 5.657
  expect of_run(12, 3) == 20.785
  expect of_run(4, 1.000001) == 4.001
  expect of_run(4, 0.999999) == 4
}

test "the ends of the ranges" {
  expect of_run(0, 40_000) == 0
  expect of_run(0.001, 0.000001) == 0.001
  expect of_run(1000, 40_000) == 200_000
}

test "a longer run never has a tighter tolerance" (factor: Factor, a: Length, b: Length) {
  expect of_run(factor, min(a, b)) <= of_run(factor, max(a, b))
}

expect Order.all.map(standard_rule) == [4, 8, 12]
