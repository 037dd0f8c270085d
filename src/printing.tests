import ./assessment { assess }
import ./surveys { level_line }
import ./tolerance { standard_rule }

test "each unsettled mark says why, and a tie for largest is pointed out" {
  var survey = level_line([10, 10.006, 10.012, none, 1, 2])
  survey.retire("E")
  survey.add_benchmark("G\u{1b}", none)
  expect report_text(assess(survey, standard_rule)) == """
    Benchmark  Part  Published m  Adjusted m  Residual mm  Tolerance mm  Verdict
    A             1    10.000000   10.003000       -3.000         4.000  unsettled: in only some of the largest sets
    B             1    10.006000   10.003000       +3.000         4.000  confirmed, held fixed
    C             1    10.012000   10.003000       +9.000         4.000  unsettled: in only some of the largest sets
    D             1            -   10.003000            -             -  unsettled: no published height
    F             2     2.000000           -            -             -  unsettled: no run touches it
    G\u{fffd}            3            -           -            -             -  unsettled: no published height

    1 confirmed, 0 disturbed, 5 unsettled; 1 held fixed
    In part 1, several sets tie for largest. Its figures are by the lowest of them.

    """
}

test "a lone height isn't called a tie" {
  text = report_text(assess(level_line([10, none]), standard_rule))
  expect text.contains("unsettled: no other height in its part\n")
  expect text.ends_with("0 confirmed, 0 disturbed, 2 unsettled; 0 held fixed\n")
}
