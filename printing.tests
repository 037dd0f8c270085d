import ./benchtie { assess }
import ./surveys { level_line }
import ./tolerance { standard_rule }

test "each unsettled mark says why, and a tie for largest is pointed out" {
  var survey = level_line([10, 10.006, 10.012, none, 1, 2])
  survey.retire("E")
  survey.add_benchmark("G\u{1b}", none)
  expect report_text(assess(survey, standard_rule)) == """
    Benchmark  Part  Published m  Adjusted m  Residual mm  Tolerance mm  Verdict
    A             1    10.000000   10.003000       -3.000         4.000  unsettled: in only some of the largest sets
    B             1    10.006000   10.003000       +3.000         4.000  confirmed, held fixed
    C             1    10.012000   10.003000       +9.000         4.000  unsettled: in only some of the largest sets
    D             1            -   10.003000            -             -  unsettled: no published height
    F             2     2.000000           -            -             -  unsettled: no run touches it
    G\u{fffd}            3            -           -            -             -  unsettled: no published height

    1 confirmed, 0 disturbed, 5 unsettled; 1 held fixed
    In part 1, several sets tie for largest. Its figures are by the lowest of them.

    """
}

test "a lone height isn't called a tie" {
  text = report_text(assess(level_line([10, none]), standard_rule))
  expect text.contains("unsettled: no other height in its part\n")
  expect text.ends_with("0 confirmed, 0 disturbed, 2 unsettled; 0 held fixed\n")
}

fn warning(part: Int) -> Text {
  "In part {part}, several sets tie for largest. Its figures are by the lowest of them."
}

test "each part whose sets tie is pointed out once, and no other" {
  is_tied = [each(false, true), each(false, true), each(false, true)]

  // Three pairs, once the marks between them are retired.
  var survey = level_line(is_tied.flat_map(tied => [some(10), if tied { 11 } else { 10 }, none]))
  for name in ["C", "F", "I"] { survey.retire(name) }

  lines = report_text(assess(survey, standard_rule)).lines()
  expect lines[9..].map(line => Text(line))
    == [1, 2, 3].filter(part => is_tied[part - 1]).map(warning)
}

test "a change shows both statuses, and which report lacks the benchmark" {
  confirmed = Status { verdict: :confirmed, is_held: false }
  expect changes_text([
    Change { name: "NEW", before: none, after: Status { verdict: :unsettled, is_held: false } },
    Change { name: "OLD", before: Status { verdict: :disturbed, is_held: false }, after: none },
    Change { name: "PIN", before: confirmed, after: Status { ..confirmed, is_held: true } },
  ]) == """
    Changed  Before      After
    NEW      not listed  unsettled
    OLD      disturbed   retired
    PIN      confirmed   confirmed, held fixed

    """
}

test "a confirmed mark that isn't held is neither called so nor counted" {
  expect report_text(assess(level_line([-0.000001, 0]), standard_rule)) == """
    Benchmark  Part  Published m  Adjusted m  Residual mm  Tolerance mm  Verdict
    A             1    -0.000001   -0.000001        0.000         4.000  confirmed
    B             1     0.000000   -0.000001       +0.001         4.000  confirmed

    2 confirmed, 0 disturbed, 0 unsettled; 0 held fixed

    """
}
