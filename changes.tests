import ./benchtie { assess }
import ./surveys { level_line, leveled }
import ./tolerance { standard_rule }

const held = Status { verdict: :confirmed, is_held: true }
const confirmed = Status { verdict: :confirmed, is_held: false }
const disturbed = Status { verdict: :disturbed, is_held: false }

test "retiring a mark shows it gone, and what that costs the others" {
  var survey = level_line([10, 10, 10])
  before = assess(survey, standard_rule)
  survey.retire("A")
  expect between(before, assess(survey, standard_rule)) == [
    Change { name: "A", before: held, after: none },
    Change { name: "B", before: held, after: confirmed },
    Change { name: "C", before: held, after: confirmed },
  ]
}

test "a new run can clear a mark, or bring in a new one" {
  var survey = level_line([10, 10, 10, 10, 10.012])
  before = assess(survey, standard_rule)
  survey.add_run("D", "E", leveled(0.012))
  survey.add_benchmark("AA", 11)
  survey.add_run("A", "AA", leveled(0))
  expect between(before, assess(survey, standard_rule)) == [
    Change { name: "AA", before: none, after: disturbed },
    Change { name: "E", before: disturbed, after: held },
  ]
}

test "a new tolerance shows only if it changes a status" {
  survey = level_line([10, 10, 10, 10.012])
  before = assess(survey, standard_rule)
  expect between(before, assess(survey, _ => 5.999)).is_empty()
  expect between(before, assess(survey, _ => 6))
    == [Change { name: "D", before: disturbed, after: held }]
}
