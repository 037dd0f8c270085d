// Small networks for the tests to share.
import ./network { Network, Observation }
import ./tolerance { Height, Length, Order }

pub fn leveled(rise: Height, length: Length = 1, order: Order = :first) -> Observation {
  Observation { rise, length, order }
}

// The marks are named A, B, C and so on. First-order runs of 1 km find each level with the next.
pub fn level_line(heights: [Height?]) -> Network {
  var survey = Network()
  for at, height in heights {
    survey.add_benchmark(name_at(at), height)
    if at > 0 { survey.add_run(name_at(at - 1), name_at(at), leveled(0)) }
  }

  survey
}

pub fn name_at(position: Int) -> Text { "{Char(u8(position + 'A'))}" }
