// Small networks for the tests to share.
import ./network { ListedRun, Network, Observation }
import ./tolerance { Height, Length, Order }

pub fn leveled(rise: Height, length: Length = 1, order: Order = :first) -> Observation {
  Observation { rise, length, order }
}

// Returns a run as a listing has it, which is turned around if it leads to an earlier mark.
pub fn run(
  from: Size,
  to: Size,
  rise: Height = 0,
  length: Length = 1,
  order: Order = :first,
) -> ListedRun {
  if from > to { return run(to, from, -rise, length, order) }
  ListedRun { from, to, observation: leveled(rise, length, order) }
}

// The marks are named A, B, C and so on. First-order runs of 1 km find each level with the next.
pub fn level_line(heights: [Height?]) -> Network {
  var survey = Network()
  for at, height in heights {
    survey.add_benchmark(name_at(at), height)
    if at > 0 { survey.add_run(name_at(at - 1), name_at(at), leveled(0)) }
  }

  survey
}

pub fn name_at(position: Int) -> Text { "{Char(u8(position + 'A'))}" }

// All 25 characters that Unicode calls white space.
pub const white_space =
  "\t\n\u{b}\u{c}\r \u{85}\u{a0}\u{1680}\u{2028}\u{2029}\u{202f}\u{205f}\u{3000}"
    + "\u{2000}\u{2001}\u{2002}\u{2003}\u{2004}\u{2005}\u{2006}\u{2007}\u{2008}\u{2009}\u{200a}"
