import ./surveys { leveled }

fn triangle() -> Network {
  var network = Network()
  for name in ["C", "A", "B"] { network.add_benchmark(name, 100) }
  network.add_run("A", "B", leveled(1))
  network.add_run("B", "C", leveled(2))
  network.add_run("C", "A", leveled(-3))
  network
}

fn Network.run_names(self) -> List<Text> {
  listing = @listing()
  listing.runs.map(run => {
    "{listing.marks[run.from].name}{listing.marks[run.to].name} {run.observation.rise.units}"
  })
}

test "a listing is sorted, and turns runs to lead forward" {
  expect triangle().listing().marks.map(mark => mark.name) == ["A", "B", "C"]
  expect triangle().run_names() == ["AB 1000000", "AC 3000000", "BC 2000000"]
}

test "a refused change leaves the network as it was" {
  var network = triangle()
  expect network.add_benchmark("A", none) fails :duplicate_mark("A")
  expect network.add_run("A", "X", leveled(1)) fails :unknown_mark("X")
  expect network.add_run("Y", "A", leveled(1)) fails :unknown_mark("Y")
  expect network.add_run("A", "A", leveled(0)) fails :same_ends("A")
  expect network.retire("a") fails :unknown_mark("a")
  expect network.leave_out("A", "X", leveled(1)) fails :unknown_mark("X")
  expect network.leave_out("A", "A", leveled(0)) fails :same_ends("A")
  expect network.leave_out("B", "A", leveled(1)) fails :unknown_run("B", "A")
  expect network.leave_out("A", "C", leveled(1)) fails :unknown_run("A", "C")
  expect network.listing() == triangle().listing()
}

test "a mark that's set again under a retired name has none of the old runs" {
  var network = triangle()
  network.retire("B")
  expect network.add_run("A", "B", leveled(1)) fails :unknown_mark("B")
  network.add_benchmark("B", none)
  expect network.run_names() == ["AC 3000000"]
}

type Name = a | b | c | d
type Step = add(Name) | level(Name, Name, Height) | retire(Name)

test "a network agrees with two plain lists" (steps: List<Step>) {
  var network = Network(), names = List<Text>(), runs = List<(Text, Text, Height)>()
  for step in [:add(:c), :add(:a), :add(:b)] + steps {
    match step {
      :add(mark) => {
        network.add_benchmark(mark.name, none) catch _ { expect names.has(mark.name) }
        names.push_unique(mark.name)
      }
      :level(from, to, rise) => {
        network.add_run(from.name, to.name, leveled(rise)) catch _ {
          expect from == to or not names.has(from.name) or not names.has(to.name)
          continue
        }

        is_forward = from.name < to.name
        runs.push(if is_forward { (from.name, to.name, rise) } else { (to.name, from.name, -rise) })
      }
      :retire(mark) => {
        network.retire(mark.name) catch _ { expect not names.has(mark.name) }
        names.retain(name => name != mark.name)
        runs.retain(((from, to, _)) => from != mark.name and to != mark.name)
      }
    }

    expect network.listing().marks.map(mark => mark.name) == names.sorted()
    expect network.run_names() == runs.sorted().map(((from, to, rise)) => "{from}{to} {rise.units}")
  }
}

// With so few values, runs often differ in just one of them.
type Choice = Int where 1 <= it <= 2

data TurnableRun {
  from: Name,
  to: Name,
  rise: Choice,
  length: Choice,
  order: Order,
  is_turned: Bool,
}

test "a listing doesn't depend on the order or the direction of the runs" (
  runs: [TurnableRun; 12],
) {
  var first = Network(), second = Network()
  for mark in Name.all { first.add_benchmark(mark.name, none) }
  for mark in reverse Name.all { second.add_benchmark(mark.name, none) }

  valid = runs.filter(run => run.from != run.to)
  for TurnableRun { from, to, rise, length, order, .. } in valid {
    first.add_run(from.name, to.name, Observation {
      rise: Height(rise),
      length: Length(length),
      order,
    })
  }

  for TurnableRun { from, to, rise, length, order, is_turned } in reverse valid {
    (start, end, led_rise) = if is_turned { (to, from, -rise) } else { (from, to, rise) }
    second.add_run(start.name, end.name, Observation {
      rise: Height(led_rise),
      length: Length(length),
      order,
    })
  }

  expect second.listing() == first.listing()
}

fn TurnableRun.led(self) -> (Text, Text, Observation) {
  (from, to, rise) = if @is_turned { (@to, @from, -@rise) } else { (@from, @to, @rise) }
  (from.name, to.name, Observation { rise: Height(rise), length: Length(@length), order: @order })
}

fn TurnableRun.is_same_run(self, other: TurnableRun) -> Bool {
  TurnableRun { ..self, is_turned: other.is_turned } == other
}

fn network_of(runs: [TurnableRun]) -> Network {
  var network = Network()
  for mark in Name.all { network.add_benchmark(mark.name, none) }
  for (from, to, observation) in runs.map(run => run.led()) {
    network.add_run(from, to, observation)
  }

  network
}

test "leaving out a run gives the network that never had it" (
  drawn: [TurnableRun; 12],
  others: [TurnableRun; 12],
) {
  var runs = drawn.filter(run => run.from != run.to)
  var network = network_of(runs)

  // Some are there as they were led, some the other way round, some no longer, and some never were.
  turned = drawn[3..9].map(run => TurnableRun { ..run, is_turned: not run.is_turned })
  for asked in drawn[..6] + turned + others {
    (from, to, observation) = asked.led()
    if runs.find_where(run => run.is_same_run(asked)) is some(at) {
      network.leave_out(from, to, observation)
      _ = runs.remove(at)
    } else {
      expect network.leave_out(from, to, observation) fails _
    }

    expect network.listing() == network_of(runs).listing()
  }
}
