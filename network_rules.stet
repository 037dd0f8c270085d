// What a network holds, as the claims on changing it and listing it see it.
part of network

pub spec fn Network.benchmark(self, name: Str) -> Benchmark? { @marks.get(try @marks.find(name)) }

// True if `run` leads between the marks that have these names, and measured `observation`.
spec fn Network.has_run(
  self,
  run: Id<Observation>,
  from: Str,
  to: Str,
  observation: Observation,
) -> Bool {
  @runs.get(run) == observation
    and @starts.owner_of(run) == @marks.find(from)
    and @ends.owner_of(run) == @marks.find(to)
}

// True if `run` is that one, either as it was led, or turned around with its rise negated.
spec fn Network.has_run_either_way(
  self,
  run: Id<Observation>,
  from: Str,
  to: Str,
  observation: Observation,
) -> Bool {
  @has_run(run, from, to, observation)
    or @has_run(run, to, from, Observation { ..observation, rise: -observation.rise })
}

spec fn Network.touches(self, run: Id<Observation>, mark: Id<Benchmark>) -> Bool {
  @starts.owner_of(run) == mark or @ends.owner_of(run) == mark
}

// True if `run` has the same ends and the same observation in both networks.
spec fn Network.has_same_run(self, other: Network, run: Id<Observation>) -> Bool {
  @runs.get(run) == other.runs.get(run)
    and @starts.owner_of(run) == other.starts.owner_of(run)
    and @ends.owner_of(run) == other.ends.owner_of(run)
}

// True if every name but this one stands for the same mark, with the same height, in both networks.
spec fn Network.keeps_other_marks(self, earlier: Network, name: Str) -> Bool {
  every other: Text {
    other == name
      or (@marks.find(other) == earlier.marks.find(other)
        and @benchmark(other) == earlier.benchmark(other))
  }
}

// True if `listed` is `run`, either as it was led, or turned around with its rise negated.
spec fn Network.is_listed_as(
  self,
  run: Id<Observation>,
  listed: ListedRun,
  marks: [ListedMark],
) -> Bool {
  ListedRun { from, to, observation } = listed
  to < marks.size and @has_run_either_way(run, marks[from].name, marks[to].name, observation)
}

pub spec fn is_sorted_by_name(marks: [ListedMark]) -> Bool {
  every later in 0..marks.size {
    every earlier in 0..later { marks[earlier].name < marks[later].name }
  }
}
