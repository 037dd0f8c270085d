// The benchmarks, and the leveling runs between them.

pub module

part network_listing, network_rules

import idmap { Groups, Id, IdMap, NamedIdMap }
import unicode
import ./tolerance { Height, Length, Order }

// A new mark, or a junction of runs, has no published height.
pub data Benchmark { published: Height? }

// What one run measured. `rise` is the height of its end, less the height of its start.
pub data Observation { rise: Height, length: Length, order: Order }

fn Observation.reversed(self) -> Observation { Observation { ..self, rise: -@rise } }

pub type Network {
  marks: NamedIdMap<Text, Benchmark> = NamedIdMap.new(),
  runs: IdMap<Observation> = IdMap.new(),
  starts: Groups<Benchmark, Observation> = Groups.new(),
  ends: Groups<Benchmark, Observation> = Groups.new(),
}
  // Every run joins two different marks, and both are still there.
  claim @starts.joins(@marks.by_id, @runs) and @ends.joins(@marks.by_id, @runs)
  claim every run: Id<Observation> {
    if @runs.has(run) {
      @starts.owner_of(run) is some(start) and @ends.owner_of(run) is some(end) and start != end
    }
  }

  // Every mark can be named in a file.
  claim every name: Text {
    if @marks.find(name) is not none { can_be_in_a_file(name) }
  }

// The files' cells are trimmed as they're read, and an empty one names nothing.
fn can_be_in_a_file(name: Str) -> Bool { not name.is_empty() and unicode.trim(name) == name }

// Why a change was refused. Each case holds the names that are at fault.
pub type Refusal =
  | bad_name(Text)
  | duplicate_mark(Text)
  | unknown_mark(Text)
  | same_ends(Text)
  | unknown_run(Text, Text)

pub fn Refusal.message(self) -> Text {
  match self {
    :bad_name(name) => "the name \"{name}\" is blank, or begins or ends with white space"
    :duplicate_mark(name) => "there's already a benchmark named \"{name}\""
    :unknown_mark(name) => "there's no benchmark named \"{name}\""
    :same_ends(name) => "a run can't start and end at \"{name}\""
    :unknown_run(from, to) =>
      "no run from \"{from}\" to \"{to}\" remains with that rise, length and order"
  }
}

pub fn Network.new() -> Network {
  claim every name: Text { result.benchmark(name) is none }
  claim every run: Id<Observation> { not result.runs.has(run) }

  Network {}
}

pub fn Network.add_benchmark(edit self, name: Str, published: Height?) fails Refusal {
  claim fails == (not can_be_in_a_file(name) or (old @marks).find(name) is not none)
  claim if fails { identical(self, old self) }
  claim if succeeds { @benchmark(name) == Benchmark { published } }
  claim @keeps_other_marks(old self, name)
  claim identical(self, Network { ..old self, marks: @marks })

  if not can_be_in_a_file(name) { fail Refusal.bad_name(name) }
  _ = @marks.add(name, Benchmark { published }) else fail Refusal.duplicate_mark(name)
}

// Both marks have to be there already, so that a misspelled name can't quietly start a new one.
pub fn Network.add_run(edit self, from: Str, to: Str, observation: Observation) fails Refusal {
  claim fails == (from == to or (old @marks).find(from) is none or (old @marks).find(to) is none)
  claim if fails { identical(self, old self) }
  claim identical(@marks, old @marks)

  // It gains this run, and no other run is added, lost or changed.
  claim if succeeds {
    any added: Id<Observation> {
      not (old @runs).has(added)
        and @has_run(added, from, to, observation)
        and every run: Id<Observation> { run == added or @has_same_run(old self, run) }
    }
  }

  (start, end) = @find_ends(from, to)
  run = @runs.add(observation)
  @starts.put(start, run)
  @ends.put(end, run)
}

fn Network.find(self, name: Str) -> Id<Benchmark> {
  @marks.find(name) else fail Refusal.unknown_mark(name)
}

fn Network.find_ends(self, from: Str, to: Str) -> (Id<Benchmark>, Id<Benchmark>) {
  start = @find(from)
  end = @find(to)
  if start == end { fail Refusal.same_ends(from) }
  (start, end)
}

// A run as a field book gives it.
internal data BookedRun { from: Text, to: Text, observation: Observation }

// True if each of these runs is there, and was led the same way.
internal fn Network.has_all(self, booked: [BookedRun]) -> Bool {
  claim result == every each in booked {
    any run: Id<Observation> { @has_run(run, each.from, each.to, each.observation) }
  }

  // A mark may have thousands of runs, so they're gathered just once, and not searched each time.
  starts = Set.of(booked.filter_map(each => @marks.find(each.from))).keys()
  var candidates = List<Id<Observation>>()
  for start in starts { candidates.extend(@starts.members_of(start)) }

  known = Set.of(candidates.map(run => (@starts.owner_of(run), @ends.owner_of(run), @runs.at(run))))
  prove every each in booked {
    if @marks.find(each.from) is some(start) { starts.has(start) }
  }

  prove every run: Id<Observation> {
    if @starts.owner_of(run) is some(start) and starts.has(start) { candidates.has(run) }
  }

  prove every each in booked {
    known.has((@marks.find(each.from), @marks.find(each.to), each.observation))
      == any run in candidates { @has_run(run, each.from, each.to, each.observation) }
  }

  booked.all(each => known.has((@marks.find(each.from), @marks.find(each.to), each.observation)))
}

// Takes out one run that measured this between these marks, whichever way it was led.
pub fn Network.leave_out(edit self, from: Str, to: Str, observation: Observation) fails Refusal {
  claim succeeds
    == any run: Id<Observation> { (old self).has_run_either_way(run, from, to, observation) }

  claim if fails { identical(self, old self) }
  claim identical(@marks, old @marks)

  // It loses one such run, and no other run is added, lost or changed.
  claim if succeeds {
    any removed: Id<Observation> {
      (old self).has_run_either_way(removed, from, to, observation)
        and not @runs.has(removed)
        and every run: Id<Observation> { run == removed or @has_same_run(old self, run) }
    }
  }

  (start, end) = @find_ends(from, to)
  run = @find_run(start, end, observation)
    else @find_run(end, start, observation.reversed())
    else fail Refusal.unknown_run(from, to)
  @remove_run(run)
}

fn Network.remove_run(edit self, run: Id<Observation>) {
  _ = @starts.remove_member(run)
  _ = @ends.remove_member(run)
  _ = @runs.remove(run)
}

fn Network.find_run(
  self,
  start: Id<Benchmark>,
  end: Id<Benchmark>,
  observation: Observation,
) -> Id<Observation>? {
  // Either list would do, and one of the marks may have thousands of runs.
  (leaving, arriving) = (@starts.members_of(start), @ends.members_of(end))
  candidates = if leaving.size <= arriving.size { leaving } else { arriving }
  candidates.first_where(run => {
    @runs.at(run) == observation and @starts.owner_of(run) == start and @ends.owner_of(run) == end
  })
}

// Removes a benchmark, and the runs that touch it.
pub fn Network.retire(edit self, name: Str) fails Refusal {
  claim fails == ((old @marks).find(name) is none)
  claim if fails { identical(self, old self) }
  claim @marks.find(name) is none
  claim @keeps_other_marks(old self, name)
  claim if (old @marks).find(name) is some(retired) {
    every mark: Id<Benchmark> {
      mark == retired or @marks.get(mark) == (old @marks).get(mark)
    }
  }

  claim if (old @marks).find(name) is some(retired) {
    every run: Id<Observation> {
      if (old self).touches(run, retired) {
        not @runs.has(run)
      } else {
        @has_same_run(old self, run)
      }
    }
  }

  mark = @find(name)
  touching = @starts.members_of(mark) + @ends.members_of(mark)
  for done, run in touching {
    invariant every other: Id<Observation> {
      if touching[..done].has(other) {
        not @runs.has(other) and @starts.owner_of(other) is none and @ends.owner_of(other) is none
      } else {
        @has_same_run(old self, other)
      }
    }

    @remove_run(run)
  }

  _ = @marks.remove(mark)
}
