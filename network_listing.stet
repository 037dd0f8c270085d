// Lists a network's marks and runs in a fixed order.
part of network

// A network as plain lists, for computing with. The marks are sorted by name, and each run leads
// from an earlier mark to a later one. The runs are sorted too, so neither the order in which
// things were added nor the direction of a run can change how a sum is rounded.
pub data Listing { marks: List<ListedMark>, runs: List<ListedRun> }
pub data ListedMark { name: Text, published: Height? }

// `from` and `to` are positions in the listing's marks.
pub data ListedRun { from: Size, to: Size, observation: Observation } where from < to

pub fn Network.listing(self) -> Listing {
  // It has each benchmark once, with its published height, and no others.
  claim is_sorted_by_name(result.marks)
  claim every mark in result.marks {
    @benchmark(mark.name) == Benchmark { published: mark.published }
  }

  claim every name: Text {
    @benchmark(name) is none or any mark in result.marks { mark.name == name }
  }

  // It has each run as often as the network does, and no others.
  claim result.runs.size == @runs.size()
  claim every run in result.runs { run.to < result.marks.size }
  claim every listed: ListedRun {
    result.runs.count_of(listed)
      == @runs.ids().count(run => @is_listed_as(run, listed, result.marks))
  }

  ids = @marks.by_id.ids().sorted_by(id => @marks.name_of(id)[..])
  var marks = List<ListedMark>(), positions = Map<Id<Benchmark>, Size>()
  prove every id in ids { @marks.has(id) }
  prove every id: Id<Benchmark> {
    if @marks.has(id) { ids.has(id) }
  }

  prove every id in ids { @marks.find(@marks.name_of(id)) == id }
  prove every j in 0..ids.size {
    every i in 0..j { ids[i] != ids[j] }
  }

  for position, id in ids {
    invariant marks.size == position
    invariant every at, mark in marks {
      @marks.find(mark.name) == ids[at]
        and mark.name == @marks.name_of(ids[at])
        and mark.published == @marks.at(ids[at]).published
    }

    invariant every at in 0..position { positions.get(ids[at]) == at }

    marks.push(ListedMark { name: @marks.name_of(id), published: @marks.at(id).published })
    positions[id] = position
  }

  var runs = List<ListedRun>()
  for done, run in @runs.ids() {
    invariant runs.size == done
    invariant every listed in runs { listed.to < marks.size }
    invariant every listed: ListedRun {
      runs.count_of(listed) == @runs.ids()[..done].count(id => @is_listed_as(id, listed, marks))
    }

    start = @starts.owner_of(run) else panic("every run has a start")
    end = @ends.owner_of(run) else panic("every run has an end")
    runs.push(forward_run(positions[start], positions[end], @runs.at(run)))
  }

  runs.sort_by(ListedRun { from, to, observation } => {
    (from, to, observation.rise, observation.length, Int(observation.order))
  })

  Listing { marks, runs }
}

fn forward_run(start: Size, end: Size, observation: Observation) -> ListedRun {
  require start != end

  if start < end { return ListedRun { from: start, to: end, observation } }
  ListedRun { from: end, to: start, observation: observation.reversed() }
}
