// The options that change the tolerances or the network.
import benchtie/tolerance { Millimetres, Order }
import server/scenarios { CommandResult, write_file }
import ./commands {
  already_there, bad_rise, checks_in, cleared, ending_of, four_list, loop_list, misbooked_book,
  refusal, run_header, run_on, run_on_four, run_on_repeats, run_on_sample, sample_book, sample_list,
  sample_new_runs, sample_report, with_tool,
}

test "a new tolerance is compared with the one in force" with scenarios {
  with_tool(() => {
    expect ending_of(run_on_four("--new-tolerance first=6")) == cleared
    expect ending_of(run_on_four("--new-tolerance first=1 --new-tolerance First=6")) == cleared
    expect ending_of(run_on_four("--new-tolerance third=60")) == "No verdict changes.\n"
    expect ending_of(run_on_four("--tolerance first=6"))
      == "4 confirmed, 0 disturbed, 0 unsettled; 4 held fixed\n"
    expect ending_of(run_on_four("--tolerance first=6 --new-tolerance third=1"))
      == "No verdict changes.\n"
  })
}

test "for one order, a new tolerance replaces the one in force, wherever it's given"
    with scenarios {
  with_tool(() => {
    expect ending_of(run_on_four("--tolerance first=1 --new-tolerance first=6")) == cleared
    expect ending_of(run_on_four("--new-tolerance first=6 --tolerance first=1")) == cleared
    expect ending_of(run_on_four("--tolerance first=1 --tolerance first=6 --new-tolerance first=4"))
      == "Changed  Before                 After\nD        confirmed, held fixed  disturbed\n"
  })
}

test "a change that makes no sense is refused" with scenarios {
  with_tool(() => {
    expect run_on_four("--retire X") == refusal(1, `--retire: there's no benchmark named "X"`)
    expect run_on_four("--add-runs list") == refusal(1, "list:1: there's no column named from")

    for factor in ["first", "fourth=1", "first=-1", "first=1000.001", "first=0.0001"] {
      outcome = run_on_four("--tolerance {factor}")
      expect outcome.exit_code == 2 and outcome.stderr.contains("as in second=6.5")
    }
  })
}

// Adding runs.

test "the runs of every added file count" with scenarios {
  with_tool(() => {
    // D agrees once it's only 8 mm out. Either run brings it to 9, and the two together to 8.
    write_file("one", "{run_header}D,C,-1.006,1,first\n")
    write_file("two", "{run_header}C,D,1.006,1,first\n")
    expect ending_of(run_on_four("--add-runs one")) == "No verdict changes.\n"
    expect ending_of(run_on_four("--add-runs two")) == "No verdict changes.\n"
    expect ending_of(run_on_four("--add-runs one --add-runs two")) == cleared
    expect run_on_four("--add-runs one --add-runs list")
      == refusal(1, "list:1: there's no column named from")
  })
}

test "a file of runs that are all there already is refused" with scenarios {
  with_tool(() => {
    book = sample_book.replace("-1.0265", "-0.9935")
    expect run_on(book, sample_list).stdout.count("  suspect\n") == 3
    expect run_on(book, sample_list, "--add-runs book") == already_there("book:2")
    expect run_on_sample("--add-runs book") == already_there("book:2")

    write_file("new", sample_new_runs)
    expect run_on_sample("--add-runs new").exit_code == 0
    expect run_on_sample("--add-runs new --add-runs new") == already_there("new:2")

    write_file("one", "{run_header}COURT,DEPOT,-2.3532,1.6,second\n")
    expect run_on_sample("--add-runs one") == already_there("one:2")
    expect run_on_sample("--add-runs one --csv") == already_there("one:2")
  })
}

test "a file with any new run is added whole, and so is one with no runs" with scenarios {
  with_tool(() => {
    for (rows, run_count) in [
      ("DEPOT,COURT,2.3532,1.6,second\n", 10),
      ("COURT,DEPOT,-2.3532,1.6,second\nCOURT,DEPOT,-2.3571,1.6,first\n", 11),
      ("", 9),
    ] {
      write_file("more", run_header + rows)
      expect checks_in(run_on_sample("--all-runs --add-runs more")).size == run_count
    }
  })
}

test "a mistake in an added file is named ahead of its runs being there already" with scenarios {
  book = "{run_header}A,B,1,1,second\n"
  with_tool(() => {
    write_file("more", "{book}A,B,up,1,second\n")
    expect run_on(book, loop_list, "--add-runs more") == bad_rise("more:3")
  })
}

test "a new run to a mark with no height can tighten a tolerance" with scenarios {
  with_tool(() => {
    write_file("more", "{run_header}DEPOT,TBM2,0.5,0.5,second\n")
    outcome = run_on(sample_book, "{sample_list}TBM2,,\n", "--add-runs more")
    expect outcome.stdout.contains(
      "\nDEPOT         1   101.909000  101.895814      +13.186         5.657  disturbed\n"
    )
    expect ending_of(outcome)
      == "Changed  Before                 After\nDEPOT    confirmed, held fixed  disturbed\n"
  })
}

// Leaving runs out.

fn no_run_remains(place: Str, from: Str, to: Str) -> CommandResult {
  refusal(1, "{place}: no run from \"{from}\" to \"{to}\" remains with that rise, length and order")
}

test "leaving out a misbooked run clears its mark, and so does leveling it again" with scenarios {
  change = "Changed  Before     After\nBRIDGE   disturbed  confirmed, held fixed\n"
  with_tool(() => {
    write_file("bad", "{run_header}BRIDGE,DEPOT,3.583,2.4,second\n")
    without = run_on(misbooked_book, sample_list, "--leave-out bad").stdout
    expect without.lines()[1].words().get(4) == "-1.533"
    expect without.ends_with(" held fixed\n\n{change}") and without.count("\n\n") == 2

    write_file("again", "{run_header}DEPOT,BRIDGE,-3.4830,2.4,second\n")
    expect run_on(misbooked_book, sample_list, "--leave-out bad --add-runs again")
      == CommandResult { stdout: "{sample_report}\n{change}" }
  })
}

test "a row leaves out just one of two like runs" with scenarios {
  with_tool(() => {
    write_file("one", "{run_header}A,B,1.03,1,first\n")
    outcome = run_on_repeats("--leave-out one")
    expect checks_in(outcome) == ["A B -30.000 5.657 suspect", "A B +30.000 5.657 suspect"]
    expect outcome.stdout.ends_with("suspect\n\nNo verdict changes.\n")
  })
}

test "a row is refused if no such run remains" with scenarios {
  with_tool(() => {
    write_file("thrice", run_header + "A,B,1.03,1,first\n".repeat(3))
    expect run_on_repeats("--leave-out thrice") == no_run_remains("thrice:4", "A", "B")
    write_file("turned", "{run_header}B,A,1,1,first\n")
    expect run_on_repeats("--leave-out turned") == no_run_remains("turned:2", "B", "A")
    write_file("once", "{run_header}A,B,1,1,first\n")
    expect run_on_repeats("--leave-out once --leave-out once") == no_run_remains("once:2", "A", "B")
    expect run_on_repeats("--leave-out x") == refusal(2, `"x": no such file or folder`)
  })
}

test "a run that isn't there is named ahead of a mistake in a later row" with scenarios {
  with_tool(() => {
    write_file("less", "{run_header}A,B,2,1,second\nA,B,up,1,second\n")
    expect run_on("{run_header}A,B,1,1,second\n", loop_list, "--leave-out less")
      == no_run_remains("less:2", "A", "B")
  })
}

// The order of the changes.

test "runs are added, and then marks are retired" with scenarios {
  with_tool(() => {
    write_file("more", "{run_header}D,C,-1.012,1,first\n")
    expect ending_of(run_on_four("--add-runs more")) == cleared
    expect ending_of(run_on_four("--retire C --add-runs more --retire C")) == """
      Changed  Before                 After
      A        confirmed, held fixed  confirmed
      B        confirmed, held fixed  confirmed
      C        confirmed, held fixed  retired
      D        disturbed              unsettled

      """
  })
}

test "runs are left out after they're added, and before marks are retired" with scenarios {
  with_tool(() => {
    write_file("more", "{run_header}D,C,-1.012,1,first\n")
    expect ending_of(run_on_four("--leave-out more --add-runs more")) == "No verdict changes.\n"
    expect run_on_four("--retire D --leave-out more --add-runs more") == run_on_four("--retire D")
  })
}

// Options have to do just what editing the files would.

type Mark = a | b | c | d
type Millimetre = Int where -9 <= it <= 9
type WholeFactor = Int where 0 <= it <= 20
data AddedRun { from: Mark, to: Mark, error: Millimetre, order: Order }

type Option =
  | in_force(Order, WholeFactor)
  | new_tolerance(Order, WholeFactor)
  | add_runs([AddedRun; 2])
  | leave_out(u8, Bool)
  | retire(Mark)

type SomeOptions = List<Option> where it.size <= 8

fn Mark.label(self) -> Text { @name.upper_ascii() }

fn field_book(runs: [AddedRun]) -> Text {
  rows = runs.filter(run => run.from != run.to).map(AddedRun { from, to, error, order } => {
    rise = Millimetres.units((Int(to) - Int(from)) * 1000 + error)
    "{from.label()},{to.label()},{rise},1,{order.name}\n"
  })

  run_header + rows.join("")
}

test "a changed network is reported as edited files would be" (given: SomeOptions, all_runs: Bool)
    with scenarios {
  with_tool(() => {
    var runs = List.filled_by(3, at => {
      AddedRun { from: Mark.all[at], to: Mark.all[at + 1], error: 0, order: Order.all[at] }
    })

    book = field_book(runs)
    var options = "", marks = Set.of(Mark.all)
    var ever_added = copy runs, repeated_files = List<Text>()
    var factors = Map<Order, Int>(), new_factors = Map<Order, Int>()
    for at, option in given {
      match option {
        :in_force(order, factor) => {
          options.add(" --tolerance {order.name}={factor}")
          factors[order] = factor
        }
        :new_tolerance(order, factor) => {
          options.add(" --new-tolerance {order.name}={factor}")
          new_factors[order] = factor
        }
        :add_runs(added) => {
          write_file("more{at}", field_book(added))
          options.add(" --add-runs more{at}")
          runs.extend(added)

          // Every file is added before any run is left out.
          rows = added.filter(run => run.from != run.to)
          if not rows.is_empty() and rows.all(run => ever_added.has(run)) {
            repeated_files.push("more{at}")
          }

          ever_added.extend(rows)
        }
        :leave_out(choice, is_turned) => {
          if runs.is_empty() { continue }
          run = runs.remove(Int(choice) % runs.size)
          turned = AddedRun { ..run, from: run.to, to: run.from, error: -run.error }
          write_file("less{at}", field_book([if is_turned { turned } else { run }]))
          options.add(" --leave-out less{at}")
        }
        :retire(mark) => {
          options.add(" --retire {mark.label()}")
          _ = marks.swap_remove(mark)
        }
      }
    }

    flag = if all_runs { " --all-runs" } else { "" }
    changed = run_on(book, four_list, "{options}{flag}")
    changed_csv = run_on(book, four_list, "{options} --csv")
    if repeated_files.first() is some(file) {
      expect changed == already_there("{file}:2") and changed_csv == changed
      return
    }

    heights = ["10", "11", "12", "13.012"]
    rows = marks.map(mark => "{mark.label()},{heights[Int(mark)]}\n")
    edited_list = "name,height_m\n{rows.join("")}"
    edited_book = field_book(runs.filter(run => marks.has(run.from) and marks.has(run.to)))
    for order, factor in new_factors { factors[order] = factor }
    tolerances = factors.map((order, factor) => " --tolerance {order.name}={factor}").join("")
    edited = run_on(edited_book, edited_list, "{tolerances}{flag}")

    expect changed.exit_code == 0 and edited.exit_code == 0
    expect changed.stdout.starts_with(edited.stdout)
    rest = changed.stdout[edited.stdout.size..]
    expect rest == "" or rest == "\nNo verdict changes.\n" or rest.starts_with("\nChanged  ")

    expect changed_csv.exit_code == 0
    expect changed_csv == run_on(edited_book, edited_list, "{tolerances} --csv")
    expect run_on(edited_book, changed_csv.stdout, "{tolerances}{flag}") == edited
  })
}
