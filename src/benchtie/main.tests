// These tests run the real main on a simulated machine.
import server/scenarios { CommandResult, run_command, write_file }
import ./commands {
  already_there, checks_in, cleared, doubt_line, ending_of, four_book, four_list, hanging,
  loop_list, misbooked_book, part_line, refusal, run_header, run_on, run_on_four, run_on_line,
  run_on_repeats, run_on_sample, run_on_spur, sample_book, sample_list, sample_new_runs,
  sample_report, verdicts_in, with_tool,
}

test "prints the report" with scenarios {
  stdout = """
    Benchmark  Part  Published m  Adjusted m  Residual mm  Tolerance mm  Verdict
    A             1    10.000000   10.000000        0.000         4.000  confirmed, held fixed
    B             1    11.000000   11.000000        0.000         4.000  confirmed, held fixed
    C             1    12.000000   12.000000        0.000         4.000  confirmed, held fixed
    D             1    13.012000   13.000000      +12.000         4.000  disturbed: hangs on an unchecked run

    3 confirmed, 1 disturbed, 0 unsettled; 3 held fixed

    """
  with_tool(() => { expect run_on_four() == CommandResult { stdout } })
}

test "a bad or missing file is named, and nothing is reported" with scenarios {
  with_tool(() => {
    write_file("book", four_book)
    write_file("list", four_list)
    write_file("typo", "{run_header}A,B,1,1,first\nB,X,1,1,first\n")
    expect run_command("typo list") == refusal(1, `typo:3: there's no benchmark named "X"`)
    expect run_command("list book") == refusal(1, "book:1: there's no column named name")
    expect run_command("book x") == refusal(2, `"x": no such file or folder`)
    expect run_command("book").exit_code == 2
  })
}

test "a new tolerance is compared with the one in force" with scenarios {
  with_tool(() => {
    expect ending_of(run_on_four("--new-tolerance first=6")) == cleared
    expect ending_of(run_on_four("--new-tolerance first=1 --new-tolerance First=6")) == cleared
    expect ending_of(run_on_four("--new-tolerance third=60")) == "No verdict changes.\n"
    expect ending_of(run_on_four("--tolerance first=6"))
      == "4 confirmed, 0 disturbed, 0 unsettled; 4 held fixed\n"
    expect ending_of(run_on_four("--tolerance first=6 --new-tolerance third=1"))
      == "No verdict changes.\n"
  })
}

test "for one order, a new tolerance replaces the one in force, wherever it's given"
    with scenarios {
  with_tool(() => {
    expect ending_of(run_on_four("--tolerance first=1 --new-tolerance first=6")) == cleared
    expect ending_of(run_on_four("--new-tolerance first=6 --tolerance first=1")) == cleared
    expect ending_of(run_on_four("--tolerance first=1 --tolerance first=6 --new-tolerance first=4"))
      == "Changed  Before                 After\nD        confirmed, held fixed  disturbed\n"
  })
}

test "the runs of every added file count" with scenarios {
  with_tool(() => {
    // D agrees once it's only 8 mm out. Either run brings it to 9, and the two together to 8.
    write_file("one", "{run_header}D,C,-1.006,1,first\n")
    write_file("two", "{run_header}C,D,1.006,1,first\n")
    expect ending_of(run_on_four("--add-runs one")) == "No verdict changes.\n"
    expect ending_of(run_on_four("--add-runs two")) == "No verdict changes.\n"
    expect ending_of(run_on_four("--add-runs one --add-runs two")) == cleared
    expect run_on_four("--add-runs one --add-runs list")
      == refusal(1, "list:1: there's no column named from")
  })
}

test "runs are added, and then marks are retired" with scenarios {
  with_tool(() => {
    write_file("more", "{run_header}D,C,-1.012,1,first\n")
    expect ending_of(run_on_four("--add-runs more")) == cleared
    expect ending_of(run_on_four("--retire C --add-runs more --retire C")) == """
      Changed  Before                 After
      A        confirmed, held fixed  confirmed
      B        confirmed, held fixed  confirmed
      C        confirmed, held fixed  retired
      D        disturbed              unsettled

      """
  })
}

test "a change that makes no sense is refused" with scenarios {
  with_tool(() => {
    expect run_on_four("--retire X") == refusal(1, `--retire: there's no benchmark named "X"`)
    expect run_on_four("--add-runs list") == refusal(1, "list:1: there's no column named from")

    for factor in ["first", "fourth=1", "first=-1", "first=1000.001", "first=0.0001"] {
      outcome = run_on_four("--tolerance {factor}")
      expect outcome.exit_code == 2 and outcome.stderr.contains("as in second=6.5")
    }
  })
}

// The sample survey, and variations on it.

fn with_reference_mark(length: Str) -> CommandResult {
  run_on("{sample_book}DEPOT,RM1,0.3120,{length},second\n", "{sample_list}RM1,,\n")
}

test "a short tie to a reference mark changes nothing for the other marks" with scenarios {
  row = "RM1           1            -  102.211324            -             -  unsettled: no published height"
  stdout = sample_report.replace("SCHOOL", "{row}\nSCHOOL").replace("1 unsettled", "2 unsettled")
  with_tool(() => {
    for length in ["0.02", "0.199999"] {
      expect with_reference_mark(length) == CommandResult { stdout }
    }
  })
}

test "a run of just 0.2 km isn't a short tie" with scenarios {
  with_tool(() => {
    report = with_reference_mark("0.2").stdout
    expect report.contains(
      "\nDEPOT         1   101.909000  101.895814      +13.186         3.578  disturbed\n"
    )
    expect report.ends_with("\n4 confirmed, 2 disturbed, 2 unsettled; 4 held fixed\n")
  })
}

test "a second part brings on the line about parts only if it has a run" with scenarios {
  with_tool(() => {
    lone_mark = run_on(sample_book, "{sample_list}OLD,50,\n").stdout
    expect lone_mark.ends_with("\n5 confirmed, 1 disturbed, 2 unsettled; 5 held fixed\n")

    new_pair = run_on("{sample_book}P,Q,1,1,third\n", "{sample_list}P,,\nQ,,\n").stdout
    expect new_pair.ends_with(
      "\n5 confirmed, 1 disturbed, 3 unsettled; 5 held fixed\n{part_line(1)}"
    )
  })
}

test "a retirement that cuts off some marks is pointed out, before the changes" with scenarios {
  with_tool(() => {
    joined = run_on_line().stdout
    expect joined.lines().filter(line => line.ends_with("  {hanging}")).map(line => line[..1])
      == ["X", "Y", "Z"]
    expect joined.ends_with("\n4 confirmed, 3 disturbed, 1 unsettled; 0 held fixed\n")

    expect run_on_line("--retire LINK").stdout.cut_text("\n\n").1 == """
      7 confirmed, 0 disturbed, 0 unsettled; 7 held fixed
      {part_line(1)}{part_line(2)}
      Changed  Before     After
      A        confirmed  confirmed, held fixed
      B        confirmed  confirmed, held fixed
      C        confirmed  confirmed, held fixed
      D        confirmed  confirmed, held fixed
      LINK     unsettled  retired
      X        disturbed  confirmed, held fixed
      Y        disturbed  confirmed, held fixed
      Z        disturbed  confirmed, held fixed

      """
  })
}

test "empty rows are skipped in both files" with scenarios {
  book = sample_book
    .replace("\nCOURT,DEPOT", "\n, ,\nCOURT,DEPOT")
    .replace("\nTBM1,MILL", "\n\"\",\"\",\"\",\"\",\"\"\nTBM1,MILL")
  expect book.lines().size == sample_book.lines().size + 2
  with_tool(() => {
    expect run_on(book, ",,\n{sample_list}  \n") == CommandResult { stdout: sample_report }
  })
}

test "empty rows are skipped in added runs" with scenarios {
  with_tool(() => {
    write_file("more", ",\n{run_header},,,,\nD,C,-1.012,1,first\n,,,,,,,\n")
    expect ending_of(run_on_four("--add-runs more")) == cleared
  })
}

test "a row with anything in it is checked, and has its true line number" with scenarios {
  with_tool(() => {
    expect run_on(sample_book, "{sample_list},,\n,,1958\n")
      == refusal(1, "list:10: the name is blank")
  })
}

test "a no-break space is trimmed as any space is" with scenarios {
  list = sample_list
    .replace("MILL,95.1670", "MILL\u{a0},95.1670\u{202f}")
    .replace("name", "\u{3000}name")
  with_tool(() => {
    expect run_on(sample_book, "{list}\u{a0}\n") == CommandResult { stdout: sample_report }
    expect run_on(sample_book, "{sample_list}MILL\u{a0},95,\n")
      == refusal(1, `list:9: there's already a benchmark named "MILL"`)
  })
}

// Ditto marks.

// Returns a loop whose last run is 100 mm out, with these notes just as they're typed.
fn noted_book(first: Str, second: Str, third: Str) -> Text {
  """
    from,to,rise_m,length_km,order,note
    A,B,1,1,second,{first}
    B,C,1,1,second,{second}
    C,A,-2.1,1,second,{third}

    """
}

fn ditto_refusal(place: Str) -> CommandResult {
  refusal(
    1,
    "{place}: a ditto mark (\") seems to join this row to the next, so write out what it stands for",
  )
}

test "two ditto marks get a field book refused, however it's given" with scenarios {
  book = noted_book("windy", `"`, `"`)
  notes_first = "note,{run_header}windy,A,B,1,1,second\n\",B,C,1,1,second\n\",C,A,-2.1,1,second\n"
  with_tool(() => {
    for typed in [book, book.replace("\n", "\r\n"), noted_book("windy", `" `, `"`), notes_first] {
      expect run_on(typed, loop_list) == ditto_refusal("book:3")
      expect run_on(typed, loop_list, "--csv") == ditto_refusal("book:3")

      write_file("more", typed)
      for option in ["--add-runs", "--leave-out"] {
        expect run_on(noted_book("", "", ""), loop_list, "{option} more") == ditto_refusal("more:3")
      }
    }
  })
}

test "two ditto marks get a published list refused" with scenarios {
  list = sample_list.replace("104.2500,1988", `104.2500,"`).replace("101.9090,1958", `101.9090,"`)
  with_tool(() => { expect run_on(sample_book, list) == ditto_refusal("list:4") })
}

test "other notes of several lines are read" with scenarios {
  book = noted_book("\"windy, wet\nnew staff, old level\"", "\"\n\"", "")
  with_tool(() => {
    outcome = run_on(book, loop_list)
    expect outcome.stdout.contains("\n0 confirmed, 0 disturbed, 3 unsettled; 0 held fixed\n")
    expect checks_in(outcome) == [
      "A B -100.000 13.856 suspect",
      "A C +100.000 13.856 suspect",
      "B C -100.000 13.856 suspect",
    ]
  })
}

// Checking the runs.

test "every run of the sample passes, whatever the tolerances are" with scenarios {
  table = """
    From    To      Part     Rise m  Length km  Misclosure mm  Allowed mm  Order   Check
    BRIDGE  COURT      1   5.839100   3.100000         +2.349      20.774  second  passes
    BRIDGE  DEPOT      1   3.483000   2.400000         -3.104      19.434  second  passes
    BRIDGE  TBM1       1  -1.026500   0.900000         +2.720      31.306  third   passes
    CHURCH  COURT      1  -8.521300   2.600000         +1.200       9.716  first   passes
    CHURCH  SCHOOL     1  -4.237400   2.100000         -1.200       9.716  first   passes
    COURT   DEPOT      1  -2.353200   1.600000         +2.349      20.774  second  passes
    COURT   SCHOOL     1   4.285100   1.200000         +1.200       9.716  first   passes
    DEPOT   MILL       1  -6.774200   3.800000         -2.720      31.306  third   passes
    MILL    TBM1       1   2.261000   1.400000         -2.720      31.306  third   passes

    """
  with_tool(() => {
    expect run_on_sample() == CommandResult { stdout: sample_report }
    expect run_on_sample("--all-runs") == CommandResult { stdout: "{sample_report}\n{table}" }
    expect ending_of(run_on_sample("--all-runs --tolerance second=1")) == table
  })
}

test "a misbooked rise is the one suspect" with scenarios {
  with_tool(() => {
    outcome = run_on(misbooked_book, sample_list)
    bridge = outcome.stdout.lines()[1].words().list()
    expect outcome.exit_code == 0 and bridge[4] == "+40.003" and bridge[6..] == ["disturbed"]
    expect outcome.stdout.cut_text("\n\n").1 == """
      4 confirmed, 2 disturbed, 1 unsettled; 4 held fixed

      {doubt_line}
      From    To     Part    Rise m  Length km  Misclosure mm  Allowed mm  Order   Check
      BRIDGE  DEPOT     1  3.583000   2.400000        +96.896      19.434  second  suspect

      """

    all_runs = run_on(misbooked_book, sample_list, "--all-runs")
    expect ending_of(all_runs).starts_with("{doubt_line}\nFrom")
    checks = checks_in(all_runs)
    expect checks.map(check => check.cut_last(' ').1 else "")
      == ["fails", "suspect", "fails", "passes", "passes", "fails", "passes", "fails", "fails"]
    expect checks[0] == "BRIDGE COURT -82.767 20.774 fails"
    expect checks[8] == "MILL TBM1 +63.477 31.306 fails"
  })
}

test "one micrometre makes suspects of a whole loop" with scenarios {
  with_tool(() => {
    for (rise, size, word) in [("-1.984", "16.000", "passes"), ("-1.983999", "16.001", "suspect")] {
      book = "{run_header}A,B,1,1,second\nB,C,1,1,second\nC,A,{rise},2,second\n"
      outcome = run_on(book, "name,height_m\nA,10\nB,11\nC,12\n", "--all-runs")
      expect checks_in(outcome)
        == ["A B +{size} 16.000 {word}", "A C -{size} 16.000 {word}", "B C +{size} 16.000 {word}"]
      expect verdicts_in(outcome) == List.filled(3, Text("confirmed, held fixed"))
      expect outcome.stdout.contains(doubt_line) == (word == "suspect")
    }
  })
}

test "of three runs between two marks, the odd one is the suspect" with scenarios {
  with_tool(() => {
    expect checks_in(run_on_repeats("")) == ["A B -30.000 4.899 suspect"]
    expect checks_in(run_on_repeats("--all-runs"))
      == ["A B -30.000 4.899 suspect", "A B +15.000 4.899 fails", "A B +15.000 4.899 fails"]
  })
}

test "a spur's runs are unchecked until they're leveled again" with scenarios {
  with_tool(() => {
    expect run_on_spur("--all-runs").stdout == run_on_spur().stdout + """

      From  To  Part    Rise m  Length km  Misclosure mm  Allowed mm  Order   Check
      A     B      1  1.000000   1.000000              -           -  second  unchecked
      B     C      1  1.000000   1.000000              -           -  second  unchecked
      C     D      1  1.000000   1.000000              -           -  second  unchecked

      """

    write_file("again", "{run_header}D,C,-1,1,second\n")
    expect checks_in(run_on_spur("--all-runs --add-runs again")) == [
      "A B - - unchecked",
      "B C - - unchecked",
      "C D 0.000 11.314 passes",
      "C D 0.000 11.314 passes",
    ]
  })
}

test "a disturbed mark hangs on its spur until that's leveled again" with scenarios {
  with_tool(() => {
    expect verdicts_in(run_on_spur()) == ["confirmed", "disturbed", "confirmed", hanging]
    expect run_on_spur().stdout.ends_with("\n2 confirmed, 2 disturbed, 0 unsettled; 0 held fixed\n")

    write_file("again", "{run_header}D,C,-1,1,second\n")
    again = run_on_spur("--add-runs again")
    expect verdicts_in(again) == ["confirmed", "disturbed", "confirmed", "disturbed"]
    expect again.stdout.ends_with(" held fixed\n\nNo verdict changes.\n")
  })
}

// Lengths in metres.

fn metres_line(length: Str, from: Str, to: Str) -> Text {
  "Part 1 has a run of {length} km, from {from} to {to}. Check that its lengths aren't in metres.\n"
}

test "lengths that are booked in metres bring a warning" with scenarios {
  var book = Text(sample_book)
  for km in ["1.2", "2.1", "2.6", "1.6", "2.4", "3.1", "0.9", "1.4", "3.8"] {
    book = book.replace(",{km},", ",{km}e3,")
  }

  warning = metres_line("3800.000000", "DEPOT", "MILL")
  with_tool(() => {
    report = run_on(book, sample_list)
    expect report.exit_code == 0
    expect report.stdout.ends_with(
      "\n6 confirmed, 0 disturbed, 1 unsettled; 6 held fixed\n{warning}"
    )

    saved = run_on(book, sample_list, "--csv")
    expect saved.exit_code == 0 and saved.stderr == warning
    expect saved.stdout.contains("\nMILL,1,95.167000,95.123133,43.867,448.999,confirmed,yes,\n")
  })
}

test "only a run of more than 100 km is warned of, and the first of two that tie" with scenarios {
  book = "{run_header}C,B,-1,100.000001,second\nB,A,-1,100.000001,second\nP,Q,1,100,second\n"
  list = "{loop_list}P,20\nQ,21\n"
  with_tool(() => {
    expect run_on(book, list).stdout.cut_text("\n\n").1
      == "5 confirmed, 0 disturbed, 0 unsettled; 3 held fixed\n{part_line(1)}{part_line(2)}"
        + metres_line("100.000001", "A", "B")

    retired = run_on(book, list, "--retire B")
    expect retired.exit_code == 0 and not retired.stdout.contains("metres")
  })
}

// Runs that are added twice.

test "a file of runs that are all there already is refused" with scenarios {
  with_tool(() => {
    book = sample_book.replace("-1.0265", "-0.9935")
    expect run_on(book, sample_list).stdout.count("  suspect\n") == 3
    expect run_on(book, sample_list, "--add-runs book") == already_there("book:2")
    expect run_on_sample("--add-runs book") == already_there("book:2")

    write_file("new", sample_new_runs)
    expect run_on_sample("--add-runs new").exit_code == 0
    expect run_on_sample("--add-runs new --add-runs new") == already_there("new:2")

    write_file("one", "{run_header}COURT,DEPOT,-2.3532,1.6,second\n")
    expect run_on_sample("--add-runs one") == already_there("one:2")
    expect run_on_sample("--add-runs one --csv") == already_there("one:2")
  })
}

test "a file with any new run is added whole, and so is one with no runs" with scenarios {
  with_tool(() => {
    for (rows, run_count) in [
      ("DEPOT,COURT,2.3532,1.6,second\n", 10),
      ("COURT,DEPOT,-2.3532,1.6,second\nCOURT,DEPOT,-2.3571,1.6,first\n", 11),
      ("", 9),
    ] {
      write_file("more", run_header + rows)
      expect checks_in(run_on_sample("--all-runs --add-runs more")).size == run_count
    }
  })
}

// Leaving runs out.

test "leaving out a misbooked run clears its mark, and so does leveling it again" with scenarios {
  change = "Changed  Before     After\nBRIDGE   disturbed  confirmed, held fixed\n"
  with_tool(() => {
    write_file("bad", "{run_header}BRIDGE,DEPOT,3.583,2.4,second\n")
    without = run_on(misbooked_book, sample_list, "--leave-out bad").stdout
    expect without.lines()[1].words().get(4) == "-1.533"
    expect without.ends_with(" held fixed\n\n{change}") and without.count("\n\n") == 2

    write_file("again", "{run_header}DEPOT,BRIDGE,-3.4830,2.4,second\n")
    expect run_on(misbooked_book, sample_list, "--leave-out bad --add-runs again")
      == CommandResult { stdout: "{sample_report}\n{change}" }
  })
}

test "a row leaves out just one of two like runs" with scenarios {
  with_tool(() => {
    write_file("one", "{run_header}A,B,1.03,1,first\n")
    outcome = run_on_repeats("--leave-out one")
    expect checks_in(outcome) == ["A B -30.000 5.657 suspect", "A B +30.000 5.657 suspect"]
    expect outcome.stdout.ends_with("suspect\n\nNo verdict changes.\n")
  })
}

fn no_run_remains(place: Str, from: Str, to: Str) -> CommandResult {
  refusal(1, "{place}: no run from \"{from}\" to \"{to}\" remains with that rise, length and order")
}

test "a row is refused if no such run remains" with scenarios {
  with_tool(() => {
    write_file("thrice", run_header + "A,B,1.03,1,first\n".repeat(3))
    expect run_on_repeats("--leave-out thrice") == no_run_remains("thrice:4", "A", "B")
    write_file("turned", "{run_header}B,A,1,1,first\n")
    expect run_on_repeats("--leave-out turned") == no_run_remains("turned:2", "B", "A")
    write_file("once", "{run_header}A,B,1,1,first\n")
    expect run_on_repeats("--leave-out once --leave-out once") == no_run_remains("once:2", "A", "B")
    expect run_on_repeats("--leave-out x") == refusal(2, `"x": no such file or folder`)
  })
}

test "runs are left out after they're added, and before marks are retired" with scenarios {
  with_tool(() => {
    write_file("more", "{run_header}D,C,-1.012,1,first\n")
    expect ending_of(run_on_four("--leave-out more --add-runs more")) == "No verdict changes.\n"
    expect run_on_four("--retire D --leave-out more --add-runs more") == run_on_four("--retire D")
  })
}

test "leaving out the only run between two groups of marks divides the network" with scenarios {
  with_tool(() => {
    write_file("link", "{run_header}LINK,X,1,1,second\n")
    expect run_on_line("--leave-out link").stdout.cut_text("\n\n").1 == """
      7 confirmed, 0 disturbed, 1 unsettled; 7 held fixed
      {part_line(1)}{part_line(2)}
      Changed  Before     After
      A        confirmed  confirmed, held fixed
      B        confirmed  confirmed, held fixed
      C        confirmed  confirmed, held fixed
      D        confirmed  confirmed, held fixed
      X        disturbed  confirmed, held fixed
      Y        disturbed  confirmed, held fixed
      Z        disturbed  confirmed, held fixed

      """
  })
}

// The CSV.

const csv_header = "name,part,height_m,adjusted_m,residual_mm,tolerance_mm,verdict,held,remark\n"

const sample_rows = """
  BRIDGE,1,98.412000,98.415062,-3.062,11.385,confirmed,yes,
  CHURCH,1,112.773000,112.774911,-1.911,5.797,confirmed,yes,
  COURT,1,104.250000,104.253082,-3.082,4.382,confirmed,yes,
  DEPOT,1,101.909000,101.899324,9.676,10.120,confirmed,yes,
  MILL,1,95.167000,95.126643,40.357,14.199,disturbed,no,
  SCHOOL,1,108.534000,108.537938,-3.938,4.382,confirmed,yes,
  TBM1,1,,97.388202,,,unsettled,no,no published height

  """

fn just_csv(rows: Str) -> CommandResult { CommandResult { stdout: "{csv_header}{rows}" } }

test "the sample's CSV can be given back as its published list" with scenarios {
  with_tool(() => {
    outcome = run_on_sample("--csv")
    expect outcome == just_csv(sample_rows)
    expect run_on(sample_book, outcome.stdout) == CommandResult { stdout: sample_report }
  })
}

test "the CSV is the same by a tolerance that's in force and by a new one" with scenarios {
  rows =
    sample_rows.replace("11.385", "12.394").replace("14.199,disturbed,no", "47.329,confirmed,yes")
  with_tool(() => {
    expect run_on_sample("--csv --tolerance third=40") == just_csv(rows)
    expect run_on_sample("--csv --new-tolerance third=40") == just_csv(rows)
  })
}

test "the CSV is of the changed network, with no list of changes" with scenarios {
  rows = """
    BRIDGE,1,98.412000,98.415296,-3.296,11.385,confirmed,yes,
    CHURCH,1,112.773000,112.774959,-1.959,5.797,confirmed,yes,
    COURT,1,104.250000,104.253130,-3.130,4.382,confirmed,yes,
    DEPOT,1,101.909000,101.899276,9.724,10.120,confirmed,yes,
    SCHOOL,1,108.534000,108.537986,-3.986,4.382,confirmed,yes,
    TBM1,1,,97.388796,,,unsettled,no,no published height

    """
  with_tool(() => {
    expect run_on_sample("--csv --retire MILL") == just_csv(rows)
  })
}

test "the CSV quotes just the names that need it" with scenarios {
  (mill, disk) = (`"MILL, north"`, `"3"" disk"`)
  book = "{run_header}BM 7,{mill},1,1,second\n{mill},{disk},1,1,second\n"
  list = "name,height_m\nBM 7,-0.5\n{mill},0.5\n{disk},1.504\n"
  rows = """
    {disk},1,1.504000,1.502000,2.000,8.000,confirmed,yes,
    BM 7,1,-0.500000,-0.498000,-2.000,8.000,confirmed,yes,
    {mill},1,0.500000,0.502000,-2.000,8.000,confirmed,yes,

    """
  with_tool(() => {
    expect run_on(book, list, "--csv") == just_csv(rows)
    expect run_on(book, csv_header + rows) == run_on(book, list)
  })
}

test "the CSV has each mark's remark apart from its verdict" with scenarios {
  book = "{run_header}A,B,1,1,second\nB,C,1,1,second\nC,D,1,1,second\n"
  rows = """
    A,1,10.000000,10.000000,0.000,8.000,confirmed,no,
    B,1,11.100000,11.000000,100.000,8.000,disturbed,no,
    C,1,12.000000,12.000000,0.000,8.000,confirmed,no,
    D,1,13.200000,13.000000,200.000,8.000,disturbed,no,hangs on an unchecked run
    E,2,5.000000,,,,unsettled,no,no run touches it

    """
  with_tool(() => {
    expect run_on(book, "name,height_m\nA,10\nB,11.1\nC,12\nD,13.2\nE,5\n", "--csv")
      == just_csv(rows)
  })
}

test "with no benchmarks, the CSV is just its header" with scenarios {
  with_tool(() => {
    expect run_on(run_header, "name,height_m\n", "--csv") == just_csv("")
  })
}

test "a refusal prints no CSV" with scenarios {
  with_tool(() => {
    both = run_on_sample("--csv --all-runs")
    expect both.exit_code == 2 and both.stdout == ""
    expect both.stderr.contains("--csv can't be used with --all-runs")
    expect run_on_sample("--csv --retire NOWHERE")
      == refusal(1, `--retire: there's no benchmark named "NOWHERE"`)

    write_file("book", sample_book)
    expect run_command("book x --csv") == refusal(2, `"x": no such file or folder`)
  })
}

test "with the CSV, the lines about parts are on standard error" with scenarios {
  with_tool(() => {
    outcome = run_on_line("--csv --retire LINK")
    expect outcome.exit_code == 0 and outcome.stderr == "{part_line(1)}{part_line(2)}"
    expect outcome.stdout.lines().map(line => line.cut(',').0)
      == ["name", "A", "B", "C", "D", "X", "Y", "Z"]
  })
}

test "with the CSV, the warning and its suspects are on standard error" with scenarios {
  with_tool(() => {
    outcome = run_on(misbooked_book, sample_list, "--csv")
    expect outcome.exit_code == 0 and outcome.stdout.lines().size == 8
    expect outcome.stderr == """
      {doubt_line}
      From    To     Part    Rise m  Length km  Misclosure mm  Allowed mm  Order   Check
      BRIDGE  DEPOT     1  3.583000   2.400000        +96.896      19.434  second  suspect

      """
  })
}

// Options have to do just what editing the files would.

type Mark = a | b | c | d
type Millimetre = Int where -9 <= it <= 9
type WholeFactor = Int where 0 <= it <= 20
data AddedRun { from: Mark, to: Mark, error: Millimetre, order: Order }

type Option =
  | in_force(Order, WholeFactor)
  | new_tolerance(Order, WholeFactor)
  | add_runs([AddedRun; 2])
  | leave_out(u8, Bool)
  | retire(Mark)

type SomeOptions = List<Option> where it.size <= 8

fn Mark.label(self) -> Text { @name.upper_ascii() }

fn field_book(runs: [AddedRun]) -> Text {
  rows = runs.filter(run => run.from != run.to).map(AddedRun { from, to, error, order } => {
    rise = Millimetres.units((Int(to) - Int(from)) * 1000 + error)
    "{from.label()},{to.label()},{rise},1,{order.name}\n"
  })

  run_header + rows.join("")
}

test "a changed network is reported as edited files would be" (given: SomeOptions, all_runs: Bool)
    with scenarios {
  with_tool(() => {
    var runs = List.filled_by(3, at => {
      AddedRun { from: Mark.all[at], to: Mark.all[at + 1], error: 0, order: Order.all[at] }
    })

    book = field_book(runs)
    var options = "", marks = Set.of(Mark.all)
    var ever_added = copy runs, repeated_files = List<Text>()
    var factors = Map<Order, Int>(), new_factors = Map<Order, Int>()
    for at, option in given {
      match option {
        :in_force(order, factor) => {
          options.add(" --tolerance {order.name}={factor}")
          factors[order] = factor
        }
        :new_tolerance(order, factor) => {
          options.add(" --new-tolerance {order.name}={factor}")
          new_factors[order] = factor
        }
        :add_runs(added) => {
          write_file("more{at}", field_book(added))
          options.add(" --add-runs more{at}")
          runs.extend(added)

          // Every file is added before any run is left out.
          rows = added.filter(run => run.from != run.to)
          if not rows.is_empty() and rows.all(run => ever_added.has(run)) {
            repeated_files.push("more{at}")
          }

          ever_added.extend(rows)
        }
        :leave_out(choice, is_turned) => {
          if runs.is_empty() { continue }
          run = runs.remove(Int(choice) % runs.size)
          turned = AddedRun { ..run, from: run.to, to: run.from, error: -run.error }
          write_file("less{at}", field_book([if is_turned { turned } else { run }]))
          options.add(" --leave-out less{at}")
        }
        :retire(mark) => {
          options.add(" --retire {mark.label()}")
          _ = marks.swap_remove(mark)
        }
      }
    }

    flag = if all_runs { " --all-runs" } else { "" }
    changed = run_on(book, four_list, "{options}{flag}")
    changed_csv = run_on(book, four_list, "{options} --csv")
    if repeated_files.first() is some(file) {
      expect changed == already_there("{file}:2") and changed_csv == changed
      return
    }

    heights = ["10", "11", "12", "13.012"]
    rows = marks.map(mark => "{mark.label()},{heights[Int(mark)]}\n")
    edited_list = "name,height_m\n{rows.join("")}"
    edited_book = field_book(runs.filter(run => marks.has(run.from) and marks.has(run.to)))
    for order, factor in new_factors { factors[order] = factor }
    tolerances = factors.map((order, factor) => " --tolerance {order.name}={factor}").join("")
    edited = run_on(edited_book, edited_list, "{tolerances}{flag}")

    expect changed.exit_code == 0 and edited.exit_code == 0
    expect changed.stdout.starts_with(edited.stdout)
    rest = changed.stdout[edited.stdout.size..]
    expect rest == "" or rest == "\nNo verdict changes.\n" or rest.starts_with("\nChanged  ")

    expect changed_csv.exit_code == 0
    expect changed_csv == run_on(edited_book, edited_list, "{tolerances} --csv")
    expect run_on(edited_book, changed_csv.stdout, "{tolerances}{flag}") == edited
  })
}
