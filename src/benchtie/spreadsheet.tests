// What --csv prints. Its warnings are tested with the report's, in parts.tests and runs.tests.
import server/scenarios { CommandResult, run_command, write_file }
import ./commands {
  refusal, run_header, run_on, run_on_sample, sample_book, sample_report, with_tool,
}

const csv_header = "name,part,height_m,adjusted_m,residual_mm,tolerance_mm,verdict,held,remark\n"

const sample_rows = """
  BRIDGE,1,98.412000,98.415062,-3.062,11.385,confirmed,yes,
  CHURCH,1,112.773000,112.774911,-1.911,5.797,confirmed,yes,
  COURT,1,104.250000,104.253082,-3.082,4.382,confirmed,yes,
  DEPOT,1,101.909000,101.899324,9.676,10.120,confirmed,yes,
  MILL,1,95.167000,95.126643,40.357,14.199,disturbed,no,
  SCHOOL,1,108.534000,108.537938,-3.938,4.382,confirmed,yes,
  TBM1,1,,97.388202,,,unsettled,no,no published height

  """

fn just_csv(rows: Str) -> CommandResult { CommandResult { stdout: "{csv_header}{rows}" } }

test "the sample's CSV can be given back as its published list" with scenarios {
  with_tool(() => {
    outcome = run_on_sample("--csv")
    expect outcome == just_csv(sample_rows)
    expect run_on(sample_book, outcome.stdout) == CommandResult { stdout: sample_report }
  })
}

test "the CSV is the same by a tolerance that's in force and by a new one" with scenarios {
  rows =
    sample_rows.replace("11.385", "12.394").replace("14.199,disturbed,no", "47.329,confirmed,yes")
  with_tool(() => {
    expect run_on_sample("--csv --tolerance third=40") == just_csv(rows)
    expect run_on_sample("--csv --new-tolerance third=40") == just_csv(rows)
  })
}

test "the CSV is of the changed network, with no list of changes" with scenarios {
  rows = """
    BRIDGE,1,98.412000,98.415296,-3.296,11.385,confirmed,yes,
    CHURCH,1,112.773000,112.774959,-1.959,5.797,confirmed,yes,
    COURT,1,104.250000,104.253130,-3.130,4.382,confirmed,yes,
    DEPOT,1,101.909000,101.899276,9.724,10.120,confirmed,yes,
    SCHOOL,1,108.534000,108.537986,-3.986,4.382,confirmed,yes,
    TBM1,1,,97.388796,,,unsettled,no,no published height

    """
  with_tool(() => {
    expect run_on_sample("--csv --retire MILL") == just_csv(rows)
  })
}

test "the CSV quotes just the names that need it" with scenarios {
  (mill, disk) = (`"MILL, north"`, `"3"" disk"`)
  book = "{run_header}BM 7,{mill},1,1,second\n{mill},{disk},1,1,second\n"
  list = "name,height_m\nBM 7,-0.5\n{mill},0.5\n{disk},1.504\n"
  rows = """
    {disk},1,1.504000,1.502000,2.000,8.000,confirmed,yes,
    BM 7,1,-0.500000,-0.498000,-2.000,8.000,confirmed,yes,
    {mill},1,0.500000,0.502000,-2.000,8.000,confirmed,yes,

    """
  with_tool(() => {
    expect run_on(book, list, "--csv") == just_csv(rows)
    expect run_on(book, csv_header + rows) == run_on(book, list)
  })
}

test "the CSV has each mark's remark apart from its verdict" with scenarios {
  book = "{run_header}A,B,1,1,second\nB,C,1,1,second\nC,D,1,1,second\n"
  rows = """
    A,1,10.000000,10.000000,0.000,8.000,confirmed,no,
    B,1,11.100000,11.000000,100.000,8.000,disturbed,no,
    C,1,12.000000,12.000000,0.000,8.000,confirmed,no,
    D,1,13.200000,13.000000,200.000,8.000,disturbed,no,hangs on an unchecked run
    E,2,5.000000,,,,unsettled,no,no run touches it

    """
  with_tool(() => {
    expect run_on(book, "name,height_m\nA,10\nB,11.1\nC,12\nD,13.2\nE,5\n", "--csv")
      == just_csv(rows)
  })
}

test "with no benchmarks, the CSV is just its header" with scenarios {
  with_tool(() => {
    expect run_on(run_header, "name,height_m\n", "--csv") == just_csv("")
  })
}

test "a refusal prints no CSV" with scenarios {
  with_tool(() => {
    both = run_on_sample("--csv --all-runs")
    expect both.exit_code == 2 and both.stdout == ""
    expect both.stderr.contains("--csv can't be used with --all-runs")
    expect run_on_sample("--csv --retire NOWHERE")
      == refusal(1, `--retire: there's no benchmark named "NOWHERE"`)

    write_file("book", sample_book)
    expect run_command("book x --csv") == refusal(2, `"x": no such file or folder`)
  })
}
