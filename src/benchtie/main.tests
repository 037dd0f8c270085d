// The report that the command prints. The files beside this one test its other jobs.
import server/scenarios { CommandResult, write_file }
import ./commands {
  run_header, run_on, run_on_four, sample_book, sample_list, sample_report, with_tool,
}

fn with_reference_mark(length: Str) -> CommandResult {
  run_on("{sample_book}DEPOT,RM1,0.3120,{length},second\n", "{sample_list}RM1,,\n")
}

test "prints the report" with scenarios {
  stdout = """
    Benchmark  Part  Published m  Adjusted m  Residual mm  Tolerance mm  Verdict
    A             1    10.000000   10.000000        0.000         4.000  confirmed, held fixed
    B             1    11.000000   11.000000        0.000         4.000  confirmed, held fixed
    C             1    12.000000   12.000000        0.000         4.000  confirmed, held fixed
    D             1    13.012000   13.000000      +12.000         4.000  disturbed: hangs on an unchecked run

    3 confirmed, 1 disturbed, 0 unsettled; 3 held fixed

    """
  with_tool(() => { expect run_on_four() == CommandResult { stdout } })
}

test "a short tie to a reference mark changes nothing for the other marks" with scenarios {
  row = "RM1           1            -  102.211324            -             -  unsettled: no published height"
  stdout = sample_report.replace("SCHOOL", "{row}\nSCHOOL").replace("1 unsettled", "2 unsettled")
  with_tool(() => {
    for length in ["0.02", "0.199999"] {
      expect with_reference_mark(length) == CommandResult { stdout }
    }
  })
}

test "a run of just 0.2 km isn't a short tie" with scenarios {
  with_tool(() => {
    report = with_reference_mark("0.2").stdout
    expect report.contains(
      "\nDEPOT         1   101.909000  101.895814      +13.186         3.578  disturbed\n"
    )
    expect report.ends_with("\n4 confirmed, 2 disturbed, 2 unsettled; 4 held fixed\n")
  })
}

// The largest set wins.

test "one mark and its reference marks outvote two others" with scenarios {
  book = """
    {run_header}A,B,1,1,second
    B,C,1,1,second
    C,A,-2,1,second
    A,R1,0.5,0.02,second
    A,R2,-0.5,0.02,second

    """
  stdout = """
    Benchmark  Part  Published m  Adjusted m  Residual mm  Tolerance mm  Verdict
    A             1    10.050000   10.050000        0.000         8.000  confirmed
    B             1    11.000000   11.050000      -50.000         8.000  disturbed
    C             1    12.000000   12.050000      -50.000         8.000  disturbed
    R1            1    10.550000   10.550000        0.000         1.132  confirmed
    R2            1     9.550000    9.550000        0.000         1.132  confirmed

    3 confirmed, 2 disturbed, 0 unsettled; 0 held fixed

    """
  with_tool(() => {
    expect run_on(book, "name,height_m\nA,10.05\nB,11\nC,12\nR1,10.55\nR2,9.55\n")
      == CommandResult { stdout }
  })
}

test "two marks that agree are confirmed, though they're no majority" with scenarios {
  book = "{run_header}A,B,1,1,second\nB,C,1,1,second\nC,D,1,1,second\nD,A,-3,1,second\n"
  stdout = """
    Benchmark  Part  Published m  Adjusted m  Residual mm  Tolerance mm  Verdict
    A             1    10.000000   10.205000     -205.000         8.000  disturbed
    B             1    11.100000   11.205000     -105.000         8.000  disturbed
    C             1    12.200000   12.205000       -5.000         8.000  confirmed
    D             1    13.210000   13.205000       +5.000         8.000  confirmed

    2 confirmed, 2 disturbed, 0 unsettled; 0 held fixed

    """
  with_tool(() => {
    expect run_on(book, "name,height_m\nA,10\nB,11.1\nC,12.2\nD,13.21\n")
      == CommandResult { stdout }
  })
}

// All four kinds of warning at once.

fn run_on_troubled(options: Str = "") -> CommandResult {
  book = "{run_header}A,B,1,1,second\nP,Q,1,1,second\nP,Q,1.02,1,second\nQ,R,1,144,second\n"
  run_on(book, "name,height_m\nA,10\nB,11.1\nP,20\nQ,21\nR,22\n", options)
}

const tied_and_cut_off = """
  In part 1, several sets tie for largest. Its figures are by the lowest of them.
  Part 2 is joined to no other part, so its marks are confirmed only against each other.
  """

const suspects = """
  Part 2 has runs that don't close, so its verdicts are in doubt.
  From  To  Part    Rise m  Length km  Misclosure mm  Allowed mm  Order   Check
  P     Q      2  1.000000   1.000000        -20.000      11.314  second  suspect
  P     Q      2  1.020000   1.000000        +20.000      11.314  second  suspect
  """

test "the warnings are in the same order after the counts and beside the CSV" with scenarios {
  warnings = """
    {tied_and_cut_off}
    Part 2 has a run of 144.000000 km, from Q to R. Check that its lengths aren't in metres.

    {suspects}

    """
  with_tool(() => {
    expect run_on_troubled().stdout.cut_text("\n\n").1
      == "3 confirmed, 0 disturbed, 2 unsettled; 3 held fixed\n{warnings}"

    saved = run_on_troubled("--csv")
    expect saved.exit_code == 0 and saved.stderr == warnings
    expect saved.stdout.ends_with("\nR,2,22.000000,22.005000,-5.000,96.000,confirmed,yes,\n")
  })
}

test "leaving out the long run ends only its warning, and the changes come last" with scenarios {
  with_tool(() => {
    write_file("long", "{run_header}R,Q,-1,144,second\n")
    expect run_on_troubled("--leave-out long").stdout.cut_text("\n\n").1 == """
      2 confirmed, 0 disturbed, 3 unsettled; 0 held fixed
      {tied_and_cut_off}

      {suspects}

      Changed  Before                 After
      P        confirmed, held fixed  confirmed
      Q        confirmed, held fixed  confirmed
      R        confirmed, held fixed  unsettled

      """
  })
}
