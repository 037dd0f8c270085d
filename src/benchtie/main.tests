// The report that the command prints. The files beside this one test its other jobs.
import server/scenarios { CommandResult }
import ./commands { run_on, run_on_four, sample_book, sample_list, sample_report, with_tool }

fn with_reference_mark(length: Str) -> CommandResult {
  run_on("{sample_book}DEPOT,RM1,0.3120,{length},second\n", "{sample_list}RM1,,\n")
}

test "prints the report" with scenarios {
  stdout = """
    Benchmark  Part  Published m  Adjusted m  Residual mm  Tolerance mm  Verdict
    A             1    10.000000   10.000000        0.000         4.000  confirmed, held fixed
    B             1    11.000000   11.000000        0.000         4.000  confirmed, held fixed
    C             1    12.000000   12.000000        0.000         4.000  confirmed, held fixed
    D             1    13.012000   13.000000      +12.000         4.000  disturbed: hangs on an unchecked run

    3 confirmed, 1 disturbed, 0 unsettled; 3 held fixed

    """
  with_tool(() => { expect run_on_four() == CommandResult { stdout } })
}

test "a short tie to a reference mark changes nothing for the other marks" with scenarios {
  row = "RM1           1            -  102.211324            -             -  unsettled: no published height"
  stdout = sample_report.replace("SCHOOL", "{row}\nSCHOOL").replace("1 unsettled", "2 unsettled")
  with_tool(() => {
    for length in ["0.02", "0.199999"] {
      expect with_reference_mark(length) == CommandResult { stdout }
    }
  })
}

test "a run of just 0.2 km isn't a short tie" with scenarios {
  with_tool(() => {
    report = with_reference_mark("0.2").stdout
    expect report.contains(
      "\nDEPOT         1   101.909000  101.895814      +13.186         3.578  disturbed\n"
    )
    expect report.ends_with("\n4 confirmed, 2 disturbed, 2 unsettled; 4 held fixed\n")
  })
}
