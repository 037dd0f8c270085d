// These tests run the real main on a simulated machine.
import server/scenarios { CommandResult, run_command, write_file }

const run_header = "from,to,rise_m,length_km,order\n"

// Runs a test's commands on a machine that has a field book and a published list.
fn with_tool(scene: fn()) {
  scenarios.run(main, autostart: false, () => {
    write_file("book", "{run_header}A,B,1,1,first\nB,C,1,1,first\nC,D,1,1,first\n")
    write_file("list", "name,height_m\nA,10\nB,11\nC,12\nD,13.012\n")
    scene()
  })
}

fn refusal(exit_code: u8, message: Str) -> CommandResult {
  CommandResult { exit_code, stderr: "benchtie: {message}\n" }
}

test "prints the report" with scenarios {
  stdout = """
    Benchmark  Part  Published m  Adjusted m  Residual mm  Tolerance mm  Verdict
    A             1    10.000000   10.000000        0.000         4.000  confirmed, held fixed
    B             1    11.000000   11.000000        0.000         4.000  confirmed, held fixed
    C             1    12.000000   12.000000        0.000         4.000  confirmed, held fixed
    D             1    13.012000   13.000000      +12.000         4.000  disturbed

    3 confirmed, 1 disturbed, 0 unsettled; 3 held fixed

    """
  with_tool(() => { expect run_command("book list") == CommandResult { stdout } })
}

test "a bad or missing file is named, and nothing is reported" with scenarios {
  with_tool(() => {
    write_file("typo", "{run_header}A,B,1,1,first\nB,X,1,1,first\n")
    expect run_command("typo list") == refusal(1, `typo:3: there's no benchmark named "X"`)
    expect run_command("list book") == refusal(1, "book:1: there's no column named name")
    expect run_command("book x") == refusal(2, `"x": no such file or folder`)
    expect run_command("book").exit_code == 2
  })
}

// Returns the last paragraph that's printed.
fn ending_with(options: Str) -> Text {
  outcome = run_command("book list {options}")
  expect outcome.exit_code == 0
  outcome.stdout.split_text("\n\n").last() else panic("a split has a last part")
}

const cleared = "Changed  Before     After\nD        disturbed  confirmed, held fixed\n"

test "a new tolerance is compared with the one in force" with scenarios {
  with_tool(() => {
    expect ending_with("--new-tolerance first=6") == cleared
    expect ending_with("--new-tolerance first=1 --new-tolerance First=6") == cleared
    expect ending_with("--new-tolerance third=60") == "No verdict changes.\n"
    expect ending_with("--tolerance first=6")
      == "4 confirmed, 0 disturbed, 0 unsettled; 4 held fixed\n"
    expect ending_with("--tolerance first=6 --new-tolerance third=1") == "No verdict changes.\n"
  })
}

test "runs are added, and then marks are retired" with scenarios {
  with_tool(() => {
    write_file("more", "{run_header}D,C,-1.012,1,first\n")
    expect ending_with("--add-runs more") == cleared
    expect ending_with("--retire C --add-runs more --retire C") == """
      Changed  Before                 After
      A        confirmed, held fixed  confirmed
      B        confirmed, held fixed  confirmed
      C        confirmed, held fixed  retired
      D        disturbed              unsettled

      """
  })
}

test "a change that makes no sense is refused" with scenarios {
  with_tool(() => {
    expect run_command("book list --retire X")
      == refusal(1, `--retire: there's no benchmark named "X"`)
    expect run_command("book list --add-runs list")
      == refusal(1, "list:1: there's no column named from")

    for factor in ["first", "fourth=1", "first=-1", "first=1000.001", "first=0.0001"] {
      outcome = run_command("book list --tolerance {factor}")
      expect outcome.exit_code == 2 and outcome.stderr.contains("as in second=6.5")
    }
  })
}
