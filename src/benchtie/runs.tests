// The check of runs, and the marks that hang on an unchecked one.
import server/scenarios { CommandResult, write_file }
import ./commands {
  checks_in, doubt_line, ending_of, hanging, misbooked_book, run_header, run_on, run_on_repeats,
  run_on_sample, run_on_spur, sample_list, sample_report, verdicts_in, with_tool,
}

test "every run of the sample passes, whatever the tolerances are" with scenarios {
  table = """
    From    To      Part     Rise m  Length km  Misclosure mm  Allowed mm  Order   Check
    BRIDGE  COURT      1   5.839100   3.100000         +2.349      20.774  second  passes
    BRIDGE  DEPOT      1   3.483000   2.400000         -3.104      19.434  second  passes
    BRIDGE  TBM1       1  -1.026500   0.900000         +2.720      31.306  third   passes
    CHURCH  COURT      1  -8.521300   2.600000         +1.200       9.716  first   passes
    CHURCH  SCHOOL     1  -4.237400   2.100000         -1.200       9.716  first   passes
    COURT   DEPOT      1  -2.353200   1.600000         +2.349      20.774  second  passes
    COURT   SCHOOL     1   4.285100   1.200000         +1.200       9.716  first   passes
    DEPOT   MILL       1  -6.774200   3.800000         -2.720      31.306  third   passes
    MILL    TBM1       1   2.261000   1.400000         -2.720      31.306  third   passes

    """
  with_tool(() => {
    expect run_on_sample() == CommandResult { stdout: sample_report }
    expect run_on_sample("--all-runs") == CommandResult { stdout: "{sample_report}\n{table}" }
    expect ending_of(run_on_sample("--all-runs --tolerance second=1")) == table
  })
}

test "a misbooked rise is the one suspect" with scenarios {
  with_tool(() => {
    outcome = run_on(misbooked_book, sample_list)
    bridge = outcome.stdout.lines()[1].words().list()
    expect outcome.exit_code == 0 and bridge[4] == "+40.003" and bridge[6..] == ["disturbed"]
    expect outcome.stdout.cut_text("\n\n").1 == """
      4 confirmed, 2 disturbed, 1 unsettled; 4 held fixed

      {doubt_line}
      From    To     Part    Rise m  Length km  Misclosure mm  Allowed mm  Order   Check
      BRIDGE  DEPOT     1  3.583000   2.400000        +96.896      19.434  second  suspect

      """

    all_runs = run_on(misbooked_book, sample_list, "--all-runs")
    expect ending_of(all_runs).starts_with("{doubt_line}\nFrom")
    checks = checks_in(all_runs)
    expect checks.map(check => check.cut_last(' ').1 else "")
      == ["fails", "suspect", "fails", "passes", "passes", "fails", "passes", "fails", "fails"]
    expect checks[0] == "BRIDGE COURT -82.767 20.774 fails"
    expect checks[8] == "MILL TBM1 +63.477 31.306 fails"
  })
}

test "one micrometre makes suspects of a whole loop" with scenarios {
  with_tool(() => {
    for (rise, size, word) in [("-1.984", "16.000", "passes"), ("-1.983999", "16.001", "suspect")] {
      book = "{run_header}A,B,1,1,second\nB,C,1,1,second\nC,A,{rise},2,second\n"
      outcome = run_on(book, "name,height_m\nA,10\nB,11\nC,12\n", "--all-runs")
      expect checks_in(outcome)
        == ["A B +{size} 16.000 {word}", "A C -{size} 16.000 {word}", "B C +{size} 16.000 {word}"]
      expect verdicts_in(outcome) == List.filled(3, Text("confirmed, held fixed"))
      expect outcome.stdout.contains(doubt_line) == (word == "suspect")
    }
  })
}

test "of three runs between two marks, the odd one is the suspect" with scenarios {
  with_tool(() => {
    expect checks_in(run_on_repeats("")) == ["A B -30.000 4.899 suspect"]
    expect checks_in(run_on_repeats("--all-runs"))
      == ["A B -30.000 4.899 suspect", "A B +15.000 4.899 fails", "A B +15.000 4.899 fails"]
  })
}

test "a spur's runs are unchecked until they're leveled again" with scenarios {
  with_tool(() => {
    expect run_on_spur("--all-runs").stdout == run_on_spur().stdout + """

      From  To  Part    Rise m  Length km  Misclosure mm  Allowed mm  Order   Check
      A     B      1  1.000000   1.000000              -           -  second  unchecked
      B     C      1  1.000000   1.000000              -           -  second  unchecked
      C     D      1  1.000000   1.000000              -           -  second  unchecked

      """

    write_file("again", "{run_header}D,C,-1,1,second\n")
    expect checks_in(run_on_spur("--all-runs --add-runs again")) == [
      "A B - - unchecked",
      "B C - - unchecked",
      "C D 0.000 11.314 passes",
      "C D 0.000 11.314 passes",
    ]
  })
}

test "a disturbed mark hangs on its spur until that's leveled again" with scenarios {
  with_tool(() => {
    expect verdicts_in(run_on_spur()) == ["confirmed", "disturbed", "confirmed", hanging]
    expect run_on_spur().stdout.ends_with("\n2 confirmed, 2 disturbed, 0 unsettled; 0 held fixed\n")

    write_file("again", "{run_header}D,C,-1,1,second\n")
    again = run_on_spur("--add-runs again")
    expect verdicts_in(again) == ["confirmed", "disturbed", "confirmed", "disturbed"]
    expect again.stdout.ends_with(" held fixed\n\nNo verdict changes.\n")
  })
}

test "with the CSV, the warning and its suspects are on standard error" with scenarios {
  with_tool(() => {
    outcome = run_on(misbooked_book, sample_list, "--csv")
    expect outcome.exit_code == 0 and outcome.stdout.lines().size == 8
    expect outcome.stderr == """
      {doubt_line}
      From    To     Part    Rise m  Length km  Misclosure mm  Allowed mm  Order   Check
      BRIDGE  DEPOT     1  3.583000   2.400000        +96.896      19.434  second  suspect

      """
  })
}
