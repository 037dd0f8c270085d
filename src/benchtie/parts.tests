// The lines about parts that are joined to no other, and about lengths in metres.
import server/scenarios { write_file }
import ./commands {
  hanging, loop_list, part_line, run_header, run_on, run_on_line, sample_book, sample_list,
  with_tool,
}

test "a second part brings on the line about parts only if it has a run" with scenarios {
  with_tool(() => {
    lone_mark = run_on(sample_book, "{sample_list}OLD,50,\n").stdout
    expect lone_mark.ends_with("\n5 confirmed, 1 disturbed, 2 unsettled; 5 held fixed\n")

    new_pair = run_on("{sample_book}P,Q,1,1,third\n", "{sample_list}P,,\nQ,,\n").stdout
    expect new_pair.ends_with(
      "\n5 confirmed, 1 disturbed, 3 unsettled; 5 held fixed\n{part_line(1)}"
    )
  })
}

test "a retirement that cuts off some marks is pointed out, before the changes" with scenarios {
  with_tool(() => {
    joined = run_on_line().stdout
    expect joined.lines().filter(line => line.ends_with("  {hanging}")).map(line => line[..1])
      == ["X", "Y", "Z"]
    expect joined.ends_with("\n4 confirmed, 3 disturbed, 1 unsettled; 0 held fixed\n")

    expect run_on_line("--retire LINK").stdout.cut_text("\n\n").1 == """
      7 confirmed, 0 disturbed, 0 unsettled; 7 held fixed
      {part_line(1)}{part_line(2)}
      Changed  Before     After
      A        confirmed  confirmed, held fixed
      B        confirmed  confirmed, held fixed
      C        confirmed  confirmed, held fixed
      D        confirmed  confirmed, held fixed
      LINK     unsettled  retired
      X        disturbed  confirmed, held fixed
      Y        disturbed  confirmed, held fixed
      Z        disturbed  confirmed, held fixed

      """
  })
}

test "leaving out the only run between two groups of marks divides the network" with scenarios {
  with_tool(() => {
    write_file("link", "{run_header}LINK,X,1,1,second\n")
    expect run_on_line("--leave-out link").stdout.cut_text("\n\n").1 == """
      7 confirmed, 0 disturbed, 1 unsettled; 7 held fixed
      {part_line(1)}{part_line(2)}
      Changed  Before     After
      A        confirmed  confirmed, held fixed
      B        confirmed  confirmed, held fixed
      C        confirmed  confirmed, held fixed
      D        confirmed  confirmed, held fixed
      X        disturbed  confirmed, held fixed
      Y        disturbed  confirmed, held fixed
      Z        disturbed  confirmed, held fixed

      """
  })
}

test "with the CSV, the lines about parts are on standard error" with scenarios {
  with_tool(() => {
    outcome = run_on_line("--csv --retire LINK")
    expect outcome.exit_code == 0 and outcome.stderr == "{part_line(1)}{part_line(2)}"
    expect outcome.stdout.lines().map(line => line.cut(',').0)
      == ["name", "A", "B", "C", "D", "X", "Y", "Z"]
  })
}

// Lengths in metres.

fn metres_line(length: Str, from: Str, to: Str) -> Text {
  "Part 1 has a run of {length} km, from {from} to {to}. Check that its lengths aren't in metres.\n"
}

test "lengths that are booked in metres bring a warning" with scenarios {
  var book = Text(sample_book)
  for km in ["1.2", "2.1", "2.6", "1.6", "2.4", "3.1", "0.9", "1.4", "3.8"] {
    book = book.replace(",{km},", ",{km}e3,")
  }

  warning = metres_line("3800.000000", "DEPOT", "MILL")
  with_tool(() => {
    report = run_on(book, sample_list)
    expect report.exit_code == 0
    expect report.stdout.ends_with(
      "\n6 confirmed, 0 disturbed, 1 unsettled; 6 held fixed\n{warning}"
    )

    saved = run_on(book, sample_list, "--csv")
    expect saved.exit_code == 0 and saved.stderr == warning
    expect saved.stdout.contains("\nMILL,1,95.167000,95.123133,43.867,448.999,confirmed,yes,\n")
  })
}

test "only a run of more than 100 km is warned of, and the first of two that tie" with scenarios {
  book = "{run_header}C,B,-1,100.000001,second\nB,A,-1,100.000001,second\nP,Q,1,100,second\n"
  list = "{loop_list}P,20\nQ,21\n"
  with_tool(() => {
    expect run_on(book, list).stdout.cut_text("\n\n").1
      == "5 confirmed, 0 disturbed, 0 unsettled; 3 held fixed\n{part_line(1)}{part_line(2)}"
        + metres_line("100.000001", "A", "B")

    retired = run_on(book, list, "--retire B")
    expect retired.exit_code == 0 and not retired.stdout.contains("metres")
  })
}
