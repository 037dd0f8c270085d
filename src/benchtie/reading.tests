// How the command reads its files, and which it refuses.
import server/scenarios { CommandResult, run_command, write_file }
import ./commands {
  bad_rise, checks_in, cleared, ending_of, four_book, four_list, loop_list, refusal, run_header,
  run_on, run_on_four, sample_book, sample_list, sample_report, verdicts_in, with_tool,
}

test "a bad or missing file is named, and nothing is reported" with scenarios {
  with_tool(() => {
    write_file("book", four_book)
    write_file("list", four_list)
    write_file("typo", "{run_header}A,B,1,1,first\nB,X,1,1,first\n")
    expect run_command("typo list") == refusal(1, `typo:3: there's no benchmark named "X"`)
    expect run_command("list book") == refusal(1, "book:1: there's no column named name")
    expect run_command("book x") == refusal(2, `"x": no such file or folder`)
    expect run_command("book").exit_code == 2
  })
}

test "of several mistakes, the first to be looked for is the one that's named" with scenarios {
  with_tool(() => {
    // Every row's cells are counted before any row is read.
    expect run_on("{run_header}A,X,1,1,second\nA,B,1,1\n", loop_list)
      == refusal(1, "book:3: a row has a different number of cells than the header")

    // Then each row is read and added in turn, its figures before its marks.
    expect run_on("{run_header}A,X,1,1,second\nA,B,up,1,second\n", loop_list)
      == refusal(1, `book:2: there's no benchmark named "X"`)
    expect run_on("{run_header}A,X,up,0,4th\n", loop_list) == bad_rise("book:2")

    write_file("twice", "{loop_list}A,10\n")
    expect run_command("missing twice")
      == refusal(1, `twice:5: there's already a benchmark named "A"`)
  })
}

test "empty rows are skipped in both files" with scenarios {
  book = sample_book
    .replace("\nCOURT,DEPOT", "\n, ,\nCOURT,DEPOT")
    .replace("\nTBM1,MILL", "\n\"\",\"\",\"\",\"\",\"\"\nTBM1,MILL")
  expect book.lines().size == sample_book.lines().size + 2
  with_tool(() => {
    expect run_on(book, ",,\n{sample_list}  \n") == CommandResult { stdout: sample_report }
  })
}

test "empty rows are skipped in added runs" with scenarios {
  with_tool(() => {
    write_file("more", ",\n{run_header},,,,\nD,C,-1.012,1,first\n,,,,,,,\n")
    expect ending_of(run_on_four("--add-runs more")) == cleared
  })
}

test "a row with anything in it is checked, and has its true line number" with scenarios {
  with_tool(() => {
    expect run_on(sample_book, "{sample_list},,\n,,1958\n")
      == refusal(1, "list:10: the name is blank")
  })
}

test "a no-break space is trimmed as any space is" with scenarios {
  list = sample_list
    .replace("MILL,95.1670", "MILL\u{a0},95.1670\u{202f}")
    .replace("name", "\u{3000}name")
  with_tool(() => {
    expect run_on(sample_book, "{list}\u{a0}\n") == CommandResult { stdout: sample_report }
    expect run_on(sample_book, "{sample_list}MILL\u{a0},95,\n")
      == refusal(1, `list:9: there's already a benchmark named "MILL"`)
  })
}

// Ditto marks.

// Returns a loop whose last run is 100 mm out, with these notes just as they're typed.
fn noted_book(first: Str, second: Str, third: Str) -> Text {
  """
    from,to,rise_m,length_km,order,note
    A,B,1,1,second,{first}
    B,C,1,1,second,{second}
    C,A,-2.1,1,second,{third}

    """
}

fn ditto_refusal(place: Str) -> CommandResult {
  refusal(
    1,
    "{place}: a ditto mark (\") seems to join this row to the next, so write out what it stands for",
  )
}

test "two ditto marks get a field book refused, however it's given" with scenarios {
  book = noted_book("windy", `"`, `"`)
  notes_first = "note,{run_header}windy,A,B,1,1,second\n\",B,C,1,1,second\n\",C,A,-2.1,1,second\n"
  with_tool(() => {
    for typed in [book, book.replace("\n", "\r\n"), noted_book("windy", `" `, `"`), notes_first] {
      expect run_on(typed, loop_list) == ditto_refusal("book:3")
      expect run_on(typed, loop_list, "--csv") == ditto_refusal("book:3")

      write_file("more", typed)
      for option in ["--add-runs", "--leave-out"] {
        expect run_on(noted_book("", "", ""), loop_list, "{option} more") == ditto_refusal("more:3")
      }
    }
  })
}

test "two ditto marks get a published list refused" with scenarios {
  list = sample_list.replace("104.2500,1988", `104.2500,"`).replace("101.9090,1958", `101.9090,"`)
  with_tool(() => { expect run_on(sample_book, list) == ditto_refusal("list:4") })
}

test "other notes of several lines are read" with scenarios {
  book = noted_book("\"windy, wet\nnew staff, old level\"", "\"\n\"", "")
  with_tool(() => {
    outcome = run_on(book, loop_list)
    expect outcome.stdout.contains("\n0 confirmed, 0 disturbed, 3 unsettled; 0 held fixed\n")
    expect checks_in(outcome) == [
      "A B -100.000 13.856 suspect",
      "A C +100.000 13.856 suspect",
      "B C -100.000 13.856 suspect",
    ]
  })
}

test "properly quoted notes are refused if they look like two dittos on one line" with scenarios {
  header = "name,height_m,a,b,c\n"
  with_tool(() => {
    expect run_on(run_header, "{header}A,1,\",\",\",x\",\"\n\"\n") == ditto_refusal("list:2")
    expect verdicts_in(run_on(run_header, "{header}A,1,\",x\",\",x\",\"\n\"\n"))
      == ["unsettled: no run touches it"]
  })
}
