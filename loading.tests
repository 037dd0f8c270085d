import ./network { ListedMark, ListedRun, Listing }
import ./surveys { level_line, leveled, white_space }

const run_header = "from,to,rise_m,length_km,order\n"

fn listed_problem(text: Str) -> Text {
  var survey = Network()
  add_benchmarks(edit survey, text) catch e { return "{e.line}: {e.problem}" }
  "accepted"
}

fn run_problem(rows: Str) -> Text {
  var survey = level_line([1, 2])
  add_runs(edit survey, run_header + rows) catch e { return "{e.line}: {e.problem}" }
  "accepted"
}

test "columns are found by name, as a spreadsheet may write them" {
  var survey = Network()
  add_benchmarks(
    edit survey,
    "\u{feff}Year, Height_m ,Name\r\n1934,-1.5,\"A, east\"\r\n\r\n,, B\r\n",
  )
  add_runs(edit survey, "order,to,from,length_km,rise_m\nSecond,\"A, east\", B ,0.25,+0.000001")

  listing = survey.listing()
  expect listing.marks
    == [ListedMark { name: "A, east", published: -1.5 }, ListedMark { name: "B", published: none }]
  expect listing.runs
    == [ListedRun { from: 0, to: 1, observation: leveled(-0.000001, 0.25, :second) }]
}

test "a column that isn't read may share its name with another" {
  expect listed_problem("name,note,height_m,note\nA,brass,1,reset\n") == "accepted"
  expect listed_problem("Date,name,height_m,date\n1934,A,1,1988\n") == "accepted"
}

test "a bad published list is refused, with its line" {
  expect listed_problem("") == "1: there's no column named name"
  expect listed_problem("name,height\n") == "1: there's no column named height_m"
  expect listed_problem("\n\nname,height\n") == "3: there's no column named height_m"
  expect listed_problem("name,height_m\n ,1\n") == "2: the name is blank"
  expect listed_problem("name,height_m\nA,1\n\nA ,2\n")
    == `4: there's already a benchmark named "A"`
  expect listed_problem("name,height_m\nA,1,5\n")
    == "2: a row has a different number of cells than the header"
  expect listed_problem("name,height_m,note\nA,1\n")
    == "2: a row has a different number of cells than the header"
  expect listed_problem("name,height_m,Height_m\nA,1,5\n") == "1: two columns have the same name"
  expect listed_problem("name,height_m,,\nA,1,,\n") == "accepted"

  height = each("x", "1.0000001", "20000.000001", "-20001", "1e300")
  expect listed_problem("name,height_m\nA,{height}\n")
    == "2: height_m is \"{height}\", but must be a number from -20000 to 20000, with at most 6 decimals"
}

test "a bad field book is refused, with its line" {
  expect run_problem("A,B,-20000,40000,third\n") == "accepted"
  expect run_problem("A,B,1,1,first\nA,C,1,1,first\n") == `3: there's no benchmark named "C"`
  expect run_problem("A,A,0,1,first\n") == `2: a run can't start and end at "A"`
  expect run_problem("A,B,1,1,4th\n") == `2: order is "4th", but must be first, second or third`
  expect run_problem("A,B,,1,first\n").starts_with(`2: rise_m is "", but`)

  length = each("0", "-1", "40000.1", "")
  expect run_problem("A,B,1,{length},first\n").starts_with("2: length_km is \"{length}\", but")
}

test "a damaged field book is added whole or not at all" (position: u8, new_byte: u8) {
  var bytes = copy "{run_header}A,B,1.5,2,first\n\"B\",A,-1.5,2,third\n".bytes
  bytes[Int(position) % bytes.size] = new_byte

  var survey = level_line([1, 2])
  add_runs(edit survey, bytes.utf8_lossy()) catch _ {
    expect survey.listing().runs.size == 1
    return
  }

  expect survey.listing().runs.size == 3
}

// These names need quotes, or differ only in case.
const names: List<Text> = ["A", "a", "Mill, east", `the "Oak"`, "Église"]

type Mark = Int where 0 <= it < 5
data WrittenRun { from: Mark, to: Mark, observation: Observation }

fn quoted(name: Str) -> Text { "\"{name.replace(`"`, `""`)}\"" }

test "every row is read exactly as it was written" (heights: [Height?; 5], runs: List<WrittenRun>) {
  var expected = Network(), published_list = "name,height_m\n", field_book = Text(run_header)
  for at, height in heights {
    expected.add_benchmark(names[at], height)
    published_list.add("{quoted(names[at])},{height.map(metres => "{metres}") else ""}\n")
  }

  // The first run is repeated, and has to count twice.
  for WrittenRun { from, to, observation } in runs + runs.first_items(1) {
    if from == to { continue }
    expected.add_run(names[from], names[to], observation)
    Observation { rise, length, order } = observation
    field_book.add("{quoted(names[from])},{quoted(names[to])},{rise},{length},{order.name}\n")
  }

  var survey = Network()
  add_benchmarks(edit survey, published_list)
  add_runs(edit survey, field_book)
  expect survey.listing() == expected.listing()
}

// With so few values, runs often differ in just one of them, or only in the way they were led.
data Booked { is_turned: Bool, ends_at_c: Bool, is_rising: Bool, is_longer: Bool, is_third: Bool }

fn Booked.row(self) -> Text {
  end = if @ends_at_c { "C" } else { "B" }
  [
    if @is_turned { "{end},A" } else { "A,{end}" },
    if @is_rising { "1" } else { "-1" },
    if @is_longer { "2" } else { "1" },
    if @is_third { "third\n" } else { "first\n" },
  ].join(",")
}

type Book = List<Booked> where it.size <= 3

test "a field book is added whole, unless it has runs and none of them is new" (books: List<Book>) {
  var survey = Network(), added = List<Booked>()
  for name in ["A", "B", "C"] { survey.add_benchmark(name, none) }
  for book in books + books.first_items(2) {
    text = "{run_header},,\n{book.map(run => run.row()).join("")}"
    if book.is_empty() or book.any(run => not added.has(run)) {
      add_runs(edit survey, text)
      added.extend(book)
    } else {
      expect add_runs(edit survey, text) fails BadInput {
        line: 3,
        problem: "every run in this file is already in the network",
      }
    }

    expect survey.listing().runs.size == added.size
  }
}

// Adds a column to every row. `cell_in` gives its cell by the row's position, which is 0 for the
// header.
fn insert_column(edit rows: List<List<Text>>, position: u8, cell_in: fn(Int) -> Text) {
  for at, edit row in rows { row.insert(Int(position) % (row.size + 1), cell_in(at)) }
}

// A column that isn't read. There are few headings, so that they're often repeated.
const other_headings: List<Text> = ["", "note", " Note ", "height", "names", "to, from"]

type OtherHeading = Int where 0 <= it < 6
data OtherColumn { position: u8, heading: OtherHeading, cell: Text }

fn file_with(others: [OtherColumn], take rows: List<List<Text>>) -> Text {
  for OtherColumn { position, heading, cell } in others {
    insert_column(edit rows, position, at => if at == 0 { other_headings[heading] } else { cell })
  }

  rows.map(row => row.map(cell => quoted(cell)).join(",")).join("\n")
}

fn loaded_with(others: [OtherColumn]) -> Listing {
  var survey = Network()
  add_benchmarks(edit survey, file_with(others, [["name", "height_m"], ["A", "1.5"], ["B", ""]]))
  add_runs(edit survey, file_with(others, [
    ["from", "to", "rise_m", "length_km", "order"],
    ["A", "B", "0.25", "2", "third"],
  ]))

  survey.listing()
}

// True if a cell has a line break, and begins with one or with a comma, spaces aside.
fn could_come_from_dittos(cell: Str) -> Bool {
  breaks = ['\n', '\r']
  shown = cell.char_list().filter(c => breaks.has(c) or not white_space.char_list().has(c))
  shown.any(c => breaks.has(c)) and (shown[0] == ',' or breaks.has(shown[0]))
}

test "other columns change nothing, wherever they are and whatever they hold, dittos aside" (
  others: List<OtherColumn>,
) {
  expect loaded_with(others.filter(other => not could_come_from_dittos(other.cell)))
    == loaded_with([])
}

const ditto_problem =
  "a ditto mark (\") seems to join this row to the next, so write out what it stands for"

test "a note is taken for dittos just if it has a comma and a line break, and begins with one" {
  characters = ["", ",", "\n", "\r", " ", "\u{2028}", "x", `"`]
  note = "{each(characters)}{each(characters)}{each(characters)}"
  is_ditto = could_come_from_dittos(note) and note.has(',')
  for (text, line) in [
    ("name,height_m,note\n\n\"A\n1\",1,\nB,2,{quoted(note)}\n", 5),
    ("\n{quoted(note)},name,height_m\n,A,1\n", 2),
  ] {
    expect listed_problem(text) == if is_ditto { "{line}: {ditto_problem}" } else { "accepted" }
  }
}

test "dittos are blamed even if they leave too few cells, or no header" {
  expect listed_problem("name,height_m,by,note\nA,1,\",x\nB,2,y,\"\n") == "2: {ditto_problem}"
  expect listed_problem("\",name,height_m\n\",A,1\n") == "1: {ditto_problem}"
}

test "dittos are refused even if two on one line have moved the others out of their columns" {
  // The joined rows land in the name.
  expect listed_problem("by,on,name,note,height_m\n\",\",A,\",1\n\",\",B,\",2\n")
    == "2: {ditto_problem}"

  // One cell gets the line break, and another gets the second row.
  expect listed_problem("a,b,name,height_m,c,d,e\nx,x,A,1,\",\",\"\n\",\",B,2,x,x,\"\n")
    == "2: {ditto_problem}"
}

test "a comma in one note and a line break in another aren't taken for dittos" {
  (comma, line_break) = (each(",", ",x", "x,"), each("\n", "\nx", "x,\ny"))
  for notes in [[comma, line_break], [line_break, comma]] {
    expect listed_problem("name,height_m,a,b\nA,1,{notes.map(note => quoted(note)).join(",")}\n")
      == "accepted"
  }
}

test "a name isn't taken for dittos" {
  expect listed_problem("note,name,height_m\nx,\",A\nB\",1\n") == "accepted"
}

// A note as it might be typed by hand.
table Note      | typed: Str {
  word          | "windy"
  left_empty    | ""
  several_lines | "\"windy, wet\nnew staff\""
  ditto         | `"`
  spaced_ditto  | "\" \u{a0}"
}

data NoteColumn { position: u8, notes: [Note; 3] }
type NoteColumns = List<NoteColumn> where it.size <= 6

fn typed_file(columns: [NoteColumn], ending: csv.LineEnding, take rows: List<List<Text>>) -> Text {
  for NoteColumn { position, notes } in columns {
    insert_column(edit rows, position, at => if at == 0 { "note" } else { notes[at - 1].typed })
  }

  rows.map(row => row.join(",") + ending.text()).join("")
}

test "a file is refused if it has a ditto mark, and otherwise loses no row" (
  columns: NoteColumns,
  ending: csv.LineEnding,
) {
  list = typed_file(columns, ending, [["name", "height_m"], ["X", "1"], ["Y", ""], ["Z", "3"]])
  book = typed_file(columns, ending, [
    ["from", "to", "rise_m", "length_km", "order"],
    ["A", "B", "1", "1", "first"],
    ["B", "A", "2", "1", "first"],
    ["A", "B", "3", "1", "first"],
  ])

  var survey = level_line([1, 2])
  if columns.any(column => column.notes.any(note => note is :ditto | :spaced_ditto)) {
    expect add_benchmarks(edit survey, list) fails _
    expect add_runs(edit survey, book) fails _
    expect survey.listing() == level_line([1, 2]).listing()
  } else {
    add_benchmarks(edit survey, list)
    add_runs(edit survey, book)
    expect survey.listing().marks.size == 5 and survey.listing().runs.size == 4
  }
}

test "a column that's read is refused if it's there twice" {
  column = each("from", "to", "rise_m", "length_km", "order")
  var survey = level_line([1, 2])
  expect add_runs(edit survey, " {column.upper_ascii()},{run_header}") fails BadInput {
    line: 1,
    problem: "two columns have the same name",
  }
}

// Every way to write a cell that's empty once it's trimmed.
const empty_cells: List<Text> = ["", "  ", "\t", `""`, `" "`, "\"\r\n\"", "\u{a0}"]

type EmptyCell = Int where 0 <= it < 7
data EmptyRow { position: u8, cells: List<EmptyCell>, ending: csv.LineEnding }

fn file_among(empty_rows: [EmptyRow], rows: [Str]) -> Text {
  var lines = rows.map(row => "{row}\n")
  for EmptyRow { position, cells, ending } in empty_rows {
    row = cells.map(cell => empty_cells[cell]).join(",")
    lines.insert(Int(position) % (lines.size + 1), "{row}{ending.text()}")
  }

  lines.join("")
}

fn loaded_among(empty_rows: [EmptyRow]) -> Listing {
  var survey = Network()
  add_benchmarks(edit survey, file_among(empty_rows, ["name,height_m,note", "A,1.5,", "B,,"]))
  add_runs(edit survey, file_among(empty_rows, [
    run_header.trim(),
    "A,B,0.25,2,third",
    "B,A,0,1,first",
  ]))

  survey.listing()
}

test "empty rows change nothing, wherever they are and however many cells they have" (
  empty_rows: List<EmptyRow>,
) {
  expect loaded_among(empty_rows) == loaded_among([])
}

test "among empty rows, one with anything in it is refused at its true line" (
  empty_rows: List<EmptyRow>,
) {
  for (rows, problem) in [
    (["name,height_m,note", ",,x"], "the name is blank"),
    (["name,height_m,note", ",,,x"], "a row has a different number of cells than the header"),
    ([",,x", "name,height_m,note"], "there's no column named name"),
    (["name,height_m,note", `,,x"`], "{csv.ErrorKind.bare_quote.message()}"),
  ] {
    text = file_among(empty_rows, rows)
    line = text.cut('x').0.count("\n") + 1
    expect listed_problem(text) == "{line}: {problem}"
  }
}

test "a file of only empty rows is refused as an empty file is" (empty_rows: List<EmptyRow>) {
  expect listed_problem(file_among(empty_rows, [])) == listed_problem("")
}

fn file_padded_with(space: Char, rows: [List<Text>]) -> Text {
  rows.map(row => row.map(cell => quoted("{space}{cell}{space}")).join(",")).join("\n")
}

test "any white space is trimmed from headings and cells, and kept inside a name" {
  space = each(white_space.char_list())
  name = "BM{space}1"
  var survey = Network()
  add_benchmarks(edit survey, file_padded_with(space, [
    ["name", "height_m"],
    [""],
    [name, "1.5"],
    ["BM1", ""],
  ]))
  add_runs(edit survey, file_padded_with(space, [
    ["from", "to", "rise_m", "length_km", "order"],
    [name, "BM1", "0.25", "2", "third"],
    ["", ""],
  ]))

  var expected = Network()
  expected.add_benchmark(name, 1.5)
  expected.add_benchmark("BM1", none)
  expected.add_run(name, "BM1", leveled(0.25, 2, :third))
  expect survey.listing() == expected.listing()
}

test "a file of runs to leave out is read as a field book is, and the marks stay" {
  var survey = level_line([1, 2])
  leave_out_runs(edit survey, ",,\nOrder,note,to,from,length_km,rise_m\n,\nFirst,wet, A ,B,1.0,0\n")
  expect survey.listing() == Listing { marks: level_line([1, 2]).listing().marks, runs: [] }
}

test "a refused file of runs to leave out takes out none" {
  (row, problem) = each(
    ("B,A,0,1,first", `no run from "B" to "A" remains with that rise, length and order`),
    ("B,X,0,1,first", `there's no benchmark named "X"`),
    ("B,C,0,1,4th", `order is "4th", but must be first, second or third`),
  )

  var survey = level_line([1, 2, 3])
  expect leave_out_runs(edit survey, "{run_header}A,B,0,1,first\n,,\n{row}\n") fails BadInput {
    line: 4,
    problem,
  }

  expect survey.listing() == level_line([1, 2, 3]).listing()
}
