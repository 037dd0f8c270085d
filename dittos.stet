// Spots the rows of a CSV file that ditto marks have joined.
//
// A ditto mark (") opens a quoted cell, and the next one closes it. That's valid CSV, but the cell
// swallows the rows between them.
import unicode

// True if `row` seems to have swallowed another. `is_ignored` says which columns aren't read.
pub fn have_joined(row: [Text], is_ignored: [Bool]) -> Bool {
  var opened = List<Size>()
  for at, cell in row {
    if is_ignored.get(at) == true and follows_ditto(cell) { opened.push(at) }
  }

  if opened.any(at => spans_rows(row[at])) { return true }

  // Two dittos on one line make a cell that ends in a comma, and move the later cells to the left.
  // What joins the rows may then be in any column, or in two.
  pair = opened.first_where(at => row[at].ends_with(",")) else return false
  spans_rows(row[pair + 1..].filter(cell => follows_ditto(cell)).join(""))
}

// True if a cell begins as the text after a ditto mark does, with the end of a cell or of a row.
fn follows_ditto(cell: Str) -> Bool {
  (spaces, rest) = unicode.split_prefix_where(cell, c => c.is_space())
  has_line_break(spaces) or rest.starts_with(",")
}

fn spans_rows(text: Str) -> Bool { text.has(',') and has_line_break(text) }

fn has_line_break(text: Str) -> Bool { text.has('\n') or text.has('\r') }
