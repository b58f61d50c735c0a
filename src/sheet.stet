// Reads the columns of a CSV file by their names.
import csv
import unicode

// What's wrong with a file, and where, if one line is at fault.
pub data Problem { line: Size?, message: Text }

Problem is Shown {
  fn text(self) -> Text {
    if @line is some(line) { "line {line}: {@message}" } else { @message }
  }
}

// `cells` has one for each of the columns that were asked for, in that order.
pub data Row { line: Size, cells: List<Str> }

pub fn Row.problem(self, message: Str) -> Problem { Problem { line: @line, message } }

// Passes each row to `handle`. Other columns, empty rows and the spaces around cells are left out.
// Those of `columns` that are also in `optional` may be absent, and then their cells are blank.
pub fn each_row(bytes: [u8], columns: [Str], handle: fn(Row) fails Problem, optional: [Str] = []) {
  text = bytes.utf8()
    else fail Problem { line: none, message: "it isn't UTF-8, so save it as CSV UTF-8" }
  {
    var reader = csv.reader(text, ',')
    if not reader.next() { fail Problem { line: none, message: "it's empty" } }
    width = reader.row.size
    positions = columns.map(column => find_column(reader.row, column, optional.has(column)))
    while reader.next() {
      if reader.row.all(cell => cell.is_blank()) { continue }
      if reader.row.size != width {
        message = "it has {reader.row.size.with_noun("cell", "cells")}, but the header has {width}"
        fail Problem { line: reader.line, message }
      }

      cells =
        positions.map(found => if found is some(at) { unicode.trim(reader.row[at]) } else { "" })
      handle(Row { line: reader.line, cells })
    }
  } catch csv.ParseError(error) {
    fail Problem { line: error.line, message: "{error.kind.message()}" }
  }
}

fn find_column(header: [Text], column: Str, is_optional: Bool) -> Size? {
  names = header.map(name => unicode.name_key(name))
  at = names.find_where(name => name == column)
  if at is none and not is_optional {
    fail Problem { line: none, message: "the header has no column called {column}" }
  }

  if names.count(name => name == column) > 1 {
    fail Problem { line: none, message: "the header has two columns called {column}" }
  }

  at
}
