// Returns each row's line and cells, or else the problem.
fn rows_of(bytes: [u8]) -> Text {
  var rows = List<Text>()
  each_row(
    bytes,
    ["town", "point"],
    row => rows.push("{row.line}:{row.cells.join("|")}"),
  ) catch problem {
    return "{problem}"
  }

  rows.join(" ")
}

test "columns are found by name, in a file as Excel saves it" {
  expect rows_of("\u{feff}Point,note, Town\r\nP1,\"a, b\",宮古\u{3000}\r\n,,\r\n\r\nP2,,Kuji\r\n")
    == "2:宮古|P1 5:Kuji|P2"
}

test "a file that can't be read as a table is refused" {
  expect rows_of("") == "it's empty"
  expect rows_of([0x8b, 0x7b]) == "it isn't UTF-8, so save it as CSV UTF-8"
  expect rows_of("town\n") == "the header has no column called point"
  expect rows_of("town,point,Town\n") == "the header has two columns called town"
  expect rows_of("town,point\na,1,5\n") == "line 2: it has 3 cells, but the header has 2"
  expect rows_of("town,point\na,\"1\n").starts_with("line 2: ")
}
