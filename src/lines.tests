table Ending | text: Str {
  lf         | "\n"
  cr_lf      | "\r\n"
  cr         | "\r"
}

// A blank line has a space, since an empty one could turn a CR and an LF into one ending.
table Row   | text: Str        | code: Str {
  blank     | " "              | ""
  comment   | "# a note"       | ""
  statement | "spot 1, 2"      | "spot 1, 2"
  both      | "knob k = 1# on" | "knob k = 1"
}

test "every statement is found, on its own line, however the lines end" (
  rows: List<(Row, Ending)>,
) {
  var text = "", wanted = List<(Int, Text)>()
  for index, (row, ending) in rows {
    text.add("{row.text}{ending.text}")
    if not row.code.is_empty() { wanted.push((index + 1, row.code)) }
  }

  expect statements(text).map(line => (line.number, "{line.scanner.rest}")) == wanted
}
