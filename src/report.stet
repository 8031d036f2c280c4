// The text that the commands print.
import unicode
import ./patch { Part }

pub fn evaluation_list(parts: [Part], list: [u32]) -> Text {
  var rows: List<List<Text>> = [["step", "part", "kind", "line"]]
  for step, at in list {
    part = parts[at]
    rows.push(["{step + 1}", part.name, part.kind.word(), "{part.line}"])
  }

  unicode.format_table(rows, [:right, :left, :left, :right])
}
