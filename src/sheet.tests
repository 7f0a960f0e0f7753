fn cells(text: Str) -> List<Text> {
  sheet = read(text)
  [sheet.header.cells.join("/")] + sheet.rows.map(row => "{row.number}:{row.cells.join("/")}")
}

test "any usual separator and line ending is read" {
  separator = each(",", ";", "\t", "|")
  ending = each("\n", "\r\n", "\r")
  expect cells("id{separator}name{ending}1{separator}Bär{ending}") == ["id/name", "2:1/Bär"]
}

expect cells("\u{feff}id;lat\n1;47,5\n") == ["id/lat", "2:1/47,5"]
expect cells("sep=;\nname,first;id\na,b;1\n") == ["name,first/id", "2:a,b/1"]
expect cells("gln\n7,601E+12\n") == ["gln", "2:7,601E+12"]
expect cells("a;b\n\"x\ny\";1\n;\n\n2\n3;4;;\n") == ["a/b", "2:x\ny/1", "5:2/", "6:3/4"]

expect read("") fails :no_header
expect read("a;b\n1;2\n1;2;3\n") fails :extra_cells(3)
expect read("a;b\n1;\"2\n") fails :not_csv(_)
expect read("a;b\n1;x\ry\n") fails :not_csv(_)
expect read("PK\u{3}\u{4}\u{0}") fails :not_text

test "whatever is read has rows as wide as its header" (picks: List<u8>) {
  pieces: List<Text> = ["a", "ä", ",", ";", "\t", "\"", "\n", "\r", "sep=;\n"]
  sheet = read(picks.map(pick => pieces[Int(pick) % pieces.size]).join("")) catch _ { return }
  expect sheet.rows.all(row => row.cells.size == sheet.header.cells.size)
}

expect cells("id\r") == ["id"]
expect cells("gln\r7,601E+12\r") == ["gln", "2:7,601E+12"]

test "the line ending makes no difference to what's read" (picks: List<u8>, has_hint: Bool) {
  pieces: List<Text> = ["a", "7,6", ",", ";", "\n", "\n"]
  body = picks.first_items(12).map(pick => pieces[Int(pick) % pieces.size]).join("")
  text = "{if has_hint { "sep=;\n" } else { "" }}id{body}"
  expected = cells(text) catch _ { return }
  for ending in ["\r\n", "\r"] { expect cells(text.replace("\n", ending)) == expected }
}

test "commas in cells of several lines don't outvote the header" {
  row = "1;\"a, \"\"b\"\";\nc\";d, e\r\n"
  expect read("id;{each("hours", "days, hours")};note\r\n{row}{row}").separator == ';'
}

test "a table reads back as it was written, whatever its cells hold" (picks: List<(u8, u8, u8)>) {
  pieces: List<Text> = ["", "a", "d, e", "a, \"b\";\nc", "x | y", "8;9\n1,2\n3|4", "\t", "\"\n,"]
  rows = picks.first_items(8)
    .map(((a, b, c)) => [Text("1")] + [a, b, c].map(pick => pieces[Int(pick) % pieces.size]))
  for separator in [csv.Separator(','), ';', '\t', '|'] {
    var text = ""
    csv.add_exact_row(edit text, ["id", "a", "b", "c"], separator)
    for row in rows { csv.add_exact_row(edit text, row, separator) }
    expect read(text).rows.map(row => row.cells) == rows
  }
}
