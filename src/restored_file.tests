import ./matching

fn file(original_bytes: [u8], returned: Str) -> File {
  original = sheet.read(original_bytes)
  both = columns.align(original, sheet.read(returned))
  write(original, both, restore.restore(both, matching.match_rows(both, [0])))
}

fn text(original: Str, returned: Str) -> Text { file(original, returned).bytes.utf8_lossy() }

test "with no edits, the original comes back byte for byte" {
  original = each(
    "id,city\n01,Zürich",
    "\u{feff}\"id\",\"city\"\r\n\r\n\"01\",\"Zürich\"\r\n,\r\n",
    "sep=|\nid|city\n01|Zürich\n",
  )
  expect text(original, "city;id\r\nZÃ¼rich;1\r\n") == original
}

test "edits are written in the original's manner" {
  expect text("id,name\n01,\"A\"\n02,B\n03,C", "id;name\r\n4;D, E\r\n1;Z\r\n3;C\r\n")
    == "id,name\n01,\"Z\"\n03,C\n4,\"D, E\""
}

test "a cell that the original left off can be filled in" {
  expect text("id,a,b\n1\n", "id;a;b\n1;;x\n") == "id,a,b\n1,,x\n"
}

test "a change to the columns reaches every row, even a held one" {
  expect text("id,fax,city\r\n7,1,A\r\n07,2,B\r\n08,3,C\r\n", "id;city;note\n7;A;x\n8;C;y\n9;D;z\n")
    == "id,city,note\r\n7,A,\r\n07,B,\r\n08,C,y\r\n9,D,z\r\n"
}

test "a code page is kept for as long as it has the letters" {
  original = concat(["id,name\n1,B", [0xe4], "r\n"])
  expect file(original, "id,name\n1,Bör\n")
    == File { bytes: concat(["id,name\n1,B", [0xf6], "r\n"]), is_recoded: false }
  expect file(original, "id,name\n1,Jurić\n")
    == File { bytes: concat(["\u{feff}id,name\n1,Jurić\n"]), is_recoded: true }
}

// Cells that collide, convert into each other, and need quotes.
const pieces: List<Text> = [
  "", "7", "07", "3-5", "03.mai", "7601001000011", "7601001000028", "7,601E+12", "ü", "Ã¼",
  "\"a\";\n",
]

fn table_text(header: Str, rows: [(u8, u8, u8)]) -> Text {
  var table = "{header}\n"
  for (a, b, c) in rows.first_items(6) {
    csv.add_exact_row(edit table, [a, b, c].map(pick => pieces[Int(pick) % pieces.size]), ';')
  }

  table
}

test "the file reads back as the rows that were decided on" (
  sent: List<(u8, u8, u8)>,
  back: List<(u8, u8, u8)>,
  has_long_key: Bool,
  is_renamed: Bool,
) {
  original = sheet.read(table_text("a;b;c", sent))
  returned = sheet.read(table_text(if is_renamed { "a;b;d" } else { "a;b;c" }, back))
  both = columns.align(original, returned)
  key: List<Size> = if has_long_key { [0, 1] } else { [0] }
  found = matching.match_rows(both, key)
  restored = restore.restore(both, found)

  var expected = List<List<Text>>()
  for at, fate in restored.fates {
    if fate is :merged(_, cells) { expected.push(cells.map(cell => cell.text)) }
    if fate is :held { expected.push(original.rows[at].cells) }
  }

  expected.append(restored.added.map(row => row.cells))
  expect sheet.read(write(original, both, restored).bytes).rows.map(row => row.cells) == expected

  // No returned row goes missing: each is settled, or else in a hold.
  for row, origin in found.pairing.origins {
    expect found.holds.any(hold => hold.rows.has(row)) == (origin is :undecided)
  }
}
