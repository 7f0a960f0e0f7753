import ./columns
import ./sheet

// Gives the restored rows, with a * after each edited cell.
fn restored(original: Str, returned: Str) -> List<Text> {
  both = columns.align(sheet.read(original), sheet.read(returned))
  result = restore(both, matching.match_rows(both, [0]))
  kept = result.fates.map(fate => match fate {
    :merged(_, cells) =>
      cells.map(cell => if cell.verdict is :edited { "{cell.text}*" } else { cell.text }).join(",")
    :held => "held"
    :removed => "removed"
  })

  kept + result.added.map(row => "new {row.cells.join(",")}")
}

test "damage is undone beside an edit, in the original's order" {
  expect restored(
    "id,city,phone\n01,Zürich,044\n02,Genève,022",
    "id;city;phone\n2;Carouge;22\n1;ZÃ¼rich;44",
  ) == ["01,Zürich,044", "02,Carouge*,022"]
}

test "an edited cell and a new row get no zeros" {
  expect restored("id,phone\n01,044\n02,022", "id;phone\n1;44\n2;21\n3;31")
    == ["01,044", "02,21*", "new 3,31"]
}

test "a row that didn't come back is removed, unless a held row may be it" {
  expect restored("id\n7\n07\n8", "id\n7") == ["held", "held", "removed"]
}

test "a zero that was taken from one key on purpose is an edit" {
  expect restored("id\n01\n02\n03", "id\n1\n02\n03") == ["1*", "02", "03"]
}
