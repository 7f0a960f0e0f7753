// Copies that a spreadsheet never split into columns.
import csv
import server/scenarios { read_file, run_command }
import ../audit
import ../encoding
import ../made_up
import ../main { with_files }
import ./helpers { refusal }

test "a copy with a row that was saved as one cell is refused" with scenarios {
  sent = "id,name,town\n01,\"A, B\",Zürich\n02,C,Bern\n"
  back = "id,name,town\n\"01,\"\"A, B\"\",Zürich\"\n02,C,Bern\n"
  with_files(sent, back, () => {
    expect run_command("a.csv b.csv -o out") == refusal("b.csv: row 2 was saved as one cell")
    expect read_file("out/restored.csv") is none
  })
}

test "a row of two lines that were each saved as one cell is refused" with scenarios {
  sent = "id,name,hours\n1,Adler,\"Mo-Fr\nSa\"\n2,Rigi,Mo-Fr\n"
  with_files(sent, "id,name,hours\n\"1,Adler,\"\"Mo-Fr\"\n\"Sa\"\"\"\n2,Rigi,Mo-Fr\n", () => {
    expect run_command("a.csv b.csv -o out") == refusal("b.csv: row 2 was saved as one cell")
    expect read_file("out/restored.csv") is none
  })
}

test "whichever rows are saved as one cell, the first is named and no pharmacy is lost" (
  drawn: List<(u8, u8, Bool)>,
  choice: u8,
) with scenarios {
  pieces: List<Text> = ["", "a", "A, B", "x;y", "\"q\"", "Zürich", "8\n9", "\t|"]
  separator = [csv.Separator(','), ';', '\t', '|'][choice % 4]
  var sent: made_up.Table = [["id", "name", "town"]]
  var back = copy sent, first: Int? = none
  for at, (name, town, is_one_cell) in drawn.first_items(5) {
    row: List<Text> = ["0{at}", pieces[Int(name) % pieces.size], pieces[Int(town) % pieces.size]]
    sent.push(row)
    back.push(if is_one_cell { [audit.text([row], separator).trim_suffix("\r\n")] } else { row })
    if is_one_cell and first is none { first = back.size }
  }

  with_files(audit.text(sent, ','), audit.text(back, separator), () => {
    outcome = run_command("a.csv b.csv -o out")
    if first is some(number) {
      expect outcome == refusal("b.csv: row {number} was saved as one cell")
      expect read_file("out/restored.csv") is none
    } else {
      expect read_file("out/restored.csv") == audit.text(sent, ',')
    }
  })
}

const padded_refusal = "b.csv: it was padded with semicolons, and never split into columns"

test "a copy that was padded and never split is refused" with scenarios {
  sent = "id,hours,phone\n1,Mo-Fr; Sa,0441234567\n2,Mo-Fr,0227654321\n"
  with_files(sent, "id,hours,phone;\n1,Mo-Fr; Sa,0441234567\n2,Mo-Fr,0227654321;\n", () => {
    expect run_command("a.csv b.csv -o out") == refusal(padded_refusal)
    expect read_file("out/restored.csv") is none
  })
}

// Opens a comma file as a spreadsheet that expects semicolons does, and saves it again.
fn through_semicolons(text: Str) -> Text {
  var rows = text.lines().map(line => line.split(';').map(cell => Text(cell)))
  width = rows.map(row => row.size).max() else panic("there's a header")
  for edit row in rows { row.grow_to(width, "") }
  audit.text(rows, ';')
}

test "an unedited file that was never split is refused, or else comes back with no edits" (
  drawn: List<(u8, u8)>,
  is_garbled: Bool,
) with scenarios {
  pieces: List<Text> = ["", "a", "Zürich", "A, B", "x;y", "x;y;z", "\"q\"", "8\n9", "8\n9;10\n11"]
  var rows: made_up.Table = [["id", "name", "Öffnung"]]
  for at, (name, hours) in drawn.first_items(3) {
    rows.push(["0{at}", pieces[Int(name) % pieces.size], pieces[Int(hours) % pieces.size]])
  }

  sent = audit.text(rows, ',')
  opened = if is_garbled { encoding.CodePage.windows_1252.decode(sent) } else { sent }
  with_files(sent, through_semicolons(opened), () => {
    outcome = run_command("a.csv b.csv -o out")
    if outcome.exit_code == 2 {
      expect sent.has(';') or sent.has('"')
      expect read_file("out/restored.csv") is none
    } else {
      expect outcome.exit_code == 0 and read_file("out/restored.csv") == sent
    }
  })
}
