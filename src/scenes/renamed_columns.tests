// Columns that came back under another name.
import server/scenarios { CommandResult, read_file, run_command }
import ../main { with_files }
import ./helpers { open_cells }
import ./samples { directory }

test "a renamed column is restored although another was moved" with scenarios {
  sent = "id,name,phone,town\n1,Adler,0441234567,Bern\n2,Rigi,0227654321,Chur\n"
  with_files(sent, "id;Telefon;town;name\n1;441234567;Bern;Adler\n2;227654321;Chur;Rigi\n", () => {
    expect run_command("a.csv b.csv -o out") == CommandResult {
      stdout: """
        Rows, by id: 2 matched, 0 added, 0 removed, 0 held
        Columns added, removed or renamed: 1
        Cells: 0 edited, 2 restored
          Telefon: leading zeros or plus dropped in 2 cells (0441234567 -> 441234567)

        """,
    }

    expect read_file("out/restored.csv") == sent.replace("phone", "Telefon")
  })
}

test "a column that has shifted into another's position doesn't get its GLN" with scenarios {
  sent = "id,name,gln,owner\n1,Adler,7601001000011,7601002000010\n"
  with_files(sent, "id;GLN;Inhaber;name\n1;7.601E+12;7.601E+12;Adler\n", () => {
    expect run_command("a.csv b.csv -o out") == CommandResult {
      stdout: """
        Rows, by id: 1 matched, 0 added, 0 removed, 0 held
        Columns added, removed or renamed: 4
        Cells: 2 edited, 0 restored
        Check 2 edits with a warning in edits.csv.

        """
        + open_cells("2 cells", 0),
    }

    expect read_file("out/restored.csv") == "id,name,GLN,Inhaber\n1,Adler,7.601E+12,7.601E+12\n"
  })
}

test "phones show a rename in another place, and what's left of GLNs doesn't" with scenarios {
  sent = """
    id,gln,name,phone,town
    1,7601001000011,Adler,0441234567,Bern
    2,7601001000028,Rigi,0227654321,Chur

    """
  back = """
    id;Telefon;name;town;owner_gln
    1;441234567;Adler;Bern;7.601E+12
    2;227654321;Rigi;Chur;7.601E+12

    """
  with_files(sent, back, () => {
    expect run_command("a.csv b.csv -o out") == CommandResult {
      stdout: """
        Rows, by id: 2 matched, 0 added, 0 removed, 0 held
        Columns added, removed or renamed: 3
        Cells: 2 edited, 2 restored
          Telefon: leading zeros or plus dropped in 2 cells (0441234567 -> 441234567)
        Check 2 edits with a warning in edits.csv.

        """
        + open_cells("2 cells", 0),
    }
  })
}

test "a renamed column that got lost detail back is pointed out" with scenarios {
  back = """
    id;owner_gln;name;town;phone
    1;7.601E+12;Adler;Bern;311112233
    2;7.601E+12;Rigi;Luzern;412223344
    3;7.601E+12;Post;Chur;813334455

    """
  with_files(directory, back, () => {
    expect run_command("a.csv b.csv -o out") == CommandResult {
      stdout: """
        Rows, by id: 3 matched, 0 added, 0 removed, 0 held
        Columns added, removed or renamed: 2
        Cells: 0 edited, 6 restored
          owner_gln: scientific notation in 3 cells (7601001000011 -> 7.601E+12)
          phone: leading zeros or plus dropped in 3 cells (0311112233 -> 311112233)
        Check that owner_gln is gln renamed: it got lost detail back.

        """,
    }
  })
}

// A cell as it's sent and as it comes back, and whether restoring it adds anything.
table Change | sent: Str       | back: Str       | gains_detail: Bool {
  intact     | "Bern"          | "Bern"          | false
  padded     | "031"           | "31"            | false
  garbled    | "Bär"           | "BÃ¤r"          | false
  edited     | "7601001000011" | "7.7E+12"       | false
  scientific | "7601001000011" | "7.601E+12"     | true
  zeroed     | "7612345000011" | "7612350000000" | true
  rounded    | "47.376887129"  | "47.37688713"   | true
  seconds    | "08:30:15"      | "08:30"         | true
  formula    | "+plus"         | "#NOM?"         | true
  accent     | "Zürich"        | "Z?rich"        | true
}

// New names are few, so that two columns often share one.
type NewName = kept | owner | other

test "just the renamed columns that gain detail are pointed out, in order, after the conversions" (
  drawn: List<(Change, NewName)>,
) with scenarios {
  var sent_names = "id,name", back_names = "id,name", sent = "1,Adler", back = "1,Adler"
  var notices = List<Text>()
  for at, (change, new_name) in drawn.first_items(6) {
    name = if new_name is :kept { "c{at}" } else { Text(new_name.name) }
    sent_names.add(",c{at},after{at}")
    back_names.add(",{name},after{at}")
    sent.add(",{change.sent},")
    back.add(",{change.back},")
    if new_name is not :kept and change.gains_detail {
      notices.push("Check that {name} is c{at} renamed: it got lost detail back.")
    }
  }

  // The new row gets a warning, whose two lines have to come last.
  with_files("{sent_names}\n{sent}\n", "{back_names}\n{back}\n2,BÃ¤ren\n", () => {
    lines = run_command("a.csv b.csv -o out").stdout.lines()
    last_count = lines.find_last_where(line => line.starts_with("  ") or line.starts_with("Cells:"))
      else panic("the cells are always counted")
    expect lines[last_count + 1..lines.size - 2].join("\n") == notices.join("\n")
    expect lines[lines.size - 2].ends_with("with a warning in edits.csv.")
    expect lines[lines.size - 1].starts_with("Open in repairs.csv: ")
  })
}
