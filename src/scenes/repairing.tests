// The list of cells that may still be damaged, and a person's repairs to them.
import csv
import server/scenarios { CommandResult, read_file, run_command, write_file }
import ../audit
import ../main { with_files }
import ../passed_back { Mistake }
import ./helpers {
  fill_in, open_cells, read_lines, read_list, read_repairs, refusal, write_repairs,
}
import ./samples {
  four_pharmacies, four_pharmacies_inputs, original, returned, reused_id, reused_id_inputs,
  reused_id_returned, three_pharmacies,
}

const four_pharmacies_summary = """
  Rows, by id: 3 matched, 1 added, 0 removed, 0 held
  Cells: 2 edited, 16 restored
    id: leading zeros or plus dropped in 3 cells (001 -> 1)
    gln: scientific notation in 3 cells (7601001000011 -> 7.601E+12)
    name: accents garbled in 1 cell (Bären -> BÃ¤ren)
    house: turned into a month's name in 1 cell (3-5 -> 03. Mai)
    phone: leading zeros or plus dropped in 2 cells (0311112233 -> 311112233)
    since: date reformatted in 3 cells (2019-04-01 -> 01.04.2019)
    lat: decimal rewritten in 3 cells (46.948 -> 46,948)

  """

test "damaged edits and new cells are listed with suggestions, and stay as they came"
    with scenarios {
  with_files(three_pharmacies, four_pharmacies, () => {
    expect run_command("a.csv b.csv -o out") == CommandResult {
      stdout: "{four_pharmacies_summary}Check 3 edits with a warning in edits.csv.\n"
        + open_cells("8 cells", 6),
    }

    expect read_repairs("out") == [
      "E3;;[0415556677]", "C4;;[Löwen Zürich]", "A5;;[004]", "B5;;", "D5;;", "E5;;[0614445566]",
      "F5;;[2027-01-09]", "G5;;[47.5596]",
    ]
    expect read_file("out/repairs.csv")?.starts_with("\u{feff}") == true
    expect read_file("out/restored.csv")
      == three_pharmacies.replace("0412223344", "415556677").replace("Löwen", "LÃ¶wen Zürich")
        + "4,7.601E+12,Stern,01. Apr,614445566,09.01.2027,\"47,5596\"\n"
  })
}

test "both counts of open cells are written with commas" with scenarios {
  back = "id\n1001\n" + List.filled_by(1000, at => "{2000 + at}\n").join("")
  with_files("id\n01001\n", back, () => {
    expect run_command("a.csv b.csv -o out").stdout
      .contains("1,000 cells, 1,000 with a suggestion.")
  })
}

test "repairs are made, and the next list has them" with scenarios {
  with_files(three_pharmacies, four_pharmacies, () => {
    write_repairs(four_pharmacies_inputs, [
      "E3;[0415556677]",
      "C4;[Löwen Zürich]",
      "A5;[004]",
      "b5; [7601001000042] ",
      "D5;[1-4]",
      "E5;[0614445566]",
      "F5;[2027-01-09]",
      "G5;Keep",
    ])
    expect run_command("a.csv b.csv --repairs p.csv -o out")
      == CommandResult { stdout: "{four_pharmacies_summary}Repairs: 7 made, 1 kept\n" }
    expect read_file("out/restored.csv")
      == three_pharmacies.replace("0412223344", "0415556677").replace("Löwen", "Löwen Zürich")
        + "004,7601001000042,Stern,1-4,0614445566,2027-01-09,\"47,5596\"\n"
    expect read_lines("out/edits.csv").map(line => line["after"] + line["warning"]) == [
      "0415556677",
      "Löwen Zürich",
      "004 | 7601001000042 | Stern | 1-4 | 0614445566 | 2027-01-09 | 47,5596",
    ]
    expect read_list("out/repairs.csv")[1..].map(row => row[..2].join(";")) == [
      "E3;[0415556677]", "C4;[Löwen Zürich]", "A5;[004]", "B5;[7601001000042]", "D5;[1-4]",
      "E5;[0614445566]", "F5;[2027-01-09]", "G5;keep",
    ]
  })
}

test "a cell that's repaired to its original text is no edit" with scenarios {
  sent = """
    id,name,code,vat,since
    1,Adler,0123,7.7%,2019-04-01
    2,Rigi,456,7.7%,2020-05-02
    3,Post,0999,8.1%,2021-06-03

    """
  back = """
    name;id;code;vat;since
    Adler;1;123;7.70%;01.04.2019
    Rigi;2;456;7.7%;09.01.27
    Post;3;777;8.1%;03.06.2021

    """
  inputs = "files-4527011ed298"  // The fingerprint of those two files.
  with_files(sent, back, () => {
    write_repairs(inputs, ["D2;[7.7%]", "E3;"])
    expect run_command("a.csv b.csv --repairs p.csv -o out") == CommandResult {
      stdout: """
        Rows, by id: 3 matched, 0 added, 0 removed, 0 held
        Cells: 2 edited, 3 restored
          code: leading zeros or plus dropped in 1 cell (0123 -> 123)
          since: date reformatted in 2 cells (2019-04-01 -> 01.04.2019)
        Repairs: 1 made, 0 kept
        Check 2 edits with a warning in edits.csv.

        """
        + open_cells("2 cells", 0),
    }

    expect read_file("out/restored.csv")
      == sent.replace("2020-05-02", "09.01.27").replace("0999", "777")
    expect read_lines("out/edits.csv").map(line => line["column"]) == ["since", "code"]
    expect read_repairs("out") == ["D2;[7.7%];", "E3;;", "C4;;"]
  })
}

test "a held row can only be repaired once it's decided" with scenarios {
  with_files(reused_id, reused_id_returned, () => {
    write_repairs(reused_id_inputs, ["B4;[7601001000042]"])
    write_file("d.csv", "returned_row,decision,inputs\n4,drop,{reused_id_inputs}\n")
    expect run_command("a.csv b.csv --repairs p.csv -o out{each("", " -d d.csv")}")
      == refusal("p.csv: row 2: {Mistake.not_repairable.message}")

    write_file("d.csv", "returned_row,decision,inputs\n4,new,{reused_id_inputs}\n")
    expect run_command("a.csv b.csv -d d.csv --repairs p.csv -o out") == CommandResult {
      stdout: """
        Rows, by id: 3 matched, 1 added, 1 removed, 0 held
        Cells: 5 edited, 3 restored
          gln: scientific notation in 2 cells (7601001000011 -> 7.601E+12)
          phone: leading zeros or plus dropped in 1 cell (0311112233 -> 311112233)
        Repairs: 1 made, 0 kept
        Check 1 edit with a warning in edits.csv.

        """
        + open_cells("1 cell", 1),
    }

    expect read_file("out/restored.csv")?.lines()[4] == "3,7601001000042,Stern,Basel,614445566"
  })
}

test "text that looks like a formula in part is suggested and passed on exactly" with scenarios {
  typed = each("Bär,+41 44", "Bär;=1", "Bär\n- Post", "Bär,'@x", "[Bär] \"1\"")
  garbled = typed.replace("ä", "Ã¤")
  back = audit.text([["id", "name"], ["1", "BÃ¤r"], ["2", garbled]], ';')
  with_files("id,name\n1,Bär\n", back, () => {
    expect run_command("a.csv b.csv -o first").exit_code == 0
    expect read_list("first/repairs.csv")[1][2] == "[{typed}]"
    fill_in("first/repairs.csv", ["[{typed}]"])
    expect run_command("a.csv b.csv --repairs filled.csv -o second").exit_code == 0
    expect run_command("a.csv b.csv --repairs second/repairs.csv -o third").exit_code == 0
    expect csv.rows(read_file("third/restored.csv") else "", ',')[2] == ["2", typed]
  })
}

test "one repair that can't be followed stops them all" with scenarios {
  (line, mistake) = each(
    ("B5;7.601E+12", Mistake.no_such_repair),
    ("B5;[", :no_such_repair),
    ("B5;[1] 2", :no_such_repair),
    ("B5;'[1]", :no_such_repair),
    ("B2;[7601001000042]", :not_repairable),
    ("C3;keep", :not_repairable),
    ("A1;[id]", :not_repairable),
    ("H5;[]", :not_repairable),
    ("A6;[]", :not_repairable),
    ("A+5;[]", :not_repairable),
    ("5;[]", :not_repairable),
    (";[]", :not_repairable),
    (" e3 ;[0415556677]", :repeated),
    ("C4;[Löwen]", :repeated),
    ("A5;[002]", :shared_key),
  )
  with_files(three_pharmacies, four_pharmacies, () => {
    write_repairs(four_pharmacies_inputs, ["E3;[0415556677]", "C4;keep", line])
    expect run_command("a.csv b.csv --repairs p.csv -o out")
      == refusal("p.csv: row 4: {mistake.message}")
    expect read_file("out/restored.csv") is none
  })
}

test "repairs are refused once a file has changed, unless they're blank" with scenarios {
  with_files(three_pharmacies, four_pharmacies, () => {
    (path, text) = each(("a.csv", three_pharmacies), ("b.csv", four_pharmacies))
    write_file(path, text.replace("Rigi", "Pilatus"))
    write_repairs(four_pharmacies_inputs, ["E3;{each("[0415556677]", "keep")}"])
    expect run_command("a.csv b.csv --repairs p.csv -o out")
      == refusal("p.csv: row 2: {Mistake.repaired_for_others.message}")

    write_repairs(four_pharmacies_inputs, ["E3; ", "nowhere;"])
    expect run_command("a.csv b.csv --repairs p.csv -o out").stdout
      .contains("Repairs: 0 made, 0 kept\n")
  })
}

test "a list of repairs needs its three columns" with scenarios {
  with_files(original, returned, () => {
    write_file("p.csv", each("cell;repair", "cell;inputs", "repair;inputs"))
    expect run_command("a.csv b.csv --repairs p.csv -o out")
      == refusal("p.csv: row 1: {Mistake.no_repair_columns.message}")
  })
}

test "a repair is refused just if it changes a key so that two rows share it" with scenarios {
  // Row 3 is held, so 07 and 007 stay. 9 is removed, and the last four rows are new.
  sent = "id,zip,name\n1,a,Adler\n07,a,Rigi\n007,a,Post\n9,a,Linde\n"
  back = "id;zip;name\n1;a;Adler\n7;a;x\n4;a;y\n5;a;z\n5;b;z\n5;b;z\n"
  (lines, refused_row) = each(
    ("A4;[1]", some(2)),
    ("C4;[Adler] A4;[007]", 3),
    ("A4;[5]", 2),
    ("A4;[] A5;[]", 2),
    ("B4;[b] A4;[5]", 2),
    ("A6;[5] B5;[b]", 3),
    ("A4;[9]", none),
    ("A4;[7]", none),
    ("A4;[5] A5;[4]", none),
    ("A4;[1] B4;[b]", none),
    ("A6;[5] B6;keep C7;[w]", none),
  )
  with_files(sent, back, () => {
    expect run_command("a.csv b.csv -k id -k zip -o first").stdout
      .contains("1 matched, 4 added, 1 removed, 1 held")
    write_repairs(read_lines("first/held.csv")[0]["inputs"], lines.words().map(line => Text(line)))
    outcome = run_command("a.csv b.csv -k id -k zip --repairs p.csv -o out")
    if refused_row is some(row) {
      expect outcome == refusal("p.csv: row {row}: {Mistake.shared_key.message}")
    } else {
      expect outcome.exit_code == 1
    }
  })
}
