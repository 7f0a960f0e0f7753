// A scene is a test that runs the real main on a simulated machine. Those here are about the
// command as a whole, and scenes/ has a file for each other topic.
import csv
import random
import server/scenarios {
  CommandResult, check_all_or_nothing, check_concurrent, read_file, run_command, write_file,
}
import ./audit
import ./held
import ./made_up { Tables }
import ./pairing { Origin }
import ./repairs
import ./sheet
import ./scenes/helpers {
  advice_on_held_rows, fill_in, open_cells, read_lines, read_list, read_repairs, refusal,
  write_repairs,
}
import ./scenes/samples {
  four_pharmacies, four_pharmacies_inputs, original, returned, reused_id, reused_id_inputs,
  reused_id_returned, three_pharmacies,
}

// Runs the scene on a machine that has the original as a.csv, and the returned copy as b.csv.
pub fn with_files(sent: [u8], back: [u8], scene: fn()) {
  scenarios.run(main, autostart: false, files: [("a.csv", sent), ("b.csv", back)], scene)
}

test "damage is undone, and edits are kept" with scenarios {
  with_files(original, returned, () => {
    expect run_command("a.csv b.csv --out out") == CommandResult {
      stdout: """
        Rows, by id: 2 matched, 1 added, 1 removed, 0 held
        Cells: 1 edited, 6 restored
          id: leading zeros or plus dropped in 2 cells (001 -> 1)
          name: accents garbled in 1 cell (Bären Apotheke -> BÃ¤ren Apotheke)
          house: turned into a month's name in 1 cell (3-5 -> 03. Mai)
          phone: leading zeros or plus dropped in 2 cells (0441234567 -> 441234567)
        Check 1 edit with a warning in edits.csv.

        """
        + open_cells("1 cell", 1),
    }

    expect read_file("out/restored.csv") == """
      id,name,house,phone
      001,Bären Apotheke,3-5,0441234567
      002,Pharmacie du Port,12,0227654321
      4,Neue Apotheke,7,031 111 22 33

      """
    expect read_file("out/edits.csv")?.lines().size == 4
    expect read_file("out/undone.csv")?.lines().size == 7
  })
}

test "input that can't be used is refused, and nothing is written" with scenarios {
  with_files(original, returned, () => {
    write_file("other.csv", "x;y\n1;2\n")
    write_file("broken.csv", "id;name\n1;\"a\n")
    expect run_command("a.csv x.csv -o out") == refusal("x.csv: no such file or folder")
    expect run_command("a.csv broken.csv -o out")
      == refusal("broken.csv: line 2: a quote isn't closed")
    expect run_command("a.csv other.csv -o out")
      == refusal("the two files have no column name in common")
    expect run_command("a.csv b.csv -o out -k gln") == refusal("the original has no column \"gln\"")
    expect run_command("a.csv b.csv").exit_code == 2
    expect read_file("out/restored.csv") is none
  })
}

test "neither an input nor an earlier result is overwritten" with scenarios {
  with_files(original, returned, () => {
    expect run_command("a.csv a.csv -o out").exit_code == 0
    target = each("out", "a.csv", "b.csv")
    expect run_command("a.csv b.csv -o {target}")
      == CommandResult { exit_code: 3, stderr: "undamage: {target}: it already exists\n" }
    expect read_file("out/restored.csv") == original
    expect read_file("a.csv") == original and read_file("b.csv") == returned
  })
}

test "whatever fails, the result is whole or missing" with scenarios {
  with_files(original, returned, () => check_all_or_nothing("a.csv b.csv -o out"))
}

test "two runs with one folder don't mix their results" with scenarios {
  with_files(
    original,
    returned,
    () => check_concurrent("a.csv b.csv -o out", "a.csv a.csv -o out", busy: ["busy"]),
  )
}

fn check_suggestions(folder: Str, tables: Tables, given: audit.Files, origins: [Origin]) {
  for line in read_lines("{folder}/repairs.csv") {
    expected = given.names.find(line["column"])
      .map(column => tables.suggested_repair(origins, column, line["came_back_as"]))
    expect line["suggestion"] == if expected is some(some(text)) { "[{text}]" } else { "" }
  }
}

fn check_folder(folder: Str, summary: Str, tables: Tables, given: audit.Files, origins: [Origin]) {
  text = read_file("{folder}/restored.csv") else panic("restored.csv is missing")
  restored = csv.rows(text.trim_prefix("sep=,\n"), ',')
  expect restored[1..] == audit.restored_rows(tables, given, origins)

  edits = read_lines("{folder}/edits.csv")
  expect audit.replayed(given.original, edits) == restored
  expect edits.all(line => audit.quotes_its_row(line, given, origins))

  expect read_lines("{folder}/undone.csv").map(line => audit.undone_columns.map(name => line[name]))
    == audit.undone_rows(tables, given, origins)
  check_suggestions(folder, tables, given, origins)

  held_rows = made_up.indexes(origins.size).filter(row => tables.origin(row) is :undecided)
  expect read_lines("{folder}/held.csv").map(line => (line["returned_row"], line["decision"]))
    == held_rows.map(row => ("{row + 2}", audit.decision(origins[row])))

  matched = origins.count(origin => origin is :original(_))
  added = origins.count(origin => origin is :new)
  removed = edits.count(line => line["change"] == "row removed")
  waiting = origins.count(origin => origin is :undecided)
  edited = edits.count(line => line["change"] == "cell edited")
  expect summary.contains(": {matched} matched, {added} added, {removed} removed, {waiting} held\n")
  expect summary.contains(
    "Cells: {edited} edited, {read_lines("{folder}/undone.csv").size} restored\n"
  )
}

test "the five files agree with each other and the model, as rows are decided" (
  seed: u64,
  reshaping: audit.Reshaping,
) with scenarios {
  var rng = random.new(seed)
  tables = made_up.tables(edit rng)
  given = audit.files(tables, reshaping)
  key = tables.key.map(column => "-k c{column}").join(" ")
  sent = "sep=,\n" + audit.text(given.original, ',')
  back = "sep=;\n" + audit.text(given.returned, ';')
  with_files(sent, back, () => {
    var origins = made_up.indexes(tables.returned.size).map(row => tables.origin(row))
    for round in 0..3 {
      decisions = if round == 0 { "" } else { " -d filled.csv" }
      outcome = run_command("a.csv b.csv {key} -o out{round}{decisions}")
      expect outcome.stderr == ""
        and outcome.exit_code == if origins.has(:undecided) { 1 } else { 0 }
      check_folder("out{round}", outcome.stdout, tables, given, origins)
      if outcome.exit_code == 0 { break }

      // Only the new decisions are filled in, so the earlier ones have to be carried over.
      before = copy origins
      audit.decide_some(edit rng, tables.originals.size, edit origins)
      held_rows = made_up.indexes(origins.size).filter(row => tables.origin(row) is :undecided)
      fill_in("out{round}/held.csv", held_rows.map(row => if before[row] is :undecided {
        audit.decision(origins[row])
      } else {
        ""
      }))
    }
  })
}

const four_pharmacies_summary = """
  Rows, by id: 3 matched, 1 added, 0 removed, 0 held
  Cells: 2 edited, 16 restored
    id: leading zeros or plus dropped in 3 cells (001 -> 1)
    gln: scientific notation in 3 cells (7601001000011 -> 7.601E+12)
    name: accents garbled in 1 cell (Bären -> BÃ¤ren)
    house: turned into a month's name in 1 cell (3-5 -> 03. Mai)
    phone: leading zeros or plus dropped in 2 cells (0311112233 -> 311112233)
    since: date reformatted in 3 cells (2019-04-01 -> 01.04.2019)
    lat: decimal rewritten in 3 cells (46.948 -> 46,948)

  """

test "damaged edits and new cells are listed with suggestions, and stay as they came"
    with scenarios {
  with_files(three_pharmacies, four_pharmacies, () => {
    expect run_command("a.csv b.csv -o out") == CommandResult {
      stdout: "{four_pharmacies_summary}Check 3 edits with a warning in edits.csv.\n"
        + open_cells("8 cells", 6),
    }

    expect read_repairs("out") == [
      "E3;;[0415556677]", "C4;;[Löwen Zürich]", "A5;;[004]", "B5;;", "D5;;", "E5;;[0614445566]",
      "F5;;[2027-01-09]", "G5;;[47.5596]",
    ]
    expect read_file("out/repairs.csv")?.starts_with("\u{feff}") == true
    expect read_file("out/restored.csv")
      == three_pharmacies.replace("0412223344", "415556677").replace("Löwen", "LÃ¶wen Zürich")
        + "4,7.601E+12,Stern,01. Apr,614445566,09.01.2027,\"47,5596\"\n"
  })
}

test "repairs are made, and the next list has them" with scenarios {
  with_files(three_pharmacies, four_pharmacies, () => {
    write_repairs(four_pharmacies_inputs, [
      "E3;[0415556677]",
      "C4;[Löwen Zürich]",
      "A5;[004]",
      "b5; [7601001000042] ",
      "D5;[1-4]",
      "E5;[0614445566]",
      "F5;[2027-01-09]",
      "G5;Keep",
    ])
    expect run_command("a.csv b.csv --repairs p.csv -o out")
      == CommandResult { stdout: "{four_pharmacies_summary}Repairs: 7 made, 1 kept\n" }
    expect read_file("out/restored.csv")
      == three_pharmacies.replace("0412223344", "0415556677").replace("Löwen", "Löwen Zürich")
        + "004,7601001000042,Stern,1-4,0614445566,2027-01-09,\"47,5596\"\n"
    expect read_lines("out/edits.csv").map(line => line["after"] + line["warning"]) == [
      "0415556677",
      "Löwen Zürich",
      "004 | 7601001000042 | Stern | 1-4 | 0614445566 | 2027-01-09 | 47,5596",
    ]
    expect read_list("out/repairs.csv")[1..].map(row => row[..2].join(";")) == [
      "E3;[0415556677]", "C4;[Löwen Zürich]", "A5;[004]", "B5;[7601001000042]", "D5;[1-4]",
      "E5;[0614445566]", "F5;[2027-01-09]", "G5;keep",
    ]
  })
}

test "a cell that's repaired to its original text is no edit" with scenarios {
  sent = """
    id,name,code,vat,since
    1,Adler,0123,7.7%,2019-04-01
    2,Rigi,456,7.7%,2020-05-02
    3,Post,0999,8.1%,2021-06-03

    """
  back = """
    name;id;code;vat;since
    Adler;1;123;7.70%;01.04.2019
    Rigi;2;456;7.7%;09.01.27
    Post;3;777;8.1%;03.06.2021

    """
  inputs = "files-4527011ed298"  // The fingerprint of those two files.
  with_files(sent, back, () => {
    write_repairs(inputs, ["D2;[7.7%]", "E3;"])
    expect run_command("a.csv b.csv --repairs p.csv -o out") == CommandResult {
      stdout: """
        Rows, by id: 3 matched, 0 added, 0 removed, 0 held
        Cells: 2 edited, 3 restored
          code: leading zeros or plus dropped in 1 cell (0123 -> 123)
          since: date reformatted in 2 cells (2019-04-01 -> 01.04.2019)
        Repairs: 1 made, 0 kept
        Check 2 edits with a warning in edits.csv.

        """
        + open_cells("2 cells", 0),
    }

    expect read_file("out/restored.csv")
      == sent.replace("2020-05-02", "09.01.27").replace("0999", "777")
    expect read_lines("out/edits.csv").map(line => line["column"]) == ["since", "code"]
    expect read_repairs("out") == ["D2;[7.7%];", "E3;;", "C4;;"]
  })
}

test "a held row can only be repaired once it's decided" with scenarios {
  with_files(reused_id, reused_id_returned, () => {
    write_repairs(reused_id_inputs, ["B4;[7601001000042]"])
    write_file("d.csv", "returned_row,decision,inputs\n4,drop,{reused_id_inputs}\n")
    expect run_command("a.csv b.csv --repairs p.csv -o out{each("", " -d d.csv")}")
      == refusal("p.csv: row 2: {repairs.Mistake.not_typed.message}")

    write_file("d.csv", "returned_row,decision,inputs\n4,new,{reused_id_inputs}\n")
    expect run_command("a.csv b.csv -d d.csv --repairs p.csv -o out") == CommandResult {
      stdout: """
        Rows, by id: 3 matched, 1 added, 1 removed, 0 held
        Cells: 5 edited, 3 restored
          gln: scientific notation in 2 cells (7601001000011 -> 7.601E+12)
          phone: leading zeros or plus dropped in 1 cell (0311112233 -> 311112233)
        Repairs: 1 made, 0 kept
        Check 1 edit with a warning in edits.csv.

        """
        + open_cells("1 cell", 1),
    }

    expect read_file("out/restored.csv")?.lines()[4] == "3,7601001000042,Stern,Basel,614445566"
  })
}

test "one repair that can't be followed stops them all" with scenarios {
  (line, mistake) = each(
    ("B5;7.601E+12", repairs.Mistake.no_such_repair),
    ("B5;[", :no_such_repair),
    ("B5;[1] 2", :no_such_repair),
    ("B5;'[1]", :no_such_repair),
    ("B2;[7601001000042]", :not_typed),
    ("C3;keep", :not_typed),
    ("A1;[id]", :not_typed),
    ("H5;[]", :not_typed),
    ("A6;[]", :not_typed),
    ("A+5;[]", :not_typed),
    ("5;[]", :not_typed),
    (";[]", :not_typed),
    (" e3 ;[0415556677]", :repeated),
    ("C4;[Löwen]", :repeated),
    ("A5;[002]", :shared_key),
  )
  with_files(three_pharmacies, four_pharmacies, () => {
    write_repairs(four_pharmacies_inputs, ["E3;[0415556677]", "C4;keep", line])
    expect run_command("a.csv b.csv --repairs p.csv -o out")
      == refusal("p.csv: row 4: {mistake.message}")
    expect read_file("out/restored.csv") is none
  })
}

test "repairs are refused once a file has changed, unless they're blank" with scenarios {
  with_files(three_pharmacies, four_pharmacies, () => {
    (path, text) = each(("a.csv", three_pharmacies), ("b.csv", four_pharmacies))
    write_file(path, text.replace("Rigi", "Pilatus"))
    write_repairs(four_pharmacies_inputs, ["E3;{each("[0415556677]", "keep")}"])
    expect run_command("a.csv b.csv --repairs p.csv -o out")
      == refusal("p.csv: row 2: {repairs.Mistake.other_inputs.message}")

    write_repairs(four_pharmacies_inputs, ["E3; ", "nowhere;"])
    expect run_command("a.csv b.csv --repairs p.csv -o out").stdout
      .contains("Repairs: 0 made, 0 kept\n")
  })
}

test "a list of repairs needs its three columns" with scenarios {
  with_files(original, returned, () => {
    write_file("p.csv", each("cell;repair", "cell;inputs", "repair;inputs"))
    expect run_command("a.csv b.csv --repairs p.csv -o out")
      == refusal("p.csv: row 1: {repairs.Mistake.no_columns.message}")
  })
}

test "a repair is refused just if it changes a key so that two rows share it" with scenarios {
  // Row 3 is held, so 07 and 007 stay. 9 is removed, and the last four rows are new.
  sent = "id,zip,name\n1,a,Adler\n07,a,Rigi\n007,a,Post\n9,a,Linde\n"
  back = "id;zip;name\n1;a;Adler\n7;a;x\n4;a;y\n5;a;z\n5;b;z\n5;b;z\n"
  (lines, refused_row) = each(
    ("A4;[1]", some(2)),
    ("C4;[Adler] A4;[007]", 3),
    ("A4;[5]", 2),
    ("A4;[] A5;[]", 2),
    ("B4;[b] A4;[5]", 2),
    ("A6;[5] B5;[b]", 3),
    ("A4;[9]", none),
    ("A4;[7]", none),
    ("A4;[5] A5;[4]", none),
    ("A4;[1] B4;[b]", none),
    ("A6;[5] B6;keep C7;[w]", none),
  )
  with_files(sent, back, () => {
    expect run_command("a.csv b.csv -k id -k zip -o first").stdout
      .contains("1 matched, 4 added, 1 removed, 1 held")
    write_repairs(read_lines("first/held.csv")[0]["inputs"], lines.words().map(line => Text(line)))
    outcome = run_command("a.csv b.csv -k id -k zip --repairs p.csv -o out")
    if refused_row is some(row) {
      expect outcome == refusal("p.csv: row {row}: {repairs.Mistake.shared_key.message}")
    } else {
      expect outcome.exit_code == 1
    }
  })
}

test "text that looks like a formula in part is suggested and passed on exactly" with scenarios {
  typed = each("Bär,+41 44", "Bär;=1", "Bär\n- Post", "Bär,'@x", "[Bär] \"1\"")
  garbled = typed.replace("ä", "Ã¤")
  back = audit.text([["id", "name"], ["1", "BÃ¤r"], ["2", garbled]], ';')
  with_files("id,name\n1,Bär\n", back, () => {
    expect run_command("a.csv b.csv -o first").exit_code == 0
    expect read_list("first/repairs.csv")[1][2] == "[{typed}]"
    fill_in("first/repairs.csv", ["[{typed}]"])
    expect run_command("a.csv b.csv --repairs filled.csv -o second").exit_code == 0
    expect run_command("a.csv b.csv --repairs second/repairs.csv -o third").exit_code == 0
    expect csv.rows(read_file("third/restored.csv") else "", ',')[2] == ["2", typed]
  })
}

test "repairs change just their cells as the model says, and can be made a few at a time" (
  seed: u64,
  reshaping: audit.Reshaping,
) with scenarios {
  var rng = random.new(seed)
  tables = made_up.tables(edit rng)
  given = audit.files(tables, reshaping)
  origins = made_up.indexes(tables.returned.size).map(row => tables.origin(row))
  typed = audit.typed_cells(tables, given, origins)
  command = "a.csv b.csv {tables.key.map(column => "-k c{column}").join(" ")}"
  sent = "sep=,\n" + audit.text(given.original, ',')
  back = "sep=;\n" + audit.text(given.returned, ';')
  with_files(sent, back, () => {
    exit_code = run_command("{command} -o out0").exit_code
    inputs = held.fingerprint(sheet.read(sent), sheet.read(back))
    warned = read_lines("out0/repairs.csv").map(line => line["cell"])
    var written = Map<Text, Text>(), texts = audit.Repairs()
    for round in 1..=3 {
      // The last list is passed on, with lines added for a few more cells.
      var list = read_list("out{round - 1}/repairs.csv")
      for cell in typed {
        if written.has(cell) or rng.below(4) > 0 { continue }
        if rng.below(4) > 0 { texts[cell] = made_up.any_cell(edit rng) }
        written[cell] = texts.get(cell).map(text => "[{text}]") else "keep"
        list.push([cell, written[cell], "", "", "", "", "", "", inputs])
      }

      write_file("p.csv", audit.text(list, ';'))
      outcome = run_command("{command} --repairs p.csv -o out{round}")
      if audit.has_key_clash(tables, given, origins, texts) {
        expect outcome.exit_code == 2 and outcome.stderr.contains("would have the same key")
        break
      }

      expect outcome.stderr == "" and outcome.exit_code == exit_code
      restored = csv.rows(read_file("out{round}/restored.csv")?.trim_prefix("sep=,\n") else "", ',')
      expect restored[1..] == audit.restored_rows(tables, given, origins, texts)
      edits = read_lines("out{round}/edits.csv")
      expect audit.replayed(given.original, edits) == restored
      for name in ["undone.csv", "held.csv"] {
        expect read_file("out{round}/{name}") == read_file("out0/{name}")
      }

      expect read_list("out{round}/repairs.csv")[1..].map(row => row[..2].join(";"))
        == typed
          .filter(cell => warned.has(cell) or written.has(cell))
          .map(cell => "{cell};{written.get(cell) else ""}")

      check_suggestions("out{round}", tables, given, origins)

      // Each open cell has a warning in edits.csv, and no other cell does.
      expect edits.sum(
        line => line["warning"].count("may be damaged") + line["warning"].count("could have")
      ) == warned.count(cell => not written.has(cell))
      expect outcome.stdout.contains(
        "Repairs: {texts.size} made, {written.size - texts.size} kept\n"
      )
      expect outcome.stdout.contains(
        "Cells: {edits.count(line => line["change"] == "cell edited")} edited"
      )
    }
  })
}

test "both counts of open cells are written with commas" with scenarios {
  back = "id\n1001\n" + List.filled_by(1000, at => "{2000 + at}\n").join("")
  with_files("id\n01001\n", back, () => {
    expect run_command("a.csv b.csv -o out").stdout
      .contains("1,000 cells, 1,000 with a suggestion.")
  })
}

test "what a text stood for elsewhere in its column is suggested" with scenarios {
  sent = """
    id,name,town,emergency
    1,Adler,Zürich,true
    2,Rigi,Genève,false
    3,Post,Bern,true
    4,Sonne,Zürich,true

    """
  back = """
    id;name;town;emergency
    1;Adler;Z?rich;WAHR
    2;Rigi;Gen?ve;FALSCH
    3;Post;Bern;FALSCH
    4;Sonne;Z?rich;WAHR
    5;Stern;Z?rich;WAHR

    """
  with_files(sent, back, () => {
    expect run_command("a.csv b.csv -o out") == CommandResult {
      stdout: """
        Rows, by id: 4 matched, 1 added, 0 removed, 0 held
        Cells: 1 edited, 6 restored
          town: accents replaced in 3 cells (Zürich -> Z?rich)
          emergency: true or false translated in 3 cells (true -> WAHR)
        Check 2 edits with a warning in edits.csv.

        """
        + open_cells("3 cells", 3),
    }

    expect read_repairs("out") == ["D4;;[false]", "C6;;[Zürich]", "D6;;[true]"]
  })
}

test "only whole cells of the same column count, and only if they agree" with scenarios {
  sent = "id,name,town\n1,Adler,Büren\n2,Rigi,Bären\n3,Post,Zürich\n4,Löwen,Bern\n"
  back = """
    id;name;town
    1;Adler;B?ren
    2;Rigi;B?ren
    3;Post;Z?rich
    4;L?wen;Bern
    5;Stern;B?ren
    6;Mond;Z?rich Nord
    7;Z?rich;Z?rich

    """
  with_files(sent, back, () => {
    expect run_command("a.csv b.csv -o out") == CommandResult {
      stdout: """
        Rows, by id: 4 matched, 3 added, 0 removed, 0 held
        Cells: 0 edited, 4 restored
          name: accents replaced in 1 cell (Löwen -> L?wen)
          town: accents replaced in 3 cells (Büren -> B?ren)
        Check 3 edits with a warning in edits.csv.

        """
        + open_cells("4 cells", 1),
    }

    expect read_repairs("out") == ["C6;;", "C7;;", "B8;;", "C8;;[Zürich]"]
  })
}

test "nothing is suggested for a text that also came back intact" with scenarios {
  sent = "id,name,emergency\n1,Adler,true\n2,Rigi,WAHR\n3,Post,false\n4,Sonne,true\n"
  back = """
    id;name;emergency
    1;Adler;WAHR
    2;Rigi;WAHR
    3;Post;FALSCH
    4;Sonne;WAHR
    5;Stern;WAHR
    6;Mond;FALSCH

    """
  with_files(sent, back, () => {
    expect run_command("a.csv b.csv -o out") == CommandResult {
      stdout: """
        Rows, by id: 4 matched, 2 added, 0 removed, 0 held
        Cells: 0 edited, 3 restored
          emergency: true or false translated in 3 cells (true -> WAHR)
        Check 2 edits with a warning in edits.csv.

        """
        + open_cells("2 cells", 1),
    }

    expect read_repairs("out") == ["C6;;", "C7;;[false]"]
  })
}

test "a held row has no say in a suggestion" with scenarios {
  sent = "id,name,town\n1,Adler,Zürich\n2,Rigi,Genève\n3,Post,Bern\n"
  back = """
    id;name;town
    1;Adler;Z?rich
    2;Rigi;Gen?ve
    2;Rigi;Gen?ve
    3;Post;Bern
    4;Stern;Gen?ve
    5;Mond;Z?rich

    """
  with_files(sent, back, () => {
    expect run_command("a.csv b.csv -o out") == CommandResult {
      exit_code: 1,
      stdout: """
        Rows, by id: 2 matched, 2 added, 0 removed, 2 held
        Cells: 0 edited, 1 restored
          town: accents replaced in 1 cell (Zürich -> Z?rich)
        Check 2 edits with a warning in edits.csv.

        """
        + open_cells("2 cells", 1)
        + advice_on_held_rows,
    }

    expect read_repairs("out") == ["C6;;", "C7;;[Zürich]"]
  })
}

test "what the same text stood for wins over the usual zeros" with scenarios {
  sent = "id,name,code\n1,Adler,0123\n2,Rigi,0124\n3,Post,00125\n"
  back = "id;name;code\n1;Adler;123\n2;Rigi;124\n3;Post;125\n4;Stern;125\n5;Mond;126\n"
  with_files(sent, back, () => {
    expect run_command("a.csv b.csv -o out") == CommandResult {
      stdout: """
        Rows, by id: 3 matched, 2 added, 0 removed, 0 held
        Cells: 0 edited, 3 restored
          code: leading zeros or plus dropped in 3 cells (0123 -> 123)
        Check 2 edits with a warning in edits.csv.

        """
        + open_cells("2 cells", 2),
    }

    expect read_repairs("out") == ["C5;;[00125]", "C6;;[0126]"]
  })
}

test "repairs and edited cells have no say in a suggestion" with scenarios {
  sent = "id,name,town\n1,Adler,Zürich\n2,Rigi,Bern\n"
  back = """
    id;name;town
    1;Adler;Z?rich
    2;Rigi;Gen?ve
    3;Stern;Gen?ve
    4;Mond;Z?rich
    5;Sonne;Z?rich

    """
  inputs = "files-a52db8fdfa5e"  // The fingerprint of those two files.
  with_files(sent, back, () => {
    write_repairs(inputs, ["C3;[Genève]", "C5;[Zürich]"])
    expect run_command("a.csv b.csv --repairs p.csv -o out") == CommandResult {
      stdout: """
        Rows, by id: 2 matched, 3 added, 0 removed, 0 held
        Cells: 1 edited, 1 restored
          town: accents replaced in 1 cell (Zürich -> Z?rich)
        Repairs: 2 made, 0 kept
        Check 2 edits with a warning in edits.csv.

        """
        + open_cells("2 cells", 1),
    }

    expect read_repairs("out") == ["C3;[Genève];", "C4;;", "C5;[Zürich];[Zürich]", "C6;;[Zürich]"]
    expect csv.rows(read_file("out/restored.csv") else "", ',')[1..].map(row => row[2])
      == ["Zürich", "Genève", "Gen?ve", "Zürich", "Z?rich"]
  })
}

test "a row that was matched by a decision has a say in a suggestion" with scenarios {
  with_files("id,town\n1,Genève\n", "id;town\n1;Gen?ve\n1;Gen?ve\n2;Gen?ve\n", () => {
    expect run_command("a.csv b.csv -o first").exit_code == 1
    expect read_repairs("first").is_empty()
    fill_in("first/held.csv", ["2", "drop"])
    expect run_command("a.csv b.csv -d filled.csv -o second").exit_code == 0
    expect read_repairs("second") == ["B4;;[Genève]"]
  })
}

test "a new pharmacy isn't offered the GLN of the only other one" with scenarios {
  back = "id;gln;town\n1;7.601E+12;Z?rich\n2;7.601E+12;Z?rich\n"
  with_files("id,gln,town\n1,7601001000011,Zürich\n", back, () => {
    expect run_command("a.csv b.csv -o out").stdout.ends_with(open_cells("2 cells", 1))
    expect read_repairs("out") == ["B3;;", "C3;;[Zürich]"]
  })
}
