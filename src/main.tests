// A scene is a test that runs the real main on a simulated machine. Those here are about the
// command as a whole, and scenes/ has a file for each other topic.
import csv
import random
import server/scenarios {
  CommandResult, check_all_or_nothing, check_concurrent, read_file, run_command, write_file,
}
import ./audit
import ./held
import ./made_up { Tables }
import ./pairing { Origin }
import ./sheet
import ./scenes/helpers {
  advice_on_held_rows, fill_in, open_cells, read_lines, read_list, read_repairs, refusal,
  write_repairs,
}
import ./scenes/samples { original, returned }

// Runs the scene on a machine that has the original as a.csv, and the returned copy as b.csv.
pub fn with_files(sent: [u8], back: [u8], scene: fn()) {
  scenarios.run(main, autostart: false, files: [("a.csv", sent), ("b.csv", back)], scene)
}

test "damage is undone, and edits are kept" with scenarios {
  with_files(original, returned, () => {
    expect run_command("a.csv b.csv --out out") == CommandResult {
      stdout: """
        Rows, by id: 2 matched, 1 added, 1 removed, 0 held
        Cells: 1 edited, 6 restored
          id: leading zeros or plus dropped in 2 cells (001 -> 1)
          name: accents garbled in 1 cell (Bären Apotheke -> BÃ¤ren Apotheke)
          house: turned into a month's name in 1 cell (3-5 -> 03. Mai)
          phone: leading zeros or plus dropped in 2 cells (0441234567 -> 441234567)
        Check 1 edit with a warning in edits.csv.

        """
        + open_cells("1 cell", 1),
    }

    expect read_file("out/restored.csv") == """
      id,name,house,phone
      001,Bären Apotheke,3-5,0441234567
      002,Pharmacie du Port,12,0227654321
      4,Neue Apotheke,7,031 111 22 33

      """
    expect read_file("out/edits.csv")?.lines().size == 4
    expect read_file("out/undone.csv")?.lines().size == 7
  })
}

test "input that can't be used is refused, and nothing is written" with scenarios {
  with_files(original, returned, () => {
    write_file("other.csv", "x;y\n1;2\n")
    write_file("broken.csv", "id;name\n1;\"a\n")
    expect run_command("a.csv x.csv -o out") == refusal("x.csv: no such file or folder")
    expect run_command("a.csv broken.csv -o out")
      == refusal("broken.csv: line 2: a quote isn't closed")
    expect run_command("a.csv other.csv -o out")
      == refusal("the two files have no column name in common")
    expect run_command("a.csv b.csv -o out -k gln") == refusal("the original has no column \"gln\"")
    expect run_command("a.csv b.csv").exit_code == 2
    expect read_file("out/restored.csv") is none
  })
}

test "neither an input nor an earlier result is overwritten" with scenarios {
  with_files(original, returned, () => {
    expect run_command("a.csv a.csv -o out").exit_code == 0
    target = each("out", "a.csv", "b.csv")
    expect run_command("a.csv b.csv -o {target}")
      == CommandResult { exit_code: 3, stderr: "undamage: {target}: it already exists\n" }
    expect read_file("out/restored.csv") == original
    expect read_file("a.csv") == original and read_file("b.csv") == returned
  })
}

test "whatever fails, the result is whole or missing" with scenarios {
  with_files(original, returned, () => check_all_or_nothing("a.csv b.csv -o out"))
}

test "two runs with one folder don't mix their results" with scenarios {
  with_files(
    original,
    returned,
    () => check_concurrent("a.csv b.csv -o out", "a.csv a.csv -o out", busy: ["busy"]),
  )
}

fn check_suggestions(folder: Str, tables: Tables, given: audit.Files, origins: [Origin]) {
  for line in read_lines("{folder}/repairs.csv") {
    expected = given.names.find(line["column"])
      .map(column => tables.suggested_repair(origins, column, line["came_back_as"]))
    expect line["suggestion"] == if expected is some(some(text)) { "[{text}]" } else { "" }
  }
}

fn check_folder(folder: Str, summary: Str, tables: Tables, given: audit.Files, origins: [Origin]) {
  text = read_file("{folder}/restored.csv") else panic("restored.csv is missing")
  restored = csv.rows(text.trim_prefix("sep=,\n"), ',')
  expect restored[1..] == audit.restored_rows(tables, given, origins)

  edits = read_lines("{folder}/edits.csv")
  expect audit.replayed(given.original, edits) == restored
  expect edits.all(line => audit.quotes_its_row(line, given, origins))

  expect read_lines("{folder}/undone.csv").map(line => audit.undone_columns.map(name => line[name]))
    == audit.undone_rows(tables, given, origins)
  check_suggestions(folder, tables, given, origins)

  held_rows = made_up.indexes(origins.size).filter(row => tables.origin(row) is :undecided)
  expect read_lines("{folder}/held.csv").map(line => (line["returned_row"], line["decision"]))
    == held_rows.map(row => ("{row + 2}", audit.decision(origins[row])))

  matched = origins.count(origin => origin is :original(_))
  added = origins.count(origin => origin is :new)
  removed = edits.count(line => line["change"] == "row removed")
  waiting = origins.count(origin => origin is :undecided)
  edited = edits.count(line => line["change"] == "cell edited")
  expect summary.contains(": {matched} matched, {added} added, {removed} removed, {waiting} held\n")
  expect summary.contains(
    "Cells: {edited} edited, {read_lines("{folder}/undone.csv").size} restored\n"
  )
}

test "the five files agree with each other and the model, as rows are decided" (
  seed: u64,
  reshaping: audit.Reshaping,
) with scenarios {
  var rng = random.new(seed)
  tables = made_up.tables(edit rng)
  given = audit.files(tables, reshaping)
  key = tables.key.map(column => "-k c{column}").join(" ")
  sent = "sep=,\n" + audit.text(given.original, ',')
  back = "sep=;\n" + audit.text(given.returned, ';')
  with_files(sent, back, () => {
    var origins = made_up.indexes(tables.returned.size).map(row => tables.origin(row))
    for round in 0..3 {
      decisions = if round == 0 { "" } else { " -d filled.csv" }
      outcome = run_command("a.csv b.csv {key} -o out{round}{decisions}")
      expect outcome.stderr == ""
        and outcome.exit_code == if origins.has(:undecided) { 1 } else { 0 }
      check_folder("out{round}", outcome.stdout, tables, given, origins)
      if outcome.exit_code == 0 { break }

      // Only the new decisions are filled in, so the earlier ones have to be carried over.
      before = copy origins
      audit.decide_some(edit rng, tables.originals.size, edit origins)
      held_rows = made_up.indexes(origins.size).filter(row => tables.origin(row) is :undecided)
      fill_in("out{round}/held.csv", held_rows.map(row => if before[row] is :undecided {
        audit.decision(origins[row])
      } else {
        ""
      }))
    }
  })
}

test "repairs change just their cells as the model says, and can be made a few at a time" (
  seed: u64,
  reshaping: audit.Reshaping,
) with scenarios {
  var rng = random.new(seed)
  tables = made_up.tables(edit rng)
  given = audit.files(tables, reshaping)
  origins = made_up.indexes(tables.returned.size).map(row => tables.origin(row))
  typed = audit.typed_cells(tables, given, origins)
  command = "a.csv b.csv {tables.key.map(column => "-k c{column}").join(" ")}"
  sent = "sep=,\n" + audit.text(given.original, ',')
  back = "sep=;\n" + audit.text(given.returned, ';')
  with_files(sent, back, () => {
    exit_code = run_command("{command} -o out0").exit_code
    inputs = held.fingerprint(sheet.read(sent), sheet.read(back))
    warned = read_lines("out0/repairs.csv").map(line => line["cell"])
    var written = Map<Text, Text>(), texts = audit.Repairs()
    for round in 1..=3 {
      // The last list is passed on, with lines added for a few more cells.
      var list = read_list("out{round - 1}/repairs.csv")
      for cell in typed {
        if written.has(cell) or rng.below(4) > 0 { continue }
        if rng.below(4) > 0 { texts[cell] = made_up.any_cell(edit rng) }
        written[cell] = texts.get(cell).map(text => "[{text}]") else "keep"
        list.push([cell, written[cell], "", "", "", "", "", "", inputs])
      }

      write_file("p.csv", audit.text(list, ';'))
      outcome = run_command("{command} --repairs p.csv -o out{round}")
      if audit.has_key_clash(tables, given, origins, texts) {
        expect outcome.exit_code == 2 and outcome.stderr.contains("would have the same key")
        break
      }

      expect outcome.stderr == "" and outcome.exit_code == exit_code
      restored = csv.rows(read_file("out{round}/restored.csv")?.trim_prefix("sep=,\n") else "", ',')
      expect restored[1..] == audit.restored_rows(tables, given, origins, texts)
      edits = read_lines("out{round}/edits.csv")
      expect audit.replayed(given.original, edits) == restored
      for name in ["undone.csv", "held.csv"] {
        expect read_file("out{round}/{name}") == read_file("out0/{name}")
      }

      expect read_list("out{round}/repairs.csv")[1..].map(row => row[..2].join(";"))
        == typed
          .filter(cell => warned.has(cell) or written.has(cell))
          .map(cell => "{cell};{written.get(cell) else ""}")

      check_suggestions("out{round}", tables, given, origins)

      // Each open cell has a warning in edits.csv, and no other cell does.
      expect edits.sum(
        line => line["warning"].count("may be damaged") + line["warning"].count("could have")
      ) == warned.count(cell => not written.has(cell))
      expect outcome.stdout.contains(
        "Repairs: {texts.size} made, {written.size - texts.size} kept\n"
      )
      expect outcome.stdout.contains(
        "Cells: {edits.count(line => line["change"] == "cell edited")} edited"
      )
    }
  })
}

test "what a text stood for elsewhere in its column is suggested" with scenarios {
  sent = """
    id,name,town,emergency
    1,Adler,Zürich,true
    2,Rigi,Genève,false
    3,Post,Bern,true
    4,Sonne,Zürich,true

    """
  back = """
    id;name;town;emergency
    1;Adler;Z?rich;WAHR
    2;Rigi;Gen?ve;FALSCH
    3;Post;Bern;FALSCH
    4;Sonne;Z?rich;WAHR
    5;Stern;Z?rich;WAHR

    """
  with_files(sent, back, () => {
    expect run_command("a.csv b.csv -o out") == CommandResult {
      stdout: """
        Rows, by id: 4 matched, 1 added, 0 removed, 0 held
        Cells: 1 edited, 6 restored
          town: accents replaced in 3 cells (Zürich -> Z?rich)
          emergency: true or false translated in 3 cells (true -> WAHR)
        Check 2 edits with a warning in edits.csv.

        """
        + open_cells("3 cells", 3),
    }

    expect read_repairs("out") == ["D4;;[false]", "C6;;[Zürich]", "D6;;[true]"]
  })
}

test "only whole cells of the same column count, and only if they agree" with scenarios {
  sent = "id,name,town\n1,Adler,Büren\n2,Rigi,Bären\n3,Post,Zürich\n4,Löwen,Bern\n"
  back = """
    id;name;town
    1;Adler;B?ren
    2;Rigi;B?ren
    3;Post;Z?rich
    4;L?wen;Bern
    5;Stern;B?ren
    6;Mond;Z?rich Nord
    7;Z?rich;Z?rich

    """
  with_files(sent, back, () => {
    expect run_command("a.csv b.csv -o out") == CommandResult {
      stdout: """
        Rows, by id: 4 matched, 3 added, 0 removed, 0 held
        Cells: 0 edited, 4 restored
          name: accents replaced in 1 cell (Löwen -> L?wen)
          town: accents replaced in 3 cells (Büren -> B?ren)
        Check 3 edits with a warning in edits.csv.

        """
        + open_cells("4 cells", 1),
    }

    expect read_repairs("out") == ["C6;;", "C7;;", "B8;;", "C8;;[Zürich]"]
  })
}

test "nothing is suggested for a text that also came back intact" with scenarios {
  sent = "id,name,emergency\n1,Adler,true\n2,Rigi,WAHR\n3,Post,false\n4,Sonne,true\n"
  back = """
    id;name;emergency
    1;Adler;WAHR
    2;Rigi;WAHR
    3;Post;FALSCH
    4;Sonne;WAHR
    5;Stern;WAHR
    6;Mond;FALSCH

    """
  with_files(sent, back, () => {
    expect run_command("a.csv b.csv -o out") == CommandResult {
      stdout: """
        Rows, by id: 4 matched, 2 added, 0 removed, 0 held
        Cells: 0 edited, 3 restored
          emergency: true or false translated in 3 cells (true -> WAHR)
        Check 2 edits with a warning in edits.csv.

        """
        + open_cells("2 cells", 1),
    }

    expect read_repairs("out") == ["C6;;", "C7;;[false]"]
  })
}

test "a held row has no say in a suggestion" with scenarios {
  sent = "id,name,town\n1,Adler,Zürich\n2,Rigi,Genève\n3,Post,Bern\n"
  back = """
    id;name;town
    1;Adler;Z?rich
    2;Rigi;Gen?ve
    2;Rigi;Gen?ve
    3;Post;Bern
    4;Stern;Gen?ve
    5;Mond;Z?rich

    """
  with_files(sent, back, () => {
    expect run_command("a.csv b.csv -o out") == CommandResult {
      exit_code: 1,
      stdout: """
        Rows, by id: 2 matched, 2 added, 0 removed, 2 held
        Cells: 0 edited, 1 restored
          town: accents replaced in 1 cell (Zürich -> Z?rich)
        Check 2 edits with a warning in edits.csv.

        """
        + open_cells("2 cells", 1)
        + advice_on_held_rows,
    }

    expect read_repairs("out") == ["C6;;", "C7;;[Zürich]"]
  })
}

test "what the same text stood for wins over the usual zeros" with scenarios {
  sent = "id,name,code\n1,Adler,0123\n2,Rigi,0124\n3,Post,00125\n"
  back = "id;name;code\n1;Adler;123\n2;Rigi;124\n3;Post;125\n4;Stern;125\n5;Mond;126\n"
  with_files(sent, back, () => {
    expect run_command("a.csv b.csv -o out") == CommandResult {
      stdout: """
        Rows, by id: 3 matched, 2 added, 0 removed, 0 held
        Cells: 0 edited, 3 restored
          code: leading zeros or plus dropped in 3 cells (0123 -> 123)
        Check 2 edits with a warning in edits.csv.

        """
        + open_cells("2 cells", 2),
    }

    expect read_repairs("out") == ["C5;;[00125]", "C6;;[0126]"]
  })
}

test "repairs and edited cells have no say in a suggestion" with scenarios {
  sent = "id,name,town\n1,Adler,Zürich\n2,Rigi,Bern\n"
  back = """
    id;name;town
    1;Adler;Z?rich
    2;Rigi;Gen?ve
    3;Stern;Gen?ve
    4;Mond;Z?rich
    5;Sonne;Z?rich

    """
  inputs = "files-a52db8fdfa5e"  // The fingerprint of those two files.
  with_files(sent, back, () => {
    write_repairs(inputs, ["C3;[Genève]", "C5;[Zürich]"])
    expect run_command("a.csv b.csv --repairs p.csv -o out") == CommandResult {
      stdout: """
        Rows, by id: 2 matched, 3 added, 0 removed, 0 held
        Cells: 1 edited, 1 restored
          town: accents replaced in 1 cell (Zürich -> Z?rich)
        Repairs: 2 made, 0 kept
        Check 2 edits with a warning in edits.csv.

        """
        + open_cells("2 cells", 1),
    }

    expect read_repairs("out") == ["C3;[Genève];", "C4;;", "C5;[Zürich];[Zürich]", "C6;;[Zürich]"]
    expect csv.rows(read_file("out/restored.csv") else "", ',')[1..].map(row => row[2])
      == ["Zürich", "Genève", "Gen?ve", "Zürich", "Z?rich"]
  })
}

test "a row that was matched by a decision has a say in a suggestion" with scenarios {
  with_files("id,town\n1,Genève\n", "id;town\n1;Gen?ve\n1;Gen?ve\n2;Gen?ve\n", () => {
    expect run_command("a.csv b.csv -o first").exit_code == 1
    expect read_repairs("first").is_empty()
    fill_in("first/held.csv", ["2", "drop"])
    expect run_command("a.csv b.csv -d filled.csv -o second").exit_code == 0
    expect read_repairs("second") == ["B4;;[Genève]"]
  })
}

test "a new pharmacy isn't offered the GLN of the only other one" with scenarios {
  back = "id;gln;town\n1;7.601E+12;Z?rich\n2;7.601E+12;Z?rich\n"
  with_files("id,gln,town\n1,7601001000011,Zürich\n", back, () => {
    expect run_command("a.csv b.csv -o out").stdout.ends_with(open_cells("2 cells", 1))
    expect read_repairs("out") == ["B3;;", "C3;;[Zürich]"]
  })
}
