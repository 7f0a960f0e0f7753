// A scene is a test that runs the real main on a simulated machine. Those here are about the
// command as a whole, and scenes/ has a file for each other topic.
import csv
import random
import server/scenarios {
  CommandResult, check_all_or_nothing, check_concurrent, read_file, run_command, write_file,
}
import ./audit
import ./held
import ./made_up { Tables }
import ./pairing { Origin }
import ./sheet
import ./scenes/helpers { fill_in, open_cells, read_lines, read_list, refusal }
import ./scenes/samples { original, returned }

// Runs the scene on a machine that has the original as a.csv, and the returned copy as b.csv.
pub fn with_files(sent: [u8], back: [u8], scene: fn()) {
  scenarios.run(main, autostart: false, files: [("a.csv", sent), ("b.csv", back)], scene)
}

test "damage is undone, and edits are kept" with scenarios {
  with_files(original, returned, () => {
    expect run_command("a.csv b.csv --out out") == CommandResult {
      stdout: """
        Rows, by id: 2 matched, 1 added, 1 removed, 0 held
        Cells: 1 edited, 6 restored
          id: leading zeros or plus dropped in 2 cells (001 -> 1)
          name: accents garbled in 1 cell (Bären Apotheke -> BÃ¤ren Apotheke)
          house: turned into a month's name in 1 cell (3-5 -> 03. Mai)
          phone: leading zeros or plus dropped in 2 cells (0441234567 -> 441234567)
        Check 1 edit with a warning in edits.csv.

        """
        + open_cells("1 cell", 1),
    }

    expect read_file("out/restored.csv") == """
      id,name,house,phone
      001,Bären Apotheke,3-5,0441234567
      002,Pharmacie du Port,12,0227654321
      4,Neue Apotheke,7,031 111 22 33

      """
    expect read_file("out/edits.csv")?.lines().size == 4
    expect read_file("out/undone.csv")?.lines().size == 7
  })
}

test "input that can't be used is refused, and nothing is written" with scenarios {
  with_files(original, returned, () => {
    write_file("other.csv", "x;y\n1;2\n")
    write_file("broken.csv", "id;name\n1;\"a\n")
    expect run_command("a.csv x.csv -o out") == refusal("x.csv: no such file or folder")
    expect run_command("a.csv broken.csv -o out")
      == refusal("broken.csv: line 2: a quote isn't closed")
    expect run_command("a.csv other.csv -o out")
      == refusal("the two files have no column name in common")
    expect run_command("a.csv b.csv -o out -k gln") == refusal("the original has no column \"gln\"")
    expect run_command("a.csv b.csv").exit_code == 2
    expect read_file("out/restored.csv") is none
  })
}

test "neither an input nor an earlier result is overwritten" with scenarios {
  with_files(original, returned, () => {
    expect run_command("a.csv a.csv -o out").exit_code == 0
    target = each("out", "a.csv", "b.csv")
    expect run_command("a.csv b.csv -o {target}")
      == CommandResult { exit_code: 3, stderr: "undamage: {target}: it already exists\n" }
    expect read_file("out/restored.csv") == original
    expect read_file("a.csv") == original and read_file("b.csv") == returned
  })
}

test "whatever fails, the result is whole or missing" with scenarios {
  with_files(original, returned, () => check_all_or_nothing("a.csv b.csv -o out"))
}

test "two runs with one folder don't mix their results" with scenarios {
  with_files(
    original,
    returned,
    () => check_concurrent("a.csv b.csv -o out", "a.csv a.csv -o out", busy: ["busy"]),
  )
}

fn check_suggestions(folder: Str, tables: Tables, given: audit.Files, origins: [Origin]) {
  for line in read_lines("{folder}/repairs.csv") {
    expected = given.names.find(line["column"])
      .map(column => tables.suggested_repair(origins, column, line["came_back_as"]))
    expect line["suggestion"] == if expected is some(some(text)) { "[{text}]" } else { "" }
  }
}

fn check_folder(folder: Str, summary: Str, tables: Tables, given: audit.Files, origins: [Origin]) {
  text = read_file("{folder}/restored.csv") else panic("restored.csv is missing")
  restored = csv.rows(text.trim_prefix("sep=,\n"), ',')
  expect restored[1..] == audit.restored_rows(tables, given, origins)

  edits = read_lines("{folder}/edits.csv")
  expect audit.replayed(given.original, edits) == restored
  expect edits.all(line => audit.quotes_its_row(line, given, origins))

  expect read_lines("{folder}/undone.csv").map(line => audit.undone_columns.map(name => line[name]))
    == audit.undone_rows(tables, given, origins)
  check_suggestions(folder, tables, given, origins)

  held_rows = made_up.indexes(origins.size).filter(row => tables.origin(row) is :undecided)
  expect read_lines("{folder}/held.csv").map(line => (line["returned_row"], line["decision"]))
    == held_rows.map(row => ("{row + 2}", audit.decision(origins[row])))

  matched = origins.count(origin => origin is :original(_))
  added = origins.count(origin => origin is :new)
  removed = edits.count(line => line["change"] == "row removed")
  waiting = origins.count(origin => origin is :undecided)
  edited = edits.count(line => line["change"] == "cell edited")
  expect summary.contains(": {matched} matched, {added} added, {removed} removed, {waiting} held\n")
  expect summary.contains(
    "Cells: {edited} edited, {read_lines("{folder}/undone.csv").size} restored\n"
  )
}

test "the five files agree with each other and the model, as rows are decided" (
  seed: u64,
  reshaping: audit.Reshaping,
) with scenarios {
  var rng = random.new(seed)
  tables = made_up.tables(edit rng)
  given = audit.files(tables, reshaping)
  key = tables.key.map(column => "-k c{column}").join(" ")
  sent = "sep=,\n" + audit.text(given.original, ',')
  back = "sep=;\n" + audit.text(given.returned, ';')
  with_files(sent, back, () => {
    var origins = made_up.indexes(tables.returned.size).map(row => tables.origin(row))
    for round in 0..3 {
      decisions = if round == 0 { "" } else { " -d filled.csv" }
      outcome = run_command("a.csv b.csv {key} -o out{round}{decisions}")
      expect outcome.stderr == ""
        and outcome.exit_code == if origins.has(:undecided) { 1 } else { 0 }
      check_folder("out{round}", outcome.stdout, tables, given, origins)
      if outcome.exit_code == 0 { break }

      // Only the new decisions are filled in, so the earlier ones have to be carried over.
      before = copy origins
      audit.decide_some(edit rng, tables.originals.size, edit origins)
      held_rows = made_up.indexes(origins.size).filter(row => tables.origin(row) is :undecided)
      fill_in("out{round}/held.csv", held_rows.map(row => if before[row] is :undecided {
        audit.decision(origins[row])
      } else {
        ""
      }))
    }
  })
}

test "repairs change just their cells as the model says, and can be made a few at a time" (
  seed: u64,
  reshaping: audit.Reshaping,
) with scenarios {
  var rng = random.new(seed)
  tables = made_up.tables(edit rng)
  given = audit.files(tables, reshaping)
  origins = made_up.indexes(tables.returned.size).map(row => tables.origin(row))
  typed = audit.typed_cells(tables, given, origins)
  command = "a.csv b.csv {tables.key.map(column => "-k c{column}").join(" ")}"
  sent = "sep=,\n" + audit.text(given.original, ',')
  back = "sep=;\n" + audit.text(given.returned, ';')
  with_files(sent, back, () => {
    exit_code = run_command("{command} -o out0").exit_code
    inputs = held.fingerprint(sheet.read(sent), sheet.read(back))
    warned = read_lines("out0/repairs.csv").map(line => line["cell"])
    var written = Map<Text, Text>(), texts = audit.Repairs()
    for round in 1..=3 {
      // The last list is passed on, with lines added for a few more cells.
      var list = read_list("out{round - 1}/repairs.csv")
      for cell in typed {
        if written.has(cell) or rng.below(4) > 0 { continue }
        if rng.below(4) > 0 { texts[cell] = made_up.any_cell(edit rng) }
        written[cell] = texts.get(cell).map(text => "[{text}]") else "keep"
        list.push([cell, written[cell], "", "", "", "", "", "", inputs])
      }

      write_file("p.csv", audit.text(list, ';'))
      outcome = run_command("{command} --repairs p.csv -o out{round}")
      if audit.has_key_clash(tables, given, origins, texts) {
        expect outcome.exit_code == 2 and outcome.stderr.contains("would have the same key")
        break
      }

      expect outcome.stderr == "" and outcome.exit_code == exit_code
      restored = csv.rows(read_file("out{round}/restored.csv")?.trim_prefix("sep=,\n") else "", ',')
      expect restored[1..] == audit.restored_rows(tables, given, origins, texts)
      edits = read_lines("out{round}/edits.csv")
      expect audit.replayed(given.original, edits) == restored
      for name in ["undone.csv", "held.csv"] {
        expect read_file("out{round}/{name}") == read_file("out0/{name}")
      }

      expect read_list("out{round}/repairs.csv")[1..].map(row => row[..2].join(";"))
        == typed
          .filter(cell => warned.has(cell) or written.has(cell))
          .map(cell => "{cell};{written.get(cell) else ""}")

      check_suggestions("out{round}", tables, given, origins)

      // Each open cell has a warning in edits.csv, and no other cell does.
      expect edits.sum(
        line => line["warning"].count("may be damaged") + line["warning"].count("could have")
      ) == warned.count(cell => not written.has(cell))
      expect outcome.stdout.contains(
        "Repairs: {texts.size} made, {written.size - texts.size} kept\n"
      )
      expect outcome.stdout.contains(
        "Cells: {edits.count(line => line["change"] == "cell edited")} edited"
      )
    }
  })
}
