// Runs the command on made-up tables, and compares all that it writes with the model.
import csv
import random
import server/scenarios { read_file, run_command, write_file }
import ../audit
import ../made_up { Tables }
import ../main { with_files }
import ../pairing { Origin }
import ../passed_back
import ../sheet
import ./helpers { fill_in, read_lines, read_list }

fn check_suggestions(folder: Str, tables: Tables, given: audit.Files, origins: [Origin]) {
  for line in read_lines("{folder}/repairs.csv") {
    expected = given.names.find(line["column"])
      .map(column => tables.suggested_repair(origins, column, line["came_back_as"]))
    expect line["suggestion"] == if expected is some(some(text)) { "[{text}]" } else { "" }
  }
}

fn check_folder(folder: Str, summary: Str, tables: Tables, given: audit.Files, origins: [Origin]) {
  text = read_file("{folder}/restored.csv") else panic("restored.csv is missing")
  restored = csv.rows(text.trim_prefix("sep=,\n"), ',')
  expect restored[1..] == audit.restored_rows(tables, given, origins)

  edits = read_lines("{folder}/edits.csv")
  expect audit.replayed(given.original, edits) == restored
  expect edits.all(line => audit.quotes_its_row(line, given, origins))

  expect read_lines("{folder}/undone.csv").map(line => audit.undone_columns.map(name => line[name]))
    == audit.undone_rows(tables, given, origins)
  check_suggestions(folder, tables, given, origins)

  held_rows = made_up.indexes(origins.size).filter(row => tables.origin(row) is :undecided)
  expect read_lines("{folder}/held.csv").map(line => (line["returned_row"], line["decision"]))
    == held_rows.map(row => ("{row + 2}", audit.decision(origins[row])))

  matched = origins.count(origin => origin is :original(_))
  added = origins.count(origin => origin is :new)
  removed = edits.count(line => line["change"] == "row removed")
  waiting = origins.count(origin => origin is :undecided)
  edited = edits.count(line => line["change"] == "cell edited")
  expect summary.contains(": {matched} matched, {added} added, {removed} removed, {waiting} held\n")
  expect summary.contains(
    "Cells: {edited} edited, {read_lines("{folder}/undone.csv").size} restored\n"
  )
}

test "the five files agree with each other and the model, as rows are decided" (
  seed: u64,
  reshaping: audit.Reshaping,
) with scenarios {
  var rng = random.new(seed)
  tables = made_up.tables(edit rng)
  given = audit.files(tables, reshaping)
  key = tables.key.map(column => "-k c{column}").join(" ")
  sent = "sep=,\n" + audit.text(given.original, ',')
  back = "sep=;\n" + audit.text(given.returned, ';')
  with_files(sent, back, () => {
    var origins = made_up.indexes(tables.returned.size).map(row => tables.origin(row))
    for round in 0..3 {
      decisions = if round == 0 { "" } else { " -d filled.csv" }
      outcome = run_command("a.csv b.csv {key} -o out{round}{decisions}")
      expect outcome.stderr == ""
        and outcome.exit_code == if origins.has(:undecided) { 1 } else { 0 }
      check_folder("out{round}", outcome.stdout, tables, given, origins)
      if outcome.exit_code == 0 { break }

      // Only the new decisions are filled in, so the earlier ones have to be carried over.
      before = copy origins
      audit.decide_some(edit rng, tables.originals.size, edit origins)
      held_rows = made_up.indexes(origins.size).filter(row => tables.origin(row) is :undecided)
      fill_in("out{round}/held.csv", held_rows.map(row => if before[row] is :undecided {
        audit.decision(origins[row])
      } else {
        ""
      }))
    }
  })
}

test "repairs change just their cells as the model says, and can be made a few at a time" (
  seed: u64,
  reshaping: audit.Reshaping,
) with scenarios {
  var rng = random.new(seed)
  tables = made_up.tables(edit rng)
  given = audit.files(tables, reshaping)
  origins = made_up.indexes(tables.returned.size).map(row => tables.origin(row))
  repairable = audit.edited_or_new_cells(tables, given, origins)
  command = "a.csv b.csv {tables.key.map(column => "-k c{column}").join(" ")}"
  sent = "sep=,\n" + audit.text(given.original, ',')
  back = "sep=;\n" + audit.text(given.returned, ';')
  with_files(sent, back, () => {
    exit_code = run_command("{command} -o out0").exit_code
    inputs = passed_back.fingerprint(sheet.read(sent), sheet.read(back))
    warned = read_lines("out0/repairs.csv").map(line => line["cell"])
    var written = Map<Text, Text>(), texts = audit.Repairs()
    for round in 1..=3 {
      // The last list is passed on, with lines added for a few more cells.
      var list = read_list("out{round - 1}/repairs.csv")
      for cell in repairable {
        if written.has(cell) or rng.below(4) > 0 { continue }
        if rng.below(4) > 0 { texts[cell] = made_up.any_cell(edit rng) }
        written[cell] = texts.get(cell).map(text => "[{text}]") else "keep"
        list.push([cell, written[cell], "", "", "", "", "", "", inputs])
      }

      write_file("p.csv", audit.text(list, ';'))
      outcome = run_command("{command} --repairs p.csv -o out{round}")
      if audit.has_key_clash(tables, given, origins, texts) {
        expect outcome.exit_code == 2 and outcome.stderr.contains("would have the same key")
        break
      }

      expect outcome.stderr == "" and outcome.exit_code == exit_code
      restored = csv.rows(read_file("out{round}/restored.csv")?.trim_prefix("sep=,\n") else "", ',')
      expect restored[1..] == audit.restored_rows(tables, given, origins, texts)
      edits = read_lines("out{round}/edits.csv")
      expect audit.replayed(given.original, edits) == restored
      for name in ["undone.csv", "held.csv"] {
        expect read_file("out{round}/{name}") == read_file("out0/{name}")
      }

      expect read_list("out{round}/repairs.csv")[1..].map(row => row[..2].join(";"))
        == repairable
          .filter(cell => warned.has(cell) or written.has(cell))
          .map(cell => "{cell};{written.get(cell) else ""}")

      check_suggestions("out{round}", tables, given, origins)

      // Each open cell has a warning in edits.csv, and no other cell does.
      expect edits.sum(
        line => line["warning"].count("may be damaged") + line["warning"].count("could have")
      ) == warned.count(cell => not written.has(cell))
      expect outcome.stdout.contains(
        "Repairs: {texts.size} made, {written.size - texts.size} kept\n"
      )
      expect outcome.stdout.contains(
        "Cells: {edits.count(line => line["change"] == "cell edited")} edited"
      )
    }
  })
}
