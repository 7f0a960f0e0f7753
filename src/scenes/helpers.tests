// What the scenes share: lines that the command prints, and ways to read and fill in its lists.
import csv
import server/scenarios { CommandResult, read_file, write_file }
import ../audit

pub fn refusal(message: Str) -> CommandResult {
  CommandResult { exit_code: 2, stderr: "undamage: {message}\n" }
}

pub fn open_cells(cells: Str, suggested: Int) -> Text {
  "Open in repairs.csv: {cells}, {suggested} with a suggestion. "
    + "Fill in its repair column and run again with --repairs.\n"
}

pub const advice_on_held_rows = """
  The held rows are in held.csv, and their originals are unchanged in restored.csv.
  Fill in its decision column and run again with --decisions, or choose another --key.

  """

pub fn read_list(path: Str) -> List<List<Text>> {
  csv.rows(read_file(path) else panic("{path} is missing"), ';')
}

pub fn read_lines(path: Str) -> List<audit.Line> {
  audit.lines(read_file(path) else panic("{path} is missing"))
}

// Gives each line's cell, repair and suggestion.
pub fn read_repairs(folder: Str) -> List<Text> {
  read_list("{folder}/repairs.csv")[1..].map(row => row[..3].join(";"))
}

// Copies a held.csv or a repairs.csv to filled.csv, with a decision or a repair for each line. Both
// lists take those in their second column. An empty answer leaves its line as it is.
pub fn fill_in(path: Str, answers: [Text]) {
  var rows = read_list(path), text = ""
  for at, answer in answers {
    if not answer.is_empty() { rows[at + 1][1] = answer }
  }

  for row in rows { csv.add_exact_row(edit text, row, ';') }
  write_file("filled.csv", text)
}

// Writes p.csv, with each line's cell and repair, for the files whose fingerprint is `inputs`.
pub fn write_repairs(inputs: Str, lines: [Text]) {
  write_file("p.csv", "cell;repair;inputs\n" + lines.map(line => "{line};{inputs}\n").join(""))
}
