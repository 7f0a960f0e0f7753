// Checks the five files of a run against each other and against the model. It reads them as a user
// would, and shares no code with the program.
import csv
import random { Rng }
import ./made_up { Table, Tables, indexes }
import ./pairing { Origin }

pub type Reshaping = same | moved | renamed | removed | added

// The two files, each with its header first, so the row at index 1 is a spreadsheet's row 2.
pub data Files { original: Table, returned: Table, names: List<Text> }

// `names` are those that the tables' columns have in the returned copy.
pub fn files(tables: Tables, reshaping: Reshaping) -> Files {
  var names = indexes(tables.width).map(at => "c{at}")
  var original = [names] + tables.originals
  if reshaping is :renamed and not tables.key.has(0) and tables.width > 1 { names[0] = "renamed" }

  var returned = [names] + tables.returned
  match reshaping {
    :same | :renamed => {}
    :moved => for edit row in returned { row.reverse() }
    :removed => for at, edit row in original { row.insert(0, "gone{at}") }
    :added => for at, edit row in returned {
      row.insert(0, if at % 2 == 0 { "new{at}" } else { "" })
    }
  }

  Files { original, returned, names }
}

pub fn text(rows: Table, separator: csv.Separator) -> Text {
  var all = ""
  for row in rows { csv.add_exact_row(edit all, row, separator) }
  all
}

// A line of a list, by the names of its columns.
pub type Line = Map<Text, Text>

pub fn lines(list: Str) -> List<Line> {
  rows = csv.rows(list, ';')
  rows[1..].map(
    cells => Map.of(indexes(cells.size), at => (rows[0][at], csv.unescape_formula(cells[at])))
  )
}

fn index(line: Line, name: Str) -> Int { (line[name].to_int() else panic("no {name}")) - 1 }

fn place(rows: Table, name: Str) -> Size {
  rows[0].find_where(each => each == name) else panic("there's no column {name}")
}

// Makes the changes that edits.csv lists, with nothing else to go by.
pub fn replayed(original: Table, edits: [Line]) -> Table {
  var rows = copy original, removed = Set<Int>()
  for line in edits {
    match line["change"] {
      "column added" => for at, edit row in rows {
        row.push(if at == 0 { line["column"] } else { "" })
      }
      "column removed" => {
        column = place(rows, line["column"])
        for edit row in rows { _ = row.remove(column) }
      }
      "column renamed" => rows[0][place(rows, line["before"])] = line["after"]
      "cell edited" => {
        edit cell = rows[index(line, "original_row")][place(rows, line["column"])]
        expect cell == line["before"] and cell != line["after"]
        cell = line["after"]
      }
      "row removed" => {
        expect rows[index(line, "original_row")].join(" | ") == line["before"]
        expect removed.add(index(line, "original_row"))
      }
      "row added" => rows.push(line["after"].split_text(" | ").map(cell => Text(cell)))
      else => panic("{line["change"]} isn't a kind of change")
    }
  }

  indexes(rows.size).filter(at => not removed.has(at)).map(at => rows[at])
}

// The cells of a returned row in the order of restored.csv, where an added column comes last.
fn Files.returned_cells(self, row: Size) -> List<Text> {
  added = @returned[0].filter(name => not @names.has(name))
  (@names + added).map(name => @returned[row + 1][place(@returned, name)])
}

// New texts for cells, by their addresses.
pub type Repairs = Map<Text, Text>

// `column` is counted as in restored.csv.
fn Files.address(self, row: Size, column: Size) -> Text {
  name = (@names + @returned[0].filter(each => not @names.has(each)))[column]
  at = place(@returned, name)
  "{"ABCDEF"[at..at + 1]}{row + 2}"
}

fn Files.repaired(self, row: Size, cells: [Text], repairs: Repairs) -> List<Text> {
  indexes(cells.size).map(column => repairs.get(@address(row, column)) else cells[column])
}

// The addresses of the cells that may be repaired, in the returned copy's order.
pub fn edited_or_new_cells(tables: Tables, given: Files, origins: [Origin]) -> List<Text> {
  var all = List<Text>()
  for row, origin in origins {
    cells = given.returned_cells(row)
    repairable = indexes(cells.size).filter(column => match origin {
      :original(at) => cells[column] != (tables.originals[at].get(column) else "")
        and not (column < tables.width and tables.is_restored(origins, row, column))
      :new => true
      :undecided | :dropped => false
    })

    all.append(repairable.map(column => given.address(row, column)).sorted())
  }

  all
}

// Whether one of the repairs changes a key into one that another row of restored.csv has.
pub fn has_key_clash(tables: Tables, given: Files, origins: [Origin], repairs: Repairs) -> Bool {
  before = restored_rows(tables, given, origins).map(row => tables.key.map(column => row[column]))
  after =
    restored_rows(tables, given, origins, repairs).map(row => tables.key.map(column => row[column]))
  indexes(after.size)
    .any(at => after[at] != before[at] and after.count(key => key == after[at]) > 1)
}

// What restored.csv should have below its header.
pub fn restored_rows(
  tables: Tables,
  given: Files,
  origins: [Origin],
  repairs: Repairs = Map(),
) -> Table {
  var rows = Table()
  for at, sent in tables.originals {
    if origins.find(:original(at)) is some(row) {
      var cells = given.returned_cells(row)
      for column, cell in sent {
        if tables.is_restored(origins, row, column) { cells[column] = cell }
      }

      rows.push(given.repaired(row, cells, repairs))
    } else if indexes(origins.size)
        .any(row => origins[row] is :undecided and tables.candidates(row).has(at)) {
      rows.push(sent + List.filled(given.returned[0].size - sent.size, Text()))
    }
  }

  rows + indexes(origins.size)
    .filter(row => origins[row] is :new)
    .map(row => given.repaired(row, given.returned_cells(row), repairs))
}

pub const undone_columns: List<Text> = [
  "original_row", "returned_row", "column", "came_back_as", "restored_to",
]

// What undone.csv should have in those columns.
pub fn undone_rows(tables: Tables, given: Files, origins: [Origin]) -> Table {
  var rows = Table()
  for at, sent in tables.originals {
    row = origins.find(:original(at)) else continue
    for column, name in given.names {
      if not tables.is_restored(origins, row, column) { continue }
      rows.push(["{at + 2}", "{row + 2}", name, tables.returned[row][column], sent[column]])
    }
  }

  rows
}

// Whether a line of edits.csv quotes the returned row that it names.
pub fn quotes_its_row(line: Line, given: Files, origins: [Origin]) -> Bool {
  if line["change"] is not "cell edited" | "row added" { return line["returned_row"].is_empty() }
  row = index(line, "returned_row") - 1
  if line["change"] == "row added" {
    return origins[row] is :new and line["after"] == given.returned_cells(row).join(" | ")
  }

  origins[row] == :original(index(line, "original_row") - 1)
    and line["after"] == given.returned[row + 1][place(given.returned, line["column"])]
}

// Settles some of the undecided rows, in ways that the program has to accept.
pub fn decide_some(edit rng: Rng, original_count: Size, edit origins: List<Origin>) {
  for row in 0..origins.size {
    if origins[row] is not :undecided { continue }
    free =
      indexes(original_count).map(at => Origin.original(at)).filter(each => not origins.has(each))
    choices = free + [:undecided, :undecided, :new, :dropped]
    origins[row] = choices[rng.below(choices.size)]
  }
}

pub fn decision(origin: Origin) -> Text {
  match origin {
    :undecided => ""
    :original(at) => "{at + 2}"
    :new => "new"
    :dropped => "drop"
  }
}
