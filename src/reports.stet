// The lists that go with the restored file.
import csv
import ./columns { Aligned }
import ./grouping
import ./matching { Matching }
import ./restore { Restored }
import ./sheet { Row }
import ./warnings

// All that a run has worked out. The lists take the returned copy's `separator`, since the editors'
// spreadsheets understand it.
pub data Comparison {
  both: Aligned,
  key: List<Size>,
  matching: Matching,
  restored: Restored,
  separator: csv.Separator,
}

pub fn Comparison.held_count(self) -> Int {
  @matching.pairing.origins.count(origin => origin is :undecided)
}

// The lists are read in spreadsheets too, so a cell that's quoted from either file is in a :codes
// column. It then gets an apostrophe if it could be damaged again or run as a formula.
pub fn Comparison.start_list(self, columns: [(Str, csv.ColumnFormat)]) -> csv.Writer {
  var writer = csv.Writer.for_people(@separator, columns.map(column => column.1))
  writer.write_row(columns.map(column => Text(column.0)))
  writer
}

pub fn Comparison.key_text(self, row: Row) -> Text { grouping.key_of(row, @key).join(" | ") }
pub fn row_text(row: Row) -> Text { row.cells.join(" | ") }

// One line of the list of edits.
data Edit {
  change: Str,
  original_row: Text = "",
  returned_row: Text = "",
  key: Text = "",
  column: Text = "",
  before: Text = "",
  after: Text = "",
  warning: Text = "",
}

fn Comparison.edits(self) -> List<Edit> {
  var edits = @both.edits.map(change => match change {
    :added(name) => Edit { change: "column added", column: name }
    :removed(name) => Edit { change: "column removed", column: name }
    :renamed(from, to) => Edit { change: "column renamed", column: to, before: from, after: to }
  })

  for at, fate in @restored.fates {
    original = @both.originals[at]
    base = Edit { change: "", original_row: "{original.number}", key: @key_text(original) }
    match fate {
      :merged(row, cells) => for column, cell in cells {
        if cell.verdict is not :edited { continue }
        edits.push(Edit {
          ..base,
          change: "cell edited",
          returned_row: "{@both.returned[row].number}",
          column: @both.columns[column].name,
          before: original.cells[column],
          after: cell.text,
          warning: warnings.warning(original.cells[column], cell.text, @restored.findings[column])
            else "",
        })
      }
      :held => {}
      :removed => edits.push(Edit { ..base, change: "row removed", before: row_text(original) })
    }
  }

  for row in @restored.added {
    edits.push(Edit {
      change: "row added",
      returned_row: "{row.number}",
      key: @key_text(row),
      after: row_text(row),
      warning: @new_row_warnings(row).join(", "),
    })
  }

  edits
}

fn Comparison.new_row_warnings(self, row: Row) -> List<Text> {
  var all = List<Text>()
  for column, cell in row.cells {
    warning = warnings.warning("", cell, @restored.findings[column]) else continue
    all.push("{@both.columns[column].name} {warning}")
  }

  all
}

pub fn Comparison.warning_count(self) -> Int { @edits().count(line => not line.warning.is_empty()) }

pub fn Comparison.edits_list(self) -> Text {
  var list = @start_list([
    ("change", :general),
    ("original_row", :general),
    ("returned_row", :general),
    ("key", :codes),
    ("column", :words),
    ("before", :codes),
    ("after", :codes),
    ("warning", :general),
  ])
  for line in @edits() {
    list.write_row([
      Text(line.change),
      line.original_row,
      line.returned_row,
      line.key,
      line.column,
      line.before,
      line.after,
      line.warning,
    ])
  }

  list.take_text()
}

pub fn Comparison.undone_list(self) -> Text {
  var list = @start_list([
    ("original_row", :general),
    ("returned_row", :general),
    ("key", :codes),
    ("column", :words),
    ("came_back_as", :codes),
    ("restored_to", :codes),
    ("damage", :general),
  ])
  for at, fate in @restored.fates {
    :merged(row, cells) = fate else continue
    original = @both.originals[at]
    returned = @both.returned[row]
    for column, cell in cells {
      :damaged(conversion) = cell.verdict else continue
      list.write_row([
        "{original.number}",
        "{returned.number}",
        @key_text(original),
        @both.columns[column].name,
        returned.cells[column],
        cell.text,
        Text(conversion.damage().description),
      ])
    }
  }

  list.take_text()
}
