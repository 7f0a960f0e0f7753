// The lists that go with the restored file.
import csv
import ./columns { Aligned }
import ./grouping
import ./matching { Matching }
import ./repairs { Place, Repairs }
import ./restore { Cell, Fate, NewRow, Restored }
import ./sheet { cell_text }
import ./warnings

// All that a run has worked out. The lists take the returned copy's `separator`, since the editors'
// spreadsheets understand it.
pub data Comparison {
  both: Aligned,
  key: List<Size>,
  matching: Matching,
  restored: Restored,  // The repairs have been made in this.
  repairs: Repairs = Map(),
  separator: csv.Separator,
}

pub fn Comparison.held_count(self) -> Int {
  @matching.pairing.origins.count(origin => origin is :undecided)
}

// The new column names, the edited cells and the new rows' cells, as they came back. So repairs
// make no difference to them.
pub fn Comparison.typed_texts(self) -> List<Text> {
  var texts = @both.edits.filter_map(change => match change {
    :added(name) | :renamed(_, name) => Text(name)
    :removed(_) => none
  })

  for row, returned in @both.returned {
    for column, cell in returned.cells {
      if repairs.is_typed(@matching.pairing, @restored, Place { row, column }) { texts.push(cell) }
    }
  }

  texts
}

// The lists are read in spreadsheets too, so a cell that's quoted from either file is in a :codes
// column. It then gets an apostrophe if it could be damaged again or run as a formula.
pub fn Comparison.start_list(self, columns: [(Str, csv.ColumnFormat)]) -> csv.Writer {
  var writer = csv.Writer.for_people(@separator, columns.map(column => column.1))
  writer.write_row(columns.map(column => Text(column.0)))
  writer
}

pub fn Comparison.key_text(self, cells: [Text]) -> Text { grouping.key_of(cells, @key).join(" | ") }
pub fn row_text(cells: [Text]) -> Text { cells.join(" | ") }

// One line of the list of edits.
data Edit {
  change: Str,
  original_row: Text = "",
  returned_row: Text = "",
  key: Text = "",
  column: Text = "",
  before: Text = "",
  after: Text = "",
  warning: Text = "",
}

// Whether the line has the row's number, the column's name, and the cell before and after.
spec fn Edit.is_of_cell(self, both: Aligned, at: Int, column: Int, cell: Cell) -> Bool {
  opaque
  @change == "cell edited"
    and both.originals.get(at) is some(original)
    and @original_row == signed_decimal(original.number)
    and both.columns.get(column) is some(place)
    and @column == place.name
    and @before == cell_text(both.originals, at, column)
    and @after == cell.text
}

spec fn Edit.is_of_removal(self, both: Aligned, at: Int) -> Bool {
  opaque
  @change == "row removed"
    and both.originals.get(at) is some(original)
    and @original_row == signed_decimal(original.number)
}

spec fn Edit.is_of_addition(self, both: Aligned, added: NewRow) -> Bool {
  opaque
  @change == "row added"
    and both.returned.get(added.returned_row) is some(returned)
    and @returned_row == signed_decimal(returned.number)
}

spec fn lists_edits_to(edits: [Edit], both: Aligned, at: Int, fate: Fate) -> Bool {
  match fate {
    :merged(_, cells) => every column, cell in cells {
      if cell.verdict is :edited {
        any line in edits { line.is_of_cell(both, at, column, cell) }
      }
    }
    :held => true
    :removed => any line in edits { line.is_of_removal(both, at) }
  }
}

fn Comparison.edits(self) -> List<Edit> {
  // Every edited cell, removed row and added row has a line.
  claim every at, fate in @restored.fates { lists_edits_to(result, @both, at, fate) }
  claim every row in @restored.added {
    any line in result { line.is_of_addition(@both, row) }
  }

  // Those and the changes to the columns are all the lines that there are.
  claim result.size
    == @both.edits.size + @restored.fates.sum(fate => count_edits(fate)) + @restored.added.size

  var edits = @both.edits.map(change => match change {
    :added(name) => Edit { change: "column added", column: name }
    :removed(name) => Edit { change: "column removed", column: name }
    :renamed(from, to) => Edit { change: "column renamed", column: to, before: from, after: to }
  })

  for at, fate in @restored.fates {
    invariant every done, earlier in @restored.fates[..at] {
      lists_edits_to(edits, @both, done, earlier)
    }

    invariant edits.size
      == @both.edits.size + @restored.fates[..at].sum(earlier => count_edits(earlier))

    edits.append(@edits_to(at, fate))
  }

  edits + @restored.added.map(row => @addition(row))
}

spec fn count_edits(fate: Fate) -> Int {
  match fate {
    :merged(_, cells) => cells.count(cell => cell.verdict is :edited)
    :held => 0
    :removed => 1
  }
}

fn Comparison.edits_to(self, at: Size, fate: Fate) -> List<Edit> {
  claim lists_edits_to(result, @both, at, fate) and result.size == count_edits(fate)

  original = @both.originals[at]
  base = Edit { change: "", original_row: "{original.number}", key: @key_text(original.cells) }
  var edits = List<Edit>()
  match fate {
    :merged(row, cells) => for column, cell in cells {
      if cell.verdict is not :edited { continue }
      edits.push(Edit {
        ..base,
        change: "cell edited",
        returned_row: "{@both.returned[row].number}",
        column: @both.columns[column].name,
        before: original.cells[column],
        after: cell.text,
        warning: @warning(Place { row, column }, original.cells[column]) else "",
      })
    }
    :held => {}
    :removed => edits.push(Edit { ..base, change: "row removed", before: row_text(original.cells) })
  }

  edits
}

fn Comparison.addition(self, added: NewRow) -> Edit {
  claim result.is_of_addition(@both, added)

  Edit {
    change: "row added",
    returned_row: "{@both.returned[added.returned_row].number}",
    key: @key_text(added.cells),
    after: row_text(added.cells),
    warning: @new_row_warnings(added.returned_row).join(", "),
  }
}

// A cell that has been repaired or kept has none.
fn Comparison.warning(self, place: Place, before: Str) -> Text? {
  if @repairs.has(place) { return none }
  cell = @both.returned[place.row].cells[place.column]
  warnings.warning(before, cell, @restored.findings[place.column])
}

fn Comparison.new_row_warnings(self, row: Size) -> List<Text> {
  var all = List<Text>()
  for column in 0..@both.columns.size {
    warning = @warning(Place { row, column }, "") else continue
    all.push("{@both.columns[column].name} {warning}")
  }

  all
}

pub fn Comparison.warning_count(self) -> Int { @edits().count(line => not line.warning.is_empty()) }

pub fn Comparison.edits_list(self) -> Text {
  var list = @start_list([
    ("change", :general),
    ("original_row", :general),
    ("returned_row", :general),
    ("key", :codes),
    ("column", :words),
    ("before", :codes),
    ("after", :codes),
    ("warning", :general),
  ])
  for line in @edits() {
    list.write_row([
      Text(line.change),
      line.original_row,
      line.returned_row,
      line.key,
      line.column,
      line.before,
      line.after,
      line.warning,
    ])
  }

  list.take_text()
}

pub fn Comparison.undone_list(self) -> Text {
  var list = @start_list([
    ("original_row", :general),
    ("returned_row", :general),
    ("key", :codes),
    ("column", :words),
    ("came_back_as", :codes),
    ("restored_to", :codes),
    ("damage", :general),
  ])
  for at, fate in @restored.fates {
    :merged(row, cells) = fate else continue
    original = @both.originals[at]
    returned = @both.returned[row]
    for column, cell in cells {
      :damaged(conversion) = cell.verdict else continue
      list.write_row([
        "{original.number}",
        "{returned.number}",
        @key_text(original.cells),
        @both.columns[column].name,
        returned.cells[column],
        cell.text,
        Text(conversion.damage().description),
      ])
    }
  }

  list.take_text()
}
