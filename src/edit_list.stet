// The list of the real edits, edits.csv.
import ./columns { Aligned }
import ./comparison { Comparison }
import ./lists { row_text }
import ./repairs { Place }
import ./restore { Cell, Fate, NewRow }
import ./sheet { cell_text }
import ./warnings

// One line of the list of edits.
data Edit {
  change: Str,
  original_row: Text = "",
  returned_row: Text = "",
  key: Text = "",
  column: Text = "",
  before: Text = "",
  after: Text = "",
  warning: Text = "",
}

// Whether the line has the row's number, the column's name, and the cell before and after.
spec fn Edit.is_of_cell(self, both: Aligned, at: Int, column: Int, cell: Cell) -> Bool {
  opaque
  @change == "cell edited"
    and both.originals.get(at) is some(original)
    and @original_row == signed_decimal(original.number)
    and both.columns.get(column) is some(place)
    and @column == place.name
    and @before == cell_text(both.originals, at, column)
    and @after == cell.text
}

spec fn Edit.is_of_removal(self, both: Aligned, at: Int) -> Bool {
  opaque
  @change == "row removed"
    and both.originals.get(at) is some(original)
    and @original_row == signed_decimal(original.number)
}

spec fn Edit.is_of_addition(self, both: Aligned, added: NewRow) -> Bool {
  opaque
  @change == "row added"
    and both.returned.get(added.returned_row) is some(returned)
    and @returned_row == signed_decimal(returned.number)
}

spec fn lists_edits_to(edits: [Edit], both: Aligned, at: Int, fate: Fate) -> Bool {
  match fate {
    :merged(_, cells) => every column, cell in cells {
      if cell.verdict is :edited {
        any line in edits { line.is_of_cell(both, at, column, cell) }
      }
    }
    :held => true
    :removed => any line in edits { line.is_of_removal(both, at) }
  }
}

fn lines(comparison: Comparison) -> List<Edit> {
  // Every edited cell, removed row and added row has a line.
  claim every at, fate in comparison.restored.fates {
    lists_edits_to(result, comparison.both, at, fate)
  }

  claim every row in comparison.restored.added {
    any line in result { line.is_of_addition(comparison.both, row) }
  }

  // Those and the changes to the columns are all the lines that there are.
  claim result.size
    == comparison.both.edits.size
      + comparison.restored.fates.sum(fate => count_edits(fate))
      + comparison.restored.added.size

  both = comparison.both
  restored = comparison.restored
  var edits = both.edits.map(change => match change {
    :added(name) => Edit { change: "column added", column: name }
    :removed(name) => Edit { change: "column removed", column: name }
    :renamed(from, to) => Edit { change: "column renamed", column: to, before: from, after: to }
  })

  for at, fate in restored.fates {
    invariant every done, earlier in restored.fates[..at] {
      lists_edits_to(edits, both, done, earlier)
    }

    invariant edits.size
      == both.edits.size + restored.fates[..at].sum(earlier => count_edits(earlier))

    edits.append(edits_to(comparison, at, fate))
  }

  edits + restored.added.map(row => addition(comparison, row))
}

spec fn count_edits(fate: Fate) -> Int {
  match fate {
    :merged(_, cells) => cells.count(cell => cell.verdict is :edited)
    :held => 0
    :removed => 1
  }
}

fn edits_to(comparison: Comparison, at: Size, fate: Fate) -> List<Edit> {
  claim lists_edits_to(result, comparison.both, at, fate) and result.size == count_edits(fate)

  original = comparison.both.originals[at]
  base = Edit {
    change: "",
    original_row: "{original.number}",
    key: comparison.key_text(original.cells),
  }

  var edits = List<Edit>()
  match fate {
    :merged(row, cells) => for column, cell in cells {
      if cell.verdict is not :edited { continue }
      edits.push(Edit {
        ..base,
        change: "cell edited",
        returned_row: "{comparison.both.returned[row].number}",
        column: comparison.both.columns[column].name,
        before: original.cells[column],
        after: cell.text,
        warning: warning_at(comparison, Place { row, column }, original.cells[column]) else "",
      })
    }
    :held => {}
    :removed => edits.push(Edit { ..base, change: "row removed", before: row_text(original.cells) })
  }

  edits
}

fn addition(comparison: Comparison, added: NewRow) -> Edit {
  claim result.is_of_addition(comparison.both, added)

  Edit {
    change: "row added",
    returned_row: "{comparison.both.returned[added.returned_row].number}",
    key: comparison.key_text(added.cells),
    after: row_text(added.cells),
    warning: new_row_warnings(comparison, added.returned_row).join(", "),
  }
}

// A cell that has been repaired or kept has none.
fn warning_at(comparison: Comparison, place: Place, before: Str) -> Text? {
  if comparison.repairs.has(place) { return none }
  cell = comparison.both.returned[place.row].cells[place.column]
  warnings.warning(before, cell, comparison.restored.findings[place.column])
}

fn new_row_warnings(comparison: Comparison, row: Size) -> List<Text> {
  var all = List<Text>()
  for column in 0..comparison.both.columns.size {
    warning = warning_at(comparison, Place { row, column }, "") else continue
    all.push("{comparison.both.columns[column].name} {warning}")
  }

  all
}

pub fn warning_count(comparison: Comparison) -> Int {
  lines(comparison).count(line => not line.warning.is_empty())
}

pub fn text(comparison: Comparison) -> Text {
  var list = lists.start(comparison.separator, [
    ("change", :general),
    ("original_row", :general),
    ("returned_row", :general),
    ("key", :codes),
    ("column", :words),
    ("before", :codes),
    ("after", :codes),
    ("warning", :general),
  ])
  for line in lines(comparison) {
    list.write_row([
      Text(line.change),
      line.original_row,
      line.returned_row,
      line.key,
      line.column,
      line.before,
      line.after,
      line.warning,
    ])
  }

  list.take_text()
}
