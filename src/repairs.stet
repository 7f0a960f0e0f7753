// Reads a person's repairs to edited and new cells, and makes them.
import ./address { address }
import ./columns { Aligned }
import ./key { key_of }
import ./pairing { Pairing }
import ./passed_back { BadLine, inputs_column, mistake_in }
import ./restore { Cell, Fate, NewRow, Restored }
import ./sheet { Row, Sheet, cell_in, find_row }

pub const cell_column = "cell"
pub const repair_column = "repair"

// A cell of the returned copy, by its positions in `Aligned.returned` and `Aligned.columns`.
pub data Place { row: Size, column: Size }

// `list_row` is where it was asked for. With no `text`, the cell is kept as it came.
pub data Repair { list_row: Size, text: Text? }

pub type Repairs = Map<Place, Repair>

// Whether the cell was edited, or is in a new row. Only those can be repaired.
pub fn is_edited_or_new(pairing: Pairing, restored: Restored, place: Place) -> Bool {
  match pairing.origins[place.row] {
    :original(at) =>
      restored.fates[at] is :merged(_, cells) and cells[place.column].verdict is :edited | :reverted
    :new => true
    :undecided | :dropped => false
  }
}

spec fn names(written: Str, both: Aligned, place: Place) -> Bool {
  both.returned.get(place.row) is some(row)
    and both.columns.get(place.column) is some(column)
    and column.in_returned is some(at)
    and address(at, row.number).equals_no_case_ascii(written)
}

spec fn means(written: Str, repair: Repair) -> Bool {
  match repair.text {
    some(text) => written.bytes == ['['] + text.bytes + [']']
    none => written.equals_no_case_ascii("keep")
  }
}

// Whether this line of the list was made for these `inputs`, and asks for just that repair.
pub spec fn asks_for(
  list: Sheet,
  line: Row,
  inputs: Str,
  both: Aligned,
  place: Place,
  repair: Repair,
) -> Bool {
  opaque
  cell_in(list, line, inputs_column) == inputs
    and cell_in(list, line, cell_column) is some(cell)
    and names(cell.trim(), both, place)
    and cell_in(list, line, repair_column) is some(written)
    and means(written.trim(), repair)
}

pub spec fn is_blank(list: Sheet, line: Row) -> Bool {
  cell_in(list, line, repair_column) is some(written) and written.trim().is_empty()
}

// Whether the place is in a new row, or is a matched row's cell that was found to be edited.
spec fn may_be_named(place: Place, pairing: Pairing, restored: Restored) -> Bool {
  pairing.origins.get(place.row) is some(origin)
    and (origin is :new
      or (origin is :original(at)
        and restored.fates.get(at) is some(:merged(_, cells))
        and cells.get(place.column)?.verdict is some(:edited | :reverted)))
}

pub fn read(
  list: Sheet,
  inputs: Str,
  both: Aligned,
  pairing: Pairing,
  restored: Restored,
) -> Repairs {
  // Each repair is just what a line for these files says, and is to a cell that may be repaired.
  claim if succeeds {
    every place, repair in result {
      may_be_named(place, pairing, restored)
        and any line in list.rows { asks_for(list, line, inputs, both, place, repair) }
    }
  }

  // No line is passed over in silence, or overruled by another.
  claim if succeeds {
    every line in list.rows {
      is_blank(list, line)
        or any place, repair in result { asks_for(list, line, inputs, both, place, repair) }
    }
  }

  (some(cell_at), some(repair_at), some(inputs_at)) = (
    list.column(cell_column),
    list.column(repair_column),
    list.column(inputs_column),
  ) else fail mistake_in(list.header, :no_repair_columns)
  var repairs = Repairs()
  for at, line in list.rows {
    invariant every done in list.rows[..at] {
      is_blank(list, done)
        or any place, repair in repairs { asks_for(list, done, inputs, both, place, repair) }
    }

    written = line.cells[repair_at].trim()
    if written.is_empty() { continue }
    if line.cells[inputs_at] != inputs { fail mistake_in(line, :repaired_for_others) }

    repair = read_repair(line.number, written) else fail mistake_in(line, :no_such_repair)
    place = find_cell(both, line.cells[cell_at].trim()) else fail mistake_in(line, :not_repairable)
    if not is_edited_or_new(pairing, restored, place) { fail mistake_in(line, :not_repairable) }
    if repairs.has(place) { fail mistake_in(line, :repeated) }
    prove asks_for(list, line, inputs, both, place, repair)
    repairs[place] = repair
  }

  repairs
}

fn read_repair(list_row: Size, written: Str) -> Repair? {
  if written.equals_no_case_ascii("keep") { return Repair { list_row, text: none } }
  Repair { list_row, text: try (try written.strip_prefix("[")).strip_suffix("]") }
}

const letters = ascii_set_where(byte => byte.is_letter())

fn find_cell(both: Aligned, written: Str) -> Place? {
  row = try find_row(both.returned, written.trim_start_chars(letters))
  column = try both.columns.find_where(
    each => each.in_returned is some(at)
      and address(at, both.returned[row].number).equals_no_case_ascii(written)
  )
  Place { row, column }
}

spec fn new_text(repairs: Repairs, row: Size, column: Size) -> Text? {
  (try repairs.get(Place { row, column })).text
}

// A repaired cell has exactly its repair's text, and is an edit unless that's the original's.
spec fn are_repaired(
  after: [Cell],
  before: [Cell],
  repairs: Repairs,
  row: Size,
  original: Row,
) -> Bool {
  after.size == before.size and every column, cell in after {
    match new_text(repairs, row, column) {
      some(text) => cell.text == text
        and cell.verdict == if original.cells.get(column) == text { :reverted } else { :edited }
      none => cell == before[column]
    }
  }
}

spec fn is_repaired_fate(
  after: Fate,
  before: Fate,
  repairs: Repairs,
  both: Aligned,
  at: Int,
) -> Bool {
  :merged(row, old_cells) = before else return after == before
  after is :merged(same_row, cells)
    and same_row == row
    and both.originals.get(at) is some(original)
    and are_repaired(cells, old_cells, repairs, row, original)
}

spec fn is_repaired_row(after: NewRow, before: NewRow, repairs: Repairs) -> Bool {
  after.returned_row == before.returned_row
    and after.cells.size == before.cells.size
    and every column, cell in after.cells {
      cell == (new_text(repairs, before.returned_row, column) else before.cells[column])
    }
}

// Whether each repair has been made, and no other cell, row or finding has changed.
pub spec fn is_repaired(
  after: Restored,
  before: Restored,
  repairs: Repairs,
  both: Aligned,
) -> Bool {
  after.findings == before.findings
    and after.fates.size == before.fates.size
    and after.added.size == before.added.size
    and (every at, fate in after.fates {
      is_repaired_fate(fate, before.fates[at], repairs, both, at)
    })
    and every at, row in after.added { is_repaired_row(row, before.added[at], repairs) }
}

pub fn apply(repairs: Repairs, both: Aligned, edit restored: Restored) {
  claim is_repaired(restored, old restored, repairs, both)

  for at, edit fate in restored.fates {
    if edit fate is :merged(row, cells) {
      apply_to_cells(repairs, row, both.originals[at], edit cells)
    }
  }

  for edit row in restored.added { apply_to_row(repairs, edit row) }
}

fn apply_to_cells(repairs: Repairs, row: Size, original: Row, edit cells: List<Cell>) {
  claim are_repaired(cells, old cells, repairs, row, original)

  for column, edit cell in cells {
    if repairs.get(Place { row, column }) is some(Repair { text: some(text), .. }) {
      cell = Cell {
        text,
        verdict: if text == original.cells[column] { :reverted } else { :edited },
      }
    }
  }
}

fn apply_to_row(repairs: Repairs, edit added: NewRow) {
  claim is_repaired_row(added, old added, repairs)

  row = added.returned_row
  for column, edit cell in added.cells {
    if repairs.get(Place { row, column }) is some(Repair { text: some(text), .. }) { cell = text }
  }
}

// Fails at the first repair that changed a key into one that another row has. `restored` has all
// the repairs made, so two rows can swap their keys.
pub fn check_keys(repairs: Repairs, both: Aligned, key: [Size], restored: Restored) {
  if not repairs.any((place, _) => key.has(place.column)) { return }

  var counts = Map<List<Text>, Int>(), keys_by_row = Map<Size, List<Text>>()
  for at, fate in restored.fates {
    match fate {
      :merged(row, cells) => keys_by_row[row] = key.map(column => cells[column].text)
      :held => counts.increment(key_of(both.originals[at].cells, key))
      :removed => {}
    }
  }

  for added in restored.added { keys_by_row[added.returned_row] = key_of(added.cells, key) }
  for _, cells in keys_by_row { counts.increment(cells) }

  for place, repair in repairs {
    text = repair.text else continue
    changes_key = key.has(place.column) and text != both.returned[place.row].cells[place.column]
    if changes_key and counts[keys_by_row[place.row]] > 1 {
      fail BadLine { list_row: repair.list_row, mistake: :shared_key }
    }
  }
}
