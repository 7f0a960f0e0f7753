// Reads a person's repairs to edited and new cells, and makes them.
import ./address { address }
import ./columns { Aligned }
import ./grouping { key_of }
import ./pairing { Pairing }
import ./restore { Cell, Fate, Restored }
import ./sheet { Row, Sheet, find_row }

pub const cell_column = "cell"
pub const repair_column = "repair"
pub const inputs_column = "inputs"

// A cell of the returned copy, by its row's number and its position in `Aligned.columns`.
pub data Place { row_number: Size, column: Size }

// `list_row` is where it was asked for. With no `text`, the cell is kept as it came.
pub data Repair { list_row: Size, text: Text? }

pub type Repairs = Map<Place, Repair>

pub table Mistake | message: Str {
  no_columns      | "it needs the columns cell, repair and inputs, as repairs.csv has"
  other_inputs    | "this was repaired for other files, or they have changed since"
  no_such_repair  | "a repair is \"keep\" or text in brackets, such as [0441234567]"
  not_typed       | "cell isn't the address of an edited cell, or of a cell in a new row"
  repeated        | "that cell has been repaired or kept already"
  shared_key      | "two rows of restored.csv would have the same key"
}

// `row` is in the list of repairs.
pub data BadRepair { row: Size, mistake: Mistake }

// Whether the returned row's cell was edited, or is in a new row. Only those can be repaired.
pub fn is_typed(pairing: Pairing, restored: Restored, row: Size, column: Size) -> Bool {
  match pairing.origins[row] {
    :original(at) =>
      restored.fates[at] is :merged(_, cells) and cells[column].verdict is :edited | :reverted
    :new => true
    :undecided | :dropped => false
  }
}

pub fn read(
  list: Sheet,
  inputs: Str,
  both: Aligned,
  pairing: Pairing,
  restored: Restored,
) -> Repairs {
  (some(cell_at), some(repair_at), some(inputs_at)) = (
    list.column(cell_column),
    list.column(repair_column),
    list.column(inputs_column),
  ) else fail mistake_in(list.header, :no_columns)
  var repairs = Repairs()
  for line in list.rows {
    written = line.cells[repair_at].trim()
    if written.is_empty() { continue }
    if line.cells[inputs_at] != inputs { fail mistake_in(line, :other_inputs) }

    repair = read_repair(line.number, written) else fail mistake_in(line, :no_such_repair)
    (row, column) =
      find_cell(both, line.cells[cell_at].trim()) else fail mistake_in(line, :not_typed)
    if not is_typed(pairing, restored, row, column) { fail mistake_in(line, :not_typed) }
    place = Place { row_number: both.returned[row].number, column }
    if repairs.has(place) { fail mistake_in(line, :repeated) }
    repairs[place] = repair
  }

  repairs
}

fn mistake_in(line: Row, mistake: Mistake) -> BadRepair { BadRepair { row: line.number, mistake } }

fn read_repair(list_row: Size, written: Str) -> Repair? {
  if written.equals_no_case_ascii("keep") { return Repair { list_row, text: none } }
  Repair { list_row, text: try (try written.strip_prefix("[")).strip_suffix("]") }
}

const letters = ascii_set_where(byte => byte.is_letter())

// Returns the positions of the returned row and of the column.
fn find_cell(both: Aligned, written: Str) -> (Size, Size)? {
  row = try find_row(both.returned, written.trim_start_chars(letters))
  column = try both.columns.find_where(
    each => each.in_returned is some(at)
      and address(at, both.returned[row].number).equals_no_case_ascii(written)
  )
  (row, column)
}

pub fn apply(repairs: Repairs, both: Aligned, edit restored: Restored) {
  for at, edit fate in restored.fates {
    if edit fate is :merged(row, cells) {
      apply_to_cells(repairs, both.returned[row].number, both.originals[at], edit cells)
    }
  }

  for edit row in restored.added { apply_to_row(repairs, edit row) }
}

fn apply_to_cells(repairs: Repairs, row_number: Size, original: Row, edit cells: List<Cell>) {
  for column, edit cell in cells {
    if repairs.get(Place { row_number, column }) is some(Repair { text: some(text), .. }) {
      cell = Cell {
        text,
        verdict: if text == original.cells[column] { :reverted } else { :edited },
      }
    }
  }
}

fn apply_to_row(repairs: Repairs, edit row: Row) {
  row_number = row.number
  for column, edit cell in row.cells {
    if repairs.get(Place { row_number, column }) is some(Repair { text: some(text), .. }) {
      cell = text
    }
  }
}

// Fails at the first repair that changed a key into one that another row has. `restored` has all
// the repairs made, so two rows can swap their keys.
pub fn check_keys(repairs: Repairs, both: Aligned, key: [Size], restored: Restored) {
  if not repairs.any((place, _) => key.has(place.column)) { return }

  var counts = Map<List<Text>, Int>(), keys_by_number = Map<Size, List<Text>>()
  for at, fate in restored.fates {
    match fate {
      :merged(row, cells) =>
        keys_by_number[both.returned[row].number] = key.map(column => cells[column].text)
      :held => counts.increment(key_of(both.originals[at], key))
      :removed => {}
    }
  }

  for row in restored.added { keys_by_number[row.number] = key_of(row, key) }
  for _, cells in keys_by_number { counts.increment(cells) }

  for place, repair in repairs {
    text = repair.text else continue
    changes_key = key.has(place.column) and text != came_back_as(both, place)
    if changes_key and counts[keys_by_number[place.row_number]] > 1 {
      fail BadRepair { row: repair.list_row, mistake: :shared_key }
    }
  }
}

fn came_back_as(both: Aligned, place: Place) -> Str {
  row = both.returned.partition_point(row => row.number < place.row_number)
  both.returned[row].cells[place.column]
}
