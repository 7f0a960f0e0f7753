// Tells a copy that a spreadsheet didn't split into columns. One that expects semicolons keeps each
// line of a comma file in column A, and may then save it in quotes, as one cell.
import csv
import ./columns { Aligned }
import ./conversions { Catalog }
import ./sheet { Row, Sheet }

// A line that has a semicolon is split there, and all others are then padded to its width. The last
// name may have been damaged too.
pub fn is_padded(original: Sheet, returned: Sheet) -> Bool {
  sent = original.header.cells[original.header.cells.size - 1]
  back = last_name(returned)

  // A catalog only needs returned texts to learn which years were added to dates. A header that
  // wasn't split is one text, so none of its names became a date.
  forms = Catalog([]).forms(sent)
  forms.any(
    name => back.strip_prefix(name) is some(rest)
      and not rest.is_empty()
      and rest.bytes.all(byte => byte == ';')
  )
}

// With enough padding, a comma file is read with semicolons, and all its names are in one cell.
fn last_name(file: Sheet) -> Text {
  names = file.header.cells
  is_one_cell = file.separator == ';' and names[1..].all(name => name.is_empty())
  if is_one_cell and names.join(";").cut_last(',').1 is some(last) { return last }
  names[names.size - 1]
}

// Returns the number of the copy's first row that was saved as one cell.
pub fn first_row(returned: Sheet, both: Aligned) -> Size? {
  if returned.header.cells.size < 2 { return none }
  column = try both.columns.find_where(each => each.in_returned == 0)

  // A text that was sent out in that column only happens to look like a row.
  sent = Set.of(both.originals.map(row => row.cells[column]))
  returned.rows.first_where(
    row => looks_unsplit(row, returned.separator) and not sent.has(row.cells[0])
  )?.number
}

fn looks_unsplit(row: Row, separator: csv.Separator) -> Bool {
  if row.cells[1..].any(cell => not cell.is_empty()) { return false }

  // A quoted cell begins here. If it has a line break, the rest of it is in the next rows.
  if row.cells[0].contains("{Char(separator)}\"") { return true }

  // Other text that isn't CSV is just a cell.
  inner = csv.rows(row.cells[0], separator) catch _ { return false }
  inner is [cells] and cells.size == row.cells.size
}
