// Finds a row that a spreadsheet didn't split into cells. One that expects semicolons keeps each
// line of a comma file in column A, and may then save it in quotes, as one cell.
import csv
import ./columns { Aligned }
import ./sheet { Row, Sheet }

// Returns the number of the first such row in the returned copy.
pub fn first_row(returned: Sheet, both: Aligned) -> Size? {
  if returned.header.cells.size < 2 { return none }
  column = try both.columns.find_where(each => each.in_returned == 0)

  // A text that was sent out in that column only happens to look like a row.
  sent = Set.of(both.originals.map(row => row.cells[column]))
  returned.rows.first_where(
    row => looks_unsplit(row, returned.separator) and not sent.has(row.cells[0])
  )?.number
}

fn looks_unsplit(row: Row, separator: csv.Separator) -> Bool {
  if row.cells[1..].any(cell => not cell.is_empty()) { return false }

  // Text that isn't CSV is just a cell.
  inner = csv.rows(row.cells[0], separator) catch _ { return false }
  inner is [cells] and cells.size == row.cells.size
}
