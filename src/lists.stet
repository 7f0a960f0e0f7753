// What the four lists have in common. They're written by edit_list.stet, undone_list.stet,
// held.stet and repair_list.stet.
import csv

// The lists are read in spreadsheets too, so a cell that's quoted from either file is in a :codes
// column. It then gets an apostrophe if it could be damaged again or run as a formula.
pub fn start(separator: csv.Separator, columns: [(Str, csv.ColumnFormat)]) -> csv.Writer {
  var writer = csv.Writer.for_people(separator, columns.map(column => column.1))
  writer.write_row(columns.map(column => Text(column.0)))
  writer
}

pub fn row_text(cells: [Text]) -> Text { cells.join(" | ") }
