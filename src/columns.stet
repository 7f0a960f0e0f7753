// Lines up the columns of the two files, which an editor may have moved, renamed, added or removed.
import ./conversions { Catalog }
import ./sheet { Row, Sheet, cell_text }

// A column of the restored file, and where it is in each of the two files.
pub data Column { name: Text, in_original: Size?, in_returned: Size? }

pub type ColumnEdit = added(Text) | removed(Text) | renamed(from: Text, to: Text)

// The rows of both files, with one cell for each of `columns`. Those are the original's, in its
// order, and then any that were added.
pub data Aligned {
  columns: List<Column>,
  edits: List<ColumnEdit>,
  originals: List<Row>,
  returned: List<Row>,
}

pub type NoColumnInCommon {}

// Whether `rows` are those of a file, with just the cells at `places`, and empty ones for none.
spec fn are_taken_from(rows: [Row], file_rows: [Row], places: [Size?]) -> Bool {
  rows.size == file_rows.size and every at, row in rows {
    row.number == file_rows[at].number
      and row.cells.size == places.size
      and every column, place in places {
        row.cells[column] == if place is some(from) { cell_text(file_rows, at, from) } else { "" }
      }
  }
}

spec fn is_blank_column(file: Sheet, at: Int) -> Bool {
  opaque
  file.header.cells.get(at) is some(name)
    and name.is_empty()
    and every row in 0..file.rows.size { cell_text(file.rows, row, at).is_empty() }
}

pub fn align(original: Sheet, returned: Sheet) -> Aligned {
  // No cell is altered, or moved to another row.
  claim if succeeds {
    are_taken_from(
      result.originals,
      original.rows,
      result.columns.map(column => column.in_original),
    )
      and are_taken_from(
        result.returned,
        returned.rows,
        result.columns.map(column => column.in_returned),
      )
  }

  // Nothing that came back is left out, and a column that didn't is listed as removed.
  claim if succeeds {
    every at in 0..returned.header.cells.size {
      is_blank_column(returned, at) or any column in result.columns { column.in_returned == at }
    }
  }

  claim if succeeds {
    every at, name in original.header.cells {
      result.edits.has(:removed(name)) or any column in result.columns { column.in_original == at }
    }
  }

  names = original.header.cells
  returned_names = returned.header.cells
  places = find_by_name(names, returned_names)
  if places.all(place => place is none) { fail NoColumnInCommon {} }

  var columns = List<Column>(), edits = List<ColumnEdit>()
  for at, name in names {
    if places[at] is not none or is_padding(original, at) {
      columns.push(Column { name, in_original: at, in_returned: places[at] })
    } else if at < returned_names.size and not places.has(at) and not is_padding(returned, at) {
      columns.push(Column { name: returned_names[at], in_original: at, in_returned: at })
      edits.push(:renamed(name, returned_names[at]))
    } else {
      edits.push(:removed(name))
    }
  }

  for at, name in returned_names {
    if columns.any(column => column.in_returned == at) or is_padding(returned, at) { continue }
    columns.push(Column { name, in_original: none, in_returned: at })
    edits.push(:added(name))
  }

  Aligned {
    originals: rearrange(original.rows, columns.map(column => column.in_original)),
    returned: rearrange(returned.rows, columns.map(column => column.in_returned)),
    columns,
    edits,
  }
}

// Returns where each of `names` is in the returned header, whether intact or damaged. Columns that
// share a name are taken in order.
fn find_by_name(names: [Text], returned_names: [Text]) -> List<Size?> {
  var places = List<Size?>()
  for name in names {
    places.push(find_free(returned_names, places, each => each == name))
  }

  catalog = Catalog(returned_names)
  for at, name in names {
    if places[at] is not none { continue }

    // A byte-order mark that's misread becomes part of the first name.
    outcomes = catalog.outcomes(name) + catalog.outcomes("\u{feff}{name}")
    places[at] =
      find_free(returned_names, places, each => outcomes.any(outcome => outcome.text == each))
  }

  places
}

fn find_free(names: [Text], taken: [Size?], fits: fn(Str) -> Bool) -> Size? {
  for at, name in names {
    if fits(name) and not taken.has(at) { return at }
  }

  none
}

// A column with no name and no contents, as spreadsheets add and drop unasked.
fn is_padding(file: Sheet, at: Size) -> Bool {
  claim if result { is_blank_column(file, at) }

  file.header.cells[at].is_empty() and file.rows.all(row => row.cells[at].is_empty())
}

fn rearrange(rows: [Row], places: [Size?]) -> List<Row> {
  claim are_taken_from(result, rows, places)

  rows.map(row => Row {
    number: row.number,
    cells: places.map(place => if place is some(at) { row.cells[at] } else { Text() }),
  })
}
