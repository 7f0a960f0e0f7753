// Lines up the columns of the two files, which an editor may have moved, renamed, added or removed.
import ./column_search
import ./sheet { Row, Sheet, cell_text, is_blank_column }

// A column of the restored file, and where it is in each of the two files.
pub data Column { name: Text, in_original: Size?, in_returned: Size?, renamed_from: Text? = none }

pub type ColumnEdit = added(Text) | removed(Text) | renamed(from: Text, to: Text)

// The rows of both files, with one cell for each of `columns`. Those are the original's, in its
// order, and then any that were added.
pub data Aligned {
  columns: List<Column>,
  edits: List<ColumnEdit>,
  originals: List<Row>,
  returned: List<Row>,
}

pub type NoColumnInCommon {}

// Whether `rows` are those of a file, with just the cells at `places`, and empty ones for none.
spec fn are_taken_from(rows: [Row], file_rows: [Row], places: [Size?]) -> Bool {
  rows.size == file_rows.size and every at, row in rows {
    row.number == file_rows[at].number
      and row.cells.size == places.size
      and every column, place in places {
        row.cells[column] == if place is some(from) { cell_text(file_rows, at, from) } else { "" }
      }
  }
}

pub fn align(original: Sheet, returned: Sheet) -> Aligned {
  // No cell is altered, or moved to another row.
  claim if succeeds {
    are_taken_from(
      result.originals,
      original.rows,
      result.columns.map(column => column.in_original),
    )
      and are_taken_from(
        result.returned,
        returned.rows,
        result.columns.map(column => column.in_returned),
      )
  }

  // Nothing that came back is left out, and a column that didn't is listed as removed.
  claim if succeeds {
    every at in 0..returned.header.cells.size {
      is_blank_column(returned, at) or any column in result.columns { column.in_returned == at }
    }
  }

  claim if succeeds {
    every at, name in original.header.cells {
      result.edits.has(:removed(name)) or any column in result.columns { column.in_original == at }
    }
  }

  names = original.header.cells
  returned_names = returned.header.cells
  named = column_search.find_by_name(original, returned)
  if named.all(place => place is none) { fail NoColumnInCommon {} }
  places = column_search.with_renamed(original, returned, named)

  var columns = List<Column>(), edits = List<ColumnEdit>()
  for at, name in names {
    if named[at] is not none or original.is_padding(at) {
      columns.push(Column { name, in_original: at, in_returned: named[at] })
    } else if places[at] is some(place) {
      columns.push(Column {
        name: returned_names[place],
        in_original: at,
        in_returned: place,
        renamed_from: name,
      })

      edits.push(:renamed(name, returned_names[place]))
    } else {
      edits.push(:removed(name))
    }
  }

  for at, name in returned_names {
    if columns.any(column => column.in_returned == at) or returned.is_padding(at) { continue }
    columns.push(Column { name, in_original: none, in_returned: at })
    edits.push(:added(name))
  }

  Aligned {
    originals: rearrange(original.rows, columns.map(column => column.in_original)),
    returned: rearrange(returned.rows, columns.map(column => column.in_returned)),
    columns,
    edits,
  }
}

fn rearrange(rows: [Row], places: [Size?]) -> List<Row> {
  claim are_taken_from(result, rows, places)

  rows.map(row => Row {
    number: row.number,
    cells: places.map(place => if place is some(at) { row.cells[at] } else { Text() }),
  })
}
