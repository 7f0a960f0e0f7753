// The list of the edited and new cells that may still be damaged, for a person to mend.
import csv
import ./address { address }
import ./columns { Aligned }
import ./comparison { Comparison }
import ./inference { Trip }
import ./lists
import ./passed_back
import ./repairs { Place, Repair }
import ./restore { Fate }
import ./sheet { cell_text }
import ./suggestions { Precedents }
import ./warnings

// The suggestion and the warning are about the cell as it came back, even once it's repaired.
pub data Line {
  cell: Text,
  repair: Repair?,
  suggestion: Text?,
  came_back_as: Text,
  before: Text,
  key: Text,
  column: Text,
  warning: Text?,
}

// The lines go by the returned copy's rows, and then its columns.
pub fn lines(comparison: Comparison) -> List<Line> {
  both = comparison.both
  pairing = comparison.matching.pairing
  var columns = List<(Size, Size)>()
  for column, each in both.columns {
    if each.in_returned is some(in_returned) { columns.push((in_returned, column)) }
  }

  columns.sort()
  var all = List<Line>(), precedents = Map<Size, Precedents>()
  for row, returned in both.returned {
    original = match pairing.origins[row] {
      :original(at) => both.originals.get(at)
      :new => none
      :undecided | :dropped => continue
    }

    for (in_returned, column) in columns {
      place = Place { row, column }
      if not repairs.is_edited_or_new(pairing, comparison.restored, place) { continue }
      before = if original is some(sent) { sent.cells[column][..] } else { "" }
      cell = returned.cells[column]
      warning = warnings.warning(before, cell, comparison.restored.findings[column])
      repair = comparison.repairs.get(place)
      if warning is none and repair is none { continue }
      all.push(Line {
        cell: address(in_returned, returned.number),
        repair,
        suggestion: precedents
          .get_or_insert_by(column, () => precedents_in(comparison, column))
          .suggest(cell),
        came_back_as: cell,
        before,
        key: comparison.key_text((original else returned).cells),
        column: both.columns[column].name,
        warning,
      })
    }
  }

  all
}

fn precedents_in(comparison: Comparison, column: Size) -> Precedents {
  Precedents(unedited_in(comparison, column), comparison.restored.findings[column].took_place)
}

// Whether the original row is matched, and its cell in the column made this trip with no edit.
spec fn is_unedited(trip: Trip, both: Aligned, at: Int, fate: Fate, column: Int) -> Bool {
  fate is :merged(row, cells)
    and cells.get(column)?.verdict is some(:intact | :damaged(_))
    and trip.original == cell_text(both.originals, at, column)
    and trip.returned == cell_text(both.returned, row, column)
}

fn unedited_in(comparison: Comparison, column: Size) -> List<Trip> {
  // Other columns, held rows, new rows, edits and repairs have no say.
  claim every trip in result {
    any at, fate in comparison.restored.fates {
      is_unedited(trip, comparison.both, at, fate, column)
    }
  }

  // Every other cell has.
  claim every at, fate in comparison.restored.fates {
    if fate is :merged(_, cells) and cells.get(column)?.verdict is some(:intact | :damaged(_)) {
      any trip in result { is_unedited(trip, comparison.both, at, fate, column) }
    }
  }

  both = comparison.both
  var unedited = List<Trip>()
  for at, fate in comparison.restored.fates {
    if fate is :merged(row, cells) and cells[column].verdict is :intact | :damaged(_) {
      unedited.push(Trip {
        original: both.originals[at].cells[column],
        returned: both.returned[row].cells[column],
      })
    }
  }

  unedited
}

// The brackets keep a spreadsheet from damaging the text.
fn bracketed(text: Str) -> Text { "[{text}]" }

fn repair_text(repair: Repair) -> Text { repair.text.map(bracketed) else "keep" }

const suggestion_column = "suggestion"

const list_columns: [(Str, csv.ColumnFormat)] = [
  (repairs.cell_column, :general),
  (repairs.repair_column, :general),
  (suggestion_column, :general),
  ("came_back_as", :codes),
  ("before", :codes),
  ("key", :codes),
  ("column", :words),
  ("warning", :general),
  (passed_back.inputs_column, :general),
]

fn position_of(name: Str) -> Size {
  list_columns.find_where(column => column.0 == name) else panic("the list has this column")
}

pub fn text(comparison: Comparison, lines: [Line], inputs: Str) -> Text {
  var writer = lists.start(comparison.separator, list_columns)
  repair_at = position_of(repairs.repair_column)
  suggestion_at = position_of(suggestion_column)

  // That writer would put a ' inside [Bern,+41], which would then end up in the repaired cell. So
  // the repair and the suggestion are filled in afterwards. Nothing in brackets runs as a formula.
  var exact = List<csv.Change>()
  for at, line in lines {
    list_row = at + 2  // The header is row 1.
    if line.repair is some(repair) { exact.push(:set(list_row, repair_at, repair_text(repair))) }
    if line.suggestion is some(suggestion) {
      exact.push(:set(list_row, suggestion_at, bracketed(suggestion)))
    }

    writer.write_row([
      line.cell,
      "",
      "",
      line.came_back_as,
      line.before,
      line.key,
      line.column,
      line.warning else "",
      Text(inputs),
    ])
  }

  csv.with_changes(
    writer.take_text(),
    csv.Writer.for_programs(comparison.separator),
    exact,
  ) catch _ {
    panic("these rows have just been written")
  }
}
