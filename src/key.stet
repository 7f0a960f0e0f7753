// The key, which is the columns that identify a row.
import ./columns { Aligned }
import ./sheet { Sheet }

pub fn key_of(cells: [Text], key: [Size]) -> List<Text> { key.map(column => cells[column]) }

pub type NoKey = none_is_unique | unknown(name: Text) | not_returned(name: Text)

pub fn NoKey.message(self) -> Text {
  match self {
    :none_is_unique =>
      "no column of the original has a different value in every row, so name the key with --key"
    :unknown(name) => "the original has no column \"{name}\""
    :not_returned(name) => "the returned copy lacks the key column \"{name}\""
  }
}

// Returns positions in `both.columns`. With no names, the key is the original's first column whose
// cells are all filled in and all different.
pub fn choose(original: Sheet, both: Aligned, names: [Text]) -> List<Size> {
  var chosen = List<Size>()
  for name in names {
    chosen.push_unique(original.column(name) else fail NoKey.unknown(name))
  }

  if names.is_empty() {
    chosen.push(first_unique_column(original) else fail NoKey.none_is_unique)
  }

  chosen.map(
    at => both.columns.find_where(
      column => column.in_original == at and column.in_returned is not none
    ) else fail NoKey.not_returned(original.header.cells[at])
  )
}

fn first_unique_column(file: Sheet) -> Size? {
  for at in 0..file.header.cells.size {
    values = Set.of(file.rows.map(row => row.cells[at]))
    if values.size == file.rows.size and not values.has("") { return at }
  }

  none
}
