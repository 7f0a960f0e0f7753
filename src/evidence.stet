// For each returned cell, finds the original rows that it could have come from.
import ./columns { Aligned }
import ./conversions { Catalog }

// Maps each text in a returned column to the original rows that have it, or that a known conversion
// turns into it. Each list is in ascending order.
type Sources = Map<Text, List<Size>>

pub type Evidence { both: read Aligned, columns: List<Sources> }

pub fn Evidence.new(both: Aligned) -> Evidence {
  Evidence {
    both,
    columns: List.filled_by(both.columns.size, column => index_column(both, column)),
  }
}

fn index_column(both: Aligned, column: Size) -> Sources {
  var sources = Sources()
  for row in both.returned { sources.put(row.cells[column], []) }

  catalog = Catalog(sources.keys())
  for at, row in both.originals {
    cell = row.cells[column]
    add_source(edit sources, cell, at)
    for outcome in catalog.outcomes(cell) { add_source(edit sources, outcome.text, at) }
  }

  sources
}

fn add_source(edit sources: Sources, text: Str, original: Size) {
  edit rows = sources.get(text) else return
  if rows.last() != original { rows.push(original) }
}

pub fn Evidence.sources(self, row: Size, column: Size) -> [Size] {
  @columns[column].get(@both.returned[row].cells[column]) else panic("every cell is indexed")
}

fn Evidence.fits(self, row: Size, column: Size, original: Size) -> Bool {
  sources = @sources(row, column)
  sources.get(sources.partition_point(at => at < original)) == original
}

pub fn Evidence.key_fits(self, row: Size, key: [Size], original: Size) -> Bool {
  key.all(column => @fits(row, column, original))
}

// Returns the original rows whose key could have come back as this row's.
pub fn Evidence.candidates(self, row: Size, key: [Size]) -> List<Size> {
  rarest = key.min_by(column => @sources(row, column).size) else panic("a key has a column")
  @sources(row, rarest).filter(original => @key_fits(row, key, original))
}

// How far a returned row's cells bear out that it's a certain original row. A clue is a cell that
// fits that row and no other, and a difference is a cell that doesn't fit it.
pub data Likeness { clues: Int = 0, differences: Int = 0 }

pub fn Evidence.likeness(self, row: Size, original: Size, key: [Size]) -> Likeness {
  var likeness = Likeness {}
  for column, place in @both.columns {
    if place.in_original is none { continue }
    if not @fits(row, column, original) {
      likeness.differences += 1
    } else if @points_to(row, column, key) == original {
      likeness.clues += 1
    }
  }

  likeness
}

// A damaged key is what's in question, so it's no clue.
fn Evidence.points_to(self, row: Size, column: Size, key: [Size]) -> Size? {
  cell = @both.returned[row].cells[column]
  [original] = @sources(row, column) else return none
  is_damaged_key = key.has(column) and cell != @both.originals[original].cells[column]
  if cell.is_empty() or is_damaged_key { none } else { original }
}

// Returns the original row that the most cells point to, unless there's a tie.
pub fn Evidence.lookalike(self, row: Size, key: [Size]) -> Size? {
  var votes = Map<Size, Int>()
  for column in 0..@columns.size {
    if @points_to(row, column, key) is some(original) { votes.increment(original) }
  }

  most = try votes.values().max()
  [winner] = votes.keys().filter(original => votes[original] == most) else return none
  winner
}
