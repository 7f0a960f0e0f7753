// For each returned cell, finds the original rows that it could have come from.
import ./columns { Aligned }
import ./conversions { Catalog }

// Maps each text in a returned column to the original rows that have it, or that a known conversion
// turns into it. Each list is in ascending order.
type Sources = Map<Text, List<Size>>

pub type Evidence { both: read Aligned, columns: List<Sources> }

pub fn Evidence.new(both: Aligned) -> Evidence {
  Evidence {
    both,
    columns: List.filled_by(both.columns.size, column => index_column(both, column)),
  }
}

fn index_column(both: Aligned, column: Size) -> Sources {
  var sources = Sources()
  for row in both.returned { sources.put(row.cells[column], []) }

  catalog = Catalog(sources.keys())
  for at, row in both.originals {
    cell = row.cells[column]
    add_source(edit sources, cell, at)
    for outcome in catalog.outcomes(cell) { add_source(edit sources, outcome.text, at) }
  }

  sources
}

fn add_source(edit sources: Sources, text: Str, original: Size) {
  edit rows = sources.get(text) else return
  if rows.last() != original { rows.push(original) }
}

pub fn Evidence.sources(self, row: Size, column: Size) -> [Size] {
  @columns[column].get(@both.returned[row].cells[column]) else panic("every cell is indexed")
}

fn Evidence.fits(self, row: Size, column: Size, original: Size) -> Bool {
  sources = @sources(row, column)
  sources.get(sources.partition_point(at => at < original)) == original
}

// Returns the original rows whose key could have come back as this row's.
pub fn Evidence.candidates(self, row: Size, key: [Size]) -> List<Size> {
  rarest = key.min_by(column => @sources(row, column).size) else panic("a key has a column")
  @sources(row, rarest).filter(original => key.all(column => @fits(row, column, original)))
}
