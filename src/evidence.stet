// For each returned cell, finds the original rows that it could have come from, and weighs how far
// a row's cells bear out a match. The claims' terms are in row_rules.stet.
import ./columns { Aligned }
import ./conversions { Catalog, fits, may_fit }
import ./row_rules {
  cell_fits, cell_may_fit, count_differences, count_possible_differences, count_possible_firm_clues,
  differs, fits_alone, is_firm_clue, loses_detail, may_be_firm_clue, may_differ, may_fit_alone,
  may_lose_detail,
}
import ./sheet { cell_text }

// Maps each text in a returned column to the original rows that have it, or that a known conversion
// turns into it. Each list is in ascending order.
type Sources = Map<Text, List<Size>>

pub spec fn is_ascending(rows: [Size]) -> Bool {
  every later in 0..rows.size {
    every earlier in 0..later { rows[earlier] < rows[later] }
  }
}

// Whether `rows` are the sources of `text`, among the first `count` original rows.
spec fn are_sources(rows: [Size], text: Str, both: Aligned, column: Int, count: Int) -> Bool {
  is_ascending(rows)
    and (every at in rows {
      at < count and may_fit(cell_text(both.originals, at, column), text)
    })
    and every at in 0..count {
      if fits(cell_text(both.originals, at, column), text) { rows.has(at) }
    }
}

spec fn is_index(sources: Sources, both: Aligned, column: Int) -> Bool {
  opaque
  every text, rows in sources { are_sources(rows, text, both, column, both.originals.size) }
}

pub type Evidence { pub readonly both: read Aligned, columns: List<Sources> }
  claim every column, sources in @columns { is_index(sources, @both, column) }

pub fn Evidence.new(both: Aligned) -> Evidence {
  claim identical(result.both, both)

  Evidence {
    both,
    columns: List.filled_by(both.columns.size, column => index_column(both, column)),
  }
}

fn index_column(both: Aligned, column: Size) -> Sources {
  claim is_index(result, both, column)

  var sources = Sources()
  for row in both.returned {
    invariant every _, rows in sources { rows.is_empty() }

    sources.put(row.cells[column], [])
  }

  catalog = Catalog(sources.keys())
  for at, row in both.originals {
    invariant every text, _ in sources { catalog.covers(text) }
    invariant every text, rows in sources { are_sources(rows, text, both, column, at) }

    add_source(edit sources, catalog.forms(row.cells[column]), at)
  }

  sources
}

fn add_source(edit sources: Sources, texts: [Text], original: Size) {
  proved require every _, rows in sources { not rows.has(original) }
  claim every text, rows in sources {
    (old sources).get(text) is some(before)
      and rows == if texts.has(text) { before + [original] } else { before }
  }

  for at, text in texts {
    invariant every key, rows in sources {
      (old sources).get(key) is some(before)
        and rows == if texts[..at].has(key) { before + [original] } else { before }
    }

    edit rows = sources.get(text) else continue
    if rows.last() != original { rows.push(original) }
  }
}

pub fn Evidence.sources(self, row: Size, column: Size) -> [Size] {
  claim is_ascending(result)
  claim every at in result {
    at < @both.originals.size and cell_may_fit(@both, row, column, at)
  }

  claim every at in 0..@both.originals.size {
    if cell_fits(@both, row, column, at) { result.has(at) }
  }

  @columns[column].get(@both.returned[row].cells[column]) else panic("every cell is indexed")
}

fn Evidence.has_source(self, row: Size, column: Size, original: Size) -> Bool {
  claim if result { cell_may_fit(@both, row, column, original) }
  claim if original < @both.originals.size and cell_fits(@both, row, column, original) { result }

  sources = @sources(row, column)
  sources.get(sources.partition_point(at => at < original)) == original
}

pub fn Evidence.key_fits(self, row: Size, key: [Size], original: Size) -> Bool {
  key.all(column => @has_source(row, column, original))
}

// Returns the original rows whose key could have come back as this row's.
pub fn Evidence.candidates(self, row: Size, key: [Size]) -> List<Size> {
  claim is_ascending(result)
  claim every at in result {
    at < @both.originals.size and every column in key { cell_may_fit(@both, row, column, at) }
  }

  claim every at in 0..@both.originals.size {
    if every column in key { cell_fits(@both, row, column, at) } { result.has(at) }
  }

  rarest = key.min_by(column => @sources(row, column).size) else panic("a key has a column")
  @sources(row, rarest).filter(original => @key_fits(row, key, original))
}

// How far a returned row's cells bear out that it's a certain original row. A clue is a cell that
// fits that row and no other, and a difference is a cell that doesn't fit it. `clues` includes
// those that lost detail, which is enough to hold a row or to suggest one. A match needs firm
// clues.
pub data Likeness { clues: Int = 0, differences: Int = 0 }

pub fn Evidence.likeness(self, row: Size, original: Size, key: [Size]) -> Likeness {
  // No difference is overlooked, or made up.
  claim result.differences >= count_differences(@both, row, original)
  claim if original < @both.originals.size {
    result.differences <= count_possible_differences(@both, row, original)
  }

  var likeness = Likeness {}
  for column, place in @both.columns {
    invariant likeness.differences
      >= range_list(0, column).count(done => differs(@both, row, done, original))
    invariant if original < @both.originals.size {
      likeness.differences
        <= range_list(0, column).count(done => may_differ(@both, row, done, original))
    }

    if place.in_original is none { continue }
    if not @has_source(row, column, original) {
      likeness.differences += 1
    } else if @points_to(row, column, key) == original {
      likeness.clues += 1
    }
  }

  likeness
}

// A damaged key is what's in question, so it's no clue.
pub fn Evidence.points_to(self, row: Size, column: Size, key: [Size]) -> Size? {
  claim if result is some(at) { may_fit_alone(@both, row, column, at) }
  claim every at in 0..@both.originals.size {
    if not key.has(column) and fits_alone(@both, row, column, at) { result == at }
  }

  cell = @both.returned[row].cells[column]
  [original] = @sources(row, column) else return none
  is_damaged_key = key.has(column) and cell != @both.originals[original].cells[column]
  if cell.is_empty() or is_damaged_key { none } else { original }
}

// Returns the original row that the most cells point to, unless there's a tie.
pub fn Evidence.lookalike(self, row: Size, key: [Size]) -> Size? {
  var votes = Map<Size, Int>()
  for column in 0..@columns.size {
    if @points_to(row, column, key) is some(original) { votes.increment(original) }
  }

  most = try votes.values().max()
  [winner] = votes.keys().filter(original => votes[original] == most) else return none
  winner
}

pub fn finds_lost_detail(original: Str, returned: Str) -> Bool {
  claim if loses_detail(original, returned) { result }
  claim if result { may_lose_detail(original, returned) }

  returned != original
    and Catalog([Text(returned)])
      .explanations(original, returned)
      .any(conversion => conversion.damage().loses_detail)
}

pub fn Evidence.finds_lost_detail_in(self, row: Size, column: Size, original: Size) -> Bool {
  finds_lost_detail(@both.originals[original].cells[column], @both.returned[row].cells[column])
}

// Whether the cell points to the original, and isn't one that a new row could share.
pub fn Evidence.finds_firm_clue(
  self,
  row: Size,
  column: Size,
  original: Size,
  key: [Size],
) -> Bool {
  claim if result { may_be_firm_clue(@both, row, column, original) }
  claim if not key.has(column) and is_firm_clue(@both, row, column, original) { result }

  @points_to(row, column, key) == original and not @finds_lost_detail_in(row, column, original)
}

pub fn Evidence.count_firm_clues(self, row: Size, original: Size, key: [Size]) -> Int {
  claim result <= count_possible_firm_clues(@both, row, original)

  var clues = 0
  for column in 0..@both.columns.size {
    invariant clues
      <= range_list(0, column).count(done => may_be_firm_clue(@both, row, done, original))

    if @finds_firm_clue(row, column, original, key) { clues += 1 }
  }

  clues
}
