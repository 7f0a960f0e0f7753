// Makes up small pairs of tables, and has a plain model of what should become of them.
import random { Rng }
import ./pairing { Origin }

// Few cells, so that they often collide. What a spreadsheet makes of each is written out by hand,
// so a model needs none of the program's conversions.
pub table Sample | text: Str       | becomes: List<Text>  | loses_detail: List<Text> {
  empty          | ""              | []                   | []
  seven          | "7"             | []                   | []
  padded         | "07"            | ["7"]                | []
  bond           | "007"           | ["7"]                | []
  eight          | "08"            | ["8"]                | []
  nine           | "09"            | ["9"]                | []
  range          | "3-5"           | ["03.mai", "03.mag"] | []
  gln            | "7601001000011" | ["7.601E+12"]        | ["7.601E+12"]
  twin           | "7601001000028" | ["7.601E+12"]        | ["7.601E+12"]
  bear           | "Bär"           | ["BÃ¤r", "B?r"]      | ["B?r"]
  boer           | "Bör"           | ["BÃ¶r", "B?r"]      | ["B?r"]
  plain          | "a"             | []                   | []
  formula        | "=1"            | []                   | []
  marked         | "'07"           | []                   | []
  quoted         | "\"b\";\nc"     | []                   | []
}

pub fn sample(text: Str) -> Sample {
  Sample.all.first_where(each => each.text == text) else panic("{text} isn't a sample")
}

pub type Table = List<List<Text>>

// No row has only empty cells. The key is one to three of the columns, in any order.
pub data Tables { width: Size, key: List<Size>, originals: Table, returned: Table }

pub fn any_cell(edit rng: Rng) -> Text { Sample.all[rng.below(Sample.all.size)].text }

fn any_row(edit rng: Rng, width: Size) -> List<Text> {
  var row = List<Text>()
  for _ in 0..width { row.push(any_cell(edit rng)) }
  row
}

// Edits about one cell in five, and damages most of those that can be damaged.
fn after_trip(edit rng: Rng, row: [Text]) -> List<Text> {
  var back = List<Text>()
  for cell in row {
    kept = if rng.below(5) == 0 { any_cell(edit rng) } else { Text(cell) }
    damaged = sample(kept).becomes
    is_spared = damaged.is_empty() or rng.below(3) == 0
    back.push(if is_spared { kept } else { damaged[rng.below(damaged.size)] })
  }

  back
}

// The returned rows are shuffled, and some were removed, repeated or added.
pub fn tables(edit rng: Rng) -> Tables {
  width = 1 + rng.below(5)
  var key: List<Size> = List.filled_by(width, at => at)
  rng.shuffle(edit key)
  key.truncate(1 + rng.below(3))

  var originals = Table(), returned = Table()
  for _ in 0..rng.below(7) {
    row = any_row(edit rng, width)
    for _ in 0..[0, 1, 1, 1, 1, 2][rng.below(6)] { returned.push(after_trip(edit rng, row)) }
    originals.push(row)
  }

  for _ in 0..rng.below(3) {
    row = any_row(edit rng, width)
    returned.push(after_trip(edit rng, row))
  }

  rng.shuffle(edit returned)
  Tables {
    width,
    key,
    originals: originals.filter(is_filled),
    returned: returned.filter(is_filled),
  }
}

pub fn is_filled(row: List<Text>) -> Bool { row.any(cell => not cell.is_empty()) }

// What follows is a model of all that NOTES.md says about rows, for tables of several columns.

fn Tables.fits(self, row: Size, at: Size, column: Size) -> Bool {
  (sent, back) = (@originals[at][column], @returned[row][column])
  sent == back or sample(sent).becomes.has(back)
}

fn Tables.is_damaged(self, row: Size, at: Size, column: Size) -> Bool {
  @fits(row, at, column) and @originals[at][column] != @returned[row][column]
}

fn Tables.key_fits(self, row: Size, at: Size) -> Bool { @key.all(column => @fits(row, at, column)) }

fn Tables.has_key_of(self, row: Size, at: Size) -> Bool {
  @key.all(column => @originals[at][column] == @returned[row][column])
}

pub fn indexes(count: Size) -> List<Size> { List.filled_by(count, at => at) }

fn Tables.differences(self, row: Size, at: Size) -> Int {
  indexes(@width).count(column => not @fits(row, at, column))
}

fn Tables.is_clue(self, row: Size, at: Size, column: Size) -> Bool {
  indexes(@originals.size).filter(each => @fits(row, each, column)) == [at]
    and not @returned[row][column].is_empty()
    and not (@key.has(column) and @is_damaged(row, at, column))
}

fn Tables.clues(self, row: Size, at: Size) -> Int {
  indexes(@width).count(column => @is_clue(row, at, column))
}

fn Tables.has_lost_detail(self, row: Size, at: Size, column: Size) -> Bool {
  sample(@originals[at][column]).loses_detail.has(@returned[row][column])
}

fn Tables.rivals(self, row: Size) -> List<Size> {
  is_intact = indexes(@originals.size).any(at => @has_key_of(row, at))
  indexes(@originals.size).filter(at => {
    is_back = indexes(@returned.size).any(other => @has_key_of(other, at))
    @has_key_of(row, at) or (@key_fits(row, at) and not (is_intact and is_back))
  })
}

fn Tables.partner(self, row: Size) -> Size? {
  [at] = @rivals(row) else return none
  is_intact = @has_key_of(row, at)
  claimants = indexes(@returned.size)
    .count(other => if is_intact { @has_key_of(other, at) } else { @key_fits(other, at) })
  is_vague = @key.all(column => @returned[row][column].is_empty())
    or @key.any(column => @has_lost_detail(row, at, column))

  clues = indexes(@width)
    .count(column => @is_clue(row, at, column) and not @has_lost_detail(row, at, column))
  differences = @differences(row, at)
  if claimants > 1 { return none }
  if is_vague and differences > 0 and clues <= differences { return none }
  if not is_intact and differences >= 2 and clues == 0 { return none }
  if @looks_like_another(row, at) { none } else { at }
}

fn Tables.looks_like_another(self, row: Size, at: Size) -> Bool {
  indexes(@width).any(column => @has_lost_detail(row, at, column))
    and @differences(row, at) >= 2
    and not indexes(@width).any(
      column => not @key.has(column)
        and @is_clue(row, at, column)
        and not @has_lost_detail(row, at, column)
    )
}

// The unmatched original rows that a row may be, by its key or despite an edit to it.
pub fn Tables.candidates(self, row: Size) -> List<Size> {
  if @partner(row) is not none { return [] }
  matched = indexes(@returned.size).filter_map(each => @partner(each))
  indexes(@originals.size).filter(
    at => not matched.has(at)
      and (@rivals(row).has(at)
        or (@clues(row, at) > @differences(row, at) and not @key_fits(row, at))
        or (@key.size > 1 and @key.any(column => @is_damaged(row, at, column))))
  )
}

pub fn Tables.origin(self, row: Size) -> Origin {
  if @partner(row) is some(at) { return :original(at) }
  if @rivals(row).is_empty() and @candidates(row).is_empty() { :new } else { :undecided }
}

// The candidate that more cells point to than any other row, if no more than that many differ.
fn Tables.likeliest(self, row: Size) -> Size? {
  at = try @candidates(row).max_by(each => @clues(row, each))
  clues = @clues(row, at)
  is_ahead = indexes(@originals.size).all(other => other == at or @clues(row, other) < clues)
  if is_ahead and clues >= max(@differences(row, at), 1) { at } else { none }
}

pub fn Tables.suggestion(self, row: Size) -> Size? {
  at = try @likeliest(row)
  if indexes(@returned.size).count(each => @likeliest(each) == at) == 1 { at } else { none }
}

// Of the samples' damage, only a dropped zero could have been typed.
fn is_padded(cell: Str) -> Bool { cell.starts_with("0") }

// `origins` has one for each returned row.
pub fn Tables.is_restored(self, origins: [Origin], row: Size, column: Size) -> Bool {
  :original(at) = origins[row] else return false
  var hits = 0, spared = 0
  for each_row, origin in origins {
    :original(each_at) = origin else continue
    if not is_padded(@originals[each_at][column]) or not @fits(each_row, each_at, column) {
      continue
    }

    if @is_damaged(each_row, each_at, column) { hits += 1 } else { spared += 1 }
  }

  is_deliberate = is_padded(@originals[at][column]) and hits < 5 and spared > hits
  @is_damaged(row, at, column) and not is_deliberate
}

// The column's unedited cells in matched rows, as they were sent and as they came back.
fn Tables.unedited(self, origins: [Origin], column: Size) -> List<(Text, Text)> {
  var all = List<(Text, Text)>()
  for row, origin in origins {
    :original(at) = origin else continue
    (sent, back) = (@originals[at][column], @returned[row][column])
    if sent == back or @is_restored(origins, row, column) { all.push((sent, back)) }
  }

  all
}

// What repairs.csv should suggest for a cell. Of the samples, only the GLNs can lose digits.
pub fn Tables.suggested_repair(self, origins: [Origin], column: Size, cell: Str) -> Text? {
  unedited = @unedited(origins, column)
  originals = Set.of(unedited.filter(((_, back)) => back == cell).map(((sent, _)) => sent)).keys()
  if originals is [only] and only != cell and cell != "7.601E+12" { return only }

  if cell is "7" | "8" | "9" {
    alike = unedited.filter(((_, back)) => back is "7" | "8" | "9")
    for zeros in ["0", "00"] {
      if 2 * alike.count(((sent, back)) => sent == zeros + back) > alike.size {
        return zeros + cell
      }
    }
  }

  was_misread = unedited.any(((_, back)) => back.contains("Ã"))
  if was_misread and cell.contains("Ã") { cell.replace("Ã¤", "ä").replace("Ã¶", "ö") } else { none }
}
