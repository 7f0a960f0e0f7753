// Makes up small pairs of tables for the tests that compare the program with a plain model.
import random { Rng }

// Few cells, so that they often collide. What a spreadsheet makes of each is written out by hand,
// so a model needs none of the program's conversions.
pub table Sample | text: Str       | becomes: List<Text>  | loses_detail: List<Text> {
  empty          | ""              | []                   | []
  seven          | "7"             | []                   | []
  padded         | "07"            | ["7"]                | []
  bond           | "007"           | ["7"]                | []
  eight          | "08"            | ["8"]                | []
  nine           | "09"            | ["9"]                | []
  range          | "3-5"           | ["03.mai", "03.mag"] | []
  gln            | "7601001000011" | ["7.601E+12"]        | ["7.601E+12"]
  twin           | "7601001000028" | ["7.601E+12"]        | ["7.601E+12"]
  bear           | "Bär"           | ["BÃ¤r", "B?r"]      | ["B?r"]
  boer           | "Bör"           | ["BÃ¶r", "B?r"]      | ["B?r"]
  plain          | "a"             | []                   | []
  formula        | "=1"            | []                   | []
  marked         | "'07"           | []                   | []
  quoted         | "\"b\";\nc"     | []                   | []
}

pub fn sample(text: Str) -> Sample {
  Sample.all.first_where(each => each.text == text) else panic("{text} isn't a sample")
}

pub type Table = List<List<Text>>

// No row has only empty cells. The key is one to three of the columns, in any order.
pub data Tables { width: Size, key: List<Size>, originals: Table, returned: Table }

fn any_cell(edit rng: Rng) -> Text { Sample.all[rng.below(Sample.all.size)].text }

fn any_row(edit rng: Rng, width: Size) -> List<Text> {
  var row = List<Text>()
  for _ in 0..width { row.push(any_cell(edit rng)) }
  row
}

// Edits about one cell in five, and damages most of those that can be damaged.
fn after_trip(edit rng: Rng, row: [Text]) -> List<Text> {
  var back = List<Text>()
  for cell in row {
    kept = if rng.below(5) == 0 { any_cell(edit rng) } else { Text(cell) }
    damaged = sample(kept).becomes
    is_spared = damaged.is_empty() or rng.below(3) == 0
    back.push(if is_spared { kept } else { damaged[rng.below(damaged.size)] })
  }

  back
}

// The returned rows are shuffled, and some were removed, repeated or added.
pub fn tables(edit rng: Rng) -> Tables {
  width = 1 + rng.below(5)
  var key: List<Size> = List.filled_by(width, at => at)
  rng.shuffle(edit key)
  key.truncate(1 + rng.below(3))

  var originals = Table(), returned = Table()
  for _ in 0..rng.below(7) {
    row = any_row(edit rng, width)
    for _ in 0..[0, 1, 1, 1, 1, 2][rng.below(6)] { returned.push(after_trip(edit rng, row)) }
    originals.push(row)
  }

  for _ in 0..rng.below(3) {
    row = any_row(edit rng, width)
    returned.push(after_trip(edit rng, row))
  }

  rng.shuffle(edit returned)
  Tables {
    width,
    key,
    originals: originals.filter(is_filled),
    returned: returned.filter(is_filled),
  }
}

pub fn is_filled(row: List<Text>) -> Bool { row.any(cell => not cell.is_empty()) }
