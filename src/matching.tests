import random
import ./columns { Column }
import ./made_up { Table, Tables }
import ./sheet { Row }

// Takes the rows of two files, with spaces between rows and commas between cells.
fn files(original: Str, returned: Str) -> Aligned {
  width = original.cut(' ').0.count(",") + 1
  header = List.filled_by(width, at => "c{at}").join(",")
  columns.align(
    sheet.read("{header}\n{original.replace(" ", "\n")}"),
    sheet.read("{header}\n{returned.replace(" ", "\n")}"),
  )
}

fn Matching.candidates(self, row: Size) -> List<Size> {
  all = @holds.filter(hold => hold.rows.has(row)).flat_map(hold => hold.candidates)
  Set.of(all).keys().sorted()
}

// Gives each returned row's original, counted from 0, or else "new" or why it's held.
fn matches(original: Str, returned: Str, key: [Size] = [0]) -> Text {
  found = match_rows(files(original, returned), key)
  List
    .filled_by(found.pairing.origins.size, row => match found.pairing.origins[row] {
      :original(at) => "{at}"
      :new => "new"
      else => {
        hold = found.holds.first_where(hold => hold.rows.has(row)) else panic("it's in no hold")
        "{hold.reason.name}{found.candidates(row)}"
      }
    })
    .join(" ")
}

test "rows are matched despite damaged keys, in any order" {
  expect matches("007 3-5 Bär 7612345678901 x", "x 7.61235E+12 BÃ¤r 03.mai 7 8") == "4 3 2 1 0 new"
}

test "keys that have become the same are held, even if other cells differ" {
  expect matches("7601001000011,a 7601001000028,b", "7.601E+12,a 7.601E+12,b")
    == "same_key[0, 1] same_key[0, 1]"
  expect matches("007 7", "7 7") == "same_key[0, 1] same_key[0, 1]"
}

test "a lone survivor of two such rows is held" {
  expect matches("007 7", "7") == "same_key[0, 1]"
  expect matches("7601001000011 7601001000028", "7.601E+12") == "same_key[0, 1]"
}

test "two rows that could be the same original are held" {
  expect matches("1", "1 1") == "same_key[0] same_key[0]"
  expect matches("3-5", "03.mai 03.mag") == "same_key[0] same_key[0]"
}

test "a key that came back intact finds its row" {
  expect matches("007 7", "7 007") == "1 0"
  expect matches("7601001000011 7601001000028", "7601001000028 7.601E+12") == "1 same_key[0]"
  expect matches("007", "7 007") == "same_key[] 0"
}

test "a second key column can tell rows apart" {
  expect matches("7601001000011,a 7601001000028,b", "7.601E+12,b 7.601E+12,a", [0, 1]) == "1 0"
}

test "a new row doesn't inherit the digits of a removed row" {
  expect matches("7612345000011,Bahnhof,031,BE 1,x,y,BE", "7.61235E+12,Sonne,033,BE 1,x,y,BE")
    == "unconfirmed[0] 1"
  expect matches("7612345000011,Bahnhof,Bern", "7.61235E+12,Sonne,Bern") == "unconfirmed[0]"
  expect matches("007,Bahnhof,Bern", "7,Sonne,Thun") == "unconfirmed[0]"
  expect matches(",Bahnhof 1,x", ",Sonne 1,x") == "unconfirmed[0] 1"
}

test "lost digits don't vouch for the row that would get them" {
  expect matches("007,7612345000011,Bahnhof,Bern", "7,7.61235E+12,Sonne,Thun") == "unconfirmed[0]"
}

test "nor does the intact part of a damaged key" {
  expect matches("3,01,7601001000035,Post,Chur", "3,1,7.601E+12,Stern,Basel", [0, 1])
    == "unconfirmed[0]"
}

test "an intact key is held just if detail was lost, two cells differ and no other cell vouches" {
  sent = "3,7612345000011,Post,Chur,081,GR, 4,x,Rigi,Zug,041,GR,y"
  expect matches(sent, "3,7.61235E+12,Stern,Basel,61,GR,") == "key_reused[0]"
  expect matches(sent, "3,7612345000011,Stern,Basel,61,GR,") == "0"
  expect matches(sent, "3,7.61235E+12,Stern,Basel,81,GR,") == "0"
  expect matches(sent, "3,7.7E+12,Stern,Basel,61,GR,") == "0"
  expect matches("3,7612345000011,Post", "3,7.61235E+12,Stern") == "0"
  expect matches("3,01,7612345000011,Post,Chur", "3,1,7.61235E+12,Stern,Basel") == "0"
  expect matches("3,Bär,Chur,081", "3,B?r,Basel,61") == "key_reused[0]"
  expect matches("3,a,7612345000011,Post,Chur", "3,a,7.61235E+12,Stern,Basel", [0, 1])
    == "key_reused[0]"
}

test "an edit doesn't stop a match that the other cells bear out" {
  expect matches("7612345000011,Bahnhof,031,Bern", "7.61235E+12,Sonne,31,Bern") == "0"
  expect matches("007,Bahnhof", "7,Sonne") == "0"
  expect matches("007,Bahnhof,031,Bern", "7,Sonne,32,Bern") == "0"
  expect matches("7,Bahnhof,Bern", "7,Sonne,Thun") == "0"
}

test "a row whose key was edited is held" {
  expect matches("1,Bahnhof,031", "2,Bahnhof,31") == "key_changed[0]"
  expect matches("7601001000011,a 7601001000028,b", "7.601E+12,a 7.601E+12,c", [0, 1])
    == "0 key_changed[1]"
}

test "a held row has every unmatched row that it may be as a candidate" {
  // Each cell of the key points to another row.
  key: List<Size> = each([0, 1], [1, 0])
  expect matches("08001,Adler,1 03011,Bären,2", "8001,B?ren,3", key) == "key_changed[0, 1]"

  // The key's damaged cell points to one row, and the other cells to another.
  expect matches("08001,Adler,1,x,p,u 03011,Sonne,2,y,q,v", "8001,Mond,2,y,q,v", key)
    == "key_changed[0, 1]"

  // A key was mistyped as another row's.
  expect matches("1,Adler,031 2,Sonne,032", "1,Adler,31 1,Sonne,32") == "same_key[0] same_key[0, 1]"
}

test "a row is new if it only resembles one that came back, or barely resembles one" {
  expect matches("1,Bahnhof,031", "1,Bahnhof,31 2,Bahnhof,31") == "0 new"
  expect matches("1,Bahnhof,Bern", "2,Sonne,Bern") == "new"
  expect matches("7601001000011,a", "7.601E+12,a 7.601E+12,c", [0, 1]) == "0 new"
}

test "the other cells give a suggestion, unless they leave doubt" {
  original = "7601001000011,a,031 7601001000028,b,032 7601001000035,c,033"
  returned = "7.601E+12,b,32 7.601E+12,a,33 7.601E+12,d,34"
  expect match_rows(files(original, returned), [0]).suggestions == Map.of_pairs([(0, 1)])
  expect match_rows(files("1,a,x", "1,a,x 1,a,x"), [0]).suggestions.is_empty()
}

// Few keys, so that they often collide.
table Key | text: Str       | becomes: List<Text> {
  seven   | "7"             | []
  padded  | "07"            | ["7"]
  bond    | "007"           | ["7"]
  range   | "3-5"           | ["03.mai", "03.mag"]
  slashed | "3/5"           | ["03.mai", "03.mag"]
  french  | "03.mai"        | []
  italian | "03.mag"        | []
  gln     | "7601001000011" | ["7.601E+12"]
  twin    | "7601001000028" | ["7.601E+12"]
  short   | "7.601E+12"     | []
}

fn could_become(original: Key, returned: Key) -> Bool {
  original == returned or original.becomes.has(returned.text)
}

test "matching agrees with a plain model" (sent: List<Key>, back: List<Key>) {
  originals = sent.first_items(5)
  returned = back.first_items(5)
  both = files(originals.map(key => key.text).join(" "), returned.map(key => key.text).join(" "))
  origins = match_rows(both, [0]).pairing.origins
  for row, key in returned {
    is_intact = originals.has(key)
    rivals = originals.filter(
      each => could_become(each, key) and not (is_intact and each != key and returned.has(each))
    )
    if rivals.is_empty() {
      expect origins[row] is :new
    } else if rivals.size == 1
        and returned.count(each => each == key) == 1
        and (is_intact or returned.count(each => could_become(rivals[0], each)) == 1) {
      expect origins[row] is :original(at) and originals[at] == rivals[0]
    } else {
      expect origins[row] is :undecided
    }
  }
}

fn numbered(rows: Table) -> List<Row> {
  List.filled_by(rows.size, at => Row { number: at + 2, cells: rows[at] })
}

fn Tables.matched(self) -> Matching {
  both = Aligned {
    columns: List.filled_by(@width, at => Column {
      name: "c{at}",
      in_original: at,
      in_returned: at,
    }),
    edits: [],
    originals: numbered(@originals),
    returned: numbered(@returned),
  }

  match_rows(both, @key)
}

test "longer keys and the weighing of cells agree with a plain model" (seed: u64) {
  var rng = random.new(seed)
  for _ in 0..10 {
    tables = made_up.tables(edit rng)
    found = tables.matched()
    expect found.pairing.origins.size == tables.returned.size
    for row, origin in found.pairing.origins {
      expect origin == tables.origin(row)
      expect found.candidates(row) == tables.candidates(row)
      expect found.suggestions.get(row) == tables.suggestion(row)
    }

    // A person can accept every suggestion.
    expect found.suggestions.all((row, at) => found.candidates(row).has(at))
    expect Set.of(found.suggestions.values()).size == found.suggestions.size
  }
}
