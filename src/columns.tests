import csv
import random
import ./encoding { CodePage }
import ./conversions

fn aligned(original: Str, returned: Str) -> Aligned {
  align(sheet.read(original), sheet.read(returned))
}

fn Aligned.names(self) -> Text { @columns.map(column => column.name).join(",") }

test "columns that were moved go back to their places" {
  both = aligned("a,b,c\n1,2,3", "c;a;b\n3;1;2")
  expect both.names() == "a,b,c" and both.edits.is_empty()
  expect both.returned == both.originals
}

test "damage to the header is undone" {
  both = aligned("id,Straße,1-3\n1,2,3", "ï»¿id;01. Mär;StraÃŸe\n1;3;2")
  expect both.names() == "id,Straße,1-3" and both.edits.is_empty()
  expect both.returned == both.originals
}

test "columns can be added, removed and renamed" {
  both = aligned("id,tel,city,fax\n1,2,3,4", "id,phone,note,city\n1,2,new,3")
  expect both.names() == "id,phone,city,note"
  expect both.edits == [:renamed("tel", "phone"), :removed("fax"), :added("note")]
  expect both.originals[0].cells == ["1", "2", "3", ""]
  expect both.returned[0].cells == ["1", "2", "3", "new"]
}

test "empty columns with no name are no edit" {
  expect aligned("a,b\n1,2", "a,b,,\n1,2,,").edits.is_empty()
  expect aligned("a,b,\n1,2,", "a,b\n1,2").edits.is_empty()
  expect aligned("a,b\n1,2", "a,\n1,").edits == [:removed("b")]
}

expect aligned("a,x,x\n1,2,3", "x,x,a\n2,3,1").returned[0].cells == ["1", "2", "3"]
expect aligned("a,b\n1,2", "c,d\n1,2") fails NoColumnInCommon {}

test "a column is found by its contents when a change beside it has shifted it" {
  (original, returned) = each(
    ("id,tel\n1,044", "note;id;phone\nx;1;44"),
    ("id,fax,tel\n1,031,044", "id;phone\n1;44"),
    ("id,tel,tel\n1,031,044", "id;tel\n1;44"),
    (",id\n044,1", ";;id\n;44;1"),
  )
  both = aligned(original, returned)
  expect both.returned[0].cells.find("44") is some(at) and both.originals[0].cells[at] == "044"
}

test "whatever is renamed, added and removed at once, a column is compared with its own" (
  seed: u64,
) {
  var rng = random.new(seed)
  var names = "id", cells = "x", returned_names = "id", returned_cells = "x"
  for at in 1..=6 {
    is_shared = rng.below(3) == 0
    name = if is_shared { "tel" } else { "c{at}" }
    names.add(",{name}")
    cells.add(",0{at}")
    if rng.below(4) == 0 {
      returned_names.add(";added{at}")
      returned_cells.add(";new")
    }

    if rng.below(4) == 0 { continue }
    returned_names.add(if not is_shared and rng.below(2) == 0 { ";renamed{at}" } else { ";{name}" })
    returned_cells.add(";{at}")
  }

  both = aligned("{names}\n{cells}", "{returned_names}\n{returned_cells}")
  for at, cell in both.returned[0].cells {
    if cell is not "x" | "new" { expect both.originals[0].cells[at] == "0{cell}" }
  }
}

test "contents don't overrule the order or the place unless they leave no doubt" {
  expect aligned("id,x,x\n1,a,b", "id,x,x\n1,b,a").returned[0].cells == ["1", "b", "a"]
  expect aligned("id,a,b\n1,x,x", "id,c,d\n1,,x").edits == [:renamed("a", "c"), :renamed("b", "d")]

  // A new column somewhere else mustn't be given a removed one's digits.
  expect aligned("gln,id\n7601001000011,1", "id,owner\n1,7.601E+12").edits
    == [:removed("gln"), :added("owner")]
}

test "both files can be padded to a spreadsheet's full width" {
  file = "id,name{",".repeat(16_382)}\n1,a"
  expect aligned(file, file).edits.is_empty()
}

test "a misread byte-order mark makes the first name's quotes part of it" {
  both = aligned("\u{feff}\"id\",\"name\"\n1,a", "\"ï»¿\"\"id\"\"\";name\n1;a")
  expect both.names() == "id,name" and both.edits.is_empty()
}

test "however a misread mark is saved, and wherever its column goes, it's no edit" {
  page = each(CodePage.all)
  written = "\u{feff}" + each("Büro", "\"Büro\"")
  var names: List<Text> = [page.decode(written), "name"], text = ""
  if each(false, true) { names.reverse() }
  csv.add_exact_row(edit text, names, ';')
  saved: encoding.Encoding = each(:utf8_with_mark, :legacy(page))
  returned = sheet.read(saved.encode(text) else panic("it was read in that page"))
  expect align(sheet.read("{written},name"), returned).edits == []
}

// What a column holds, as it's sent and as it comes back. `at` tells one column from another.
type Contents = phone | shared_text | gln | rewritten

fn Contents.trip(self, at: Int) -> (Text, Text) {
  match self {
    :phone => ("04{at}", "4{at}")
    :shared_text => ("ja", "ja")
    :gln => ("760100100001{at}", "7.601E+12")
    :rewritten => ("old{at}", "new{at}")
  }
}

data Drawn { contents: Contents, old_name: Text?, name: Text?, at: Int }

// The nearest column to the left that kept its name.
fn anchor(file: [Drawn], column: Drawn) -> Int? {
  position = file.find(column) else panic("it's in this file")
  file[..position].last_where(each => each.name == each.old_name)?.at
}

// A plain model of the rule for renames, which gives each old name with its new one.
fn modeled_renames(sent: [Drawn], back: [Drawn]) -> Set<(Text, Text)> {
  var pairs = List<(Drawn, Drawn)>()
  for step in 1..=3 {
    var possible = List<(Drawn, Drawn)>()
    for position, from in sent {
      for place, to in back {
        if from.name == from.old_name or to.name == to.old_name { continue }
        if pairs.any(pair => pair.0 == from or pair.1 == to) { continue }
        fits = from.contents is not :rewritten
          and from.contents.trip(from.at).1 == to.contents.trip(to.at).1
        is_in_place = anchor(sent, from) == anchor(back, to)
        is_possible = match step {
          1 => fits and from.contents is not :gln
          2 => fits and is_in_place
          else => position == place and is_in_place
        }

        if is_possible { possible.push((from, to)) }
      }
    }

    pairs.append(
      possible.filter(pair => possible.count(other => other.0 == pair.0 or other.1 == pair.1) == 1)
    )
  }

  Set.of(pairs.map(((from, to)) => ("c{from.at}", "n{to.at}")))
}

test "however columns are moved as well, just those that the rule names are renames" (seed: u64) {
  var rng = random.new(seed)
  var all = List.filled(1, Drawn { contents: :phone, old_name: "c0", name: "c0", at: 0 })
  for at in 1..=6 {
    (old_name, name): (Text?, Text?) = match rng.below(6) {
      0 => ("c{at}", none)
      1 => (none, "n{at}")
      2 | 3 => ("c{at}", "n{at}")
      else => ("c{at}", "c{at}")
    }

    all.push(Drawn { contents: Contents.all[rng.below(4)], old_name, name, at })
  }

  sent = all.filter(column => column.old_name is not none)
  var back = all.filter(column => column.name is not none)
  for _ in 0..rng.below(3) {
    moved = back.remove(rng.below(back.size))
    back.insert(rng.below(back.size + 1), moved)
  }

  both = aligned(
    sent.filter_map(column => column.old_name).join(",")
      + "\n"
      + sent.map(column => column.contents.trip(column.at).0).join(","),
    back.filter_map(column => column.name).join(";")
      + "\n"
      + back.map(column => column.contents.trip(column.at).1).join(";"),
  )
  renames =
    both.edits.filter_map(each => if each is :renamed(from, to) { (from, to) } else { none })
  expect Set.of(renames) == modeled_renames(sent, back)
}

test "no value that lost detail shows that a column in another place is a rename" {
  cell = each("7601001000011", "80756000123456789012", "47.376887129", "+plus", "08:30:15", "Bär")
  for outcome in conversions.Catalog([]).outcomes(cell) {
    if not outcome.conversion.damage().loses_detail { continue }

    // An earlier trip may have left the same text in the original.
    for earlier in ["", outcome.text[..]] {
      expect aligned(
        "id;old;name\n1;{cell};a\n2;{earlier};b",
        "name;new;id\na;{outcome.text};1",
      ).edits == [:removed("old"), :added("new")]
    }
  }
}

test "more than half of the different values that aren't empty have to fit" {
  sent = "tel,id\n01,a\n02,b\n03,c\n04,d\n05,e"
  expect aligned(sent, "id,phone\na,1\nb,2\nc,9\nd,9\ne,").edits == [:renamed("tel", "phone")]
  expect aligned(sent, "id,phone\na,1\nb,1\nc,1\nd,9\ne,").edits
    == [:removed("tel"), :added("phone")]
}
