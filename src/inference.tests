import random
import ./accents

// Reads a column such as "007>7 08>08", in which each word is a cell as it went and as it came
// back.
pub fn read_trips(column: Str) -> List<Trip> {
  column.words().map(word => Trip {
    original: word.cut('>').0,
    returned: word.cut('>').1 else panic("each word has a >"),
  })
}

// Names the verdict on each cell.
fn verdicts(column: Str) -> Text {
  trips = read_trips(column)
  findings = infer(trips)
  trips
    .map(trip => match judge(trip.original, trip.returned, findings) {
      :intact => "intact"
      :damaged(_) => "damaged"
      :edited => "edited"
      :reverted => "reverted"
    })
    .join(" ")
}

test "damage is told from an edit in the same column" {
  expect verdicts("044>44 031>32 12a>12a 5>5") == "damaged edited intact intact"
}

test "a zero that's dropped while the others are kept was dropped on purpose" {
  expect verdicts("07>7 08>08 09>09") == "edited intact intact"
  expect verdicts("2024-03-01>01.03.2024 2024-03-02>2024-03-02 2024-03-03>2024-03-03")
    == "edited intact intact"
  kept = Trip { original: "08", returned: "08" }
  expect infer([Trip { original: "07", returned: "7" }, kept, kept])
    == Findings { took_place: [], doubted: [:rewritten(:number(:whole))], too_coarse: [] }
}

test "a cell that an editor repaired doesn't hide the damage to the rest" {
  expect verdicts("07>7 08>8 09>09") == "damaged damaged intact"
  expect verdicts("07>7 08>08") == "damaged intact"
}

test "damage is found when only one editor's share of the rows has it" {
  expect verdicts("07>7 ".repeat(5) + "08>08 ".repeat(20)).count("damaged") == 5
  expect verdicts("07>7 ".repeat(4) + "08>08 ".repeat(20)).count("edited") == 4
}

test "what nobody would type is damage, however rare it is" {
  expect verdicts("Bär>BÃ¤r Zür>Zür Gär>Gär") == "damaged intact intact"
  expect verdicts("3-5>03.mai 4-6>4-6 5-7>5-7") == "damaged intact intact"
  expect verdicts("1-2>01.fÈvr 3-2>3-2 5-2>5-2") == "damaged intact intact"
}

test "a file can have been through spreadsheets in several languages" {
  expect verdicts("3-5>03.mai 4-6>04.giu") == "damaged damaged"
}

expect verdicts("") == ""

test "nobody would type zeros over an identifier's last digits, or a day's serial number" {
  column = each(
    "7601001000011>7601000000000 7601001000028>7601001000028 7601001000035>7601001000035",
    "1234567890123456>1234567890123450 2234567890123456>2234567890123456 "
      + "3234567890123456>3234567890123456",
    "3-5>46510 12.1>12.1 14.2>14.2",
  )
  expect verdicts(column) == "damaged intact intact"
}

// Leading zeros aside, which the rule for rare changes may take for an edit.
fn numbers_in(cell: Str) -> List<Text> {
  cell.split_in(ascii_set("-./")).map(part => Text(part.trim_start_chars("0")))
}

test "however rare a conversion is, no number in a code is lost to it" (
  digits: List<u8>,
  day: u8,
  month: u8,
) {
  identifier = "076010010" + digits.first_items(16).map(digit => "{digit % 10}").join("")
  house = "{day % 28 + 1}-{month % 12 + 1}"
  for code in [identifier, house] {
    kept = Trip { original: code, returned: code }
    for returned in Catalog(["03.05.2027", "46510"]).forms(code) {
      findings = infer([Trip { original: code, returned }, kept, kept])
      if judge(code, returned, findings) is :edited {
        expect numbers_in(code).all(number => numbers_in(returned).has(number))
      }
    }
  }
}

test "mending any garbled word is an edit in a column whose other accents are intact" {
  for garbling in accents.garblings {
    for word in ["Zürich", "Delémont", "Città", "École", "Bären", "Genève", "l’Ours", "Jurić"] {
      garbled = garbling.apply(word) else continue
      if garbled == word { continue }
      kept = ["Bülach", "Neuchâtel"].map(town => Trip { original: town, returned: town })
      findings = infer([Trip { original: garbled, returned: word }] + kept)
      expect judge(garbled, word, findings) is :edited
    }
  }
}

test "the five-cell rule decides a mix-up of code pages, and any other garbling is undone" {
  for garbling in accents.garblings {
    word = if garbling is :saved_in(_) { "Jurić" } else { "Delémont" }
    garbled = garbling.apply(word) else panic("every code page has é")
    for (hits, spared, is_rare) in [(1, 1, false), (1, 2, true), (4, 9, true), (5, 9, false)] {
      column = "{word}>{garbled} ".repeat(hits) + "{word}>{word} ".repeat(spared)
      is_edit = is_rare and garbling is :swapped(_, _)
      expect verdicts(column).count(if is_edit { "edited" } else { "damaged" }) == hits
    }
  }
}

// A number of 13 digits in the General format, worked out without the program's conversions.
fn rounded_to(number: Int, digits: Int) -> Text {
  unit = 10.pow(13 - digits)
  kept = "{(number + unit / 2) / unit}"
  "{kept[..1]}.{kept[1..]}".trim_end_chars("0").trim_suffix(".") + "E+12"
}

test "a number is an edit just if it's among a few that lack digits which more others show" (
  seed: u64,
) {
  var rng = random.new(seed), cells = List<(Int, Text)>()
  for _ in 0..rng.below(14) {
    // Zeros are common, since they let a number fit more digits than it shows.
    var number = 7
    for _ in 0..12 { number = number * 10 + [0, 0, 1, 9][rng.below(4)] }
    cells.push((number, rounded_to(number, min(1 + rng.below(12), 6))))
  }

  var expected = List.filled(cells.size, "damaged")
  for count in 1..=7 {
    is_below = cells.map(
      ((number, back)) => [1, 2, 3, 4, 5, 6].all(
        digits => digits < count or rounded_to(number, digits) != back
      )
    )
    others = is_below.count(is_so => is_so)
    showing = cells.count(((_, back)) => back.cut('E').0.replace(".", "").size >= count)
    for at, is_so in is_below {
      if is_so and others < 5 and others < showing { expected[at] = "edited" }
    }
  }

  expect verdicts(cells.map(((number, back)) => "{number}>{back}").join(" ")) == expected.join(" ")
}

test "only long whole numbers whose notation fits have a say in that, or are judged by it" {
  (six, four) = ("7601009000011>7.60101E+12", "7601009000028>7.601E+12")
  expect verdicts("{four} {six} {six} 7601009E6>7.601E+12") == "edited damaged damaged damaged"
  expect verdicts("{four} {six} 7601009E6>7.60101E+12") == "damaged damaged damaged"
  expect verdicts("{four} {six} 7609009000011>7.60101E+12") == "damaged damaged edited"
  expect verdicts("{four} {six} 7601009000011>7601009000011") == "damaged damaged intact"
}

test "two places and LibreOffice's notation count by their digits too" {
  (six, all) = ("7601009000011>7,60101E+12", "7601009000011>7.601009000011E+012")
  expect verdicts("7600000000028>7,60E+12 {six} {six}") == "edited damaged damaged"
  expect verdicts("{six} {all} {all}") == "edited damaged damaged"
}
