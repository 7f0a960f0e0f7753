import random
import ./inference { read_trips }

// Takes a column's unedited cells, such as "007>7 08>08".
fn suggestion(column: Str, cell: Str) -> Text? {
  trips = read_trips(column)
  Precedents(trips, inference.infer(trips).took_place).suggest(cell)
}

test "digits get back what most cells of their length had lost" {
  column = "0311112233>311112233 +41311112233>41311112233 001>1 002>2 3>3 010>10"
  expect suggestion(column, "415556677") == "0415556677"
  expect suggestion(column, "41415556677") == "+41415556677"
  expect suggestion(column, "4") == "004"
  expect suggestion(column, "11") == "011"
  expect suggestion(column, each("", "123", "41 555 66", "-4", "4a")) is none
}

test "half of them isn't enough, and different losses don't add up" {
  column = each(
    "0123>123 456>456",
    "0123>123 00456>456",
    "0123>123 +456>456",
    "0123>123 012>012",
    "123>123",
  )
  expect suggestion(column, "777") is none
}

test "other damage that came back as digits counts against lost zeros" {
  expect suggestion("01234>1234 012345>12345 3-5>46510", "46511") is none
  expect suggestion("-0>0", "5") is none
}

test "a real day-first date with a four-digit year is written as the restored dates are" {
  column = each("2019-04-01>01.04.2019", "2019-04-01>01/04/19", "2024-03-01>45352")
  expect suggestion(column, each("09.01.2027", "09/01/2027", "9.1.2027")) == "2027-01-09"
  expect suggestion(column, "29.02.2028") == "2028-02-29"
  expect suggestion(
    column,
    each("09.01.27", "29.02.2027", "01.13.2027", "2027-01-09", "2027.1.9", "09.01.2027 08:30"),
  ) is none
}

test "a date gets no suggestion unless such dates were restored" {
  column = each("2019-04-01>2019-04-01", "1.4.2019>01.04.2019", "3-5>03.05.2027")
  expect suggestion(column, "09.01.2027") is none
}

test "a decimal comma becomes a point where points became commas" {
  column = each("46.948>46,948", "47.376887129>47,37688713")
  expect suggestion(column, "47,5596") == "47.5596"
  expect suggestion(column, "-0,50") == "-0.50"
  expect suggestion(column, each("47.5596", "47", "1,2,3", "Bern, 3", "7,601E+12")) is none
  expect suggestion(each("12.50>12.5", "12.0>12", "1,50>1,5", "1,5>1.5"), "47,5596") is none
}

test "garbled letters are put right in the code page that the column was misread in" {
  column = each("Bären>BÃ¤ren", "Bären>BÃƒÂ¤ren", "1-3>01.MÃ¤r")
  expect suggestion(column, each("LÃ¶wen Zürich", "LÃƒÂ¶wen ZÃ¼rich")) == "Löwen Zürich"
  expect suggestion(column, each("Löwen", "L√∂wen", "L?wen", "SÃO PAULO")) is none
  expect suggestion(each("Bären>Bären", "Bären>B?ren", "Delémont>DelÈmont"), "LÃ¶wen") is none
}

test "two code pages that give different texts give no suggestion" {
  column = "Bären>BÃ¤ren Bären>B√§ren"
  expect suggestion(column, each("LÃ¶wen", "L√∂wen")) == "Löwen"
  expect suggestion(column, "LÃ¶wen Z√ºrich") is none
}

test "a text gets the one original that it was restored to" {
  column = "Zürich>Z?rich Bern>Bern Zürich>Z?rich Zürich>Zürich true>WAHR 3-5>03.mai 4-6>46542"
  expect suggestion(column, "Z?rich") == "Zürich"
  expect suggestion(column, "WAHR") == "true"
  expect suggestion(column, "03.mai") == "3-5"
  expect suggestion(column, "46542") == "4-6"
  expect suggestion(column, each("Z?rich Nord", "Z?rich ", "z?rich", "Z?", "Bern", "")) is none
  expect suggestion("", "Z?rich") is none
}

test "another original or an intact cell rules that out, wherever it stands" {
  var cells: List<Text> = ["Büren>B?ren", "Büren>B?ren"]
  cells.insert(each(0..3), each("Bären>B?ren", "B?ren>B?ren"))
  expect suggestion(cells.join(" "), "B?ren") is none
}

test "the same text wins over the kinds of damage, which apply where it gives nothing" {
  column = "0123>123 0124>124 0127>127 00125>125 0128>128 00128>128 129>129"
  expect suggestion(column, "125") == "00125"
  expect suggestion(column, "126") == "0126"
  expect suggestion(column, "128") == "0128"
  expect suggestion(column, "129") == "0129"
  expect suggestion("1.4.2019>01.04.2019 2020-05-02>02.05.2020", "01.04.2019") == "1.4.2019"
}

test "digits that another cell lost aren't suggested" {
  (original, cell, by_kind) = each(
    ("7601001000011", "7.601E+12", none),
    ("7601001000011", "7601000000000", none),
    ("+41-44-123-45-67", "-238", none),
    ("2019-04-01", "01.04.19", none),
    ("08:30:15", "08:30", none),
    ("47.376887129", "47,37688713", some("47.37688713")),
    ("12.50", "12,5", "12.5"),
  )
  expect suggestion("{original}>{cell}", cell) == by_kind
}

test "an original that lost digits still makes a text ambiguous" {
  expect suggestion("08:30:15>08:30 8:30>08:30", "08:30") is none
}

// The runs of digits, without their leading zeros, and sorted since a date's are turned around.
fn numbers_in(text: Str) -> List<Text> {
  spaced = text.char_list().map(char => if char is '0'..='9' { "{char}" } else { " " }).join("")
  spaced.words().map(digits => Text(digits.trim_start_chars("0"))).sorted()
}

const pieces: List<Text> = [
  "", "0", "1", "09", "12", "31", "27", "2027", "1999", ".", "/", "-", ",", " ", "+", "E", "Ã¶",
  "Â", "√∂",
]

test "a suggestion has just the cell's numbers, apart from leading zeros" (
  picks: (u8, u8, u8, u8, u8),
  separator: u8,
) {
  column = "001>1 +12>12 0123>123 +001234>1234 2019-04-01>01.04.19 1.5>1,5 ä>Ã¤ ä>√§"
  (a, b, c, d, e) = picks
  parts = [a, b, c, d, e].map(pick => pieces[Int(pick) % pieces.size])
  for count in 1..=parts.size {
    cell = parts[..count].join(["", ".", "/", ","][separator % 4])
    if suggestion(column, cell) is some(text) { expect numbers_in(text) == numbers_in(cell) }
  }
}

// Several of these came back as the same text, and most have more than one explanation.
const colliding: List<Text> = [
  "Büren>B?ren", "Bären>B?ren", "B?ren>B?ren", "Jurić>Juri?", "true>WAHR", "TRUE>WAHR", "WAHR>WAHR",
  "012>12", "0012>12", "12>12", "013>13", "014>014", "12.0>12", "12.5>12,5", "12.50>12,5",
  "12/14>déc.14", "12/2014>déc.14", "8:30>08:30", "08:30:00>08:30", "7601001000011>7.601E+12",
  "07601000000000>7601000000000",
]

test "the order of the rows makes no difference to a suggestion" (seed: u64) {
  var rng = random.new(seed), cells = List<Text>()
  for _ in 0..rng.below(12) { cells.push(colliding[rng.below(colliding.size)]) }
  column = cells.join(" ")
  rng.shuffle(edit cells)
  for trip in read_trips(column) {
    expect suggestion(cells.join(" "), trip.returned) == suggestion(column, trip.returned)
  }
}
