// Takes a column's unedited cells, such as "007>7 08>08".
fn suggestion(column: Str, cell: Str) -> Text? {
  trips = column.words().map(word => Trip {
    original: word.cut('>').0,
    returned: word.cut('>').1 else panic("each word has a >"),
  })

  Precedents(trips).suggest(cell)
}

test "digits get back what most cells of their length had lost" {
  column = "0311112233>311112233 +41311112233>41311112233 001>1 002>2 3>3 010>10"
  expect suggestion(column, "415556677") == "0415556677"
  expect suggestion(column, "41415556677") == "+41415556677"
  expect suggestion(column, "4") == "004"
  expect suggestion(column, "11") == "011"
  expect suggestion(column, each("", "123", "41 555 66", "-4", "4a")) is none
}

test "half of them isn't enough, and different losses don't add up" {
  column = each(
    "0123>123 456>456",
    "0123>123 00456>456",
    "0123>123 +456>456",
    "0123>123 012>012",
    "123>123",
  )
  expect suggestion(column, "777") is none
}

test "other damage that came back as digits counts against lost zeros" {
  expect suggestion("01234>1234 012345>12345 3-5>46510", "46511") is none
  expect suggestion("-0>0", "5") is none
}

test "a real day-first date with a four-digit year is written as the restored dates are" {
  column = each("2019-04-01>01.04.2019", "2019-04-01>01/04/19", "2024-03-01>45352")
  expect suggestion(column, each("09.01.2027", "09/01/2027", "9.1.2027")) == "2027-01-09"
  expect suggestion(column, "29.02.2028") == "2028-02-29"
  expect suggestion(
    column,
    each("09.01.27", "29.02.2027", "01.13.2027", "2027-01-09", "2027.1.9", "09.01.2027 08:30"),
  ) is none
}

test "a date gets no suggestion unless such dates were restored" {
  column = each("2019-04-01>2019-04-01", "1.4.2019>01.04.2019", "3-5>03.05.2027")
  expect suggestion(column, "09.01.2027") is none
}

test "a decimal comma becomes a point where points became commas" {
  column = each("46.948>46,948", "47.376887129>47,37688713")
  expect suggestion(column, "47,5596") == "47.5596"
  expect suggestion(column, "-0,50") == "-0.50"
  expect suggestion(column, each("47.5596", "47", "1,2,3", "Bern, 3", "7,601E+12")) is none
  expect suggestion(each("12.50>12.5", "12.0>12", "1,50>1,5", "1,5>1.5"), "47,5596") is none
}
