test "a whole number loses its leading zeros and its plus sign" {
  expect Change.whole.apply("0441234567") == "441234567"
  expect Change.whole.apply("+41441234560") == "41441234560"
  expect Change.whole.apply(" 007 ") == "7"
  expect Change.whole.apply("-007") == "-7"
  expect Change.whole.apply("000") == "0"
  expect Change.whole.apply("01234567890123456") is none
}

test "a decimal is rewritten" {
  expect Change.decimal(:comma).apply("12.50") == "12,5"
  expect Change.decimal(:point).apply("012,00") == "12"
  expect Change.decimal(:point).apply("-0.0500") == "-0.05"
  expect Change.rounded(:point).apply("47.376887129") == "47.37688713"
  expect Change.rounded(:comma).apply("9.99999999999") == "10"
  expect Change.rounded(:point).apply("0.00123456789") == "0.001234568"
  expect Change.rounded(:point).apply("47.37") is none
  expect Change.point_as_thousands.apply("47.376887") == "47.376.887"
  expect Change.point_as_thousands.apply("8.5417") == "85.417"
  expect Change.point_as_thousands.apply("8.54") is none
}

test "a long number loses digits" {
  expect Change.scientific(:general, :point).apply("7601001234567") == "7.601E+12"
  expect Change.scientific(:general, :comma).apply("7612345678901") == "7,61235E+12"
  expect Change.scientific(:general, :point).apply("999999500000") == "1E+12"
  expect Change.scientific(:two_places, :point).apply("7601001234567") == "7.60E+12"
  expect Change.scientific(:libre_office, :point).apply("80756000123456789012")
    == "8.07560001234568E+019"
  expect Change.scientific(:general, :point).apply("0441234567") is none
  expect Change.expanded(:general).apply("7612345678901") == "7612350000000"
  expect Change.truncated.apply("80756000123456789012") == "80756000123456700000"
}

test "a code with an E is taken for a number" {
  expect Change.scientific(:two_places, :point).apply("12E3") == "1.20E+04"
  expect Change.scientific(:two_places, :comma).apply("5e-3") == "5,00E-03"
  expect Change.scientific(:two_places, :point).apply("0E5") == "0.00E+00"
}

test "what isn't a number is left alone" {
  cell = each("", "+", "-+1", "12a", "1.2.3", "044 123 45 67", "1E999", "1E", "E1", "1.", "½")
  expect changes.all(change => change.apply(cell) is none)
}

test "scientific notation agrees with integer arithmetic" (extra: u32, high: u16) {
  value = 100_000_000_000 + Int(high) * 13_000_000 + Int(extra)  // This has 12 digits.
  millionths = (value + 500_000) / 1_000_000
  mantissa = "{millionths / 100_000}.{(millionths % 100_000).zero_pad(5)}".without_trailing_zeros()
  expect Change.scientific(:general, :point).apply("{value}") == "{mantissa}E+11"
}

test "no mix of a number's characters panics" (picks: List<u8>) {
  pieces: List<Text> = ["0", "000000", "9", "999999", "5", ".", ",", "E", "-", "+", " "]
  cell = picks.first_items(6).map(pick => pieces[Int(pick) % pieces.size]).join("")
  for change in changes { _ = change.apply(cell) }
}

test "a long whole number may fit more digits than it shows" {
  expect rounding("7601009000028", "7,601E+12") == Rounding { shown: 4, finest: :general_5 }
  expect rounding("7601001000028", "7.601E+12") == Rounding { shown: 4, finest: :general }
  expect rounding("-07600000000028", "-7.60E+12") == Rounding { shown: 3, finest: :two_places }
  expect rounding("7601009000028", "7.601009000028E+012")
    == Rounding { shown: 13, finest: :libre_office }
  expect rounding("7601009000028", each("7.602E+12", "7601010000000", "7601009000028")) is none
  expect rounding(each("7601E9", "7601000000000.5"), "7.601E+12") is none
}
