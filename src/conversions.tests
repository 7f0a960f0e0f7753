import random

fn damage(original: Str, returned: Str) -> Damage? {
  outcomes = Catalog([Text(returned)]).outcomes(original)
  (try outcomes.first_where(outcome => outcome.text == returned)).conversion.damage()
}

test "each kind of damage is known" {
  expect damage("0441234567", "441234567") == :zeros_dropped
  expect damage("12.50", "12,5") == :decimal
  expect damage("80756000123456789012", "80756000123456700000") == :zeroed
  expect damage("47.376887129", "47.37688713") == :rounded
  expect damage("3-5", "46510") == :serial and damage("2024-03-01", "45352") == :serial
  expect damage("7601001234567", "7,601E+12") == :scientific
  expect damage("3-5", "03.mag") == :month_named
  expect damage("3-5", "03.05.2026") == :made_date
  expect damage("3 a", "3:00 AM") == :made_time
  expect damage("2024-03-01", "01.03.24") == :date_format
  expect damage("8:00", "08:00") == :time_format
  expect damage("true", "VRAI") == :translated
  expect damage("+41-44-123-45-67", "-238") == :formula
  expect damage("+plus Apotheke", "#NOME?") == :formula
  expect damage("a\r\nb", "a\nb") == :line_breaks
  expect damage("Zürich", "ZÃ¼rich") == :garbled
  expect damage("Jurić", "Juri?") == :accents_lost
}

test "a rewritten cell can be garbled too" {
  expect damage("1-3", "01. MÃ¤r") == :garbled
  expect damage("Zürich\r\nSüd", "ZÃ¼rich\nSÃ¼d") == :garbled
}

test "a near miss is no conversion" {
  (original, returned) = each(
    ("0441234567", "441234568"),
    ("044 123 45 67", "441234567"),
    ("441234567", "0441234567"),
    ("7601001234567", "7.602E+12"),
    ("12345", "1.23E+04"),
    ("3-5", "05. Mär"),
    ("3-5", "3"),
    ("2024-03-01", "03.01.2024"),
    ("true", "FALSCH"),
    ("Zürich", "Zurich"),
    ("Zürich", "ZÃ¼rich 1"),
    ("Genéve", "Genève"),
    ("Bern ", "Bern"),
    ("Bern", "BERN"),
    ("0", ""),
    ("", "0"),
  )
  expect damage(original, returned) is none
}

test "the outcomes are all that the conversions make of a cell" (picks: List<u8>) {
  pieces: List<Text> = [
    "0", "3", "12", "7601001", "-", ".", "/", ":", " ", "+", "E", "a", "ü", "\n",
  ]
  cell = picks.first_items(5).map(pick => pieces[Int(pick) % pieces.size]).join("")
  catalog = Catalog(["03.05.2027"])
  outcomes = catalog.outcomes(cell)
  expect outcomes.all(outcome => outcome.conversion.apply(cell) == outcome.text)
  for rewrite in number_rewrites + date_rewrites + other_rewrites + catalog.completions {
    if rewrite.apply(cell) is some(text) and text != cell {
      expect outcomes.has(Outcome { conversion: :rewritten(rewrite), text })
    }
  }
}

// The claims take the lists of conversions and the table of damage as given, so these tests pin
// them to README.md and NOTES.md.

test "every example in README.md is known" {
  (original, all_returned) = each(
    ("0441234567", "441234567"),
    ("+41441234567", "41441234567"),
    ("7601001234567", "7.601E+12|7,60E+12|7601000000000"),
    ("12E3", "1.20E+04"),
    ("12.50", "12,5"),
    ("47.376887129", "47.37688713"),
    ("47.376887123456789", "47.3768871234568|47,3768871234567"),
    ("47.376887", "47.376.887"),
    ("3-5", "03. Mai|03-mai|03.mag|03.05.2027|46510"),
    ("12/14", "déc.14|01.12.2014"),
    ("2024-03-01", "01.03.2024|01/03/24|45352"),
    ("8:00", "08:00:00"),
    ("true", "WAHR|VRAI|VERO"),
    ("+plus", "#NOM?"),
    ("é", "È"),
    ("ü", "Ã¼|√º|\u{fffd}|?"),
  )
  for returned in all_returned.split('|') { expect damage(original, returned) is not none }
}

test "no conversion is missing from the lists, but for those left out on purpose" (
  rewrite: Rewrite,
  garbling: Garbling,
) {
  is_left_out = match rewrite {
    :number(:expanded(notation)) => notation is not :general | :two_places
    :date(:completed(_, _) | :date_and_time(:serial, _)) => true
    else => false
  }

  expect (number_rewrites + date_rewrites + other_rewrites).has(rewrite) != is_left_out
  expect accents.garblings.has(garbling) == match garbling {
    :swapped(saved, opened) => (saved is :windows_1252) != (opened is :windows_1252)
    else => true
  }
}

test "of the rewrites, only a zero, a decimal, a date, a time or a truth value could be typed" {
  expect Damage.all.filter(kind => kind.could_be_typed)
    == [:zeros_dropped, :decimal, :rounded, :made_date, :date_format, :time_format, :translated]
}

test "damage that makes two different values the same is known to lose detail" {
  (one, other, returned) = each(
    ("7601001000011", "7601001000028", "7.601E+12"),
    ("7601001000011", "7601001000028", "7601000000000"),
    ("80756000123456789012", "80756000123456789099", "80756000123456700000"),
    ("47.376887129", "47.376887131", "47.37688713"),
    ("47.376887123456789", "47.376887123456791", "47.3768871234568"),
    ("47.376887123456789", "47.376887123456791", "47,3768871234567"),
    ("08:30:15", "08:30:45", "08:30"),
    ("2024-03-01 08:30:15", "2024-03-01 08:30:45", "01.03.2024 08:30"),
    ("+plus", "+minus", "#NOM?"),
    ("+41-44", "+42-45", "-3"),
    ("Bär", "Bör", "B?r"),
    ("Bär", "Bör", "B\u{fffd}r"),
    ("Bär", "Bör", "Bï¿½r"),
  )
  expect damage(one, returned)?.loses_detail == true
    and damage(other, returned)?.loses_detail == true
}

// Writes a count of units in the last of so many decimal `places`, as a spreadsheet would.
fn decimal_text(units: Int, places: Int, mark: Str) -> Text {
  digits = units.zero_pad(places + 1)
  point = digits.size - places
  "{digits[..point]}.{digits[point..]}".without_trailing_zeros().replace(".", mark)
}

test "a decimal of any size is known at 15 digits, as integer arithmetic rounds or cuts it" (
  seed: u64,
) {
  var rng = random.new(seed)
  for _ in 0..10 {
    // These are the 15 digits that a spreadsheet keeps, and the two after them.
    var kept = 1 + rng.below(9)
    common = [0, 9][rng.below(2)]
    for _ in 1..15 {
      kept = kept * 10 + if rng.below(4) == 0 { rng.below(10) } else { common }
    }

    rest = [0, 1, 49, 50, 99][rng.below(5)]
    places = 1 + rng.below(20)
    sign = ["", "-"][rng.below(2)]
    original = sign + decimal_text(kept * 100 + rest, places + 2, ".")
    if not original.has('.') { continue }

    for units in [kept, (kept * 100 + rest + 50) / 100] {
      for mark in [".", ","] {
        returned = sign + decimal_text(units, places, mark)
        if returned == original { continue }
        kinds = Catalog([]).explanations(original, returned).map(each => each.damage())
        expect Set.of(kinds) == Set.of([if rest == 0 { Damage.decimal } else { :rounded }])
      }
    }
  }
}

// Says for each conversion that explains the change whether it loses digits.
fn digit_losses(original: Str, returned: Str) -> Set<Bool> {
  found = Catalog([Text(returned)]).explanations(original, returned)
  Set.of(found.map(conversion => conversion.loses_digits(original)))
}

test "digits are lost to rounding, cutting and formulas, even if they're zeros" {
  (original, all_returned) = each(
    ("7601001234567", "7.601E+12|7,60E+12|7601000000000"),
    ("7601000000000", "7.601E+12"),
    ("1234567890123451", "1234567890123450|1.23456789012345E+015"),
    ("12E3", "1.20E+04"),
    ("99E308", "9.9E+309"),
    ("47.376887129", "47.37688713"),
    ("47.376887123456789", "47.3768871234568|47,3768871234567"),
    ("12.50", "12,5"),
    ("1.050", "1.05"),
    ("0.00", "0"),
    ("2019-04-01", "01.04.19|01/04/19"),
    ("12/2014", "déc.14|dÃ©c.14|01.12.14"),
    ("2019-04-01 08:30", "01.04.19 08:30"),
    ("2019-04-01 08:30:15", "01.04.2019 08:30"),
    ("08:30:00", "08:30"),
    ("+41-44-123-45-67", "-238"),
    ("+plus 24", "#NOM?"),
  )
  for returned in all_returned.split('|') {
    expect digit_losses(original, returned) == Set.of([true])
  }
}

test "digits that come back in another form aren't lost, and nor are leading zeros" {
  (original, all_returned) = each(
    ("00125", "125"),
    ("+41441234567", "41441234567"),
    ("7601001234567", "7.601001234567E+012"),
    ("1E5", "1.00E+05"),
    ("046.948", "46,948"),
    ("47.376087", "47.376.087"),
    ("0.050", "50"),
    ("1-3", "01. Mär|01. M?r|01.03.2027|01.03.27|46447"),
    ("12/14", "déc.14|01.12.2014|01.12.14"),
    ("2024-03-01", "01.03.2024|45352"),
    ("1.3.24", "01.03.24"),
    ("2019-04-01 08:30", "01.04.2019 08:30|01.04.2019 08:30:00"),
    ("8:00", "08:00|08:00:00"),
    ("3 a", "3:00 AM"),
    ("true", "WAHR"),
    ("+plus", "#NOM?"),
    ("Zürich 1\r\nSüd", "Z?rich 1\r\nS?d|Zürich 1\nSüd"),
  )
  for returned in all_returned.split('|') {
    expect digit_losses(original, returned) == Set.of([false])
  }
}

test "where no digit is lost, a cell with any other digit comes back differently" {
  cell = each(
    "0441234567",
    "7601001234567",
    "7601000000000",
    "12345678901234501",
    "12E3",
    "0.050",
    "12.50",
    "47.376887129",
    "47.376887123456789",
    "3-5",
    "12/14",
    "12/2014",
    "2019-04-01",
    "1.4.19",
    "2019-04-01 08:30:15",
    "8:30",
    "08:30:00",
    "3 a",
    "+41-44",
    "+plus 24",
    "Zürich 1",
  )
  for outcome in Catalog(["03.05.2027", "46510"]).outcomes(cell) {
    if outcome.conversion.loses_digits(cell) { continue }
    for at, byte in cell.bytes {
      if not byte.is_digit() { continue }
      for digit in 0..10 {
        other = "{cell[..at]}{digit}{cell[at + 1..]}"
        expect other == cell or outcome.conversion.apply(other) != outcome.text
      }
    }
  }
}
