import ./inference { Trip }

const nothing_found = Findings { took_place: [], doubted: [], too_coarse: [] }

fn found(original: Str, returned: Str) -> Findings {
  inference.infer([Trip { original, returned }])
}

test "what nobody would type gets a warning in any column" {
  (cell, damage) = each(
    ("7,601E+12", Damage.scientific),
    ("03. Mai", :month_named),
    ("déc-14", :month_named),
    ("3:00 AM", :made_time),
    ("#NOM?", :formula),
    ("ZÃ¼rich Nord", :garbled),
    ("Z\u{fffd}rich", :accents_lost),
  )
  expect warning("", cell, nothing_found) == "may be damaged: {damage.description}"
}

test "the rest gets one only where the column has such damage" {
  (original, returned, cell) = each(
    ("044", "44", "311234567"),
    ("1.5", "1,5", "2,25"),
    ("7601001234567", "7601000000000", "7602000000000"),
    ("2024-03-01", "01.03.2024", "15.04.2025"),
    ("3-5", "46510", "46542"),
    ("true", "WAHR", "FALSCH"),
  )
  expect warning("", cell, found(original, returned)) is not none
  expect warning("", cell, nothing_found) is none
}

test "ordinary text gets none" {
  cell = each(
    "",
    "Zürich",
    "031 123 45 67",
    "0311234567",
    "Maienfeld",
    "Mai",
    "12a",
    "12E3",
    "-5",
    "offen?",
    "CAFFÈ",
  )
  expect warning("", cell, found("044", "44")) is none
}

test "an edit that could have been automatic is pointed out" {
  kept = Trip { original: "08", returned: "08" }
  findings = inference.infer([Trip { original: "07", returned: "7" }, kept, kept])
  expect warning("07", "7", findings) is some(text) and text.starts_with("a spreadsheet could")
}

test "damage that stays beside an edit, or in a new row, gets a warning" {
  expect warning("Zürich", "Z?rich Nord", nothing_found) == "may be damaged: accents replaced"
  expect warning("Jurić", "Dr. JuriÄ‡", nothing_found) == "may be damaged: accents garbled"
  expect warning("", "-240", found("+41-44-123-45-67", "-238"))
    == "may be damaged: run as a formula"
}

test "every garbling gets a warning beside an edit, and in a new row of a column that has it" {
  for garbling in accents.garblings {
    for word in ["Zürich", "Delémont", "Città", "École", "Cœur", "l’Ours", "Jurić"] {
      garbled = garbling.apply(word) else continue
      expect warning(word, "{word} 2", nothing_found) is none
      if garbled == word { continue }
      expect warning(word, "{garbled} 2", nothing_found) is not none
      expect warning("", garbled, found(word, garbled)) is not none
    }
  }
}

test "whatever loses detail gets a warning in a new row of a column that has it" {
  original = each(
    "7601001000011",
    "80756000123456789012",
    "47.376887129",
    "47.376887123456789",
    "-0.0012345678901234567",
    "+41-44-123-45-67",
    "+plus",
    "08:30:15",
    "2024-03-01 08:30:15",
    "Bär",
  )
  for outcome in conversions.Catalog([]).outcomes(original) {
    if outcome.conversion.damage().loses_detail {
      expect warning("", outcome.text, found(original, outcome.text)) is not none
    }
  }
}

test "a number that its column shows was changed gets a warning that says so" {
  six = Trip { original: "7601009000011", returned: "7.60101E+12" }
  findings = inference.infer([Trip { original: "7601009000028", returned: "7.601E+12" }, six, six])
  expect warning("7601009000028", "7.601E+12", findings)
    == "may be damaged: scientific notation, of another number than the original"
}

test "whatever a typed time becomes gets a warning, just where times were reformatted" (
  hour: u8,
  minute: u8,
) {
  time = "{hour % 24}:{Int(minute % 60).zero_pad(2)}"
  reformatted = found("8:00", "08:00:00")
  for typed in [time, "2024-03-01 {time}"] {
    for outcome in conversions.Catalog([]).outcomes(typed) {
      for before in ["", "7:15"] {
        expect warning(before, outcome.text, reformatted) == "may be damaged: time reformatted"
        expect warning(before, outcome.text, nothing_found) is none
      }
    }
  }
}

test "of times with seconds, just those whose seconds are 00 get it" {
  reformatted = found("8:00", "08:00:00")
  expect warning("", "9:00:00", reformatted) == "may be damaged: time reformatted"
  cell = each("9:00", "09:00:30", "09:60:00", "ab 09:00:00", "8:00-12:00", "2024-03-01 9:00")
  expect warning("", cell, reformatted) is none
}
