// Spots damage in new and edited cells. It can't be undone, since there's no original to go back
// to, so these are only hints for a person.
import ./accents { Garbling }
import ./conversions { Conversion, Damage, Language }
import ./dates
import ./inference { Findings }
import ./numbers

// `original` is empty for a cell of a new row.
pub fn warning(original: Str, cell: Str, findings: Findings) -> Text? {
  if findings.doubted.any(conversion => conversion.apply(original) == cell) {
    return "a spreadsheet could have done this, but too many such cells came back intact"
  }

  if findings.shows_changed(original, cell) {
    return "may be damaged: scientific notation, of another number than the original"
  }

  damage = try (apparent_damage(cell, findings) else garbling_in(original, cell, findings))
  "may be damaged: {damage.description}"
}

fn apparent_damage(cell: Str, findings: Findings) -> Damage? {
  Damage.all.first_where(
    kind => looks_like(kind, cell)
      and (not looks_ordinary(kind, cell) or findings.took_place.any(each => each.damage() == kind))
  )
}

const likely_accents = "äöüÄÖÜéèàâêîôûëïçÉÈœìòùćčšž’"

// Looks for the original's own accents, however they were garbled, and then for any likely accent,
// garbled as the rest of the column was.
fn garbling_in(original: Str, cell: Str, findings: Findings) -> Damage? {
  found = accents.garblings.first_where(
    garbling => has_gained(original, cell, garbling, original)
      or (findings.took_place.has(:garbled(garbling))
        and has_gained(original, cell, garbling, likely_accents))
  )
  Conversion.garbled(try found).damage()
}

// Whether the cell has one of the `letters` garbled, more often than the original had.
fn has_gained(original: Str, cell: Str, garbling: Garbling, letters: Str) -> Bool {
  not letters.is_ascii()
    and Set.of(letters.char_list()).any(
      letter => garbling.apply("{letter}") is some(sign)
        and sign != "{letter}"
        and cell.count(sign) > original.count(sign)
    )
}

// A sound cell can look the same, so this is only suspect in a column that has such damage.
fn looks_ordinary(damage: Damage, cell: Str) -> Bool {
  damage.could_be_typed or (damage is :zeroed | :serial | :formula and numbers.is_number(cell))
}

const garbled_signs: List<Text> = ["Ã", "Â\u{a0}", "Â«", "Â°", "â€", "√", "├"]

fn looks_like(damage: Damage, cell: Str) -> Bool {
  is_digits = numbers.is_digits(cell)
  match damage {
    :zeros_dropped => is_digits and not cell.starts_with("0")
    :decimal => cell.count(".") > 1 or (cell.has(',') and numbers.is_number(cell))
    :rounded => numbers.looks_rounded(cell)
    :zeroed => is_digits and cell.size >= 12 and cell.ends_with("0")
    :scientific => numbers.is_number(cell) and (cell.contains("E+") or cell.contains("E-"))
    :month_named => dates.has_month_name(cell)
    :made_date | :date_format => dates.is_day_first(cell.cut(' ').0)
    :time_format => dates.is_day_first(cell.cut(' ').0)
      or dates.is_time_in_minutes(cell)
      or dates.has_zero_seconds(cell)
    :serial => is_digits and cell.size == 5
    :made_time => cell.ends_with(":00 AM") or cell.ends_with(":00 PM")
    :translated => Language.all.any(language => cell == language.yes or cell == language.no)
    :formula => (cell.to_int() is some(number) and number < 0)
      or Language.all.any(language => cell == language.name_error)
    :line_breaks => false
    :garbled => garbled_signs.any(sign => cell.contains(sign))
    :accents_lost => cell.contains("\u{fffd}") or cell.contains("ï¿½")
  }
}
