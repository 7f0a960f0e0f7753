// Spots damage in new and edited cells. It can't be undone, since there's no original to go back
// to, so these are only hints for a person.
import ./conversions { Damage, Language }
import ./dates
import ./inference { Findings }
import ./numbers

// `original` is empty for a cell of a new row.
pub fn warning(original: Str, cell: Str, findings: Findings) -> Text? {
  if findings.doubted.any(conversion => conversion.apply(original) == cell) {
    return "a spreadsheet could have done this, but too many such cells came back intact"
  }

  damage = try Damage.all.first_where(
    kind => looks_like(kind, cell)
      and (not looks_ordinary(kind) or findings.took_place.any(each => each.damage() == kind))
  )
  "may be damaged: {damage.description}"
}

// A sound cell can look the same, so this is only suspect in a column that has such damage.
fn looks_ordinary(damage: Damage) -> Bool { damage.could_be_typed or damage is :zeroed | :serial }

const garbled_signs: List<Text> = ["Ã", "Â\u{a0}", "Â«", "Â°", "â€", "√", "├"]

fn looks_like(damage: Damage, cell: Str) -> Bool {
  is_whole = not cell.is_empty() and cell.bytes.all(byte => byte.is_digit())
  match damage {
    :zeros_dropped => is_whole and not cell.starts_with("0")
    :decimal => cell.count(".") > 1 or (cell.has(',') and numbers.is_number(cell))
    :zeroed => is_whole and cell.size >= 12 and cell.ends_with("0")
    :scientific => numbers.is_number(cell) and (cell.contains("E+") or cell.contains("E-"))
    :month_named => dates.has_month_name(cell)
    :made_date | :date_format | :time_format => dates.is_day_first(cell.cut(' ').0)
    :serial => is_whole and cell.size == 5
    :made_time => cell.ends_with(":00 AM") or cell.ends_with(":00 PM")
    :translated => Language.all.any(language => cell == language.yes or cell == language.no)
    :formula => Language.all.any(language => cell == language.name_error)
    :rounded | :line_breaks => false
    :garbled => garbled_signs.any(sign => cell.contains(sign))
    :accents_lost => cell.contains("\u{fffd}") or cell.contains("ï¿½")
  }
}
