// The known conversions: all that a trip through a spreadsheet can do to one cell.
import ./accents { Garbling }
import ./dates
import ./numbers

// The kinds of damage, as they're reported.
// - `could_be_typed`: an editor might make the same change on purpose.
// - `loses_detail`: cells that mean different things can come back the same.
pub table Damage | description: Str                | could_be_typed: Bool | loses_detail: Bool {
  zeros_dropped  | "leading zeros or plus dropped" | true                 | false
  decimal        | "decimal rewritten"             | true                 | false
  rounded        | "digits rounded away"           | true                 | true
  scientific     | "scientific notation"           | false                | true
  month_named    | "turned into a month's name"    | false                | false
  made_date      | "turned into a date"            | true                 | false
  made_time      | "turned into a time"            | false                | false
  date_format    | "date reformatted"              | true                 | false
  time_format    | "time reformatted"              | true                 | true
  translated     | "true or false translated"      | true                 | false
  formula        | "run as a formula"              | false                | true
  line_breaks    | "line breaks changed"           | false                | false
  garbled        | "accents garbled"               | false                | false
  accents_lost   | "accents replaced"              | false                | true
}

pub table Language | yes: Str | no: Str  | name_error: Str {
  german           | "WAHR"   | "FALSCH" | "#NAME?"
  french           | "VRAI"   | "FAUX"   | "#NOM?"
  italian          | "VERO"   | "FALSO"  | "#NOME?"
  english          | "TRUE"   | "FALSE"  | "#NAME?"
}

// The spreadsheet takes the cell for a value, and saves that value in its own way.
pub type Rewrite =
  | number(numbers.Change)
  | date(dates.Change)
  | truth(Language)       // true becomes WAHR.
  | name_error(Language)  // +plus Apotheke becomes #NOM?.
  | subtraction           // +41-44-123-45-67 becomes -238.
  | line_feeds            // CR LF inside a cell becomes LF.
  | carriage_returns      // LF inside a cell becomes CR LF.

fn Rewrite.apply(self, cell: Str) -> Text? {
  match self {
    :number(change) => change.apply(cell)
    :date(change) => change.apply(cell)
    :truth(language) => if try read_truth(cell) { language.yes } else { language.no }
    :name_error(language) => if starts_like_formula(cell) { language.name_error } else { none }
    :subtraction => "{try subtract(cell)}"
    :line_feeds => if cell.has('\r') { cell.replace("\r\n", "\n") } else { none }
    :carriage_returns => if cell.has('\n') and not cell.has('\r') {
      cell.replace("\n", "\r\n")
    } else {
      none
    }
  }
}

fn read_truth(cell: Str) -> Bool? {
  for language in Language.all {
    if cell.equals_no_case_ascii(language.yes) { return true }
    if cell.equals_no_case_ascii(language.no) { return false }
  }

  none
}

fn starts_like_formula(cell: Str) -> Bool {
  cell.get(0) is some('=' | '+' | '-')
    and cell[1..].trim_start().get(0) is some(next)
    and (next.is_letter() or next >= 128)
}

fn subtract(cell: Str) -> Int? {
  (first, some(rest)) = (try cell.strip_prefix("+")).cut('-') else return none
  var difference = try Int.of(try first.parse_digits(10))
  for term in rest.split('-') {
    difference = try difference.checked_sub(try Int.of(try term.parse_digits(10)))
  }

  difference
}

fn Rewrite.damage(self) -> Damage {
  match self {
    :number(:whole) => :zeros_dropped
    :number(:decimal(_) | :point_as_thousands) => :decimal
    :number(:rounded(_) | :expanded(_) | :truncated) => :rounded
    :number(:scientific(_, _)) => :scientific
    :date(:month_named(_, _)) => :month_named
    :date(:completed(_, _) | :first_of_month(_)) => :made_date
    :date(:half_day) => :made_time
    :date(:date(_)) => :date_format
    :date(:date_and_time(_, _) | :time(_)) => :time_format
    :truth(_) => :translated
    :name_error(_) | :subtraction => :formula
    :line_feeds | :carriage_returns => :line_breaks
  }
}

fn garbling_damage(garbling: Garbling) -> Damage {
  match garbling {
    :misread(_) | :misread_twice(_) | :swapped(_, _) => :garbled
    :replaced | :replaced_and_misread | :saved_in(_) | :saved_in_ascii => :accents_lost
  }
}

// A rewritten cell can be garbled afterwards, as when 1-3 becomes 01. Mär and then 01. MÃ¤r.
pub type Conversion = rewritten(Rewrite) | garbled(Garbling) | both(Rewrite, Garbling)

// Returns what the cell comes back as, or none if this doesn't happen to such a cell.
pub fn Conversion.apply(self, cell: Str) -> Text? {
  match self {
    :rewritten(rewrite) => rewrite.apply(cell)
    :garbled(garbling) => garbling.apply(cell)
    :both(rewrite, garbling) => garbling.apply(try rewrite.apply(cell))
  }
}

pub fn Conversion.damage(self) -> Damage {
  match self {
    :rewritten(rewrite) => rewrite.damage()
    :garbled(garbling) | :both(_, garbling) => garbling_damage(garbling)
  }
}

const number_rewrites: List<Rewrite> = numbers.changes.map(change => Rewrite.number(change))
const date_rewrites: List<Rewrite> = dates.changes.map(change => Rewrite.date(change))
const other_rewrites: List<Rewrite> = list_other_rewrites()

fn list_other_rewrites() -> List<Rewrite> {
  var all: List<Rewrite> = [:subtraction, :line_feeds, :carriage_returns]
  for language in Language.all { all.extend([:truth(language), :name_error(language)]) }
  all
}

// The conversions that are worth trying on one column. They're the same for every column, apart
// from those that add a year, which is only known from what came back.
pub type Catalog { completions: List<Rewrite> }

pub fn Catalog.new(returned: [Text]) -> Catalog {
  var found = Set<Rewrite>()
  for cell in returned {
    for change in dates.completions(cell) { found.add(:date(change)) }
  }

  Catalog { completions: found.keys() }
}

pub data Outcome { conversion: Conversion, text: Text }

// Lists each way in which the cell can come back changed.
pub fn Catalog.outcomes(self, cell: Str) -> List<Outcome> {
  var outcomes = List<Outcome>()
  add_rewritten(edit outcomes, cell, number_rewrites)
  add_rewritten(edit outcomes, cell, date_rewrites)
  add_rewritten(edit outcomes, cell, @completions)
  add_rewritten(edit outcomes, cell, other_rewrites)
  add_garbled(edit outcomes, cell, garbling => :garbled(garbling))
  outcomes
}

fn add_rewritten(edit outcomes: List<Outcome>, cell: Str, rewrites: [Rewrite]) {
  for rewrite in rewrites {
    text = rewrite.apply(cell) else continue
    if text == cell { continue }
    outcomes.push(Outcome { conversion: :rewritten(rewrite), text })
    add_garbled(edit outcomes, text, garbling => :both(rewrite, garbling))
  }
}

fn add_garbled(edit outcomes: List<Outcome>, text: Str, conversion: fn(Garbling) -> Conversion) {
  for garbling in accents.garblings {
    if garbling.apply(text) is some(garbled) and garbled != text {
      outcomes.push(Outcome { conversion: conversion(garbling), text: garbled })
    }
  }
}
