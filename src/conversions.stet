// The known conversions: all that a trip through a spreadsheet can do to one cell.
import ./accents { Garbling }
import ./dates
import ./numbers

// The kinds of damage, as they're reported.
// - `could_be_typed`: an editor might make any such change on purpose.
// - `loses_detail`: cells that mean different things can come back the same.
pub table Damage | description: Str                | could_be_typed: Bool | loses_detail: Bool {
  zeros_dropped  | "leading zeros or plus dropped" | true                 | false
  decimal        | "decimal rewritten"             | true                 | false
  rounded        | "digits rounded away"           | true                 | true
  zeroed         | "last digits turned into zeros" | false                | true
  scientific     | "scientific notation"           | false                | true
  month_named    | "turned into a month's name"    | false                | false
  made_date      | "turned into a date"            | true                 | false
  serial         | "turned into a day's number"    | false                | false
  made_time      | "turned into a time"            | false                | false
  date_format    | "date reformatted"              | true                 | false
  time_format    | "time reformatted"              | true                 | true
  translated     | "true or false translated"      | true                 | false
  formula        | "run as a formula"              | false                | true
  line_breaks    | "line breaks changed"           | false                | false
  garbled        | "accents garbled"               | false                | false
  accents_lost   | "accents replaced"              | false                | true
}

pub table Language | yes: Str | no: Str  | name_error: Str {
  german           | "WAHR"   | "FALSCH" | "#NAME?"
  french           | "VRAI"   | "FAUX"   | "#NOM?"
  italian          | "VERO"   | "FALSO"  | "#NOME?"
  english          | "TRUE"   | "FALSE"  | "#NAME?"
}

// The spreadsheet takes the cell for a value, and saves that value in its own way.
pub type Rewrite =
  | number(numbers.Change)
  | date(dates.Change)
  | truth(Language)       // true becomes WAHR.
  | name_error(Language)  // +plus Apotheke becomes #NOM?.
  | subtraction           // +41-44-123-45-67 becomes -238.
  | line_feeds            // CR LF inside a cell becomes LF.
  | carriage_returns      // LF inside a cell becomes CR LF.

fn Rewrite.apply(self, cell: Str) -> Text? {
  match self {
    :number(change) => change.apply(cell)
    :date(change) => change.apply(cell)
    :truth(language) => if try read_truth(cell) { language.yes } else { language.no }
    :name_error(language) => if starts_like_formula(cell) { language.name_error } else { none }
    :subtraction => "{try subtract(cell)}"
    :line_feeds => if cell.has('\r') { cell.replace("\r\n", "\n") } else { none }
    :carriage_returns => if cell.has('\n') and not cell.has('\r') {
      cell.replace("\n", "\r\n")
    } else {
      none
    }
  }
}

fn read_truth(cell: Str) -> Bool? {
  for language in Language.all {
    if cell.equals_no_case_ascii(language.yes) { return true }
    if cell.equals_no_case_ascii(language.no) { return false }
  }

  none
}

fn starts_like_formula(cell: Str) -> Bool {
  cell.get(0) is some('=' | '+' | '-')
    and cell[1..].trim_start().get(0) is some(next)
    and (next.is_letter() or next >= 128)
}

fn subtract(cell: Str) -> Int? {
  (first, some(rest)) = (try cell.strip_prefix("+")).cut('-') else return none
  var difference = try Int.of(try first.parse_digits(10))
  for term in rest.split('-') {
    difference = try difference.checked_sub(try Int.of(try term.parse_digits(10)))
  }

  difference
}

fn Rewrite.damage(self) -> Damage {
  match self {
    :number(:whole) => :zeros_dropped
    :number(:decimal(_) | :point_as_thousands) => :decimal
    :number(:rounded(_) | :rounded_to_precision(_) | :cut_to_precision(_)) => :rounded
    :number(:expanded(_) | :truncated) => :zeroed
    :number(:scientific(_, _)) => :scientific
    :date(:month_named(_, _)) => :month_named
    :date(:completed(_, :serial) | :first_of_month(:serial) | :date(:serial)) => :serial
    :date(:completed(_, _) | :first_of_month(_)) => :made_date
    :date(:half_day) => :made_time
    :date(:date(_)) => :date_format
    :date(:date_and_time(_, _) | :time(_)) => :time_format
    :truth(_) => :translated
    :name_error(_) | :subtraction => :formula
    :line_feeds | :carriage_returns => :line_breaks
  }
}

fn garbling_damage(garbling: Garbling) -> Damage {
  match garbling {
    :misread(_) | :misread_twice(_) | :swapped(_, _) => :garbled
    :replaced | :replaced_and_misread | :saved_in(_) | :saved_in_ascii => :accents_lost
  }
}

// A rewritten cell can be garbled afterwards, as when 1-3 becomes 01. Mär and then 01. MÃ¤r.
pub type Conversion = rewritten(Rewrite) | garbled(Garbling) | both(Rewrite, Garbling)

// Returns what the cell comes back as, or none if this doesn't happen to such a cell.
pub fn Conversion.apply(self, cell: Str) -> Text? {
  match self {
    :rewritten(rewrite) => rewrite.apply(cell)
    :garbled(garbling) => garbling.apply(cell)
    :both(rewrite, garbling) => garbling.apply(try rewrite.apply(cell))
  }
}

pub fn Conversion.damage(self) -> Damage {
  match self {
    :rewritten(rewrite) => rewrite.damage()
    :garbled(garbling) | :both(_, garbling) => garbling_damage(garbling)
  }
}

// A mix-up of two code pages swaps one letter for another, as an editor does to correct it.
pub fn Conversion.could_be_typed(self) -> Bool {
  @damage().could_be_typed or self is :garbled(:swapped(_, _))
}

// Of a cell that this happens to: whether one of its digits, other than a leading zero, can't be
// read from what comes back.
pub fn Conversion.loses_digits(self, cell: Str) -> Bool {
  (:rewritten(rewrite) | :both(rewrite, _)) = self else return false
  match rewrite {
    :number(change) => change.loses_digits(cell)
    :date(change) => change.loses_digits(cell)
    :name_error(_) | :subtraction => cell.bytes.any(byte => byte.is_digit())
    :truth(_) | :line_feeds | :carriage_returns => false
  }
}

const number_rewrites: List<Rewrite> = numbers.changes.map(change => Rewrite.number(change))
const date_rewrites: List<Rewrite> = dates.changes.map(change => Rewrite.date(change))
const other_rewrites: List<Rewrite> = list_other_rewrites()

fn list_other_rewrites() -> List<Rewrite> {
  var all: List<Rewrite> = [:subtraction, :line_feeds, :carriage_returns]
  for language in Language.all { all.extend([:truth(language), :name_error(language)]) }
  all
}

spec fn is_listed(rewrite: Rewrite) -> Bool {
  number_rewrites.has(rewrite) or date_rewrites.has(rewrite) or other_rewrites.has(rewrite)
}

spec fn could_add_year(rewrite: Rewrite, returned: Str) -> Bool {
  opaque
  rewrite is :date(change) and dates.completions(returned).has(change)
}

// Whether this is a known conversion, each step of which changes the text, and it turns `original`
// into exactly `returned`.
pub spec fn explains(conversion: Conversion, original: Str, returned: Str) -> Bool {
  opaque
  returned != original and conversion.apply(original) == returned and match conversion {
    :rewritten(rewrite) => is_listed(rewrite) or could_add_year(rewrite, returned)
    :garbled(garbling) => accents.garblings.has(garbling)
    :both(rewrite, garbling) => is_listed(rewrite)
      and accents.garblings.has(garbling)
      and rewrite.apply(original) != original
      and rewrite.apply(original) != returned
  }
}

// The text came back intact, or a known conversion explains it.
pub spec fn fits(original: Str, returned: Str) -> Bool {
  opaque
  returned == original or any conversion: Conversion { explains(conversion, original, returned) }
}

// The same, but any value of Conversion will do. row_rules.stet says why there are such twins.
pub spec fn may_fit(original: Str, returned: Str) -> Bool {
  opaque
  returned == original or any conversion: Conversion { conversion.apply(original) == returned }
}

// The conversions that are worth trying on one column. They're the same for every column, apart
// from those that add a year, which is only known from what came back.
pub type Catalog { completions: List<Rewrite> }

// Whether the catalog has every year that could have been added to make this text.
pub spec fn Catalog.covers(self, returned: Str) -> Bool {
  opaque
  every rewrite: Rewrite {
    if could_add_year(rewrite, returned) { @completions.has(rewrite) }
  }
}

pub fn Catalog.new(returned: [Text]) -> Catalog {
  claim every cell in returned { result.covers(cell) }

  var found = Set<Rewrite>()
  for at, cell in returned {
    invariant every done in returned[..at] {
      every rewrite: Rewrite {
        if could_add_year(rewrite, done) { found.has(rewrite) }
      }
    }

    found.extend(dates.completions(cell).map(change => Rewrite.date(change)))
  }

  Catalog { completions: found.keys() }
}

pub data Outcome { conversion: Conversion, text: Text }

pub spec fn are_true(outcomes: [Outcome], cell: Str) -> Bool {
  every outcome in outcomes { outcome.conversion.apply(cell) == outcome.text }
}

// Lists each way in which the cell can come back changed.
pub fn Catalog.outcomes(self, cell: Str) -> List<Outcome> {
  claim are_true(result, cell)
  claim every outcome: Outcome {
    if @covers(outcome.text) and explains(outcome.conversion, cell, outcome.text) {
      result.has(outcome)
    }
  }

  var outcomes = List<Outcome>()
  add_rewritten(edit outcomes, cell, number_rewrites)
  add_rewritten(edit outcomes, cell, date_rewrites)
  add_rewritten(edit outcomes, cell, @completions)
  add_rewritten(edit outcomes, cell, other_rewrites)
  add_garbled(edit outcomes, cell, none)
  prove every rewrite in number_rewrites { has_outcomes_of(outcomes, cell, rewrite) }
  prove every rewrite in date_rewrites { has_outcomes_of(outcomes, cell, rewrite) }
  prove every rewrite in @completions { has_outcomes_of(outcomes, cell, rewrite) }
  prove every rewrite in other_rewrites { has_outcomes_of(outcomes, cell, rewrite) }
  prove every rewrite: Rewrite {
    if is_listed(rewrite) or @completions.has(rewrite) { has_outcomes_of(outcomes, cell, rewrite) }
  }

  prove every outcome: Outcome {
    if @covers(outcome.text) and explains(outcome.conversion, cell, outcome.text) {
      outcomes.has(outcome)
    }
  } by {
    explained_is_found(self, outcomes, cell, outcome)
  }

  outcomes
}

// Lists the texts that the cell can come back as, including itself.
pub fn Catalog.forms(self, cell: Str) -> List<Text> {
  claim every text in result { may_fit(cell, text) }
  claim every text: Text {
    if @covers(text) and fits(cell, text) { result.has(text) }
  }

  var texts: List<Text> = [cell]
  for outcome in take @outcomes(cell) { texts.push(outcome.text) }
  texts
}

// Lists the conversions that turn `original` into `returned`.
pub fn Catalog.explanations(self, original: Str, returned: Str) -> List<Conversion> {
  claim every conversion: Conversion {
    if @covers(returned) and explains(conversion, original, returned) { result.has(conversion) }
  }

  @outcomes(original)
    .filter_map(outcome => if outcome.text == returned { outcome.conversion } else { none })
}

spec fn has_garbled(outcomes: [Outcome], text: Str, rewrite: Rewrite?) -> Bool {
  every garbling in accents.garblings {
    if garbling.apply(text) is some(garbled) and garbled != text {
      outcomes.has(Outcome { conversion: garbled_after(rewrite, garbling), text: garbled })
    }
  }
}

spec fn has_outcomes_of(outcomes: [Outcome], cell: Str, rewrite: Rewrite) -> Bool {
  opaque
  if rewrite.apply(cell) is some(text) and text != cell {
    outcomes.has(Outcome { conversion: :rewritten(rewrite), text })
      and has_garbled(outcomes, text, rewrite)
  }
}

proof fn explained_is_found(catalog: Catalog, outcomes: [Outcome], cell: Str, outcome: Outcome) {
  require every rewrite: Rewrite {
    if is_listed(rewrite) or catalog.completions.has(rewrite) {
      has_outcomes_of(outcomes, cell, rewrite)
    }
  }

  require has_garbled(outcomes, cell, none)
  require catalog.covers(outcome.text), explains(outcome.conversion, cell, outcome.text)
  claim outcomes.has(outcome)

  match outcome.conversion {
    :rewritten(rewrite) => {
      prove is_listed(rewrite) or catalog.completions.has(rewrite)
      prove has_outcomes_of(outcomes, cell, rewrite)
      prove rewrite.apply(cell) == outcome.text
      prove outcomes.has(outcome)
    }
    :garbled(garbling) => {
      prove garbling.apply(cell) == outcome.text
      prove outcomes.has(outcome)
    }
    :both(rewrite, garbling) => {
      prove has_outcomes_of(outcomes, cell, rewrite)
      prove rewrite.apply(cell) is some(text) and garbling.apply(text) == outcome.text
      prove outcomes.has(outcome)
    }
  }
}

fn add_rewritten(edit outcomes: List<Outcome>, cell: Str, rewrites: [Rewrite]) {
  claim if are_true(old outcomes, cell) { are_true(outcomes, cell) }
  claim every outcome in old outcomes { outcomes.has(outcome) }
  claim every rewrite in rewrites { has_outcomes_of(outcomes, cell, rewrite) }

  for at, rewrite in rewrites {
    invariant every done in rewrites[..at] { has_outcomes_of(outcomes, cell, done) }

    text = rewrite.apply(cell) else continue
    if text == cell { continue }
    outcomes.push(Outcome { conversion: :rewritten(rewrite), text })
    add_garbled(edit outcomes, text, rewrite)
  }
}

fn garbled_after(rewrite: Rewrite?, garbling: Garbling) -> Conversion {
  if rewrite is some(first) { :both(first, garbling) } else { :garbled(garbling) }
}

// `text` is the cell after the `rewrite`, if there was one.
fn add_garbled(edit outcomes: List<Outcome>, text: Str, rewrite: Rewrite?) {
  claim every outcome in old outcomes { outcomes.has(outcome) }
  claim every outcome in outcomes {
    (old outcomes).has(outcome) or any garbling in accents.garblings {
      outcome.conversion == garbled_after(rewrite, garbling)
        and garbling.apply(text) == outcome.text
    }
  }

  claim has_garbled(outcomes, text, rewrite)

  for garbling in accents.garblings {
    if garbling.apply(text) is some(garbled) and garbled != text {
      outcomes.push(Outcome { conversion: garbled_after(rewrite, garbling), text: garbled })
    }
  }
}
