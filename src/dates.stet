// What a spreadsheet that's set to German, French or Italian does to a cell that it takes for a
// date or a time. All three read the day before the month.
import time { Date }

pub table MonthNames | words: Str {
  german             | "Jan Feb Mär Apr Mai Jun Jul Aug Sep Okt Nov Dez"
  german_mrz         | "Jan Feb Mrz Apr Mai Jun Jul Aug Sep Okt Nov Dez"
  french             | "janv févr mars avr mai juin juil août sept oct nov déc"
  french_dotted      | "janv. févr. mars avr. mai juin juil. août sept. oct. nov. déc."
  italian            | "gen feb mar apr mag giu lug ago set ott nov dic"
}

// What stands between a month's name and the number beside it.
pub table Joiner | text: Str {
  dot_and_space  | ". "
  dot            | "."
  dash           | "-"
  space          | " "
}

pub type Format = dots | short_dots | slashes | short_slashes | iso | serial
pub type Precision = minutes | seconds

pub type Change =
  | month_named(MonthNames, Joiner)   // 3-5 becomes 03. Mai, and 12/14 becomes déc.14.
  | completed(year: Int, Format)      // 3-5 becomes 03.05.2027, in the year that it was opened.
  | first_of_month(Format)            // 12/14 becomes 01.12.2014.
  | date(Format)                      // 2024-03-01 becomes 01.03.2024.
  | date_and_time(Format, Precision)  // 2024-03-01 08:30:15 becomes 01.03.2024 08:30.
  | time(Precision)                   // 8:00 becomes 08:00:00.
  | half_day                          // 3 a becomes 3:00 AM.

// All but those that depend on the year, which `completions` lists.
pub const changes: List<Change> = list_changes()

fn list_changes() -> List<Change> {
  var all: List<Change> = [:time(:minutes), :time(:seconds), :half_day]
  for names in MonthNames.all {
    for joiner in Joiner.all { all.push(:month_named(names, joiner)) }
  }

  for format in Format.all {
    all.extend([:date(format), :first_of_month(format)])
    if format is :serial { continue }
    for precision in Precision.all { all.push(:date_and_time(format, precision)) }
  }

  all
}

// A file can have been opened in any year of this century.
const century = 2000

// Lists the changes that could have given this cell its year.
pub fn completions(returned: Str) -> List<Change> {
  shown = read_date(returned) else read_serial(returned) else return []

  // 03.05.31 is read as 1931, but it's also how 2031 is shown.
  date = Date.of(century + shown.year % 100, shown.month, shown.day) else return []
  formats = Format.all.filter(format => format.show(date) == returned)
  formats.map(format => Change.completed(date.year, format))
}

fn read_field(text: Str, min_digits: Int, max_digits: Int) -> Int? {
  if not (min_digits <= text.size <= max_digits) { return none }
  Int.of(try text.parse_digits(10))
}

// A spreadsheet has no dates before 1900, and takes the years 00 to 29 to be in this century.
fn read_year(text: Str) -> Int? {
  if read_field(text, 4, 4) is some(year) {
    return if year >= 1900 { year } else { none }
  }

  year = try read_field(text, 1, 2)
  year + if year < 30 { 2000 } else { 1900 }
}

const date_separators = ascii_set("-/.")

// Splits a cell into two or three fields, without the spaces around them.
fn fields(cell: Str) -> (Str, Str, Str?)? {
  (first, some(rest)) = cell.cut_in(date_separators) else return none
  (second, third) = rest.trim_suffix(".").cut_in(date_separators)
  (first.trim(), second.trim(), if third is some(last) { last.trim() } else { none })
}

fn read_date(cell: Str) -> Date? {
  (first, month, some(third)) = try fields(cell) else return none
  (day, year) = if first.size == 4 { (third, first) } else { (first, third) }
  Date.of(try read_year(year), try read_field(month, 1, 2), try read_field(day, 1, 2))
}

const leap_year = 2000

fn read_day_and_month(cell: Str, year: Int) -> Date? {
  (day, month, none) = try fields(cell) else return none
  Date.of(year, try read_field(month, 1, 2), try read_field(day, 1, 2))
}

// Two numbers are only a month and a year if they can't be a day and a month.
fn read_month_and_year(cell: Str) -> Date? {
  (first, second, none) = try fields(cell) else return none
  if read_day_and_month(cell, leap_year) is not none { return none }
  (month, year) = if first.size == 4 { (second, first) } else { (first, second) }
  Date.of(try read_year(year), try read_field(month, 1, 2), 1)
}

const serial_epoch = Date.of(1899, 12, 30) else panic("that's a date")

fn read_serial(cell: Str) -> Date? { serial_epoch.plus_days(try read_field(cell, 5, 5)) }

fn Format.show(self, date: Date) -> Text {
  day = date.day.zero_pad(2)
  month = date.month.zero_pad(2)
  match self {
    :dots => "{day}.{month}.{date.year}"
    :short_dots => "{day}.{month}.{short_year(date)}"
    :slashes => "{day}/{month}/{date.year}"
    :short_slashes => "{day}/{month}/{short_year(date)}"
    :iso => "{date}"
    :serial => "{time.days_between(serial_epoch, date)}"
  }
}

fn short_year(date: Date) -> Text { (date.year % 100).zero_pad(2) }

fn MonthNames.of_date(self, date: Date) -> Str {
  @words.words().get(date.month - 1) else panic("every month has a name")
}

fn name_month(cell: Str, names: MonthNames, joiner: Joiner) -> Text? {
  if read_day_and_month(cell, leap_year) is some(date) {
    return "{date.day.zero_pad(2)}{joiner.text}{names.of_date(date)}"
  }

  date = try read_month_and_year(cell)
  "{names.of_date(date)}{joiner.text}{short_year(date)}"
}

fn rewrite_time(text: Str, precision: Precision) -> Text? {
  (hour_text, some(rest)) = text.trim().cut(':') else return none
  (minute_text, second_text) = rest.cut(':')
  hour = try read_field(hour_text, 1, 2)
  minute = try read_field(minute_text, 2, 2)
  second = try read_field(second_text else "00", 2, 2)
  if minute > 59 or second > 59 { return none }

  short = "{hour.zero_pad(2)}:{minute.zero_pad(2)}"
  match precision {
    :minutes => short
    :seconds => "{short}:{second.zero_pad(2)}"
  }
}

fn hour_of_half_day(cell: Str) -> Text? {
  (digits, some(letter)) = cell.cut(' ') else return none
  hour = try read_field(digits, 1, 2)
  if not (1 <= hour <= 12) or letter is not "a" | "A" | "p" | "P" { return none }
  "{hour}:00 {letter.upper_ascii()}M"
}

// Returns none if the change doesn't happen to such a cell.
pub fn Change.apply(self, cell: Str) -> Text? {
  match self {
    :month_named(names, joiner) => name_month(cell, names, joiner)
    :completed(year, format) => format.show(try read_day_and_month(cell, year))
    :first_of_month(format) => format.show(try read_month_and_year(cell))
    :date(format) => format.show(try read_date(cell))
    :date_and_time(format, precision) => {
      (date, some(clock)) = cell.cut(' ') else return none
      "{format.show(try read_date(date))} {try rewrite_time(clock, precision)}"
    }
    :time(precision) => rewrite_time(cell, precision)
    :half_day => hour_of_half_day(cell)
  }
}

// Whether the change drops the cell's century or its seconds. A month's name or a day's serial
// number loses nothing, since the digits can be read from it.
pub fn Change.loses_digits(self, cell: Str) -> Bool {
  has_century = cell.split_in(ascii_set("-/. ")).any(field => read_field(field, 4, 4) is not none)
  has_seconds = cell.count(":") == 2
  match self {
    :month_named(_, _) => has_century
    :first_of_month(format) | :date(format) => has_century and format.is_short()
    :date_and_time(format, precision) =>
      (has_century and format.is_short()) or (has_seconds and precision is :minutes)
    :time(precision) => has_seconds and precision is :minutes
    :completed(_, _) | :half_day => false
  }
}

fn Format.is_short(self) -> Bool { self is :short_dots | :short_slashes }

// Whether the cell is a date as a spreadsheet shows one, such as 03.05.2027.
pub fn is_day_first(cell: Str) -> Bool {
  read_date(cell) is some(date)
    and [Format.dots, :short_dots, :slashes, :short_slashes].any(
      format => format.show(date) == cell
    )
}

// Whether the cell is a date such as 2027-05-03.
pub fn is_iso(cell: Str) -> Bool { Change.date(:iso).apply(cell) == cell }

// Turns 03.05.2027 into 2027-05-03. A year of two digits gives none, since it lacks the century.
pub fn day_first_as_iso(cell: Str) -> Text? {
  (day, month, some(year)) = try fields(cell) else return none
  Format.iso.show(
    try Date.of(try read_field(year, 4, 4), try read_field(month, 1, 2), try read_field(day, 1, 2))
  )
}

// Whether the cell is a time without seconds, alone or after a date.
pub fn is_time_in_minutes(cell: Str) -> Bool {
  Change.time(:minutes).apply(cell) == cell
    or Format.all.any(format => Change.date_and_time(format, :minutes).apply(cell) == cell)
}

// Whether the cell is a time whose seconds are 00, alone or after a date.
pub fn has_zero_seconds(cell: Str) -> Bool {
  time = Change.time(:seconds).apply(cell) else Change.date_and_time(:iso, :seconds).apply(cell)
  cell.count(":") == 2 and time is some(text) and text.ends_with(":00")
}

// Whether the cell is a month's name with two digits before or after it, such as 03. Mai.
pub fn has_month_name(cell: Str) -> Bool {
  name = cell.trim_chars(ascii_set("0123456789.- "))
  cell.bytes.count(byte => byte.is_digit()) == 2
    and MonthNames.all.any(names => names.words.words().has(name))
}
