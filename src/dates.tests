test "a house number becomes a day and a month" {
  expect Change.month_named(:german, :dot_and_space).apply("3-5") == "03. Mai"
  expect Change.month_named(:german_mrz, :dot_and_space).apply("1/3") == "01. Mrz"
  expect Change.month_named(:french, :dot).apply("6 - 8") == "06.août"
  expect Change.month_named(:french, :dash).apply("29-2") == "29-févr"
  expect Change.month_named(:italian, :dot).apply("10.12.") == "10.dic"
}

test "or a month and a year, if it can't be that" {
  expect Change.month_named(:german, :space).apply("12-14") == "Dez 14"
  expect Change.month_named(:french, :dot).apply("12/14") == "déc.14"
  expect Change.month_named(:italian, :dash).apply("2024-01") == "gen-24"
  expect Change.first_of_month(:dots).apply("12/14") == "01.12.2014"
  expect Change.first_of_month(:dots).apply("11-31") == "01.11.1931"
  expect Change.first_of_month(:dots).apply("3-5") is none
}

test "the year in which the file was opened is read from what came back" {
  returned = each("03.05.2027", "03.05.27", "03/05/2027", "03/05/27", "2027-05-03", "46510")
  expect completions(returned).map(change => change.apply("3-5")) == [returned]
}

test "that year can be any from 2000 to 2099, however it's written" {
  format = each(Format.all)
  for year in 2000..=2099 {
    change = Change.completed(year, format)
    for cell in ["1-1", "3-5", "29-2", "31/12"] {
      if change.apply(cell) is some(returned) { expect completions(returned) == [change] }
    }
  }
}

expect completions("03.05.1999").is_empty() and completions("03.05.2100").is_empty()
expect completions("03.05.1980").is_empty() and completions("125").is_empty()
expect Change.completed(2027, :dots).apply("29-2") is none

test "dates and times are rewritten" {
  expect Change.date(:dots).apply("2024-03-01") == "01.03.2024"
  expect Change.date(:short_slashes).apply("1.3.2024") == "01/03/24"
  expect Change.date(:serial).apply("2024-03-01") == "45352"
  expect Change.date(:dots).apply("1-3-5") == "01.03.2005"
  expect Change.date_and_time(:dots, :minutes).apply("2024-03-01 08:30:15") == "01.03.2024 08:30"
  expect Change.time(:seconds).apply("8:00") == "08:00:00"
  expect Change.half_day.apply("3 a") == "3:00 AM"
}

test "what can't be a date is left alone" {
  cell = each(
    "",
    "5",
    "14-16",
    "31-4",
    "0-5",
    "3-5a",
    "3a",
    "13 a",
    "2023-02-29",
    "1899-01-01",
    "8:60",
    "1-2-3-4",
    "-3-5",
    "08:00-12:00",
  )
  expect changes.all(change => change.apply(cell) is none)
}

test "every language names twelve months" {
  expect each(MonthNames.all).words.words().count() == 12
}
