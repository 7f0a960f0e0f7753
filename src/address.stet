// Names a cell of the returned copy as a spreadsheet does, such as E3.

// Columns are counted from 0, and rows go by their numbers.
pub fn address(column: Size, row_number: Size) -> Text {
  var letters = "", left = column + 1
  while left > 0 {
    letters.insert(0, "{Char(u8('A' + (left - 1) % 26))}")
    left = (left - 1) / 26
  }

  "{letters}{row_number}"
}

expect [0, 4, 25, 26, 51, 52, 701, 702, 16_383].map(column => address(column, 3)).join(" ")
  == "A3 E3 Z3 AA3 AZ3 BA3 ZZ3 AAA3 XFD3"
