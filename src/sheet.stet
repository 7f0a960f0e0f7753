// Reads a CSV file as an export or a spreadsheet wrote it.
import csv
import ./encoding { CodePage, Encoding }

// `number` is what a spreadsheet shows beside the row, so the header is usually 1.
pub data Row { number: Size, cells: List<Text> }

pub spec fn cell_text(rows: [Row], row: Int, column: Int) -> Str {
  if 0 <= row < rows.size and 0 <= column < rows[row].cells.size {
    rows[row].cells[column]
  } else {
    ""
  }
}

// Finds a row by the number that a spreadsheet shows.
pub fn find_row(rows: [Row], number_text: Str) -> Size? {
  number = try number_text.to_int()
  at = rows.partition_point(row => row.number < number)
  if rows.get(at)?.number == number { at } else { none }
}

// Every row has a cell for each name in the header, and at least one of them isn't empty.
pub data Sheet {
  header: Row,
  rows: List<Row>,
  encoding: Encoding,
  rival_pages: List<CodePage>,  // The file could just as well be in one of these.
  separator: csv.Separator,
  separator_hint: Text,  // Excel's "sep=;" line, if the file begins with one.
  text: Text,            // All that follows the hint.
}

pub type Unreadable = not_text | no_header | not_csv(csv.ParseError) | extra_cells(row: Size)

pub fn Unreadable.message(self) -> Text {
  match self {
    :not_text => "it isn't a text file. If it's a workbook, save it as CSV"
    :no_header => "it has no header row"
    :not_csv(error) => "line {error.line}: {error.kind.message()}"
    :extra_cells(row) => "row {row} has more cells than the header"
  }
}

pub fn read(bytes: [u8]) -> Sheet {
  decoded = encoding.decode(bytes) else fail Unreadable.not_text
  (separator_hint, separator) = find_separator(decoded.text)
  body = decoded.text[separator_hint.size..]
  text = if has_mac_line_endings(body) {
    csv.repair(body, separator, csv.Leniency { allow_lone_cr: true })
  } else {
    Text(body)
  }

  var rows = filled_rows(text, separator) catch e { fail Unreadable.not_csv(e) }
  if rows.is_empty() { fail Unreadable.no_header }

  header = rows.remove(0)
  for edit row in rows { row.fit_to(header.cells.size) }
  Sheet {
    header,
    rows,
    encoding: decoded.encoding,
    rival_pages: decoded.rivals,
    separator,
    separator_hint,
    text,
  }
}

// In any other file, `csv.repair` would quietly turn a stray CR into a space.
fn has_mac_line_endings(text: Str) -> Bool { text.cut_text("\r\n").0.cut('\n').0.has('\r') }

const separators: List<csv.Separator> = [',', ';', '\t', '|']

// Returns the line that names the separator, which is empty if there's none, and the separator.
fn find_separator(file: Str) -> (Text, csv.Separator) {
  text = if has_mac_line_endings(file) { file.replace("\r", "\n") } else { Text(file) }
  for separator in separators {
    for line_ending in ["\r\n", "\n"] {
      hint = "sep={Char(separator)}{line_ending}"
      if text.starts_with(hint) { return (hint, separator) }
    }
  }

  // The library's guess allows for a title above the header, so the rows could outvote it.
  var possible = separators.filter(separator => splits_header(text, separator))
  if possible.size > 1 { possible.retain(separator => splits_a_row(text, separator)) }
  if possible is [only] { return ("", only) }

  // In a file of one column, a spreadsheet that uses semicolons leaves decimal commas unquoted.
  guess = csv.guess_separator(text)
  has_one_column = guess == ',' and not text.trim_start().cut('\n').0.has(',')
  ("", if has_one_column and splits_a_row(text, ',') { ';' } else { guess })
}

fn splits_header(text: Str, separator: csv.Separator) -> Bool {
  var reader = csv.reader(text, separator)
  has_header = reader.next() catch _ { return false }
  has_header and reader.row.size > 1
}

// Whether all of the text is CSV with this separator, and some row has several cells.
fn splits_a_row(text: Str, separator: csv.Separator) -> Bool {
  // Text that isn't CSV is reported when it's read.
  rows = csv.rows(text, separator) catch _ { return false }
  rows.any(cells => cells.size > 1)
}

// A spreadsheet saves a row that was cleared as a run of separators, so those are left out.
fn filled_rows(text: Str, separator: csv.Separator) -> List<Row> {
  var reader = csv.reader(text, separator), rows = List<Row>()
  while reader.next() {
    if reader.row.all(cell => cell.is_empty()) { continue }
    rows.push(Row { number: reader.row_number, cells: reader.row })
  }

  rows
}

// Spreadsheets both add and drop empty cells at the end of a row.
fn Row.fit_to(edit self, width: Size) {
  @cells.grow_to(width, "")
  if @cells[width..].any(cell => not cell.is_empty()) { fail Unreadable.extra_cells(@number) }
  @cells.truncate(width)
}

pub fn Sheet.column(self, name: Str) -> Size? { @header.cells.find_where(each => each == name) }

pub spec fn cell_in(file: Sheet, line: Row, name: Str) -> Text? {
  line.cells.get(try file.column(name))
}

pub spec fn is_blank_column(file: Sheet, at: Int) -> Bool {
  opaque
  file.header.cells.get(at) is some(name)
    and name.is_empty()
    and every row in 0..file.rows.size { cell_text(file.rows, row, at).is_empty() }
}

// A column with no name and no contents, as spreadsheets add and drop unasked.
pub fn Sheet.is_padding(self, at: Size) -> Bool {
  claim if result { is_blank_column(self, at) }

  @header.cells[at].is_empty() and @rows.all(row => row.cells[at].is_empty())
}
