// What held.csv and repairs.csv have in common. A person fills in such a list, and passes it back
// to the next run, which follows all of its lines or else refuses it.
import codec
import sha256
import ./sheet { Row, Sheet }

// Each line has the `fingerprint` of its two files in this column.
pub const inputs_column = "inputs"

// Decisions name rows by number and repairs name cells by address, so they only hold for the two
// files that they were made for. This begins with a word so that a spreadsheet leaves it alone.
pub fn fingerprint(original: Sheet, returned: Sheet) -> Text {
  digest = sha256.sha256(concat(["{original.text.size} ", original.text, returned.text]))
  "files-{codec.hex(digest[..6])}"
}

pub table Mistake     | message: Str {
  // In a list of decisions.
  no_decision_columns | "it needs the columns returned_row, decision and inputs, as held.csv has"
  decided_for_others  | "this was decided for other files, or they have changed since"
  not_held            | "returned_row isn't a held row, or it has been decided already"
  no_such_choice      | "a decision is the number of a row in the original, \"new\" or \"drop\""
  taken               | "another returned row is that original row already"

  // In a list of repairs.
  no_repair_columns   | "it needs the columns cell, repair and inputs, as repairs.csv has"
  repaired_for_others | "this was repaired for other files, or they have changed since"
  no_such_repair      | "a repair is \"keep\" or text in brackets, such as [0441234567]"
  not_repairable      | "cell isn't the address of an edited cell, or of a cell in a new row"
  repeated            | "that cell has been repaired or kept already"
  shared_key          | "two rows of restored.csv would have the same key"
}

// `list_row` is the number that a spreadsheet shows beside the line.
pub data BadLine { list_row: Size, mistake: Mistake }

pub fn BadLine.message(self) -> Text { "row {@list_row}: {@mistake.message}" }

pub fn mistake_in(line: Row, mistake: Mistake) -> BadLine {
  BadLine { list_row: line.number, mistake }
}
