// Writes the restored file in the manner of the original, so that a diff shows only the edits.
import csv
import ./columns { Aligned }
import ./encoding
import ./restore { Restored }
import ./sheet { Sheet }

// If the original's code page lacks a letter that an editor typed, the file `is_recoded` as UTF-8.
pub data File { bytes: List<u8>, is_recoded: Bool }

pub fn write(original: Sheet, both: Aligned, restored: Restored) -> File {
  body = if both.edits.is_empty() {
    patch(original, restored)
  } else {
    rewrite(original, both, restored)
  }

  text = original.separator_hint + body
  match original.encoding.encode(text) {
    some(bytes) => File { bytes, is_recoded: false }
    none => File { bytes: encoding.utf8_with_mark(text), is_recoded: true }
  }
}

// Leaves all but the edits as they were written, byte for byte.
fn patch(original: Sheet, restored: Restored) -> Text {
  var changes = List<csv.Change>()
  for at, fate in restored.fates {
    number = original.rows[at].number
    match fate {
      :merged(_, cells) => for column, cell in cells {
        if cell.verdict is :edited { changes.push(:set(number, column, cell.text)) }
      }
      :held => {}
      :removed => changes.push(:remove(number))
    }
  }

  for row in restored.added { changes.push(:append(row.cells)) }

  csv.with_changes(original.text, csv.Writer.for_programs(original.separator), changes) catch _ {
    panic("the original has been read already, and it has these rows")
  }
}

// Writes every row afresh, which a change to the columns calls for.
fn rewrite(original: Sheet, both: Aligned, restored: Restored) -> Text {
  has_crlf = original.text.cut('\n').0.ends_with("\r")
  var writer = csv.Writer.for_programs(original.separator, if has_crlf { :crlf } else { :lf })
  writer.write_row(both.columns.map(column => column.name))
  for at, fate in restored.fates {
    match fate {
      :merged(_, cells) => writer.write_row(cells.map(cell => cell.text))
      :held => writer.write_row(both.originals[at].cells)
      :removed => {}
    }
  }

  for row in restored.added { writer.write_row(row.cells) }

  writer.take_text()
}
