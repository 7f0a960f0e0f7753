// The result of a run, from which the five files and the summary are written.
import csv
import ./columns { Aligned }
import ./key { key_of }
import ./matching { Matching }
import ./repairs { Place, Repairs }
import ./restore { Restored }

// The lists take the returned copy's `separator`, since the editors' spreadsheets understand it.
pub data Comparison {
  both: Aligned,
  key: List<Size>,
  matching: Matching,
  restored: Restored,  // The repairs have been made in this.
  repairs: Repairs = Map(),
  separator: csv.Separator,
}

pub fn Comparison.held_count(self) -> Int {
  @matching.pairing.origins.count(origin => origin is :undecided)
}

// The new column names, the edited cells and the new rows' cells, as they came back. So repairs
// make no difference to them.
pub fn Comparison.edited_or_new_texts(self) -> List<Text> {
  var texts = @both.edits.filter_map(change => match change {
    :added(name) | :renamed(_, name) => Text(name)
    :removed(_) => none
  })

  for row, returned in @both.returned {
    for column, cell in returned.cells {
      if repairs.is_edited_or_new(@matching.pairing, @restored, Place { row, column }) {
        texts.push(cell)
      }
    }
  }

  texts
}

pub fn Comparison.key_text(self, cells: [Text]) -> Text { key_of(cells, @key).join(" | ") }
