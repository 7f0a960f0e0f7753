// The list of the cells that were restored, undone.csv.
import ./comparison { Comparison }
import ./lists

pub fn text(comparison: Comparison) -> Text {
  var list = lists.start(comparison.separator, [
    ("original_row", :general),
    ("returned_row", :general),
    ("key", :codes),
    ("column", :words),
    ("came_back_as", :codes),
    ("restored_to", :codes),
    ("damage", :general),
  ])
  for at, fate in comparison.restored.fates {
    :merged(row, cells) = fate else continue
    original = comparison.both.originals[at]
    returned = comparison.both.returned[row]
    for column, cell in cells {
      :damaged(conversion) = cell.verdict else continue
      list.write_row([
        "{original.number}",
        "{returned.number}",
        comparison.key_text(original.cells),
        comparison.both.columns[column].name,
        returned.cells[column],
        cell.text,
        Text(conversion.damage().description),
      ])
    }
  }

  list.take_text()
}
