import ./edit_list
import ./sheet
import ./undone_list

// A writer for people quotes some rows whole, so this takes the quotes off.
fn lines(list: Str) -> List<Text> {
  csv.rows(list, csv.guess_separator(list)).map(cells => cells.join(";"))
}

// Compares two files by their default key, with no decisions or repairs.
pub fn compare(original_text: Str, returned_text: Str) -> Comparison {
  original = sheet.read(original_text)
  returned = sheet.read(returned_text)
  both = columns.align(original, returned)
  chosen = key.choose(original, both, [])
  found = matching.match_rows(both, chosen)
  restored = restore.restore(both, found)
  Comparison { both, key: chosen, matching: found, restored, separator: returned.separator }
}

test "the edits and the damage are listed apart" {
  comparison = compare(
    "id,city,fax,tel\n01,Zürich,a,044\n02,Bern,b,031\n03,Sion,c,027",
    "id;city;note;phone\n4;Chur;;81\n2;=Biel;;31\n1;ZÃ¼rich;;44",
  )
  expect lines(edit_list.text(comparison)) == [
    "change;original_row;returned_row;key;column;before;after;warning",
    "column renamed;;;;note;fax;note;",
    "column renamed;;;;phone;tel;phone;",
    "cell edited;2;4;'01;note;a;;",
    "cell edited;3;3;'02;city;Bern;'=Biel;",
    "cell edited;3;3;'02;note;b;;",
    "row removed;4;;'03;;'03 | Sion | c | 027;;",
    "row added;;2;4;;;'4 | Chur |  | 81;id may be damaged: leading zeros or plus dropped, "
      + "phone may be damaged: leading zeros or plus dropped",
  ]
  expect lines(undone_list.text(comparison)) == [
    "original_row;returned_row;key;column;came_back_as;restored_to;damage",
    "2;4;'01;id;1;'01;leading zeros or plus dropped",
    "2;4;'01;city;ZÃ¼rich;Zürich;accents garbled",
    "2;4;'01;phone;44;'044;leading zeros or plus dropped",
    "3;3;'02;id;2;'02;leading zeros or plus dropped",
    "3;3;'02;phone;31;'031;leading zeros or plus dropped",
  ]
}

test "added and removed columns are listed" {
  expect lines(edit_list.text(compare("id,a,b\n1,x,y", "id,b,c\n1,y,z")))[1..]
    == ["column removed;;;;a;;;", "column added;;;;c;;;", "cell edited;2;2;1;c;;z;"]
}

test "an edited cell that's still garbled is kept, with a warning" {
  expect lines(edit_list.text(compare("id,city\n1,Zürich", "id,city\n1,ZÃ¼rich Nord")))[1..]
    == ["cell edited;2;2;1;city;Zürich;ZÃ¼rich Nord;may be damaged: accents garbled"]
}
