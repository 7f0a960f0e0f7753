import csv
import ./comparison { compare }

fn listed(original: Str, returned: Str) -> List<Text> {
  comparison = compare(original, returned)
  csv.rows(text(comparison, lines(comparison), "files-1"), ';').map(cells => cells.join(";"))
}

test "cells with a warning are listed by their places in the returned copy" {
  expect listed(
    "id,city,phone\n01,Zürich,044\n02,Bern,031",
    "phone;;id;town;city\n81;;3;Chur;\n;;;;\n32;;2;;Bern\n44;;1;03. Mai;ZÃ¼rich Nord",
  )
    == [
      "cell;repair;suggestion;came_back_as;before;key;column;warning;inputs",
      "A2;;[081];81;;3;phone;may be damaged: leading zeros or plus dropped;files-1",
      "C2;;[03];3;;3;id;may be damaged: leading zeros or plus dropped;files-1",
      "A4;;[032];32;'031;'02;phone;may be damaged: leading zeros or plus dropped;files-1",
      "D5;;;'03. Mai;;'01;town;may be damaged: turned into a month's name;files-1",
      "E5;;;ZÃ¼rich Nord;Zürich;'01;city;may be damaged: accents garbled;files-1",
    ]
}

test "a held row has no lines" {
  expect listed("id,house\n07,1\n007,2", "id;house\n7;03. Mai").size == 1
}

test "edited cells and new rows have no say in a suggestion" {
  rows = listed("id,code\n1,012\n2,013\n3,014", "id;code\n1;12\n2;23\n3;24\n4;25\n5;26")
  expect rows[1..].map(row => row.split(';').get(2) else "") == ["[023]", "[024]", "[025]", "[026]"]
}
