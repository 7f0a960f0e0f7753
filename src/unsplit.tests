fn found(original: Str, returned: Str) -> Size? {
  back = sheet.read(returned)
  first_row(back, columns.align(sheet.read(original), back))
}

const sent = "id,name,town\n1,Adler,Bern\n"

test "the row has the number that a spreadsheet shows, with or without empty cells after it" {
  expect found(sent, "id,name,town\n1,Adler,Bern\n\n\"2,Post,\"{each("", ",,")}\n") == 4
}

test "a row counts however wide it is, if a quote follows the separator" {
  expect found(sent, "id,name,town\n{each("\"2,\"\"Post,Chur\"", "\"2,\"\"Post\"\"\",,")}\n") == 2
  expect found(sent, "id;name;town\n\"2;\"\"Post\"\n") == 2
}

test "any other row is left alone" {
  row = each(
    "2",
    "\"2,Post\"",
    "\"2,Post,Chur,GR\"",
    "\"2;Post;Chur\"",
    "\"2,Post,Chur\",x",
    ",\"2,Post,Chur\"",
    "\"2,Post \"\"Chur\"",
    "\"2, \"\"Post\"",
    "\"2;\"\"Post\"",
    "\"2,\"\"Post\",x",
    "\"2,Post,Chur\n3,Rigi,Zug\"",
  )
  expect found(sent, "id,name,town\n{row}\n") is none
}

test "so is every row of a file with one column" {
  expect found("name\nAdler\n", "name\nPost\n") is none
}

test "a text that was sent out is left alone in its own column, wherever that is now" {
  expect found("name,town\n\"A, B\",\n", "{each("name", "title")},town\n\"A, B\",\n") is none
  expect found("town,name\n,\"A, B\"\n", "name,town\n\"A, B\",\n") is none
  expect found("town,name\n\"A, B\",\n", "name,town\n\"A, B\",\n") == 2
}

test "both exceptions hold for a quote after the separator too" {
  cell = "\"A,\"\"B\""
  expect found("name\nAdler\n", "sep=,\nname\n{cell}\n") is none
  expect found("town,name\n,{cell}\n", "name,town\n{cell},\n") is none
}

test "a copy is padded just if semicolons alone follow the original's last name" {
  (sent_names, back_names, expected) = each(
    ("id,Büro", "id,Büro;", true),
    ("id,Büro", "id,Büro;;;", true),
    ("id,Büro", "id,BÃ¼ro;", true),
    ("id,Büro,", "id,Büro,;", true),
    ("id,Büro;", "id,Büro;;", true),
    ("id,Büro;", "id,Büro;", false),
    ("id,Büro", "id,Büro;Tel", false),
    ("id,Büro", "id,Tel;", false),
    ("id,Büro", "Büro;,id", false),
  )
  expect is_padded(sheet.read("sep=,\n{sent_names}"), sheet.read("sep=,\n{back_names}")) == expected
}

test "that holds even if there's so much padding that the copy is read with semicolons" {
  padded = sheet.read("id,hours,phone;;;\n1,a;b;c;d,044\n2,e,022;;;\n")
  expect padded.separator == ';' and is_padded(sheet.read("id,hours,phone"), padded)
  expect not is_padded(sheet.read("id,phone"), sheet.read(each("id;phone;;", "id;fax,phone;;")))
  expect not is_padded(sheet.read("phone"), sheet.read("phone;;"))
}
