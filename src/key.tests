fn chosen(original: Str, returned: Str, names: [Text]) -> List<Size> {
  file = sheet.read(original)
  choose(file, columns.align(file, sheet.read(returned)), names)
}

test "the key is the first column that tells all rows apart, unless it's named" {
  original = "canton,gln,id,name\nBE,,1,a\nBE,76,2,b"
  expect chosen(original, original, []) == [2]
  expect chosen(original, "gln,name", ["name", "gln"]) == [1, 0]
  expect chosen(original, original, ["ID"]) fails NoKey.unknown(_)
  expect chosen(original, "gln,name", []) fails NoKey.not_returned(_)
  expect chosen("a\n1\n1", "a", []) fails NoKey.none_is_unique
}
