test "each code page gives every byte its own character" {
  page = each(CodePage.all)
  expect page.upper_half().size == 128
  for byte in 0..256 { expect page.byte_for(page.char_for(u8(byte))) == u8(byte) }
}

test "a file's encoding is recognized" {
  encoding: Encoding = each(
    :utf8,
    :utf8_with_mark,
    :utf16(:little_endian),
    :utf16(:big_endian),
    :legacy(:windows_1252),
    :legacy(:mac_roman),
    :legacy(:dos_850),
    :legacy_with_mark(:windows_1252),
  )
  text = each("Zürich;Genève", "Delémont", "Città;Dübendorf;Neuchâtel")
  expect decode(encoding.encode(text) else panic("it has these")) == Decoded { text, encoding }
}

test "misread UTF-8 doesn't sway the choice of a code page" {
  // The second byte of É is â in Mac Roman. The editor typed only the last letter.
  expect decode(concat(["ÉÉ", [0xe9]]))?.text == "Ã‰Ã‰é"
}

test "what isn't text is refused" {
  expect decode("PK\u{3}\u{4}\u{0}") is none
  expect decode([0xff, 0xfe, 0x41]) is none
  expect decode([0xff, 0xfe, 0x00, 0xd8]) is none
}

expect CodePage.windows_1252.encode("Jurić") is none

test "decoding loses nothing" (body: List<u8>, has_mark: Bool) {
  bytes = if has_mark { concat([byte_order_mark, body]) } else { body }
  if decode(bytes) is some(decoded) { expect decoded.encoding.encode(decoded.text) == bytes }
}

test "quotation marks and capitals aren't taken for another code page's accents" {
  expect decode(concat([[0x84], "Stern", [0x93]]))?.text == "„Stern“"
  expect decode(concat([[0x83], "cole"]))?.text == "École"
  expect decode(concat([[0x80], "rzte"]))?.text == "Ärzte"
  expect decode(concat(["Milo", [0x9a]]))?.text == "Miloš"
}
