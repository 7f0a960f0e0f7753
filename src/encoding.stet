// The encodings in which spreadsheets read and save text files.
import ./page_guess

// The legacy code pages of Western Europe. Each has ASCII in its lower half.
pub table CodePage | title: Str {
  windows_1252     | "Windows-1252"
  mac_roman        | "Mac Roman"
  dos_850          | "DOS 850"
}

// As in Windows itself, the five bytes that Windows-1252 leaves undefined are control characters.
const windows_1252_upper: List<Char> = (
  "€\u{81}‚ƒ„…†‡ˆ‰Š‹Œ\u{8d}Ž\u{8f}\u{90}‘’“”•–—˜™š›œ\u{9d}žŸ"
    + "\u{a0}¡¢£¤¥¦§¨©ª«¬\u{ad}®¯°±²³´µ¶·¸¹º»¼½¾¿"
    + "ÀÁÂÃÄÅÆÇÈÉÊËÌÍÎÏÐÑÒÓÔÕÖ×ØÙÚÛÜÝÞß"
    + "àáâãäåæçèéêëìíîïðñòóôõö÷øùúûüýþÿ"
).char_list()

const mac_roman_upper: List<Char> = (
  "ÄÅÇÉÑÖÜáàâäãåçéèêëíìîïñóòôöõúùûü"
    + "†°¢£§•¶ß®©™´¨≠ÆØ∞±≤≥¥µ∂∑∏π∫ªºΩæø"
    + "¿¡¬√ƒ≈∆«»…\u{a0}ÀÃÕŒœ–—“”‘’÷◊ÿŸ\u{2044}€‹›ﬁﬂ"
    + "‡·‚„‰ÂÊÁËÈÍÎÏÌÓÔ\u{f8ff}ÒÚÛÙıˆ˜¯˘˙˚¸\u{02dd}˛ˇ"
).char_list()

const dos_850_upper: List<Char> = (
  "ÇüéâäàåçêëèïîìÄÅÉæÆôöòûùÿÖÜø£Ø×ƒ"
    + "áíóúñÑªº¿®¬½¼¡«»░▒▓│┤ÁÂÀ©╣║╗╝¢¥┐"
    + "└┴┬├─┼ãÃ╚╔╩╦╠═╬¤ðÐÊËÈıÍÎÏ┘┌█▄¦Ì▀"
    + "ÓßÔÒõÕµþÞÚÛÙýÝ¯´\u{ad}±‗¾¶§÷¸°¨·¹³²■\u{a0}"
).char_list()

fn CodePage.upper_half(self) -> [Char] {
  match self {
    :windows_1252 => windows_1252_upper
    :mac_roman => mac_roman_upper
    :dos_850 => dos_850_upper
  }
}

pub fn CodePage.char_for(self, byte: u8) -> Char {
  if byte < 128 { Char(byte) } else { @upper_half()[byte - 128] }
}

pub fn CodePage.byte_for(self, char: Char) -> u8? {
  if Int(char) < 128 { return u8(Int(char)) }
  u8(128 + (try @upper_half().find(char)))
}

pub fn CodePage.decode(self, bytes: [u8]) -> Text {
  var text = ""
  for byte in bytes { text.push_char(@char_for(byte)) }
  text
}

// Returns none if the code page lacks one of the characters.
pub fn CodePage.encode(self, text: Str) -> List<u8>? {
  var bytes = List<u8>()
  for char in text.chars { bytes.push(try @byte_for(char)) }
  bytes
}

pub type ByteOrder = little_endian | big_endian

pub type Encoding =
  | utf8
  | utf8_with_mark
  | utf16(ByteOrder)
  | legacy(CodePage)
  | legacy_with_mark(CodePage)  // The file begins with UTF-8's mark, but isn't in UTF-8.

// `rivals` are other code pages that the file could just as well be in.
pub data Decoded { text: Text, encoding: Encoding, rivals: List<CodePage> = [] }

const byte_order_mark = "\u{feff}"

pub fn Encoding.title(self) -> Str {
  match self {
    :utf8 | :utf8_with_mark => "UTF-8"
    :utf16(_) => "UTF-16"
    :legacy(page) | :legacy_with_mark(page) => page.title
  }
}

// Returns none if the encoding lacks one of the characters.
pub fn Encoding.encode(self, text: Str) -> List<u8>? {
  match self {
    :utf8 => copy text.bytes
    :utf8_with_mark => utf8_with_mark(text)
    :utf16(order) => encode_utf16(byte_order_mark + text, order)
    :legacy(page) => page.encode(text)
    :legacy_with_mark(page) => concat([byte_order_mark, try page.encode(text)])
  }
}

// Without the byte-order mark, Excel would garble the accents.
pub fn utf8_with_mark(text: Str) -> List<u8> { concat([byte_order_mark, text]) }

fn encode_utf16(text: Str, order: ByteOrder) -> List<u8> {
  var bytes = List<u8>()
  for unit in text.to_utf16() {
    match order {
      :little_endian => bytes.put_le16(unit)
      :big_endian => bytes.put_be16(unit)
    }
  }

  bytes
}

// Works out a file's encoding, and returns its text without any byte-order mark. Returns none if
// it isn't text, as a workbook isn't.
pub fn decode(bytes: [u8]) -> Decoded? {
  if bytes.strip_prefix([0xff, 0xfe]) is some(rest) { return decode_utf16(rest, :little_endian) }
  if bytes.strip_prefix([0xfe, 0xff]) is some(rest) { return decode_utf16(rest, :big_endian) }
  if bytes.has(0) { return none }

  body = bytes.strip_prefix(byte_order_mark) else bytes
  has_mark = body.size < bytes.size
  if body.utf8() is some(text) {
    return Decoded { text, encoding: if has_mark { :utf8_with_mark } else { :utf8 } }
  }

  page_guess.Guess { page, rivals } = page_guess.guess(body)
  Decoded {
    text: page.decode(body),
    encoding: if has_mark { :legacy_with_mark(page) } else { :legacy(page) },
    rivals,
  }
}

fn decode_utf16(bytes: [u8], order: ByteOrder) -> Decoded? {
  var units = List<u16>()
  for at in 0..bytes.size by 2 {
    units.push(try match order {
      :little_endian => bytes.le16(at)
      :big_endian => bytes.be16(at)
    })
  }

  text = Text.from_utf16(units)
  has_broken_surrogate = text.to_utf16() != units
  if has_broken_surrogate or text.has(0) { return none }
  Decoded { text, encoding: :utf16(order) }
}
