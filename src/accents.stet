// What happens to accents when a file is opened or saved in the wrong encoding.
import ./encoding { CodePage }
import ./page_guess

pub type Garbling =
  | misread(CodePage)        // UTF-8 is read in this code page, so ü becomes Ã¼.
  | misread_twice(CodePage)  // That happens again, on a second trip.
  | swapped(saved: CodePage, opened: CodePage)
  | replaced              // A code page is read as UTF-8, so ü becomes U+FFFD.
  | replaced_and_misread  // That character is then read in Windows-1252.
  | saved_in(CodePage)    // A letter that the code page lacks becomes a question mark.
  | saved_in_ascii

pub const garblings: List<Garbling> = list_garblings()

fn list_garblings() -> List<Garbling> {
  var all: List<Garbling> = [:replaced, :replaced_and_misread, :saved_in_ascii]
  for page in CodePage.all {
    all.extend([:misread(page), :misread_twice(page), :saved_in(page)])

    // Mac Roman and DOS 850 aren't paired, since they turn ä into è as a correction might.
    if page is :windows_1252 { continue }
    all.extend([:swapped(:windows_1252, page), :swapped(page, :windows_1252)])
  }

  all
}

fn replace_lacking(text: Str, substitute: Char, has: fn(Char) -> Bool) -> Text {
  var result = ""
  for char in text.chars {
    result.push_char(if has(char) { char } else { substitute })
  }

  result
}

fn replace_accents(text: Str, substitute: Char) -> Text {
  replace_lacking(text, substitute, char => Int(char) < 128)
}

// Returns none if this can't happen to such a text.
pub fn Garbling.apply(self, text: Str) -> Text? {
  if text.is_ascii() { return none }
  match self {
    :misread(page) => page.decode(text)
    :misread_twice(page) => page.decode(page.decode(text))
    :swapped(saved, opened) => opened.decode(try saved.encode(text))
    :replaced => replace_accents(text, '\u{fffd}')
    :replaced_and_misread => CodePage.windows_1252.decode(replace_accents(text, '\u{fffd}'))
    :saved_in(page) => replace_lacking(text, '?', char => page.byte_for(char) is not none)
    :saved_in_ascii => replace_accents(text, '?')
  }
}

// Puts right each letter of UTF-8 that was misread in the code page, once or twice, and leaves
// those that were typed afterwards.
pub fn mend(text: Str, page: CodePage) -> Text { mend_once(mend_once(text, page), page) }

const never_in_utf8: u8 = 0xff

fn mend_once(text: Str, page: CodePage) -> Text {
  chars = text.char_list()
  bytes = chars.map(char => page.byte_for(char) else never_in_utf8)
  var mended = "", at = 0
  while at < chars.size {
    if bytes.decode_char(at) is some((letter, size))
        and stands_for(chars[at..at + size], letter, page) {
      mended.push_char(letter)
      at += size
    } else {
      mended.push_char(chars[at])
      at += 1
    }
  }

  mended
}

// Other text can be UTF-8 by chance. In Mac Roman, the ’é of l’école is an Armenian letter, and the
// Ã¶ that Windows-1252 makes of ö is a rare accent.
fn stands_for(run: [Char], letter: Char, page: CodePage) -> Bool {
  is_likely = is_latin_or_sign(letter) or page.byte_for(letter) is not none
  is_likely or not (run[0] == 'Ã' or run.all(page_guess.is_everyday))
}

table is_latin_or_sign(char: Char) -> Bool {
  '\u{0}'..='ſ' or 'Ș'..='ț' => true  // The letters of Europe.
  '\u{300}'..='\u{30c}'      => true  // Accents that are stored apart from their letters.
  'Ḁ'..='ỹ'                  => true  // Vietnamese letters, among others.
  '\u{2000}'..='\u{2bff}'    => true  // Punctuation and symbols.
  else                       => false
}

test "accents are garbled" {
  expect Garbling.misread(:windows_1252).apply("Zürich, Genève") == "ZÃ¼rich, GenÃ¨ve"
  expect Garbling.misread(:mac_roman).apply("Zürich") == "Z√ºrich"
  expect Garbling.misread(:dos_850).apply("Zürich") == "Z├╝rich"
  expect Garbling.misread_twice(:windows_1252).apply("Zürich") == "ZÃƒÂ¼rich"
  expect Garbling.swapped(:windows_1252, :mac_roman).apply("Delémont") == "DelÈmont"
  expect Garbling.replaced.apply("Zürich") == "Z\u{fffd}rich"
  expect Garbling.replaced_and_misread.apply("Zürich") == "Zï¿½rich"
  expect Garbling.saved_in(:windows_1252).apply("Jürg Jurić") == "Jürg Juri?"
  expect Garbling.saved_in_ascii.apply("Jürg") == "J?rg"
}

expect garblings.all(garbling => garbling.apply("Bern") is none)
