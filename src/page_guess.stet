// Guesses a file's code page. There may be little to go by: if UTF-8 was misread and saved again,
// only the letters that an editor typed say anything.
import ./encoding { CodePage }

// The text reads no more oddly in the `rivals`.
pub data Guess { page: CodePage, rivals: List<CodePage> }

// Chooses the code page in which the fewest characters are odd. Among equals, DOS 850 comes last
// since it's rarely used, and Windows-1252 first unless Mac Roman has more of the common accents.
pub fn guess(bytes: [u8]) -> Guess {
  strays = find_strays(bytes)
  oddities = CodePage.all.map(page => strays.count(stray => stray.is_odd_in(page)))
  best = CodePage.all
    .filter(page => oddities[Int(page)] == oddities.min())
    .sorted_by(page => (page is :dos_850, strays.count(stray => not stray.is_common_in(page))))
  Guess { page: best[0], rivals: best[1..] }
}

// Only ASCII letters count, since the others depend on the guess.
type Neighbor = small | capital | other

fn neighbor(byte: u8?) -> Neighbor {
  match byte {
    some('a'..='z') => :small
    some('A'..='Z') => :capital
    else => :other
  }
}

// A byte that isn't part of any UTF-8.
data Stray { byte: u8, before: Neighbor, after: Neighbor }

fn find_strays(bytes: [u8]) -> List<Stray> {
  var strays = List<Stray>(), at = 0
  while at < bytes.size {
    if bytes.decode_char(at) is some((_, size)) {
      at += size
    } else {
      strays.push(Stray {
        byte: bytes[at],
        before: neighbor(bytes.get(at - 1)),
        after: neighbor(bytes.get(at + 1)),
      })

      at += 1
    }
  }

  strays
}

const small_letters: List<Char> = "äöüßéèàâêîôûëïçœìòùáíóúñšž".char_list()
const capitals: List<Char> = "ÄÖÜÉÈÀÂÊÎÔËÇŒŠŽ".char_list()
const marks_in_words: List<Char> = "’´–\u{a0}".char_list()
const marks_beside_words: List<Char> = "„“”‘«»…°".char_list()
const marks_after_words: List<Char> = "€™®".char_list()

// Whether an editor of a Swiss directory might well type this accent or mark.
pub fn is_everyday(char: Char) -> Bool {
  small_letters.has(char)
    or capitals.has(char)
    or marks_in_words.has(char)
    or marks_beside_words.has(char)
    or marks_after_words.has(char)
}

// Whether a Swiss directory would hardly have this character, or not between such neighbors.
fn Stray.is_odd_in(self, page: CodePage) -> Bool {
  char = page.char_for(@byte)
  if small_letters.has(char) { return @before is :other and @after is :capital }
  if capitals.has(char) {
    return @before is :small or (@before is :capital and @after is :small)
  }

  if marks_beside_words.has(char) { return @before is not :other and @after is not :other }
  if marks_after_words.has(char) { return @after is not :other }
  not marks_in_words.has(char)
}

fn Stray.is_common_in(self, page: CodePage) -> Bool {
  match page.char_for(@byte) {
    'é' | 'è' | 'à' => true
    'ä' | 'ö' | 'ü' | 'â' | 'ô' | 'ç' => @before is not :other and @after is not :other
    else => false
  }
}
