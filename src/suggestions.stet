// Suggests a repair for an edited or new cell, going by the damage that was undone in its column.
// There's no original to check it against, so a suggestion is only ever shown.
import ./accents
import ./conversions { Conversion }
import ./dates
import ./encoding { CodePage }
import ./inference { Trip }
import ./numbers

// What a column's unedited cells show to have happened to it.
pub type Precedents {
  stood_for: Map<Text, Text?>,  // By the text that came back. It's none if that's ambiguous.
  took_place: List<Conversion>,
  lost_prefixes: Map<Size, Text>,  // By the number of digits that came back.
  has_iso_dates: Bool,
  has_points: Bool,
  misread_in: List<CodePage>,
}

// `unedited` has the column's cells that came back intact or were restored.
pub fn Precedents.new(unedited: [Trip], took_place: [Conversion]) -> Precedents {
  restored = unedited.filter(trip => trip.returned != trip.original)
  Precedents {
    stood_for: originals_by_text(unedited),
    took_place,
    lost_prefixes: usual_prefixes(unedited),
    has_iso_dates: restored.any(trip => dates.is_iso(trip.original)),
    has_points: restored.any(
      trip => numbers.decimal_mark(trip.original) is some(:point)
        and numbers.decimal_mark(trip.returned) is some(:comma)
    ),
    misread_in: took_place.filter_map(misreading_page),
  }
}

// Some cell came back as `cell`, and each that did was restored to `text`. This doesn't look at
// the cells' order.
spec fn always_stood_for(unedited: [Trip], cell: Str, text: Str) -> Bool {
  text != cell and (any trip in unedited { trip.returned == cell }) and every trip in unedited {
    if trip.returned == cell { trip.original == text }
  }
}

// Has each text that was restored, with its original if all the cells that came back so share one.
fn originals_by_text(unedited: [Trip]) -> Map<Text, Text?> {
  claim every cell, original in result {
    if original is some(text) { always_stood_for(unedited, cell, text) }
  }

  claim every trip in unedited {
    if always_stood_for(unedited, trip.returned, trip.original) {
      result.get(trip.returned) is some(some(text)) and text == trip.original
    }
  }

  var originals = Map<Text, Text?>()
  for trip in unedited {
    if trip.returned != trip.original { originals[trip.returned] = Text(trip.original) }
  }

  for trip in unedited {
    edit original = originals.get(trip.returned) else continue
    if original != trip.original { original = none }
  }

  originals
}

fn misreading_page(conversion: Conversion) -> CodePage? {
  (:garbled(garbling) | :both(_, garbling)) = conversion else return none
  if garbling is :misread(page) | :misread_twice(page) { page } else { none }
}

// The zeros or plus that a cell lost, if it came back as digits alone.
fn lost_prefix(trip: Trip) -> Str? {
  prefix = try trip.original.trim_chars(" ").strip_suffix(trip.returned)
  is_zeros = prefix.trim_prefix("+").bytes.all(byte => byte == '0')
  if is_zeros and not prefix.is_empty() { prefix } else { none }
}

// For each number of digits, finds what more than half of the cells that came back so had lost.
fn usual_prefixes(unedited: [Trip]) -> Map<Size, Text> {
  var totals = Map<Size, Int>(), losses = Map<(Size, Text), Int>()
  for trip in unedited {
    if not numbers.is_digits(trip.returned) { continue }
    totals.increment(trip.returned.size)
    if lost_prefix(trip) is some(prefix) { losses.increment((trip.returned.size, Text(prefix))) }
  }

  var usual = Map<Size, Text>()
  for (size, prefix), count in losses {
    if count > totals[size] - count { usual[size] = prefix }
  }

  usual
}

pub fn Precedents.suggest(self, cell: Str) -> Text? {
  @by_same_text(cell) else @by_kind_of_damage(cell)
}

spec fn kept_its_digits(text: Str, cell: Str, took_place: [Conversion]) -> Bool {
  any conversion in took_place {
    conversion.apply(text) == cell and not conversion.loses_digits(text)
  }
}

// What the same text always stood for is suggested, unless it lost digits.
pub proof fn same_text_wins(unedited: [Trip], took_place: [Conversion], cell: Str, text: Str) {
  require always_stood_for(unedited, cell, text), kept_its_digits(text, cell, took_place)
  claim if Precedents.new(unedited, took_place) returns precedents {
    if precedents.suggest(cell) returns suggestion { suggestion == text }
  }
}

// Nothing else is suggested that way. So it's always a restored cell's original, with no lost
// digit.
pub proof fn same_text_is_sound(unedited: [Trip], took_place: [Conversion], cell: Str) {
  claim if Precedents(unedited, took_place).by_same_text(cell) is some(text) {
    always_stood_for(unedited, cell, text)
      and kept_its_digits(text, cell, took_place)
      and any trip in unedited { trip.original == text and trip.returned != text }
  }
}

// Digits that the original lost are its own row's, so they're never offered to another.
fn Precedents.by_same_text(self, cell: Str) -> Text? {
  original = try (try @stood_for.get(cell))
  has_its_digits = @took_place.any(
    conversion => conversion.apply(original) == cell and not conversion.loses_digits(original)
  )
  if has_its_digits { original } else { none }
}

// Returns none if no damage fits the cell, or if several kinds give different texts.
fn Precedents.by_kind_of_damage(self, cell: Str) -> Text? {
  var texts = List<Text>()
  if numbers.is_digits(cell) and @lost_prefixes.get(cell.size) is some(prefix) {
    texts.push_unique(prefix + cell)
  }

  if @has_iso_dates and dates.day_first_as_iso(cell) is some(date) { texts.push_unique(date) }
  if @has_points and numbers.decimal_mark(cell) is some(:comma) {
    texts.push_unique(cell.replace(",", "."))
  }

  for page in @misread_in {
    mended = accents.mend(cell, page)
    if mended != cell { texts.push_unique(mended) }
  }

  if texts is [only] { only } else { none }
}
