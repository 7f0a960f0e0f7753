// What a spreadsheet does to a cell that it takes for a number. This works on the digits, since a
// float would add rounding of its own.

pub table DecimalMark | text: Str {
  point               | "."
  comma               | ","
}

// The General format drops zeros from the end, and shows fewer digits in a narrow column.
pub table Notation | digits: Int | keeps_zeros: Bool | exponent_width: Int {
  general          | 6           | false             | 2
  general_5        | 5           | false             | 2
  general_4        | 4           | false             | 2
  general_3        | 3           | false             | 2
  general_2        | 2           | false             | 2
  general_1        | 1           | false             | 2
  two_places       | 3           | true              | 2
  libre_office     | 15          | false             | 3
}

pub type Change =
  | whole                              // 0441234567 becomes 441234567.
  | decimal(DecimalMark)               // 12.50 becomes 12,5.
  | rounded(DecimalMark)               // 47.376887129 becomes 47.37688713.
  | rounded_to_precision(DecimalMark)  // 47.376887123456789 becomes 47.3768871234568.
  | cut_to_precision(DecimalMark)      // Or it becomes 47.3768871234567.
  | point_as_thousands                 // 47.376887 becomes 47.376.887.
  | scientific(Notation, DecimalMark)  // 7601001234567 becomes 7.601E+12.
  | expanded(Notation)                 // 7.601E+12 is then spelled out, as 7601000000000.
  | truncated                          // Digits after the 15th become zeros.

pub const changes: List<Change> = list_changes()

fn list_changes() -> List<Change> {
  var all: List<Change> = [:whole, :point_as_thousands, :truncated]
  all.extend([:expanded(:general), :expanded(:two_places)])
  for mark in DecimalMark.all {
    all.extend([
      :decimal(mark),
      :rounded(mark),
      :rounded_to_precision(mark),
      :cut_to_precision(mark),
    ])
    for notation in Notation.all { all.push(:scientific(notation, mark)) }
  }

  all
}

const precision = 15      // A spreadsheet keeps this many digits of a number.
const general_width = 11  // The General format shows this many characters, apart from a sign.
const max_exponent = 308  // A number beyond this stays text.

// The parts of a number as it was written.
type Written { is_negative: Bool, whole: Str, fraction: Str?, exponent: Int? }

fn Written.is_whole(self) -> Bool { @fraction is none and @exponent is none }
fn Written.is_decimal(self) -> Bool { @fraction is not none and @exponent is none }

pub fn is_digits(text: Str) -> Bool {
  not text.is_empty() and text.bytes.all(byte => byte.is_digit())
}

fn read(cell: Str) -> Written? {
  text = cell.trim_chars(" ")
  unsigned = text.strip_prefix("-") else text.trim_prefix("+")
  (mantissa, exponent_text) = unsigned.cut_in(ascii_set("eE"))
  (whole, fraction) = mantissa.cut_in(ascii_set(".,"))
  if not is_digits(whole) or (fraction is some(digits) and not is_digits(digits)) { return none }

  var exponent: Int? = none
  if exponent_text is some(digits) {
    power = try digits.to_int()
    if not (-max_exponent <= power <= max_exponent) { return none }
    exponent = power
  }

  Written { is_negative: text.starts_with("-"), whole, fraction, exponent }
}

// The value is 0.DIGITS times ten to the power of `point`. `digits` has no zero at either end, so
// it's empty for zero.
type Number { is_negative: Bool, digits: Text, point: Int }

fn Number.new(is_negative: Bool, digits: Str, point: Int) -> Number {
  significant = digits.trim_start_chars("0")
  if significant.is_empty() { return Number { is_negative: false, digits: "", point: 0 } }
  leading_zeros = digits.size - significant.size
  Number { is_negative, digits: significant.trim_end_chars("0"), point: point - leading_zeros }
}

fn Written.value(self) -> Number {
  Number(@is_negative, @whole + (@fraction else ""), @whole.size + (@exponent else 0))
}

// Rounds half away from zero, to `count` significant digits.
fn Number.rounded(self, count: Size) -> Number {
  if @digits.size <= count { return self }
  if @digits[count] < '5' { return Number(@is_negative, @digits[..count], @point) }

  kept = @digits[..count].trim_end_chars("9")
  last = kept.bytes.last() else return Number(@is_negative, "1", @point + 1)
  Number(@is_negative, "{kept[..kept.size - 1]}{Char(last + 1)}", @point)
}

fn Number.cut(self, count: Size) -> Number {
  Number(@is_negative, @digits.first_bytes(count), @point)
}

fn Number.sign(self) -> Str {
  if @is_negative { "-" } else { "" }
}

fn Number.plain(self, mark: DecimalMark) -> Text {
  if @digits.is_empty() { return "0" }
  if @point <= 0 { return "{@sign()}0{mark.text}{"0".repeat(-@point)}{@digits}" }
  if @point >= @digits.size { return "{@sign()}{@digits.pad_end(@point, '0')}" }
  "{@sign()}{@digits[..@point]}{mark.text}{@digits[@point..]}"
}

fn Number.scientific(self, notation: Notation, mark: DecimalMark) -> Text {
  shown = @rounded(notation.digits)
  digits = shown.digits.pad_end(if notation.keeps_zeros { notation.digits } else { 1 }, '0')
  fraction = if digits.size > 1 { mark.text + digits[1..] } else { "" }
  exponent = if shown.digits.is_empty() { 0 } else { shown.point - 1 }
  exponent_sign = if exponent < 0 { "-" } else { "+" }
  power = exponent.abs().zero_pad(notation.exponent_width)
  "{@sign()}{digits[..1]}{fraction}E{exponent_sign}{power}"
}

fn group_thousands(number: Number) -> Text { number.plain(:point).with_commas().replace(",", ".") }

pub fn is_number(cell: Str) -> Bool { read(cell) is not none }

// Returns none unless the cell is a decimal without an exponent.
pub fn decimal_mark(cell: Str) -> DecimalMark? {
  written = try read(cell)
  if not written.is_decimal() { return none }
  if cell.has(',') { :comma } else { :point }
}

// Whether the cell is a decimal that's as long as a rounded one.
pub fn looks_rounded(cell: Str) -> Bool {
  read(cell) is some(written)
    and written.fraction is not none
    and (cell.trim_prefix("-").size == general_width or written.value().digits.size == precision)
}

// Returns none if the change doesn't happen to such a cell.
pub fn Change.apply(self, cell: Str) -> Text? {
  written = try read(cell)
  number = written.value()
  is_whole = written.is_whole()
  is_decimal = written.is_decimal()
  match self {
    :whole if is_whole and number.point <= precision => number.plain(:point)
    :decimal(mark) if is_decimal and number.digits.size <= precision => number.plain(mark)
    :rounded(mark) if is_decimal and -general_width < number.point <= general_width => {
      places = max(general_width - 1 - max(number.point, 1), 0)
      count = try Size.of(number.point + places)
      if count >= number.digits.size { return none }
      number.rounded(count).plain(mark)
    }
    :rounded_to_precision(mark) if is_decimal and number.digits.size > precision =>
      number.rounded(precision).plain(mark)
    :cut_to_precision(mark) if is_decimal and number.digits.size > precision =>
      number.cut(precision).plain(mark)
    :point_as_thousands if is_decimal and cell.has('.') => {
      fraction = try written.fraction
      digits = written.whole + fraction
      if fraction.size < 3 or digits.size > precision { return none }
      group_thousands(Number(written.is_negative, digits, digits.size))
    }
    :scientific(notation, mark) if written.exponent is not none or number.point >= general_width =>
      number.scientific(notation, mark)
    :expanded(notation) if is_whole and number.point > general_width =>
      number.rounded(notation.digits).plain(:point)
    :truncated if is_whole and number.point > precision => number.cut(precision).plain(:point)
    else => none
  }
}

// How a long whole number came back in scientific notation. It has `shown` digits before the E, and
// `finest` is the notation with the most digits that gives it. Those can be more than are shown,
// since zeros are dropped from the end.
pub data Rounding { shown: Int, finest: Notation }

fn Notation.gives(self, original: Str, returned: Str) -> Bool {
  DecimalMark.all.any(mark => Change.scientific(self, mark).apply(original) == returned)
}

// Returns none unless `original` is a whole number that some notation turns into `returned`.
pub fn rounding(original: Str, returned: Str) -> Rounding? {
  (mantissa, some(_)) = returned.cut('E') else return none
  written = try read(original)
  if not written.is_whole() { return none }
  fitting = Notation.all.filter(notation => notation.gives(original, returned))
  Rounding {
    shown: mantissa.bytes.count(byte => byte.is_digit()),
    finest: try fitting.max_by(notation => notation.digits),
  }
}

fn Written.digits(self) -> Text { @whole.trim_start_chars("0") + (@fraction else "") }

// Whether a digit of the cell, other than a leading zero, can't be read from what it becomes.
pub fn Change.loses_digits(self, cell: Str) -> Bool {
  if self is :point_as_thousands { return false }
  sent = read(cell) else return false
  text = @apply(cell) else return false
  back = read(text) else return true  // Its exponent has grown beyond any number's.
  not back.digits().starts_with(sent.digits())
    or (sent.exponent is not none and sent.exponent != back.exponent)
}
