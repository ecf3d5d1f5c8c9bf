// Lengths, and how people write them.
//
// A length is a whole number of nanometers. Both 1/64 in and 0.001 mm are whole numbers of those,
// so sizes in either unit add up exactly, and a panel never misses a fit by a rounding error.
import json { Json }

pub const millimeter = 1_000_000
pub const inch = 25_400_000
const sixty_fourth = inch / 64

// 100 m is far beyond any sheet, and keeps every sum and area in range.
pub const max_length = 100_000 * millimeter

pub type Length = Int where 0 <= it <= max_length
pub type Side = Int where 1 <= it <= max_length

pub table Unit | size: Int  | symbol: Str {
  inches       | inch       | "in"
  millimeters  | millimeter | "mm"
}

pub Unit is Json

pub table LengthError | message: Str {
  unreadable          | "write a length like 23 1/2, 23.5, 24in or 600mm"
  too_fine            | "that's too fine to measure: use 64ths or a shorter decimal"
  too_long            | "that's longer than 100 m"
}

const suffixes: List<(Text, Int)> = [
  ("mm", millimeter),
  ("cm", 10 * millimeter),
  ("in", inch),
  ("\"", inch),
]

// Reads a length such as "23 1/2", "23-1/2", "3/4", "23.5" or "600mm". One with no suffix is in
// `unit`. Nothing is ever rounded.
pub fn parse(text: Str, unit: Unit) -> Length {
  lowered = text.trim().lower_ascii()
  for (suffix, size) in suffixes {
    if lowered.strip_suffix(suffix) is some(number) { return parse_number(number.trim(), size) }
  }

  parse_number(lowered, unit.size)
}

fn parse_number(text: Str, unit_size: Int) -> Length {
  (numerator, denominator) = if text.has('/') { parse_fraction(text) } else { parse_decimal(text) }
  scaled = numerator * i128(unit_size)
  if scaled > denominator * max_length { fail LengthError.too_long }
  if scaled % denominator != 0 { fail LengthError.too_fine }
  Int(scaled / denominator)
}

fn parse_fraction(text: Str) -> (i128, i128) {
  words = text.replace("-", " ").words().map(word => "{word}")
  if text.starts_with("-") or not 1 <= words.size <= 2 { fail LengthError.unreadable }
  whole = if words.size == 2 { parse_digits(words[0]) } else { 0 }
  (above, some(below)) = words[words.size - 1].cut('/') else fail LengthError.unreadable
  numerator = parse_digits(above)
  denominator = parse_digits(below)

  // "231/2" is far likelier to be a slip for "23 1/2" than a way to write 115 1/2.
  if numerator >= denominator { fail LengthError.unreadable }
  (whole * denominator + numerator, denominator)
}

fn parse_decimal(text: Str) -> (i128, i128) {
  (whole, some(places)) = text.cut('.') else return (parse_digits(text), 1)
  if places.size > 9 { fail LengthError.too_fine }
  (parse_digits("{whole}{places}"), i128(Int(10).pow(places.size)))
}

fn parse_digits(text: Str) -> i128 {
  if text.is_empty() or not text.bytes.all(byte => byte.is_digit()) { fail LengthError.unreadable }
  if text.size > 14 { fail LengthError.too_long }
  i128(text.to_int() else panic("14 digits fit in an Int"))
}

// Writes a length in this unit, with no suffix. One that had to be rounded starts with "~".
pub fn Unit.show(self, length: Int) -> Text {
  if @exactly(length) is some(text) { return text }
  match self {
    :inches => "~{fraction((length + sixty_fourth / 2) / sixty_fourth)}"
    :millimeters => "~{decimal((length + 50_000) / 100_000, 1)}"
  }
}

pub fn Unit.show_size(self, length: Int, width: Int) -> Text { "{@show(length)} × {@show(width)}" }

// Writes a length so that `parse` reads it back unchanged, in the other unit if need be.
pub fn Unit.show_for_editing(self, length: Length) -> Text {
  if @exactly(length) is some(text) { return text }
  if Unit.inches.exactly(length) is some(text) { "{text}in" } else { "{decimal(length, 6)}mm" }
}

fn Unit.exactly(self, length: Int) -> Text? {
  if self is :inches and length % sixty_fourth == 0 { return fraction(length / sixty_fourth) }
  thousandth = @size / 1000
  if length % thousandth == 0 { decimal(length / thousandth, 3) } else { none }
}

fn fraction(sixty_fourths: Int) -> Text {
  whole = sixty_fourths / 64
  rest = sixty_fourths % 64
  if rest == 0 { return "{whole}" }
  common = rest.gcd(64)
  part = "{rest / common}/{64 / common}"
  if whole == 0 { part } else { "{whole} {part}" }
}

// Writes `scaled` with its last `places` digits after the point, less any trailing zeros.
fn decimal(scaled: Int, places: Size) -> Text {
  one = Int(10).pow(places)
  if scaled % one == 0 { return "{scaled / one}" }
  if scaled % 10 == 0 { return decimal(scaled / 10, places - 1) }
  "{scaled / one}.{(scaled % one).zero_pad(places)}"
}
