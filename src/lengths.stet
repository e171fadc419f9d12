// Reads and prints lengths exactly. A length is held as a whole number of ticks.
import ./fraction { Fraction }

// Both a thousandth and a sixty-fourth are a whole number of ticks.
pub const ticks_per_unit = 8000

// A kilometre, in millimetres. It keeps a length times a count of steps well inside an Int.
pub const max_ticks = 1_000_000 * ticks_per_unit

// Measured from the baseline, so it's negative below it.
pub type Height = Int where -max_ticks <= it <= max_ticks
pub type Length = Int where 0 <= it <= max_ticks
pub type PositiveLength = Int where 0 < it <= max_ticks

pub table Unit | symbol: Str | usual_graduation: PositiveLength {
  millimetres  | "mm"        | ticks_per_unit
  inches       | "in"        | ticks_per_unit / 16
}

pub table NumberError | message: Str {
  malformed           | "isn't a number such as 180, 12.5 or 7 1/4"
  too_fine            | "is too fine to hold exactly: use thousandths or sixty-fourths"
  too_large           | "is beyond 1,000,000"
}

// Reads a number such as 180, -12.5, 3/4 or 7 1/4. It never rounds.
pub fn parse(text: Str) -> Height {
  unsigned = text.trim_prefix("-")
  ticks = match unsigned.words().list() {
    [word] => if word.has('/') { parse_fraction(word) } else { parse_decimal(word) }
    [whole, fraction] => parse_digits(whole) * ticks_per_unit + parse_fraction(fraction)
    else => fail NumberError.malformed
  }

  Height.of(if text.starts_with("-") { -ticks } else { ticks }) else fail NumberError.too_large
}

fn parse_digits(text: Str) -> i128 {
  if text.is_empty() or not text.bytes.all(byte => byte.is_digit()) { fail NumberError.malformed }
  text.parse_digits(10) else fail NumberError.too_large
}

fn parse_fraction(text: Str) -> i128 {
  (above, some(below)) = text.cut('/') else fail NumberError.malformed
  numerator = parse_digits(above)
  denominator = parse_digits(below)

  // No tape reads 71/4, so that's 7 1/4 without its space.
  if numerator >= denominator { fail NumberError.malformed }
  exact_ticks(numerator, denominator)
}

fn parse_decimal(text: Str) -> i128 {
  (whole, some(places)) = text.cut('.') else return parse_digits(text) * ticks_per_unit
  if places.is_empty() or not places.bytes.all(byte => byte.is_digit()) {
    fail NumberError.malformed
  }

  // A tick is 0.000125, so six places say all that can be held.
  padded = places.pad_end(6, '0')
  if padded.bytes[6..].any(digit => digit != '0') { fail NumberError.too_fine }
  exact_ticks(parse_digits("{whole}{padded[..6]}"), 1_000_000)
}

fn exact_ticks(numerator: i128, denominator: i128) -> i128 {
  if numerator * ticks_per_unit % denominator != 0 { fail NumberError.too_fine }
  numerator * ticks_per_unit / denominator
}

// What the builder measures with.
pub data Ruler { unit: Unit, graduation: PositiveLength }

// Prints a whole number of ticks exactly, as the ruler would show it.
pub fn Ruler.show(self, ticks: Int) -> Text {
  sixty_fourth = ticks_per_unit / 64
  if @unit is :inches and @graduation % sixty_fourth == 0 and ticks % sixty_fourth == 0 {
    return mixed_number(Fraction(ticks))
  }

  decimal(ticks)
}

type Millionths = Decimal(6)

fn decimal(ticks: Int) -> Text {
  Millionths.units(ticks * (1_000_000 / ticks_per_unit)).text().without_trailing_zeros()
}

// Prints any length exactly, as in 174 4/7.
pub fn mixed_number(ticks: Fraction) -> Text {
  sign = if ticks.numerator < 0 { "-" } else { "" }
  denominator = ticks.denominator * ticks_per_unit
  whole = ticks.numerator.abs() / denominator
  remainder = ticks.numerator.abs() % denominator
  if remainder == 0 { return "{sign}{whole}" }

  common = remainder.gcd(denominator)
  fraction = "{remainder / common}/{denominator / common}"
  if whole == 0 { "{sign}{fraction}" } else { "{sign}{whole} {fraction}" }
}
