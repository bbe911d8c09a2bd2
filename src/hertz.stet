// Frequencies as exact whole hertz, and how they're written. No float is used, so nothing rounds.

// The bound is far above radio, and lets a high harmonic fit in an Int.
pub type Hertz = Int where 0 <= it <= 1_000_000_000_000_000

// `places` is how far the decimal point moves to turn the unit into hertz.
table Unit | places: Size {
  hz       | 0
  khz      | 3
  mhz      | 6
  ghz      | 9
  thz      | 12
}

pub table Problem   | message: Str {
  not_a_number      | "isn't a plain decimal number"
  no_unit           | "has no unit"
  unknown_unit      | "isn't in Hz, kHz, MHz, GHz or THz"
  conflicting_units | "has a different unit from its unit column"
  not_whole         | "isn't a whole number of hertz"
  too_high          | "is above 1000 THz"
}

const letters = ascii_set_where(c => c is 'a'..='z' | 'A'..='Z')

fn unit_named(name: Str) -> Unit? {
  if name.is_empty() { return none }
  Unit.from_name(name.lower_ascii()) else fail Problem.unknown_unit
}

fn is_digits(text: Str) -> Bool { text.bytes.all(byte => byte.is_digit()) }

// Reads a frequency such as "98.5 MHz". A table may give the unit in a column of its own instead.
pub fn parse(text: Str, unit_column: Str = "") -> Hertz {
  unit_start = text.find_in(letters) else text.size
  (whole, after_point) = text[..unit_start].trim().cut('.')
  fraction = after_point else ""
  if whole.size + fraction.size == 0 or not is_digits(whole) or not is_digits(fraction) {
    fail Problem.not_a_number
  }

  own_unit = unit_named(text[unit_start..].trim())
  column_unit = unit_named(unit_column.trim())
  unit = own_unit else column_unit else fail Problem.no_unit
  if column_unit is some(other) and other != unit { fail Problem.conflicting_units }

  padded = fraction.pad_end(unit.places, '0')
  if padded.bytes[unit.places..].any(digit => digit != '0') { fail Problem.not_whole }
  number = "0{whole}{padded[..unit.places]}".to_int() else fail Problem.too_high
  Hertz.of(number) else fail Problem.too_high
}

// Writes a frequency in megahertz, with as many places as it takes to be exact, and no unit.
pub fn in_megahertz(frequency: Int) -> Text {
  require frequency >= 0

  "{frequency / 1_000_000}.{(frequency % 1_000_000).zero_pad(6)}".without_trailing_zeros()
}
