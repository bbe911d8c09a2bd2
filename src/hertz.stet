// Frequencies as exact whole hertz, and how they're written. No float is used, so nothing rounds.
part proofs/hertz

import ./quantity

// The bound is far above radio, and lets a high harmonic fit in an Int.
pub type Hertz = Int where 0 <= it <= 1_000_000_000_000_000

// `places` is how far the decimal point moves to turn the unit into hertz.
table Unit | places: Size {
  hz       | 0
  khz      | 3
  mhz      | 6
  ghz      | 9
  thz      | 12
}

pub table Problem   | message: Str {
  not_a_number      | "isn't a plain decimal number"
  no_unit           | "has no unit"
  unknown_unit      | "isn't in Hz, kHz, MHz, GHz or THz"
  conflicting_units | "has a different unit from its unit column"
  not_whole         | "isn't a whole number of hertz"
  too_high          | "is above 1000 THz"
}

// What a written frequency means: a plain decimal number, times its unit, is exactly `frequency`.
// The unit follows the number or is in its own column. If both give one, they have to agree.
pub spec fn denotes(text: [u8], unit_column: [u8], frequency: Int) -> Bool {
  unit_start = text.find_where(c => c is 'a'..='z' | 'A'..='Z') else text.size
  number = text[..unit_start].trim()
  own_name = text[unit_start..].trim().lower_ascii()
  column_name = unit_column.trim().lower_ascii()
  (own_name == "" or column_name == "" or own_name == column_name)
    and hertz_per(if own_name == "" { column_name } else { own_name }) is some(unit)
    and is_decimal(number)
    and frequency * denominator(number) == numerator(number) * unit
}

spec fn hertz_per(name: [u8]) -> Int? {
  if name == "hz" { return 1 }
  if name == "khz" { return 1000 }
  if name == "mhz" { return 1_000_000 }
  if name == "ghz" { return 1_000_000_000 }
  if name == "thz" { return 1_000_000_000_000 }
  none
}

spec fn are_digits(text: [u8]) -> Bool {
  every c in text { '0' <= c <= '9' }
}

spec fn without_point(number: [u8]) -> [u8] {
  if number.find('.') is some(point) { number[..point] + number[point + 1..] } else { number }
}

// A decimal is one or more digits with at most one point, and stands for a fraction: 98.5 is
// 985/10.
spec fn is_decimal(number: [u8]) -> Bool {
  without_point(number).size > 0 and are_digits(without_point(number))
}

spec fn numerator(number: [u8]) -> Int { value_of_digits(without_point(number), 10) }

spec fn denominator(number: [u8]) -> Int {
  if number.find('.') is some(point) { Int(10).power(number.size - point - 1) } else { 1 }
}

// Reads a frequency such as "98.5 MHz". A table may give the unit in a column of its own instead.
pub fn parse(text: Str, unit_column: Str = "") -> Hertz {
  // Nothing is rounded or guessed, and whatever is a whole number of hertz in range is accepted.
  claim if succeeds { denotes(text, unit_column, result) }
  claim every frequency: Hertz {
    if denotes(text, unit_column, frequency) { succeeds and result == frequency }
  }

  (number, unit_name) = quantity.split_unit(text)
  digits = quantity.digits_of(number) else fail Problem.not_a_number
  prove without_point(number) == digits.whole.bytes + digits.fraction.bytes
  prove denominator(number) == Int(10).power(digits.fraction.size)

  own_unit = unit_named(unit_name)
  column_unit = unit_named(unit_column.trim())
  unit = own_unit else column_unit else fail Problem.no_unit
  if column_unit is some(other) and other != unit { fail Problem.conflicting_units }

  move_point(digits.whole, digits.fraction, unit.places)
}

fn unit_named(name: Str) -> Unit? {
  claim succeeds == (name.is_empty() or hertz_per(name.lower_ascii()) is not none)
  claim if succeeds { (result is none) == name.is_empty() }
  claim if succeeds and result is some(unit) {
    name.lower_ascii() == unit.name and hertz_per(unit.name) == Int(10).power(unit.places)
  }

  if name.is_empty() { return none }
  Unit.from_name(name.lower_ascii()) else fail Problem.unknown_unit
}

// Multiplies the number `whole`.`fraction` by 10 to the power of `places`.
fn move_point(whole: Str, fraction: Str, places: Size) -> Hertz {
  proved require are_digits(whole), are_digits(fraction)
  claim if succeeds { is_moved(whole, fraction, places, result) }
  claim every frequency: Hertz {
    if is_moved(whole, fraction, places, frequency) { succeeds and result == frequency }
  }

  padded = fraction.pad_end(places, '0')
  prove every frequency: Hertz {
    is_moved(whole, fraction, places, frequency)
      == (are_zeros(padded.bytes[places..])
        and frequency == value_of_digits(whole.bytes + padded.bytes[..places], 10))
  } by {
    moving_is_exact(whole, fraction, places, frequency)
  }

  if padded.bytes[places..].any(digit => digit != '0') { fail Problem.not_whole }
  digits = "0{whole}{padded[..places]}"
  proof value_of_joined("0", whole.bytes + padded.bytes[..places])
  number = digits.to_int() else fail Problem.too_high
  Hertz.of(number) else fail Problem.too_high
}

spec fn is_moved(whole: [u8], fraction: [u8], places: Int, moved: Int) -> Bool {
  moved * Int(10).power(fraction.size)
    == value_of_digits(whole + fraction, 10) * Int(10).power(places)
}

// Writes a frequency in megahertz, with as many places as it takes to be exact, and no unit.
pub fn in_megahertz(frequency: Int) -> Text {
  require frequency >= 0
  claim is_decimal(result) and frequency * denominator(result) == numerator(result) * 1_000_000

  whole = frequency / 1_000_000
  var fraction = frequency % 1_000_000, places = 6
  if fraction == 0 { return "{whole}" }

  while fraction % 10 == 0 {
    invariant fraction * 1_000_000 == (frequency % 1_000_000) * Int(10).power(places)

    fraction /= 10
    places -= 1
  }

  proof decimal_reads_back(whole, fraction, places)
  "{whole}.{fraction.zero_pad(places)}"
}
