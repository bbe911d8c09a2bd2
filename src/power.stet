// A transmitter's power, and how it's written. Its digits decide whether it's zero or out of range,
// since a float can't tell a power at a limit from one that's just past it.
import ./quantity { Digits }

// A power has to be within this many decibels of a watt.
const limit_dbw = 100

pub type Power = dbw(F64) | unknown | damaged

// `offset` is the power in dBW of 1 in the unit, or of 0 if the unit is in decibels.
table Unit  | offset: Int | is_decibels: Bool {
  milliwatt | -30         | false
  watt      | 0           | false
  kilowatt  | 30          | false
  megawatt  | 60          | false
  dbm       | -30         | true
  dbw       | 0           | true
}

// Reads a power such as "20 kW". A table may give the unit in a column of its own instead.
pub fn parse(text: Str, unit_column: Str = "") -> Power {
  if text.is_empty() { return :unknown }

  (number, unit_name) = quantity.split_unit(text)
  unit = agreed_unit(unit_name, unit_column.trim()) else return :damaged
  digits = quantity.digits_of(number.trim_prefix("-")) else return :damaged
  is_negative = number.starts_with("-")
  if unit.is_decibels { return from_decibels(digits, is_negative, unit) }
  if is_negative { :damaged } else { from_watts(digits, unit) }
}

fn agreed_unit(own_name: Str, column_name: Str) -> Unit? {
  if own_name.is_empty() { return unit_named(column_name) }

  unit = try unit_named(own_name)
  if column_name.is_empty() or unit_named(column_name) == unit { unit } else { none }
}

fn unit_named(name: Str) -> Unit? {
  // Only their case tells these two apart, and one is a billion times the other.
  if name == "mW" { return :milliwatt }
  if name == "MW" { return :megawatt }

  match name.lower_ascii() {
    "w" => :watt
    "kw" => :kilowatt
    "dbm" => :dbm
    "dbw" => :dbw
    else => none
  }
}

fn exceeds(digits: Digits, limit: Int) -> Bool {
  whole = "0{digits.whole}".to_int() else return true
  whole > limit or (whole == limit and digits.fraction.bytes.any(digit => digit != '0'))
}

fn value_of(digits: Digits) -> F64 {
  "{digits.whole}.{digits.fraction}".to_float() else panic("a number in range fits in a float")
}

fn from_decibels(digits: Digits, is_negative: Bool, unit: Unit) -> Power {
  sign = if is_negative { -1 } else { 1 }
  if exceeds(digits, limit_dbw - sign * unit.offset) { return :damaged }
  :dbw(F64(sign) * value_of(digits) + F64(unit.offset))
}

// The power is a number from 1 up to 10, times a power of ten.
fn from_watts(digits: Digits, unit: Unit) -> Power {
  joined = digits.whole + digits.fraction
  first = joined.bytes.find_where(digit => digit != '0') else return :unknown
  mantissa = Digits { whole: joined[first..first + 1], fraction: joined[first + 1..] }
  decade_dbw = 10 * (digits.whole.size - first - 1) + unit.offset
  if decade_dbw.abs() > limit_dbw or (decade_dbw == limit_dbw and exceeds(mantissa, 1)) {
    return :damaged
  }

  :dbw(F64(decade_dbw) + 10.0 * value_of(mantissa).log10())
}
