// Takes apart a written quantity, such as "98.5 MHz" or "20 kW", without working out its value.

// The digits before and after a number's point. Either may be empty.
pub data Digits { whole: Str, fraction: Str }

const letters = ascii_set_where(c => c is 'a'..='z' | 'A'..='Z')

// Returns the number, and then the unit, which starts at the first letter. Either may be empty.
pub fn split_unit(text: Str) -> (Str, Str) {
  unit_start = text.find_in(letters) else text.size
  (text[..unit_start].trim(), text[unit_start..].trim())
}

// Returns none unless the number is one or more digits, with at most one point.
pub fn digits_of(number: Str) -> Digits? {
  (whole, after_point) = number.cut('.')
  fraction = after_point else ""
  if whole.size + fraction.size == 0 or not is_digits(whole) or not is_digits(fraction) {
    return none
  }

  Digits { whole, fraction }
}

fn is_digits(text: Str) -> Bool { text.bytes.all(byte => byte.is_digit()) }
