// Why moving a decimal point through a number's text is exact.
part of hertz

spec fn are_zeros(text: [u8]) -> Bool {
  every c in text { c == '0' }
}

proof fn digits_are_chars(digits: [u8]) {
  require are_digits(digits)
  claim digits.char_count() == digits.size
}

proof fn value_of_joined(front: [u8], back: [u8]) {
  claim value_of_digits(front + back, 10)
    == value_of_digits(front, 10) * Int(10).power(back.size) + value_of_digits(back, 10)

  if back.size > 0 {
    value_of_joined(front, back[..back.size - 1])
    prove (front + back)[..front.size + back.size - 1] == front + back[..back.size - 1]
  }
}

proof fn value_is_bounded(digits: [u8]) {
  require are_digits(digits)
  claim value_of_digits(digits, 10) < Int(10).power(digits.size)
  claim (value_of_digits(digits, 10) == 0) == are_zeros(digits)

  if digits.size > 0 { value_is_bounded(digits[..digits.size - 1]) }
}

proof fn moving_is_exact(whole: [u8], fraction: [u8], places: Int, moved: Int) {
  require are_digits(fraction), places >= 0

  spec padded = fraction + repeated_byte('0', places - fraction.size)
  claim is_moved(whole, fraction, places, moved)
    == (are_zeros(padded[places..]) and moved == value_of_digits(whole + padded[..places], 10))

  written = value_of_digits(whole + fraction, 10)
  if fraction.size <= places {
    zeros = repeated_byte('0', places - fraction.size)
    prove whole + padded[..places] == (whole + fraction) + zeros
    value_of_joined(whole + fraction, zeros)
    value_is_bounded(zeros)
    power_of_sum(10, zeros.size, fraction.size)
    factor_cancels(moved, written * Int(10).power(zeros.size), Int(10).power(fraction.size))
  } else {
    kept = whole + fraction[..places]
    dropped = fraction[places..]
    prove padded == fraction
    prove whole + fraction == kept + dropped
    value_of_joined(kept, dropped)
    value_is_bounded(dropped)
    power_of_sum(10, dropped.size, places)
    scale = Int(10).power(dropped.size)
    factor_cancels(moved * scale, written, Int(10).power(places))
    remainder_is_zero(moved, value_of_digits(kept, 10), value_of_digits(dropped, 10), scale)
  }
}

proof fn factor_cancels(a: Int, b: Int, factor: Int) {
  require factor >= 1
  claim (a * factor == b * factor) == (a == b)
}

proof fn remainder_is_zero(a: Int, b: Int, remainder: Int, scale: Int) {
  require 0 <= remainder < scale
  claim (a * scale == b * scale + remainder) == (a == b and remainder == 0)
}

proof fn whole_reads_back(whole: Int) {
  require 0 <= whole <= Int.max_value()
  claim is_decimal(decimal(whole))
  claim numerator(decimal(whole)) == whole and denominator(decimal(whole)) == 1

  decimal_back(whole)
  number_reads_back(whole, 0)
  prove are_digits(decimal(whole))
  prove decimal(whole).find('.') is none
}

proof fn decimal_reads_back(whole: Int, fraction: Int, places: Int) {
  require 0 <= whole <= Int.max_value(), 1 <= places <= 6, 0 <= fraction < Int(10).power(places)

  spec number = decimal(whole) + ['.'] + zero_padded(fraction, places)
  claim is_decimal(number) and denominator(number) == Int(10).power(places)
  claim numerator(number) == whole * Int(10).power(places) + fraction

  digits = zero_padded(fraction, places)
  whole_reads_back(whole)
  decimal_back(whole)
  prove fraction < 1_000_000 by { cases places }
  number_reads_back(fraction, places)
  fits_in_places(fraction, places)
  prove are_digits(decimal(whole))
  prove number[decimal(whole).size] == '.'
  prove number.find('.') == decimal(whole).size
  prove without_point(number) == decimal(whole) + digits
  prove value_of_digits(digits, 10) == fraction
  value_of_joined(decimal(whole), digits)
}

proof fn fits_in_places(number: Int, places: Int) {
  require places >= 1, 0 <= number < Int(10).power(places)
  claim decimal(number).size <= places

  if number >= 10 { fits_in_places(number / 10, places - 1) }
}
