// Why moving a decimal point through a number's text is exact.
part of hertz

spec fn are_zeros(text: [u8]) -> Bool {
  every c in text { c == '0' }
}

proof fn value_of_joined(front: [u8], back: [u8]) {
  claim value_of_digits(front + back, 10)
    == value_of_digits(front, 10) * Int(10).power(back.size) + value_of_digits(back, 10)

  if back.size > 0 { value_of_joined(front, back[..back.size - 1]) }
}

proof fn value_is_bounded(digits: [u8]) {
  require are_digits(digits)
  claim value_of_digits(digits, 10) < Int(10).power(digits.size)
  claim (value_of_digits(digits, 10) == 0) == are_zeros(digits)

  if digits.size > 0 { value_is_bounded(digits[..digits.size - 1]) }
}

proof fn moving_is_exact(whole: [u8], fraction: [u8], places: Int, moved: Int) {
  require are_digits(fraction), places >= 0

  spec padded = fraction + repeated_byte('0', places - fraction.size)
  claim is_moved(whole, fraction, places, moved)
    == (are_zeros(padded[places..]) and moved == value_of_digits(whole + padded[..places], 10))

  if fraction.size <= places {
    zeros = repeated_byte('0', places - fraction.size)
    value_of_joined(whole + fraction, zeros)
    value_is_bounded(zeros)
    power_of_sum(10, zeros.size, fraction.size)
  } else {
    kept = whole + fraction[..places]
    dropped = fraction[places..]
    value_of_joined(kept, dropped)
    value_is_bounded(dropped)
    power_of_sum(10, dropped.size, places)
  }
}

proof fn decimal_reads_back(whole: Int, fraction: Int, places: Int) {
  require 0 <= whole <= Int.max_value(), 1 <= places <= 6, 0 <= fraction < Int(10).power(places)

  spec number = decimal(whole) + ['.'] + zero_padded(fraction, places)
  claim is_decimal(number) and denominator(number) == Int(10).power(places)
  claim numerator(number) == whole * Int(10).power(places) + fraction

  digits = zero_padded(fraction, places)
  prove fraction < 1_000_000
  number_reads_back(fraction, places)
  value_of_joined(decimal(whole), digits)
}
