test "a frequency is the same in any unit" {
  written = each("1420405751 Hz", "1420405.751kHz", "1420.405751 MHZ", " 1.42040575100 ghz ")
  expect parse(written) == 1_420_405_751
}

// As floats, these come out just below the whole number.
expect parse("1.001 MHz") == 1_001_000
expect parse("8.2 GHz") == 8_200_000_000

expect parse(".5 kHz") == 500
expect parse("0 Hz") == 0
expect parse("1000 THz") == 1_000_000_000_000_000

test "the unit may be in a column of its own" {
  expect parse("98.5", "MHz") == 98_500_000
  expect parse("98.5 MHz", "mhz") == 98_500_000
  expect parse("98.5 MHz", "kHz") fails Problem.conflicting_units
}

test "nothing is guessed or rounded" {
  expect parse("98.5") fails Problem.no_unit
  expect parse(each("98.5 M", "1e6 Hz", "3 MHz wide")) fails Problem.unknown_unit
  expect parse(each("0.5 Hz", "1.0000001 MHz")) fails Problem.not_whole
  expect parse(
    each("", ". Hz", "-1 Hz", "1,420 MHz", "1.2.3 Hz", "1 0 Hz", "é Hz")
  ) fails Problem.not_a_number
  expect parse(each("1000000000000001 Hz", "99999999999999999999 GHz")) fails Problem.too_high
}

expect in_megahertz(0) == "0"
expect in_megahertz(100_000_000) == "100"
expect in_megahertz(98_500_000) == "98.5"
expect in_megahertz(1) == "0.000001"

test "every frequency reads back exactly, in every unit" (frequency: Hertz) {
  expect parse(in_megahertz(frequency), "MHz") == frequency
  for (name, places) in [("kHz", 3), ("MHz", 6), ("GHz", 9), ("THz", 12)] {
    scale = 10.pow(places)
    expect parse("{frequency / scale}.{(frequency % scale).zero_pad(places)} {name}") == frequency
  }
}

test "any text is read or refused, without a panic" (text: Text, unit: Text) {
  _ = parse(text, unit) catch _ { 0 }
}
