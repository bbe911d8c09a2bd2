test "a power is the same in any unit" {
  expect parse(each("1 kW", "1000W", "001000.0 w", "0.001 MW", "1000000 mW", "1. KW")) == :dbw(30.0)
  expect parse(each("30 dBW", "30.00 dbw", "60 dBm", "60DBM")) == :dbw(30.0)
}

expect parse("0 dBW") == :dbw(0.0)
expect parse("-.5 dBm") == :dbw(-30.5)

test "the unit may be in a column of its own" {
  expect parse(each("1", "1 kw"), "kW") == :dbw(30.0)
  expect parse("-3", "dBm") == :dbw(-33.0)
  expect parse("1 mW", each("MW", "mw", "W", "horses")) == :damaged
  expect parse("1 horses", "W") == :damaged
}

test "a blank or zero watts is unknown" {
  expect parse("", each("", "W", "horses")) == :unknown
  expect parse(each("0 W", "0.000 kW", ".0 mW", "00 MW")) == :unknown
}

test "nothing is guessed" {
  expect parse(each("25", "0", "5 mw", "5 Mw", "0 mw", "5 dB", "5 GW", "5 W ERP", "lots"))
    == :damaged
  expect parse(each("W", ". W", "- dBW", "1,5 W", "1e3 W", "1.2.3 W", "1 0 W", "é W")) == :damaged
  expect parse(each("-5 W", "-0 W", "+5 dBW", "--5 dBW", "- 5 dBW")) == :damaged
}

test "the limits are exact in every unit" {
  expect parse(each("100 dBW", "130.0 dBm", "10000 MW", "10000000000.0 W")) == :dbw(100.0)
  expect parse(each("-100 dBW", "-70 dBm", "0.0000001 mW", "0.0000000000001 kW")) == :dbw(-100.0)

  hair = "0".repeat(30) + "1"
  expect parse(each("100.{hair} dBW", "130.{hair} dBm", "10000.{hair} MW")) == :damaged
  expect parse(each("-100.{hair} dBW", "-70.{hair} dBm", "0.0000000{"9".repeat(30)} mW"))
    == :damaged
}

test "a number that no float can hold is damaged, and not zero or infinite" {
  zeros = "0".repeat(400)
  expect parse(each("0.{zeros}1 W", "1{zeros} W", "1{zeros} dBW", "-1{zeros} dBm")) == :damaged
  expect parse("{zeros}1.{zeros} W") == :dbw(0.0)
}

type Places = Int where 0 <= it <= 20

test "watts match a plain logarithm" (digits: u64, places: Places) {
  (unit, scale) = each(("mW", 0.001), ("W", 1.0), ("kW", 1000.0), ("MW", 1_000_000.0))
  padded = "{digits}".pad_start(places, '0')
  found = parse("{padded[..padded.size - places]}.{padded[padded.size - places..]}", unit)
  if digits == 0 {
    expect found == :unknown
    return
  }

  // The plain way can't decide a power that's at a limit, so the test above has those.
  expected = 10.0 * (F64(digits) * scale / 10.0.powi(places)).log10()
  if found is :dbw(dbw) {
    expect (dbw - expected).abs() < 1e-12 and dbw.abs() <= 100.0
  } else {
    expect found == :damaged and expected.abs() > 100.0 - 1e-12
  }
}

test "any text is read or refused, without a panic" (text: Text, unit: Text) {
  _ = parse(text, each(unit[..], "W", "dBm"))
}
