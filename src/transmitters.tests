import time { Date }

fn joined(row: Str) -> Transmitter {
  only_row_of(
    "license_id,site_id,frequency,frequency_unit,bandwidth,bandwidth_unit\n{row}\n",
    threshold: none,
  )
}

fn only_row_of(text: Str, threshold: Decibels?) -> Transmitter {
  day = Date.of(2027, 1, 8) else panic("that's a date")
  all = join(
    text,
    licenses.parse("license_id,holder,status\nL0,Old,expired\nL1,Radio One,active\n", day),
    sites.parse("site_id,name,latitude,longitude\nS0,Lost,,\nS1,Hill,50,10\n"),
    Location { latitude: 49.0, longitude: 10.0 },
    threshold,
  )

  all[0]
}

test "a row is joined to its license and its site" {
  expect joined(each("L1,S1,98.5,MHz,200,kHz", "L1,S1,0.0985 GHz,,200000 Hz,")) == Transmitter {
    line: 2,
    license_id: "L1",
    holder: "Radio One",
    site_id: "S1",
    site_name: "Hill",
    is_active: :known(true),
    meters_away: :known(111_195),
    emission: :known(Emission { center: 98_500_000, bandwidth: 200_000 }),
    bandwidth_doubt: none,
  }
}

test "a row that joins to nothing is kept, in doubt" {
  expect joined("L9,S9,1,MHz,0,Hz")
    is Transmitter { is_active: :unknown(:damage(_)), meters_away: :unknown(:damage(_)), .. }
  expect joined(",,1,MHz,0,Hz")
    is Transmitter { is_active: :unknown(:gap(_)), meters_away: :unknown(:gap(_)), .. }
}

test "a frequency that's missing or unreadable is in doubt" {
  expect joined("L1,S1,,MHz,1,kHz").emission == :unknown(:gap("no frequency is given"))
  expect joined("L1,S1,0,MHz,1,kHz").emission == :unknown(:gap("the frequency is 0"))
  expect joined("L1,S1,98.5,,1,kHz").emission
    == :unknown(:damage(`the frequency "98.5" has no unit`))
}

test "a missing frequency doesn't hide a damaged bandwidth" {
  expect joined(each("L1,S1,,MHz,wide,kHz", "L1,S1,0,MHz,wide,kHz")).bandwidth_doubt
    == Doubt.damage(`the bandwidth "wide" isn't a plain decimal number`)
}

test "without a usable bandwidth, the carrier is still known" {
  transmitter = joined(each("L1,S1,1,MHz,,", "L1,S1,1,MHz,200,", "L1,S1,1,MHz,2000001,Hz"))
  expect transmitter.emission == :known(Emission { center: 1_000_000, bandwidth: 0 })
  expect transmitter.bandwidth_doubt is not none
}

test "a bandwidth above the limit is refused for that, even if it also reaches below 0 Hz" {
  expect joined("L1,S1,516,THz,1033,THz").bandwidth_doubt
    == Doubt.damage(`the bandwidth "1033" is above 1000 THz`)
}

// The headings and the cells come after those of a sound signal.
fn powered(headings: Str, cells: Str, threshold: Decibels? = -150.0) -> (Decibels?, Doubt?) {
  text = "license_id,frequency,bandwidth,{headings}\nL1,1 MHz,1 kHz,{cells}\n"
  transmitter = only_row_of(text, threshold)
  (transmitter.level, transmitter.power_doubt)
}

test "a level needs both a power and a location" {
  expect powered("site_id,power", "S1,1 kW") == (-81.9, none)
  expect powered("site_id,Power Unit,POWER", "S1,dBm,60") == (-81.9, none)
  expect powered("site_id,power", each("S1,", "S1,0 W", "S0,1 kW", "S9,1 kW")) == (none, none)
}

test "a damaged power is in doubt, with or without a location" {
  expect powered("site_id,power", each("S1,5 mw", "S0,5 mw"))
    == (none, Doubt.damage(`the power "5 mw" can't be used`))
}

test "the columns of power are checked only if they're read" {
  (headings, cells, message) = each(
    ("site_id,power_w", "S1,5", "no column is named power"),
    ("site_id,power,power", "S1,5 W,lots", "two columns are named power"),
    ("site_id,power,power_unit,power_unit", "S1,5,W,W", "two columns are named power_unit"),
  )

  expect powered(headings, cells) fails Unusable { message: complaint } and complaint == message
  expect powered(headings, cells, threshold: none) == (none, none)
}

test "a second header has to name power too, if that's read" {
  cells = "S1,1 kW\nlicense_id,site_id,frequency,bandwidth"
  message = "line 3: a second header, but a table can only have one"
  expect powered("site_id,power", "{cells},power") fails Unusable { message }
  expect powered("site_id,power", "{cells},note", threshold: none) fails Unusable { message }
  expect powered("site_id,power", "{cells},note") == (-81.9, none)
}
