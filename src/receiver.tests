const plain = `
  {"latitude": 49.32, "longitude": -119.62, "radius_km": 150.5,
  "band_start": "400 MHz", "sample_rate": "0.8 GHz", "channels": 1024, "harmonics": 3}
  `

fn with_setting(setting: Str) -> Text { plain.replace("}", ", {setting}}") }

fn complaint(text: Str) -> Text {
  _ = parse(text) catch e { return e.message }
  "none"
}

test "a description with only what's required" {
  band = Band {
    start: 400_000_000,
    width: 400_000_000,
    channel_count: 1024,
    order: :ascending,
    alignment: :edge,
  }

  receiver = parse(plain)
  expect receiver.location == Location { latitude: 49.32, longitude: -119.62 }
  expect receiver.radius_meters == 150_500
  expect receiver.tuning == Tuning { band, highest_harmonic: 3, passband: none }
}

test "the optional settings" {
  expect parse(with_setting(`"channel_order": "descending"`)).tuning.band.order == :descending
  expect parse(with_setting(`"channel_alignment": "center"`)).tuning.band.alignment == :center
  expect parse(with_setting(`"passband": {"low": "350 MHz", "high": "0.9 GHz"}`)).tuning.passband
    == Span { low: 350_000_000, high: 900_000_000 }
}

test "a bad setting is refused by name" {
  expect complaint(plain.replace("400 MHz", "400")) == `"band_start": has no unit`
  expect complaint(plain.replace("0.8 GHz", "0 Hz")) == `"sample_rate": can't be 0`
  expect complaint(plain.replace("0.8 GHz", "8001 Hz"))
    == `"sample_rate": must be an even number of hertz`
  expect complaint(plain.replace("1024", each("0", "400000001")))
    == `"channels": must be 1 to 400000000, so that each is at least 1 Hz wide`
  expect complaint(plain.replace("150.5", "-1")) == `"radius_km": can't be negative`
  expect complaint(plain.replace("49.32", "91")) == `"latitude": must be -90 to 90`
  expect complaint(plain.replace(": 3}", ": 0}")) == `"harmonics": must be 1 to 1000`
  expect complaint(with_setting(`"pasband": 1`)).contains("pasband")
}

test "a passband that would hide everything is refused" {
  expect complaint(with_setting(`"passband": {"low": "900 MHz", "high": "350 MHz"}`))
    == `"passband": has its low above its high`
  expect complaint(with_setting(`"passband": {"low": "350 kHz", "high": "900 kHz"}`))
    == `"passband": lets through none of the sampled band`
}

test "the harmonics' losses" {
  expect parse(with_setting(`"harmonic_loss_db": [60, 70.5, 0]`)).tuning.harmonic_losses
    == [60, 70.5, 0]
}

test "an empty list of losses, a negative loss or a second decimal place is refused" {
  expect complaint(with_setting(`"harmonic_loss_db": []`)) == `"harmonic_loss_db": can't be empty`
  expect complaint(with_setting(`"harmonic_loss_db": [60, -0.1]`))
    == `"harmonic_loss_db[1]": can't be negative`
  expect complaint(with_setting(`"harmonic_loss_db": [60.25]`))
    == `"harmonic_loss_db[0]": must have at most 1 digits after the point`
}
