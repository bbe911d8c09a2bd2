// Ten channels of 10 Hz, from 100 Hz to 200 Hz.
const plain = Band {
  start: 100,
  width: 100,
  channel_count: 10,
  order: :ascending,
  alignment: :edge,
}

fn spoiled(band: Band, low: Int, high: Int) -> (Int, Int)? {
  channels = try band.channels_hearing(Span { low, high })
  (channels.low, channels.high)
}

fn covered(band: Band, low: Int, high: Int) -> (Int, Int) {
  frequencies = band.frequencies_of(Span { low, high })
  (frequencies.low, frequencies.high)
}

test "a channel is spoiled by the least overlap" {
  expect spoiled(plain, 121, 129) == (2, 2)
  expect spoiled(plain, 119, 131) == (1, 3)
  expect spoiled(plain, 120, 120) == (1, 2)
  expect spoiled(plain, 100, 100) == (0, 0)
  expect spoiled(plain, 200, 200) == (9, 9)
}

test "a signal that folds across a band edge spoils the channels that its far end lands in" {
  expect spoiled(plain, 195, 225) == (7, 9)
  expect spoiled(plain, 75, 105) == (0, 2)
}

test "descending channels count from the top" {
  band = Band { ..plain, order: :descending }
  expect spoiled(band, 171, 189) == (1, 2)
  expect spoiled(band, 211, 219) == (1, 1)
  expect covered(band, 1, 2) == (170, 190)
}

test "centered channels lie half a channel earlier" {
  band = Band { ..plain, alignment: :center }
  expect spoiled(band, 104, 104) == (0, 0)
  expect spoiled(band, 106, 114) == (1, 1)
  expect spoiled(band, 196, 204) is none
  expect covered(band, 0, 1) == (100, 115)
  expect covered(band, 9, 9) == (185, 195)
}

test "a channel's edges needn't be whole hertz" {
  band = Band { ..plain, channel_count: 3 }
  expect spoiled(band, 133, 133) == (0, 0)
  expect spoiled(band, 134, 166) == (1, 1)
  expect covered(band, 1, 1) == (133, 167)
}

test "the widest band can have channels of one hertz" {
  most = 1_000_000_000_000_000
  band = Band { ..plain, start: 0, width: most, channel_count: most }
  expect spoiled(band, most + 5, most + 5) == (most - 6, most - 5)
  expect covered(band, 0, most - 1) == (0, most)
}
