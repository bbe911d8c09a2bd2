import ./band { Band }

// It's active, exactly at the radius, and in channel 2.
fn nearby() -> Transmitter {
  Transmitter {
    line: 2,
    license_id: "L1",
    holder: "",
    site_id: "S1",
    site_name: "",
    is_active: :known(true),
    meters_away: :known(1000),
    emission: :known(Emission { center: 25, bandwidth: 2 }),
    bandwidth_doubt: none,
  }
}

fn surveyed(transmitter: Transmitter) -> Survey {
  band = Band { start: 0, width: 100, channel_count: 10, order: :ascending, alignment: :edge }
  survey([transmitter], Tuning { band, highest_harmonic: 1, passband: none }, 1000)
}

const channel_two = Span { low: 2, high: 2 }

test "a transmitter exactly at the radius is near enough" {
  found = surveyed(nearby())
  expect found.ranges.map(range => range.channels) == [channel_two]
  expect found.reviews.is_empty()
}

test "one that's too far or inactive is left out, whatever else is unknown" {
  far = surveyed(Transmitter {
    ..nearby(),
    meters_away: :known(1001),
    is_active: :unknown(:gap("")),
  })

  expect far == Survey { sources: [], ranges: [], reviews: [], inactive_count: 0, too_far_count: 1 }

  off = surveyed(Transmitter {
    ..nearby(),
    is_active: :known(false),
    meters_away: :unknown(:gap("")),
  })

  expect off == Survey { sources: [], ranges: [], reviews: [], inactive_count: 1, too_far_count: 0 }
}

test "one with no known location is reviewed, with the channels that it would spoil" {
  transmitter = Transmitter { ..nearby(), meters_away: :unknown(:gap("lost")) }
  found = surveyed(transmitter)
  expect found.ranges.is_empty()
  expect found.reviews == [Review { transmitter, channels: [channel_two], is_flagged: false }]
  expect found.reviews[0].doubts() == [:gap("lost")]
}

test "one with no known bandwidth is both flagged and reviewed" {
  transmitter = Transmitter { ..nearby(), bandwidth_doubt: Doubt.gap("blank") }
  found = surveyed(transmitter)
  expect found.ranges.map(range => range.channels) == [channel_two]
  expect found.reviews == [Review { transmitter, channels: [channel_two], is_flagged: true }]
}
