import ./band { Band }
import ./location { Location }
import ./prediction { Harmonic }

// It's active, exactly at the radius, and in channel 2.
pub fn nearby() -> Transmitter {
  Transmitter {
    line: 2,
    license_id: "L1",
    holder: "",
    site_id: "S1",
    site_name: "",
    is_active: :known(true),
    meters_away: :known(1000),
    emission: :known(Emission { center: 25, bandwidth: 2 }),
    bandwidth_doubt: none,
  }
}

fn telescope_with(highest_harmonic: Harmonic) -> Receiver {
  band = Band { start: 0, width: 100, channel_count: 10, order: :ascending, alignment: :edge }
  Receiver {
    location: Location { latitude: 10.0, longitude: 10.0 },
    radius_meters: 1000,
    tuning: Tuning { band, highest_harmonic, passband: none, harmonic_losses: [10] },
  }
}

fn surveyed(transmitter: Transmitter) -> Survey {
  survey([transmitter], telescope_with(highest_harmonic: 1), Policy {})
}

// A second harmonic counts from a level of -80.
pub fn surveyed_with_threshold(register: [Transmitter]) -> Survey {
  survey(register, telescope_with(highest_harmonic: 2), Policy { threshold: -90.0 })
}

// What `found` would be if it had no transmitters.
fn emptied(found: Survey) -> Survey {
  Survey {
    ..found,
    sources: [],
    ranges: [],
    reviews: [],
    inactive_count: 0,
    too_far_count: 0,
    too_weak_count: 0,
  }
}

const channel_two = Span { low: 2, high: 2 }

test "a transmitter exactly at the radius is near enough" {
  found = surveyed(nearby())
  expect found.ranges.map(range => range.channels) == [channel_two]
  expect found.reviews.is_empty()
}

test "a transmitter that's too far or inactive is left out, whatever else is unknown" {
  far = surveyed(Transmitter {
    ..nearby(),
    meters_away: :known(1001),
    is_active: :unknown(:gap("")),
  })

  expect far == Survey { ..emptied(far), too_far_count: 1 }

  off = surveyed(Transmitter {
    ..nearby(),
    is_active: :known(false),
    meters_away: :unknown(:gap("")),
  })

  expect off == Survey { ..emptied(off), inactive_count: 1 }
}

test "a transmitter with no known location is reviewed, with the channels that it would spoil" {
  transmitter = Transmitter { ..nearby(), meters_away: :unknown(:gap("lost")) }
  found = surveyed(transmitter)
  expect found.ranges.is_empty()
  expect found.reviews == [Review { transmitter, channels: [channel_two], is_flagged: false }]
  expect found.reviews[0].doubts() == [:gap("lost")]
}

test "a transmitter with no known bandwidth is both flagged and reviewed" {
  transmitter = Transmitter { ..nearby(), bandwidth_doubt: Doubt.gap("blank") }
  found = surveyed(transmitter)
  expect found.ranges.map(range => range.channels) == [channel_two]
  expect found.reviews == [Review { transmitter, channels: [channel_two], is_flagged: true }]
}

test "a transmitter that's too weak is left out, whatever else is unknown" {
  weak = Transmitter { ..nearby(), level: -90.1 }
  transmitter = each(
    weak,
    Transmitter { ..weak, is_active: :unknown(:damage("")) },
    Transmitter { ..weak, emission: :unknown(:damage("")) },
    Transmitter { ..weak, bandwidth_doubt: Doubt.damage("") },
  )

  found = surveyed_with_threshold([transmitter])
  expect found == Survey { ..emptied(found), too_weak_count: 1 }
}

test "a weak transmitter that's inactive or too far is counted as that" {
  weak = Transmitter { ..nearby(), level: -90.1 }
  off = surveyed_with_threshold([Transmitter { ..weak, is_active: :known(false) }])
  expect off == Survey { ..emptied(off), inactive_count: 1 }

  far = surveyed_with_threshold([Transmitter { ..weak, meters_away: :known(1001) }])
  expect far == Survey { ..emptied(far), too_far_count: 1 }
}

test "a weak harmonic adds no channels to a review" {
  transmitter = Transmitter { ..nearby(), level: -90.0, is_active: :unknown(:gap("")) }
  expect surveyed_with_threshold([transmitter]).reviews
    == [Review { transmitter, channels: [channel_two], is_flagged: false }]
}

test "a transmitter with a damaged power is flagged with all its harmonics, and reviewed" {
  transmitter = Transmitter { ..nearby(), power_doubt: Doubt.damage("power") }
  channels = [channel_two, Span { low: 4, high: 5 }]
  found = surveyed_with_threshold([transmitter])
  expect found.ranges.map(range => range.channels) == channels
  expect found.reviews == [Review { transmitter, channels: copy channels[..], is_flagged: true }]

  both = Transmitter { ..transmitter, bandwidth_doubt: Doubt.gap("width") }
  expect surveyed_with_threshold([both]).reviews[0].doubts() == [:gap("width"), :damage("power")]
}
