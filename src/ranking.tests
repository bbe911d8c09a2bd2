import ./prediction { Emission }
import ./survey { nearby, surveyed_with_threshold }
import ./transmitters { Transmitter }

test "sources of unknown level come first, then the strongest, and ties go by route and distance" {
  low = Transmitter { ..nearby(), emission: :known(Emission { center: 13, bandwidth: 0 }) }
  register = [
    Transmitter { ..nearby(), level: -85.0 },
    Transmitter { ..low, level: -75.0 },
    Transmitter { ..nearby(), level: -85.0, meters_away: :known(999) },
    Transmitter { ..low, level: -60.0 },
    low,
  ]

  found = surveyed_with_threshold(register)
  ranked = likeliest_first(found, found.ranges[0])
  expect ranked.map(cause => (Int(cause.source), level_of(found, cause))) == [
    (4, none),
    (4, none),
    (3, -60.0),
    (3, -70.0),
    (1, -75.0),
    (2, -85.0),
    (0, -85.0),
    (1, -85.0),
  ]
}
