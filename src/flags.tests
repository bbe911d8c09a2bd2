import ./band { Band }
import ./prediction { Emission }

// Returns each range's first and last channel and its sources. Channel 0 is 0 Hz to 10 Hz.
fn flagged(signals: [(Int, Int)]) -> List<(Int, Int, List<Int>)> {
  band = Band { start: 0, width: 200, channel_count: 20, order: :ascending, alignment: :edge }
  arrivals = signals.map(((center, bandwidth)) => {
    Arrival { emission: Emission { center, bandwidth }, level: none }
  })

  flag(Tuning { band, highest_harmonic: 1, passband: none }, arrivals).map(range => {
    (range.channels.low, range.channels.high, range.causes.map(cause => Int(cause.source)))
  })
}

expect flagged([]) == []

test "ranges that adjoin are merged, and a clean channel keeps two apart" {
  expect flagged([(55, 0), (15, 0), (25, 0), (75, 0)]) == [(1, 2, [1, 2]), (5, 5, [0]), (7, 7, [3])]
}

test "a narrow signal inside a wide one doesn't cut the range short" {
  expect flagged([(50, 90), (25, 0), (85, 0)]) == [(0, 9, [0, 1, 2])]
}

test "two transmitters on one frequency are both named" {
  expect flagged([(55, 2), (55, 2)]) == [(5, 5, [0, 1])]
}
