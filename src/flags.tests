import ./band { Band }
import ./prediction { Emission }

// Returns each range's first and last channel and its sources. Channel 0 is 0 Hz to 10 Hz.
fn flagged(signals: [(Int, Int)], guard: Size = 0) -> List<(Int, Int, List<Int>)> {
  band = Band { start: 0, width: 200, channel_count: 20, order: :ascending, alignment: :edge }
  arrivals = signals.map(((center, bandwidth)) => {
    Arrival { emission: Emission { center, bandwidth }, level: none }
  })

  ranges = flag(Tuning { band, highest_harmonic: 1, passband: none }, none, arrivals)
  widen(ranges, guard, band.channel_count).map(range => {
    (range.channels.low, range.channels.high, range.causes.map(cause => Int(cause.source)))
  })
}

expect flagged([]) == []

test "ranges that adjoin are merged, and a clean channel keeps two apart" {
  expect flagged([(55, 0), (15, 0), (25, 0), (75, 0)]) == [(1, 2, [1, 2]), (5, 5, [0]), (7, 7, [3])]
}

test "a narrow signal inside a wide one doesn't cut the range short" {
  expect flagged([(50, 90), (25, 0), (85, 0)]) == [(0, 9, [0, 1, 2])]
}

test "two transmitters on one frequency are both named" {
  expect flagged([(55, 2), (55, 2)]) == [(5, 5, [0, 1])]
}

expect flagged([], guard: 3) == []

test "a guard widens a range at both ends, as far as the band goes" {
  expect flagged([(15, 0), (100, 10), (185, 0)], guard: 2)
    == [(0, 3, [0]), (7, 12, [1]), (16, 19, [2])]
  expect flagged([(55, 0)], guard: Size.largest()) == [(0, 19, [0])]
}

test "widened ranges are joined if they adjoin or overlap, and a clean channel keeps two apart" {
  expect flagged([(55, 0), (115, 0)], guard: 2) == [(3, 7, [0]), (9, 13, [1])]
  expect flagged([(55, 0), (105, 0)], guard: 2) == [(3, 12, [0, 1])]
  expect flagged([(95, 0), (55, 0), (75, 0), (75, 2)], guard: 2) == [(3, 11, [1, 2, 3, 0])]
}
