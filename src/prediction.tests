// Ten channels of 10 Hz, from 100 Hz to 200 Hz.
fn tuned(highest_harmonic: Harmonic, passband: Span? = none) -> Tuning {
  band = Band { start: 100, width: 100, channel_count: 10, order: :ascending, alignment: :edge }
  Tuning { band, highest_harmonic, passband }
}

fn direct(harmonic: Harmonic, low: Int, high: Int) -> Hit {
  Hit { route: Route { harmonic, is_folded: false }, channels: Span { low, high } }
}

fn folded(harmonic: Harmonic, low: Int, high: Int) -> Hit {
  Hit { route: Route { harmonic, is_folded: true }, channels: Span { low, high } }
}

test "each harmonic is wider, and lands directly or by folding" {
  // 72..78 mirrors to 122..128, 144..156 is in the band, and 216..234 mirrors to 166..184.
  expect tuned(3).predict(Emission { center: 75, bandwidth: 6 })
    == [folded(1, 2, 2), direct(2, 4, 5), folded(3, 6, 8)]
}

test "a signal across a band edge is partly direct and partly folded" {
  expect tuned(1).predict(Emission { center: 210, bandwidth: 30 })
    == [direct(1, 9, 9), folded(1, 7, 9)]
}

test "the passband stops what's outside it, but not a harmonic that's inside" {
  expect tuned(3, Span { low: 90, high: 218 }).predict(Emission { center: 75, bandwidth: 6 })
    == [direct(2, 4, 5), folded(3, 8, 8)]
}

test "an odd bandwidth rounds outward" {
  expect tuned(1).predict(Emission { center: 125, bandwidth: 8 }) == [direct(1, 2, 2)]
  expect tuned(1).predict(Emission { center: 125, bandwidth: 9 }) == [direct(1, 1, 3)]
}

test "the highest harmonic of the highest frequency doesn't overflow" {
  most = 1_000_000_000_000_000
  expect tuned(1000).predict(Emission { center: most, bandwidth: most }).last()
    == folded(1000, 0, 9)
}
