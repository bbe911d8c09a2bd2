// Ten channels of 10 Hz, from 100 Hz to 200 Hz.
fn tuned(highest_harmonic: Harmonic, passband: Span? = none) -> Tuning {
  band = Band { start: 100, width: 100, channel_count: 10, order: :ascending, alignment: :edge }
  Tuning { band, highest_harmonic, passband }
}

fn arriving(center: Hertz, bandwidth: Hertz, level: Decibels? = none) -> Arrival {
  Arrival { emission: Emission { center, bandwidth }, level }
}

fn direct(harmonic: Harmonic, low: Int, high: Int) -> Hit {
  Hit { route: Route { harmonic, is_folded: false }, channels: Span { low, high } }
}

fn folded(harmonic: Harmonic, low: Int, high: Int) -> Hit {
  Hit { route: Route { harmonic, is_folded: true }, channels: Span { low, high } }
}

test "each harmonic is wider, and lands directly or by folding" {
  // 72..78 mirrors to 122..128, 144..156 is in the band, and 216..234 mirrors to 166..184.
  expect tuned(3).predict(arriving(75, 6), none)
    == [folded(1, 2, 2), direct(2, 4, 5), folded(3, 6, 8)]
}

test "a signal across a band edge is partly direct and partly folded" {
  expect tuned(1).predict(arriving(210, 30), none) == [direct(1, 9, 9), folded(1, 7, 9)]
}

test "the passband stops what's outside it, but not a harmonic that's inside" {
  expect tuned(3, Span { low: 90, high: 218 }).predict(arriving(75, 6), none)
    == [direct(2, 4, 5), folded(3, 8, 8)]
}

test "an odd bandwidth rounds outward" {
  expect tuned(1).predict(arriving(125, 8), none) == [direct(1, 2, 2)]
  expect tuned(1).predict(arriving(125, 9), none) == [direct(1, 1, 3)]
}

test "the highest harmonic of the highest frequency doesn't overflow" {
  most = 1_000_000_000_000_000
  expect tuned(1000).predict(arriving(most, most), none).last() == folded(1000, 0, 9)
}

// The harmonics, of the first five, that are strong enough to be predicted.
fn heard(level: Decibels?, harmonic_losses: List<Loss>, threshold: Decibels?) -> List<Int> {
  hits = Tuning { ..tuned(5), harmonic_losses }.predict(arriving(33, 0, level), threshold)
  hits.map(hit => Int(hit.route.harmonic))
}

test "a signal at the threshold counts, and one a tenth below doesn't" {
  expect heard(-90.0, [], -90.0) == [1, 2, 3, 4, 5]
  expect heard(-90.1, [], -90.0) == []
}

test "each harmonic has its own loss, and the last serves for the rest" {
  expect heard(-90.0, [60, 70.5], -149.9) == [1]
  expect heard(-90.0, [60, 70.5], -160.4) == [1, 2]
  expect heard(-90.0, [60, 70.5], -160.5) == [1, 2, 3, 4, 5]
  expect heard(-90.0, [70, 60, 70], -150.0) == [1, 3]
}

test "nothing is dropped without both a level and a threshold" {
  expect heard(none, [60], 0.0) == [1, 2, 3, 4, 5]
  expect heard(-90.0, [60], none) == [1, 2, 3, 4, 5]
}

test "the greatest loss doesn't overflow" {
  expect heard(-90.0, [922_337_203_685_477_580.7], Decibels.units(Int.min_value())) == [1]
}
