// Works out each way in which one transmitter's signal can reach the receiver's channels.
import ./band { Band }
import ./hertz { Hertz }
import ./level { Decibels, Loss }
import ./span { Span }

// The bound lets a harmonic's frequency fit in an Int.
pub type Harmonic = Int where 1 <= it <= 1000

// The signal itself counts as the first harmonic.
pub const fundamental: Harmonic = 1

pub data Emission { center: Hertz, bandwidth: Hertz } where bandwidth <= 2 * center

// An emission as it reaches the telescope, with its own level if that's known.
pub data Arrival { emission: Emission, level: Decibels? }

// What the receiver's description says about how signals reach its channels.
pub data Tuning {
  band: Band,
  highest_harmonic: Harmonic,
  // what the analog filter lets through to the sampler, or none if everything folds in
  passband: Span?,
  // for harmonic 2, 3 and so on, and the last serves for the rest
  harmonic_losses: List<Loss> = [],
}

pub data Route { harmonic: Harmonic, is_folded: Bool }
pub data Hit { route: Route, channels: Span }

// Whether a tone of the route's harmonic gets through the filter and lands in this channel.
pub spec fn Tuning.overlaps(self, emission: Emission, route: Route, channel: Int) -> Bool {
  center = route.harmonic * emission.center
  reach = (route.harmonic * emission.bandwidth).ceil_div(2)
  route.harmonic <= @highest_harmonic and any tone in (center - reach)..=(center + reach) {
    (if @passband is some(passband) { passband.has(tone) } else { true })
      and route.is_folded == (tone < @band.start or tone > @band.start + @band.width)
      and @band.hears(channel, tone)
  }
}

// How many tenths of a decibel a harmonic is below the signal itself.
pub spec fn Tuning.tenths_lost(self, harmonic: Int) -> Int {
  if harmonic < 2 { return 0 }
  if @harmonic_losses.get(harmonic - 2) is some(listed) { return listed.units }
  if @harmonic_losses.last() is some(last) { last.units } else { 0 }
}

// Whether this harmonic of a signal at `level` is known to be below the threshold.
pub spec fn Tuning.is_below_threshold(
  self,
  level: Decibels?,
  harmonic: Int,
  threshold: Decibels?,
) -> Bool {
  threshold is some(weakest)
    and level is some(own)
    and own.units - @tenths_lost(harmonic) < weakest.units
}

pub spec fn Tuning.spoils(
  self,
  arrival: Arrival,
  threshold: Decibels?,
  route: Route,
  channel: Int,
) -> Bool {
  @overlaps(arrival.emission, route, channel)
    and not @is_below_threshold(arrival.level, route.harmonic, threshold)
}

pub fn Tuning.loss(self, harmonic: Harmonic) -> Loss {
  claim result.units == @tenths_lost(harmonic)

  if harmonic == fundamental or @harmonic_losses.is_empty() { return 0 }
  @harmonic_losses[min(harmonic - 2, @harmonic_losses.size - 1)]
}

pub fn Tuning.is_too_weak(
  self,
  level: Decibels?,
  harmonic: Harmonic,
  threshold: Decibels?,
) -> Bool {
  claim result == @is_below_threshold(level, harmonic, threshold)

  // A loss has no upper limit, so the difference needn't fit in an Int.
  threshold is some(weakest)
    and level is some(own)
    and i128(own.units) - @loss(harmonic).units < weakest.units
}

pub spec fn reaches(hits: [Hit], route: Route, channel: Int) -> Bool {
  any hit in hits { hit.route == route and hit.channels.has(channel) }
}

pub fn Tuning.predict(self, arrival: Arrival, threshold: Decibels?) -> List<Hit> {
  claim every route: Route, channel: Int {
    reaches(result, route, channel) == @spoils(arrival, threshold, route, channel)
  }

  var hits = List<Hit>()
  for harmonic in 1..(@highest_harmonic + 1) {
    invariant every route: Route, channel: Int {
      reaches(hits, route, channel)
        == (route.harmonic < harmonic and @spoils(arrival, threshold, route, channel))
    }

    if @is_too_weak(arrival.level, harmonic, threshold) { continue }
    hits.append(@predict_harmonic(arrival.emission, harmonic))
  }

  hits
}

// A signal that straddles a band edge is split there, since only its outer part is folded.
fn Tuning.predict_harmonic(self, emission: Emission, harmonic: Harmonic) -> List<Hit> {
  require harmonic <= @highest_harmonic
  claim every route: Route, channel: Int {
    reaches(result, route, channel)
      == (route.harmonic == harmonic and @overlaps(emission, route, channel))
  }

  signal = @filtered(emission.signal(harmonic)) else return []
  inside = @band.frequencies()
  below = Span { low: Int.min_value(), high: inside.low - 1 }
  above = Span { low: inside.high + 1, high: Int.max_value() }
  @hits_of(signal.within(inside), Route { harmonic, is_folded: false })
    + @hits_of(signal.within(below), Route { harmonic, is_folded: true })
    + @hits_of(signal.within(above), Route { harmonic, is_folded: true })
}

// A harmonic multiplies the bandwidth too. An edge on half a hertz moves outward.
fn Emission.signal(self, harmonic: Harmonic) -> Span {
  center = harmonic * @center
  reach = (harmonic * @bandwidth).ceil_div(2)
  Span { low: center - reach, high: center + reach }
}

fn Tuning.filtered(self, signal: Span) -> Span? {
  if @passband is some(passband) { signal.within(passband) } else { signal }
}

fn Tuning.hits_of(self, part: Span?, route: Route) -> List<Hit> {
  signal = part else return []
  channels = @band.channels_hearing(signal) else return []
  [Hit { route, channels }]
}
