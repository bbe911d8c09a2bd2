// Works out each way in which one transmitter's signal can reach the receiver's channels.
import ./band { Band }
import ./hertz { Hertz }
import ./span { Span }

// Harmonic 1 is the signal itself. The bound lets a harmonic's frequency fit in an Int.
pub type Harmonic = Int where 1 <= it <= 1000

pub data Emission { center: Hertz, bandwidth: Hertz } where bandwidth <= 2 * center

// `passband` is what the analog filter lets through to the sampler. With none, everything folds in.
pub data Tuning { band: Band, highest_harmonic: Harmonic, passband: Span? }

pub data Route { harmonic: Harmonic, is_folded: Bool }
pub data Hit { route: Route, channels: Span }

// Whether a tone of the route's harmonic gets through the filter and lands in this channel.
pub spec fn Tuning.spoils(self, emission: Emission, route: Route, channel: Int) -> Bool {
  center = route.harmonic * emission.center
  reach = (route.harmonic * emission.bandwidth).ceil_div(2)
  route.harmonic <= @highest_harmonic and any tone in (center - reach)..=(center + reach) {
    (if @passband is some(passband) { passband.has(tone) } else { true })
      and route.is_folded == (tone < @band.start or tone > @band.start + @band.width)
      and @band.hears(channel, tone)
  }
}

pub spec fn reaches(hits: [Hit], route: Route, channel: Int) -> Bool {
  any hit in hits { hit.route == route and hit.channels.has(channel) }
}

pub fn Tuning.predict(self, emission: Emission) -> List<Hit> {
  claim every route: Route, channel: Int {
    reaches(result, route, channel) == @spoils(emission, route, channel)
  }

  var hits = List<Hit>()
  for harmonic in 1..(@highest_harmonic + 1) {
    invariant every route: Route, channel: Int {
      reaches(hits, route, channel)
        == (route.harmonic < harmonic and @spoils(emission, route, channel))
    }

    hits.append(@predict_harmonic(emission, harmonic))
  }

  hits
}

// A signal that straddles a band edge is split there, since only its outer part is folded.
fn Tuning.predict_harmonic(self, emission: Emission, harmonic: Harmonic) -> List<Hit> {
  require harmonic <= @highest_harmonic
  claim every route: Route, channel: Int {
    reaches(result, route, channel)
      == (route.harmonic == harmonic and @spoils(emission, route, channel))
  }

  signal = @filtered(emission.signal(harmonic)) else return []
  inside = @band.frequencies()
  below = Span { low: Int.min_value(), high: inside.low - 1 }
  above = Span { low: inside.high + 1, high: Int.max_value() }
  @hits_of(signal.within(inside), Route { harmonic, is_folded: false })
    + @hits_of(signal.within(below), Route { harmonic, is_folded: true })
    + @hits_of(signal.within(above), Route { harmonic, is_folded: true })
}

// A harmonic multiplies the bandwidth too. An edge on half a hertz moves outward.
fn Emission.signal(self, harmonic: Harmonic) -> Span {
  center = harmonic * @center
  reach = (harmonic * @bandwidth).ceil_div(2)
  Span { low: center - reach, high: center + reach }
}

fn Tuning.filtered(self, signal: Span) -> Span? {
  if @passband is some(passband) { signal.within(passband) } else { signal }
}

fn Tuning.hits_of(self, part: Span?, route: Route) -> List<Hit> {
  signal = part else return []
  channels = @band.channels_hearing(signal) else return []
  [Hit { route, channels }]
}
