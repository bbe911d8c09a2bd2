// Reads the receiver's description, which is a JSON file.
import json { Json }
import ./band { Alignment, Band, Order }
import ./folding { Width }
import ./hertz { Hertz }
import ./input { Unusable }
import ./level { Loss }
import ./location { Latitude, Location, Longitude }
import ./prediction { Harmonic, Tuning }
import ./span { Span }

pub data Receiver { location: Location, radius_meters: Int, tuning: Tuning }

type Kilometers = Decimal(3)
type Losses = List<Loss> where not it.is_empty(), "can't be empty"

data Description {
  latitude: Latitude,
  longitude: Longitude,
  radius_km: Kilometers,
  band_start: Text,
  sample_rate: Text,
  channels: Int,
  channel_order: Order = :ascending,
  channel_alignment: Alignment = :edge,
  harmonics: Harmonic,
  passband: Passband?,
  harmonic_loss_db: Losses?,
}

data Passband { low: Text, high: Text }

Description is Json

pub fn parse(text: Str) -> Receiver {
  // A misspelled setting would change the flags without a word, so unknown names are refused.
  description = json.decode_strict<Description>(text) catch e { fail Unusable { message: "{e}" } }
  radius_meters = description.radius_km.units
  if radius_meters < 0 { fail invalid("radius_km", "can't be negative") }

  if description.latitude == 0.0 and description.longitude == 0.0 {
    fail Unusable { message: `"latitude" and "longitude" are both 0, which stands for "not known"` }
  }

  band = description.band()
  passband = if description.passband is some(given) { given.around(band) } else { none }
  Receiver {
    location: Location { latitude: description.latitude, longitude: description.longitude },
    radius_meters,
    tuning: Tuning {
      band,
      highest_harmonic: description.harmonics,
      passband,
      harmonic_losses: description.harmonic_loss_db else List<Loss>(),
    },
  }
}

fn Description.band(self) -> Band {
  claim if succeeds {
    hertz.denotes(@band_start, "", result.start)
      and hertz.denotes(@sample_rate, "", 2 * result.width)
  }

  start = frequency("band_start", @band_start)
  rate = frequency("sample_rate", @sample_rate)
  if rate % 2 != 0 {
    fail invalid("sample_rate", "must be an even number of hertz")
  }

  width = Width.of(rate / 2) else fail invalid("sample_rate", "can't be 0")
  if not 1 <= @channels <= width {
    fail invalid("channels", "must be 1 to {width}, so that each is at least 1 Hz wide")
  }

  Band {
    start,
    width,
    channel_count: @channels,
    order: @channel_order,
    alignment: @channel_alignment,
  }
}

fn Passband.around(self, band: Band) -> Span {
  claim if succeeds {
    hertz.denotes(@low, "", result.low) and hertz.denotes(@high, "", result.high)
  }

  low = frequency("passband.low", @low)
  high = frequency("passband.high", @high)
  if low > high { fail invalid("passband", "has its low above its high") }

  passband = Span { low, high }
  if passband.within(band.frequencies()) is none {
    fail invalid("passband", "lets through none of the sampled band")
  }

  passband
}

fn frequency(name: Str, text: Str) -> Hertz {
  hertz.parse(text) catch problem { fail invalid(name, problem.message) }
}

fn invalid(name: Str, reason: Str) -> Unusable { Unusable { message: "\"{name}\": {reason}" } }
