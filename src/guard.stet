// How many more channels to ignore on each side of a range.
import ./band { Band }

// A guard can be any whole number, so a report gives its `digits`. `channels` is the same number,
// except that it stops at the largest Size, which is more channels than any band has.
pub data Guard { channels: Size = 0, digits: Text = "0" }

claim every band: Band { band.channel_count <= Size.largest() }

pub Guard is Shown, FromText {
  misfit = "must be a whole number, 0 or more"

  fn text(self) -> Text { @digits }

  fn read(text: Str) -> Guard? {
    claim if result is some(guard) {
      guard.channels == min(value_of_digits(text.trim_prefix("+").bytes, 10), Size.largest())
    }

    digits = text.trim_prefix("+")
    channels = try digits.bytes.parse_size_clamped()
    if channels == 0 { Guard {} } else { Guard { channels, digits: digits.trim_start_chars("0") } }
  }
}
