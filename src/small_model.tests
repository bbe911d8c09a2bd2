// Which channels a receiver of a few hundred hertz should flag. Its inputs are generated from their
// types, so one that fails is shrunk. This shares no code with the program, or with model.tests.
pub type SmallHertz = Int where 0 <= it <= 150
pub type SmallCount = Int where 1 <= it <= 4
pub type Place = near | far | lost
pub data SmallRow { place: Place, is_active: Bool, above_100: SmallHertz, bandwidth: u8 }

pub data SmallReceiver {
  start: SmallHertz,
  width_above_20: SmallHertz,
  fives_of_channels: SmallCount,
  harmonics: SmallCount,
  is_descending: Bool,
  is_centered: Bool,
  passband_margin: SmallHertz?,
}

pub fn SmallRow.center(self) -> Int { 100 + @above_100 }
pub fn SmallRow.width(self) -> Int { Int(@bandwidth) % 40 }
fn SmallReceiver.width(self) -> Int { 20 + @width_above_20 }
fn SmallReceiver.channels(self) -> Int { 5 * @fives_of_channels }

fn SmallReceiver.passband(self) -> (Int, Int)? {
  margin = try @passband_margin
  (max(@start - margin, 0), @start + @width() + margin)
}

pub fn SmallReceiver.json(self) -> Text {
  var text = `{"latitude": 10, "longitude": 10, "radius_km": 50, `
  text.add("\"band_start\": \"{@start} Hz\", \"sample_rate\": \"{2 * @width()} Hz\", ")
  text.add("\"channels\": {@channels()}, \"harmonics\": {@harmonics}")
  if @is_descending { text.add(`, "channel_order": "descending"`) }
  if @is_centered { text.add(`, "channel_alignment": "center"`) }
  if @passband() is some((low, high)) {
    text.add(", \"passband\": \{\"low\": \"{low} Hz\", \"high\": \"{high} Hz\"}")
  }

  text + "}"
}

// The model folds no signal. It lays out every mirror image of the channel instead, and looks for
// one that meets the signal. Its unit is so small that half a channel is `width` of them.
fn SmallReceiver.meets(self, channel: Int, low: Int, high: Int) -> Bool {
  scale = 2 * @channels()
  origin = (if @is_descending { @start + @width() } else { @start }) * scale
  middle = (2 * channel + (if @is_centered { 0 } else { 1 })) * @width()
  for repeat in -10..=30 {
    for side in [-1, 1] {
      image = origin + repeat * 2 * @width() * scale + side * middle
      if image - @width() <= high * scale and low * scale <= image + @width() { return true }
    }
  }

  false
}

fn SmallReceiver.is_spoiled(self, channel: Int, row: SmallRow) -> Bool {
  for n in 1..=@harmonics {
    var low = (n * (2 * row.center() - row.width())).floor_div(2)
    var high = (n * (2 * row.center() + row.width())).ceil_div(2)
    if @passband() is some((pass_low, pass_high)) {
      low = max(low, pass_low)
      high = min(high, pass_high)
    }

    if low <= high and @meets(channel, low, high) { return true }
  }

  false
}

pub fn ranges(telescope: SmallReceiver, rows: [SmallRow]) -> Text {
  kept = rows.filter(row => row.is_active and row.place == :near)
  marks = List.filled_by(telescope.channels(), channel => {
    kept.any(row => telescope.is_spoiled(channel, row))
  })

  var text = ""
  for channel, is_marked in marks {
    if not is_marked { continue }
    if marks.get(channel - 1) != true {
      text.add(",{channel}")
    } else if marks.get(channel + 1) != true {
      text.add("-{channel}")
    }
  }

  "{text.trim_prefix(",")}\n"
}
