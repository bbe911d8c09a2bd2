// What a report should say, worked out slowly from README.md and NOTES.md. This shares no code with
// the program, and folds no signal: it asks of each channel whether a mirror image of it is hit.
import ./samples { Row, Sample }

pub data Run { first: Int, last: Int }
pub data Cause { row: Row, harmonic: Int, is_folded: Bool, channels: Run, level: Int? }
pub data Range { channels: Run, low: Int, high: Int, causes: List<Cause> }
pub data Review { row: Row, reasons: List<Text>, is_flagged: Bool, channels: List<Run> }

pub data Findings {
  flagged_count: Int,
  kept: Int,
  inactive: Int,
  too_far: Int,
  too_weak: Int,
  in_doubt: Int,
  damaged: Int,
  ranges: List<Range>,
  reviews: List<Review>,
}

type Fate = kept | inactive | too_far | too_weak | in_doubt

pub fn has_signal(row: Row) -> Bool { row.flaw is :sound | :no_bandwidth | :too_wide }

// In tenths of a dBW/m2.
fn level_of(sample: Sample, row: Row, harmonic: Int) -> Int? {
  if sample.threshold is none { return none }

  own = try row.level()
  if harmonic == 1 {
    own
  } else {
    own - (sample.losses.first_items(harmonic - 1).last() else 0)
  }
}

fn is_below(sample: Sample, level: Int?) -> Bool {
  level is some(known) and sample.threshold is some(threshold) and known < threshold
}

fn has_damaged_power(sample: Sample, row: Row) -> Bool {
  sample.threshold is not none and row.power.is_damaged
}

fn fate(sample: Sample, row: Row) -> Fate {
  if row.license.is_active == false { return :inactive }
  if row.site is :just_past | :overseas { return :too_far }
  if is_below(sample, level_of(sample, row, 1)) { return :too_weak }
  if row.license.is_active is none or row.site.meters is none or not has_signal(row) {
    return :in_doubt
  }

  :kept
}

fn is_damaged(sample: Sample, row: Row) -> Bool {
  row.site is :moved | :unlisted
    or row.license is :unlisted
    or row.flaw is :half_hertz | :no_unit | :too_wide
    or has_damaged_power(sample, row)
}

fn reasons(sample: Sample, row: Row) -> List<Text> {
  flaw: Text = match row.flaw {
    :sound => ""
    :no_frequency => "no frequency is given"
    :half_hertz => "the frequency \"{row.written_center.cell}\" isn't a whole number of hertz"
    :no_unit => "the frequency \"{row.written_center.cell}\" has no unit"
    :no_bandwidth => "no bandwidth is given"
    :too_wide if 2 * row.center + 1 > samples.highest_frequency => {
      "the bandwidth \"{row.written_bandwidth.cell}\" is above 1000 THz"
    }
    :too_wide => "the bandwidth reaches below 0 Hz"
  }

  var all: List<Text> = [row.site.reason, row.license.reason, flaw]
  if has_damaged_power(sample, row) {
    all.push("the power \"{row.power.written.cell}\" can't be used")
  }

  all.filter(reason => reason != "")
}

// A channel's middle on the sky. The unit is so small that half a channel is `width` of them.
fn middle(sample: Sample, channel: Int) -> i128 {
  distance = i128(2 * channel + (if sample.is_centered { 0 } else { 1 })) * sample.width
  if sample.is_descending {
    scaled(sample, sample.start + sample.width) - distance
  } else {
    scaled(sample, sample.start) + distance
  }
}

fn scaled(sample: Sample, frequency: Int) -> i128 { i128(frequency) * 2 * sample.channels }

// A channel and its reflection in the band's bottom edge both repeat at the sample rate.
fn meets(sample: Sample, channel: Int, low: Int, high: Int) -> Bool {
  reflection = 2 * scaled(sample, sample.start) - middle(sample, channel)
  [middle(sample, channel), reflection].any(image => {
    lowest = scaled(sample, low) - sample.width
    next_repeat = lowest + (image - lowest).floor_mod(scaled(sample, 2 * sample.width))
    next_repeat <= scaled(sample, high) + sample.width
  })
}

fn runs_where(sample: Sample, is_marked: fn(Int) -> Bool) -> List<Run> {
  var runs = List<Run>()
  for channel in 0..sample.channels {
    if not is_marked(channel) { continue }
    if edit runs.last() is some(run) and run.last == channel - 1 {
      run.last = channel
    } else {
      runs.push(Run { first: channel, last: channel })
    }
  }

  runs
}

fn causes_of(sample: Sample, row: Row) -> List<Cause> {
  if not has_signal(row) { return [] }

  top = sample.start + sample.width
  (pass_low, pass_high) = sample.passband else (0, Int.max_value())
  zones = [
    (0, sample.start - 1, true),
    (sample.start, top, false),
    (top + 1, Int.max_value(), true),
  ]
  var causes = List<Cause>()
  for harmonic in 1..=sample.harmonics {
    level = level_of(sample, row, harmonic)
    if is_below(sample, level) { continue }
    for (zone_low, zone_high, is_folded) in zones {
      low = max((harmonic * (2 * row.center - row.bandwidth)).floor_div(2), max(pass_low, zone_low))
      high =
        min((harmonic * (2 * row.center + row.bandwidth)).ceil_div(2), min(pass_high, zone_high))
      if low > high { continue }
      for channels in runs_where(sample, channel => meets(sample, channel, low, high)) {
        causes.push(Cause { row, harmonic, is_folded, channels, level })
      }
    }
  }

  causes
}

fn is_hit(causes: [Cause], channel: Int) -> Bool {
  causes.any(cause => cause.channels.first <= channel <= cause.channels.last)
}

// This widens no range. It asks of one channel how far it is from each signal.
fn is_flagged(sample: Sample, causes: [Cause], channel: Int) -> Bool {
  causes.any(cause => {
    nearest = channel.clamp(cause.channels.first, cause.channels.last)
    (channel - nearest).abs() <= sample.guard
  })
}

fn range_of(sample: Sample, channels: Run, all_causes: [Cause]) -> Range {
  ends = (middle(sample, channels.first), middle(sample, channels.last))
  low = (min(ends.0, ends.1) - sample.width).floor_div(scaled(sample, 1))
  high = -(-max(ends.0, ends.1) - sample.width).floor_div(scaled(sample, 1))
  causes = all_causes.filter(cause => channels.first <= cause.channels.first <= channels.last)
  Range {
    channels,
    low: max(Int(low), sample.start),
    high: min(Int(high), sample.start + sample.width),
    causes: causes.sorted_by(cause => {
      meters = cause.row.site.meters else panic("a kept row has a location")
      strength = cause.level else Int.max_value()
      (-strength, cause.harmonic, cause.is_folded, meters, cause.row.line, cause.channels.first)
    }),
  }
}

fn review_of(sample: Sample, row: Row) -> Review {
  causes = causes_of(sample, row)
  Review {
    row,
    reasons: reasons(sample, row),
    is_flagged: fate(sample, row) == :kept,
    channels: runs_where(sample, channel => is_hit(causes, channel)),
  }
}

pub fn findings(sample: Sample) -> Findings {
  rows = sample.rows
  causes = rows.filter(row => fate(sample, row) == :kept).flat_map(row => causes_of(sample, row))
  doubtful = rows.filter(
    row => fate(sample, row) is :kept | :in_doubt and not reasons(sample, row).is_empty()
  )
  marks = List.filled_by(sample.channels, channel => is_flagged(sample, causes, channel))
  runs = runs_where(sample, channel => marks[channel])
  Findings {
    flagged_count: marks.count(mark => mark),
    kept: rows.count(row => fate(sample, row) == :kept),
    inactive: rows.count(row => fate(sample, row) == :inactive),
    too_far: rows.count(row => fate(sample, row) == :too_far),
    too_weak: rows.count(row => fate(sample, row) == :too_weak),
    in_doubt: rows.count(row => fate(sample, row) == :in_doubt),
    damaged: doubtful.count(row => is_damaged(sample, row)),
    ranges: runs.map(channels => range_of(sample, channels, causes)),
    reviews: doubtful.map(row => review_of(sample, row)),
  }
}
