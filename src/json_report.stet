// The report that a program reads. It has what the text report has, with frequencies in hertz.
import json { Json }
import time { Date }
import ./flags { Cause, FlaggedRange }
import ./guard { Guard }
import ./level { Decibels }
import ./ranking
import ./span { Span }
import ./survey { Review, Survey }
import ./transmitters { Transmitter }

data Report {
  date: Date,
  threshold_dbw_m2: Decibels? = none,
  guard_channels: json.Number? = none,
  channel_count: Int,
  flagged_count: Int,
  transmitters: Counts,
  ranges: List<RangeEntry>,
  review: List<ReviewEntry>,
}

data Counts { kept: Int, inactive: Int, too_far: Int, too_weak: Int? = none, in_doubt: Int }
data Channels { first: Int, last: Int }

data RangeEntry {
  channels: Channels,
  low_hz: Int,
  high_hz: Int,
  source_count: Int,
  sources: List<SourceEntry>,
}

data SourceEntry {
  channels: Channels,
  harmonic: Int,
  folded: Bool,
  level_dbw_m2: Decibels? = none,
  transmitter: TransmitterEntry,
}

data ReviewEntry {
  transmitter: TransmitterEntry,
  reasons: List<Text>,
  flagged: Bool,
  channels: List<Channels>,
}

// A number that isn't known is left out.
data TransmitterEntry {
  line: Int,
  license_id: Text,
  holder: Text,
  site_id: Text,
  site_name: Text,
  frequency_hz: Int? = none,
  bandwidth_hz: Int? = none,
  distance_m: Int? = none,
}

Report is Json

pub fn write(found: Survey, day: Date, max_sources: Int) -> Text {
  report = Report {
    date: day,
    threshold_dbw_m2: found.policy.threshold,
    guard_channels: guard_entry(found.policy.guard),
    channel_count: found.tuning.band.channel_count,
    flagged_count: found.flagged_count(),
    transmitters: Counts {
      kept: found.sources.size,
      inactive: found.inactive_count,
      too_far: found.too_far_count,
      too_weak: if found.policy.threshold is none { none } else { found.too_weak_count },
      in_doubt: found.in_doubt_count(),
    },
    ranges: found.ranges.map(range => range_entry(found, range, max_sources)),
    review: found.reviews.map(review_entry),
  }

  json.encode(report) + "\n"
}

fn guard_entry(guard: Guard) -> json.Number? {
  if guard.channels == 0 { return none }
  json.Number.of(guard.digits) else panic("a guard's digits are a number")
}

fn channels_in(span: Span) -> Channels { Channels { first: span.low, last: span.high } }

fn range_entry(found: Survey, range: FlaggedRange, max_sources: Int) -> RangeEntry {
  edges = found.tuning.band.frequencies_of(range.channels)
  causes = ranking.likeliest_first(found, range)
  RangeEntry {
    channels: channels_in(range.channels),
    low_hz: edges.low,
    high_hz: edges.high,
    source_count: causes.size,
    sources: causes.first_items(max_sources).map(cause => source_entry(found, cause)),
  }
}

fn source_entry(found: Survey, cause: Cause) -> SourceEntry {
  SourceEntry {
    channels: channels_in(cause.hit.channels),
    harmonic: cause.hit.route.harmonic,
    folded: cause.hit.route.is_folded,
    level_dbw_m2: ranking.level_of(found, cause),
    transmitter: transmitter_entry(found.sources[cause.source].transmitter),
  }
}

fn review_entry(review: Review) -> ReviewEntry {
  ReviewEntry {
    transmitter: transmitter_entry(review.transmitter),
    reasons: review.doubts().map(doubt => copy doubt.reason()),
    flagged: review.is_flagged,
    channels: review.channels.map(channels_in),
  }
}

fn transmitter_entry(transmitter: Transmitter) -> TransmitterEntry {
  var entry = TransmitterEntry {
    line: transmitter.line,
    license_id: transmitter.license_id,
    holder: transmitter.holder,
    site_id: transmitter.site_id,
    site_name: transmitter.site_name,
  }

  if transmitter.meters_away is :known(meters) { entry.distance_m = meters }
  if transmitter.emission is :known(emission) {
    entry.frequency_hz = emission.center
    if transmitter.bandwidth_doubt is none { entry.bandwidth_hz = emission.bandwidth }
  }

  entry
}
