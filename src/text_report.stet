// The report that a person reads.
import printf
import time { Date }
import ./flags { Cause, FlaggedRange }
import ./hertz { in_megahertz }
import ./policy { Policy }
import ./prediction { Route }
import ./ranking
import ./span { Span }
import ./survey { Review, Survey }
import ./transmitters { Transmitter }

pub fn write(found: Survey, day: Date, max_sources: Int) -> Text {
  Policy { threshold, guard } = found.policy
  ranges = found.ranges.size.with_noun("range", "ranges")
  var report = "Ignore {found.flagged_count()} of {found.tuning.band.channel_count} channels "
  report.add("on {day}, in {ranges}.\n")
  report.add("Transmitters: {found.sources.size} kept, {found.inactive_count} inactive, ")
  report.add("{found.too_far_count} too far, ")
  if threshold is not none { report.add("{found.too_weak_count} too weak, ") }
  report.add("{found.in_doubt_count()} in doubt.\n")
  if threshold is some(weakest) { report.add("Threshold: {weakest} dBW/m2.\n") }
  if guard.channels > 0 {
    noun = if guard.channels == 1 { "channel" } else { "channels" }
    report.add("Guard: {guard} {noun} on each side.\n")
  }

  for range in found.ranges { report.add(describe_range(found, range, max_sources)) }

  if not found.reviews.is_empty() { report.add("\n{write_reviews(found)}") }
  report
}

// The ranges alone, on one line.
pub fn write_ranges(found: Survey) -> Text {
  "{channel_list(found.ranges.map(range => range.channels))}\n"
}

// Writes channels as in "3-7,12".
fn channel_list(spans: [Span]) -> Text { spans.map(channel_range).join(",") }

fn channel_range(span: Span) -> Text {
  if span.low == span.high { "{span.low}" } else { "{span.low}-{span.high}" }
}

fn describe_range(found: Survey, range: FlaggedRange, max_sources: Int) -> Text {
  edges = found.tuning.band.frequencies_of(range.channels)
  var text = "\n{channel_range(range.channels)}"
  text.add(" ({in_megahertz(edges.low)} to {in_megahertz(edges.high)} MHz)\n")

  causes = ranking.likeliest_first(found, range)
  for cause in causes.first_items(max_sources) { text.add("  {describe_cause(found, cause)}\n") }

  if causes.size > max_sources { text.add("  and {causes.size - max_sources} more\n") }
  text
}

fn describe_cause(found: Survey, cause: Cause) -> Text {
  source = found.sources[cause.source]
  kilometers = (F64(source.meters_away) / 1000.0).to_fixed(1)
  how = "{channel_range(cause.hit.channels)} {describe_route(cause.hit.route)}"
  line = "{how}: {describe_transmitter(source.transmitter)}, {kilometers} km"
  if found.policy.threshold is none { return line }

  level = ranking.level_of(found, cause) else return "{line}, level unknown"
  "{line}, {level} dBW/m2"
}

table describe_route(route: Route) -> Text {
  Route { harmonic: 1, is_folded: false } => "direct"
  Route { harmonic: 1, is_folded: true }  => "folded"
  Route { is_folded: false, .. }          => "harmonic {route.harmonic}"
  Route { is_folded: true, .. }           => "harmonic {route.harmonic}, folded"
}

fn describe_transmitter(transmitter: Transmitter) -> Text {
  var parts: List<Text> = ["line {transmitter.line}"]
  if transmitter.emission is :known(emission) { parts.push("{in_megahertz(emission.center)} MHz") }
  if named("license", transmitter.license_id, transmitter.holder) is some(part) { parts.push(part) }
  if named("site", transmitter.site_id, transmitter.site_name) is some(part) { parts.push(part) }
  printable(parts.join(", "))
}

fn named(kind: Str, id: Str, name: Str) -> Text? {
  if id.is_empty() { return none }
  if name.is_empty() { "{kind} {id}" } else { "{kind} {id} ({name})" }
}

pub fn write_reviews(found: Survey) -> Text {
  var text = "For review:\n"
  for review in found.reviews {
    text.add("  {describe_transmitter(review.transmitter)}\n")
    for doubt in review.doubts() { text.add("    {printable(doubt.reason())}\n") }
    text.add("    {describe_effect(review)}\n")
  }

  text
}

fn describe_effect(review: Review) -> Text {
  if review.transmitter.emission is :unknown(_) { return "not flagged" }

  channels = if review.channels.is_empty() { "no channel" } else { channel_list(review.channels) }
  if not review.is_flagged {
    "not flagged, but would spoil {channels}"
  } else if review.transmitter.bandwidth_doubt is not none {
    "only its carrier is flagged, and spoils {channels}"
  } else {
    "flagged at any level, and spoils {channels}"
  }
}

// The register is someone else's text, which mustn't add lines or control the terminal.
fn printable(text: Str) -> Text { printf.replace_control_chars(text) }
