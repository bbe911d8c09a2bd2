// How the model's findings should be printed.
import ./model { Cause, Findings, Range, Review, Run }
import ./samples { Row, Sample, in_tenths }

fn run_text(run: Run) -> Text {
  if run.first == run.last { "{run.first}" } else { "{run.first}-{run.last}" }
}

fn runs_text(runs: [Run]) -> Text { runs.map(run_text).join(",") }

pub fn ranges(found: Findings) -> Text {
  runs_text(found.ranges.map(range => range.channels)) + "\n"
}

pub fn reviews(found: Findings) -> Text {
  if found.reviews.is_empty() { return "" }

  var text = "For review:\n"
  for review in found.reviews {
    text.add("  {row_text(review.row)}\n")
    for reason in review.reasons { text.add("    {reason}\n") }
    channels = if review.channels.is_empty() { "no channel" } else { runs_text(review.channels) }
    if review.is_flagged and review.row.flaw == :sound {
      text.add("    flagged at any level, and spoils {channels}\n")
    } else if review.is_flagged {
      text.add("    only its carrier is flagged, and spoils {channels}\n")
    } else if model.has_signal(review.row) {
      text.add("    not flagged, but would spoil {channels}\n")
    } else {
      text.add("    not flagged\n")
    }
  }

  text
}

fn row_text(row: Row) -> Text {
  var text = "line {row.line}"
  if model.has_signal(row) { text.add(", {megahertz(row.center)} MHz") }
  if row.license.id != "" { text.add(", license {row.license.id}") }
  if row.license.holder != "" { text.add(" ({row.license.holder})") }
  if row.site.id != "" { text.add(", site {row.site.id}") }
  if row.site.title != "" { text.add(" ({row.site.title})") }
  text
}

fn megahertz(frequency: Int) -> Text {
  "{frequency / 1_000_000}.{(frequency % 1_000_000).zero_pad(6)}".without_trailing_zeros()
}

pub fn complaint(found: Findings) -> Text {
  match found.damaged {
    0 => ""
    1 => "flagger: 1 transmitter has damaged entries: see the list for review\n"
    else => "flagger: {found.damaged} transmitters have damaged entries: see the list for review\n"
  }
}

pub fn text_report(sample: Sample, found: Findings) -> Text {
  plural = if found.ranges.size == 1 { "" } else { "s" }
  var report = "Ignore {found.flagged_count} of {sample.channels} channels on 2027-01-08, "
  report.add("in {found.ranges.size} range{plural}.\n")
  report.add("Transmitters: {found.kept} kept, {found.inactive} inactive, ")
  if sample.threshold is some(threshold) {
    report.add("{found.too_far} too far, {found.too_weak} too weak, {found.in_doubt} in doubt.\n")
    report.add("Threshold: {in_tenths(threshold)} dBW/m2.\n")
  } else {
    report.add("{found.too_far} too far, {found.in_doubt} in doubt.\n")
  }

  if sample.guard == 1 { report.add("Guard: 1 channel on each side.\n") }
  if sample.guard > 1 { report.add("Guard: {sample.guard} channels on each side.\n") }

  for range in found.ranges {
    report.add("\n{run_text(range.channels)} ")
    report.add("({megahertz(range.low)} to {megahertz(range.high)} MHz)\n")
    for rank, cause in range.causes {
      if rank < sample.max_sources { report.add(cause_text(sample, cause)) }
    }

    left_out = range.causes.size - sample.max_sources
    if left_out > 0 { report.add("  and {left_out} more\n") }
  }

  if found.reviews.is_empty() { report } else { "{report}\n{reviews(found)}" }
}

fn cause_text(sample: Sample, cause: Cause) -> Text {
  var route = List<Text>()
  if cause.harmonic > 1 { route.push("harmonic {cause.harmonic}") }
  if cause.is_folded { route.push("folded") }
  if route.is_empty() { route.push("direct") }

  meters = cause.row.site.meters else panic("a kept row has a location")
  tenths = (meters + 50) / 100
  distance = "{tenths / 10}.{tenths % 10} km"
  level = match (sample.threshold, cause.level) {
    (none, _) => ""
    (_, none) => ", level unknown"
    (_, some(known)) => ", {in_tenths(known)} dBW/m2"
  }

  "  {run_text(cause.channels)} {route.join(", ")}: {row_text(cause.row)}, {distance}{level}\n"
}

pub fn json_report(sample: Sample, found: Findings) -> Text {
  counts = object([
    ("kept", "{found.kept}"),
    ("inactive", "{found.inactive}"),
    ("too_far", "{found.too_far}"),
    ("too_weak", if sample.threshold is none { absent } else { "{found.too_weak}" }),
    ("in_doubt", "{found.in_doubt}"),
  ])

  report = object([
    ("date", quoted("2027-01-08")),
    ("threshold_dbw_m2", sample.threshold.map(in_tenths) else absent),
    ("guard_channels", if sample.guard == 0 { absent } else { "{sample.guard}" }),
    ("channel_count", "{sample.channels}"),
    ("flagged_count", "{found.flagged_count}"),
    ("transmitters", counts),
    ("ranges", array(found.ranges.map(range => range_json(range, sample.max_sources)))),
    ("review", array(found.reviews.map(review_json))),
  ])

  report + "\n"
}

fn range_json(range: Range, max_sources: Int) -> Text {
  object([
    ("channels", run_json(range.channels)),
    ("low_hz", "{range.low}"),
    ("high_hz", "{range.high}"),
    ("source_count", "{range.causes.size}"),
    ("sources", array(range.causes.first_items(max_sources).map(cause_json))),
  ])
}

fn cause_json(cause: Cause) -> Text {
  object([
    ("channels", run_json(cause.channels)),
    ("harmonic", "{cause.harmonic}"),
    ("folded", "{cause.is_folded}"),
    ("level_dbw_m2", cause.level.map(in_tenths) else absent),
    ("transmitter", row_json(cause.row)),
  ])
}

fn review_json(review: Review) -> Text {
  object([
    ("transmitter", row_json(review.row)),
    ("reasons", array(review.reasons.map(reason => quoted(reason)))),
    ("flagged", "{review.is_flagged}"),
    ("channels", array(review.channels.map(run_json))),
  ])
}

fn row_json(row: Row) -> Text {
  var members: List<(Str, Text)> = [
    ("line", "{row.line}"),
    ("license_id", quoted(row.license.id)),
    ("holder", quoted(row.license.holder)),
    ("site_id", quoted(row.site.id)),
    ("site_name", quoted(row.site.title)),
  ]

  if model.has_signal(row) { members.push(("frequency_hz", "{row.center}")) }
  if row.flaw == :sound { members.push(("bandwidth_hz", "{row.bandwidth}")) }
  if row.site.meters is some(meters) { members.push(("distance_m", "{meters}")) }
  object(members)
}

fn run_json(run: Run) -> Text { object([("first", "{run.first}"), ("last", "{run.last}")]) }

// The value of a member that an object doesn't have.
const absent: Text = ""

fn object(members: [(Str, Text)]) -> Text {
  present = members.filter(((_, value)) => value != absent)
  "\{{present.map(((name, value)) => "{quoted(name)}:{value}").join(",")}}"
}

fn array(items: [Text]) -> Text { "[{items.join(",")}]" }
fn quoted(words: Str) -> Text { "\"{words.replace(`"`, `\"`)}\"" }
