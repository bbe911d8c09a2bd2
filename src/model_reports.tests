// How the model's findings should be printed.
import ./model { Findings, Run }
import ./samples { Row }

fn run_text(run: Run) -> Text {
  if run.first == run.last { "{run.first}" } else { "{run.first}-{run.last}" }
}

fn runs_text(runs: [Run]) -> Text { runs.map(run_text).join(",") }

pub fn ranges(found: Findings) -> Text {
  runs_text(found.ranges.map(range => range.channels)) + "\n"
}

pub fn reviews(found: Findings) -> Text {
  if found.reviews.is_empty() { return "" }

  var text = "For review:\n"
  for review in found.reviews {
    text.add("  {row_text(review.row)}\n")
    for reason in review.reasons { text.add("    {reason}\n") }
    channels = if review.channels.is_empty() { "no channel" } else { runs_text(review.channels) }
    if review.is_flagged {
      text.add("    only its carrier is flagged, and spoils {channels}\n")
    } else if model.has_signal(review.row) {
      text.add("    not flagged, but would spoil {channels}\n")
    } else {
      text.add("    not flagged\n")
    }
  }

  text
}

fn row_text(row: Row) -> Text {
  var text = "line {row.line}"
  if model.has_signal(row) { text.add(", {megahertz(row.center)} MHz") }
  if row.license.id != "" { text.add(", license {row.license.id}") }
  if row.license.holder != "" { text.add(" ({row.license.holder})") }
  if row.site.id != "" { text.add(", site {row.site.id}") }
  if row.site.title != "" { text.add(" ({row.site.title})") }
  text
}

fn megahertz(frequency: Int) -> Text {
  "{frequency / 1_000_000}.{(frequency % 1_000_000).zero_pad(6)}".without_trailing_zeros()
}

pub fn complaint(found: Findings) -> Text {
  match found.damaged {
    0 => ""
    1 => "flagger: 1 transmitter has damaged entries: see the list for review\n"
    else => "flagger: {found.damaged} transmitters have damaged entries: see the list for review\n"
  }
}
