// Runs the real main on a simulated machine, for the tests in end_to_end/.
import random
import server/scenarios { CommandResult, run_command, start_command, write_file }
import ./end_to_end/files {
  Files, example, example_report, frequency_table, one_transmitter, plain_receiver,
}
import ./model
import ./model_reports
import ./samples

// The machine has a test's four files under the names r, s, l and f.
pub const inputs = "--receiver r --sites s --licenses l --frequencies f"
pub const dated = "{inputs} --date 2027-01-08"
pub const in_march = "{inputs} --date 2026-03-01"
pub const ranges_in_march = "{in_march} --format ranges"

pub fn with_files(given: Files, scene: fn()) {
  disk = [
    ("r", given.receiver.bytes),
    ("s", given.sites.bytes),
    ("l", given.licenses.bytes),
    ("f", given.frequencies.bytes),
  ]
  scenarios.run(main, autostart: false, files: disk, scene)
}

// Runs one command, on a machine of its own.
pub fn run_on(given: Files, arguments: Str) -> CommandResult {
  var outcome = CommandResult {}
  with_files(given, () => { outcome = run_command(arguments) })
  outcome
}

pub fn refusal(message: Str) -> CommandResult {
  CommandResult { exit_code: 2, stderr: "flagger: {message}\n" }
}

pub fn no_rows() -> CommandResult { refusal("f: it has no rows below its header") }

const example_receiver = example.receiver

fn with_example(scene: fn()) { with_files(example, scene) }

fn write_frequencies(rows: [Str]) { write_file("f", frequency_table(rows)) }

type SmallHertz = Int where 0 <= it <= 150
type SmallCount = Int where 1 <= it <= 4
type Place = near | far | lost
data SmallRow { place: Place, is_active: Bool, above_100: SmallHertz, bandwidth: u8 }

data SmallReceiver {
  start: SmallHertz,
  width_above_20: SmallHertz,
  fives_of_channels: SmallCount,
  harmonics: SmallCount,
  is_descending: Bool,
  is_centered: Bool,
  passband_margin: SmallHertz?,
}

fn SmallRow.center(self) -> Int { 100 + @above_100 }
fn SmallRow.width(self) -> Int { Int(@bandwidth) % 40 }
fn SmallReceiver.width(self) -> Int { 20 + @width_above_20 }
fn SmallReceiver.channels(self) -> Int { 5 * @fives_of_channels }

fn SmallReceiver.passband(self) -> (Int, Int)? {
  margin = try @passband_margin
  (max(@start - margin, 0), @start + @width() + margin)
}

fn SmallReceiver.json(self) -> Text {
  var text = `{"latitude": 10, "longitude": 10, "radius_km": 50, `
  text.add("\"band_start\": \"{@start} Hz\", \"sample_rate\": \"{2 * @width()} Hz\", ")
  text.add("\"channels\": {@channels()}, \"harmonics\": {@harmonics}")
  if @is_descending { text.add(`, "channel_order": "descending"`) }
  if @is_centered { text.add(`, "channel_alignment": "center"`) }
  if @passband() is some((low, high)) {
    text.add(", \"passband\": \{\"low\": \"{low} Hz\", \"high\": \"{high} Hz\"}")
  }

  text + "}"
}

// The model folds no signal. It lays out every mirror image of the channel instead, and looks for
// one that meets the signal. Its unit is so small that half a channel is `width` of them.
fn SmallReceiver.meets(self, channel: Int, low: Int, high: Int) -> Bool {
  scale = 2 * @channels()
  origin = (if @is_descending { @start + @width() } else { @start }) * scale
  middle = (2 * channel + (if @is_centered { 0 } else { 1 })) * @width()
  for repeat in -10..=30 {
    for side in [-1, 1] {
      image = origin + repeat * 2 * @width() * scale + side * middle
      if image - @width() <= high * scale and low * scale <= image + @width() { return true }
    }
  }

  false
}

fn SmallReceiver.is_spoiled(self, channel: Int, row: SmallRow) -> Bool {
  for n in 1..=@harmonics {
    var low = (n * (2 * row.center() - row.width())).floor_div(2)
    var high = (n * (2 * row.center() + row.width())).ceil_div(2)
    if @passband() is some((pass_low, pass_high)) {
      low = max(low, pass_low)
      high = min(high, pass_high)
    }

    if low <= high and @meets(channel, low, high) { return true }
  }

  false
}

fn model_ranges(telescope: SmallReceiver, rows: [SmallRow]) -> Text {
  kept = rows.filter(row => row.is_active and row.place == :near)
  marks = List.filled_by(telescope.channels(), channel => {
    kept.any(row => telescope.is_spoiled(channel, row))
  })

  var text = ""
  for channel, is_marked in marks {
    if not is_marked { continue }
    if marks.get(channel - 1) != true {
      text.add(",{channel}")
    } else if marks.get(channel + 1) != true {
      text.add("-{channel}")
    }
  }

  "{text.trim_prefix(",")}\n"
}

test "matches a simple model" (telescope: SmallReceiver, rows: List<SmallRow>) with scenarios {
  with_example(() => {
    write_file("r", telescope.json())
    write_file("s", "site_id;latitude;longitude\nnear;10.4;10\nfar;10;10.5\nlost;;\n")
    write_file("l", "license_id\tstatus\ntrue\tactive\nfalse\tcanceled\n")
    lines =
      rows.map(row => "{row.is_active},{row.place.name},0.{row.center()} kHz,{row.width()} Hz")
    write_frequencies(lines.map(line => line[..]))

    outcome = run_command("{dated} --format ranges")
    if rows.is_empty() {
      expect outcome == no_rows()
      return
    }

    expect outcome.exit_code == 0
    expect outcome.stdout == model_ranges(telescope, rows)
    for index, row in rows {
      expect outcome.stderr.contains("line {index + 2},") == (row.is_active and row.place == :lost)
    }
  })
}

test "matches the full model, from hertz to terahertz" (seed: Int) with scenarios {
  var rng = random.new(seed)
  with_example(() => {
    write_file("s", samples.sites_file)
    write_file("l", samples.licenses_file)
    for scale in [100, 1_000_000, 4_000_000_000, 100_000_000_000_000] {
      sample = samples.draw(edit rng, scale)
      write_file("r", sample.receiver_file())
      write_file("f", sample.frequencies_file())

      with_threshold = samples.Sample { ..sample, threshold: sample.draw_threshold(edit rng) }
      for unguarded in [sample, with_threshold] {
        expect_reports(unguarded)
        expect_reports(samples.Sample { ..unguarded, guard: sample.draw_guard(edit rng) })
      }
    }
  })
}

fn expect_reports(sample: samples.Sample) {
  var command = "{dated} --sources {sample.max_sources}"
  if sample.threshold is some(tenths) { command.add(" --threshold {samples.in_tenths(tenths)}") }
  if sample.guard > 0 { command.add(" --guard {sample.guard}") }
  if sample.rows.is_empty() {
    for format in ["text", "json", "ranges"] {
      expect run_command("{command} --format {format}") == no_rows()
    }

    return
  }

  found = model.findings(sample)
  outcome = CommandResult {
    exit_code: if found.damaged == 0 { 0 } else { 1 },
    stderr: model_reports.complaint(found),
  }

  expect run_command(command)
    == CommandResult { ..outcome, stdout: model_reports.text_report(sample, found) }
  expect run_command("{command} --format json")
    == CommandResult { ..outcome, stdout: model_reports.json_report(sample, found) }
  expect run_command("{command} --format ranges") == CommandResult {
    ..outcome,
    stdout: model_reports.ranges(found),
    stderr: model_reports.reviews(found) + outcome.stderr,
  }
}
