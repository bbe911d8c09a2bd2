// Runs the real main on a simulated machine, for the tests in end_to_end/.
import random
import server/scenarios { CommandResult, run_command, start_command, write_file }
import ./end_to_end/files {
  Files, example, example_report, frequency_table, one_transmitter, plain_receiver,
}
import ./model
import ./model_reports
import ./samples

// The machine has a test's four files under the names r, s, l and f.
pub const inputs = "--receiver r --sites s --licenses l --frequencies f"
pub const dated = "{inputs} --date 2027-01-08"
pub const in_march = "{inputs} --date 2026-03-01"
pub const ranges_in_march = "{in_march} --format ranges"

pub fn with_files(given: Files, scene: fn()) {
  disk = [
    ("r", given.receiver.bytes),
    ("s", given.sites.bytes),
    ("l", given.licenses.bytes),
    ("f", given.frequencies.bytes),
  ]
  scenarios.run(main, autostart: false, files: disk, scene)
}

// Runs one command, on a machine of its own.
pub fn run_on(given: Files, arguments: Str) -> CommandResult {
  var outcome = CommandResult {}
  with_files(given, () => { outcome = run_command(arguments) })
  outcome
}

pub fn refusal(message: Str) -> CommandResult {
  CommandResult { exit_code: 2, stderr: "flagger: {message}\n" }
}

pub fn no_rows() -> CommandResult { refusal("f: it has no rows below its header") }

const example_receiver = example.receiver

fn with_example(scene: fn()) { with_files(example, scene) }

fn write_frequencies(rows: [Str]) { write_file("f", frequency_table(rows)) }

type SmallHertz = Int where 0 <= it <= 150
type SmallCount = Int where 1 <= it <= 4
type Place = near | far | lost
data SmallRow { place: Place, is_active: Bool, above_100: SmallHertz, bandwidth: u8 }

data SmallReceiver {
  start: SmallHertz,
  width_above_20: SmallHertz,
  fives_of_channels: SmallCount,
  harmonics: SmallCount,
  is_descending: Bool,
  is_centered: Bool,
  passband_margin: SmallHertz?,
}

fn SmallRow.center(self) -> Int { 100 + @above_100 }
fn SmallRow.width(self) -> Int { Int(@bandwidth) % 40 }
fn SmallReceiver.width(self) -> Int { 20 + @width_above_20 }
fn SmallReceiver.channels(self) -> Int { 5 * @fives_of_channels }

fn SmallReceiver.passband(self) -> (Int, Int)? {
  margin = try @passband_margin
  (max(@start - margin, 0), @start + @width() + margin)
}

fn SmallReceiver.json(self) -> Text {
  var text = `{"latitude": 10, "longitude": 10, "radius_km": 50, `
  text.add("\"band_start\": \"{@start} Hz\", \"sample_rate\": \"{2 * @width()} Hz\", ")
  text.add("\"channels\": {@channels()}, \"harmonics\": {@harmonics}")
  if @is_descending { text.add(`, "channel_order": "descending"`) }
  if @is_centered { text.add(`, "channel_alignment": "center"`) }
  if @passband() is some((low, high)) {
    text.add(", \"passband\": \{\"low\": \"{low} Hz\", \"high\": \"{high} Hz\"}")
  }

  text + "}"
}

// The model folds no signal. It lays out every mirror image of the channel instead, and looks for
// one that meets the signal. Its unit is so small that half a channel is `width` of them.
fn SmallReceiver.meets(self, channel: Int, low: Int, high: Int) -> Bool {
  scale = 2 * @channels()
  origin = (if @is_descending { @start + @width() } else { @start }) * scale
  middle = (2 * channel + (if @is_centered { 0 } else { 1 })) * @width()
  for repeat in -10..=30 {
    for side in [-1, 1] {
      image = origin + repeat * 2 * @width() * scale + side * middle
      if image - @width() <= high * scale and low * scale <= image + @width() { return true }
    }
  }

  false
}

fn SmallReceiver.is_spoiled(self, channel: Int, row: SmallRow) -> Bool {
  for n in 1..=@harmonics {
    var low = (n * (2 * row.center() - row.width())).floor_div(2)
    var high = (n * (2 * row.center() + row.width())).ceil_div(2)
    if @passband() is some((pass_low, pass_high)) {
      low = max(low, pass_low)
      high = min(high, pass_high)
    }

    if low <= high and @meets(channel, low, high) { return true }
  }

  false
}

fn model_ranges(telescope: SmallReceiver, rows: [SmallRow]) -> Text {
  kept = rows.filter(row => row.is_active and row.place == :near)
  marks = List.filled_by(telescope.channels(), channel => {
    kept.any(row => telescope.is_spoiled(channel, row))
  })

  var text = ""
  for channel, is_marked in marks {
    if not is_marked { continue }
    if marks.get(channel - 1) != true {
      text.add(",{channel}")
    } else if marks.get(channel + 1) != true {
      text.add("-{channel}")
    }
  }

  "{text.trim_prefix(",")}\n"
}

test "matches a simple model" (telescope: SmallReceiver, rows: List<SmallRow>) with scenarios {
  with_example(() => {
    write_file("r", telescope.json())
    write_file("s", "site_id;latitude;longitude\nnear;10.4;10\nfar;10;10.5\nlost;;\n")
    write_file("l", "license_id\tstatus\ntrue\tactive\nfalse\tcanceled\n")
    lines =
      rows.map(row => "{row.is_active},{row.place.name},0.{row.center()} kHz,{row.width()} Hz")
    write_frequencies(lines.map(line => line[..]))

    outcome = run_command("{dated} --format ranges")
    if rows.is_empty() {
      expect outcome == no_rows()
      return
    }

    expect outcome.exit_code == 0
    expect outcome.stdout == model_ranges(telescope, rows)
    for index, row in rows {
      expect outcome.stderr.contains("line {index + 2},") == (row.is_active and row.place == :lost)
    }
  })
}

test "matches the full model, from hertz to terahertz" (seed: Int) with scenarios {
  var rng = random.new(seed)
  with_example(() => {
    write_file("s", samples.sites_file)
    write_file("l", samples.licenses_file)
    for scale in [100, 1_000_000, 4_000_000_000, 100_000_000_000_000] {
      sample = samples.draw(edit rng, scale)
      write_file("r", sample.receiver_file())
      write_file("f", sample.frequencies_file())

      with_threshold = samples.Sample { ..sample, threshold: sample.draw_threshold(edit rng) }
      for unguarded in [sample, with_threshold] {
        expect_reports(unguarded)
        expect_reports(samples.Sample { ..unguarded, guard: sample.draw_guard(edit rng) })
      }
    }
  })
}

fn expect_reports(sample: samples.Sample) {
  var command = "{dated} --sources {sample.max_sources}"
  if sample.threshold is some(tenths) { command.add(" --threshold {samples.in_tenths(tenths)}") }
  if sample.guard > 0 { command.add(" --guard {sample.guard}") }
  if sample.rows.is_empty() {
    for format in ["text", "json", "ranges"] {
      expect run_command("{command} --format {format}") == no_rows()
    }

    return
  }

  found = model.findings(sample)
  outcome = CommandResult {
    exit_code: if found.damaged == 0 { 0 } else { 1 },
    stderr: model_reports.complaint(found),
  }

  expect run_command(command)
    == CommandResult { ..outcome, stdout: model_reports.text_report(sample, found) }
  expect run_command("{command} --format json")
    == CommandResult { ..outcome, stdout: model_reports.json_report(sample, found) }
  expect run_command("{command} --format ranges") == CommandResult {
    ..outcome,
    stdout: model_reports.ranges(found),
    stderr: model_reports.reviews(found) + outcome.stderr,
  }
}

test "a guard widens each range, but not its sources or an entry for review" with scenarios {
  with_example(() => {
    expect run_command("{dated} --guard 2") == CommandResult {
      stdout: """
        Ignore 29 of 400 channels on 2027-01-08, in 4 ranges.
        Transmitters: 4 kept, 1 inactive, 1 too far, 1 in doubt.
        Guard: 2 channels on each side.

        17-21 (417 to 422 MHz)
          19 harmonic 2, folded: line 5, 190.1 MHz, license L2 (Ridge Taxis), site S1 (Pine Ridge), 20.0 km

        55-59 (455 to 460 MHz)
          57 harmonic 3: line 3, 152.48 MHz, license L2 (Ridge Taxis), site S1 (Pine Ridge), 20.0 km

        164-173 (564 to 574 MHz)
          166-171 direct: line 2, 569 MHz, license L1 (Valley TV), site S2 (Lake Tower), 55.6 km
          170 harmonic 3: line 5, 190.1 MHz, license L2 (Ridge Taxis), site S1 (Pine Ridge), 20.0 km

        391-399 (791 to 800 MHz)
          396-399 direct: line 4, 801.5 MHz, license L3 (Lake Mobile), site S2 (Lake Tower), 55.6 km
          393-399 folded: line 4, 801.5 MHz, license L3 (Lake Mobile), site S2 (Lake Tower), 55.6 km

        For review:
          line 8, 462.55 MHz, license L2 (Ridge Taxis), site S4 (Quarry)
            the site has no coordinates
            not flagged, but would spoil 62

        """,
    }
  })
}

test "the bare ranges have the guard, and are joined where they meet" with scenarios {
  (guard, ranges) = each(
    ("3", "16-22,54-60,163-174,390-399\n"),
    ("18", "1-37,39-75,148-189,375-399\n"),
    ("19", "0-76,147-190,374-399\n"),
    ("9223372036854775807", "0-399\n"),
  )

  with_example(() => {
    unguarded = run_command("{dated} --format ranges")
    expect run_command("{dated} --format ranges --guard {guard}")
      == CommandResult { ..unguarded, stdout: ranges }
  })
}

test "a joined range ranks all of its sources together" with scenarios {
  with_example(() => {
    write_frequencies(["L1,S2,450.5 MHz,0 Hz", "L2,S1,226.75 MHz,0 Hz", "L2,S1,456.5 MHz,0 Hz"])
    expect run_command("{dated} --guard 1 --sources 2").stdout.contains("""
      49-57 (449 to 458 MHz)
        56 direct: line 4, 456.5 MHz, license L2 (Ridge Taxis), site S1 (Pine Ridge), 20.0 km
        50 direct: line 2, 450.5 MHz, license L1 (Valley TV), site S2 (Lake Tower), 55.6 km
        and 1 more
      """)
  })
}

test "a harmonic below the threshold gets no guard" with scenarios {
  with_example(() => {
    expect run_command("{dated} --threshold -150 --guard 1") == CommandResult {
      stdout: """
        Ignore 19 of 400 channels on 2027-01-08, in 3 ranges.
        Transmitters: 4 kept, 1 inactive, 1 too far, 0 too weak, 1 in doubt.
        Threshold: -150.0 dBW/m2.
        Guard: 1 channel on each side.

        18-20 (418 to 421 MHz)
          19 harmonic 2, folded: line 5, 190.1 MHz, license L2 (Ridge Taxis), site S1 (Pine Ridge), 20.0 km, -143.0 dBW/m2

        165-172 (565 to 573 MHz)
          166-171 direct: line 2, 569 MHz, license L1 (Valley TV), site S2 (Lake Tower), 55.6 km, -62.8 dBW/m2

        392-399 (792 to 800 MHz)
          396-399 direct: line 4, 801.5 MHz, license L3 (Lake Mobile), site S2 (Lake Tower), 55.6 km, -78.8 dBW/m2
          393-399 folded: line 4, 801.5 MHz, license L3 (Lake Mobile), site S2 (Lake Tower), 55.6 km, -78.8 dBW/m2

        For review:
          line 8, 462.55 MHz, license L2 (Ridge Taxis), site S4 (Quarry)
            the site has no coordinates
            not flagged, but would spoil 62

        """,
    }
  })
}

test "a guard stops at both ends of a band of centered, descending channels" with scenarios {
  layout = `1024, "channel_order": "descending", "channel_alignment": "center"`
  with_example(() => {
    write_file(
      "r",
      example_receiver
        .replace(`"channels": 400`, "\"channels\": {layout}")
        .replace(`"harmonics": 3`, `"harmonics": 1`),
    )
    write_frequencies(["L3,S2,799.6 MHz,25 kHz", "L2,S1,400.8 MHz,12.5 kHz"])
    expect run_command("{dated} --guard 3") == CommandResult {
      stdout: """
        Ignore 10 of 1024 channels on 2027-01-08, in 2 ranges.
        Transmitters: 2 kept, 0 inactive, 0 too far, 0 in doubt.
        Guard: 3 channels on each side.

        0-4 (798.242187 to 800 MHz)
          1 direct: line 2, 799.6 MHz, license L3 (Lake Mobile), site S2 (Lake Tower), 55.6 km

        1019-1023 (400.195312 to 402.148438 MHz)
          1022 direct: line 3, 400.8 MHz, license L2 (Ridge Taxis), site S1 (Pine Ridge), 20.0 km

        """,
    }
  })
}

test "a guard that's wider than the band flags all of it, however large it is" with scenarios {
  guard = each("1000", "9223372036854775807", "100000000000000000000")
  with_example(() => {
    write_frequencies(["L1,S2,569 MHz,5.38 MHz", "L9,S1,462.55 MHz,12.5 kHz"])
    expect run_command("{dated} --guard {guard}") == CommandResult {
      exit_code: 1,
      stdout: """
        Ignore 400 of 400 channels on 2027-01-08, in 1 range.
        Transmitters: 1 kept, 0 inactive, 0 too far, 1 in doubt.
        Guard: {guard} channels on each side.

        0-399 (400 to 800 MHz)
          166-171 direct: line 2, 569 MHz, license L1 (Valley TV), site S2 (Lake Tower), 55.6 km

        For review:
          line 3, 462.55 MHz, license L9, site S1 (Pine Ridge)
            the license isn't in the table of licenses
            not flagged, but would spoil 62

        """,
      stderr: "flagger: 1 transmitter has damaged entries: see the list for review\n",
    }
  })
}

test "the report in JSON, with a guard" with scenarios {
  expected = `
    {"date":"2027-01-08","threshold_dbw_m2":-100.0,"guard_channels":4,"channel_count":400,
    "flagged_count":14,"transmitters":{"kept":2,"inactive":0,"too_far":0,"too_weak":0,
    "in_doubt":1},"ranges":[{"channels":{"first":162,"last":175},"low_hz":562000000,
    "high_hz":576000000,"source_count":1,"sources":[{"channels":{"first":166,"last":171},
    "harmonic":1,"folded":false,"level_dbw_m2":-62.8,"transmitter":{"line":2,"license_id":"L1",
    "holder":"Valley TV","site_id":"S2","site_name":"Lake Tower","frequency_hz":569000000,
    "bandwidth_hz":5380000,"distance_m":55598}}]}],"review":[{"transmitter":{"line":4,
    "license_id":"L2","holder":"Ridge Taxis","site_id":"S4","site_name":"Quarry",
    "frequency_hz":462550000,"bandwidth_hz":12500},"reasons":["the site has no coordinates"],
    "flagged":false,"channels":[{"first":62,"last":62}]}]}
    `
  with_example(() => {
    write_file(
      "f",
      """
        license_id,site_id,frequency,bandwidth,power
        L1,S2,569 MHz,5.38 MHz,20 kW
        L2,S1,152.48 MHz,12.5 kHz,25 W
        L2,S4,462.55 MHz,12.5 kHz,5 W
        """,
    )
    expect run_command("{dated} --format json --threshold -100 --guard 4")
      == CommandResult { stdout: expected.replace("\n", "") + "\n" }
  })
}

test "JSON gives a guard as a plain number, however large it is" with scenarios {
  digits = "9".repeat(each(1, 16, 20, 1000))
  with_example(() => {
    expect run_command("{dated} --format json --guard +0{digits}").stdout
      .starts_with(`{"date":"2027-01-08","guard_channels":` + digits + `,"channel_count":400,`)
  })
}

test "a guard of 0 changes nothing" with scenarios {
  with_example(() => {
    expect run_command("{dated} --guard 0") == CommandResult { stdout: example_report }

    command = "{dated} --format {each("json", "ranges")}"
    expect run_command("{command} --guard 0") == run_command(command)
  })
}

test "a bad guard is refused" with scenarios {
  with_example(() => {
    expect run_command("{dated} {each("--guard -1", "--guard 1.5", "--guard wide", "--guard=")}")
      == refusal("--guard must be a whole number, 0 or more (see --help)")
  })
}
