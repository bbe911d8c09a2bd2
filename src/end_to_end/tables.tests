// Which files and tables are refused, and which are read. line_breaks.tests has the line breaks.
import random
import server/scenarios { CommandResult, run_command, write_file }
import ../main { dated, in_march, no_rows, ranges_in_march, refusal, run_on, with_files }
import ./files {
  Files, example, frequency_table, one_transmitter, pine_ridge, plain_receiver, power_table,
}

test "each table has its own separator, headings, line endings and units" with scenarios {
  given = Files {
    receiver: plain_receiver,
    sites: "longitude\tlatitude\tsite_id\n-119.62\t49.5\tS1\n",
    licenses: "status|license_id\nCurrent| L1 \n",
    frequencies: "\u{feff}License ID;Site ID;Frequency;Frequency Unit;Bandwidth;Bandwidth Unit\r\n"
      + "L1;S1;450;MHz;0;Hz\r\nL1;S1;460000001;Hz;0;Hz\r\nL1;S1;0.470000001;GHz;1;Hz\r\n"
      + "L1;S1;480500 kHz;KHZ;999.998;kHz\r\n",
  }

  expect run_on(given, "{dated} --format ranges") == CommandResult { stdout: "49-50,60,69-70,80\n" }
}

test "a file that can't be used is named, and nothing is printed" with scenarios {
  expect run_on(example, dated.replace("sites s", "sites x"))
    == refusal("x: no such file or folder")
  expect run_on(example, dated.replace("sites s", "sites l"))
    == refusal("l: no column is named site_id")

  receiver = example.receiver.replace("800 MHz", "800")
  expect run_on(Files { ..example, receiver }, dated) == refusal(`r: "sample_rate": has no unit`)
}

test "a damaged file gives a report or a refusal" (position: u16, new_byte: u8?) with scenarios {
  name = each("r", "s", "l", "f")
  with_files(example, () => {
    var bytes = scenarios.read_file_bytes(name) else panic("the example has this file")
    index = Int(position) % bytes.size
    if new_byte is some(byte) { bytes[index] = byte } else { bytes.truncate(index) }
    write_file(name, bytes)

    outcome = run_command(dated + each("", " --threshold -150"))
    if outcome.exit_code == 2 {
      expect outcome.stdout == "" and outcome.stderr.starts_with("flagger: {name}: ")
    } else {
      expect outcome.exit_code <= 1 and outcome.stdout.starts_with("Ignore ")
    }
  })
}

test "a table of frequencies with no rows is refused" with scenarios {
  frequencies = each(
    "license_id,site_id,frequency,bandwidth",
    "license_id,site_id,frequency,bandwidth\n\n,,,\n",
    "license_id,site_id,frequency,bandwidth,note\u{85}"
      + "L1,S1,450.5 MHz,1 kHz,a\u{85}L1,S1,460.5 MHz,1 kHz,b\u{85}",
  )

  format = each("text", "json", "ranges")
  expect run_on(Files { ..one_transmitter, frequencies }, "{in_march} --format {format}")
    == no_rows()
}

test "a table of frequencies with no header and no rows is refused" with scenarios {
  frequencies = each("", "\u{feff}", "\r\n \n")
  expect run_on(Files { ..one_transmitter, frequencies }, in_march)
    == refusal("f: it's empty, so it has no rows")
}

test "with no rows of sites or of licenses, a transmitter is reviewed" with scenarios {
  (name, header) = each(("s", "site_id,latitude,longitude\n"), ("l", "license_id,status\n"))
  outcome = run_on(one_transmitter.with_table(name, header), in_march)
  expect outcome.exit_code == 1
  expect outcome.stdout.contains("not flagged, but would spoil 50")
}

test "a row with too few cells is refused" with scenarios {
  frequencies = frequency_table(["L1,S1,500.5 MHz,1 kHz", "L1,S1,600.5 MHz"])
  expect run_on(Files { ..pine_ridge, frequencies }, dated)
    == refusal("f: line 3: 3 cells, but the header has 4")
}

fn second_header_in(name: Str, line: Int) -> CommandResult {
  refusal("{name}: line {line}: a second header, but a table can only have one")
}

test "a second header isn't read as a site" with scenarios {
  given = Files {
    ..one_transmitter,
    receiver: plain_receiver.replace("49.32", "50.5").replace("-119.62", "6.9"),
    sites: "site_id,latitude,longitude\nS0,50.6,6.9\nSite ID,Longitude,Latitude\nS1,6.9,50.7\n",
  }

  expect run_on(given, dated) == second_header_in("s", 3)
}

test "a second header is found behind a byte-order mark and quotes" with scenarios {
  frequencies = power_table([
    "L1,S1,500.5 MHz,1 kHz,5 W",
    "\u{feff}\"Power\",bandwidth,frequency,site_id,license_id",
    "5 W,1 kHz,600.5 MHz,S1,L1",
  ])
  expect run_on(Files { ..pine_ridge, frequencies }, "{dated} --threshold -150")
    == second_header_in("f", 3)
}

test "a row that names only some of the required columns isn't a second header" with scenarios {
  sites = "site_id,latitude,longitude\nsite_id,latitude,east\nS1,49.5,-119.62\n"
  expect run_on(Files { ..one_transmitter, sites }, ranges_in_march)
    == CommandResult { stdout: "50\n" }
}

// A header as another program might write it, with the columns in any order.
fn draw_header(edit rng: random.Rng, names: [Str]) -> Text {
  var headings = names.map(name => {
    var heading: Text = name
    if rng.chance(0.3) { heading = heading.upper_ascii() }
    if rng.chance(0.3) { heading = heading.replace("_", " ") }
    if rng.chance(0.3) { heading = " {heading} " }
    if rng.chance(0.3) { heading = "\"{heading}\"" }
    if rng.chance(0.3) { " {heading}" } else { heading }
  })

  rng.shuffle(edit headings)
  "{if rng.chance(0.5) { "\u{feff}" } else { "" }}{headings.join(",")}"
}

test "any two tables that are joined end to end are refused" (seed: Int) with scenarios {
  (file, required) = each(
    ("s", "site_id latitude longitude"),
    ("l", "license_id status"),
    ("f", "license_id site_id frequency bandwidth"),
  )

  var rng = random.new(seed)
  with_files(one_transmitter, () => {
    for _ in 0..10 {
      var lines = List<Text>(), header_line = 0
      for _ in 0..2 {
        names = required.words().list() + ["note", "name"][..rng.below(3)]
        header_line = lines.size + 1
        lines.push(draw_header(edit rng, names))
        lines.grow_by(rng.below(3), names.map(_ => "1").join(","))
      }

      write_file(file, lines.join(["\n", "\r\n", "\r"][rng.below(3)]))
      options = ["", " --multiline sites,licenses,frequencies"][rng.below(2)]
      expect (lines, run_command(dated + options)) == (lines, second_header_in(file, header_line))
    }
  })
}
