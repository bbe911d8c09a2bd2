// What a report says in each format, and the exit code that goes with it.
import server/scenarios { CommandResult, start_command }
import ../main { dated, in_march, run_on, with_files }
import ./files {
  Files, example, example_report, frequency_table, one_transmitter, pine_ridge, plain_receiver,
}

test "the example gives the report in example/report.txt" with scenarios {
  expect run_on(example, dated) == CommandResult { stdout: example_report }
}

test "the bare ranges, with the list for review on standard error" with scenarios {
  expect run_on(example, "{dated} --format ranges") == CommandResult {
    stdout: "19,57,166-171,393-399\n",
    stderr: """
      For review:
        line 8, 462.55 MHz, license L2 (Ridge Taxis), site S4 (Quarry)
          the site has no coordinates
          not flagged, but would spoil 62

      """,
  }

  frequencies = frequency_table(["L4,S1,454.025 MHz,25 kHz"])
  expect run_on(Files { ..example, frequencies }, "{dated} --format ranges")
    == CommandResult { stdout: "\n" }
}

test "the report in JSON" with scenarios {
  expected = `
    {"date":"2027-01-08","channel_count":400,"flagged_count":7,
    "transmitters":{"kept":1,"inactive":2,"too_far":0,"in_doubt":1},
    "ranges":[{"channels":{"first":393,"last":399},"low_hz":793000000,"high_hz":800000000,
    "source_count":2,"sources":[{"channels":{"first":396,"last":399},"harmonic":1,"folded":false,
    "transmitter":{"line":2,"license_id":"L3","holder":"Lake Mobile","site_id":"S2",
    "site_name":"Lake Tower","frequency_hz":801500000,"bandwidth_hz":10000000,
    "distance_m":55598}}]}],
    "review":[{"transmitter":{"line":3,"license_id":"L2","holder":"Ridge Taxis","site_id":"S4",
    "site_name":"Quarry","frequency_hz":462550000},
    "reasons":["the site has no coordinates","no bandwidth is given"],"flagged":false,
    "channels":[{"first":62,"last":62}]}]}
    `
  frequencies =
    frequency_table(["L3,S2,801.5 MHz,10 MHz", "L2,S4,462.55 MHz,", "L4,S1,,", "L4,S2,,"])
  expect run_on(Files { ..example, frequencies }, "{dated} --format json --sources 1")
    == CommandResult { stdout: expected.replace("\n", "") + "\n" }
}

test "sources come by harmonic, then direct before folded, then by distance" with scenarios {
  frequencies = frequency_table([
    "L2,S1,195.25 MHz,0 Hz",
    "L2,S1,390.5 MHz,0 Hz",
    "L1,S2,409.5 MHz,0 Hz",
    "L2,S1,409.5 MHz,0 Hz",
  ])
  expect run_on(Files { ..example, frequencies }, "{dated} --sources 3").stdout.contains("""
    9 (409 to 410 MHz)
      9 direct: line 5, 409.5 MHz, license L2 (Ridge Taxis), site S1 (Pine Ridge), 20.0 km
      9 direct: line 4, 409.5 MHz, license L1 (Valley TV), site S2 (Lake Tower), 55.6 km
      9 folded: line 3, 390.5 MHz, license L2 (Ridge Taxis), site S1 (Pine Ridge), 20.0 km
      and 1 more
    """)
}

test "a signal that crosses an edge of the band is named as direct and as folded" with scenarios {
  given = Files {
    ..pine_ridge,
    receiver: plain_receiver.replace(`"harmonics": 1`, `"harmonics": 2`),
    frequencies: frequency_table(["L1,S1,399 MHz,6 MHz", "L1,S1,1250.5 MHz,1 kHz"]),
  }

  expect run_on(given, dated) == CommandResult {
    stdout: """
      Ignore 17 of 400 channels on 2027-01-08, in 4 ranges.
      Transmitters: 2 kept, 0 inactive, 0 too far, 0 in doubt.

      0-4 (400 to 405 MHz)
        0-2 direct: line 2, 399 MHz, license L1 (Valley TV), site S1 (Pine Ridge), 20.0 km
        0-4 folded: line 2, 399 MHz, license L1 (Valley TV), site S1 (Pine Ridge), 20.0 km

      50 (450 to 451 MHz)
        50 folded: line 3, 1250.5 MHz, license L1 (Valley TV), site S1 (Pine Ridge), 20.0 km

      298-299 (698 to 700 MHz)
        298-299 harmonic 2, folded: line 3, 1250.5 MHz, license L1 (Valley TV), site S1 (Pine Ridge), 20.0 km

      391-399 (791 to 800 MHz)
        391-399 harmonic 2: line 2, 399 MHz, license L1 (Valley TV), site S1 (Pine Ridge), 20.0 km
        395-399 harmonic 2, folded: line 2, 399 MHz, license L1 (Valley TV), site S1 (Pine Ridge), 20.0 km

      """,
  }
}

test "transmitters that are all inactive or too far give an empty report" with scenarios {
  frequencies = frequency_table(["L2,S1,450.5 MHz,1 kHz", "L1,S2,460.5 MHz,1 kHz"])
  expect run_on(Files { ..one_transmitter, frequencies }, in_march) == CommandResult {
    stdout: """
      Ignore 0 of 400 channels on 2026-03-01, in 0 ranges.
      Transmitters: 0 kept, 1 inactive, 1 too far, 0 in doubt.

      """,
  }
}

test "damaged rows are reviewed, the rest are used, and the exit code says so" with scenarios {
  frequencies = frequency_table(["L2,S1,450.5 MHz,", "L2,S1,450.5,1 kHz", "L9,,10 MHz,1 kHz"])
  expect run_on(Files { ..example, frequencies }, dated) == CommandResult {
    exit_code: 1,
    stdout: """
      Ignore 1 of 400 channels on 2027-01-08, in 1 range.
      Transmitters: 1 kept, 0 inactive, 0 too far, 2 in doubt.

      50 (450 to 451 MHz)
        50 direct: line 2, 450.5 MHz, license L2 (Ridge Taxis), site S1 (Pine Ridge), 20.0 km

      For review:
        line 2, 450.5 MHz, license L2 (Ridge Taxis), site S1 (Pine Ridge)
          no bandwidth is given
          only its carrier is flagged, and spoils 50
        line 3, license L2 (Ridge Taxis), site S1 (Pine Ridge)
          the frequency "450.5" has no unit
          not flagged
        line 4, 10 MHz, license L9
          no site is given
          the license isn't in the table of licenses
          not flagged, but would spoil no channel

      """,
    stderr: "flagger: 2 transmitters have damaged entries: see the list for review\n",
  }
}

test "an entry for review says what's wrong with its site or its signal" with scenarios {
  given = Files {
    ..pine_ridge,
    sites: """
      site_id,name,latitude,longitude
      S1,Pine Ridge,49.5,-119.62
      S2,Depot,0,0
      S3,Van,49.4,-119.62
      S3,Van,49.41,-119.62
      S4,Quarry,-119.62,49.5
      """,
    frequencies: frequency_table([
      "L1,S2,500.5 MHz,1 kHz",
      "L1,S3,510.5 MHz,1 kHz",
      "L1,S4,520.5 MHz,1 kHz",
      "L1,S1,530.0000005 MHz,1 kHz",
      "L1,S1,0 MHz,1 kHz",
      "L1,S1,540.5 MHz,2 GHz",
    ]),
  }

  expect run_on(given, dated) == CommandResult {
    exit_code: 1,
    stdout: """
      Ignore 1 of 400 channels on 2027-01-08, in 1 range.
      Transmitters: 1 kept, 0 inactive, 0 too far, 5 in doubt.

      140 (540 to 541 MHz)
        140 direct: line 7, 540.5 MHz, license L1 (Valley TV), site S1 (Pine Ridge), 20.0 km

      For review:
        line 2, 500.5 MHz, license L1 (Valley TV), site S2 (Depot)
          the site's coordinates are 0, 0
          not flagged, but would spoil 100
        line 3, 510.5 MHz, license L1 (Valley TV), site S3 (Van)
          the site is listed again, with another location
          not flagged, but would spoil 110
        line 4, 520.5 MHz, license L1 (Valley TV), site S4 (Quarry)
          the site's coordinates "-119.62", "49.5" aren't valid degrees
          not flagged, but would spoil 120
        line 5, license L1 (Valley TV), site S1 (Pine Ridge)
          the frequency "530.0000005 MHz" isn't a whole number of hertz
          not flagged
        line 6, license L1 (Valley TV), site S1 (Pine Ridge)
          the frequency is 0
          not flagged
        line 7, 540.5 MHz, license L1 (Valley TV), site S1 (Pine Ridge)
          the bandwidth reaches below 0 Hz
          only its carrier is flagged, and spoils 140

      """,
    stderr: "flagger: 4 transmitters have damaged entries: see the list for review\n",
  }
}

type Cell = sound | blank | garbled

fn Cell.written(self, sound: Str) -> Text {
  match self {
    :sound => sound
    :blank => ""
    :garbled => "???"
  }
}

test "the exit code is 1 just when a reviewed transmitter has a cell that can't be read" (
  statuses: List<Cell>,
  latitude: Cell,
  longitude: Cell,
  frequency: Cell,
  bandwidth: Cell,
) with scenarios {
  license_rows = statuses.map(status => "L1,{status.written("active")}\n").join("")
  place = "{latitude.written("49.5")},{longitude.written("-119.6")}"
  signal = "{frequency.written("450 MHz")},{bandwidth.written("1 kHz")}"
  given = Files {
    ..example,
    licenses: "license_id,status\nL1,expired\n{license_rows}L1,\n",
    sites: "site_id,latitude,longitude\nS1,{place}\n",
    frequencies: frequency_table(["L1,S1,{signal}"]),
  }

  // One active row settles a license, whatever its other rows say.
  is_damaged = [latitude, longitude, frequency, bandwidth].has(:garbled)
    or (statuses.has(:garbled) and not statuses.has(:sound))
  outcome = run_on(given, dated)
  expect outcome.exit_code == if is_damaged { 1 } else { 0 }
  expect outcome.stdout.contains("???") == is_damaged
}

test "the register can't add lines to the report or control the terminal" with scenarios {
  frequencies = frequency_table(["\"L\n9\u{1b}[2J\",S1,\"1\n\u{1b}\",1 kHz"])
  report = run_on(Files { ..example, frequencies }, "{dated} --multiline frequencies").stdout
  expect not report.contains("\u{1b}")
  expect report.lines().size == 8
}

test "a reader that goes away ends the tool with 141" with scenarios {
  with_files(example, () => {
    process = start_command(dated)
    process.close_output()
    expect process.wait_for_exit(1m) == 141
  })
}
