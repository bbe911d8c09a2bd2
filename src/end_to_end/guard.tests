// Widening each range, with --guard.
import server/scenarios { CommandResult }
import ../main { dated, refusal, run_on }
import ./files { Files, example, example_report, frequency_table, power_table }

test "a guard widens each range, but not its sources or an entry for review" with scenarios {
  expect run_on(example, "{dated} --guard 2") == CommandResult {
    stdout: """
      Ignore 29 of 400 channels on 2027-01-08, in 4 ranges.
      Transmitters: 4 kept, 1 inactive, 1 too far, 1 in doubt.
      Guard: 2 channels on each side.

      17-21 (417 to 422 MHz)
        19 harmonic 2, folded: line 5, 190.1 MHz, license L2 (Ridge Taxis), site S1 (Pine Ridge), 20.0 km

      55-59 (455 to 460 MHz)
        57 harmonic 3: line 3, 152.48 MHz, license L2 (Ridge Taxis), site S1 (Pine Ridge), 20.0 km

      164-173 (564 to 574 MHz)
        166-171 direct: line 2, 569 MHz, license L1 (Valley TV), site S2 (Lake Tower), 55.6 km
        170 harmonic 3: line 5, 190.1 MHz, license L2 (Ridge Taxis), site S1 (Pine Ridge), 20.0 km

      391-399 (791 to 800 MHz)
        396-399 direct: line 4, 801.5 MHz, license L3 (Lake Mobile), site S2 (Lake Tower), 55.6 km
        393-399 folded: line 4, 801.5 MHz, license L3 (Lake Mobile), site S2 (Lake Tower), 55.6 km

      For review:
        line 8, 462.55 MHz, license L2 (Ridge Taxis), site S4 (Quarry)
          the site has no coordinates
          not flagged, but would spoil 62

      """,
  }
}

test "the bare ranges have the guard, and are joined where they meet" with scenarios {
  (guard, ranges) = each(
    ("3", "16-22,54-60,163-174,390-399\n"),
    ("18", "1-37,39-75,148-189,375-399\n"),
    ("19", "0-76,147-190,374-399\n"),
    ("9223372036854775807", "0-399\n"),
  )

  unguarded = run_on(example, "{dated} --format ranges")
  expect run_on(example, "{dated} --format ranges --guard {guard}")
    == CommandResult { ..unguarded, stdout: ranges }
}

test "a joined range ranks all of its sources together" with scenarios {
  frequencies =
    frequency_table(["L1,S2,450.5 MHz,0 Hz", "L2,S1,226.75 MHz,0 Hz", "L2,S1,456.5 MHz,0 Hz"])
  report = run_on(Files { ..example, frequencies }, "{dated} --guard 1 --sources 2").stdout
  expect report.contains("""
    49-57 (449 to 458 MHz)
      56 direct: line 4, 456.5 MHz, license L2 (Ridge Taxis), site S1 (Pine Ridge), 20.0 km
      50 direct: line 2, 450.5 MHz, license L1 (Valley TV), site S2 (Lake Tower), 55.6 km
      and 1 more
    """)
}

test "a harmonic below the threshold gets no guard" with scenarios {
  expect run_on(example, "{dated} --threshold -150 --guard 1") == CommandResult {
    stdout: """
      Ignore 19 of 400 channels on 2027-01-08, in 3 ranges.
      Transmitters: 4 kept, 1 inactive, 1 too far, 0 too weak, 1 in doubt.
      Threshold: -150.0 dBW/m2.
      Guard: 1 channel on each side.

      18-20 (418 to 421 MHz)
        19 harmonic 2, folded: line 5, 190.1 MHz, license L2 (Ridge Taxis), site S1 (Pine Ridge), 20.0 km, -143.0 dBW/m2

      165-172 (565 to 573 MHz)
        166-171 direct: line 2, 569 MHz, license L1 (Valley TV), site S2 (Lake Tower), 55.6 km, -62.8 dBW/m2

      392-399 (792 to 800 MHz)
        396-399 direct: line 4, 801.5 MHz, license L3 (Lake Mobile), site S2 (Lake Tower), 55.6 km, -78.8 dBW/m2
        393-399 folded: line 4, 801.5 MHz, license L3 (Lake Mobile), site S2 (Lake Tower), 55.6 km, -78.8 dBW/m2

      For review:
        line 8, 462.55 MHz, license L2 (Ridge Taxis), site S4 (Quarry)
          the site has no coordinates
          not flagged, but would spoil 62

      """,
  }
}

test "a guard stops at both ends of a band of centered, descending channels" with scenarios {
  layout = `1024, "channel_order": "descending", "channel_alignment": "center"`
  given = Files {
    ..example,
    receiver: example.receiver
      .replace(`"channels": 400`, "\"channels\": {layout}")
      .replace(`"harmonics": 3`, `"harmonics": 1`),
    frequencies: frequency_table(["L3,S2,799.6 MHz,25 kHz", "L2,S1,400.8 MHz,12.5 kHz"]),
  }

  expect run_on(given, "{dated} --guard 3") == CommandResult {
    stdout: """
      Ignore 10 of 1024 channels on 2027-01-08, in 2 ranges.
      Transmitters: 2 kept, 0 inactive, 0 too far, 0 in doubt.
      Guard: 3 channels on each side.

      0-4 (798.242187 to 800 MHz)
        1 direct: line 2, 799.6 MHz, license L3 (Lake Mobile), site S2 (Lake Tower), 55.6 km

      1019-1023 (400.195312 to 402.148438 MHz)
        1022 direct: line 3, 400.8 MHz, license L2 (Ridge Taxis), site S1 (Pine Ridge), 20.0 km

      """,
  }
}

test "a guard that's wider than the band flags all of it, however large it is" with scenarios {
  guard = each("1000", "9223372036854775807", "100000000000000000000")
  frequencies = frequency_table(["L1,S2,569 MHz,5.38 MHz", "L9,S1,462.55 MHz,12.5 kHz"])
  expect run_on(Files { ..example, frequencies }, "{dated} --guard {guard}") == CommandResult {
    exit_code: 1,
    stdout: """
      Ignore 400 of 400 channels on 2027-01-08, in 1 range.
      Transmitters: 1 kept, 0 inactive, 0 too far, 1 in doubt.
      Guard: {guard} channels on each side.

      0-399 (400 to 800 MHz)
        166-171 direct: line 2, 569 MHz, license L1 (Valley TV), site S2 (Lake Tower), 55.6 km

      For review:
        line 3, 462.55 MHz, license L9, site S1 (Pine Ridge)
          the license isn't in the table of licenses
          not flagged, but would spoil 62

      """,
    stderr: "flagger: 1 transmitter has damaged entries: see the list for review\n",
  }
}

test "the report in JSON, with a guard" with scenarios {
  expected = `
    {"date":"2027-01-08","threshold_dbw_m2":-100.0,"guard_channels":4,"channel_count":400,
    "flagged_count":14,"transmitters":{"kept":2,"inactive":0,"too_far":0,"too_weak":0,
    "in_doubt":1},"ranges":[{"channels":{"first":162,"last":175},"low_hz":562000000,
    "high_hz":576000000,"source_count":1,"sources":[{"channels":{"first":166,"last":171},
    "harmonic":1,"folded":false,"level_dbw_m2":-62.8,"transmitter":{"line":2,"license_id":"L1",
    "holder":"Valley TV","site_id":"S2","site_name":"Lake Tower","frequency_hz":569000000,
    "bandwidth_hz":5380000,"distance_m":55598}}]}],"review":[{"transmitter":{"line":4,
    "license_id":"L2","holder":"Ridge Taxis","site_id":"S4","site_name":"Quarry",
    "frequency_hz":462550000,"bandwidth_hz":12500},"reasons":["the site has no coordinates"],
    "flagged":false,"channels":[{"first":62,"last":62}]}]}
    `
  frequencies = power_table([
    "L1,S2,569 MHz,5.38 MHz,20 kW",
    "L2,S1,152.48 MHz,12.5 kHz,25 W",
    "L2,S4,462.55 MHz,12.5 kHz,5 W",
  ])
  expect run_on(
    Files { ..example, frequencies },
    "{dated} --format json --threshold -100 --guard 4",
  ) == CommandResult { stdout: expected.replace("\n", "") + "\n" }
}

test "JSON gives a guard as a plain number, however large it is" with scenarios {
  digits = "9".repeat(each(1, 16, 20, 1000))
  expect run_on(example, "{dated} --format json --guard +0{digits}").stdout
    .starts_with(`{"date":"2027-01-08","guard_channels":` + digits + `,"channel_count":400,`)
}

test "a guard of 0 changes nothing" with scenarios {
  expect run_on(example, "{dated} --guard 0") == CommandResult { stdout: example_report }

  command = "{dated} --format {each("json", "ranges")}"
  expect run_on(example, "{command} --guard 0") == run_on(example, command)
}

test "a bad guard is refused" with scenarios {
  option = each("--guard -1", "--guard 1.5", "--guard wide", "--guard=")
  expect run_on(example, "{dated} {option}")
    == refusal("--guard must be a whole number, 0 or more (see --help)")
}
