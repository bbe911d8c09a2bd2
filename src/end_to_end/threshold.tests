// Flagging only what's strong enough, with --threshold.
import server/scenarios { CommandResult }
import ../main { dated, refusal, run_on }
import ./files { Files, example, power_table }

const lossy_receiver = `
  {"latitude": 49.32, "longitude": -119.62, "radius_km": 100, "band_start": "400 MHz",
  "sample_rate": "800 MHz", "channels": 400, "harmonics": 4,
  "passband": {"low": "380 MHz", "high": "900 MHz"}, "harmonic_loss_db": [60, 70.5]}
  `

// S5 is at the telescope, and L5 is in doubt.
const lossy = Files {
  receiver: lossy_receiver,
  sites: example.sites + "S5,Control Room,49.32,-119.62\n",
  licenses: """
    license_id,holder,status
    L1,Valley TV,active
    L2,Ridge Taxis,active
    L3,Lake Mobile,active
    L4,Old Paging,canceled
    L5,New Radio,
    """,
  frequencies: example.frequencies,
}

test "a threshold drops weak harmonics, and the strongest source comes first" with scenarios {
  frequencies = power_table([
    "L1,S2,569 MHz,5.38 MHz,20 kW",
    "L2,S1,152.48 MHz,12.5 kHz,25 W",
    "L3,S2,801.5 MHz,10 MHz,500 W",
    "L2,S1,285.1 MHz,12.5 kHz,25 W",
    "L4,S1,454.025 MHz,25 kHz,100 W",
    "L1,S3,605 MHz,5.38 MHz,1 MW",
    "L2,S4,462.55 MHz,12.5 kHz,5 W",
    "L1,S2,107.9 MHz,200 kHz,50 kW",
    "L2,S1,568.5 MHz,12.5 kHz,5 W",
  ])
  expect run_on(Files { ..lossy, frequencies }, "{dated} --threshold -150") == CommandResult {
    stdout: """
      Ignore 15 of 400 channels on 2027-01-08, in 3 ranges.
      Transmitters: 6 kept, 1 inactive, 1 too far, 0 too weak, 1 in doubt.
      Threshold: -150.0 dBW/m2.

      31-32 (431 to 433 MHz)
        31-32 harmonic 4: line 9, 107.9 MHz, license L1 (Valley TV), site S2 (Lake Tower), 55.6 km, -129.4 dBW/m2

      166-171 (566 to 572 MHz)
        166-171 direct: line 2, 569 MHz, license L1 (Valley TV), site S2 (Lake Tower), 55.6 km, -62.8 dBW/m2
        168 direct: line 10, 568.5 MHz, license L2 (Ridge Taxis), site S1 (Pine Ridge), 20.0 km, -90.0 dBW/m2
        170 harmonic 2: line 5, 285.1 MHz, license L2 (Ridge Taxis), site S1 (Pine Ridge), 20.0 km, -143.0 dBW/m2

      393-399 (793 to 800 MHz)
        396-399 direct: line 4, 801.5 MHz, license L3 (Lake Mobile), site S2 (Lake Tower), 55.6 km, -78.9 dBW/m2
        393-399 folded: line 4, 801.5 MHz, license L3 (Lake Mobile), site S2 (Lake Tower), 55.6 km, -78.9 dBW/m2

      For review:
        line 8, 462.55 MHz, license L2 (Ridge Taxis), site S4 (Quarry)
          the site has no coordinates
          not flagged, but would spoil 62

      """,
  }
}

test "a power in any unit is flagged at the threshold, and not below it" with scenarios {
  frequencies = """
    license_id,site_id,frequency,bandwidth,power,power_unit
    L1,S1,450.5 MHz,1 kHz,1 kW,
    L1,S1,451.5 MHz,1 kHz,1000,w
    L1,S1,452.5 MHz,1 kHz,29.9,dBW
    L1,S1,453.5 MHz,1 kHz,60 dBm,DBM
    L1,S1,454.5 MHz,1 kHz,0.001 MW,
    L1,S1,455.5 MHz,1 kHz,1000000,mW
    L1,S1,456.5 MHz,1 kHz,1000 mW,
    L1,S1,457.5 MHz,1 kHz,0 dBW,
    L1,S1,458.5 MHz,1 kHz,0 W,
    L1,S1,459.5 MHz,1 kHz,-3,dBm
    """
  expect run_on(Files { ..lossy, frequencies }, "{dated} --format ranges --threshold -67.0")
    == CommandResult { stdout: "50-51,53-55,58\n" }
}

test "an unknown power is flagged at any level, and a damaged one is reviewed" with scenarios {
  frequencies = power_table([
    "L1,S1,450.5 MHz,1 kHz,1 kW",
    "L2,S2,450.6 MHz,1 kHz,",
    "L2,S1,450.7 MHz,1 kHz,5 mw",
    "L2,S1,225.2 MHz,1 kHz,0 W",
    "L3,S1,460.5 MHz,,-999 dBW",
    "L3,S1,470.5 MHz,1 kHz,25",
  ])
  outcome = run_on(Files { ..lossy, frequencies }, "{dated} --sources 3 --threshold -90")
  expect outcome == CommandResult {
    exit_code: 1,
    stdout: """
      Ignore 4 of 400 channels on 2027-01-08, in 4 ranges.
      Transmitters: 6 kept, 0 inactive, 0 too far, 0 too weak, 0 in doubt.
      Threshold: -90.0 dBW/m2.

      50 (450 to 451 MHz)
        50 direct: line 4, 450.7 MHz, license L2 (Ridge Taxis), site S1 (Pine Ridge), 20.0 km, level unknown
        50 direct: line 3, 450.6 MHz, license L2 (Ridge Taxis), site S2 (Lake Tower), 55.6 km, level unknown
        50 harmonic 2: line 5, 225.2 MHz, license L2 (Ridge Taxis), site S1 (Pine Ridge), 20.0 km, level unknown
        and 1 more

      60 (460 to 461 MHz)
        60 direct: line 6, 460.5 MHz, license L3 (Lake Mobile), site S1 (Pine Ridge), 20.0 km, level unknown

      70 (470 to 471 MHz)
        70 direct: line 7, 470.5 MHz, license L3 (Lake Mobile), site S1 (Pine Ridge), 20.0 km, level unknown

      275 (675 to 676 MHz)
        275 harmonic 3: line 5, 225.2 MHz, license L2 (Ridge Taxis), site S1 (Pine Ridge), 20.0 km, level unknown

      For review:
        line 4, 450.7 MHz, license L2 (Ridge Taxis), site S1 (Pine Ridge)
          the power "5 mw" can't be used
          flagged at any level, and spoils 50
        line 6, 460.5 MHz, license L3 (Lake Mobile), site S1 (Pine Ridge)
          no bandwidth is given
          the power "-999 dBW" can't be used
          only its carrier is flagged, and spoils 60
        line 7, 470.5 MHz, license L3 (Lake Mobile), site S1 (Pine Ridge)
          the power "25" can't be used
          flagged at any level, and spoils 70

      """,
    stderr: "flagger: 3 transmitters have damaged entries: see the list for review\n",
  }
}

test "a transmitter that's too weak is counted, and never reviewed" with scenarios {
  frequencies = power_table([
    "L5,S1,420.3 MHz,1 kHz,25 W",
    "L5,S1,430.3 MHz,1 kHz,-30 dBm",
    "L2,S4,440.3 MHz,1 kHz,-30 dBm",
    "L4,S1,450.5 MHz,1 kHz,-30 dBm",
    "L2,S3,460.5 MHz,1 kHz,-30 dBm",
    "L2,S1,470.5,1 kHz,-30 dBm",
    "L2,S5,433.92 MHz,1 kHz,-30 dBm",
  ])
  expect run_on(Files { ..lossy, frequencies }, "{dated} --threshold -130.5") == CommandResult {
    stdout: """
      Ignore 1 of 400 channels on 2027-01-08, in 1 range.
      Transmitters: 1 kept, 1 inactive, 1 too far, 2 too weak, 2 in doubt.
      Threshold: -130.5 dBW/m2.

      33 (433 to 434 MHz)
        33 direct: line 8, 433.92 MHz, license L2 (Ridge Taxis), site S5 (Control Room), 0.0 km, -70.9 dBW/m2

      For review:
        line 2, 420.3 MHz, license L5 (New Radio), site S1 (Pine Ridge)
          the license has no status
          not flagged, but would spoil 20
        line 4, 440.3 MHz, license L2 (Ridge Taxis), site S4 (Quarry)
          the site has no coordinates
          not flagged, but would spoil 40,319

      """,
  }
}

test "without a threshold, powers and losses have no effect" with scenarios {
  frequencies = power_table(["L2,S1,152.48 MHz,12.5 kHz,1 mW", "L1,S2,569 MHz,5.38 MHz,lots"])
  expect run_on(Files { ..lossy, frequencies }, dated) == CommandResult {
    stdout: """
      Ignore 8 of 400 channels on 2027-01-08, in 3 ranges.
      Transmitters: 2 kept, 0 inactive, 0 too far, 0 in doubt.

      57 (457 to 458 MHz)
        57 harmonic 3: line 2, 152.48 MHz, license L2 (Ridge Taxis), site S1 (Pine Ridge), 20.0 km

      166-171 (566 to 572 MHz)
        166-171 direct: line 3, 569 MHz, license L1 (Valley TV), site S2 (Lake Tower), 55.6 km

      209 (609 to 610 MHz)
        209 harmonic 4: line 2, 152.48 MHz, license L2 (Ridge Taxis), site S1 (Pine Ridge), 20.0 km

      """,
  }
}

test "the report in JSON, with a threshold" with scenarios {
  expected = `
    {"date":"2027-01-08","threshold_dbw_m2":-100.0,"channel_count":400,"flagged_count":2,
    "transmitters":{"kept":2,"inactive":0,"too_far":0,"too_weak":1,"in_doubt":1},
    "ranges":[{"channels":{"first":50,"last":50},"low_hz":450000000,"high_hz":451000000,
    "source_count":2,"sources":[{"channels":{"first":50,"last":50},"harmonic":2,"folded":false,
    "transmitter":{"line":3,"license_id":"L1","holder":"Valley TV","site_id":"S2",
    "site_name":"Lake Tower","frequency_hz":225250000,"bandwidth_hz":1000,"distance_m":55598}},
    {"channels":{"first":50,"last":50},"harmonic":1,"folded":false,"level_dbw_m2":-90.0,
    "transmitter":{"line":2,"license_id":"L2","holder":"Ridge Taxis","site_id":"S1",
    "site_name":"Pine Ridge","frequency_hz":450500000,"bandwidth_hz":1000,"distance_m":20015}}]},
    {"channels":{"first":275,"last":275},"low_hz":675000000,"high_hz":676000000,"source_count":1,
    "sources":[{"channels":{"first":275,"last":275},"harmonic":3,"folded":false,
    "transmitter":{"line":3,"license_id":"L1","holder":"Valley TV","site_id":"S2",
    "site_name":"Lake Tower","frequency_hz":225250000,"bandwidth_hz":1000,"distance_m":55598}}]}],
    "review":[{"transmitter":{"line":5,"license_id":"L2","holder":"Ridge Taxis","site_id":"S4",
    "site_name":"Quarry","frequency_hz":462550000,"bandwidth_hz":12500},
    "reasons":["the site has no coordinates"],"flagged":false,"channels":[{"first":62,
    "last":62}]}]}
    `
  frequencies = power_table([
    "L2,S1,450.5 MHz,1 kHz,5 W",
    "L1,S2,225.25 MHz,1 kHz,",
    "L2,S1,460.5 MHz,1 kHz,10 mW",
    "L2,S4,462.55 MHz,12.5 kHz,1 mW",
  ])
  expect run_on(Files { ..lossy, frequencies }, "{dated} --format json --threshold -100")
    == CommandResult { stdout: expected.replace("\n", "") + "\n" }
}

test "a threshold needs a column of power" with scenarios {
  frequencies = "license_id,site_id,frequency,bandwidth,power_w\nL1,S2,569 MHz,5.38 MHz,20000\n"
  expect run_on(Files { ..lossy, frequencies }, "{dated} --threshold -150")
    == refusal("f: no column is named power")
}

test "a negative loss is refused, with or without a threshold" with scenarios {
  given = Files {
    ..lossy,
    receiver: lossy_receiver.replace("60, 70.5", "-60"),
    frequencies: power_table(["L1,S2,569 MHz,5.38 MHz,20 kW"]),
  }

  expect run_on(given, each("{dated} --threshold -150", "{dated}"))
    == refusal(`r: "harmonic_loss_db[0]": can't be negative`)
}

test "a bad threshold is refused" with scenarios {
  threshold = each("", "weak", "nan", "-150.05", "-150dB", "-1,5")
  expect run_on(lossy, "{dated} --threshold={threshold}")
    == refusal("--threshold has to be a number with at most 1 decimal places (see --help)")
}
