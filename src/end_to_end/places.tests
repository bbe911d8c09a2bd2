// Where the telescope and the sites are.
import server/scenarios { CommandResult }
import ../main { dated, refusal, run_on }
import ./files { Files, frequency_table, one_transmitter, pine_ridge, plain_receiver }

test "a receiver that's left at 0, 0 is refused" with scenarios {
  zero = each("0", "0.000", "-0.0", "0e0")
  receiver = plain_receiver.replace("49.32", "0").replace("-119.62", zero)
  expect run_on(Files { ..one_transmitter, receiver }, "{dated} --format json")
    == refusal(`r: "latitude" and "longitude" are both 0, which stands for "not known"`)
}

test "a place with just one coordinate of 0 is known" with scenarios {
  (north, east, sites) = each(
    ("0", "30", "S1,Equator Mast,0,30.1\nS2,Lake Tower,0.2,30\nS3,Far Hill,0.5,30\n"),
    ("0.05", "0", "S1,Equator Mast,0.05,0.1\nS2,Lake Tower,0.25,0\nS3,Far Hill,0.55,0\n"),
  )

  given = Files {
    receiver: plain_receiver.replace("49.32", north).replace("-119.62", east),
    sites: "site_id,name,latitude,longitude\n{sites}",
    licenses: "license_id,holder,status\nL1,Valley TV,active\nL2,Lake Mobile,active\n",
    frequencies: frequency_table([
      "L2,S2,500.5 MHz,1 kHz",
      "L1,S1,503.5 MHz,1 kHz",
      "L1,S3,503.6 MHz,1 kHz",
    ]),
  }

  expect run_on(given, "{dated} --guard 1 --sources 2") == CommandResult {
    stdout: """
      Ignore 6 of 400 channels on 2027-01-08, in 1 range.
      Transmitters: 3 kept, 0 inactive, 0 too far, 0 in doubt.
      Guard: 1 channel on each side.

      99-104 (499 to 505 MHz)
        103 direct: line 3, 503.5 MHz, license L1 (Valley TV), site S1 (Equator Mast), 11.1 km
        100 direct: line 2, 500.5 MHz, license L2 (Lake Mobile), site S2 (Lake Tower), 22.2 km
        and 1 more

      """,
  }
}

test "a site exactly at the radius is kept, and one a meter past it is too far" with scenarios {
  expected = `
    {"date":"2027-01-08","channel_count":400,"flagged_count":2,"transmitters":{"kept":2,
    "inactive":0,"too_far":1,"in_doubt":0},"ranges":[{"channels":{"first":100,"last":101},
    "low_hz":500000000,"high_hz":502000000,"source_count":2,"sources":[{"channels":{"first":100,
    "last":100},"harmonic":1,"folded":false,"transmitter":{"line":2,"license_id":"L1",
    "holder":"Valley TV","site_id":"S1","site_name":"Pine Ridge","frequency_hz":500500000,
    "bandwidth_hz":1000,"distance_m":20015}}]}],"review":[{"transmitter":{"line":4,
    "license_id":"L1","holder":"Valley TV","site_id":"S1","site_name":"Pine Ridge",
    "frequency_hz":501500000,"distance_m":20015},"reasons":["no bandwidth is given"],"flagged":true,
    "channels":[{"first":101,"last":101}]}]}
    `
  given = Files {
    ..pine_ridge,
    receiver: plain_receiver.replace(`"radius_km": 100`, `"radius_km": 20.015`),
    sites: pine_ridge.sites + "S2,Next Field,49.50001,-119.62\n",
    frequencies: frequency_table([
      "L1,S1,500.5 MHz,1 kHz",
      "L1,S2,600.5 MHz,1 kHz",
      "L1,S1,501.5 MHz,",
    ]),
  }

  expect run_on(given, "{dated} --format json --sources 1")
    == CommandResult { stdout: expected.replace("\n", "") + "\n" }
}
