// Where the telescope and the sites are.
import server/scenarios { CommandResult }
import ../main { dated, refusal, run_on }
import ./files { Files, frequency_table, one_transmitter, plain_receiver }

test "a receiver that's left at 0, 0 is refused" with scenarios {
  zero = each("0", "0.000", "-0.0", "0e0")
  receiver = plain_receiver.replace("49.32", "0").replace("-119.62", zero)
  expect run_on(Files { ..one_transmitter, receiver }, "{dated} --format json")
    == refusal(`r: "latitude" and "longitude" are both 0, which stands for "not known"`)
}

test "a place with just one coordinate of 0 is known" with scenarios {
  (north, east, sites) = each(
    ("0", "30", "S1,Equator Mast,0,30.1\nS2,Lake Tower,0.2,30\nS3,Far Hill,0.5,30\n"),
    ("0.05", "0", "S1,Equator Mast,0.05,0.1\nS2,Lake Tower,0.25,0\nS3,Far Hill,0.55,0\n"),
  )

  given = Files {
    receiver: plain_receiver.replace("49.32", north).replace("-119.62", east),
    sites: "site_id,name,latitude,longitude\n{sites}",
    licenses: "license_id,holder,status\nL1,Valley TV,active\nL2,Lake Mobile,active\n",
    frequencies: frequency_table([
      "L2,S2,500.5 MHz,1 kHz",
      "L1,S1,503.5 MHz,1 kHz",
      "L1,S3,503.6 MHz,1 kHz",
    ]),
  }

  expect run_on(given, "{dated} --guard 1 --sources 2") == CommandResult {
    stdout: """
      Ignore 6 of 400 channels on 2027-01-08, in 1 range.
      Transmitters: 3 kept, 0 inactive, 0 too far, 0 in doubt.
      Guard: 1 channel on each side.

      99-104 (499 to 505 MHz)
        103 direct: line 3, 503.5 MHz, license L1 (Valley TV), site S1 (Equator Mast), 11.1 km
        100 direct: line 2, 500.5 MHz, license L2 (Lake Mobile), site S2 (Lake Tower), 22.2 km
        and 1 more

      """,
  }
}
