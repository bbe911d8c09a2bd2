// Which licenses are active on the day of the observation.
import time
import server/scenarios { CommandResult }
import ../main { dated, inputs, ranges_in_march, refusal, run_on }
import ./files { Files, example, frequency_table, one_transmitter, pine_ridge, plain_receiver }

test "the date decides which licenses are active, and is today unless it's given" with scenarios {
  expect run_on(example, "{inputs} --date 2019-12-31").stdout.contains("Old Paging")
  expect not run_on(example, "{inputs} --date 2020-01-01").stdout.contains("Old Paging")
  expect run_on(example, "{inputs} --date 2030-07-01 --format ranges").stdout == "19,57,170\n"
  expect run_on(example, inputs) == run_on(example, "{inputs} --date {time.date(Clock.now())}")
}

test "a license that's in force after its term has ended is reviewed" with scenarios {
  given = Files {
    receiver: plain_receiver,
    sites: example.sites,
    licenses: """
      license_id,holder,status,starts,expires
      L1,Valley TV,active,,2027-01-07
      L2,Lake Mobile,active,,2027-01-08
      L3,Old Paging,expired,,2027-01-07
      L4,New Radio,active,2027-01-09,2030-01-01
      L5,Ridge Taxis,active,2015-01-01,2019-12-31
      L5,Ridge Taxis,active,2020-01-01,2029-12-31
      """,
    frequencies: frequency_table([
      "L1,S1,500.5 MHz,1 kHz",
      "L2,S1,510.5 MHz,1 kHz",
      "L3,S1,520.5 MHz,1 kHz",
      "L4,S1,530.5 MHz,1 kHz",
      "L5,S1,540.5 MHz,1 kHz",
      "L1,S3,550.5 MHz,1 kHz",
    ]),
  }

  expect run_on(given, dated) == CommandResult {
    stdout: """
      Ignore 2 of 400 channels on 2027-01-08, in 2 ranges.
      Transmitters: 2 kept, 2 inactive, 1 too far, 1 in doubt.

      110 (510 to 511 MHz)
        110 direct: line 3, 510.5 MHz, license L2 (Lake Mobile), site S1 (Pine Ridge), 20.0 km

      140 (540 to 541 MHz)
        140 direct: line 6, 540.5 MHz, license L5 (Ridge Taxis), site S1 (Pine Ridge), 20.0 km

      For review:
        line 2, 500.5 MHz, license L1 (Valley TV), site S1 (Pine Ridge)
          the license's status is in force, but its term has ended
          not flagged, but would spoil 100

      """,
  }
}

test "an old observation goes by each license's status and term on that day" with scenarios {
  given = Files {
    ..pine_ridge,
    licenses: """
      license_id,status,starts,expires
      L1,E,2015-01-01,2020-06-01
      L2,expired,,
      L3,canceled,2015-01-01,2025-01-01
      L4,pending,,
      L5,granted,2020-06-01,
      L6,active,,01/02/2027
      """,
    frequencies: frequency_table([
      "L1,S1,510.5 MHz,1 kHz",
      "L2,S1,520.5 MHz,1 kHz",
      "L3,S1,530.5 MHz,1 kHz",
      "L4,S1,540.5 MHz,1 kHz",
      "L5,S1,550.5 MHz,1 kHz",
      "L6,S1,560.5 MHz,1 kHz",
    ]),
  }

  expect run_on(given, "{inputs} --date 2020-06-01") == CommandResult {
    exit_code: 1,
    stdout: """
      Ignore 2 of 400 channels on 2020-06-01, in 2 ranges.
      Transmitters: 2 kept, 2 inactive, 0 too far, 2 in doubt.

      110 (510 to 511 MHz)
        110 direct: line 2, 510.5 MHz, license L1, site S1 (Pine Ridge), 20.0 km

      150 (550 to 551 MHz)
        150 direct: line 6, 550.5 MHz, license L5, site S1 (Pine Ridge), 20.0 km

      For review:
        line 5, 540.5 MHz, license L4, site S1 (Pine Ridge)
          the license's status "pending" isn't a known one
          not flagged, but would spoil 140
        line 7, 560.5 MHz, license L6, site S1 (Pine Ridge)
          the license's date "01/02/2027" isn't YYYY-MM-DD
          not flagged, but would spoil 160

      """,
    stderr: "flagger: 2 transmitters have damaged entries: see the list for review\n",
  }
}

test "a column of dates under a near name is refused" with scenarios {
  expiry = "license_id,status,expiry\nL1,expired,2026-06-30\n"
  expect run_on(Files { ..one_transmitter, licenses: expiry }, ranges_in_march)
    == refusal(`l: there's a heading "expiry", but no column is named expires`)

  start = "license_id,status,License Start Date,expires\nL1,active,2026-04-01,2030-01-01"
  expect run_on(Files { ..one_transmitter, licenses: start }, ranges_in_march)
    == refusal(`l: there's a heading "License Start Date", but no column is named starts`)
}

test "a near name is ignored if the proper column is there too" with scenarios {
  licenses = "license_id,status,expiry_reason,Expires\nL1,expired,not renewed,2026-06-30\n"
  expect run_on(Files { ..one_transmitter, licenses }, ranges_in_march)
    == CommandResult { stdout: "50\n" }
}
