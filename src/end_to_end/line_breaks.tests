// A line break between quotes, --multiline, and a CR alone.
import server/scenarios { CommandResult }
import ../delimited { line_break_on }
import ../main { dated, ranges_in_march, refusal, run_on }
import ./files { Files, example, one_transmitter, pine_ridge }

fn line_break_in(name: Str, line: Int) -> CommandResult { refusal("{name}: {line_break_on(line)}") }

test "ditto marks can't hide a row beside a short one" with scenarios {
  frequencies = "license_id,site_id,frequency,bandwidth,note,checked\n"
    + "L1,S1,450.5 MHz,1 kHz,main,yes\nL1,S1,500.5 MHz,1 kHz,\"\nL1,S1,600.5 MHz,1 kHz,\",yes\n"
  expect run_on(Files { ..one_transmitter, frequencies }, dated) == line_break_in("f", 3)
}

test "ditto marks can't hide a license's renewal" with scenarios {
  licenses = "license_id,status,expires,holder,note\n"
    + "L1,expired,2020-01-01,\"\nL1,active,2030-01-01,\",renewed\n"
  options = each("", " --multiline sites,frequencies --format ranges")
  expect run_on(Files { ..one_transmitter, licenses }, dated + options) == line_break_in("l", 2)
}

test "quotes are taken at their word in the tables that --multiline names" with scenarios {
  given = Files {
    ..one_transmitter,
    sites: example.sites,
    licenses: "license_id,status,address\nL1,active,\"Valley TV\n12 Main St, Penticton, BC\"\n",
    frequencies: "license_id,site_id,frequency,bandwidth,note\n"
      + "L1,S1,500.5 MHz,1 kHz,\"two\nlines\"\nL1,S1,600.5 MHz,1 kHz,\n",
  }

  expect run_on(given, "{dated} --multiline frequencies,licenses") == CommandResult {
    stdout: """
      Ignore 2 of 400 channels on 2027-01-08, in 2 ranges.
      Transmitters: 2 kept, 0 inactive, 0 too far, 0 in doubt.

      100 (500 to 501 MHz)
        100 direct: line 2, 500.5 MHz, license L1, site S1 (Pine Ridge), 20.0 km

      200 (600 to 601 MHz)
        200 direct: line 4, 600.5 MHz, license L1, site S1 (Pine Ridge), 20.0 km

      """,
  }
}

test "a line break between quotes is refused unless --multiline names its table" with scenarios {
  (name, file, text) = each(
    ("sites", "s", "site_id,latitude,longitude,note\nS1,49.5,-119.62,"),
    ("licenses", "l", "license_id,status,note\nL1,active,"),
    ("frequencies", "f", "license_id,site_id,frequency,bandwidth,note\nL1,S1,450.5 MHz,1 kHz,"),
  )

  named = each("sites", "licenses", "frequencies", "licenses,sites", "sites,frequencies,sites")
  given = one_transmitter.with_table(file, "{text}\"a{each("\n", "\r\n", "\r")}b\"\n")
  expect run_on(given, "{ranges_in_march} --multiline {named}")
    == if named.contains(name) { CommandResult { stdout: "50\n" } } else { line_break_in(file, 2) }
}

test "a value of --multiline that isn't a list of tables is refused" with scenarios {
  value = each("", "all", "Sites", "site", "receiver", "sites,", ",sites", "sites;licenses")
  expect run_on(example, "{dated} --multiline={value}") == refusal(
    "--multiline must be sites, licenses or frequencies, or several with commas between (see --help)"
  )
}

test "stray quotes can't hide a row that follows a CR alone" with scenarios {
  frequencies = "note,license_id,site_id,frequency,bandwidth,remark\n"
    + "\",L1,S1,450.5 MHz,1 kHz,\"\r\",L1,S1,460.5 MHz,1 kHz,x\n"
  expect run_on(Files { ..one_transmitter, frequencies }, ranges_in_march)
    == refusal("f: line 2: a CR alone divides what look like two rows")
}

test "a CR alone in an ordinary note doesn't divide its row" with scenarios {
  frequencies = "license_id,site_id,frequency,bandwidth,note\n"
    + "L1,S1,450.5 MHz,1 kHz,old\rmast\nL1,S1,460.5 MHz,1 kHz,x\n"
  expect run_on(Files { ..one_transmitter, frequencies }, ranges_in_march)
    == CommandResult { stdout: "50,60\n" }
}

test "a CR alone ends every line, even a blank one, if it ends the header" with scenarios {
  frequencies = "license_id,site_id,frequency,bandwidth,note\r\r,,,,\r"
    + "L1,S1,500.5 MHz,1 kHz,24\" dish\rL1,S1,501.5 MHz,1 kHz,\"north, upper\"\r"
  expect run_on(Files { ..pine_ridge, frequencies }, dated) == CommandResult {
    stdout: """
      Ignore 2 of 400 channels on 2027-01-08, in 1 range.
      Transmitters: 2 kept, 0 inactive, 0 too far, 0 in doubt.

      100-101 (500 to 502 MHz)
        100 direct: line 4, 500.5 MHz, license L1 (Valley TV), site S1 (Pine Ridge), 20.0 km
        101 direct: line 5, 501.5 MHz, license L1 (Valley TV), site S1 (Pine Ridge), 20.0 km

      """,
  }
}
