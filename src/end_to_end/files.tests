// The files that the end-to-end tests run on. Each set is given in full, and a test says which of
// its files it replaces, as in `Files { ..example, sites: "…" }`.
pub data Files { receiver: Text, sites: Text, licenses: Text, frequencies: Text }

const example_receiver: Str = embed "../../example/receiver.json"
const example_sites: Str = embed "../../example/sites.csv"
const example_licenses: Str = embed "../../example/licenses.csv"
const example_frequencies: Str = embed "../../example/frequencies.csv"
pub const example_report: Str = embed "../../example/report.txt"

pub const example = Files {
  receiver: example_receiver,
  sites: example_sites,
  licenses: example_licenses,
  frequencies: example_frequencies,
}

// Channel n is from 400 + n to 401 + n MHz.
pub const plain_receiver = `
  {"latitude": 49.32, "longitude": -119.62, "radius_km": 100, "band_start": "400 MHz",
  "sample_rate": "800 MHz", "channels": 400, "harmonics": 1}
  `

// The transmitter spoils channel 50. S2 is too far, and L2 is inactive.
pub const one_transmitter = Files {
  receiver: plain_receiver,
  sites: "site_id,latitude,longitude\nS1,49.5,-119.62\nS2,55,-119.62\n",
  licenses: "license_id,status\nL1,active\nL2,canceled\n",
  frequencies: frequency_table(["L1,S1,450.5 MHz,1 kHz"]),
}

// A report on these has names in it. There are no rows of frequencies, so a test gives its own.
pub const pine_ridge = Files {
  receiver: plain_receiver,
  sites: "site_id,name,latitude,longitude\nS1,Pine Ridge,49.5,-119.62\n",
  licenses: "license_id,holder,status\nL1,Valley TV,active\n",
  frequencies: "",
}

// Replaces the table that has this name on the command line.
pub fn Files.with_table(self, name: Str, text: Str) -> Files {
  match name {
    "s" => Files { ..self, sites: text }
    "l" => Files { ..self, licenses: text }
    "f" => Files { ..self, frequencies: text }
    else => panic("only a table is replaced")
  }
}

pub fn frequency_table(rows: [Str]) -> Text {
  "license_id,site_id,frequency,bandwidth\n" + rows.join("\n")
}

pub fn power_table(rows: [Str]) -> Text {
  "license_id,site_id,frequency,bandwidth,power\n" + rows.join("\n")
}
