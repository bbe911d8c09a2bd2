// The files that the end-to-end tests run on. Each set is given in full, and a test says which of
// its files it replaces, as in `Files { ..example, sites: "…" }`.
pub data Files { receiver: Text, sites: Text, licenses: Text, frequencies: Text }

const example_receiver: Str = embed "../../example/receiver.json"
const example_sites: Str = embed "../../example/sites.csv"
const example_licenses: Str = embed "../../example/licenses.csv"
const example_frequencies: Str = embed "../../example/frequencies.csv"
pub const example_report: Str = embed "../../example/report.txt"

pub const example = Files {
  receiver: example_receiver,
  sites: example_sites,
  licenses: example_licenses,
  frequencies: example_frequencies,
}

pub fn frequency_table(rows: [Str]) -> Text {
  "license_id,site_id,frequency,bandwidth\n" + rows.join("\n")
}
