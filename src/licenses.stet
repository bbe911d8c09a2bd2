// The register's table of licenses, which says who may transmit on the day of the observation.
import time { Date }
import ./delimited { Row, Table }
import ./fact { Doubt, Fact }

pub data License { holder: Text, is_active: Fact<Bool> }
pub type Licenses { by_id: Map<Text, License> }

type Status = granted | expired | not_in_force

// The single letters are those of the FCC's register.
table status_named(word: Str) -> Status? {
  "active" or "a" or "current" or "granted" or "issued" => :granted
  "expired" or "e" => :expired
  "canceled" or "cancelled" or "c" or "terminated" or "t" => :not_in_force
  "inactive" or "revoked" or "surrendered" or "suspended" => :not_in_force
  else             => none
}

pub fn parse(text: Str, day: Date) -> Licenses {
  var by_id = Map<Text, License>()
  source = Table(text)
  var rows = source.rows(["license_id", "status"], ["holder", "starts", "expires"])
  while rows.next() {
    row = rows.current()
    license = License { holder: row.cell("holder"), is_active: activity_in(row, day) }

    // A renewed license may have a row for each term, and is active if any of them is.
    edit kept = by_id.get_or_insert(row.cell("license_id"), license)
    if license.is_active == :known(true) or kept.is_active == :known(false) { kept = license }
  }

  Licenses { by_id }
}

pub fn Licenses.find(self, id: Str) -> License {
  if id.is_empty() {
    return License { holder: "", is_active: :unknown(:gap("no license is given")) }
  }

  @by_id.get(id) else License {
    holder: "",
    is_active: :unknown(:damage("the license isn't in the table of licenses")),
  }
}

fn activity_in(row: Row, day: Date) -> Fact<Bool> {
  :known(is_active(row, day) catch doubt { return :unknown(doubt) })
}

fn is_active(row: Row, day: Date) -> Bool {
  word = row.cell("status")
  status = status_named(word.lower_ascii())
  if status == :not_in_force { return false }

  starts = date_in(row, "starts")
  expires = date_in(row, "expires")
  if starts is some(first) and expires is some(last) and last < first {
    fail Doubt.damage("the license expires before it starts")
  }

  if not is_in_term(day, starts, expires) { return false }
  if word.is_empty() { fail Doubt.gap("the license has no status") }

  // A license that has expired since the day of an old observation was active on that day.
  known = status else fail Doubt.damage("the license's status \"{word}\" isn't a known one")
  known == :granted or expires is not none
}

fn is_in_term(day: Date, starts: Date?, expires: Date?) -> Bool {
  (starts else day) <= day and day <= (expires else day)
}

fn date_in(row: Row, column: Str) -> Date? {
  text = row.cell(column)
  if text.is_empty() { return none }
  Date.parse(text) else fail Doubt.damage("the license's date \"{text}\" isn't YYYY-MM-DD")
}
