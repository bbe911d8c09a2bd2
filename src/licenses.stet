// The register's table of licenses, which says who may transmit on the day of the observation.
import time { Date }
import ./delimited { Record, Row, Table }
import ./delimited/columns { Columns, NearName }
import ./fact { Doubt, Fact }

pub data License { holder: Text, is_active: Fact<Bool> }
pub type Licenses { by_id: Map<Text, License> }

const license_columns = Columns {
  required: ["license_id", "status"],
  optional: ["holder", "starts", "expires"],
  near_names: [
    NearName { stem: "expir", column: "expires" },
    NearName { stem: "start", column: "starts" },
  ],
}

type Status = granted | expired | not_in_force

// The single letters are those of the FCC's register.
table status_named(word: Str) -> Status? {
  "active" or "a" or "current" or "granted" or "issued" => :granted
  "expired" or "e" => :expired
  "canceled" or "cancelled" or "c" or "terminated" or "t" => :not_in_force
  "inactive" or "revoked" or "surrendered" or "suspended" => :not_in_force
  else             => none
}

spec fn has_status(record: Record, words: [[u8]]) -> Bool {
  words.has(record.cell("status").lower_ascii())
}

spec fn is_in_force(record: Record) -> Bool {
  has_status(record, ["active", "a", "current", "granted", "issued"])
}

// Each date is blank or can be read, and they're in order.
spec fn has_sound_term(record: Record) -> Bool {
  starts = time.parsed_date(record.cell("starts"))
  expires = time.parsed_date(record.cell("expires"))
  (starts is not none or record.cell("starts") == "")
    and (expires is not none or record.cell("expires") == "")
    and not (starts is some(first) and expires is some(last) and last < first)
}

spec fn is_before_term(record: Record, day: Date) -> Bool {
  time.parsed_date(record.cell("starts")) is some(first) and day < first
}

spec fn is_after_term(record: Record, day: Date) -> Bool {
  time.parsed_date(record.cell("expires")) is some(last) and last < day
}

spec fn shows_active(record: Record, day: Date) -> Bool {
  has_sound_term(record)
    and not is_before_term(record, day)
    and not is_after_term(record, day)
    and (is_in_force(record)
      or (has_status(record, ["expired", "e"]) and record.cell("expires") != ""))
}

spec fn shows_inactive(record: Record, day: Date) -> Bool {
  has_status(record, ["canceled", "cancelled", "c", "terminated", "t"])
    or has_status(record, ["inactive", "revoked", "surrendered", "suspended"])
    or (has_sound_term(record) and is_before_term(record, day))
    or (has_sound_term(record) and is_after_term(record, day) and not is_in_force(record))
    or (has_sound_term(record)
      and has_status(record, ["expired", "e"])
      and record.cell("expires") == "")
}

// A license is active if any of its rows shows that, and inactive only if all of them show that.
spec fn is_told_by(records: [Record], day: Date, id: [u8], activity: Fact<Bool>) -> Bool {
  (activity is :known(true)) == (any record in records {
    record.cell("license_id") == id and shows_active(record, day)
  })
    and (activity is :known(false)) == every record in records {
      if record.cell("license_id") == id { shows_inactive(record, day) }
    }
}

spec fn is_listed(records: [Record], id: [u8]) -> Bool {
  any record in records { record.cell("license_id") == id }
}

pub fn parse(text: Str, day: Date, is_multiline: Bool = false) -> Licenses {
  spec records = Table(text, license_columns).records()
  claim if succeeds {
    every id: Text {
      if id != "" and is_listed(records, id) {
        is_told_by(records, day, id, result.find(id).is_active)
      } else {
        result.find(id).is_active is :unknown(_)
      }
    }
  }

  // Whatever its other cells and rows say, a license that's in force may be on the air, unless it's
  // yet to start. So its transmitters are never dropped as inactive.
  claim if succeeds {
    every id: Text {
      if result.find(id).is_active is :known(false) {
        every record in records {
          if record.cell("license_id") == id and is_in_force(record) {
            time.parsed_date(record.cell("starts")) is some(first) and day < first
          }
        }
      }
    }
  }

  var by_id = Map<Text, License>()
  source = Table(text, license_columns)
  var rows = source.rows(is_multiline)
  spec var done = 0
  loop {
    invariant 0 <= done <= records.size and rows.remaining() == records[done..]
    invariant every id: Text { by_id.has(id) == is_listed(records[..done], id) }
    invariant every id, license in by_id { is_told_by(records[..done], day, id, license.is_active) }

    if not rows.next() { return Licenses { by_id } }
    row = rows.current()
    prove row.record() == records[done]
    spec done += 1
    license = License { holder: row.cell("holder"), is_active: activity_in(row, day) }

    edit kept = by_id.get_or_insert(row.cell("license_id"), license)
    if replaces(license.is_active, kept.is_active) { kept = license }
  }
}

// A renewed license may have a row for each term, and is active if any of them is. Otherwise damage
// counts for more than a gap, and any doubt for more than an inactive row.
table replaces(later: Fact<Bool>, kept: Fact<Bool>) -> Bool {
  :known(true)         | _                 => true
  _                    | :known(false)     => true
  :unknown(:damage(_)) | :unknown(:gap(_)) => true
  _                    | _                 => false
}

pub fn Licenses.find(self, id: Str) -> License {
  if id.is_empty() {
    return License { holder: "", is_active: :unknown(:gap("no license is given")) }
  }

  @by_id.get(id) else License {
    holder: "",
    is_active: :unknown(:damage("the license isn't in the table of licenses")),
  }
}

fn activity_in(row: Row, day: Date) -> Fact<Bool> {
  claim (result is :known(true)) == shows_active(row.record(), day)
  claim (result is :known(false)) == shows_inactive(row.record(), day)

  :known(is_active(row, day) catch doubt { return :unknown(doubt) })
}

fn is_active(row: Row, day: Date) -> Bool {
  word = row.cell("status")
  status = status_named(word.lower_ascii())
  if status == :not_in_force { return false }

  starts = date_in(row, "starts")
  expires = date_in(row, "expires")
  if starts is some(first) and expires is some(last) and last < first {
    fail Doubt.damage("the license expires before it starts")
  }

  // Its renewal may be pending, and then it's still on the air.
  if status == :granted and expires is some(last) and last < day {
    fail Doubt.gap("the license's status is in force, but its term has ended")
  }

  if not is_in_term(day, starts, expires) { return false }
  if word.is_empty() { fail Doubt.gap("the license has no status") }

  // A license that has expired since the day of an old observation was active on that day.
  known = status else fail Doubt.damage("the license's status \"{word}\" isn't a known one")
  known == :granted or expires is not none
}

fn is_in_term(day: Date, starts: Date?, expires: Date?) -> Bool {
  (starts else day) <= day and day <= (expires else day)
}

fn date_in(row: Row, column: Str) -> Date? {
  text = row.cell(column)
  if text.is_empty() { return none }
  Date.parse(text) else fail Doubt.damage("the license's date \"{text}\" isn't YYYY-MM-DD")
}
