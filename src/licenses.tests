import random { Rng }
import ./input { Unusable }

// Each row is a status, a start and an expiry of one license. The day is 2027-01-08.
fn activity(rows: [Str]) -> Fact<Bool> {
  day = Date.of(2027, 1, 8) else panic("that's a date")
  text = "license_id,status,starts,expires\n" + rows.map(row => "L1,{row}\n").join("")
  parse(text, day).find("L1").is_active
}

test "the status decides if there are no dates" {
  expect activity([each("Active,,", "A,,", "GRANTED,,")]) == :known(true)
  expect activity([each("expired,,", "Cancelled,,", "T,,", "revoked,,")]) == :known(false)
}

test "a term includes its first and last days" {
  expect activity(["active,2027-01-08,2027-01-08"]) == :known(true)
  expect activity(["active,,9999-12-31"]) == :known(true)
  expect activity(["active,2027-01-09,"]) == :known(false)
  expect activity(["expired,,2027-01-07"]) == :known(false)
}

fn term_has_ended() -> Fact<Bool> {
  :unknown(:gap("the license's status is in force, but its term has ended"))
}

test "a status that's in force after its term puts the license in doubt" {
  status = each("active", "A", "Current", "granted", "ISSUED")
  term = each(",2027-01-07", "2027-01-07,2027-01-07", ",0001-01-01")
  expect activity(["{status},{term}"]) == term_has_ended()
}

test "no other status does, and a term that can't be read is still damage" {
  expect activity(["{each("E", "canceled", "suspended", "dormant", "")},,2027-01-07"])
    == :known(false)
  expect activity([each("active,soon,2027-01-07", "active,2027-01-09,2027-01-07")])
    is :unknown(:damage(_))
}

test "that doubt gives way to an active or a damaged row, but not to an inactive one" {
  (other, expected) = each(
    ("active,2027-01-08,", activity(["active,,"])),
    ("dormant,,", activity(["dormant,,"])),
    ("canceled,,", term_has_ended()),
    ("active,2027-01-09,", term_has_ended()),
  )

  expect activity(["active,,2027-01-07", other]) == expected
  expect activity([other, "active,,2027-01-07"]) == expected
}

test "an expired license was active during its term, but a canceled one isn't" {
  expect activity(["expired,2020-01-01,2027-06-30"]) == :known(true)
  expect activity(["canceled,2020-01-01,2027-06-30"]) == :known(false)
}

test "what can't be read is in doubt, unless the rest rules the license out" {
  expect activity([",,"]) == :unknown(:gap("the license has no status"))
  expect activity([each("dormant,,", "active,,01/02/2027", "active,2027-02-30,")])
    is :unknown(:damage(_))
  expect activity([each("dormant,,2020-01-01", "canceled,soon,")]) == :known(false)
  expect activity([]) == :unknown(:damage("the license isn't in the table of licenses"))
}

test "a term that ends before it starts is damage" {
  expect activity(["active,2030-01-01,2020-01-01"]) is :unknown(:damage(_))
}

test "of several rows, an active one wins, and then one that's in doubt" {
  expect activity(["expired,,", "active,,", "dormant,,", "expired,,"]) == :known(true)
  expect activity(["dormant,,", "active,,"]) == :known(true)
  expect activity(["expired,,", "dormant,,", "expired,,"]) is :unknown(_)
}

test "a row with a blank status doesn't hide a damaged one" {
  expect activity(each([",,", "dormant,,"], ["dormant,,", ",,"])) is :unknown(:damage(_))
}

// Each column has a date that would put the license out of its term.
table Column | written: Str | cell: Str    | stands_for: Str? {
  starts     | "starts"     | "2030-01-01" | none
  expires    | "expires"    | "2020-01-01" | none
  near_start | "start"      | "2030-01-01" | "starts"
  near_end   | "expir"      | "2020-01-01" | "expires"
  valid_to   | "valid_to"   | "2020-01-01" | none
  station    | "station"    | "2030-01-01" | none
  export     | "export"     | "2020-01-01" | none
}

fn Column.draw_heading(self, edit rng: Rng) -> Text {
  var heading: Text = @written
  if @stands_for is not none {
    before = rng.choice(["", "re", "License ", "date_of_", "é"]) else panic("there are five")
    after = rng.choice(["", "y", "ed", "ation Date", "s_on"]) else panic("there are five")
    heading = "{before}{heading}{after}"
  }

  var mixed = ""
  for char in heading.chars {
    mixed.add(if rng.chance(0.5) { "{char}".upper_ascii() } else { "{char}" })
  }

  mixed
}

test "dates are read from their own columns, and never lost under a near name" (seed: Int) {
  day = Date.of(2027, 1, 8) else panic("that's a date")
  var rng = random.new(seed), columns = List<Column>()
  for column in Column.all {
    if rng.chance(0.5) { columns.insert(rng.between(0, columns.size), column) }
  }

  var header = "status", row = "active", refusals = List<Text>()
  for column in columns {
    heading = column.draw_heading(edit rng)
    header.add(", {heading}")
    row.add(",{column.cell}")
    if column.stands_for is some(wanted) and not columns.any(other => other.written == wanted) {
      refusals.push("there's a heading \"{heading}\", but no column is named {wanted}")
    }
  }

  found = parse("{header},license_id\n{row},L1\n", day) catch Unusable(e) {
    expect refusals.has(e.message)
    return
  }

  expect refusals == []
  term = [Column.starts, Column.expires].map(date => if columns.has(date) { date.cell } else { "" })
  expect found.find("L1").is_active == activity(["active,{term.join(",")}"])
}
