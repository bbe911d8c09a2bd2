// Each row is a status, a start and an expiry of one license. The day is 2027-01-08.
fn activity(rows: [Str]) -> Fact<Bool> {
  day = Date.of(2027, 1, 8) else panic("that's a date")
  text = "license_id,status,starts,expires\n" + rows.map(row => "L1,{row}\n").join("")
  parse(text, day).find("L1").is_active
}

test "the status decides if there are no dates" {
  expect activity([each("Active,,", "A,,", "GRANTED,,")]) == :known(true)
  expect activity([each("expired,,", "Cancelled,,", "T,,", "revoked,,")]) == :known(false)
}

test "a term includes its first and last days" {
  expect activity(["active,2027-01-08,2027-01-08"]) == :known(true)
  expect activity(["active,,9999-12-31"]) == :known(true)
  expect activity(["active,2027-01-09,"]) == :known(false)
  expect activity(["active,,2027-01-07"]) == :known(false)
}

test "an expired license was active during its term, but a canceled one isn't" {
  expect activity(["expired,2020-01-01,2027-06-30"]) == :known(true)
  expect activity(["canceled,2020-01-01,2027-06-30"]) == :known(false)
}

test "what can't be read is in doubt, unless the rest rules the license out" {
  expect activity([",,"]) == :unknown(:gap("the license has no status"))
  expect activity([each("dormant,,", "active,,01/02/2027", "active,2027-02-30,")])
    is :unknown(:damage(_))
  expect activity([each("dormant,,2020-01-01", "canceled,soon,")]) == :known(false)
  expect activity([]) == :unknown(:damage("the license isn't in the table of licenses"))
}

test "a term that ends before it starts is damage" {
  expect activity(["active,2030-01-01,2020-01-01"]) is :unknown(:damage(_))
}

test "of several rows, an active one wins, and then one that's in doubt" {
  expect activity(["expired,,", "active,,", "dormant,,", "expired,,"]) == :known(true)
  expect activity(["dormant,,", "active,,"]) == :known(true)
  expect activity(["expired,,", "dormant,,", "expired,,"]) is :unknown(_)
}

test "a row with a blank status doesn't hide a damaged one" {
  expect activity(each([",,", "dormant,,"], ["dormant,,", ",,"])) is :unknown(:damage(_))
}
