fn located(rows: Str, id: Str = "1") -> Fact<Location> {
  parse("site_id,latitude,longitude\n{rows}").find(id).location
}

test "a site is found by its id" {
  sites = parse("site_id,name,latitude,longitude\n1,Hill,49.5,-119\n2,Equator,0,10\n")
  expect sites.find("1").name == "Hill"
  expect sites.find("1").location == :known(Location { latitude: 49.5, longitude: -119.0 })
  expect sites.find("2").location == :known(Location { latitude: 0.0, longitude: 10.0 })
}

test "a location that's left out is a gap" {
  expect located(each("1,,", "1,49,", "1,,-119", "1,0,0", "1,0.000,-0.0")) is :unknown(:gap(_))
  expect located(",49,-119", id: "") == :unknown(:gap("no site is given"))
}

test "a location that can't be read or found is damage" {
  rows = each("1,91,0", "1,0,-181", "1,NaN,0", "1,inf,0", "1,49N,119W", "2,49,-119")
  expect located(rows) is :unknown(:damage(_))
}

test "a blank coordinate doesn't hide a damaged one" {
  expect located(each("1,49.5 -119,", "1,,181")) is :unknown(:damage(_))
}

test "a site that's listed twice has to be in one place" {
  expect located("1,49,-119\n1,49.0,-119.0") is :known(_)
  expect located("1,49,-119\n1,50,-119\n1,49,-119") is :unknown(:damage(_))
}
