// The register's table of sites, which says where transmitters stand.
import ./delimited { Record, Row, Table }
import ./delimited/columns { Columns }
import ./fact { Fact }
import ./location { Latitude, Location, Longitude }

pub data Site { name: Text, location: Fact<Location> }
pub type Sites { by_id: Map<Text, Site> }

const site_columns = Columns { required: ["site_id", "latitude", "longitude"], optional: ["name"] }

spec fn degrees_in(record: Record, column: [u8]) -> F64? {
  // No real text is this long, but a proof's may be.
  if record.cell(column).size > Size.max_items() { return none }
  (try record.cell(column).utf8()).to_float()
}

// Whether a row gives this place. No row gives 0, 0.
spec fn gives(record: Record, place: Location) -> Bool {
  degrees_in(record, "latitude") == place.latitude
    and degrees_in(record, "longitude") == place.longitude
    and not (place.latitude == 0.0 and place.longitude == 0.0)
}

spec fn is_listed(records: [Record], id: [u8]) -> Bool {
  any record in records { record.cell("site_id") == id }
}

// A site's location is known if, and only if, all of its rows give that place.
spec fn is_told_by(records: [Record], id: [u8], location: Fact<Location>) -> Bool {
  every place: Location {
    (location == :known(place)) == every record in records {
      if record.cell("site_id") == id { gives(record, place) }
    }
  }
}

pub fn parse(text: Str, is_multiline: Bool = false) -> Sites {
  spec records = Table(text, site_columns).records()
  claim if succeeds {
    every id: Text {
      if id != "" and is_listed(records, id) {
        is_told_by(records, id, result.find(id).location)
      } else {
        result.find(id).location is :unknown(_)
      }
    }
  }

  var by_id = Map<Text, Site>()
  source = Table(text, site_columns)
  var rows = source.rows(is_multiline)
  spec var done = 0
  loop {
    invariant 0 <= done <= records.size and rows.remaining() == records[done..]
    invariant every id: Text { by_id.has(id) == is_listed(records[..done], id) }
    invariant every id, site in by_id { is_told_by(records[..done], id, site.location) }

    if not rows.next() { return Sites { by_id } }
    row = rows.current()
    prove row.record() == records[done]
    spec done += 1
    location = location_in(row)
    edit site = by_id.get_or_insert(row.cell("site_id"), Site { name: row.cell("name"), location })
    if site.location != location {
      site.location = :unknown(:damage("the site is listed again, with another location"))
    }
  }
}

pub fn Sites.find(self, id: Str) -> Site {
  if id.is_empty() {
    return Site { name: "", location: :unknown(:gap("no site is given")) }
  }

  @by_id.get(id)
    else Site { name: "", location: :unknown(:damage("the site isn't in the table of sites")) }
}

fn location_in(row: Row) -> Fact<Location> {
  claim every place: Location { (result == :known(place)) == gives(row.record(), place) }

  north = row.cell("latitude")
  east = row.cell("longitude")
  latitude = read_latitude(north)
  longitude = read_longitude(east)
  if (latitude is none and not north.is_empty()) or (longitude is none and not east.is_empty()) {
    return :unknown(:damage("the site's coordinates \"{north}\", \"{east}\" aren't valid degrees"))
  }

  (some(degrees_north), some(degrees_east)) =
    (latitude, longitude) else return :unknown(:gap("the site has no coordinates"))

  if degrees_north == 0.0 and degrees_east == 0.0 {
    return :unknown(:gap("the site's coordinates are 0, 0"))
  }

  :known(Location { latitude: degrees_north, longitude: degrees_east })
}

fn read_latitude(text: Str) -> Latitude? { Latitude.of(try text.to_float()) }
fn read_longitude(text: Str) -> Longitude? { Longitude.of(try text.to_float()) }
