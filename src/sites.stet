// The register's table of sites, which says where transmitters stand.
import ./delimited { Row, Table }
import ./fact { Fact }
import ./location { Latitude, Location, Longitude }

pub data Site { name: Text, location: Fact<Location> }
pub type Sites { by_id: Map<Text, Site> }

pub fn parse(text: Str) -> Sites {
  var by_id = Map<Text, Site>()
  source = Table(text)
  var rows = source.rows(["site_id", "latitude", "longitude"], ["name"])
  while rows.next() {
    row = rows.current()
    id = row.cell("site_id")
    location = location_in(row)
    edit site = by_id.get_or_insert(id, Site { name: row.cell("name"), location })
    if site.location != location {
      site.location = :unknown(:damage("the site is listed again, with another location"))
    }
  }

  Sites { by_id }
}

pub fn Sites.find(self, id: Str) -> Site {
  if id.is_empty() {
    return Site { name: "", location: :unknown(:gap("no site is given")) }
  }

  @by_id.get(id)
    else Site { name: "", location: :unknown(:damage("the site isn't in the table of sites")) }
}

fn location_in(row: Row) -> Fact<Location> {
  north = row.cell("latitude")
  east = row.cell("longitude")
  if north.is_empty() or east.is_empty() { return :unknown(:gap("the site has no coordinates")) }

  location = read_location(north, east) else return :unknown(
    :damage("the site's coordinates \"{north}\", \"{east}\" aren't valid degrees")
  )

  // Registers write 0, 0 for "not known". Taken at its word, the site would be dropped as far away.
  if location.latitude == 0.0 and location.longitude == 0.0 {
    return :unknown(:gap("the site's coordinates are 0, 0"))
  }

  :known(location)
}

fn read_location(north: Str, east: Str) -> Location? {
  Location {
    latitude: try Latitude.of(try north.to_float()),
    longitude: try Longitude.of(try east.to_float()),
  }
}
