// Places on the Earth, in decimal degrees north and east, and the distances between them.

pub type Latitude = F64 where -90.0 <= it <= 90.0, "must be -90 to 90"
pub type Longitude = F64 where -180.0 <= it <= 180.0, "must be -180 to 180"

// People write 0, 0 for "not known". Taken at its word, it would make what's near look far away.
pub data Location { latitude: Latitude, longitude: Longitude }
  where latitude != 0.0 or longitude != 0.0

const earth_radius_meters = 6_371_008.8

// The great-circle distance on a sphere, to the nearest meter.
pub fn Location.meters_to(self, other: Location) -> Int {
  north = ((other.latitude - @latitude).to_radians() / 2.0).sin()
  east = ((other.longitude - @longitude).to_radians() / 2.0).sin()
  narrowing = @latitude.to_radians().cos() * other.latitude.to_radians().cos()

  // For opposite points, rounding can take the haversine just past 1.
  haversine = (north * north + narrowing * east * east).clamp(0.0, 1.0)
  meters = 2.0 * earth_radius_meters * haversine.sqrt().asin()
  meters.round().to_int() else panic("a distance on the Earth is finite")
}
