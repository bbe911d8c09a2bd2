fn at(latitude: Latitude, longitude: Longitude) -> Location { Location { latitude, longitude } }

test "a degree of a great circle is 111,195 m, across the date line and the pole too" {
  expect at(38.0, -79.0).meters_to(at(39.0, -79.0)) == 111_195
  expect at(0.0, 179.5).meters_to(at(0.0, -179.5)) == 111_195
  expect at(89.5, 0.0).meters_to(at(89.5, 180.0)) == 111_195
}

test "London is 344 km from Paris" {
  expect at(51.5074, -0.1278).meters_to(at(48.8566, 2.3522)) / 100 == 3435
}

test "opposite points are half the world apart" {
  expect at(0.0, -90.0).meters_to(at(0.0, 90.0)) == 20_015_114
  expect at(90.0, 0.0).meters_to(at(-90.0, 0.0)) == 20_015_114
}

test "a distance is the same both ways, and 0 from a place to itself" (a: Location, b: Location) {
  expect a.meters_to(b) == b.meters_to(a)
  expect a.meters_to(a) == 0
}

fn Location.direction(self) -> [F64; 3] {
  (north, east) = (@latitude.to_radians(), @longitude.to_radians())
  [north.cos() * east.cos(), north.cos() * east.sin(), north.sin()]
}

// This formula keeps its precision at any distance, and shares nothing with the haversine.
fn meters_by_vectors(a: Location, b: Location) -> F64 {
  (u, v) = (a.direction(), b.direction())
  apart = [0, 1, 2].sum(axis => (u[axis] - v[axis]).powi(2)).sqrt()
  together = [0, 1, 2].sum(axis => (u[axis] + v[axis]).powi(2)).sqrt()
  2.0 * 6_371_008.8 * apart.atan2(together)
}

// Rounding takes half a meter, and the haversine loses up to a fifth of one at opposite points.
test "a distance agrees with the angle between two vectors" (a: Location, b: Location) {
  expect (F64(a.meters_to(b)) - meters_by_vectors(a, b)).abs() <= 0.75
}
