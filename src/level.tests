test "a level is rounded up to a tenth" {
  // These come to -10.99, -67.02 and 0.008.
  expect at_distance(0.0, 1) == -10.9
  expect at_distance(30.0, 20_015) == -67.0
  expect at_distance(11.0, 1) == 0.1
}

test "a distance is at least a meter" { expect at_distance(0.0, 0) == at_distance(0.0, 1) }

test "a level that's a hair above a tenth isn't rounded down" {
  // 10 log10(4 pi) is 10.99209864022096245, to 17 places.
  expect at_distance(10.992098640220963, 1) == 0.1
  expect at_distance(10.99209864, 1) == 0.0
}

type TenthsOfDbw = Int where -1000 <= it <= 1000
type Meters = Int where 1 <= it <= 20_015_114

test "a level, over its whole sphere, is the power or a little more" (
  tenths: TenthsOfDbw,
  meters: Meters,
) {
  level = at_distance(F64(tenths) / 10.0, meters)
  watts = 10.0.pow(F64(level) / 10.0) * 4.0 * pi * F64(meters).powi(2)
  expect 1.0 <= watts / 10.0.pow(F64(tenths) / 100.0) <= 10.0.pow(0.01)
}
