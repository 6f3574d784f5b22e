test "distances match WGS 84's published lengths" {
  // At 65° N, a degree of latitude is 111,493 m long, and one of longitude is 47,176 m.
  expect meters_per_degree_north(65.0).round() == 111_493.0
  expect meters_per_degree_east(65.0).round() == 47_176.0
  expect 11_148 <= distance(point(64.95, -17.0, 0), point(65.05, -17.0, 0)) <= 11_150
  expect 4716 <= distance(point(65.0, -17.0, 0), point(65.0, -16.9, 0)) <= 4718
  expect point(90.0, 0.0, 0) == Point { x: 0, y: 0, z: 6_356_752 }
}

test "depth and height add up" {
  expect 5999 <= distance(point(65.0, -17.0, 1000), point(65.0, -17.0, -5000)) <= 6001
}

test "the date line is no gap" {
  expect distance(point(52.0, 180.0, 0), point(52.0, -180.0, 0)) == 0
}

test "every place has a point" (latitude: Latitude, longitude: Longitude, elevation: Elevation) {
  expect distance(point(latitude, longitude, elevation), Point { x: 0, y: 0, z: 0 }) > 5_000_000
}
