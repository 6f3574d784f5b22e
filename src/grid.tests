import ./samples { Across, Down, small_volcano }

test "the grid is rounded outward, and knows its edges" {
  all = nodes(Volcano { ..small_volcano(), half_width_m: 2001, max_depth_m: 2001 })
  expect all.size == 7 * 7 * 4
  expect all.count(node => not node.is_at_edge) == 5 * 5 * 3
  expect all[24] == Node { latitude: 65.0, longitude: -17.0, depth_m: 0, is_at_edge: false }
}

test "every place in the grid is within half a diagonal of a node" (
  north: Across,
  east: Across,
  down: Down,
) {
  place = geo.point(65.0 + F64(north) / 111_493.0, -17.0 + F64(east) / 47_176.0, -down)
  expect nodes(small_volcano()).any(node => geo.distance(node.point(), place) <= 867)
}

test "the widest grids fit beside a pole and the date line" {
  volcano = Volcano {
    ..small_volcano(),
    latitude: each(-85.0, 85.0),
    longitude: each(-180.0, 180.0),
    spacing_m: 99_999,
    half_width_m: 300_000,
    max_depth_m: 700_000,
  }

  expect nodes(volcano).map(node => node.point()).size == 9 * 9 * 9
}
