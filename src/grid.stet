// The underground places where an earthquake may be put.
import ./geo
import ./volcano { Volcano }

pub data Node {
  latitude: geo.Latitude,
  longitude: geo.Longitude,
  depth_m: Int,      // below sea level
  is_at_edge: Bool,  // on a side or the bottom, where earthquakes outside the grid also end up
}

// It's no deeper than `point` can place. That's true of every node, unless a saved one is damaged.
pub fn Node.is_underground(self) -> Bool { 0 <= @depth_m <= 1_000_000 }

pub fn Node.point(self) -> geo.Point { geo.point(@latitude, @longitude, -@depth_m) }

fn wrap_longitude(degrees: F64) -> geo.Longitude {
  if degrees > 180.0 {
    degrees - 360.0
  } else if degrees < -180.0 {
    degrees + 360.0
  } else {
    degrees
  }
}

// Lists the nodes from the top down. The grid is rounded outward to a whole number of spacings.
pub fn nodes(volcano: Volcano) -> List<Node> {
  spacing = volcano.spacing_m
  side = volcano.half_width_m.ceil_div(spacing)
  bottom = volcano.max_depth_m.ceil_div(spacing)

  var all = List<Node>()
  for down in 0..=bottom {
    for north in -side..=side {
      latitude =
        volcano.latitude + F64(north * spacing) / geo.meters_per_degree_north(volcano.latitude)
      for east in -side..=side {
        degrees_east = F64(east * spacing) / geo.meters_per_degree_east(latitude)
        all.push(Node {
          latitude,
          longitude: wrap_longitude(volcano.longitude + degrees_east),
          depth_m: down * spacing,
          is_at_edge: down == bottom or north.abs() == side or east.abs() == side,
        })
      }
    }
  }

  all
}
