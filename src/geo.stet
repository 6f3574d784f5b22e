// Places on and under the Earth's surface, and the straight-line distances between them.
import math { pi }

pub type Latitude = F64 where -90.0 <= it <= 90.0
pub type Longitude = F64 where -180.0 <= it <= 180.0

// Meters above sea level, from the deepest earthquakes to the highest summits.
pub type Elevation = Int where -1_000_000 <= it <= 10_000

// Meters from the center of the Earth. They're whole, so that comparing distances is exact.
const max_coordinate = 6_400_000
type Coordinate = Int where -max_coordinate <= it <= max_coordinate

pub data Point { x: Coordinate, y: Coordinate, z: Coordinate }

// The WGS 84 ellipsoid, which GPS positions refer to.
const equator_radius = 6_378_137.0
const eccentricity_squared = 0.006_694_379_990_14

fn east_west_curvature_radius(latitude: F64) -> F64 {
  equator_radius / (1.0 - eccentricity_squared * latitude.to_radians().sin().powi(2)).sqrt()
}

pub fn meters_per_degree_north(latitude: Latitude) -> F64 {
  radius = east_west_curvature_radius(latitude)
  radius.powi(3) * (1.0 - eccentricity_squared) / equator_radius.powi(2) * pi / 180.0
}

pub fn meters_per_degree_east(latitude: Latitude) -> F64 {
  east_west_curvature_radius(latitude) * latitude.to_radians().cos() * pi / 180.0
}

fn coordinate(meters: F64) -> Coordinate {
  meters.round().to_int(-max_coordinate, max_coordinate) else panic("a place is on the Earth")
}

pub fn point(latitude: Latitude, longitude: Longitude, elevation: Elevation) -> Point {
  radius = east_west_curvature_radius(latitude)
  from_axis = (radius + F64(elevation)) * latitude.to_radians().cos()
  from_center = radius * (1.0 - eccentricity_squared) + F64(elevation)
  Point {
    x: coordinate(from_axis * longitude.to_radians().cos()),
    y: coordinate(from_axis * longitude.to_radians().sin()),
    z: coordinate(from_center * latitude.to_radians().sin()),
  }
}

pub fn squared_distance(a: Point, b: Point) -> Int {
  (a.x - b.x) * (a.x - b.x) + (a.y - b.y) * (a.y - b.y) + (a.z - b.z) * (a.z - b.z)
}

// In meters, rounded down.
pub fn distance(a: Point, b: Point) -> Int { squared_distance(a, b).isqrt() }

pub fn distance_cm(a: Point, b: Point) -> Int { (squared_distance(a, b) * 10_000).isqrt() }
