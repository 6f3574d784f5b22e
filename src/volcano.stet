// The operator's settings: where to search, and what counts as an earthquake.
import json { Json }
import ./geo

// Travel times are kept for every node and station, so a mistyped spacing could fill the memory.
const max_nodes = 1_000_000

// These two keep the grid off the poles, where east and west mean nothing.
type CenterLatitude = F64 where -85.0 <= it <= 85.0
type HalfWidth = Int where 0 <= it <= 300_000

type Depth = Int where 0 <= it <= 700_000
type Spacing = Int where 1 <= it <= 100_000
type WaveSpeed = Int where 100 <= it <= 20_000
type PickError = Int where 0 <= it <= 60_000
type Count = Int where it >= 0
pub type StationCount = Int where it >= 1
pub type Nearness = Int where 0 <= it <= 100_000

pub data Volcano {
  latitude: CenterLatitude,
  longitude: geo.Longitude,
  half_width_m: HalfWidth,
  max_depth_m: Depth,
  spacing_m: Spacing,
  wave_speed_m_per_s: WaveSpeed,
  pick_error_ms: PickError = 100,
  min_stations: StationCount = 4,
  max_silent_stations: Count = 2,
  same_station_m: Nearness = 100,
}
  where node_count(half_width_m, max_depth_m, spacing_m) <= max_nodes,
    "the grid has over a million nodes, so make spacing_m larger"

pub Volcano is Json

fn node_count(half_width: HalfWidth, max_depth: Depth, spacing: Spacing) -> Int {
  side = 2 * half_width.ceil_div(spacing) + 1
  side * side * (max_depth.ceil_div(spacing) + 1)
}

// How far a pick may be from the time that a node predicts. Besides the pick's own error, the real
// origin may be half of a cell's diagonal from the nearest node, which is 0.867 spacings.
pub fn Volcano.tolerance(self) -> Duration {
  Duration.from_ms(@pick_error_ms + (@spacing_m * 867).ceil_div(@wave_speed_m_per_s))
}

// How far apart two picks of one shaking may be at one listing, if each is as wrong as it may be.
pub fn Volcano.repeat_gap(self) -> Duration { Duration.from_ms(2 * @pick_error_ms) }

// To the nearest millisecond, along a straight line.
pub fn Volcano.travel_time(self, from: geo.Point, to: geo.Point) -> Duration {
  Duration.from_ms((geo.distance(from, to) * 1000 + @wave_speed_m_per_s / 2) / @wave_speed_m_per_s)
}
