// The operator's settings: where to search, and what counts as an earthquake.
import json { Json }
import ./geo
import ./waves { Phase, Speed, Wave }

// Travel times are kept for every node and station, so a mistyped spacing could fill the memory.
const max_nodes = 1_000_000

// These two keep the grid off the poles, where east and west mean nothing.
type CenterLatitude = F64 where -85.0 <= it <= 85.0
type HalfWidth = Int where 0 <= it <= 300_000

type Depth = Int where 0 <= it <= 700_000
type Spacing = Int where 1 <= it <= 100_000
type PickError = Int where 0 <= it <= 60_000
type Count = Int where it >= 0
pub type StationCount = Int where it >= 1
pub type Nearness = Int where 0 <= it <= 100_000

pub data Volcano {
  latitude: CenterLatitude,
  longitude: geo.Longitude,
  half_width_m: HalfWidth,
  max_depth_m: Depth,
  spacing_m: Spacing,
  wave_speed_m_per_s: Speed,
  s_wave_speed_m_per_s: Speed? = none,
  pick_error_ms: PickError = 100,
  min_stations: StationCount = 4,
  max_silent_stations: Count = 2,
  same_station_m: Nearness = 100,
}
  where node_count(half_width_m, max_depth_m, spacing_m) <= max_nodes,
    "the grid has over a million nodes, so make spacing_m larger",
    s_wave_speed_m_per_s is not some(speed) or speed < wave_speed_m_per_s,
    "s_wave_speed_m_per_s must be lower than wave_speed_m_per_s"

pub Volcano is Json

fn node_count(half_width: HalfWidth, max_depth: Depth, spacing: Spacing) -> Int {
  side = 2 * half_width.ceil_div(spacing) + 1
  side * side * (max_depth.ceil_div(spacing) + 1)
}

// The tolerance allows for the pick's own error, and for the real origin being half of a cell's
// diagonal from the nearest node, which is 0.867 spacings.
fn Volcano.wave_at(self, phase: Phase, speed_m_per_s: Speed) -> Wave {
  tolerance_ms = @pick_error_ms + (@spacing_m * 867).ceil_div(speed_m_per_s)
  Wave { phase, speed_m_per_s, tolerance: Duration.from_ms(tolerance_ms) }
}

pub fn Volcano.p_wave(self) -> Wave { @wave_at(:p, @wave_speed_m_per_s) }

// Returns none if picks of this phase can't be used.
pub fn Volcano.wave(self, phase: Phase) -> Wave? {
  match phase {
    :p => @p_wave()
    :s => @wave_at(:s, try @s_wave_speed_m_per_s)
    :other => none
  }
}

// How far apart two picks of one shaking may be at one physical station.
pub fn Volcano.max_gap(self, phase: Phase) -> Duration? { (try @wave(phase)).tolerance * 2 }

// How far apart two picks of one shaking may be at one listing, if each is as wrong as it may be.
pub fn Volcano.repeat_gap(self) -> Duration { Duration.from_ms(2 * @pick_error_ms) }
