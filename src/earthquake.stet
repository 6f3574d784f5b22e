// A located earthquake, and the picks that it's made of.
import ./grid { Node }
import ./picks { Pick }
import ./waves { Phase }

// What one physical station felt of one wave. It has every pick of one arrival, from either
// network.
pub data Reading {
  picks: Picks,
  error_ms: Int,  // how much later the first pick is than the origin predicts
}

type Picks = List<Pick> where it.size > 0
type Readings = List<Reading> where it.size > 0

pub data Earthquake {
  time: Moment,
  place: Node,
  readings: Readings,           // in time order
  silent_stations: List<Text>,  // those that count against it
}

pub fn Reading.phase(self) -> Phase { @picks[0].phase }

// A station only counts if it has a P arrival.
pub fn Earthquake.station_count(self) -> Int { @readings.count(reading => reading.phase() == :p) }

pub fn Earthquake.s_count(self) -> Int { @readings.count(reading => reading.phase() == :s) }

pub fn Earthquake.picks(self) -> List<Pick> { @readings.flat_map(reading => reading.picks) }

pub fn Earthquake.p_picks(self) -> List<Pick> { @picks().filter(pick => pick.phase == :p) }

// Each list is one listing's P pick and its repeats.
pub fn Earthquake.p_picks_by_listing(self) -> List<List<Pick>> {
  @p_picks().group_by(pick => pick.station).values()
}

pub fn Earthquake.first_pick_id(self) -> Str { @readings[0].picks[0].id }

// The root mean square of the timing errors, in seconds.
pub fn Earthquake.rms_error(self) -> F64 {
  (@readings.sum(reading => F64(reading.error_ms).powi(2)) / F64(@readings.size)).sqrt() / 1000.0
}

// The size of the largest timing error, in seconds.
pub fn Earthquake.worst_error(self) -> F64 {
  worst = @readings.map(reading => reading.error_ms.abs()).max() else panic("there's a reading")
  F64(worst) / 1000.0
}
