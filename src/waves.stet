// The waves that an earthquake sends out.
import ./geo

// Which wave a network says that it picked. P is the first to come, and S is slower.
pub table Phase | label: Str {
  p             | "P"
  s             | "S"
  other         | "?"
}

pub type Speed = Int where 100 <= it <= 20_000

pub data Wave {
  phase: Phase,
  speed_m_per_s: Speed,
  tolerance: Duration,  // how far a pick may be from the time that a node predicts
}

// To the nearest millisecond, along a straight line.
pub fn Wave.travel_time(self, from: geo.Point, to: geo.Point) -> Duration {
  // Rounding down to the meter would show in the slower wave's errors. The P wave has to keep it,
  // or the earthquakes in saved catalogs would be revised.
  cm = if @phase == :p { geo.distance(from, to) * 100 } else { geo.distance_cm(from, to) }
  Duration.from_ms((cm * 10 + @speed_m_per_s / 2) / @speed_m_per_s)
}
