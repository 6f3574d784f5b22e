// The waves that an earthquake sends out.
import ./geo

// Which wave a network says that it picked. P is the first to come, and S is slower.
pub table Phase | label: Str {
  p             | "P"
  s             | "S"
  other         | "?"
}

pub type Speed = Int where 100 <= it <= 20_000

pub data Wave {
  speed_m_per_s: Speed,
  tolerance: Duration,  // how far a pick may be from the time that a node predicts
}

// To the nearest millisecond, along a straight line.
pub fn Wave.travel_time(self, from: geo.Point, to: geo.Point) -> Duration {
  Duration.from_ms((geo.distance(from, to) * 1000 + @speed_m_per_s / 2) / @speed_m_per_s)
}
