// A small made-up volcano that the other tests share.
import ./stations { Station, Uptime }
import ./volcano { Volcano }

// Its grid has 7 by 7 by 4 nodes, and its tolerance is 274 ms.
pub fn small_volcano() -> Volcano {
  Volcano {
    latitude: 65.0,
    longitude: -17.0,
    half_width_m: 3000,
    max_depth_m: 3000,
    spacing_m: 1000,
    wave_speed_m_per_s: 5000,
  }
}

// A station that has always been online, this many meters from the small volcano.
pub fn station_at(name: Str, north: Int, east: Int) -> Station {
  Station {
    name,
    latitude: 65.0 + F64(north) / 111_493.0,
    longitude: -17.0 + F64(east) / 47_176.0,
    elevation_m: 0,
    online: [Uptime { from: Moment.epoch(), to: none }],
  }
}

// Counts from 2027-03-01T00:00:00Z, which is nine hours before a scenario test begins.
pub fn at_ms(ms: Int) -> Moment { Moment.from_seconds(1_803_859_200) + Duration.from_ms(ms) }
