// A small made-up volcano that the other tests share.
import random
import ./bursts { Burst }
import ./catalog { Bookmark, Catalog, Delivery }
import ./earthquake { Earthquake, Reading }
import ./grid { Node }
import ./period { Period }
import ./picks { Pick }
import ./stations { Station, Uptime }
import ./volcano { Volcano }
import ./waves { Phase }

// Ranges for generated inputs.
pub type Across = Int where -3000 <= it <= 3000  // meters north or east, within the grid
pub type Down = Int where 0 <= it <= 3000        // meters deep, within the grid
pub type Error = Int where -100 <= it <= 100     // milliseconds, within the pick error
pub type Delay = Int where 0 <= it <= 6000       // milliseconds
pub type Cut = Int where 59_000 <= it <= 64_000  // a time around the picks of `Source {}`
pub type Listing = Int where 0 <= it <= 9        // an index into `layout`
pub type Quake = Int where 0 <= it <= 2          // an index into a test's three sources

// Its grid has 7 by 7 by 4 nodes, and its tolerance is 274 ms.
pub fn small_volcano() -> Volcano {
  Volcano {
    latitude: 65.0,
    longitude: -17.0,
    half_width_m: 3000,
    max_depth_m: 3000,
    spacing_m: 1000,
    wave_speed_m_per_s: 5000,
  }
}

// The S wave's tolerance is 447 ms.
pub fn two_wave_volcano() -> Volcano { Volcano { ..small_volcano(), s_wave_speed_m_per_s: 2500 } }

// A station that has always been online, this many meters from the small volcano.
pub fn station_at(name: Str, north: Int, east: Int) -> Station {
  Station {
    name,
    latitude: 65.0 + F64(north) / 111_493.0,
    longitude: -17.0 + F64(east) / 47_176.0,
    elevation_m: 0,
    online: [Uptime { from: Moment.epoch(), to: none }],
  }
}

// Counts from 2027-03-01T00:00:00Z, which is nine hours before a scenario test begins.
pub fn at_ms(ms: Int) -> Moment { Moment.from_seconds(1_803_859_200) + Duration.from_ms(ms) }

pub fn between(from: Int, to: Int) -> Period { Period { from: at_ms(from), to: at_ms(to) } }

pub fn first_hour() -> Period { between(0, 3_600_000) }

// Each station's name, and its meters north and east. B.SH1 and B.SH2 stand beside A's first two.
pub const layout: List<(Text, Int, Int)> = [
  ("A.ASK", 500, 1500),
  ("A.DYN", -2500, -1000),
  ("A.HER", 4000, -3000),
  ("A.KRE", -4000, 5000),
  ("B.MID", 6500, 4000),
  ("B.OSK", -1000, -8500),
  ("B.SVA", -10_000, -2000),
  ("B.VAD", 2000, 12_000),
  ("B.SH1", 510, 1500),
  ("B.SH2", -2500, -1010),
]

pub fn all_stations() -> List<Station> {
  layout.map(((name, north, east)) => station_at(name, north, east))
}

// Where and when an earthquake really began, in meters from the volcano.
pub data Source { ms: Int = 60_000, north: Int = 1000, east: Int = -1000, down: Int = 2000 }

// Exact picks of a source at the stations with these indexes in `layout`. They're worked out on a
// flat Earth, with none of the program's geometry.
pub fn picks_of(source: Source, felt_at: [Int] = [0, 1, 2, 3, 4, 5, 6, 7, 8, 9]) -> List<Pick> {
  felt_at.map(index => {
    (station, north, east) = layout[index]
    squared = (north - source.north).pow(2) + (east - source.east).pow(2) + source.down.pow(2)
    Pick {
      id: "{station.first_bytes(1)}/{source.ms}-{index}",
      station,
      time: at_ms(source.ms + squared.isqrt() / 5),
    }
  })
}

// The same for the S wave, which takes twice as long.
pub fn s_picks_of(source: Source, felt_at: [Int] = [0, 1, 2, 3, 4, 5, 6, 7, 8, 9]) -> List<Pick> {
  picks_of(source, felt_at).map(pick => Pick {
    ..pick,
    id: "{pick.id}-S",
    time: pick.time + (pick.time - at_ms(source.ms)),
    phase: :s,
  })
}

// Takes each pick's station, time and phase. Their ids count from 0.
pub fn numbered_picks(all: [(Str, Int, Phase)]) -> List<Pick> {
  List.filled_by(all.size, i => {
    (station, ms, phase) = all[i]
    Pick { id: "{i}", station, time: at_ms(ms), phase }
  })
}

// Takes each P pick's index in `layout`, and its time.
pub fn noise_picks(noise: [(Listing, Delay)]) -> List<Pick> {
  numbered_picks(noise.map(((listing, ms)) => (layout[listing].0[..], Int(ms), Phase.p)))
}

// Picks at any stations over this long, of which three in five are P and the rest are S.
pub fn mixed_noise(edit rng: random.Rng, count: Size, length_ms: Int) -> List<Pick> {
  List.filled_by(count, i => Pick {
    id: "{i}",
    station: layout[rng.below(10)].0,
    time: at_ms(60_000 + rng.below(length_ms)),
    phase: if rng.below(5) < 3 { :p } else { :s },
  })
}

// Treats all the picks as one burst. Repeats aren't joined, so that a test can crowd its arrivals.
pub fn burst_of(all: [Pick], listed: [Station]) -> Burst {
  sites = stations.sites(listed, 100)

  // This keeps the tolerance at 274 ms. The S wave's is 548 ms.
  exact = Volcano { ..two_wave_volcano(), pick_error_ms: 0, spacing_m: 1580 }
  Burst(picks.arrivals(all, sites, exact), sites, first_hour(), 1m)
}

// An earthquake with a pick for each letter. That's the pick's id, and also its station's name.
pub fn quake_of(letters: Str) -> Earthquake {
  Earthquake {
    time: at_ms(0),
    place: Node { latitude: 65.0, longitude: -17.0, depth_m: 2000, is_at_edge: false },
    readings: letters.char_list().map(letter => {
      Reading {
        picks: [Pick { id: "{letter}", station: "{letter}", time: at_ms(1000) }],
        error_ms: 0,
      }
    }),
    silent_stations: [],
  }
}

pub fn catalog_of(felt: List<Pick>, volcano: Volcano = small_volcano()) -> Catalog {
  delivery = Delivery {
    bookmark: Bookmark { network: "A", cursor: none },
    stations: all_stations(),
    picks: felt,
  }

  Catalog.starting_at(at_ms(0)).updated(volcano, first_hour(), [delivery])
}
