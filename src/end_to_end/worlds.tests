// Layouts of stations for networks named NORTH and SOUTH, and their picks of 2026-03-01.
import server/scenarios { Peers }
import /src/main { with_tool }
import /src/picks { Pick }
import /src/samples { small_volcano, station_at }
import /src/stations { Station }
import /src/volcano { Volcano }
import ./fake_networks { Networks }
import ./files { write_settings }
import ./reports { Report, report_of }

with scenarios
with Peers = Networks {}

// The networks are named NORTH and SOUTH, and list these stations.
pub fn with_north_and_south(volcano: Volcano, listed: List<Station>, scene: fn()) {
  with_tool(() => {
    write_settings(volcano)
    Peers.names = ("NORTH", "SOUTH")
    Peers.stations = listed
    scene()
  })
}

// It's at sea level, and has always been online.
fn station_on(name: Str, latitude: F64, longitude: F64) -> Station {
  Station { ..station_at(name, 0, 0), latitude, longitude }
}

// Counts from 2026-03-01T00:10:00Z.
pub fn after_origin(ms: Int) -> Moment { Moment.from_seconds(1_772_323_800) + Duration.from_ms(ms) }

pub const hour_command =
  "volcano.json kept --from 2026-03-01T00:00:00Z --to 2026-03-01T01:00:00Z --picks"

// That hour has all of the catalog's earthquakes, so none is listed outside it.
pub fn run_hour(options: Str = "") -> Report {
  report = report_of("{hour_command} {options}")
  expect report.outside == []
  report
}

// ## Five places in a cross

// The P wave's tolerance is 274 ms.
pub fn cross_volcano() -> Volcano {
  Volcano { ..small_volcano(), half_width_m: 2000, max_depth_m: 4000 }
}

pub const ring = [2, 3, 4, 5]

// N1 is at the cross's center, and those of the ring are 4 km from it.
pub fn north_stations(numbers: [Int] = [1, 2, 3, 4, 5]) -> List<Station> {
  places = [
    (65.0, -17.0),
    (65.03588, -17.0),
    (64.96412, -17.0),
    (65.0, -16.91521),
    (65.0, -17.08479),
  ]
  numbers.map(number => station_on("NORTH.N{number}", places[number - 1].0, places[number - 1].1))
}

// It's at the center too.
pub fn south_station() -> Station { station_on("SOUTH.S1", 65.0, -17.0) }

// NORTH's picks of an earthquake 3 km below the cross, all this late, under ids of their own.
pub fn cross_picks(late_ms: Int, numbers: [Int] = [1, 2, 3, 4, 5]) -> List<Pick> {
  numbers.map(number => Pick {
    id: "NORTH/N{number}+{late_ms}",
    station: "NORTH.N{number}",
    time: after_origin(late_ms + if number == 1 { 600 } else { 1000 }),
  })
}

pub fn south_pick(late_ms: Int) -> Pick {
  Pick { id: "SOUTH/S1+{late_ms}", station: "SOUTH.S1", time: after_origin(late_ms + 600) }
}

pub fn cross_row(number: Int, late_ms: Int) -> Text {
  "#{number} {after_origin(late_ms)} 65.0000 -17.0000 3.0 5 0.000 0.000"
}

// SOUTH's station is never online, so the center is never silent.
pub fn with_cross(scene: fn(), pick_error_ms: Int = 100) {
  listed = north_stations() + [Station { ..south_station(), online: [] }]
  with_north_and_south(Volcano { ..cross_volcano(), pick_error_ms }, listed, scene)
}

// The S wave's tolerance is 447 ms.
pub fn s_wave_volcano() -> Volcano { Volcano { ..cross_volcano(), s_wave_speed_m_per_s: 2500 } }

// All six of the cross's stations are online.
pub fn with_s_waves(scene: fn()) {
  with_north_and_south(s_wave_volcano(), north_stations() + [south_station()], scene)
}

// A release that took every pick for a P saved this, with #1 and its S picks as #2.
pub const catalog_without_phases: [u8] = embed "../../test/catalog-without-phases.json"

// NORTH has the ring, SOUTH has the center, and no station may be silent. Every station has picked
// the shaking of the first hour.
pub fn with_ring(scene: fn()) {
  strict = Volcano { ..cross_volcano(), max_silent_stations: 0 }
  with_north_and_south(strict, north_stations(ring) + [south_station()], () => {
    Peers.upload(cross_picks(0, ring) + [south_pick(0)])
    scene()
  })
}

// A run has found that shaking as #1.
pub fn with_first_earthquake(scene: fn()) {
  with_ring(() => {
    expect run_hour().earthquakes == [cross_row(1, 0)]
    scene()
  })
}

// ## Sixteen places in a square

pub fn wide_volcano() -> Volcano {
  Volcano { ..small_volcano(), half_width_m: 12_000, max_depth_m: 12_000, wave_speed_m_per_s: 5500 }
}

// The latitudes of rows A to D, and the longitudes of columns 1 to 4.
pub data Square { latitudes: [F64; 4], longitudes: [F64; 4] }

pub const small_square = Square {
  latitudes: [64.94, 64.98, 65.02, 65.06],
  longitudes: [-17.15, -17.05, -16.95, -16.85],
}

pub const large_square = Square {
  latitudes: [64.85, 64.95, 65.05, 65.15],
  longitudes: [-17.3, -17.1, -16.9, -16.7],
}

pub fn square_code(index: Size) -> Text { "{["A", "B", "C", "D"][index / 4]}{index % 4 + 1}" }

// NORTH has 16 stations, A1 to D4, and SOUTH has none.
pub fn with_square(square: Square, scene: fn()) {
  listed = List.filled_by(
    16,
    i => station_on("NORTH.{square_code(i)}", square.latitudes[i / 4], square.longitudes[i % 4]),
  )
  with_north_and_south(wide_volcano(), listed, scene)
}

// Takes the milliseconds of each station's pick, row by row.
pub fn square_picks(times: [[Int; 4]; 4]) -> List<Pick> {
  List.filled_by(16, i => Pick {
    id: "NORTH/{square_code(i)}",
    station: "NORTH.{square_code(i)}",
    time: after_origin(times[i / 4][i % 4]),
  })
}

// An earthquake 2 km below the small square.
pub fn central_picks() -> List<Pick> {
  square_picks([
    [1808, 1340, 1340, 1808],
    [1397, 693, 693, 1397],
    [1396, 693, 693, 1396],
    [1806, 1340, 1340, 1806],
  ])
}

pub const central_origin = "2026-03-01T00:09:59.999Z 65.0000 -17.0000 2.0"
