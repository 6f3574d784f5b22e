import ./samples { numbered_picks, station_at, two_wave_volcano }
import ./stations

fn two_sites() -> List<Site> {
  stations.sites([station_at("A.1", 0, 0), station_at("B.1", 0, 0), station_at("B.2", 0, 900)], 100)
}

// An arrival's picks may be 500 ms apart, or 950 ms for an S. A repeat may be 50 ms after its twin.
fn settings() -> Volcano {
  Volcano { ..two_wave_volcano(), pick_error_ms: 25, spacing_m: 1297 }
}

// Takes each pick's station and time, and numbers the picks from 0. Those in `s_times` are S picks.
fn grouped(times: [(Str, Int)], s_times: [(Str, Int)] = []) -> Text {
  picks = numbered_picks(
    times.map(((station, ms)) => (station, ms, Phase.p))
      + s_times.map(((station, ms)) => (station, ms, Phase.s))
  )
  arrivals(picks, two_sites(), settings())
    .map(arrival => arrival.picks.map(pick => pick.id).join("+"))
    .join(" ")
}

test "both networks' picks at a shared station are one arrival" {
  expect grouped([("A.1", 500), ("B.1", 0)]) == "1+0"
  expect grouped([("A.1", 501), ("B.1", 0)]) == "1 0"
  expect grouped([("A.1", 0), ("B.2", 0)]) == "0 1"
}

test "two quick arrivals at a shared station are paired in order" {
  expect grouped([("A.1", 0), ("A.1", 100), ("B.1", 120), ("B.1", 200)]) == "0+2 1+3"
}

test "a listing's picks are one arrival up to the repeat gap after its earliest" {
  expect grouped([("B.2", 7), ("B.2", 7), ("B.2", 8)]) == "0+1+2"
  expect grouped([("B.2", 7), ("B.2", 8), ("B.2", 57), ("B.2", 58)]) == "0+1+2 3"
  expect grouped([("A.1", 0), ("B.1", 300), ("B.1", 350), ("B.1", 351)]) == "0+1+2 3"
  expect grouped([("A.1", 0), ("B.1", 480), ("B.1", 500), ("B.1", 501)]) == "0+1+2 3"
}

test "a repeat that two arrivals could take joins the earlier" {
  expect grouped([("A.1", 0), ("A.1", 100), ("B.1", 120), ("B.1", 130)]) == "0+2+3 1"
}

test "S picks form arrivals by the same rule, with their own tolerance" {
  expect grouped([], [("A.1", 0), ("B.1", 950)]) == "0+1"
  expect grouped([], [("A.1", 0), ("B.1", 951)]) == "0 1"
  expect grouped([], [("B.2", 7), ("B.2", 57), ("B.2", 58)]) == "0+1 2"
}

test "a P and an S never share an arrival" {
  expect grouped([("A.1", 0), ("B.1", 20)], [("A.1", 10), ("B.1", 900)]) == "0+1 2+3"
  expect grouped([("B.2", 7)], [("B.2", 7)]) == "0 1"
}

test "a pick from an unlisted station is no arrival" {
  expect grouped([("A.9", 0), ("A.1", 1)]) == "1"
}

type OneOfThree = Int where 0 <= it <= 2
type Tick = Int where 0 <= it <= 20

test "each pick is in one arrival, in whatever order they come" (
  times: List<(OneOfThree, Tick, Phase)>,
) {
  names: [Str] = ["A.1", "B.1", "B.2"]
  picks = numbered_picks(times.map(((listing, tick, phase)) => (names[listing], tick * 100, phase)))
  found = arrivals(picks, two_sites(), settings())
  expect in_time_order(found.flat_map(arrival => arrival.picks))
    == in_time_order(picks.filter(pick => pick.phase != :other))
  expect found.map(arrival => arrival.time).is_sorted()
  expect arrivals(picks.reversed(), two_sites(), settings()) == found
}
