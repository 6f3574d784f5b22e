import ./samples { station_at }

fn site_names(stations: [Station]) -> List<Text> { sites(stations, 100).map(site => site.name()) }

test "a shared station is recognized by its place, whatever its codes and heights" {
  lower = Station { ..station_at("B.X7", 30, 40), elevation_m: -300 }
  expect site_names([lower, station_at("A.ASK", 0, 0)]) == ["A.ASK=B.X7"]
}

test "one code in two places is two stations" {
  expect site_names([station_at("A.ASK", 0, 0), station_at("B.ASK", 0, 103)]) == ["A.ASK", "B.ASK"]
}

test "stations are the same up to the set distance, and no further" {
  pair = [station_at("A.1", 0, 0), station_at("B.1", 0, 50)]
  meters = geo.distance(pair[0].on_map(), pair[1].on_map())  // This is rounded down.
  expect sites(pair, meters + 1).size == 1 and sites(pair, meters).size == 2
  expect sites([pair[0], Station { ..pair[0], name: "B.1" }], 0).size == 1
}

test "a shared station's position is that of the listing whose name sorts first" {
  first = Station { ..station_at("A.9", 0, 0), elevation_m: 700 }
  expect sites([station_at("B.1", 30, 40), first], 100).map(site => site.point)
    == [geo.point(65.0, -17.0, 700)]
}

test "a station between two others joins them" {
  expect site_names([station_at("A.1", 0, 0), station_at("A.2", 0, 180), station_at("B.1", 0, 90)])
    == ["A.1=A.2=B.1"]
}

test "a station that was never online still joins its neighbors" {
  between = Station { ..station_at("B.1", 0, 90), online: [] }
  expect site_names([station_at("A.1", 0, 0), station_at("A.2", 0, 180), between])
    == ["A.1=A.2=B.1"]
}

type Spot = Int where 0 <= it <= 12

test "along a line, sites are the runs of neighboring spots" (spots: List<Spot>) {
  var stations = List<Station>()
  for i, spot in spots { stations.push(station_at("A.{i}", 0, spot * 70)) }

  found = sites(stations, 100)
  expect found.size
    == Set.of(spots).count(spot => not spots.has(Spot.of(spot - 1) else return true))
  expect found.sum(site => site.listings.size) == spots.size
  expect sites(stations.reversed(), 100) == found
}
