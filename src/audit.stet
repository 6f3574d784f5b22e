// Checks a whole catalog before it's shown or saved, including the earthquakes that were carried
// over from earlier runs. It shares nothing with the search but the geometry.
import ./catalog { Catalog }
import ./earthquake { Earthquake }
import ./geo
import ./volcano { Volcano }

// Each pick is in at most one earthquake, and is there as the network last sent it.
fn uses_picks_once(catalog: Catalog) -> Bool {
  var unused = Map.of(catalog.seen.picks, pick => (pick.id, pick))
  for entry in catalog.history.entries {
    for pick in entry.earthquake.picks() {
      if unused.swap_remove(pick.id) != pick { return false }
    }
  }

  true
}

// There are enough readings, and no two of them have stations in the same place.
fn has_enough_stations(quake: Earthquake, on_map: Map<Text, geo.Point>, volcano: Volcano) -> Bool {
  var earlier = List<geo.Point>()
  for reading in quake.readings {
    places = reading.picks.filter_map(pick => on_map.get(pick.station).map(point => point))
    if places.size < reading.picks.size { return false }
    for place in places {
      if earlier.any(other => geo.squared_distance(place, other) <= volcano.same_station_m.pow(2)) {
        return false
      }
    }

    earlier += places
  }

  quake.readings.size >= volcano.min_stations
}

fn has_own_numbers(catalog: Catalog) -> Bool {
  numbers = catalog.history.entries.map(entry => entry.number)
  Set.of(numbers).size == numbers.size
    and numbers.all(number => number <= catalog.history.last_number)
}

pub fn passes(catalog: Catalog, volcano: Volcano) -> Bool {
  on_map = Map.of(
    catalog.seen.stations,
    station => (station.name, geo.point(station.latitude, station.longitude, 0)),
  )
  uses_picks_once(catalog)
    and has_own_numbers(catalog)
    and catalog.history.entries.all(entry => has_enough_stations(entry.earthquake, on_map, volcano))
}
