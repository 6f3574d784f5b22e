// Checks a whole catalog before it's shown or saved, including the earthquakes that were carried
// over from earlier runs. Of the search, it shares only the geometry, the waves and the sites.
import ./catalog { Catalog }
import ./earthquake { Earthquake }
import ./geo
import ./history { History }
import ./picks { Pick }
import ./rules
import ./stations { Site, Station }
import ./volcano { Volcano }
import ./waves { Phase }

// Takes an earthquake's picks out of `unused`. Returns false if one isn't there, or is different.
fn use_picks(quake: Earthquake, edit unused: Map<Text, Pick>) -> Bool {
  claim every id, pick in unused { (old unused).get(id) == pick }
  claim if result {
    every reading in quake.readings {
      every pick in reading.picks {
        (old unused).get(pick.id) == pick and not unused.has(pick.id)
      }
    }
  }

  for reading in quake.readings {
    for pick in reading.picks {
      if unused.swap_remove(pick.id) != pick { return false }
    }
  }

  true
}

// Each pick is in at most one earthquake, and is there as the network last sent it.
fn uses_picks_once(catalog: Catalog) -> Bool {
  claim if result { rules.use_picks_once(catalog.history.entries) }
  claim if result {
    every entry in catalog.history.entries {
      rules.is_made_of(entry.earthquake, catalog.seen.picks)
    }
  }

  var unused = Map.of(catalog.seen.picks, pick => (pick.id, pick))
  for at, entry in catalog.history.entries {
    invariant every _, pick in unused { catalog.seen.picks.has(pick) }
    invariant rules.use_picks_once(catalog.history.entries[..at])
    invariant every done in catalog.history.entries[..at] {
      every reading in done.earthquake.readings {
        every pick in reading.picks { catalog.seen.picks.has(pick) and not unused.has(pick.id) }
      }
    }

    if not use_picks(entry.earthquake, edit unused) { return false }
  }

  true
}

// Maps each station's name to its place on the map.
spec fn is_map_of(on_map: Map<Text, geo.Point>, listed: [Station]) -> Bool {
  every name, point in on_map {
    any station in listed { station.name == name and station.on_map() == point }
  }
}

spec fn are_apart(a: Pick, b: Pick, on_map: Map<Text, geo.Point>, volcano: Volcano) -> Bool {
  on_map.get(a.station) is some(one)
    and on_map.get(b.station) is some(other)
    and geo.squared_distance(one, other) > volcano.same_station_m * volcano.same_station_m
}

// There are enough P readings, and no two readings of one wave have stations in the same place.
fn has_enough_stations(quake: Earthquake, on_map: Map<Text, geo.Point>, volcano: Volcano) -> Bool {
  claim every listed: List<Station> {
    if result and is_map_of(on_map, listed) { rules.has_enough_stations(quake, volcano, listed) }
  }

  var earlier = List<(Phase, geo.Point)>()
  for at, reading in quake.readings {
    invariant every j in 0..at {
      every pick in quake.readings[j].picks {
        on_map.get(pick.station) is some(place) and earlier.has((quake.readings[j].phase(), place))
      }
    }

    invariant every i in 0..at {
      every j in 0..i {
        quake.readings[i].phase() != quake.readings[j].phase()
          or every a in quake.readings[i].picks {
            every b in quake.readings[j].picks { are_apart(a, b, on_map, volcano) }
          }
      }
    }

    if not reading.picks.all(pick => on_map.has(pick.station)) { return false }
    places = reading.picks.map(pick => on_map[pick.station])
    limit = volcano.same_station_m * volcano.same_station_m
    if earlier.any(((phase, other)) => {
      phase == reading.phase() and places.any(place => geo.squared_distance(place, other) <= limit)
    }) {
      return false
    }

    earlier += places.map(place => (reading.phase(), place))
  }

  quake.station_count() >= volcano.min_stations
}

// Each reading's timing error is what its station's position gives, and is within its wave's
// tolerance.
fn fits_its_origin(
  quake: Earthquake,
  sites: [Site],
  site_of: Map<Text, Size>,
  volcano: Volcano,
) -> Bool {
  proved require picks.are_site_indexes(site_of, sites)
  claim if result { rules.fits_its_origin(quake, volcano, sites) }

  source = quake.place.point()
  for at, reading in quake.readings {
    invariant every done in quake.readings[..at] {
      any site in sites { rules.fits_at(site, done, quake, volcano) }
    }

    first = reading.picks[0]
    index = site_of.get(first.station) else return false
    wave = volcano.wave(first.phase) else return false
    expected_ms = quake.time.ms() + wave.travel_time(source, sites[index].point).ms()
    error_ms = first.time.ms() - expected_ms
    is_one_arrival = reading.picks.all(
      pick => site_of.get(pick.station) == index
        and pick.phase == first.phase
        and 0s <= pick.time - first.time <= wave.tolerance * 2
    )
    if not is_one_arrival or error_ms != reading.error_ms or error_ms.abs() > wave.tolerance.ms() {
      return false
    }
  }

  true
}

fn has_own_numbers(history: History) -> Bool {
  claim result == history.has_own_numbers()

  var numbers = Set<Int>()
  for entry in history.entries {
    if entry.number > history.last_number or not numbers.add(entry.number) { return false }
  }

  true
}

// No catalog has really counted this far, and there's room to go on counting from here.
const max_number = 1 << 62

// Checks what a run begins with, for damage that would crash an update or be hidden by it.
pub fn can_continue(history: History) -> Bool {
  claim if result { history.has_own_numbers() }

  0 <= history.last_number <= max_number
    and has_own_numbers(history)
    and history.entries.all(entry => entry.earthquake.place.is_underground())
}

pub fn passes(catalog: Catalog, volcano: Volcano) -> Bool {
  claim if result { rules.hold(catalog, volcano) }

  on_map = Map.of(catalog.seen.stations, station => (station.name, station.on_map()))
  sites = stations.sites(catalog.seen.stations, volcano.same_station_m)
  site_of = picks.site_indexes(sites)
  uses_picks_once(catalog)
    and has_own_numbers(catalog.history)
    and catalog.history.entries.all(entry => has_enough_stations(entry.earthquake, on_map, volcano))
    and catalog.history.entries.all(
      entry => fits_its_origin(entry.earthquake, sites, site_of, volcano)
    )
}
