// What the rules in NOTES.md ask of a finished list of earthquakes. The search and the audit are
// both proved against these, which say nothing of how either works.
import ./catalog { Catalog }
import ./earthquake { Earthquake, Reading }
import ./history { Entry }
import ./picks { Pick }
import ./stations { Site, Station }
import ./volcano { Volcano }

// ## Rule 1: a pick belongs to at most one earthquake

pub spec fn share_no_pick(a: Earthquake, b: Earthquake) -> Bool {
  opaque
  every one in a.readings {
    every other in b.readings { picks.share_no_id(one.picks, other.picks) }
  }
}

pub spec fn use_picks_once(entries: [Entry]) -> Bool {
  every i in 0..entries.size {
    every j in 0..i { share_no_pick(entries[i].earthquake, entries[j].earthquake) }
  }
}

pub spec fn is_made_of(quake: Earthquake, known: [Pick]) -> Bool {
  every reading in quake.readings {
    every pick in reading.picks { known.has(pick) }
  }
}

// ## Rule 2: enough physically different stations

pub spec fn were_picked_apart(a: Pick, b: Pick, volcano: Volcano, listed: [Station]) -> Bool {
  opaque
  any one in listed {
    any other in listed {
      one.name == a.station
        and other.name == b.station
        and stations.are_apart(one, other, volcano.same_station_m)
    }
  }
}

pub spec fn are_apart(one: Reading, other: Reading, volcano: Volcano, listed: [Station]) -> Bool {
  opaque
  every a in one.picks {
    every b in other.picks { were_picked_apart(a, b, volcano, listed) }
  }
}

// Only P arrivals count, and no station has two arrivals of one wave.
pub spec fn has_enough_stations(quake: Earthquake, volcano: Volcano, listed: [Station]) -> Bool {
  quake.readings.count(reading => reading.phase() == :p) >= volcano.min_stations
    and every i in 0..quake.readings.size {
      every j in 0..i {
        quake.readings[i].phase() != quake.readings[j].phase()
          or are_apart(quake.readings[i], quake.readings[j], volcano, listed)
      }
    }
}

// ## Rule 3: every arrival fits the one origin, by its own wave

// The first pick has the timing error that's shown, and any others are the same shaking there.
pub spec fn fits_at(site: Site, reading: Reading, quake: Earthquake, volcano: Volcano) -> Bool {
  first = reading.picks[0]
  wave = volcano.wave(first.phase) else return false
  expected_ms = quake.time.ms() + wave.travel_time(quake.place.point(), site.point).ms()
  reading.error_ms == first.time.ms() - expected_ms
    and reading.error_ms.abs() <= wave.tolerance.ms()
    and every pick in reading.picks {
      picks.is_from(pick, site)
        and pick.phase == first.phase
        and 0s <= pick.time - first.time <= wave.tolerance * 2
    }
}

pub spec fn fits_its_origin(quake: Earthquake, volcano: Volcano, sites: [Site]) -> Bool {
  opaque
  every reading in quake.readings {
    any site in sites { fits_at(site, reading, quake, volcano) }
  }
}

// ## All together

pub spec fn is_sound(
  quake: Earthquake,
  volcano: Volcano,
  listed: [Station],
  known: [Pick],
) -> Bool {
  opaque
  is_made_of(quake, known)
    and has_enough_stations(quake, volcano, listed)
    and fits_its_origin(quake, volcano, stations.sites(listed, volcano.same_station_m))
}

pub spec fn hold(catalog: Catalog, volcano: Volcano) -> Bool {
  use_picks_once(catalog.history.entries)
    and catalog.history.has_own_numbers()
    and every entry in catalog.history.entries {
      is_sound(entry.earthquake, volcano, catalog.seen.stations, catalog.seen.picks)
    }
}

// An earthquake holds floats, so the prover has to be told that a copy of it is as good.
pub proof fn copy_is_as_sound(
  a: Earthquake,
  b: Earthquake,
  volcano: Volcano,
  listed: [Station],
  known: [Pick],
) {
  require identical(a, b)
  claim if is_sound(a, volcano, listed, known) { is_sound(b, volcano, listed, known) }

  prove if has_enough_stations(a, volcano, listed) { has_enough_stations(b, volcano, listed) }
}
