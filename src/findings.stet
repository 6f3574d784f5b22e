// Turns the groups that are found in a burst into earthquakes, which stand without the burst.
import ./bursts { Burst }
import ./earthquake { Earthquake, Reading }
import ./grouping
import ./locator { Group, Locator }
import ./picks { Arrival, Pick }
import ./rules
import ./silence
import ./stations { Site, Station }
import ./volcano { Volcano }

// The arrivals were made with these sites and these settings.
pub spec fn are_sound(arrivals: [Arrival], volcano: Volcano, sites: [Site]) -> Bool {
  every arrival in arrivals { arrival.is_sound(sites, volcano) }
}

// Each reading is one of these arrivals.
pub spec fn is_among(quake: Earthquake, arrivals: [Arrival]) -> Bool {
  opaque
  every reading in quake.readings {
    any arrival in arrivals { reading.picks == arrival.picks }
  }
}

// Each reading is one of the group's arrivals.
spec fn is_made_from(quake: Earthquake, group: Group, arrivals: [Arrival]) -> Bool {
  every reading in quake.readings {
    any vote in group.fit.votes {
      vote.arrival < arrivals.size and reading.picks == arrivals[vote.arrival].picks
    }
  }
}

// There are enough P readings, and any two readings are arrivals of different sites or waves.
pub spec fn has_enough_sites(quake: Earthquake, volcano: Volcano, arrivals: [Arrival]) -> Bool {
  quake.readings.count(reading => reading.phase() == :p) >= volcano.min_stations
    and every i in 0..quake.readings.size {
      every j in 0..i {
        any a in arrivals {
          any b in arrivals {
            (a.site != b.site or a.phase != b.phase)
              and quake.readings[i].picks == a.picks
              and quake.readings[j].picks == b.picks
          }
        }
      }
    }
}

fn earthquake_of(group: Group, burst: Burst, search: Locator, sites: [Site]) -> Earthquake {
  proved require search.is_for(sites) and are_sound(burst.arrivals, search.volcano, sites)
  proved require search.is_sound(group, burst.arrivals)
  claim is_made_from(result, group, burst.arrivals)
  claim has_enough_sites(result, search.volcano, burst.arrivals)
  claim rules.fits_its_origin(result, search.volcano, sites)

  proof locator.votes_go_by_their_waves(search, group, burst.arrivals, sites)
  votes = group.fit.votes.sorted_by(vote => vote.arrival)
  prove votes.all_distinct(vote => (vote.site, vote.phase))
  readings = votes.map(vote => Reading {
    picks: burst.arrivals[vote.arrival].picks,
    error_ms: vote.origin_ms - group.fit.origin_ms,
  })

  prove every i, reading in readings { reading.phase() == votes[i].phase }
  prove votes.count(vote => vote.phase == :p) >= search.volcano.min_stations
  prove readings.count(reading => reading.phase() == :p) == votes.count(vote => vote.phase == :p)

  prove every i in 0..votes.size {
    every j in 0..i {
      votes[i].site != votes[j].site or votes[i].phase != votes[j].phase
    }
  }

  place = search.nodes[group.node]
  silent = silence.silent_sites(place.point(), group.fit, burst.records, sites, search.volcano)
  quake = Earthquake {
    time: Moment.from_ms(group.fit.origin_ms),
    place,
    readings,
    silent_stations: silent.map(site => sites[site].name()),
  }

  prove every i, reading in quake.readings {
    arrival = burst.arrivals[votes[i].arrival]
    reading.picks == arrival.picks
      and arrival.site == votes[i].site
      and arrival.phase == votes[i].phase
  }

  prove every i, reading in quake.readings {
    rules.fits_at(sites[votes[i].site], reading, quake, search.volcano)
  }

  quake
}

spec fn share_no_pick(all: [Earthquake]) -> Bool {
  every i in 0..all.size {
    every j in 0..i { rules.share_no_pick(all[i], all[j]) }
  }
}

// An earthquake with too many silent stations is held back. That's only decided once all are
// chosen, or else its arrivals would go to make earthquakes in places that they fit worse.
fn not_held_back(take chosen: List<Earthquake>, max_silent: Int) -> List<Earthquake> {
  claim every quake in result {
    quake.silent_stations.size <= max_silent and any other in old chosen { identical(quake, other) }
  }

  claim every quake in old chosen {
    quake.silent_stations.size > max_silent or any other in result { identical(quake, other) }
  }

  claim if share_no_pick(old chosen) { share_no_pick(result) }

  chosen.retain(quake => quake.silent_stations.size <= max_silent)
  chosen
}

pub fn earthquakes_in(burst: Burst, search: Locator, sites: [Site]) -> List<Earthquake> {
  proved require search.is_for(sites) and are_sound(burst.arrivals, search.volcano, sites)
  claim every quake in result {
    is_among(quake, burst.arrivals)
      and has_enough_sites(quake, search.volcano, burst.arrivals)
      and rules.fits_its_origin(quake, search.volcano, sites)
  }

  claim every quake in result {
    quake.silent_stations.size <= search.volcano.max_silent_stations
  }

  claim if picks.share_no_pick(burst.arrivals) { share_no_pick(result) }

  chosen =
    grouping.groups(search, burst.arrivals).map(group => earthquake_of(group, burst, search, sites))
  prove every quake in chosen { rules.fits_its_origin(quake, search.volcano, sites) }
  prove if picks.share_no_pick(burst.arrivals) { share_no_pick(chosen) }
  not_held_back(chosen, search.volcano.max_silent_stations)
}

// What's claimed above of arrivals and sites is what the rules ask of picks and stations.
pub proof fn follows_rules(
  quake: Earthquake,
  arrivals: [Arrival],
  volcano: Volcano,
  listed: [Station],
  sites: [Site],
  known: [Pick],
) {
  require identical(sites, stations.sites(listed, volcano.same_station_m))
  require are_sound(arrivals, volcano, sites)
  require every arrival in arrivals {
    every pick in arrival.picks { known.has(pick) }
  }

  require is_among(quake, arrivals)
    and has_enough_sites(quake, volcano, arrivals)
    and rules.fits_its_origin(quake, volcano, sites)
  claim rules.is_sound(quake, volcano, listed, known)

  prove every one in arrivals {
    every other in arrivals {
      if one.site != other.site {
        every a in one.picks {
          every b in other.picks { rules.were_picked_apart(a, b, volcano, listed) }
        }
      }
    }
  } by {
    prove every a in one.picks {
      every b in other.picks { rules.were_picked_apart(a, b, volcano, listed) }
    } by {
      picked_apart(a, b, one.site, other.site, volcano, listed, sites)
    }
  }

  prove every one in arrivals {
    every other in arrivals {
      every a in quake.readings {
        every b in quake.readings {
          if one.site != other.site and a.picks == one.picks and b.picks == other.picks {
            rules.are_apart(a, b, volcano, listed)
          }
        }
      }
    }
  }
}

proof fn picked_apart(
  a: Pick,
  b: Pick,
  i: Size,
  j: Size,
  volcano: Volcano,
  listed: [Station],
  sites: [Site],
) {
  require stations.are_different_places(sites, volcano.same_station_m)
    and stations.are_listed(sites, listed)
  require i != j
    and i < sites.size
    and j < sites.size
    and picks.is_from(a, sites[i])
    and picks.is_from(b, sites[j])
  claim rules.were_picked_apart(a, b, volcano, listed)

  if sites[i].listings.first_where(station => station.name == a.station) is some(one)
      and sites[j].listings.first_where(station => station.name == b.station) is some(other) {
    prove stations.are_apart(one, other, volcano.same_station_m)
  }
}
