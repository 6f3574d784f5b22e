// Finds the earthquakes in everything that has been fetched.
import ./bursts { Burst }
import ./earthquake { Earthquake, Reading }
import ./grouping
import ./locator { Group, Locator }
import ./period { Period }
import ./picks { Pick }
import ./stations { Site, Station }
import ./volcano { Volcano }

pub data Observations { fetched: Period, stations: List<Station>, picks: List<Pick> }

fn earthquake_of(group: Group, burst: Burst, search: Locator, sites: [Site]) -> Earthquake {
  readings = group.fit.votes.sorted_by(vote => vote.arrival).map(vote => Reading {
    picks: burst.arrivals[vote.arrival].picks,
    error_ms: vote.origin_ms - group.fit.origin_ms,
  })

  Earthquake {
    time: Moment.from_ms(group.fit.origin_ms),
    place: search.nodes[group.node],
    readings,
    silent_stations: group.silent_sites.map(site => sites[site].name()),
  }
}

// Returns the earthquakes in time order.
pub fn survey(volcano: Volcano, seen: Observations) -> List<Earthquake> {
  sites = stations.sites(seen.stations, volcano.same_station_m)
  search = Locator(volcano, sites)
  arrivals = picks.arrivals(seen.picks, sites, volcano.tolerance() * 2)

  var found = List<Earthquake>()
  for part in bursts.split(arrivals, search.span) {
    if part.size < volcano.min_stations { continue }
    burst = Burst(part, sites, seen.fetched, search.span)
    for group in grouping.groups(search, burst) {
      found.push(earthquake_of(group, burst, search, sites))
    }
  }

  found.sort_by(quake => (quake.time, quake.first_pick_id()))
  found
}
