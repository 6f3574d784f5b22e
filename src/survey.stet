// Finds the earthquakes in everything that has been fetched. Only the bursts that have changed
// since the last survey are searched again, so a late upload reopens just the earthquakes near it.
import codec
import json { Json }
import sha256
import ./bursts { Burst }
import ./earthquake { Earthquake, Reading }
import ./geo
import ./grouping
import ./locator { Group, Locator }
import ./period { Period }
import ./picks { Arrival, Pick }
import ./stations { Site, Station }
import ./volcano { Volcano }

pub data Observations { fetched: Period, stations: List<Station>, picks: List<Pick> }

pub data Survey {
  earthquakes: List<Earthquake> = [],  // in time order
  settled: List<Text> = [],            // the fingerprints of the bursts that they came from
}

// Raise this when a change to the search could give another answer, to reopen every saved burst.
const search_version = 1

// Between them, these two hold all that decides a burst's earthquakes.
data Setup is Json { search_version: Int, volcano: Volcano, sites: List<(Text, geo.Point)> }
data Question is Json { setup: [u8; 32], burst: Burst }

fn setup_digest(volcano: Volcano, sites: [Site]) -> [u8; 32] {
  places = sites.map(site => (site.name(), site.point))
  sha256.sha256(json.encode(Setup { search_version, volcano, sites: places }))
}

fn fingerprint(setup: [u8; 32], burst: Burst) -> Text {
  codec.hex(sha256.sha256(json.encode(Question { setup, burst })))
}

fn earthquake_of(group: Group, burst: Burst, search: Locator, sites: [Site]) -> Earthquake {
  readings = group.fit.votes.sorted_by(vote => vote.arrival).map(vote => Reading {
    picks: burst.arrivals[vote.arrival].picks,
    error_ms: vote.origin_ms - group.fit.origin_ms,
  })

  Earthquake {
    time: Moment.from_ms(group.fit.origin_ms),
    place: search.nodes[group.node],
    readings,
    silent_stations: group.silent_sites.map(site => sites[site].name()),
  }
}

// Splits the arrivals into parts that can each be searched alone.
fn independent_parts(search: Locator, arrivals: [Arrival]) -> List<List<Arrival>> {
  proved require picks.are_in_time_order(arrivals)

  // Any arrivals that could make an earthquake are in one part, whether or not the search finds it.
  claim every group: Group {
    if search.is_sound(group, arrivals) {
      any part in result {
        every vote in group.fit.votes { part.has(arrivals[vote.arrival]) }
      }
    }
  }

  parts = bursts.split(arrivals, search.span)
  prove every group: Group {
    if search.is_sound(group, arrivals) {
      any part in parts {
        every vote in group.fit.votes { part.has(arrivals[vote.arrival]) }
      }
    }
  } by {
    locator.group_is_within_span(search, group, arrivals)
    first = arrivals[group.fit.votes[0].arrival]
    if parts.find_where(part => part.has(first)) is some(i) {
      prove every vote in group.fit.votes { parts[i].has(arrivals[vote.arrival]) }
    }
  }

  parts
}

pub fn survey(volcano: Volcano, seen: Observations, last: Survey = Survey {}) -> Survey {
  sites = stations.sites(seen.stations, volcano.same_station_m)
  search = Locator(volcano, sites)
  arrivals = picks.arrivals(seen.picks, sites, volcano.tolerance() * 2)
  setup = setup_digest(volcano, sites)
  was_settled = Set.of(last.settled)
  var by_first_pick = Map<Text, Size>()
  for index, quake in last.earthquakes { by_first_pick[quake.first_pick_id()] = index }

  var next = Survey {}
  for part in independent_parts(search, arrivals) {
    if part.size < volcano.min_stations { continue }
    burst = Burst(part, sites, seen.fetched, search.span)
    key = fingerprint(setup, burst)
    next.earthquakes += if was_settled.has(key) {
      part.filter_map(arrival => last.earthquakes[try by_first_pick.get(arrival.picks[0].id)])
    } else {
      grouping.groups(search, burst).map(group => earthquake_of(group, burst, search, sites))
    }

    next.settled.push(key)
  }

  next.earthquakes.sort_by(quake => (quake.time, quake.first_pick_id()))
  next
}
