// All that's kept from one run to the next, and how a run's deliveries are added to it.
import json { Json }
import ./history { History }
import ./period { Period }
import ./picks { Pick }
import ./stations { Station, Uptime }
import ./survey { Observations, Survey }
import ./volcano { Volcano }

// A network, and how far its uploads have been read.
pub data Bookmark { network: Text, cursor: Text? }

// What one network sent in one run. A pick may be repeated, and then the last one counts.
pub data Delivery { bookmark: Bookmark, stations: List<Station>, picks: List<Pick> }

pub data Catalog {
  history: History = History {},
  seen: Observations,
  bookmarks: List<Bookmark> = [],
  settled: List<Text> = [],  // as in Survey
}

pub Catalog is Json { is_saved = true }

pub fn Catalog.starting_at(start: Moment) -> Catalog {
  Catalog {
    seen: Observations { fetched: Period { from: start, to: start }, stations: [], picks: [] },
  }
}

// A station that's no longer listed still places its old picks, but nothing says that it's online.
fn unlisted(station: Station, last_known: Moment) -> Station {
  online = station.online.map(uptime => Uptime {
    ..uptime,
    to: min(uptime.to else last_known, last_known),
  })

  Station { ..station, online }
}

fn merge(old: Observations, fetched: Period, deliveries: [Delivery]) -> Observations {
  var by_name = Map.of(old.stations, station => (station.name, unlisted(station, old.fetched.to)))
  var by_id = Map.of(old.picks, pick => (pick.id, pick))
  for delivery in deliveries {
    for station in delivery.stations { by_name[station.name] = station }
    for pick in delivery.picks { by_id[pick.id] = pick }
  }

  Observations {
    fetched,
    stations: by_name.values().sorted_by(station => station.name[..]),
    picks: picks.in_time_order(by_id.values()),
  }
}

// Returns the catalog after a run. With the deliveries, all of `fetched` has been fetched.
pub fn Catalog.updated(self, volcano: Volcano, fetched: Period, deliveries: [Delivery]) -> Catalog {
  seen = merge(@seen, fetched, deliveries)
  last = Survey { earthquakes: @history.entries.map(entry => entry.earthquake), settled: @settled }
  next = survey.survey(volcano, seen, last)
  Catalog {
    history: @history.followed_by(next.earthquakes),
    seen,
    bookmarks: deliveries.map(delivery => delivery.bookmark),
    settled: next.settled,
  }
}

// Returns the picks that belong to no earthquake, in time order.
pub fn Catalog.leftovers(self) -> List<Pick> {
  var used = Set<Text>()
  for entry in @history.entries {
    for pick in entry.earthquake.picks() { used.add(pick.id) }
  }

  @seen.picks.filter(pick => not used.has(pick.id))
}
