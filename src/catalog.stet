// All that's kept from one run to the next, and how a run's deliveries are added to it.
import json { Json }
import ./absence { Absence }
import ./earthquake { Earthquake }
import ./history { History }
import ./period { Period }
import ./picks { Pick }
import ./rules
import ./stations { Station, Uptime }
import ./survey { Observations, Survey }
import ./volcano { Volcano }

// A network, and how far its uploads have been read.
pub data Bookmark { network: Text, cursor: Text? }

// What one network sent in one run. A pick may be repeated, and then the last one counts.
pub data Delivery { bookmark: Bookmark, stations: List<Station>, picks: List<Pick> }

pub data Catalog {
  history: History = History {},
  seen: Observations,
  bookmarks: List<Bookmark> = [],
  settled: List<Text> = [],  // as in Survey
}

pub Catalog is Json { is_saved = true }

pub fn Catalog.starting_at(start: Moment) -> Catalog {
  Catalog {
    seen: Observations { fetched: Period { from: start, to: start }, stations: [], picks: [] },
  }
}

pub fn Catalog.has_two_networks(self) -> Bool { @bookmarks is [a, b] and a.network != b.network }

// The time whose picks this network has sent, as far as its bookmark.
pub fn Catalog.fetched_from(self, network: Str) -> Period {
  if @seen.absent is some(absent) and absent.network == network {
    absent.fetched
  } else {
    @seen.fetched
  }
}

// A station that's no longer listed still places its old picks, but nothing says that it's online.
fn unlisted(station: Station, last_known: Moment) -> Station {
  online = station.online.map(uptime => Uptime {
    ..uptime,
    to: min(uptime.to else last_known, last_known),
  })

  Station { ..station, online }
}

spec fn has_id(all: [Pick], id: Text) -> Bool {
  any pick in all { pick.id == id }
}

spec fn has_name(all: [Station], name: Text) -> Bool {
  any station in all { station.name == name }
}

// Every pick that was there or has been delivered is there now, or has been replaced under its id.
spec fn keeps_every_pick(now: [Pick], earlier: [Pick], deliveries: [Delivery]) -> Bool {
  (every pick in earlier { has_id(now, pick.id) }) and every delivery in deliveries {
    every pick in delivery.picks { has_id(now, pick.id) }
  }
}

// Each station and each pick is still there, if only as a newer one with its name or id.
pub spec fn loses_nothing(now: Observations, earlier: Observations) -> Bool {
  (every pick in earlier.picks { has_id(now.picks, pick.id) })
    and every station in earlier.stations { has_name(now.stations, station.name) }
}

fn merge_picks(earlier: [Pick], deliveries: [Delivery]) -> List<Pick> {
  claim picks.have_own_ids(result)
  claim keeps_every_pick(result, earlier, deliveries)

  var by_id = Map.of(earlier, pick => (pick.id, pick))
  for at, delivery in deliveries {
    invariant every id, pick in by_id { pick.id == id }
    invariant every pick in earlier { by_id.has(pick.id) }
    invariant every done in deliveries[..at] {
      every pick in done.picks { by_id.has(pick.id) }
    }

    for pick in delivery.picks { by_id[pick.id] = pick }
  }

  merged = by_id.values()
  prove picks.have_own_ids(merged)
  prove every id, _ in by_id { has_id(merged, id) }
  sorted = picks.in_time_order(merged)
  prove every id, _ in by_id { has_id(sorted, id) }
  sorted
}

fn merge_stations(earlier: Observations, deliveries: [Delivery]) -> List<Station> {
  claim every station in earlier.stations { has_name(result, station.name) }

  var by_name =
    Map.of(earlier.stations, station => (station.name, unlisted(station, earlier.fetched.to)))
  for delivery in deliveries {
    invariant every name, station in by_name { station.name == name }
    invariant every station in earlier.stations { by_name.has(station.name) }

    for station in delivery.stations { by_name[station.name] = station }
  }

  merged = by_name.values()
  prove every name, _ in by_name { has_name(merged, name) }
  sorted = merged.sorted_by(station => station.name[..])
  prove every name, _ in by_name { has_name(sorted, name) }
  sorted
}

fn merge(earlier: Observations, fetched: Period, deliveries: [Delivery]) -> Observations {
  claim result.fetched == fetched and picks.have_own_ids(result.picks)
  claim keeps_every_pick(result.picks, earlier.picks, deliveries)
  claim loses_nothing(result, earlier)

  Observations {
    fetched,
    stations: merge_stations(earlier, deliveries),
    picks: merge_picks(earlier.picks, deliveries),
  }
}

// One of the catalog's networks has no delivery.
pub spec fn Catalog.lacks(self, network: Text, deliveries: [Delivery]) -> Bool {
  (any bookmark in @bookmarks { bookmark.network == network })
    and every delivery in deliveries { delivery.bookmark.network != network }
}

pub spec fn Catalog.lacks_any(self, deliveries: [Delivery]) -> Bool {
  any bookmark in @bookmarks { @lacks(bookmark.network, deliveries) }
}

// Returns the bookmarks of the networks that have no delivery.
fn Catalog.undelivered(self, deliveries: [Delivery]) -> List<Bookmark> {
  @bookmarks.filter(
    bookmark => deliveries.all(delivery => delivery.bookmark.network != bookmark.network)
  )
}

spec fn Catalog.has(self, quake: Earthquake) -> Bool {
  any entry in @history.entries { identical(entry.earthquake, quake) }
}

// Returns the catalog after a run. Each delivery covers all of `fetched`. If one of the catalog's
// networks has none, it's absent, and keeps its bookmark.
pub fn Catalog.updated(self, volcano: Volcano, fetched: Period, deliveries: [Delivery]) -> Catalog {
  claim result.seen.fetched == fetched
    and keeps_every_pick(result.seen.picks, @seen.picks, deliveries)
  claim result.bookmarks == deliveries.map(delivery => delivery.bookmark) + @undelivered(deliveries)
  claim loses_nothing(result.seen, @seen)
  claim (result.seen.absent is not none) == @lacks_any(deliveries)
  claim if result.seen.absent is some(away) {
    @lacks(away.network, deliveries) and away.fetched == @fetched_from(away.network)
  }

  claim result.history.keeps_numbers_of(@history)
  claim if @history.has_own_numbers() { result.history.has_own_numbers() }

  // Rules 1 to 3 hold of the earthquakes that aren't carried over unchanged.
  claim every entry in result.history.entries {
    @has(entry.earthquake)
      or rules.is_sound(entry.earthquake, volcano, result.seen.stations, result.seen.picks)
  }

  claim every i, entry in result.history.entries {
    every other in result.history.entries[..i] {
      @has(entry.earthquake)
        or @has(other.earthquake)
        or rules.share_no_pick(entry.earthquake, other.earthquake)
    }
  }

  kept = @undelivered(deliveries)
  absent = kept.first().map(bookmark => Absence {
    network: bookmark.network,
    fetched: @fetched_from(bookmark.network),
  })

  seen = Observations { ..merge(@seen, fetched, deliveries), absent }
  last = Survey { earthquakes: @history.entries.map(entry => entry.earthquake), settled: @settled }
  next = survey.survey(volcano, seen, last)
  numbered = @history.followed_by(next.earthquakes)
  prove every i, entry in numbered.entries {
    @has(entry.earthquake) or rules.is_sound(entry.earthquake, volcano, seen.stations, seen.picks)
  } by {
    quake = next.earthquakes[i]
    prove if last.has(quake) { @has(entry.earthquake) }
    rules.copy_is_as_sound(quake, entry.earthquake, volcano, seen.stations, seen.picks)
  }

  Catalog {
    history: numbered,
    seen,
    bookmarks: deliveries.map(delivery => delivery.bookmark) + kept,
    settled: next.settled,
  }
}

spec fn Catalog.uses(self, id: Text) -> Bool {
  any entry in @history.entries {
    any reading in entry.earthquake.readings {
      any pick in reading.picks { pick.id == id }
    }
  }
}

// Returns the picks that belong to no earthquake, in time order.
pub fn Catalog.leftovers(self) -> List<Pick> {
  claim every pick in result { @seen.picks.has(pick) and not @uses(pick.id) }
  claim every pick in @seen.picks { @uses(pick.id) or result.has(pick) }

  var used = Set<Text>()
  for entry in @history.entries {
    for pick in entry.earthquake.picks() { used.add(pick.id) }
  }

  @seen.picks.filter(pick => not used.has(pick.id))
}
