// Finds the earthquakes in everything that has been fetched. Only the bursts that have changed
// since the last survey are searched again, so a late upload reopens just the earthquakes near it.
import codec
import json { Json }
import sha256
import ./absence { Absence }
import ./bursts { Burst }
import ./earthquake { Earthquake }
import ./findings
import ./geo
import ./locator { Group, Locator }
import ./period { Period }
import ./picks { Arrival, Pick }
import ./rules
import ./stations { Site, Station }
import ./volcano { Volcano }

pub data Observations {
  fetched: Period,
  stations: List<Station>,
  picks: List<Pick>,
  absent: Absence? = none,  // the network that failed in the last run, if one did
}

pub data Survey {
  earthquakes: List<Earthquake> = [],  // in time order
  settled: List<Text> = [],            // the fingerprints of the bursts that they came from
}

// Raise this when a change to the search could give another answer, to reopen every saved burst.
const search_version = 4

// Between them, these two hold all that decides a burst's earthquakes.
data Setup is Json { search_version: Int, volcano: Volcano, sites: List<(Text, geo.Point)> }
data Question is Json { setup: [u8; 32], burst: Burst }

fn setup_digest(volcano: Volcano, sites: [Site]) -> [u8; 32] {
  places = sites.map(site => (site.name(), site.point))
  sha256.sha256(json.encode(Setup { search_version, volcano, sites: places }))
}

fn fingerprint(setup: [u8; 32], burst: Burst) -> Text {
  codec.hex(sha256.sha256(json.encode(Question { setup, burst })))
}

// Splits the arrivals into parts that can each be searched alone.
fn independent_parts(search: Locator, arrivals: [Arrival]) -> List<List<Arrival>> {
  proved require picks.are_in_time_order(arrivals)

  // Any arrivals that could make an earthquake are in one part, whether or not the search finds it.
  claim every group: Group {
    if search.is_sound(group, arrivals) {
      any part in result {
        every vote in group.fit.votes { part.has(arrivals[vote.arrival]) }
      }
    }
  }

  parts = bursts.split(arrivals, search.span)
  prove every group: Group {
    if search.is_sound(group, arrivals) {
      any part in parts {
        every vote in group.fit.votes { part.has(arrivals[vote.arrival]) }
      }
    }
  } by {
    // No pause among a group's arrivals is long enough to end a part.
    locator.group_is_within_span(search, group, arrivals)
    first = arrivals[group.fit.votes[0].arrival]
    if parts.find_where(part => part.has(first)) is some(i) {
      prove every vote in group.fit.votes { parts[i].has(arrivals[vote.arrival]) }
    }
  }

  parts
}

// Returns the earthquakes of `last` that begin with one of these arrivals.
fn carried_over(part: [Arrival], last: Survey, by_first_pick: Map<Text, Size>) -> List<Earthquake> {
  claim every quake in result { last.has(quake) }

  part.filter_map(arrival => last.earthquakes[try by_first_pick.get(arrival.picks[0].id)])
}

fn sort_by_time(edit all: [Earthquake]) {
  claim every i in 0..all.size {
    any j in 0..all.size { identical(all[i], (old all)[j]) }
  }

  claim every last: Survey {
    if share_no_new_pick(old all, last) { share_no_new_pick(all, last) }
  }

  all.sort_by(quake => (quake.time, quake.first_pick_id()))
}

pub fn survey(volcano: Volcano, seen: Observations, last: Survey = Survey {}) -> Survey {
  // Rules 1 to 3 hold of the earthquakes that aren't carried over unchanged from `last`.
  claim new_ones_are_sound(result.earthquakes, last, volcano, seen)
  claim if picks.have_own_ids(seen.picks) { share_no_new_pick(result.earthquakes, last) }

  sites = stations.sites(seen.stations, volcano.same_station_m)
  search = Locator(volcano, sites)
  arrivals = picks.arrivals(seen.picks, sites, volcano)
  setup = setup_digest(volcano, sites)
  was_settled = Set.of(last.settled)
  var by_first_pick = Map<Text, Size>()
  for index, quake in last.earthquakes { by_first_pick[quake.first_pick_id()] = index }

  var next = Survey {}
  parts = independent_parts(search, arrivals)
  for at, part in parts {
    // Each new earthquake so far is sound, and was found in an earlier part.
    invariant new_ones_are_sound(next.earthquakes, last, volcano, seen)
    invariant new_ones_are_from(next.earthquakes, last, parts, at)

    // Rule 1 holds so far, since no two parts share a pick.
    invariant if picks.have_own_ids(seen.picks) { share_no_new_pick(next.earthquakes, last) }

    if part.size < volcano.min_stations { continue }
    burst = Burst(part, sites, seen.fetched, search.span, seen.absent)
    key = fingerprint(setup, burst)
    if was_settled.has(key) {
      next.earthquakes += carried_over(part, last, by_first_pick)
    } else {
      found = findings.earthquakes_in(burst, search, sites)

      // These are what `follows_rules` asks for.
      prove findings.are_sound(part, volcano, sites)
      prove every arrival in part { arrivals.has(arrival) }
      prove every arrival in part {
        every pick in arrival.picks { seen.picks.has(pick) }
      }

      prove every quake in found { findings.is_among(quake, part) }
      prove every quake in found { findings.has_enough_sites(quake, volcano, part) }
      prove every quake in found { rules.fits_its_origin(quake, volcano, sites) }
      prove every quake in found { rules.is_sound(quake, volcano, seen.stations, seen.picks) } by {
        findings.follows_rules(quake, part, volcano, seen.stations, sites, seen.picks)
      }

      proof next_part_shares_no_pick(next.earthquakes, found, last, parts, at)
      next.earthquakes += found
    }

    next.settled.push(key)
  }

  spec unsorted = next.earthquakes
  sort_by_time(edit next.earthquakes)
  proof order_is_ignored(next.earthquakes, unsorted, last, volcano, seen)
  next
}

// ## Terms and lemmas for the claims above

pub spec fn Survey.has(self, quake: Earthquake) -> Bool {
  opaque
  any other in @earthquakes { identical(other, quake) }
}

pub spec fn new_ones_are_sound(
  all: [Earthquake],
  last: Survey,
  volcano: Volcano,
  seen: Observations,
) -> Bool {
  every quake in all {
    last.has(quake) or rules.is_sound(quake, volcano, seen.stations, seen.picks)
  }
}

pub spec fn share_no_new_pick(all: [Earthquake], last: Survey) -> Bool {
  every i in 0..all.size {
    every j in 0..i {
      last.has(all[i]) or last.has(all[j]) or rules.share_no_pick(all[i], all[j])
    }
  }
}

// Each was found in one of the first `count` parts.
spec fn new_ones_are_from(
  all: [Earthquake],
  last: Survey,
  parts: [List<Arrival>],
  count: Int,
) -> Bool {
  count <= parts.size and every quake in all {
    last.has(quake) or any k in 0..count { findings.is_among(quake, parts[k]) }
  }
}

proof fn next_part_shares_no_pick(
  all: [Earthquake],
  found: [Earthquake],
  last: Survey,
  parts: [List<Arrival>],
  at: Size,
) {
  require at < parts.size and new_ones_are_from(all, last, parts, at)
  require every quake in found { findings.is_among(quake, parts[at]) }
  claim every earlier in all {
    every quake in found {
      if bursts.share_no_pick(parts) and not last.has(earlier) {
        rules.share_no_pick(quake, earlier)
      }
    }
  }
}

proof fn order_is_ignored(
  a: [Earthquake],
  b: [Earthquake],
  last: Survey,
  volcano: Volcano,
  seen: Observations,
) {
  require every i in 0..a.size {
    any j in 0..b.size { identical(a[i], b[j]) }
  }

  require new_ones_are_sound(b, last, volcano, seen)
  claim new_ones_are_sound(a, last, volcano, seen)

  prove every one in a {
    every other in b {
      if identical(one, other) {
        last.has(one) or rules.is_sound(one, volcano, seen.stations, seen.picks)
      }
    }
  } by {
    rules.copy_is_as_sound(other, one, volcano, seen.stations, seen.picks)
  }
}
