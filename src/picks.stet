// Picks, and the arrivals of shaking that they stand for.
import ./stations { Site }
import ./volcano { Volcano }
import ./waves { Phase }

pub data Pick {
  id: Text,       // the network's name and its id for the pick, as in VI/1042
  station: Text,  // the name of a Station
  time: Moment,
  phase: Phase = :p,
}

// A wave that reached a site. If both networks picked it, or one did again, the picks stay
// together, or else the spare ones could form a copy of the earthquake. Its time is the first's.
pub data Arrival {
  site: Size,  // an index into the list of sites
  phase: Phase,
  time: Moment,
  picks: List<Pick>,
}

pub fn in_time_order(picks: [Pick]) -> List<Pick> {
  picks.sorted_by(pick => (pick.time, pick.id[..]))
}

// A repeat is measured from its listing's earliest pick, so that repeats can't form a long chain.
fn Arrival.can_include(self, pick: Pick, repeat_gap: Duration) -> Bool {
  earliest = @picks.first_where(other => other.station == pick.station) else return true
  pick.time - earliest.time <= repeat_gap
}

pub spec fn are_site_indexes(site_of: Map<Text, Size>, sites: [Site]) -> Bool {
  every name, index in site_of {
    index < sites.size and any station in sites[index].listings { station.name == name }
  }
}

// Maps each station's name to the index of its site.
pub fn site_indexes(sites: [Site]) -> Map<Text, Size> {
  claim are_site_indexes(result, sites)
  claim every site in sites {
    every station in site.listings { result.has(station.name) }
  }

  var site_of = Map<Text, Size>()
  for index, site in sites {
    for station in site.listings { site_of[station.name] = index }
  }

  site_of
}

pub spec fn are_in_time_order(all: [Arrival]) -> Bool {
  every i in 0..all.size {
    every j in 0..i { all[j].time <= all[i].time }
  }
}

pub spec fn have_own_ids(picks: [Pick]) -> Bool { picks.all_distinct(pick => pick.id) }

pub spec fn share_no_id(these: [Pick], those: [Pick]) -> Bool {
  every a in these {
    every b in those { a.id != b.id }
  }
}

pub spec fn share_no_pick(all: [Arrival]) -> Bool {
  every i in 0..all.size {
    every j in 0..i { share_no_id(all[i].picks, all[j].picks) }
  }
}

pub spec fn have_nothing_in_common(these: [Arrival], those: [Arrival]) -> Bool {
  every a in these {
    every b in those { share_no_id(a.picks, b.picks) }
  }
}

pub spec fn is_from(pick: Pick, site: Site) -> Bool {
  any station in site.listings { station.name == pick.station }
}

// Its time is its first pick's, and its picks are of its wave and from its site, within that
// wave's `max_gap` of that time.
pub spec fn Arrival.is_sound(self, sites: [Site], volcano: Volcano) -> Bool {
  max_gap = volcano.max_gap(@phase) else return false
  @site < sites.size and @picks.size > 0 and @time == @picks[0].time and every pick in @picks {
    is_from(pick, sites[@site]) and pick.phase == @phase and 0s <= pick.time - @time <= max_gap
  }
}

// Any two arrivals of one wave at one site are over `gap` apart.
spec fn are_spaced(all: [Arrival], gap: Duration) -> Bool {
  opaque
  every i in 0..all.size {
    every j in 0..i {
      all[i].site != all[j].site or all[i].phase != all[j].phase or all[i].time - all[j].time > gap
    }
  }
}

// The pick is too long after this arrival's first, or after one of its own listing's there.
spec fn Arrival.is_over_for(self, pick: Pick, volcano: Volcano) -> Bool {
  max_gap = volcano.max_gap(@phase) else return true
  pick.time - @time > max_gap or any other in @picks {
    other.station == pick.station and pick.time - other.time > volcano.repeat_gap()
  }
}

// No arrival has a pick that it was over for, or one that an earlier arrival could have taken.
spec fn are_joined_by_rule(all: [Arrival], volcano: Volcano) -> Bool {
  opaque
  every i, arrival in all {
    every pick in arrival.picks {
      not arrival.is_over_for(pick, volcano) and every j in 0..i {
        all[j].site != arrival.site
          or all[j].phase != arrival.phase
          or all[j].is_over_for(pick, volcano)
      }
    }
  }
}

// The pick is in one of the arrivals, unless its wave has no speed or its station isn't listed.
spec fn is_placed(pick: Pick, all: [Arrival], sites: [Site], volcano: Volcano) -> Bool {
  opaque
  (any arrival in all { arrival.picks.has(pick) })
    or volcano.wave(pick.phase) is none
    or every site in sites { not is_from(pick, site) }
}

// Returns the arrivals in time order. One wave's picks at one site may be the same arrival if
// they're up to `max_gap` apart, or up to `repeat_gap` if they're from one listing. A pick is left
// out if its wave has no speed, or its station isn't listed.
pub fn arrivals(picks: [Pick], sites: [Site], volcano: Volcano) -> List<Arrival> {
  // However often one shaking is picked, there's no spare arrival to make a copy of its earthquake.
  claim are_spaced(result, volcano.repeat_gap())
  claim are_joined_by_rule(result, volcano)
  claim every pick in picks { is_placed(pick, result, sites, volcano) }
  claim are_in_time_order(result)
  claim if have_own_ids(picks) { share_no_pick(result) }
  claim every arrival in result { arrival.is_sound(sites, volcano) }
  claim every arrival in result {
    every pick in arrival.picks { picks.has(pick) }
  }

  site_of = site_indexes(sites)
  repeat_gap = volcano.repeat_gap()
  var found = List<Arrival>()
  sorted = in_time_order(picks)
  for i, pick in sorted {
    invariant are_in_time_order(found) and are_spaced(found, repeat_gap)
    invariant every done in sorted[..i] { is_placed(done, found, sites, volcano) }
    invariant are_joined_by_rule(found, volcano)
    invariant every arrival in found {
      every k, later in arrival.picks {
        every earlier in arrival.picks[..k] { earlier.time <= later.time }
      }
    }

    invariant every arrival in found { arrival.is_sound(sites, volcano) }
    invariant every arrival in found {
      every earlier in arrival.picks { sorted[..i].has(earlier) }
    }

    invariant if have_own_ids(sorted) { share_no_pick(found) }

    max_gap = volcano.max_gap(pick.phase) else continue
    site = site_of.get(pick.station) else continue
    recent = found.partition_point(arrival => pick.time - arrival.time > max_gap)
    match found[recent..].find_where(
      arrival => arrival.site == site
        and arrival.phase == pick.phase
        and arrival.can_include(pick, repeat_gap)
    ) {
      some(offset) => found[recent + offset].picks.push(pick)
      none => found.push(Arrival { site, phase: pick.phase, time: pick.time, picks: [pick] })
    }
  }

  found
}
