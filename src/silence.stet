// The rule on silence. A site is silent, and counts against an earthquake, if it's near the origin,
// was listening when the P wave could have come, and picked neither wave in time. The search never
// asks. findings.stet does, once the earthquakes are chosen, and holds back those with too many.
import json { Json }
import ./absence { Absence }
import ./fit { Fit }
import ./geo
import ./period { Period }
import ./picks { Arrival }
import ./stations { Site, Station }
import ./volcano { Volcano }
import ./waves { Wave }

// ## What each site did

// What's known of a site around the time of some shaking.
pub data Record {
  listening: List<Period>,          // when a pick would have been made and fetched
  p_pick_times: List<Moment> = [],  // from every listing, in order
  s_pick_times: List<Moment> = [],
}

// Saved catalogs hold fingerprints of this JSON, so any change to it would reopen all their bursts.
pub Record is Json { p_pick_times as "pick_times" }

fn overlaps(periods: [Period], station: Station) -> List<Period> {
  claim every period in result {
    any uptime in station.online {
      uptime.from <= period.from and (if uptime.to is some(end) { period.to <= end })
    }
  }

  claim every period in result {
    any outer in periods { outer.from <= period.from and period.to <= outer.to }
  }

  var found = List<Period>()
  for period in periods {
    for uptime in station.online {
      both = Period {
        from: max(period.from, uptime.from),
        to: min(period.to, uptime.to else period.to),
      }

      if both.from < both.to { found.push(both) }
    }
  }

  found
}

// Returns the parts of `fetched` in which every listing of the site was online.
fn listening(site: Site, fetched: Period) -> List<Period> {
  claim every period in result {
    every moment: Moment {
      if period.has(moment) {
        fetched.has(moment) and every station in site.listings { was_online(station, moment) }
      }
    }
  }

  var periods: List<Period> = [fetched]
  for station in site.listings { periods = overlaps(periods, station) }
  periods
}

// Returns each site's record of the time `fetched`, which has these arrivals.
pub fn records_of(
  arrivals: [Arrival],
  sites: [Site],
  fetched: Period,
  absent: Absence?,
) -> List<Record> {
  claim are_true_of(result, sites, fetched)
  claim allow_for(result, absent, sites)

  var p_times = List.filled(sites.size, List<Moment>()), s_times = copy p_times
  for arrival in arrivals {
    edit times = if arrival.phase == :p { p_times } else { s_times }
    times[arrival.site] += arrival.picks.map(pick => pick.time)
  }

  List.filled_by(sites.size, i => Record {
    listening: listening(sites[i], absence.heard_part(fetched, sites[i], absent)),
    p_pick_times: p_times[i].sorted(),
    s_pick_times: s_times[i].sorted(),
  })
}

// ## Which sites are silent

// The first and last moments at which a wave could have come to a site.
data Due { earliest: Moment, latest: Moment }

// `times` are in order.
fn Due.has_any(self, times: [Moment]) -> Bool {
  times.get(times.partition_point(time => time < @earliest)) is some(next) and next <= @latest
}

// Whether the site was listening for all of the time in which the P wave was due, and picked
// neither wave when it was. A pick that this earthquake can't use still shows that it felt
// something. `s` is none if there's no S speed.
fn Record.has_missed(self, p: Due, s: Due?) -> Bool {
  claim if result {
    every moment: Moment {
      if p.earliest <= moment <= p.latest {
        any period in @listening { period.has(moment) }
      }
    }
  }

  has_felt = p.has_any(@p_pick_times) or (s is some(due) and due.has_any(@s_pick_times))
  not has_felt and @listening.any(period => period.has(p.earliest) and period.has(p.latest))
}

// Where and when an earthquake began.
data Origin {
  source: geo.Point,
  time: Moment,
  reach: Duration,  // how long its P wave takes to reach the required number of its own stations
}

fn Origin.new(source: geo.Point, found: Fit, sites: [Site], volcano: Volcano) -> Origin {
  wave = volcano.p_wave()
  reach = found.votes
    .filter(vote => vote.phase == :p)
    .map(vote => wave.travel_time(source, sites[vote.site].point))
    .sorted()[volcano.min_stations - 1]
  Origin { source, time: Moment.from_ms(found.origin_ms), reach }
}

fn Origin.due(self, wave: Wave, site: Site) -> Due {
  expected = @time + wave.travel_time(@source, site.point)
  Due { earliest: expected - wave.tolerance, latest: expected + wave.tolerance }
}

// A small earthquake isn't felt far away, so only a site within its reach can be silent. A late
// pick from far away then can't add to the silence.
fn is_silent(site: Site, record: Record, origin: Origin, volcano: Volcano) -> Bool {
  claim if result {
    volcano.p_wave().travel_time(origin.source, site.point) < origin.reach
      and record.has_missed(origin.due(volcano.p_wave(), site), none)
  }

  p_wave = volcano.p_wave()
  if p_wave.travel_time(origin.source, site.point) >= origin.reach { return false }
  record.has_missed(origin.due(p_wave, site), volcano.wave(:s).map(wave => origin.due(wave, site)))
}

// Returns the indexes of the silent sites, for an earthquake that has been fitted at `source`.
pub fn silent_sites(
  source: geo.Point,
  found: Fit,
  records: [Record],
  sites: [Site],
  volcano: Volcano,
) -> List<Size> {
  require records.size == sites.size
  claim every i in result {
    i < sites.size
      and is_silent(sites[i], records[i], Origin(source, found, sites, volcano), volcano)
  }

  // By its record, each was listening at every moment when the P wave could have come.
  claim every i in result {
    i < sites.size and every moment: Moment {
      if could_arrive(source, found, sites[i], volcano, moment) {
        any period in records[i].listening { period.has(moment) }
      }
    }
  }

  origin = Origin(source, found, sites, volcano)
  var silent = List<Size>()
  for i, site in sites {
    if is_silent(site, records[i], origin, volcano) { silent.push(i) }
  }

  silent
}

// ## Terms and lemmas for rule 4: a station that was offline never counts against an earthquake

// The network says that the station was recording at this moment.
spec fn was_online(station: Station, moment: Moment) -> Bool {
  any uptime in station.online {
    uptime.from <= moment and (if uptime.to is some(end) { moment < end })
  }
}

spec fn was_listening(site: Site, fetched: Period, moment: Moment) -> Bool {
  fetched.has(moment) and every station in site.listings { was_online(station, moment) }
}

// Each site has its own record, and is only recorded as listening when its picks were fetched and
// every listing was online.
pub spec fn are_true_of(records: [Record], sites: [Site], fetched: Period) -> Bool {
  records.size == sites.size and every i, record in records {
    every period in record.listening {
      every moment: Moment {
        if period.has(moment) { was_listening(sites[i], fetched, moment) }
      }
    }
  }
}

// No site is recorded as listening at a moment whose picks the absent network hasn't sent.
pub spec fn allow_for(records: [Record], absent: Absence?, sites: [Site]) -> Bool {
  records.size == sites.size and every i, record in records {
    every period in record.listening {
      every moment: Moment {
        if period.has(moment) { not absence.is_unheard(sites[i], moment, absent) }
      }
    }
  }
}

// The earthquake's P wave could have come to the site at this moment.
spec fn could_arrive(
  source: geo.Point,
  found: Fit,
  site: Site,
  volcano: Volcano,
  moment: Moment,
) -> Bool {
  start = Moment.checked_from_ms(found.origin_ms) else return false
  expected = start + volcano.p_wave().travel_time(source, site.point)
  expected - volcano.p_wave().tolerance <= moment <= expected + volcano.p_wave().tolerance
}

// If either network had a site offline when an origin's P wave could have come, or that moment
// wasn't fetched, the site doesn't count against that origin.
pub proof fn offline_site_never_counts(
  source: geo.Point,
  found: Fit,
  records: [Record],
  sites: [Site],
  volcano: Volcano,
  fetched: Period,
  site: Size,
  moment: Moment,
) {
  require are_true_of(records, sites, fetched) and site < sites.size
  require could_arrive(source, found, sites[site], volcano, moment)
    and not was_listening(sites[site], fetched, moment)
  claim if silent_sites(source, found, records, sites, volcano) returns against {
    not against.has(site)
  }
}

// Nor does it if one of its networks is absent, and hasn't sent the picks of that moment.
pub proof fn unheard_site_never_counts(
  source: geo.Point,
  found: Fit,
  records: [Record],
  sites: [Site],
  volcano: Volcano,
  absent: Absence?,
  site: Size,
  moment: Moment,
) {
  require allow_for(records, absent, sites) and site < sites.size
  require could_arrive(source, found, sites[site], volcano, moment)
    and absence.is_unheard(sites[site], moment, absent)
  claim if silent_sites(source, found, records, sites, volcano) returns against {
    not against.has(site)
  }
}
