// Which stations count against an earthquake by not having felt it.
import ./period { Period }
import ./stations { Site, Station }

// What's known of a site around the time of some shaking.
pub data Record {
  listening: List<Period>,   // when a pick would have been made and fetched
  pick_times: List<Moment>,  // of the P wave, from every listing, in order
  s_pick_times: List<Moment> = [],
}

fn has_time_near(times: [Moment], expected: Moment, tolerance: Duration) -> Bool {
  next = times.get(times.partition_point(time => time < expected - tolerance))
  next is some(time) and time <= expected + tolerance
}

pub fn Record.has_felt_s(self, expected: Moment, tolerance: Duration) -> Bool {
  has_time_near(@s_pick_times, expected, tolerance)
}

fn overlaps(periods: [Period], station: Station) -> List<Period> {
  claim every period in result {
    any uptime in station.online {
      uptime.from <= period.from and (if uptime.to is some(end) { period.to <= end })
    }
  }

  claim every period in result {
    any outer in periods { outer.from <= period.from and period.to <= outer.to }
  }

  var found = List<Period>()
  for period in periods {
    for uptime in station.online {
      both = Period {
        from: max(period.from, uptime.from),
        to: min(period.to, uptime.to else period.to),
      }

      if both.from < both.to { found.push(both) }
    }
  }

  found
}

// The network says that the station was recording at this moment.
pub spec fn was_online(station: Station, moment: Moment) -> Bool {
  any uptime in station.online {
    uptime.from <= moment and (if uptime.to is some(end) { moment < end })
  }
}

// Returns the parts of `fetched` in which every listing of the site was online.
pub fn listening(site: Site, fetched: Period) -> List<Period> {
  claim every period in result {
    every moment: Moment {
      if period.has(moment) {
        fetched.has(moment) and every station in site.listings { was_online(station, moment) }
      }
    }
  }

  var periods: List<Period> = [fetched]
  for station in site.listings { periods = overlaps(periods, station) }
  periods
}

// The site is only recorded as listening when its picks were fetched and every listing was online.
pub spec fn Record.is_true_of(self, site: Site, fetched: Period) -> Bool {
  every period in @listening {
    every moment: Moment {
      if period.has(moment) { was_listening(site, fetched, moment) }
    }
  }
}

pub spec fn was_listening(site: Site, fetched: Period, moment: Moment) -> Bool {
  fetched.has(moment) and every station in site.listings { was_online(station, moment) }
}

// Whether the site was listening for all of the time in which the P wave could have come, and
// picked no P then. A pick that this earthquake can't use still shows that it felt something.
pub fn Record.is_silent(self, expected: Moment, tolerance: Duration) -> Bool {
  claim if result {
    every moment: Moment {
      if expected - tolerance <= moment <= expected + tolerance {
        any period in @listening { period.has(moment) }
      }
    }
  }

  (earliest, latest) = (expected - tolerance, expected + tolerance)
  has_felt = has_time_near(@pick_times, expected, tolerance)
  not has_felt and @listening.any(period => period.has(earliest) and period.has(latest))
}

// Returns the sites that count against an origin, unless they felt its S wave: the silent ones that
// the P wave would have reached within `reach`. `travel` has its travel time to each site.
pub fn silent_sites(
  records: [Record],
  travel: [Duration],
  origin: Moment,
  reach: Duration,
  tolerance: Duration,
) -> List<Size> {
  require records.size == travel.size
  claim every site in result {
    site < records.size
      and travel[site] < reach
      and records[site].is_silent(origin + travel[site], tolerance)
  }

  var silent = List<Size>()
  for site, record in records {
    if travel[site] < reach and record.is_silent(origin + travel[site], tolerance) {
      silent.push(site)
    }
  }

  silent
}

// If either network says that a station was offline at any moment when the shaking could have come,
// or that moment wasn't fetched, the station isn't silent.
pub proof fn offline_is_never_silent(
  site: Site,
  fetched: Period,
  pick_times: List<Moment>,
  expected: Moment,
  tolerance: Duration,
  moment: Moment,
) {
  require expected - tolerance <= moment <= expected + tolerance
  require not fetched.has(moment)
    or any station in site.listings { not was_online(station, moment) }
  claim not Record { listening: listening(site, fetched), pick_times }.is_silent(
    expected, tolerance,
  )
}
