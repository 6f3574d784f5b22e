// Splits the arrivals wherever there's a pause that no earthquake could span. The pauses depend
// only on the picks, and not on the windows or the runs that fetched them.
import ./absence { Absence }
import ./period { Period }
import ./picks { Arrival }
import ./silence { Record }
import ./stations { Site }

// All that the search is told about one stretch of shaking.
pub data Burst {
  arrivals: List<Arrival>,  // in time order
  records: List<Record>,    // one for each site
}

// Splits the arrivals at each pause that's longer than `span`.
pub fn split(arrivals: [Arrival], span: Duration) -> List<List<Arrival>> {
  proved require picks.are_in_time_order(arrivals)
  claim result.flat_map(part => part) == arrivals
  claim are_apart(result, span)
  claim every part in result {
    every arrival in part { arrivals.has(arrival) }
  }

  claim if picks.share_no_pick(arrivals) { share_no_pick(result) }

  var parts = List<List<Arrival>>(), start = 0
  for i, arrival in arrivals {
    invariant start <= i and parts.flat_map(part => part) == arrivals[..start]
    invariant every part in parts {
      every earlier in part {
        every k in start..arrivals.size { is_long_after(arrivals[k], earlier, span) }
      }
    }

    if arrivals.get(i + 1) is some(next) and next.time.ms() - arrival.time.ms() <= span.ms() {
      continue
    }

    parts.push(copy arrivals[start..i + 1])
    start = i + 1
  }

  parts
}

pub spec fn is_long_after(later: Arrival, earlier: Arrival, span: Duration) -> Bool {
  later.time.ms() - earlier.time.ms() > span.ms()
}

pub spec fn are_apart(parts: [List<Arrival>], span: Duration) -> Bool {
  every i in 0..parts.size {
    every j in 0..i {
      every later in parts[i] {
        every earlier in parts[j] { is_long_after(later, earlier, span) }
      }
    }
  }
}

pub spec fn share_no_pick(parts: [List<Arrival>]) -> Bool {
  every i, part in parts {
    picks.share_no_pick(part) and every j in 0..i { picks.have_nothing_in_common(part, parts[j]) }
  }
}

// Each site has its own record.
pub spec fn Burst.is_true_of(self, sites: [Site], fetched: Period) -> Bool {
  @records.size == sites.size
    and every i, record in @records { record.is_true_of(sites[i], fetched) }
}

// No site is recorded as listening at a moment whose picks the absent network hasn't sent.
pub spec fn Burst.allows_for(self, absent: Absence?, sites: [Site]) -> Bool {
  @records.size == sites.size and every i, record in @records {
    every period in record.listening {
      every moment: Moment {
        if period.has(moment) { not absence.is_unheard(sites[i], moment, absent) }
      }
    }
  }
}

// Takes one part from `split`. Only the time within `span` of it can matter.
pub fn Burst.new(
  take arrivals: List<Arrival>,
  sites: [Site],
  fetched: Period,
  span: Duration,
  absent: Absence? = none,
) -> Burst {
  require not arrivals.is_empty()
  claim identical(result.arrivals, old arrivals)
  claim result.is_true_of(sites, fetched)
  claim result.allows_for(absent, sites)

  nearby = Period {
    from: max(fetched.from, arrivals[0].time - span),
    to: min(fetched.to, arrivals[arrivals.size - 1].time + span + 1ms),
  }

  var p_times = List.filled(sites.size, List<Moment>()), s_times = copy p_times
  for arrival in arrivals {
    edit times = if arrival.phase == :p { p_times } else { s_times }
    times[arrival.site] += arrival.picks.map(pick => pick.time)
  }

  records = List.filled_by(sites.size, i => Record {
    listening: silence.listening(sites[i], absence.heard_part(nearby, sites[i], absent)),
    pick_times: p_times[i].sorted(),
    s_pick_times: s_times[i].sorted(),
  })

  Burst { arrivals, records }
}
