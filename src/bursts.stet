// Splits the arrivals wherever there's a pause that no earthquake could span. The pauses depend
// only on the picks, and not on the windows or the runs that fetched them.
import ./absence { Absence }
import ./period { Period }
import ./picks { Arrival }
import ./silence { Record }
import ./stations { Site }

// One stretch of shaking. The search chooses its earthquakes from the arrivals alone, and the
// records only decide which of them are held back.
pub data Burst {
  arrivals: List<Arrival>,  // in time order
  records: List<Record>,    // one for each site
}

// Splits the arrivals at each pause that's longer than `span`.
pub fn split(arrivals: [Arrival], span: Duration) -> List<List<Arrival>> {
  proved require picks.are_in_time_order(arrivals)
  claim result.flat_map(part => part) == arrivals
  claim are_apart(result, span)
  claim every part in result {
    every arrival in part { arrivals.has(arrival) }
  }

  claim if picks.share_no_pick(arrivals) { share_no_pick(result) }

  var parts = List<List<Arrival>>(), start = 0
  for i, arrival in arrivals {
    invariant start <= i and parts.flat_map(part => part) == arrivals[..start]
    invariant every part in parts {
      every earlier in part {
        every k in start..arrivals.size { is_long_after(arrivals[k], earlier, span) }
      }
    }

    if arrivals.get(i + 1) is some(next) and next.time.ms() - arrival.time.ms() <= span.ms() {
      continue
    }

    parts.push(copy arrivals[start..i + 1])
    start = i + 1
  }

  parts
}

pub spec fn is_long_after(later: Arrival, earlier: Arrival, span: Duration) -> Bool {
  later.time.ms() - earlier.time.ms() > span.ms()
}

pub spec fn are_apart(parts: [List<Arrival>], span: Duration) -> Bool {
  every i in 0..parts.size {
    every j in 0..i {
      every later in parts[i] {
        every earlier in parts[j] { is_long_after(later, earlier, span) }
      }
    }
  }
}

pub spec fn share_no_pick(parts: [List<Arrival>]) -> Bool {
  every i, part in parts {
    picks.share_no_pick(part) and every j in 0..i { picks.have_nothing_in_common(part, parts[j]) }
  }
}

// Takes one part from `split`. Only the time within `span` of it can matter.
pub fn Burst.new(
  take arrivals: List<Arrival>,
  sites: [Site],
  fetched: Period,
  span: Duration,
  absent: Absence? = none,
) -> Burst {
  require not arrivals.is_empty()
  claim identical(result.arrivals, old arrivals)
  claim silence.are_true_of(result.records, sites, fetched)
  claim silence.allow_for(result.records, absent, sites)

  nearby = Period {
    from: max(fetched.from, arrivals[0].time - span),
    to: min(fetched.to, arrivals[arrivals.size - 1].time + span + 1ms),
  }

  records = silence.records_of(arrivals, sites, nearby, absent)
  Burst { arrivals, records }
}
