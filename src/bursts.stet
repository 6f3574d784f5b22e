// Splits the arrivals wherever there's a pause that no earthquake could span. The pauses depend
// only on the picks, and not on the windows or the runs that fetched them.
import ./period { Period }
import ./picks { Arrival }
import ./silence { Record }
import ./stations { Site }

// All that the search is told about one stretch of shaking.
pub data Burst {
  arrivals: List<Arrival>,  // in time order
  records: List<Record>,    // one for each site
}

// Takes arrivals in time order, and splits them at each pause that's longer than `span`.
pub fn split(arrivals: [Arrival], span: Duration) -> List<List<Arrival>> {
  var parts = List<List<Arrival>>()
  for i, arrival in arrivals {
    if i == 0 or arrival.time - arrivals[i - 1].time > span { parts.push([]) }
    parts[parts.size - 1].push(arrival)
  }

  parts
}

// Takes one part from `split`. Only the time within `span` of it can matter.
pub fn Burst.new(
  take arrivals: List<Arrival>,
  sites: [Site],
  fetched: Period,
  span: Duration,
) -> Burst {
  require not arrivals.is_empty()

  nearby = Period {
    from: max(fetched.from, arrivals[0].time - span),
    to: min(fetched.to, arrivals[arrivals.size - 1].time + span + 1ms),
  }

  var records =
    sites.map(site => Record { listening: silence.listening(site, nearby), arrivals: [] })
  for arrival in arrivals { records[arrival.site].arrivals.push(arrival.time) }
  Burst { arrivals, records }
}
