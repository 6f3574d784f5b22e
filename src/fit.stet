// Fits arrivals to one origin time, once a node of the grid has been chosen.

// The origin time that one arrival implies, which is its own time less the travel time.
pub data Vote { arrival: Size, site: Size, origin_ms: Int }

pub data Fit { origin_ms: Int, votes: List<Vote> }

// Enough different sites agree with the origin time.
pub spec fn is_sound(fit: Fit, min_stations: Int, tolerance_ms: Int) -> Bool {
  fit.votes.size >= min_stations
    and fit.votes.all_distinct(vote => vote.site)
    and every vote in fit.votes { (vote.origin_ms - fit.origin_ms).abs() <= tolerance_ms }
}

// The sum of the squared timing errors.
pub fn Fit.misfit(self) -> Int { @votes.sum(vote => (vote.origin_ms - @origin_ms).pow(2)) }

// Where a site has several votes, keeps the one that's closest to the middle vote.
fn one_for_each_site(votes: [Vote]) -> List<Vote> {
  claim result.all_distinct(vote => vote.site)
  claim every vote in result { votes.has(vote) }

  middle = votes.get(votes.size / 2) else return []
  var kept = List<Vote>()
  for vote in votes.sorted_by(vote => (vote.origin_ms - middle.origin_ms).abs()) {
    if kept.all(other => other.site != vote.site) { kept.push(vote) }
  }

  kept
}

// Fits the votes that are from `first_ms` to two tolerances after it, or returns none if too few
// sites are among them. `votes` are in order of their origin times.
fn fit_from(votes: [Vote], first_ms: Int, min_stations: Int, tolerance_ms: Int) -> Fit? {
  claim if result is some(fit) { is_sound(fit, min_stations, tolerance_ms) }
  claim if result is some(fit) {
    every vote in fit.votes { votes.has(vote) }
  }

  // Most tries end here, before anything is copied or sorted.
  last_ms = first_ms + 2 * tolerance_ms
  if votes.count(vote => first_ms <= vote.origin_ms <= last_ms) < min_stations { return none }

  kept = one_for_each_site(votes.filter(vote => first_ms <= vote.origin_ms <= last_ms))
  if kept.size < min_stations { return none }

  // The mean has the least misfit, but it may leave an outlier beyond the tolerance.
  earliest = (kept.min_by(vote => vote.origin_ms) else panic("a site is required")).origin_ms
  latest = (kept.max_by(vote => vote.origin_ms) else panic("a site is required")).origin_ms
  mean = earliest + kept.sum(vote => vote.origin_ms - earliest) / kept.size
  Fit { origin_ms: mean.clamp(latest - tolerance_ms, earliest + tolerance_ms), votes: kept }
}

// Returns each way to fit one arrival with others. `votes` are in order of their origin times, and
// are all within two tolerances of that arrival's.
pub fn fits_with(arrival: Size, votes: [Vote], min_stations: Int, tolerance_ms: Int) -> List<Fit> {
  claim every fit in result { is_sound(fit, min_stations, tolerance_ms) }
  claim every fit in result {
    every vote in fit.votes { votes.has(vote) }
  }

  var fits = List<Fit>()
  for earliest in votes {
    if fit_from(votes, earliest.origin_ms, min_stations, tolerance_ms) is some(fit) {
      fits.push(fit)
    }

    if earliest.arrival == arrival { break }
  }

  fits
}
