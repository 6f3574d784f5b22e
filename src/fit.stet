// Fits arrivals to one origin time, once a node of the grid has been chosen.
import ./waves { Phase }

// Any Moment fits in this. The range spares the search's inner loops from testing for overflow.
type Millis = Int where -(1 << 60) <= it <= 1 << 60

// The origin time that one arrival implies, which is its own time less its wave's travel time.
pub data Vote { arrival: Size, site: Size, phase: Phase, origin_ms: Millis, tolerance_ms: i32 }

// The first and last origin times that the arrival fits.
fn Vote.first_ms(self) -> Int { @origin_ms - @tolerance_ms }
fn Vote.last_ms(self) -> Int { @origin_ms + @tolerance_ms }

fn Vote.allows(self, origin_ms: Int) -> Bool { @first_ms() <= origin_ms <= @last_ms() }

pub data Fit { origin_ms: Int, votes: List<Vote> }

// Enough sites have a P, none has two votes of one wave, and all agree with the origin time.
pub spec fn is_sound(fit: Fit, min_stations: Int) -> Bool {
  fit.votes.count(vote => vote.phase == :p) >= min_stations
    and fit.votes.all_distinct(vote => (vote.site, vote.phase))
    and every vote in fit.votes { (vote.origin_ms - fit.origin_ms).abs() <= vote.tolerance_ms }
}

pub fn Fit.station_count(self) -> Int { @votes.count(vote => vote.phase == :p) }

// The sum of the squared timing errors.
pub fn Fit.misfit(self) -> Int { @votes.sum(vote => (vote.origin_ms - @origin_ms).pow(2)) }

pub data Score { stations: Int, s_arrivals: Int, misfit: Int }

// More stations win, then more S arrivals, and then smaller timing errors.
pub fn Score.beats(self, other: Score) -> Bool {
  if @stations != other.stations { return @stations > other.stations }
  if @s_arrivals != other.s_arrivals { return @s_arrivals > other.s_arrivals }
  @misfit < other.misfit
}

pub fn Fit.score(self) -> Score {
  stations = @station_count()
  Score { stations, s_arrivals: @votes.size - stations, misfit: @misfit() }
}

// Where a site has several votes of one wave, keeps the one that's closest to the middle vote.
fn one_for_each_site_and_wave(votes: [Vote]) -> List<Vote> {
  claim result.all_distinct(vote => (vote.site, vote.phase))
  claim every vote in result { votes.has(vote) }

  middle = votes.get(votes.size / 2) else return []
  var kept = List<Vote>()
  kept.reserve(votes.size)
  for vote in votes.sorted_by(vote => (vote.origin_ms - middle.origin_ms).abs()) {
    if kept.all(other => other.site != vote.site or other.phase != vote.phase) { kept.push(vote) }
  }

  kept
}

// Fits the votes that allow the origin time `tried_ms`, or returns none if too few sites have a P
// among them. `votes` are in order of their origin times.
fn fit_around(votes: [Vote], tried_ms: Int, min_stations: Int) -> Fit? {
  claim if result is some(fit) { is_sound(fit, min_stations) }
  claim if result is some(fit) {
    every vote in fit.votes { votes.has(vote) }
  }

  // Most tries end here, before anything is copied or sorted.
  if votes.count(vote => vote.phase == :p and vote.allows(tried_ms)) < min_stations { return none }

  kept = one_for_each_site_and_wave(votes.filter(vote => vote.allows(tried_ms)))
  if kept.count(vote => vote.phase == :p) < min_stations { return none }

  // The mean has the least misfit, but it may leave an outlier beyond its tolerance.
  first = (kept.max_by(vote => vote.first_ms()) else panic("a site is required")).first_ms()
  last = (kept.min_by(vote => vote.last_ms()) else panic("a site is required")).last_ms()
  mean = first + kept.sum(vote => vote.origin_ms - first).floor_div(kept.size)
  Fit { origin_ms: mean.clamp(first, last), votes: kept }
}

// Returns each way to fit one vote with others. `votes` are in order of their origin times, and
// each allows an origin time that `own` does. If some votes all allow one time, they also allow the
// last time that one of them does, so only those times are tried.
pub fn fits_with(own: Vote, votes: [Vote], min_stations: Int) -> List<Fit> {
  claim every fit in result { is_sound(fit, min_stations) }
  claim every fit in result {
    every vote in fit.votes { votes.has(vote) }
  }

  var fits = List<Fit>(), p_votes_left = votes.count(vote => vote.phase == :p)
  for vote in votes {
    // No tolerance is smaller than the P wave's, so earlier P votes don't allow this one's last
    // time.
    if p_votes_left < min_stations { break }
    if vote.phase == :p { p_votes_left -= 1 }
    if not own.allows(vote.last_ms()) { continue }
    if fit_around(votes, vote.last_ms(), min_stations) is some(fit) { fits.push(fit) }
  }

  fits
}
