// Searches the grid for the best origin of an earthquake that begins with a given arrival.
import ./bursts { Burst }
import ./fit { Fit, Vote }
import ./grid { Node }
import ./period { Period }
import ./picks { Arrival }
import ./silence
import ./stations { Site }
import ./volcano { Volcano }

pub type Locator {
  pub readonly volcano: Volcano,
  pub readonly nodes: List<Node>,
  pub readonly span: Duration,  // arrivals that are further apart than this don't affect each other
  // By site and then by node, so that comparing two sites over the whole grid is one tight loop.
  travel_ms: List<List<i32>>,
  // [a][b] is the longest that one earthquake's arrival at site b can come after its arrival at a.
  max_lags: List<List<Duration>>,
}
  claim every times in @travel_ms {
    every time in times {
      0 <= time and time + 2 * @volcano.p_wave().tolerance.ms() <= @span.ms()
    }
  }

// Arrivals that fit one origin.
pub data Group { node: Size, fit: Fit, silent_sites: List<Size> }

pub fn Locator.new(volcano: Volcano, sites: [Site]) -> Locator {
  claim identical(result.volcano, volcano) and result.is_for(sites)

  nodes = grid.nodes(volcano)
  points = nodes.map(node => node.point())
  travel_ms = sites.map(
    site => points.map(point => i32(volcano.p_wave().travel_time(point, site.point).ms()))
  )
  slack = volcano.p_wave().tolerance * 2
  longest = travel_ms.filter_map(times => times.max()).max() else 0  // There may be no sites.
  max_lags = travel_ms.map(from => travel_ms.map(to => max_lag(from, to) + slack))

  // An earthquake's arrivals may be `longest` and `slack` apart. A pick that shows that a station
  // wasn't silent may be as far from them, and its arrival may have begun another `slack` earlier.
  span = Duration.from_ms(longest) + slack * 2
  Locator { volcano, nodes, span, travel_ms, max_lags }
}

// The table has the travel time from each node to each of these sites.
pub spec fn Locator.is_for(self, sites: [Site]) -> Bool {
  @travel_ms.size == sites.size and every site, times in @travel_ms {
    times.size == @nodes.size and every node, time in times {
      time == @volcano.p_wave().travel_time(@nodes[node].point(), sites[site].point).ms()
    }
  }
}

fn max_lag(from: [i32], to: [i32]) -> Duration {
  var lag = to[0] - from[0]
  for node, time in to { lag = max(lag, time - from[node]) }
  Duration.from_ms(lag)
}

// Whether an earthquake that begins with `start` could include `later`.
pub fn Locator.can_follow(self, start: Arrival, later: Arrival) -> Bool {
  later.phase == :p
    and later.site != start.site
    and later.time - start.time <= @max_lags[start.site][later.site]
}

// Returns the free arrivals that could be in an earthquake that begins with `first`.
pub fn Locator.followers(self, arrivals: [Arrival], is_taken: [Bool], first: Size) -> List<Size> {
  claim every index in result { index < is_taken.size and not is_taken[index] }

  start = arrivals[first]
  var found = List<Size>()
  for index in first + 1..arrivals.size {
    arrival = arrivals[index]
    if arrival.time - start.time > @span { break }
    if not is_taken[index] and @can_follow(start, arrival) { found.push(index) }
  }

  found
}

// Counts, for each node, `first` and the followers that agree with it there. No group at that node
// can be larger, so most nodes need no closer look.
fn Locator.agreement(self, arrivals: [Arrival], first: Size, followers: [Size]) -> List<i32> {
  slack = i32(2 * @volcano.p_wave().tolerance.ms())
  to_first = @travel_ms[arrivals[first].site]
  var counts = List.filled(@nodes.size, i32(1))
  for index in followers {
    lag = i32((arrivals[index].time - arrivals[first].time).ms())
    to_follower = @travel_ms[arrivals[index].site]
    for node, edit count in counts {
      count += if lag - slack <= to_follower[node] - to_first[node] <= lag + slack { 1 } else { 0 }
    }
  }

  counts
}

// Lists the nodes at which at least `min_count` arrivals agree.
fn most_promising_first(counts: [i32], min_count: Int) -> List<Size> {
  var nodes = List<Size>()
  for node, count in counts {
    if count >= min_count { nodes.push(node) }
  }

  nodes.sort_by_int(node => -counts[node])
  nodes
}

fn Locator.vote(self, node: Size, arrivals: [Arrival], index: Size) -> Vote {
  claim result.arrival == index and @is_cast_by_arrival(result, node, arrivals)

  site = arrivals[index].site
  origin_ms = arrivals[index].time.ms() - @travel_ms[site][node]
  Vote {
    arrival: index,
    site,
    phase: :p,
    origin_ms,
    tolerance_ms: @volcano.p_wave().tolerance.ms(),
  }
}

// Returns the votes at one node of `first` and the followers that agree with it, earliest first.
fn Locator.votes_at(
  self,
  node: Size,
  arrivals: [Arrival],
  first: Size,
  followers: [Size],
) -> List<Vote> {
  claim every vote in result { @is_cast_by_arrival(vote, node, arrivals) }
  claim every vote in result { vote.arrival == first or followers.has(vote.arrival) }

  slack = 2 * @volcano.p_wave().tolerance.ms()
  own = @vote(node, arrivals, first)
  var votes: List<Vote> = [own]
  for index in followers {
    next = @vote(node, arrivals, index)
    if (next.origin_ms - own.origin_ms).abs() <= slack { votes.push(next) }
  }

  votes.sort_by(vote => vote.origin_ms)
  votes
}

// By its record, the site was listening at every moment when this origin's shaking could have come.
spec fn Locator.was_listening(self, site: Size, node: Size, origin: Fit, burst: Burst) -> Bool {
  site < burst.records.size
    and site < @travel_ms.size
    and node < @travel_ms[site].size
    and every moment: Moment {
      if @could_arrive(site, node, origin, moment) {
        any period in burst.records[site].listening { period.has(moment) }
      }
    }
}

spec fn Locator.could_arrive(self, site: Size, node: Size, origin: Fit, moment: Moment) -> Bool {
  if site >= @travel_ms.size or node >= @travel_ms[site].size { return false }
  start = Moment.checked_from_ms(origin.origin_ms) else return false
  expected = start + Duration.from_ms(@travel_ms[site][node])
  expected - @volcano.p_wave().tolerance <= moment <= expected + @volcano.p_wave().tolerance
}

// A small earthquake isn't felt far away, so a site's silence only matters if it's nearer than
// those that make up the required number. A late pick from far away then can't add to the silence.
fn Locator.silent_sites(self, node: Size, candidate: Fit, burst: Burst) -> List<Size> {
  claim every site in result { @was_listening(site, node, candidate, burst) }

  travel = @travel_ms.map(times => Duration.from_ms(times[node]))
  reach = candidate.votes.map(vote => travel[vote.site]).sorted()[@volcano.min_stations - 1]
  origin = Moment.from_ms(candidate.origin_ms)
  silence.silent_sites(burst.records, travel, origin, reach, @volcano.p_wave().tolerance)
}

// If either network had a site offline when an origin's shaking could have come, or that moment
// wasn't fetched, the site doesn't count against that origin.
pub proof fn offline_site_never_counts(
  search: Locator,
  burst: Burst,
  sites: [Site],
  fetched: Period,
  node: Size,
  origin: Fit,
  site: Size,
  moment: Moment,
) {
  require burst.is_true_of(sites, fetched) and site < sites.size
  require search.could_arrive(site, node, origin, moment)
    and not silence.was_listening(sites[site], fetched, moment)
  claim if search.silent_sites(node, origin, burst) returns against { not against.has(site) }
}

// Arrivals from enough different sites fit the group's node and origin time.
pub spec fn Locator.is_sound(self, group: Group, arrivals: [Arrival]) -> Bool {
  fit.is_sound(group.fit, @volcano.min_stations)
    and every vote in group.fit.votes { @is_cast_by_arrival(vote, group.node, arrivals) }
}

spec fn Locator.is_cast_by_arrival(self, vote: Vote, node: Size, arrivals: [Arrival]) -> Bool {
  vote.arrival < arrivals.size
    and vote.site == arrivals[vote.arrival].site
    and vote.phase == :p
    and vote.tolerance_ms == @volcano.p_wave().tolerance.ms()
    and vote.site < @travel_ms.size
    and node < @travel_ms[vote.site].size
    and vote.origin_ms + @travel_ms[vote.site][node] == arrivals[vote.arrival].time.ms()
}

// However a group was found, its arrivals are within `span` of each other.
pub proof fn group_is_within_span(search: Locator, group: Group, arrivals: [Arrival]) {
  require search.is_sound(group, arrivals)
  claim every a in group.fit.votes {
    every b in group.fit.votes {
      arrivals[a.arrival].time.ms() - arrivals[b.arrival].time.ms() <= search.span.ms()
    }
  }
}

// Returns the best group of free arrivals that begins with `first`, if there is any.
pub fn Locator.best_group(self, burst: Burst, is_taken: [Bool], first: Size) -> Group? {
  require first < is_taken.size and not is_taken[first]
  claim if result is some(group) { @is_sound(group, burst.arrivals) }
  claim if result is some(group) {
    every vote in group.fit.votes { vote.arrival < is_taken.size and not is_taken[vote.arrival] }
  }

  followers = @followers(burst.arrivals, is_taken, first)
  counts = @agreement(burst.arrivals, first, followers)

  var best: Group? = none
  for node in most_promising_first(counts, @volcano.min_stations) {
    needed = max(best?.fit.station_count() else 0, @volcano.min_stations)
    if counts[node] < needed { break }
    votes = @votes_at(node, burst.arrivals, first, followers)
    for candidate in fit.fits_with(@vote(node, burst.arrivals, first), votes, needed) {
      if best is some(group) and group.fit.score() <= candidate.score() { continue }
      silent_sites = @silent_sites(node, candidate, burst)
      if silent_sites.size <= @volcano.max_silent_stations {
        best = Group { node, fit: candidate, silent_sites }
      }
    }
  }

  best
}
