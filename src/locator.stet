// Searches the grid for the best origin of an earthquake whose first P is a given arrival.
import ./fit { Fit, Vote }
import ./grid { Node }
import ./picks { Arrival }
import ./stations { Site }
import ./volcano { Volcano }
import ./waves { Phase, Wave }

// How long one wave takes from each node to each site.
data Timetable {
  tolerance_ms: i32,
  // By site and then by node, so that comparing two sites over the whole grid is one tight loop.
  travel_ms: List<List<i32>>,
  lags: List<List<Lags>>,  // [a][b] is from a P at site a to this wave at site b
}

// How long after one earthquake's P arrival at one site it can have an arrival at another.
data Lags { shortest: Duration, longest: Duration }

pub type Locator {
  pub readonly volcano: Volcano,
  pub readonly nodes: List<Node>,
  pub readonly span: Duration,  // arrivals that are further apart than this don't affect each other
  p: Timetable,
  s: Timetable?,  // if there's an S speed
}
  claim @p.is_within(@span, slack_ms(@p, @s))
  claim if @s is some(times) { times.is_within(@span, slack_ms(@p, @s)) }

// Arrivals that fit one origin.
pub data Group { node: Size, fit: Fit }

// Lags are measured from the P wave, so any other wave needs that one's timetable, as `p`.
fn Timetable.new(wave: Wave, nodes: [Node], sites: [Site], p: read Timetable? = none) -> Timetable {
  claim result.is_for(wave, nodes, sites)

  points = nodes.map(node => node.point())
  travel_ms = sites.map(site => points.map(point => i32(wave.travel_time(point, site.point).ms())))
  tolerance_ms = i32(wave.tolerance.ms())
  lags = match p {
    some(first) => all_lags(first.travel_ms, travel_ms, first.tolerance_ms + tolerance_ms)
    none => all_lags(travel_ms, travel_ms, 2 * tolerance_ms)
  }

  Timetable { tolerance_ms, travel_ms, lags }
}

// The table has this wave's travel time from each node to each of these sites.
spec fn Timetable.is_for(self, wave: Wave, nodes: [Node], sites: [Site]) -> Bool {
  @tolerance_ms == wave.tolerance.ms()
    and @travel_ms.size == sites.size
    and every site, times in @travel_ms {
      times.size == nodes.size and every node, time in times {
        time == wave.travel_time(nodes[node].point(), sites[site].point).ms()
      }
    }
}

fn Timetable.longest_ms(self) -> Int {
  @travel_ms.filter_map(times => times.max()).max() else 0  // There may be no sites.
}

// The most that two arrivals of one earthquake can disagree by.
fn slack_ms(p: Timetable, s: Timetable?) -> Int {
  2 * Int(max(p.tolerance_ms, s?.tolerance_ms else p.tolerance_ms))
}

spec fn Timetable.is_within(self, span: Duration, slack: Int) -> Bool {
  every times in @travel_ms {
    every time in times { 0 <= time and time + slack <= span.ms() }
  }
}

fn all_lags(p_ms: [List<i32>], other_ms: [List<i32>], tolerances_ms: Int) -> List<List<Lags>> {
  p_ms.map(from => other_ms.map(to => lags_between(from, to, Duration.from_ms(tolerances_ms))))
}

fn lags_between(from: [i32], to: [i32], slack: Duration) -> Lags {
  var shortest = to[0] - from[0], longest = shortest
  for node, time in to {
    shortest = min(shortest, time - from[node])
    longest = max(longest, time - from[node])
  }

  Lags { shortest: Duration.from_ms(shortest) - slack, longest: Duration.from_ms(longest) + slack }
}

pub fn Locator.new(volcano: Volcano, sites: [Site]) -> Locator {
  claim identical(result.volcano, volcano) and result.is_for(sites)

  nodes = grid.nodes(volcano)
  p = Timetable(volcano.p_wave(), nodes, sites)
  s = volcano.wave(:s).map(wave => Timetable(wave, nodes, sites, p))

  // An earthquake's arrivals may be `longest` and the slack apart. A pick that shows that a station
  // wasn't silent may be as far from them, and its arrival may have begun another slack earlier.
  longest = if s is some(times) { max(p.longest_ms(), times.longest_ms()) } else { p.longest_ms() }
  span = Duration.from_ms(longest + 2 * slack_ms(p, s))
  Locator { volcano, nodes, span, p, s }
}

fn Locator.timetable(self, phase: Phase) -> read Timetable? {
  match phase {
    :p => @p
    :s => try @s
    :other => none
  }
}

// Each timetable is for its own wave, and for these sites.
pub spec fn Locator.is_for(self, sites: [Site]) -> Bool {
  @p.is_for(@volcano.p_wave(), @nodes, sites)
    and (if @s is some(times) {
      @volcano.wave(:s) is some(wave) and times.is_for(wave, @nodes, sites)
    })
}

// Returns where the arrivals that are within `span` of this one begin and end.
pub fn Locator.near(self, arrivals: [Arrival], index: Size) -> (Size, Size) {
  time = arrivals[index].time
  (
    arrivals.partition_point(other => time - other.time > @span),
    arrivals.partition_point(other => other.time - time <= @span),
  )
}

// Whether an earthquake whose first P is `first` could include the arrival at `index`. An S at a
// station that gave no P may come before that.
pub fn Locator.can_include(self, arrivals: [Arrival], first: Size, index: Size) -> Bool {
  start = arrivals[first]
  other = arrivals[index]
  if start.phase != :p { return false }
  if other.phase == :p and (index < first or other.site == start.site) { return false }

  times = @timetable(other.phase) else panic("an arrival's wave has a speed")
  lags = times.lags[start.site][other.site]
  lags.shortest <= other.time - start.time <= lags.longest
}

// Returns the free arrivals that could be in an earthquake whose first P is `first`.
pub fn Locator.companions(self, arrivals: [Arrival], is_taken: [Bool], first: Size) -> List<Size> {
  claim every index in result { index < is_taken.size and not is_taken[index] }

  (start, end) = @near(arrivals, first)
  var found = List<Size>()
  for index in start..end {
    if not is_taken[index] and @can_include(arrivals, first, index) { found.push(index) }
  }

  found
}

// Counts, for each node, `first` and the P companions that agree with it there. No group at that
// node can have more stations, so most nodes need no closer look.
fn Locator.agreement(self, arrivals: [Arrival], first: Size, companions: [Size]) -> List<i32> {
  slack = 2 * @p.tolerance_ms
  to_first = @p.travel_ms[arrivals[first].site]
  var counts = List.filled(@nodes.size, i32(1))
  for index in companions {
    if arrivals[index].phase != :p { continue }
    lag = i32((arrivals[index].time - arrivals[first].time).ms())
    to_other = @p.travel_ms[arrivals[index].site]
    for node, edit count in counts {
      count += if lag - slack <= to_other[node] - to_first[node] <= lag + slack { 1 } else { 0 }
    }
  }

  counts
}

// Lists the nodes at which at least `min_count` arrivals agree.
fn most_promising_first(counts: [i32], min_count: Int) -> List<Size> {
  var nodes = List<Size>()
  for node, count in counts {
    if count >= min_count { nodes.push(node) }
  }

  nodes.sort_by_int(node => -counts[node])
  nodes
}

fn Locator.vote(self, node: Size, arrivals: [Arrival], index: Size) -> Vote {
  claim result.arrival == index and @is_cast_by_arrival(result, node, arrivals)

  arrival = arrivals[index]
  times = @timetable(arrival.phase) else panic("an arrival's wave has a speed")
  Vote {
    arrival: index,
    site: arrival.site,
    phase: arrival.phase,
    origin_ms: arrival.time.ms() - times.travel_ms[arrival.site][node],
    tolerance_ms: times.tolerance_ms,
  }
}

// Returns the votes at one node of `first` and the companions that agree with it, earliest first.
fn Locator.votes_at(
  self,
  node: Size,
  arrivals: [Arrival],
  first: Size,
  companions: [Size],
) -> List<Vote> {
  claim every vote in result { @is_cast_by_arrival(vote, node, arrivals) }
  claim every vote in result { vote.arrival == first or companions.has(vote.arrival) }

  own = @vote(node, arrivals, first)
  var votes = List<Vote>()
  votes.reserve(companions.size + 1)
  votes.push(own)
  for index in companions {
    next = @vote(node, arrivals, index)
    if (next.origin_ms - own.origin_ms).abs() <= own.tolerance_ms + next.tolerance_ms {
      votes.push(next)
    }
  }

  votes.sort_by(vote => vote.origin_ms)
  votes
}

// Arrivals from enough different sites fit the group's node and origin time.
pub spec fn Locator.is_sound(self, group: Group, arrivals: [Arrival]) -> Bool {
  fit.is_sound(group.fit, @volcano.min_stations)
    and every vote in group.fit.votes { @is_cast_by_arrival(vote, group.node, arrivals) }
}

spec fn Locator.is_cast_by_arrival(self, vote: Vote, node: Size, arrivals: [Arrival]) -> Bool {
  vote.arrival < arrivals.size
    and vote.site == arrivals[vote.arrival].site
    and vote.phase == arrivals[vote.arrival].phase
    and @timetable(vote.phase) is some(times)
    and vote.tolerance_ms == times.tolerance_ms
    and vote.site < times.travel_ms.size
    and node < times.travel_ms[vote.site].size
    and vote.origin_ms + times.travel_ms[vote.site][node] == arrivals[vote.arrival].time.ms()
}

// A vote goes by the speed and the tolerance that the settings give for its own wave.
pub spec fn Locator.goes_by_its_wave(
  self,
  vote: Vote,
  node: Size,
  time: Moment,
  site: Site,
) -> Bool {
  node < @nodes.size
    and @volcano.wave(vote.phase) is some(wave)
    and vote.tolerance_ms == wave.tolerance.ms()
    and vote.origin_ms + wave.travel_time(@nodes[node].point(), site.point).ms() == time.ms()
}

pub proof fn votes_go_by_their_waves(
  search: Locator,
  group: Group,
  arrivals: [Arrival],
  sites: [Site],
) {
  require search.is_for(sites) and search.is_sound(group, arrivals)
  claim every vote in group.fit.votes {
    vote.site < sites.size
      and search.goes_by_its_wave(vote, group.node, arrivals[vote.arrival].time, sites[vote.site])
  }
}

// However a group was found, its arrivals are within `span` of each other.
pub proof fn group_is_within_span(search: Locator, group: Group, arrivals: [Arrival]) {
  require search.is_sound(group, arrivals)
  claim every a in group.fit.votes {
    every b in group.fit.votes {
      arrivals[a.arrival].time.ms() - arrivals[b.arrival].time.ms() <= search.span.ms()
    }
  }
}

// Returns the best group of free arrivals whose first P is `first`, if it has enough stations.
// `at_least` can ask for more than the settings do.
pub fn Locator.best_group(
  self,
  arrivals: [Arrival],
  is_taken: [Bool],
  first: Size,
  at_least: Int? = none,
) -> Group? {
  require first < is_taken.size and not is_taken[first]
  claim if result is some(group) { @is_sound(group, arrivals) }
  claim if result is some(group) {
    every vote in group.fit.votes { vote.arrival < is_taken.size and not is_taken[vote.arrival] }
  }

  companions = @companions(arrivals, is_taken, first)
  counts = @agreement(arrivals, first, companions)

  fewest = max(at_least else @volcano.min_stations, @volcano.min_stations)
  var best: Group? = none
  for node in most_promising_first(counts, fewest) {
    needed = max(best?.fit.station_count() else 0, fewest)
    if counts[node] < needed { break }
    votes = @votes_at(node, arrivals, first, companions)
    for candidate in fit.fits_with(@vote(node, arrivals, first), votes, needed) {
      if best is some(group) and not candidate.score().beats(group.fit.score()) { continue }
      best = Group { node, fit: candidate }
    }
  }

  best
}
