// Shares out a burst's arrivals among earthquakes. The best group takes its arrivals first, then
// the best group of those that are left, and so on.
import ./fit { Score }
import ./locator { Group, Locator }
import ./picks { Arrival }

// How good the group with this first P could be.
data Rank { score: Score, first: Size }

// Of two with the same score, the earlier arrival goes first.
fn Rank.goes_before(self, other: Rank) -> Bool {
  if @score == other.score { @first < other.first } else { @score.beats(other.score) }
}

// A cheap guess that's never worse than the real rank. It saves searching the grid for the later
// arrivals of an earthquake, which are usually taken before their turn comes.
fn best_possible_rank(search: Locator, arrivals: [Arrival], is_taken: [Bool], first: Size) -> Rank {
  companions = search.companions(arrivals, is_taken, first)
  others = Set.of(companions.map(index => (arrivals[index].site, arrivals[index].phase)))
  s_sites = others.count(((_, phase)) => phase == :s)
  stations = others.size - s_sites + 1
  Rank { score: Score { stations, s_arrivals: s_sites, misfit: 0 }, first }
}

// The arrivals that may yet be a group's first P. None of their real ranks is better than the one
// here.
type Queue {
  heap: Heap<Rank>,
  ranks: List<Rank?>,  // by arrival; any other rank that the heap has for it is out of date

  // By arrival, once it's been searched from: a score that its group can never beat. Losing
  // arrivals to other groups can make its timing errors smaller, but can't add a station or an S
  // arrival.
  ceilings: List<Score?>,
}

fn Queue.new(size: Size) -> Queue {
  Queue { heap: Heap(), ranks: List.filled(size, none), ceilings: List.filled(size, none) }
}

fn Queue.push(edit self, rank: Rank) {
  @ranks[rank.first] = rank
  @heap.push(rank, (a, b) => a.goes_before(b))
}

fn Queue.pop(edit self) -> Size? {
  loop {
    rank = try @heap.pop((a, b) => a.goes_before(b))
    if @ranks[rank.first] == rank {
      @ranks[rank.first] = none
      return rank.first
    }
  }
}

// Has an arrival wait with its best possible rank, unless it's waiting with one as good already.
fn Queue.offer(edit self, search: Locator, arrivals: [Arrival], is_taken: [Bool], first: Size) {
  if arrivals[first].phase != :p { return }
  var rank = best_possible_rank(search, arrivals, is_taken, first)
  if @ceilings[first] is some(ceiling) and rank.score.beats(ceiling) { rank.score = ceiling }
  if rank.score.stations < search.volcano.min_stations { return }
  if @ranks[first] is some(waiting) and not rank.goes_before(waiting) { return }
  @push(rank)
}

// Returns the best group of an arrival that has just been popped. If that's none, the arrival waits
// again, unless it can have no group.
//
// In a swarm, every guess has every station. So the first search from an arrival only looks for a
// group with as many stations as the next in line, which is quickly ruled out, and the arrival is
// usually taken before its turn comes again. Later searches are in full, since coming down one
// station at a time can cost more than it saves.
fn Queue.search_from(
  edit self,
  search: Locator,
  arrivals: [Arrival],
  is_taken: [Bool],
  first: Size,
) -> Group? {
  next_stations = @heap.peek()?.score.stations else 0
  at_least = if @ceilings[first] is none { next_stations } else { 0 }
  best = search.best_group(arrivals, is_taken, first, at_least)
  @ceilings[first] = if best is some(group) {
    Score { ..group.fit.score(), misfit: 0 }
  } else {
    Score { stations: at_least - 1, s_arrivals: arrivals.size, misfit: 0 }
  }

  if best is none { @offer(search, arrivals, is_taken, first) }
  best
}

// Returns the free arrivals whose own group could have used one of this group's. Losing that can
// make theirs better, since the arrival that takes its place may have a smaller timing error.
fn rivals(search: Locator, arrivals: [Arrival], is_taken: [Bool], group: Group) -> List<Size> {
  var found = Set<Size>()
  for vote in group.fit.votes {
    (start, end) = search.near(arrivals, vote.arrival)
    for first in start..end {
      if not is_taken[first] and search.can_include(arrivals, first, vote.arrival) {
        found.add(first)
      }
    }
  }

  found.keys()
}

fn mark_taken(edit is_taken: [Bool], group: Group) {
  claim every vote in group.fit.votes { vote.arrival < is_taken.size and is_taken[vote.arrival] }
  claim every index in 0..is_taken.size {
    if (old is_taken)[index] { is_taken[index] }
  }

  for vote in group.fit.votes { is_taken[vote.arrival] = true }
}

pub fn groups(search: Locator, arrivals: [Arrival]) -> List<Group> {
  // No arrival is in two groups.
  claim are_disjoint(result)
  claim every group in result { search.is_sound(group, arrivals) }

  var is_taken = List.filled(arrivals.size, false)
  var waiting = Queue(arrivals.size)
  for first in 0..arrivals.size { waiting.offer(search, arrivals, is_taken, first) }

  var found = List<Group>()
  while waiting.pop() is some(first) {
    invariant every group in found {
      every vote in group.fit.votes { vote.arrival < is_taken.size and is_taken[vote.arrival] }
    }

    if is_taken[first] { continue }

    // Its rank was a guess, or other groups may have taken some of its arrivals since.
    group = waiting.search_from(search, arrivals, is_taken, first) else continue
    rank = Rank { score: group.fit.score(), first }
    if waiting.heap.peek() is some(rival) and rival.goes_before(rank) {
      waiting.push(rank)
      continue
    }

    mark_taken(edit is_taken, group)
    for rival in rivals(search, arrivals, is_taken, group) {
      waiting.offer(search, arrivals, is_taken, rival)
    }

    found.push(group)
  }

  found
}

spec fn are_disjoint(all: [Group]) -> Bool {
  every i in 0..all.size {
    every j in 0..i {
      every a in all[i].fit.votes {
        every b in all[j].fit.votes { a.arrival != b.arrival }
      }
    }
  }
}
