// Shares out a burst's arrivals among earthquakes. The best group takes its arrivals first, then
// the best group of those that are left, and so on.
import ./fit { Score }
import ./locator { Group, Locator }
import ./picks { Arrival }
import ./ranking { Queue, Rank }

// What the last search from an arrival has shown of any group that it could begin. That stays true,
// since losing arrivals to other groups can make a group's timing errors smaller, but can't add a
// station or an S arrival.
type Ceiling = not_searched | fewer_stations_than(Int) | no_better_than(Score)

// Lowers a guess at a score as far as the last search allows.
fn Ceiling.lower(self, guess: Score) -> Score {
  match self {
    :not_searched => guess
    :fewer_stations_than(count) => Score { ..guess, stations: min(guess.stations, count - 1) }
    :no_better_than(best) => if guess.beats(best) { best } else { guess }
  }
}

// A cheap guess that's never worse than the real score. It saves searching the grid for the later
// arrivals of an earthquake, which are usually taken before their turn comes.
fn guess_score(search: Locator, arrivals: [Arrival], is_taken: [Bool], first: Size) -> Score {
  companions = search.companions(arrivals, is_taken, first)
  others = Set.of(companions.map(index => (arrivals[index].site, arrivals[index].phase)))
  s_arrivals = others.count(((_, phase)) => phase == :s)
  Score { stations: others.size - s_arrivals + 1, s_arrivals, misfit: 0 }
}

// Has an arrival wait with the best rank that its group could have, unless it can begin none.
fn line_up(
  edit waiting: Queue,
  search: Locator,
  arrivals: [Arrival],
  is_taken: [Bool],
  first: Size,
  ceiling: Ceiling,
) {
  if arrivals[first].phase != :p { return }
  score = ceiling.lower(guess_score(search, arrivals, is_taken, first))
  if score.stations >= search.volcano.min_stations { waiting.push(Rank { score, first }) }
}

// How many stations a search should ask for, if `next` is the rank that's next in line.
//
// In a swarm, every guess has every station. So the first search from an arrival only looks for a
// group with as many stations as the next in line, which is quickly ruled out, and the arrival is
// usually taken before its turn comes again. Later searches are in full, since coming down one
// station at a time can cost more than it saves.
fn stations_to_ask_for(ceiling: Ceiling, next: Rank?, min_stations: Int) -> Int {
  if ceiling is :not_searched and next is some(rank) { rank.score.stations } else { min_stations }
}

// Returns the free arrivals whose own group could have used one of this group's. Losing that can
// make theirs better, since the arrival that takes its place may have a smaller timing error.
fn rivals(search: Locator, arrivals: [Arrival], is_taken: [Bool], group: Group) -> List<Size> {
  var found = Set<Size>()
  for vote in group.fit.votes {
    (start, end) = search.near(arrivals, vote.arrival)
    for first in start..end {
      if not is_taken[first] and search.can_include(arrivals, first, vote.arrival) {
        found.add(first)
      }
    }
  }

  found.keys()
}

fn mark_taken(edit is_taken: [Bool], group: Group) {
  claim every vote in group.fit.votes { vote.arrival < is_taken.size and is_taken[vote.arrival] }
  claim every index in 0..is_taken.size {
    if (old is_taken)[index] { is_taken[index] }
  }

  for vote in group.fit.votes { is_taken[vote.arrival] = true }
}

pub fn groups(search: Locator, arrivals: [Arrival]) -> List<Group> {
  // No arrival is in two groups.
  claim are_disjoint(result)
  claim every group in result { search.is_sound(group, arrivals) }

  var is_taken = List.filled(arrivals.size, false)
  var ceilings = List.filled(arrivals.size, Ceiling.not_searched)

  // No arrival's real rank is better than the one that it waits with.
  var waiting = Queue(arrivals.size)
  for first in 0..arrivals.size {
    line_up(edit waiting, search, arrivals, is_taken, first, ceilings[first])
  }

  var found = List<Group>()
  while waiting.pop() is some(first) {
    invariant every group in found {
      every vote in group.fit.votes { vote.arrival < is_taken.size and is_taken[vote.arrival] }
    }

    if is_taken[first] { continue }

    // Its rank was a guess, or other groups may have taken some of its arrivals since.
    next = waiting.best_rank()
    asked = stations_to_ask_for(ceilings[first], next, search.volcano.min_stations)
    group = search.best_group(arrivals, is_taken, first, at_least: asked) else {
      ceilings[first] = :fewer_stations_than(asked)
      line_up(edit waiting, search, arrivals, is_taken, first, ceilings[first])
      continue
    }

    rank = Rank { score: group.fit.score(), first }
    ceilings[first] = :no_better_than(Score { ..rank.score, misfit: 0 })
    if next is some(rival) and rival.goes_before(rank) {
      waiting.push(rank)
      continue
    }

    mark_taken(edit is_taken, group)
    for rival in rivals(search, arrivals, is_taken, group) {
      line_up(edit waiting, search, arrivals, is_taken, rival, ceilings[rival])
    }

    found.push(group)
  }

  found
}

spec fn are_disjoint(all: [Group]) -> Bool {
  every i in 0..all.size {
    every j in 0..i {
      every a in all[i].fit.votes {
        every b in all[j].fit.votes { a.arrival != b.arrival }
      }
    }
  }
}
