// Shares out a burst's arrivals among earthquakes. The best group takes its arrivals first, then
// the best group of those that are left, and so on.
import ./bursts { Burst }
import ./locator { Group, Locator }

// How good the group that begins with an arrival could be. Smaller ranks are better.
data Rank { minus_sites: Int, misfit: Int, first: Size }
Rank is Ordered

// A cheap guess that's never worse than the real rank. It saves searching the grid for the later
// arrivals of an earthquake, which are usually taken before their turn comes.
fn best_possible_rank(search: Locator, burst: Burst, is_taken: [Bool], first: Size) -> Rank {
  followers = search.followers(burst.arrivals, is_taken, first)
  other_sites = Set.of(followers.map(index => burst.arrivals[index].site))
  Rank { minus_sites: -(other_sites.size + 1), misfit: 0, first }
}

fn mark_taken(edit is_taken: [Bool], group: Group) {
  claim every vote in group.fit.votes { vote.arrival < is_taken.size and is_taken[vote.arrival] }
  claim every index in 0..is_taken.size {
    if (old is_taken)[index] { is_taken[index] }
  }

  for vote in group.fit.votes { is_taken[vote.arrival] = true }
}

pub fn groups(search: Locator, burst: Burst) -> List<Group> {
  // No arrival is in two groups.
  claim are_disjoint(result)
  claim every group in result { search.is_sound(group, burst.arrivals) }

  var is_taken = List.filled(burst.arrivals.size, false)
  var waiting = Heap<Rank>()
  for first in 0..burst.arrivals.size {
    rank = best_possible_rank(search, burst, is_taken, first)
    if -rank.minus_sites >= search.volcano.min_stations { waiting.push(rank, (a, b) => a < b) }
  }

  var found = List<Group>()
  while waiting.pop((a, b) => a < b) is some(Rank { first, .. }) {
    invariant every group in found {
      every vote in group.fit.votes { vote.arrival < is_taken.size and is_taken[vote.arrival] }
    }

    if is_taken[first] { continue }

    // Its rank was a guess, or other groups may have taken some of its arrivals since.
    group = search.best_group(burst, is_taken, first) else continue
    rank = Rank { minus_sites: -group.fit.votes.size, misfit: group.fit.misfit(), first }
    if waiting.peek() is some(rival) and rival < rank {
      waiting.push(rank, (a, b) => a < b)
      continue
    }

    mark_taken(edit is_taken, group)
    found.push(group)
  }

  found
}

spec fn are_disjoint(all: [Group]) -> Bool {
  every i in 0..all.size {
    every j in 0..i {
      every a in all[i].fit.votes {
        every b in all[j].fit.votes { a.arrival != b.arrival }
      }
    }
  }
}
