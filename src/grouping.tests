import random
import ./picks { Pick }
import ./samples {
  Delay, Listing, Source, all_stations, burst_of, mixed_noise, noise_picks, picks_of, s_picks_of,
  small_volcano, two_wave_volcano,
}
import ./stations
import ./volcano { Volcano }

// Returns each group's pick ids.
fn grouped(felt: [Pick]) -> List<List<Text>> {
  arrivals = burst_of(felt, all_stations()).arrivals
  groups(Locator(two_wave_volcano(), stations.sites(all_stations(), 100)), arrivals).map(group => {
    group.fit.votes.flat_map(vote => ids(arrivals[vote.arrival].picks)).sorted()
  })
}

fn ids(felt: [Pick]) -> List<Text> { felt.map(pick => pick.id).sorted() }

test "two earthquakes whose arrivals interleave are told apart" {
  first = picks_of(Source { ms: 60_000, north: 2000, east: 2000 })
  second = picks_of(Source { ms: 61_500, north: -2000, east: -2000 })
  expect grouped(first + second).sorted() == [ids(first), ids(second)]
}

test "an arrival that fits two earthquakes goes to the better one" {
  // Both would reach B.MID at the same time, but it made only one pick.
  weak = picks_of(Source { ms: 60_000, north: -3000, east: -3000, down: 0 }, [0, 1, 2, 3, 5])
  strong = picks_of(Source { ms: 61_632, north: 3000, east: 3000, down: 0 })
  expect grouped(weak + strong) == [ids(strong), ids(weak)]
}

test "of two earthquakes with as many stations, the one with smaller errors gets a shared arrival" {
  // Both would reach B.MID at the same time, but it made only one pick.
  var early =
    picks_of(Source { ms: 60_000, north: -3000, east: -3000, down: 0 }, [0, 1, 2, 3, 5, 6])
  var late = picks_of(Source { ms: 61_632, north: 3000, east: 3000, down: 0 }, [0, 1, 2, 3, 5, 6])
  shared = picks_of(Source { ms: 60_000, north: -3000, east: -3000, down: 0 }, [4])
  if each(true, false) {
    early[3].time += 60ms
    expect grouped(early + late + shared) == [ids(late + shared), ids(early)]
  } else {
    late[3].time += 60ms
    expect grouped(early + late + shared) == [ids(early + shared), ids(late)]
  }
}

test "S arrivals decide who gets a shared arrival after stations, and before timing errors" {
  // Both would reach B.MID at the same time, but it made only one pick.
  source = Source { ms: 60_000, north: -3000, east: -3000, down: 0 }
  var early = picks_of(source, [0, 1, 2, 3, 5, 6]) + s_picks_of(source, [6, 7])
  early[3].time += 60ms
  late_source = Source { ms: 61_632, north: 3000, east: 3000, down: 0 }
  late = picks_of(late_source, [0, 1, 2, 3, 5, 6])
  shared = picks_of(source, [4])
  expect grouped(early + late + shared) == [ids(early + shared), ids(late)]

  _ = early.remove(5)
  expect grouped(early + late + shared) == [ids(late + shared), ids(early)]
}

test "an S that comes before every P is part of its earthquake" {
  source = Source { north: 500, east: 1500, down: 0 }
  felt = s_picks_of(source, [0]) + picks_of(source, [1, 2, 3, 4, 5])
  expect felt[0].time < felt[1].time and grouped(felt) == [ids(felt)]
}

test "an early stray pick doesn't break up an earthquake" {
  felt = picks_of(Source {})
  stray = Pick { ..felt[3], id: "stray", time: felt[3].time - 1500ms }
  expect grouped(felt + [stray]) == [ids(felt)]
}

fn arrivals_of_noise(noise: [(Listing, Delay)]) -> List<Arrival> {
  burst_of(noise_picks(noise), all_stations()).arrivals
}

fn small_search() -> Locator {
  Locator(small_volcano(), stations.sites(all_stations(), 100))
}

fn expect_none_left(noise: [(Listing, Delay)]) {
  (search, arrivals) = (small_search(), arrivals_of_noise(noise))
  taken = groups(search, arrivals).flat_map(group => group.fit.votes.map(vote => vote.arrival))
  expect Set.of(taken).size == taken.size

  is_taken = List.filled_by(arrivals.size, index => taken.has(index))
  for first in 0..is_taken.size {
    expect is_taken[first] or search.best_group(arrivals, is_taken, first) is none
  }
}

test "no earthquake is left among the leftovers" (noise: [(Listing, Delay); 16]) {
  expect_none_left(noise)
}

test "no earthquake is left among several arrivals at the same stations" {
  expect_none_left([
    (2, 0),
    (5, 0),
    (0, 0),
    (1, 0),
    (4, 1803),
    (5, 1952),
    (0, 1),
    (7, 1952),
    (1, 4),
    (0, 2),
    (0, 127),
  ])
}

// Searches from every free arrival again after each earthquake, and guesses nothing.
fn groups_by_trying_all(search: Locator, arrivals: [Arrival]) -> List<Group> {
  var is_taken = List.filled(arrivals.size, false), found = List<Group>()
  loop {
    var offers = List<Group>()
    for first in 0..is_taken.size {
      if not is_taken[first] and search.best_group(arrivals, is_taken, first) is some(group) {
        offers.push(group)
      }
    }

    best = offers.min_by(group => {
      count = group.fit.votes.count(vote => vote.phase == :p)
      (-count, count - group.fit.votes.size, group.fit.misfit())
    }) else return found

    for vote in best.fit.votes { is_taken[vote.arrival] = true }
    found.push(best)
  }
}

type Required = Int where 2 <= it <= 4

test "the best group that's on offer always goes next" (
  seed: u32,
  min_stations: Required,
  is_one_node: Bool,
) {
  half_width_m = if is_one_node { 0 } else { 1000 }
  volcano = Volcano { ..two_wave_volcano(), half_width_m, max_depth_m: 0, min_stations }

  search = Locator(volcano, stations.sites(all_stations(), 100))

  // Taking one group seldom improves another, so this tries many bursts, each crowded with picks.
  var rng = random.new(seed)
  for _ in 0..10 {
    arrivals =
      arrivals_of_noise(List.filled_by(40, _ => (Listing(rng.below(10)), Delay(rng.below(2500)))))
    expect groups(search, arrivals) == groups_by_trying_all(search, arrivals)

    mixed = burst_of(mixed_noise(edit rng, 40, 4000), all_stations()).arrivals
    expect groups(search, mixed) == groups_by_trying_all(search, mixed)
  }
}

test "the best group goes next in a swarm too" (seed: u32, min_stations: Required) {
  volcano = Volcano { ..two_wave_volcano(), half_width_m: 1000, max_depth_m: 1000, min_stations }
  search = Locator(volcano, stations.sites(all_stations(), 100))

  // Exact picks make ties, and missing ones make earthquakes of different sizes.
  var rng = random.new(seed), felt = List<Pick>()
  (gap_ms, spread_m, error_ms) = (300 + rng.below(2000), 2000 * rng.below(2), 200 * rng.below(2))
  tenths_missing = rng.below(5)
  for i in 0..6 {
    source = Source { ms: 60_000 + i * gap_ms, north: 1000 - rng.below(spread_m + 1), down: 1000 }
    for pick in picks_of(source) + s_picks_of(source) {
      if rng.below(10) < tenths_missing { continue }
      felt.push(Pick { ..pick, time: pick.time + 1ms * rng.below(error_ms + 1) })
    }
  }

  arrivals = burst_of(felt, all_stations()).arrivals
  expect groups(search, arrivals) == groups_by_trying_all(search, arrivals)
}
