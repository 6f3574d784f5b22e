import random
import ./picks { Pick }
import ./samples {
  Across, Delay, Down, Error, Listing, Source, all_stations, at_ms, burst_of, mixed_noise,
  noise_picks, picks_of, s_picks_of, small_volcano, two_wave_volcano,
}
import ./stations { Station }

pub fn locate(
  felt: [Pick],
  listed: [Station] = all_stations(),
  settings: Volcano = small_volcano(),
) -> Group? {
  arrivals = burst_of(felt, listed).arrivals
  locator = Locator(settings, stations.sites(listed, 100))
  first = try arrivals.find_where(arrival => arrival.phase == :p)
  locator.best_group(arrivals, List.filled(arrivals.size, false), first)
}

test "an earthquake on a node is put there" {
  group = locate(picks_of(Source {})) else panic("it's found")
  expect group.node == 2 * 49 + 4 * 7 + 2
  expect (group.fit.origin_ms - at_ms(60_000).ms()).abs() <= 2
  expect group.fit.votes.size == 8 and group.fit.misfit() < 20
}

test "anywhere in the grid, picks within the pick error all fit" (
  north: Across,
  east: Across,
  down: Down,
  errors: [Error; 10],
) {
  var felt = picks_of(Source { north, east, down })
  for i, edit pick in felt { pick.time += 1ms * errors[i] }
  expect locate(felt)?.fit.votes.size == 8
}

test "anywhere in the grid, S picks within the pick error fit too" (
  north: Across,
  east: Across,
  down: Down,
  errors: [Error; 20],
) {
  source = Source { north, east, down }
  var felt = picks_of(source) + s_picks_of(source)
  for i, edit pick in felt { pick.time += 1ms * errors[i] }
  expect locate(felt, settings: two_wave_volcano())?.fit.votes.size == 16
}

test "a pick at the wrong time is left out" {
  var felt = picks_of(Source {})
  felt[4].time += 2s
  expect locate(felt)?.fit.votes.size == 7
}

test "five picks from three places are too few" {
  expect locate(picks_of(Source {}, [0, 1, 2, 8, 9])) is none
  expect locate(picks_of(Source {}, [2, 3, 8, 9]))?.fit.votes.size == 4
}

// Tries every node and every origin time.
fn most_sites_by_trying_all(arrivals: [Arrival], sites: [Site], settings: Volcano) -> Int {
  var most = 0
  for node in grid.nodes(settings) {
    origins = arrivals.map(arrival => {
      (
        arrival.site,
        arrival.time - settings.p_wave().travel_time(node.point(), sites[arrival.site].point),
      )
    })

    for (_, earliest) in origins {
      latest = earliest + settings.p_wave().tolerance * 2
      if earliest <= origins[0].1 <= latest {
        fitting = origins.filter(((_, origin)) => earliest <= origin <= latest)
        most = max(most, Set.of(fitting.map(((site, _)) => site)).size)
      }
    }
  }

  most
}

type ShortDelay = Int where 0 <= it <= 3000

test "the search finds as many sites as trying everything does" (
  noise: [(Listing, ShortDelay); 9],
) {
  settings = small_volcano()
  listed = all_stations()
  felt = noise_picks(noise.map(((listing, ms)) => (listing, Delay(ms))))
  most =
    most_sites_by_trying_all(burst_of(felt, listed).arrivals, stations.sites(listed, 100), settings)
  expect locate(felt, listed, settings)?.fit.votes.size == if most >= 4 { some(most) } else { none }
}

// Tries every node and every millisecond at which `first` could have left it.
// Returns the most sites with a P, and then the most with an S.
fn most_arrivals_by_trying_all(
  arrivals: [Arrival],
  first: Size,
  sites: [Site],
  settings: Volcano,
) -> (Int, Int) {
  var most = (0, 0)
  for node in grid.nodes(settings) {
    origins = arrivals.map(arrival => {
      wave = settings.wave(arrival.phase) else panic("there's an S speed")
      (arrival.time - wave.travel_time(node.point(), sites[arrival.site].point), wave.tolerance)
    })

    for ms in -274..=274 {
      var has_p = [false; 8], has_s = [false; 8]
      for i, arrival in arrivals {
        if (origins[first].0 + 1ms * ms - origins[i].0).abs() > origins[i].1 { continue }
        if arrival.phase == :s { has_s[arrival.site] = true }
        if arrival.phase == :p and i >= first { has_p[arrival.site] = true }
      }

      most = max(most, (Int(has_p.count(has => has)), Int(has_s.count(has => has))))
    }
  }

  most
}

test "the search finds as many stations as trying everything does, and then as many S arrivals" (
  seed: u32,
) {
  settings = Volcano {
    ..two_wave_volcano(),
    half_width_m: 1000,
    max_depth_m: 1000,
    min_stations: 2,
  }

  sites = stations.sites(all_stations(), 100)
  var rng = random.new(seed)
  burst = burst_of(mixed_noise(edit rng, 20, 6000), all_stations())
  first = rng.below(burst.arrivals.size)
  group = Locator(settings, sites)
    .best_group(burst.arrivals, List.filled(burst.arrivals.size, false), first)
  if burst.arrivals[first].phase == :s {
    expect group is none
    return
  }

  most = most_arrivals_by_trying_all(burst.arrivals, first, sites, settings)
  expect group.map(found => (found.fit.station_count(), found.fit.score().s_arrivals))
    == if most.0 >= 2 { some(most) } else { none }
}

test "S picks never cost an earthquake a station" (seed: u32) {
  settings = Volcano { ..two_wave_volcano(), half_width_m: 0, max_depth_m: 0, min_stations: 3 }

  locator = Locator(settings, stations.sites(all_stations(), 100))
  var rng = random.new(seed)
  for _ in 0..20 {
    felt = mixed_noise(edit rng, 30, 4000)
    both = burst_of(felt, all_stations())
    plain = burst_of(felt.filter(pick => pick.phase == :p), all_stations())
    for index, arrival in plain.arrivals {
      alone = locator.best_group(plain.arrivals, List.filled(plain.arrivals.size, false), index)
        else continue
      first = both.arrivals.find(arrival) else panic("S picks don't change P arrivals")
      group = locator.best_group(both.arrivals, List.filled(both.arrivals.size, false), first)
      expect (group?.fit.station_count() else 0) >= alone.fit.station_count()
    }
  }
}
