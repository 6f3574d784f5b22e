import ./picks { Pick }
import ./samples { Source, all_stations, at_ms, burst_of, picks_of, small_volcano }
import ./stations { Station, Uptime }

fn locate(
  felt: [Pick],
  listed: [Station] = all_stations(),
  settings: Volcano = small_volcano(),
) -> Group? {
  burst = burst_of(felt, listed)
  locator = Locator(settings, stations.sites(listed, 100))
  locator.best_group(burst, List.filled(burst.arrivals.size, false), 0)
}

test "an earthquake on a node is put there" {
  group = locate(picks_of(Source {})) else panic("it's found")
  expect group.node == 2 * 49 + 4 * 7 + 2
  expect (group.fit.origin_ms - at_ms(60_000).ms()).abs() <= 2
  expect group.fit.votes.size == 8 and group.fit.misfit() < 20 and group.silent_sites == []
}

type Across = Int where -3000 <= it <= 3000
type Down = Int where 0 <= it <= 3000
type Error = Int where -100 <= it <= 100

test "anywhere in the grid, picks within the pick error all fit" (
  north: Across,
  east: Across,
  down: Down,
  errors: [Error; 10],
) {
  var felt = picks_of(Source { north, east, down })
  for i, edit pick in felt { pick.time += 1ms * errors[i] }
  expect locate(felt)?.fit.votes.size == 8
}

test "a pick at the wrong time is left out" {
  var felt = picks_of(Source {})
  felt[4].time += 2s
  expect locate(felt)?.fit.votes.size == 7
}

test "five picks from three places are too few" {
  expect locate(picks_of(Source {}, [0, 1, 2, 8, 9])) is none
  expect locate(picks_of(Source {}, [2, 3, 8, 9]))?.fit.votes.size == 4
}

test "silent stations near the origin rule it out, unless they were offline" {
  far_picks = picks_of(Source {}, [4, 5, 6, 7])
  expect locate(far_picks) is none

  var listed = all_stations()
  for i in [0, 1] {
    listed[i].online = [Uptime { from: at_ms(0), to: at_ms(59_000) }]
  }

  expect locate(far_picks, listed)?.silent_sites == [2, 3]
  expect locate(far_picks, listed, Volcano { ..small_volcano(), max_silent_stations: 1 }) is none
}

test "silent stations far from the origin don't matter" {
  strict = Volcano { ..small_volcano(), max_silent_stations: 0 }
  expect locate(picks_of(Source {}, [0, 1, 2, 5, 7]), settings: strict)?.fit.votes.size == 5
}

// Tries every node and every origin time, and ignores silence.
fn most_sites_by_trying_all(arrivals: [Arrival], sites: [Site], settings: Volcano) -> Int {
  var most = 0
  for node in grid.nodes(settings) {
    origins = arrivals.map(arrival => {
      (
        arrival.site,
        arrival.time - settings.p_wave().travel_time(node.point(), sites[arrival.site].point),
      )
    })

    for (_, earliest) in origins {
      latest = earliest + settings.p_wave().tolerance * 2
      if earliest <= origins[0].1 <= latest {
        fitting = origins.filter(((_, origin)) => earliest <= origin <= latest)
        most = max(most, Set.of(fitting.map(((site, _)) => site)).size)
      }
    }
  }

  most
}

type Listing = Int where 0 <= it <= 9
type Delay = Int where 0 <= it <= 3000

test "the search finds as many sites as trying everything does" (noise: [(Listing, Delay); 9]) {
  settings = Volcano { ..small_volcano(), max_silent_stations: 9 }
  listed = all_stations()
  var felt = List<Pick>()
  for i, (listing, ms) in noise {
    felt.push(Pick { id: "{i}", station: listed[listing].name, time: at_ms(ms) })
  }

  most =
    most_sites_by_trying_all(burst_of(felt, listed).arrivals, stations.sites(listed, 100), settings)
  expect locate(felt, listed, settings)?.fit.votes.size == if most >= 4 { some(most) } else { none }
}

// Works out from NOTES.md which sites count against a group, with none of the search's code.
fn sites_against(group: Group, felt: [Arrival], sites: [Site], settings: Volcano) -> List<Size> {
  source = grid.nodes(settings)[group.node].point()
  travel = sites.map(site => settings.p_wave().travel_time(source, site.point))
  felt_travel = group.fit.votes.map(vote => travel[vote.site])
  var against = List<Size>()
  for index, site in sites {
    expected = Moment.from_ms(group.fit.origin_ms) + travel[index]
    (from, to) = (expected - settings.p_wave().tolerance, expected + settings.p_wave().tolerance)
    is_near = felt_travel.count(other => other <= travel[index]) < settings.min_stations
    has_felt = felt.any(arrival => {
      arrival.site == index and arrival.picks.any(pick => from <= pick.time <= to)
    })

    was_online = site.listings.all(station => {
      station.online.any(uptime => uptime.from <= from and to < (uptime.to else to + 1ms))
    })

    if is_near and was_online and not has_felt { against.push(index) }
  }

  against
}

type Allowed = Int where 0 <= it <= 4

test "just the near, online and silent stations count against an earthquake" (
  north: Across,
  east: Across,
  has_picked: [Bool; 10],
  outages: [Delay?; 10],
  max_silent_stations: Allowed,
) {
  var listed = all_stations(), felt = List<Pick>()
  for i, pick in picks_of(Source { north, east }) {
    if has_picked[i] or 5 <= i <= 7 { felt.push(pick) }
    if outages[i] is some(ms) {
      listed[i].online = [
        Uptime { from: at_ms(0), to: at_ms(60_000 + ms) },
        Uptime { from: at_ms(60_200 + ms), to: none },
      ]
    }
  }

  // The best group is only passed over if too many stations count against it.
  lenient = Volcano { ..small_volcano(), max_silent_stations: 9 }
  best = locate(felt, listed, lenient) else return
  (arrivals, sites) = (burst_of(felt, listed).arrivals, stations.sites(listed, 100))
  expect best.silent_sites == sites_against(best, arrivals, sites, lenient)

  strict = Volcano { ..lenient, max_silent_stations }
  found = locate(felt, listed, strict)
  if best.silent_sites.size <= max_silent_stations {
    expect found == best
  } else if found is some(group) {
    expect sites_against(group, arrivals, sites, strict).size <= max_silent_stations
  }
}
