import ./fit { Vote }
import ./grid
import ./locator { Group, locate }
import ./picks { Pick }
import ./samples {
  Across, Source, all_stations, at_ms, between, burst_of, picks_of, s_picks_of, small_volcano,
  station_at, two_wave_volcano,
}
import ./stations { Uptime }

fn online(spans: [(Int, Int?)]) -> Station {
  uptimes = spans.map(((from, to)) => Uptime { from: at_ms(from), to: to.map(ms => at_ms(ms)) })
  Station { ..station_at("A.1", 0, 0), online: uptimes }
}

fn listening_of(listings: List<Station>) -> List<Period> {
  listening(Site { point: geo.point(65.0, -17.0, 0), listings }, between(0, 1000))
}

test "a site listens while all its listings are online and its picks were fetched" {
  expect listening_of([online([(-5, none)])]) == [between(0, 1000)]
  expect listening_of([online([])]) == []
  expect listening_of([online([(700, 600)])]) == []
  expect listening_of([online([(0, 300), (600, none)]), online([(100, 800)])])
    == [between(100, 300), between(600, 800)]
}

// The wave is due within 100 ms of this time.
fn due_at(ms: Int) -> Due { Due { earliest: at_ms(ms - 100), latest: at_ms(ms + 100) } }

test "a site has missed an earthquake if it listened throughout and picked nothing in time" {
  record = Record { listening: [between(0, 1000)], p_pick_times: [at_ms(300), at_ms(600)] }
  for ms in -200..1200 {
    expect record.has_missed(due_at(ms), none)
      == (100 <= ms < 200 or 400 < ms < 500 or 700 < ms < 900)
  }
}

test "an S pick only shows that a site felt something when the S wave is due" {
  record = Record { listening: [between(0, 1000)], s_pick_times: [at_ms(500)] }
  expect record.has_missed(due_at(500), none)
  for ms in 0..1200 {
    expect record.has_missed(due_at(200), due_at(ms)) == (ms < 400 or ms > 600)
  }
}

test "only sites within reach count against an origin" {
  // The P wave takes 1 s to the first three, and 2 s and 1,999 ms to the others.
  sites = [5000, 5000, 5000, 10_000, 9995].map(x => Site {
    point: geo.Point { x, y: 0, z: 0 },
    listings: [],
  })

  quiet = Record { listening: [between(0, 9000)] }
  records = [
    quiet,
    Record { listening: [] },
    Record { ..quiet, p_pick_times: [at_ms(2000)] },
    quiet,
    quiet,
  ]

  // The one station that's required is the one at 2 s.
  origin_ms = at_ms(1000).ms()
  vote = Vote { arrival: 0, site: 3, phase: :p, origin_ms, tolerance_ms: 274 }
  (source, found) = (geo.Point { x: 0, y: 0, z: 0 }, Fit { origin_ms, votes: [vote] })
  volcano = Volcano { ..small_volcano(), min_stations: 1 }
  expect silent_sites(source, found, records, sites, volcano) == [0, 4]
}

// Returns the sites that count against the group that `locate` finds.
fn silent_at(
  felt: [Pick],
  listed: [Station] = all_stations(),
  settings: Volcano = small_volcano(),
) -> List<Size> {
  group = locate(felt, listed, settings) else panic("it's found")
  source = grid.nodes(settings)[group.node].point()
  records = burst_of(felt, listed).records
  silent_sites(source, group.fit, records, stations.sites(listed, 100), settings)
}

test "no station is silent if all have picked" { expect silent_at(picks_of(Source {})) == [] }

test "silent stations near the origin count against it, unless they were offline" {
  far_picks = picks_of(Source {}, [4, 5, 6, 7])
  expect silent_at(far_picks) == [0, 1, 2, 3]

  var listed = all_stations()
  for i in [0, 1] {
    listed[i].online = [Uptime { from: at_ms(0), to: at_ms(59_000) }]
  }

  expect silent_at(far_picks, listed) == [2, 3]
}

test "silent stations far from the origin don't matter" {
  felt = picks_of(Source {}, [0, 1, 2, 4, 7])
  expect locate(felt)?.fit.votes.size == 5 and silent_at(felt) == []
}

test "an earthquake keeps its S arrivals even if they make a station silent" {
  // A.ASK goes offline just after the P wave could have come, so it's silent if that was earlier.
  source = Source { north: 0, east: 0, down: 0 }
  var listed = all_stations()
  listed[0].online = [Uptime { from: at_ms(0), to: picks_of(source, [0])[0].time + 250ms }]
  strict = Volcano { ..two_wave_volcano(), half_width_m: 0, max_depth_m: 0, max_silent_stations: 0 }
  (error, silent): (Duration, List<Size>) = each((-50ms, []), (-200ms, [0]))
  s = s_picks_of(source, [1]).map(pick => Pick { ..pick, time: pick.time + error })
  felt = picks_of(source, [1, 2, 3, 4]) + s
  expect locate(felt, listed, strict)?.fit.votes.size == 5
  expect silent_at(felt, listed, strict) == silent
}

// Works out from README.md which sites count against a group, with none of silence.stet's code.
fn sites_against(group: Group, felt: [Arrival], sites: [Site], settings: Volcano) -> List<Size> {
  source = grid.nodes(settings)[group.node].point()
  travel = sites.map(site => settings.p_wave().travel_time(source, site.point))
  felt_travel = group.fit.votes.filter(vote => vote.phase == :p).map(vote => travel[vote.site])
  var against = List<Size>()
  for index, site in sites {
    expected = Moment.from_ms(group.fit.origin_ms) + travel[index]
    (from, to) = (expected - settings.p_wave().tolerance, expected + settings.p_wave().tolerance)
    is_near = felt_travel.count(other => other <= travel[index]) < settings.min_stations
    has_felt = felt.any(arrival => {
      wave = settings.wave(arrival.phase) else return false
      due = Moment.from_ms(group.fit.origin_ms) + wave.travel_time(source, site.point)
      arrival.site == index and arrival.picks.any(pick => (pick.time - due).abs() <= wave.tolerance)
    })

    was_online = site.listings.all(station => {
      station.online.any(uptime => uptime.from <= from and to < (uptime.to else to + 1ms))
    })

    if is_near and was_online and not has_felt { against.push(index) }
  }

  against
}

type OutageStart = Int where 0 <= it <= 3000
type SError = Int where -100 <= it <= 900

test "just the near, online and silent stations count against an earthquake" (
  north: Across,
  east: Across,
  has_picked: [Bool; 10],
  s_errors: [SError?; 10],
  outages: [OutageStart?; 10],
) {
  var listed = all_stations(), felt = List<Pick>()
  for i, pick in picks_of(Source { north, east }) {
    if has_picked[i] or 5 <= i <= 7 { felt.push(pick) }
    if outages[i] is some(ms) {
      listed[i].online = [
        Uptime { from: at_ms(0), to: at_ms(60_000 + ms) },
        Uptime { from: at_ms(60_200 + ms), to: none },
      ]
    }
  }

  for i, pick in s_picks_of(Source { north, east }) {
    felt.push(Pick { ..pick, time: pick.time + 1ms * (s_errors[i] else continue) })
  }

  settings = two_wave_volcano()
  best = locate(felt, listed, settings) else return
  (arrivals, sites) = (burst_of(felt, listed).arrivals, stations.sites(listed, 100))
  expect silent_at(felt, listed, settings) == sites_against(best, arrivals, sites, settings)
}
