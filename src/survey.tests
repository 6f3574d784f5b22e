import random
import ./samples {
  Across, Listing, Quake, Source, all_stations, at_ms, first_hour, mixed_noise, numbered_picks,
  picks_of, s_picks_of, small_volcano, two_wave_volcano,
}
import ./stations { Uptime }
import ./waves { Phase }

fn seen(felt: List<Pick>) -> Observations {
  Observations { fetched: first_hour(), stations: all_stations(), picks: felt }
}

fn found_in(observations: Observations) -> List<Earthquake> {
  survey(small_volcano(), observations).earthquakes
}

test "earthquakes are listed in time order, with their places and errors" {
  var late = picks_of(Source { ms: 900_000, down: 3000 })
  late[7].time += 80ms
  [first, second] = found_in(seen(late + picks_of(Source {}))) else panic("there are two")
  expect first.place.depth_m == 2000 and first.picks().size == 10 and first.readings.size == 8
  expect second.place.depth_m == 3000 and (second.time - at_ms(900_010)).abs() <= 2ms
  expect second.worst_error().to_fixed(2) == "0.07" and second.rms_error().to_fixed(2) == "0.03"
  expect second.readings[7].picks == [late[7]] and second.readings[7].error_ms > 0
}

test "two networks that share every station see one earthquake" {
  listed = all_stations().first_items(8)
  felt = picks_of(Source {}).first_items(8).map(pick => pick)
  twins =
    felt.map(pick => Pick { id: "C{pick.id}", station: "C{pick.station}", time: pick.time + 400ms })
  twin_stations = listed.map(station => Station { ..station, name: "C{station.name}" })
  found = found_in(Observations { ..seen(felt + twins), stations: twin_stations + listed })
  expect found.map(quake => (quake.readings.size, quake.picks().size)) == [(8, 16)]
}

test "the operator's setting decides which stations are the same" {
  // B.SH1 is 10 m from A.ASK.
  felt = seen(picks_of(Source {}, [0, 2, 3, 4, 5, 8]))
  (same_station_m, station_count) = each((0, 6), (8, 6), (12, 5), (100, 5))
  found = survey(Volcano { ..small_volcano(), same_station_m }, felt).earthquakes
  expect found.map(quake => (quake.readings.size, quake.picks().size)) == [(station_count, 6)]
}

test "a larger setting joins stations that are further apart" {
  var felt = seen(picks_of(Source {}, [0, 1, 2, 8]))
  felt.stations[8] = samples.station_at("B.SH1", 800, 1500)  // 300 m from A.ASK
  expect survey(Volcano { ..small_volcano(), same_station_m: 297 }, felt).earthquakes.size == 1
  expect survey(Volcano { ..small_volcano(), same_station_m: 303 }, felt).earthquakes == []
}

test "a shared station's picks are one arrival up to two tolerances apart, and no further" {
  (pick_error_ms, max_gap) = each((100, 548ms), (0, 348ms))
  (extra, pick_count) = each((0ms, 6), (1ms, 5))
  felt = picks_of(Source {}, [0, 1, 2, 3, 4])
  twin = Pick { id: "B/twin", station: "B.SH1", time: felt[0].time + max_gap + extra }
  found = survey(Volcano { ..small_volcano(), pick_error_ms }, seen(felt + [twin])).earthquakes
  expect found.map(quake => (quake.readings.size, quake.picks().size)) == [(5, pick_count)]
}

test "a shared station isn't silent if its second pick fits" {
  // B.SH1 picks the shaking 100 ms early, and A.ASK beside it picks some noise before that.
  var felt = picks_of(Source { north: 0, east: 0, down: 0 }, [8, 1, 2, 3, 4, 5, 6, 7])
  felt[0].time -= 100ms
  felt.push(Pick { id: "A/noise", station: "A.ASK", time: felt[0].time - 540ms })
  max_silent_stations = each(2, 0)
  one_node = Volcano { ..small_volcano(), half_width_m: 0, max_depth_m: 0, max_silent_stations }
  found = survey(one_node, seen(felt)).earthquakes
  expect found.map(quake => quake.silent_stations.join(" ")) == [""]
}

test "there may be no picks, or no stations" {
  expect found_in(seen([])) == []
  expect found_in(Observations { ..seen(picks_of(Source {})), stations: [] }) == []
}

test "a station isn't silent at a time that wasn't fetched" {
  far = seen(picks_of(Source {}, [4, 5, 6, 7]))
  expect found_in(far) == []
  expect found_in(Observations {
    ..far,
    fetched: Period { ..first_hour(), from: at_ms(61_500) },
  }).size == 1
}

test "a station that's offline is as good as one that doesn't exist" (
  north: Across,
  east: Across,
  is_offline: [Bool; 6],
) {
  var listed = all_stations(), working = [0, 1, 8, 9].map(index => listed[index])
  var felt_at: List<Int> = [0, 1]
  for index in 2..8 {
    if is_offline[index - 2] {
      listed[index].online = [Uptime { from: at_ms(0), to: at_ms(59_000) }]
    } else {
      working.push(listed[index])
      felt_at.push(index)
    }
  }

  strict = Volcano { ..small_volcano(), max_silent_stations: 0 }
  observations = seen(picks_of(Source { north, east }, felt_at))
  found = survey(strict, Observations { ..observations, stations: listed }).earthquakes
  expect found == survey(strict, Observations { ..observations, stations: working }).earthquakes
  expect found.size == if felt_at.size >= 4 { 1 } else { 0 }
}

test "silence only decides whether an earthquake is listed" (
  seed: u32,
  min_stations: Required,
  max_silent_stations: Allowed,
) {
  // Two earthquakes, which may be outside the grid, lose half of their picks amid some noise.
  var rng = random.new(seed), felt = mixed_noise(edit rng, 8, 6000)
  for ms in [60_000, 60_001 + rng.below(4000)] {
    (north, east) = (rng.below(16_000) - 8000, rng.below(16_000) - 8000)
    source = Source { ms, north, east, down: rng.below(6000) }
    for pick in picks_of(source) + s_picks_of(source) {
      if rng.below(2) == 0 { felt.push(pick) }
    }
  }

  volcano = Volcano { ..two_wave_volcano(), min_stations, max_silent_stations }
  unlimited = survey(Volcano { ..volcano, max_silent_stations: 8 }, seen(felt)).earthquakes
  expect survey(volcano, seen(felt)).earthquakes
    == unlimited.filter(quake => quake.silent_stations.size <= max_silent_stations)

  // Nor does silence play a part in the list that has no limit.
  never_online = all_stations().map(station => Station { ..station, online: [] })
  expect survey(volcano, Observations { ..seen(felt), stations: never_online }).earthquakes
    == unlimited.map(quake => Earthquake { ..quake, silent_stations: [] })
}

test "whichever picks are late, an earthquake is listed whole or not at all" (
  north: Across,
  east: Across,
  seed: u32,
  min_stations: Required,
  max_silent_stations: Allowed,
) {
  source = Source { north, east }
  var rng = random.new(seed), felt = List<Pick>()
  for pick in picks_of(source) + s_picks_of(source) {
    if rng.below(2) == 0 { felt.push(pick) }
  }

  volcano = Volcano { ..two_wave_volcano(), min_stations, max_silent_stations }
  sizes = survey(volcano, seen(felt)).earthquakes.map(quake => quake.picks().size)
  expect sizes == [] or sizes == [felt.size]
}

type Edge = Int where 58_000 <= it <= 64_000

test "an absent network's stations are as good as offline outside the time that it sent" (
  seed: u32,
  edge: Edge,
  min_stations: Required,
  max_silent_stations: Allowed,
) {
  var rng = random.new(seed)
  felt = seen(mixed_noise(edit rng, 12, 4000))
  network = each("A", "B")
  (from, to) = each((at_ms(0), at_ms(edge)), (at_ms(edge), first_hour().to))
  var offline = copy felt
  for edit station in offline.stations {
    if station.name.starts_with(network) { station.online = [Uptime { from, to }] }
  }

  volcano = Volcano { ..two_wave_volcano(), min_stations, max_silent_stations }
  absent = Absence { network, fetched: Period { from, to } }
  expect survey(volcano, Observations { ..felt, absent }).earthquakes
    == found_without_bursts(volcano, offline)
}

type Tenths = Int where -8 <= it <= 8
type WideError = Int where -270 <= it <= 270

test "a station that picked anything in time never counts against an earthquake" (
  offsets: [(Tenths, Tenths?); 4],
  errors: [WideError; 6],
) {
  // The two shared stations pick once or twice in each network, around the right time.
  source = Source { north: 0, east: 0, down: 0 }
  var felt = picks_of(source, [2, 3, 4, 5, 6, 7])
  for i, edit pick in felt { pick.time += 1ms * errors[i] }
  for i, exact in picks_of(source, [0, 8, 1, 9]) {
    (first, second) = offsets[i]
    felt.push(Pick { ..exact, time: exact.time + 100ms * first })
    felt.push(Pick { ..exact, id: "{i}", time: exact.time + 100ms * (second else continue) })
  }

  volcano = Volcano { ..small_volcano(), half_width_m: 0, max_depth_m: 0 }
  found = survey(volcano, seen(felt)).earthquakes
  expect not found.is_empty()
  for quake in found {
    for names in quake.silent_stations.map(site => site.split('=').list()) {
      station = all_stations().first_where(station => station.name == names[0]) else panic("listed")
      expected = quake.time + volcano.p_wave().travel_time(quake.place.point(), station.point())
      (from, to) = (expected - volcano.p_wave().tolerance, expected + volcano.p_wave().tolerance)
      expect felt.filter(pick => names.has(pick.station) and from <= pick.time <= to) == []
    }
  }
}

test "the longest pause that an earthquake can have doesn't split it" {
  // The only node is at two stations, and the wave takes 2 s to reach the other two.
  volcano = Volcano { ..small_volcano(), half_width_m: 0, max_depth_m: 0, same_station_m: 0 }
  listed = [("A.1", 0, 0), ("A.2", 0, 2), ("B.1", 10_000, 0), ("B.2", -10_000, 0)].map(
    ((name, north, east)) => samples.station_at(name, north, east)
  )
  (pause, count) = each((2s + 548ms, 1), (2s + 549ms, 0))
  felt = listed.map(station => {
    delay = if station.name.starts_with("A") { 0ms } else { pause }
    Pick { id: station.name, station: station.name, time: at_ms(60_000) + delay }
  })

  expect survey(volcano, Observations { ..seen(felt), stations: listed }).earthquakes.size == count
}

test "a burst knows of silence as early as its earthquake's origin" {
  // The wave would reach the silent station 2 s before any of the others.
  volcano = Volcano { ..small_volcano(), half_width_m: 0, max_depth_m: 0, min_stations: 2 }
  listed = [("A.1", 0), ("B.1", 10_000), ("B.2", -10_000)].map(
    ((name, north)) => samples.station_at(name, north, 0)
  )
  felt = listed[1..].map(station => Pick {
    id: station.name,
    station: station.name,
    time: at_ms(60_000),
  })

  found = survey(volcano, Observations { ..seen(felt), stations: listed }).earthquakes
  expect found.map(quake => quake.silent_stations.join(" ")) == ["A.1"]
}

test "a burst knows of a shared station's second pick, however early its first was" {
  // The wave would reach the shared station at 58 s, and its first pick is long before the others.
  volcano = Volcano { ..small_volcano(), half_width_m: 0, max_depth_m: 0, min_stations: 2 }
  listed = [("A.1", 0), ("B.0", 0), ("B.1", 10_000), ("B.2", -10_000)].map(
    ((name, north)) => samples.station_at(name, north, 0)
  )
  (second_ms, silent) = each((57_726, ""), (57_725, "A.1=B.0"))
  felt = [("A.1", second_ms - 548), ("B.0", second_ms), ("B.1", 60_000), ("B.2", 60_000)].map(
    ((name, ms)) => Pick { id: name, station: name, time: at_ms(ms) }
  )

  found = survey(volcano, Observations { ..seen(felt), stations: listed }).earthquakes
  expect found.map(quake => quake.silent_stations.join(" ")) == [silent]
}

// Searches all the arrivals together, with the stations' whole records.
fn found_without_bursts(volcano: Volcano, observations: Observations) -> List<Earthquake> {
  sites = stations.sites(observations.stations, volcano.same_station_m)
  search = Locator(volcano, sites)
  arrivals = picks.arrivals(observations.picks, sites, volcano)
  burst = Burst(arrivals, sites, observations.fetched, 24h, observations.absent)
  findings.earthquakes_in(burst, search, sites)
    .sorted_by(quake => (quake.time, quake.first_pick_id()))
}

type Pause = Int where 0 <= it <= 5000
type Required = Int where 1 <= it <= 4
type Allowed = Int where 0 <= it <= 3

test "splitting into bursts never changes the answer" (
  noise: [(Listing, Pause); 16],
  min_stations: Required,
  max_silent_stations: Allowed,
) {
  var ms = 60_000
  felt = numbered_picks(noise.map(((listing, pause)) => {
    ms += pause
    (samples.layout[listing].0[..], ms, Phase.p)
  }))

  volcano = Volcano { ..small_volcano(), min_stations, max_silent_stations }
  expect survey(volcano, seen(felt)).earthquakes == found_without_bursts(volcano, seen(felt))
}

test "splitting P and S picks into bursts never changes the answer" (
  seed: u32,
  min_stations: Required,
  max_silent_stations: Allowed,
) {
  var rng = random.new(seed)
  felt = seen(mixed_noise(edit rng, 30, 90_000))
  volcano = Volcano { ..two_wave_volcano(), min_stations, max_silent_stations }
  expect survey(volcano, felt).earthquakes == found_without_bursts(volcano, felt)
}

test "the longest pause before an S doesn't split it from its earthquake" {
  // The only node is at the first station, and the S wave takes 4 s to reach the other.
  volcano = Volcano { ..two_wave_volcano(), half_width_m: 0, max_depth_m: 0, min_stations: 1 }
  listed = [samples.station_at("A.1", 0, 0), samples.station_at("B.1", 10_000, 0)]
  (pause, count) = each((4s + 274ms + 447ms, 1), (4s + 274ms + 448ms, 0))
  felt = [
    Pick { id: "A/1", station: "A.1", time: at_ms(60_000) },
    Pick { id: "B/1", station: "B.1", time: at_ms(60_000) + pause, phase: :s },
  ]
  found = survey(volcano, Observations { ..seen(felt), stations: listed }).earthquakes
  expect found.map(quake => quake.s_count()) == [count]
}

test "picks that can't be used, and an S speed with no S picks, change nothing" (
  seed: u32,
  min_stations: Required,
  max_silent_stations: Allowed,
) {
  var rng = random.new(seed)
  felt = mixed_noise(edit rng, 40, 20_000)
  p_picks = felt.filter(pick => pick.phase == :p)
  others = felt.map(pick => Pick { ..pick, id: "{pick.id}?", phase: :other })
  with_s = Volcano { ..two_wave_volcano(), min_stations, max_silent_stations }
  plain = Volcano { ..with_s, s_wave_speed_m_per_s: none }
  found = survey(plain, seen(p_picks)).earthquakes
  expect survey(with_s, seen(p_picks + others)).earthquakes == found
  expect survey(plain, seen(felt + others)).earthquakes == found
}

test "a late pick reopens only the earthquakes near it" {
  early = picks_of(Source {}, [0, 1, 2, 3]) + picks_of(Source { ms: 900_000 })
  var last = survey(small_volcano(), seen(early))

  // This mark is lost by an earthquake that's worked out again.
  for edit quake in last.earthquakes { quake.silent_stations = ["kept"] }
  next = survey(small_volcano(), seen(early + picks_of(Source {}, [4])), last)
  expect next.earthquakes.map(quake => (quake.readings.size, quake.silent_stations.has("kept")))
    == [(5, false), (8, true)]
}

// Saved catalogs hold these, so a renamed field mustn't change one. Only `search_version` may.
test "a burst with both waves has the fingerprint that earlier releases gave it" {
  felt = seen(picks_of(Source {}) + s_picks_of(Source {}, [0, 4]))
  expect survey(two_wave_volcano(), felt).settled
    == ["73aa657f61fec145cb922fd1de93215e1ba03fc8841be7070c24bb32658fe5f5"]
}

test "a change to any setting reopens every earthquake" {
  felt = seen(picks_of(Source {}))
  var volcano = small_volcano(), last = survey(volcano, felt)
  last.earthquakes[0].silent_stations = ["kept"]
  match each(0..11) {
    0 => volcano.latitude += 1e-9
    1 => volcano.longitude += 1e-9
    2 => volcano.half_width_m -= 1
    3 => volcano.max_depth_m -= 1
    4 => volcano.spacing_m += 1
    5 => volcano.wave_speed_m_per_s += 1
    6 => volcano.pick_error_ms += 1
    7 => volcano.min_stations += 1
    8 => volcano.max_silent_stations += 1
    9 => volcano.s_wave_speed_m_per_s = 2500
    else => volcano.same_station_m += 1
  }

  expect survey(volcano, felt, last) == survey(volcano, felt)
}

test "a renamed station is reported under its new name" {
  var felt = seen(picks_of(Source {}, [0, 1, 3, 4, 5]))
  last = survey(small_volcano(), felt)
  felt.stations[2].name = "A.HES"
  expect survey(small_volcano(), felt, last).earthquakes[0].silent_stations == ["A.HES"]
}

type Step =
  | upload(Quake, [Bool; 10])
  | upload_s(Quake, [Bool; 10])
  | correct(Listing)
  | change_phase(Listing)
  | go_offline(Listing)
  | move_station(Listing)
  | change_speed
  | change_s_speed
  | fetch_earlier
  | change_absence(Edge?)

test "reusing the last survey never changes the answer" (steps: [Step; 6]) {
  sources = [Source {}, Source { ms: 62_000, north: -2000 }, Source { ms: 900_000 }]
  var volcano = two_wave_volcano(), last = Survey {}
  var now = seen(picks_of(sources[0], [4, 5, 6, 7]) + picks_of(sources[2], [0, 1, 2, 3]))
  now.fetched.from = at_ms(61_500)
  for step in steps {
    match step {
      :upload(quake, is_sent) => for i, pick in picks_of(sources[quake]) {
        if is_sent[i] and now.picks.all(other => other.id != pick.id) { now.picks.push(pick) }
      }
      :upload_s(quake, is_sent) => for i, pick in s_picks_of(sources[quake]) {
        if is_sent[i] and now.picks.all(other => other.id != pick.id) { now.picks.push(pick) }
      }
      :change_phase(index) => if edit now.picks.get(index) is some(pick) {
        pick.phase = if pick.phase == :p { :s } else { :p }
      }
      :correct(index) => if edit now.picks.get(index) is some(pick) { pick.time += 200ms }
      :go_offline(index) => now.stations[index].online = []
      :move_station(index) => now.stations[index].elevation_m += 500
      :change_speed => volcano.wave_speed_m_per_s += 200
      :change_s_speed => volcano.s_wave_speed_m_per_s = match volcano.s_wave_speed_m_per_s {
        some(2500) => 2600
        some(_) => none
        none => 2500
      }
      :fetch_earlier => now.fetched = first_hour()
      :change_absence(edge) => now.absent =
        edge.map(ms => Absence { network: "A", fetched: Period { ..now.fetched, to: at_ms(ms) } })
    }

    last = survey(volcano, now, last)
    expect last == survey(volcano, now)
  }
}
