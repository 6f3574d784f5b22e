import random
import ./earthquake { Reading }
import ./samples {
  Across, Down, Error, Source, all_stations, at_ms, first_hour, picks_of, s_picks_of,
  two_wave_volcano,
}

fn empty() -> Catalog { Catalog.starting_at(at_ms(0)) }

fn Catalog.given(
  self,
  felt: [Pick],
  listed: [Station] = all_stations(),
  fetched: Period = first_hour(),
) -> Catalog {
  delivery = Delivery {
    bookmark: Bookmark { network: "A", cursor: none },
    stations: listed,
    picks: felt,
  }

  @updated(two_wave_volcano(), fetched, [delivery])
}

fn Catalog.sizes(self) -> List<(Int, Int)> {
  @history.entries.map(entry => (entry.number, entry.earthquake.station_count()))
}

test "late picks turn leftovers into an earthquake, and then revise it" {
  first = empty().given(picks_of(Source {}, [0, 1, 2]))
  expect first.sizes() == [] and first.leftovers().size == 3
  second = first.given(picks_of(Source {}, [3]))
  expect second.sizes() == [(1, 4)] and second.leftovers() == []
  expect second.given(picks_of(Source {})).sizes() == [(1, 8)]
}

test "a pick that's sent again replaces the old one" {
  felt = picks_of(Source {}, [0, 1, 2, 3])
  first = empty().given(felt + felt)
  expect first.seen.picks.size == 4 and first.given(felt) == first
  corrected = first.given([Pick { ..felt[3], time: at_ms(600_000) }])
  expect corrected.sizes() == [] and corrected.leftovers().size == 4
}

test "a pick that's sent again with another phase is corrected, and its phase is saved" {
  felt = picks_of(Source {}, [0, 1, 2, 3])
  corrected = Pick { ..felt[3], phase: each(:s, :other) }
  catalog = json.decode_saved<Catalog>(json.encode(empty().given(felt).given([corrected])))
  expect catalog.sizes() == [] and catalog.leftovers().has(corrected)
  expect catalog.given(felt).sizes() == [(2, 4)]
}

test "of two versions of a pick in one run, the last counts" {
  felt = picks_of(Source {}, [0])
  corrected = Pick { ..felt[0], time: at_ms(600_000) }
  expect empty().given(felt + [corrected]).seen.picks == [corrected]
}

test "a run that brings nothing near an earthquake doesn't search for it again" {
  var first = empty().given(picks_of(Source {}))
  first.history.entries[0].earthquake.silent_stations = ["kept"]
  next = first.given(picks_of(Source { ms: 900_000 }))
  expect next.history.entries[0] == first.history.entries[0]
}

test "a station that's no longer listed keeps its outages, and is offline from then on" {
  var listed = all_stations().first_items(1).map(station => station)
  before_outage = Uptime { from: at_ms(0), to: at_ms(1000) }
  listed[0].online = [before_outage, Uptime { from: at_ms(2000), to: none }]
  var catalog = empty().given([], listed)
  for hours in 2..4 {
    catalog = catalog.given([], [], Period { from: at_ms(0), to: at_ms(0) + 1h * hours })
    expect catalog.seen.stations[0].online
      == [before_outage, Uptime { from: at_ms(2000), to: first_hour().to }]
  }
}

test "a pick waits for its station to be listed" {
  first = empty().given(picks_of(Source {}, [0, 1, 2, 3]), all_stations().first_items(3))
  expect first.leftovers().size == 4
  expect first.given([]).sizes() == [(1, 4)]
}

test "stations that are no longer listed keep their earthquakes, and count against no new one" {
  first = empty().given(picks_of(Source {}, [0, 1, 2, 3]))
  far_picks = picks_of(Source { ms: 4_000_000 }, [4, 5, 6, 7])
  two_hours = Period { from: at_ms(0), to: at_ms(7_200_000) }
  expect first.given(far_picks, all_stations(), two_hours).sizes() == [(1, 4)]
  expect first.given(far_picks, all_stations()[4..8], two_hours).sizes() == [(1, 4), (2, 4)]
}

fn hours(from: Int, to: Int) -> Period {
  Period { from: at_ms(0) + 1h * from, to: at_ms(0) + 1h * to }
}

// A run in which just these networks answer, each with its own part of `felt` and `listed`.
fn Catalog.answered_by(
  self,
  networks: [Str],
  fetched: Period,
  felt: [Pick] = [],
  listed: [Station] = all_stations(),
) -> Catalog {
  deliveries = networks.map(network => Delivery {
    bookmark: Bookmark { network, cursor: "{fetched.to}" },
    stations: listed.filter(station => station.name.starts_with(network)),
    picks: felt.filter(pick => pick.station.starts_with(network)),
  })

  json.decode_saved<Catalog>(json.encode(@updated(two_wave_volcano(), fetched, deliveries)))
}

test "a network that doesn't answer keeps its picks, its stations, its cursor and its time" {
  first = empty().answered_by(["A", "B"], hours(0, 1), picks_of(Source {}))
  later = first.answered_by(["A"], hours(0, 2)).answered_by(["A"], hours(-1, 3))
  expect later.seen.absent == Absence { network: "B", fetched: hours(0, 1) }
  expect later.bookmarks.has(first.bookmarks[1]) and later.bookmarks.size == 2
  expect later.seen.picks == first.seen.picks and later.history == first.history
  expect later.seen.stations.map(station => (station.name, station.point()))
    == first.seen.stations.map(station => (station.name, station.point()))
}

test "a network that answers is up to date, even if the other fails in its turn" {
  first = empty().answered_by(["A", "B"], hours(0, 1))
  turned = first.answered_by(["A"], hours(0, 2)).answered_by(["B"], hours(0, 3))
  expect turned.fetched_from("A") == hours(0, 2) and turned.fetched_from("B") == hours(0, 3)
  expect turned.answered_by(["A", "B"], hours(0, 4)) == first.answered_by(["A", "B"], hours(0, 4))
}

test "a station that's dropped while its network is absent is offline from when it was last listed" {
  listed = all_stations()[..9]
  first = empty().answered_by(["A", "B"], hours(0, 1))
  back = first.answered_by(["A"], hours(-1, 2)).answered_by(["A", "B"], hours(-1, 3), [], listed)
  expect back == first.answered_by(["A", "B"], hours(-1, 3), [], listed)
}

type Run = Int where 0 <= it <= 2
type LongDelay = Int where 0 <= it <= 15_000

test "the list doesn't depend on which run each pick came in" (runs: [Run; 40], delay: LongDelay) {
  sources = [Source {}, Source { ms: 60_001 + delay, north: -2300, east: 700 }]
  felt = sources.flat_map(source => picks_of(source) + s_picks_of(source))
  var catalog = empty()
  for run in 0..3 {
    var sent = List<Pick>()
    for i, pick in felt {
      if runs[i] == run { sent.push(pick) }
    }

    catalog = json.decode_saved<Catalog>(json.encode(catalog.given(sent)))
  }

  at_once = empty().given(felt)
  expect catalog.history.entries.map(entry => entry.earthquake)
    == at_once.history.entries.map(entry => entry.earthquake)
  used = catalog.history.entries.flat_map(entry => entry.earthquake.picks())
  expect picks.in_time_order(used + catalog.leftovers()) == picks.in_time_order(felt)
}

test "an earthquake is listed once, under its number, however often it's picked" (
  north: Across,
  east: Across,
  down: Down,
  errors: [[Error?; 10]; 4],
) {
  // Every listing picks it in the first round, and any may again in the others, earlier or later.
  var catalog = empty(), felt = List<Pick>()
  for round, round_errors in errors {
    var sent = List<Pick>()
    for i, exact in picks_of(Source { north, east, down }) {
      if round > 0 and round_errors[i] is none { continue }
      time = exact.time + 1ms * (round_errors[i] else 0)
      sent.push(Pick { ..exact, id: "{exact.id}-{round}", time })
    }

    catalog = catalog.given(sent)
    felt += sent
    expect catalog.sizes() == [(1, 8)] and catalog.leftovers() == []
    expect catalog.history == empty().given(felt.reversed()).history
  }
}

test "an earthquake is listed once, under its number, whenever its S picks and their repeats come" (
  north: Across,
  east: Across,
  down: Down,
  errors: [[Error?; 10]; 3],
) {
  source = Source { north, east, down }
  var catalog = empty().given(picks_of(source))
  for round, round_errors in errors {
    var sent = List<Pick>()
    for i, exact in s_picks_of(source) {
      time = exact.time + 1ms * (round_errors[i] else continue)
      sent.push(Pick { ..exact, id: "{exact.id}-{round}", time })
    }

    catalog = catalog.given(sent)
    expect catalog.sizes() == [(1, 8)] and catalog.leftovers() == []
  }
}

// Keeps the first pick of each arrival, and drops the silent note.
fn without_repeats(quake: Earthquake) -> Earthquake {
  readings = quake.readings.map(reading => Reading { ..reading, picks: [reading.picks[0]] })
  Earthquake { ..quake, readings, silent_stations: [] }
}

test "a repeat that's no earlier than its twins leaves every earthquake as it was" (seed: u32) {
  sites = stations.sites(all_stations(), 100)
  var rng = random.new(seed)
  felt = picks_of(Source {}, [0, 1, 2, 3, 4, 5]) + samples.mixed_noise(edit rng, 20, 6000)
  first = empty().given(felt)

  // Each repeat is from its twin's listing or the one beside it, and is within the limits.
  var repeats = List<Pick>()
  for arrival in picks.arrivals(felt, sites, two_wave_volcano()) {
    twin = arrival.picks[arrival.picks.size - 1]
    listings = sites[arrival.site].listings
    station = listings[rng.below(listings.size)].name
    time = twin.time + 1ms * rng.below(900)
    is_within_limits = time - arrival.time <= (if twin.phase == :p { 548ms } else { 894ms })
      and arrival.picks.all(pick => pick.station != station or time - pick.time <= 200ms)
    if is_within_limits {
      repeats.push(Pick { ..twin, id: "{twin.id}-again", station, time })
    }
  }

  // It can show that a station wasn't silent, so another earthquake may be listed too.
  next = first.given(repeats)
  for entry in first.history.entries {
    kept = next.history.entries.first_where(other => other.number == entry.number)
    expect kept.map(other => without_repeats(other.earthquake)) == without_repeats(entry.earthquake)
  }

  expect next.history.entries.map(entry => entry.earthquake)
    == empty().given(repeats).given(felt).history.entries.map(entry => entry.earthquake)
}
