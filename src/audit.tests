import random
import ./earthquake { Reading }
import ./history { Entry }
import ./picks { Pick }
import ./samples {
  Delay, Listing, Source, all_stations, catalog_of, noise_picks, picks_of, s_picks_of,
  small_volcano, two_wave_volcano,
}

type Fault =
  | copied
  | split_twins
  | too_few
  | stale_pick
  | unlisted
  | same_number
  | future_number
  | wrong_time
  | wrong_place
  | wrong_error
  | moved_station
  | mixed_reading

test "each kind of fault is caught" {
  var broken = catalog_of(picks_of(Source {}, [0, 1, 2, 3, 8]) + picks_of(Source { ms: 900_000 }))
  expect passes(broken, small_volcano())

  edit entries = broken.history.entries
  match each(Fault.all) {
    :copied => entries[1] = Entry { ..entries[0], number: 2 }
    :split_twins => {
      edit readings = entries[0].earthquake.readings
      twins = copy readings[0].picks
      readings[0].picks = [twins[0]]
      readings.push(Reading { picks: [twins[1]], error_ms: 0 })
    }
    :too_few => entries[0].earthquake.readings.truncate(3)
    :stale_pick => broken.seen.picks[0].time += 1ms
    :unlisted => broken.seen.stations.truncate(9)
    :same_number => entries[1].number = 1
    :future_number => entries[1].number = 3
    :wrong_time => entries[0].earthquake.time += 1ms
    :wrong_place => entries[0].earthquake.place.depth_m += 1000
    :wrong_error => entries[0].earthquake.readings[3].error_ms += 1
    :moved_station => broken.seen.stations[0].elevation_m += 500
    :mixed_reading => {
      // Two neighboring arrivals at different stations are passed off as one.
      edit readings = entries[1].earthquake.readings
      last = readings.remove(2)
      readings[1].picks += last.picks
    }
  }

  expect not passes(broken, small_volcano())
}

test "an honest timing error passes up to the tolerance, and no further" {
  var catalog = catalog_of(picks_of(Source {}, [0, 1, 2, 3]))
  edit quake = catalog.history.entries[0].earthquake
  errors = quake.readings.map(reading => reading.error_ms).sorted()
  (extra, is_allowed) = each((0, true), (1, false))
  shift = each(274 + extra - errors[3], -274 - extra - errors[0])
  quake.time -= 1ms * shift
  for edit reading in quake.readings { reading.error_ms += shift }
  expect passes(catalog, small_volcano()) == is_allowed
}

test "a reading's other picks pass up to two tolerances after its first, and never before it" {
  var catalog = catalog_of(picks_of(Source {}, [0, 1, 2, 3]))
  edit reading = catalog.history.entries[0].earthquake.readings[0]
  (gap, is_allowed) = each((-1ms, false), (0ms, true), (548ms, true), (549ms, false))
  twin = Pick { id: "B/twin", station: "B.SH1", time: reading.picks[0].time + gap }
  reading.picks.push(twin)
  catalog.seen.picks.push(twin)
  expect passes(catalog, small_volcano()) == is_allowed
}

// Four stations have a P. The station with this index in `samples.layout` has an S, this late.
fn catalog_with_s(index: Int, error_ms: Int = 0) -> Catalog {
  var catalog = catalog_of(picks_of(Source {}, [0, 1, 2, 3]))
  edit quake = catalog.history.entries[0].earthquake
  wave = two_wave_volcano().wave(:s) else panic("there's an S speed")
  travel = wave.travel_time(quake.place.point(), all_stations()[index].point())
  pick = Pick { ..s_picks_of(Source {}, [index])[0], time: quake.time + travel + 1ms * error_ms }
  quake.readings.push(Reading { picks: [pick], error_ms })
  catalog.seen.picks.push(pick)
  catalog
}

test "an S passes up to its own tolerance, with or without a P at its station" {
  (error_ms, is_allowed) = each((-448, false), (-447, true), (447, true), (448, false))
  expect passes(catalog_with_s(each(0, 5), error_ms), two_wave_volcano()) == is_allowed
}

test "an S only passes at its own speed" {
  volcano = Volcano { ..small_volcano(), s_wave_speed_m_per_s: each(none, some(2490)) }
  expect not passes(catalog_with_s(0), volcano)
}

test "an S never stands in for a P, and a station has only one" {
  var catalog = catalog_with_s(5)
  edit readings = catalog.history.entries[0].earthquake.readings
  if each(true, false) {
    _ = readings.remove(0)
  } else {
    twin = Pick { ..readings[4].picks[0], id: "B/twin" }
    readings.push(Reading { picks: [twin], error_ms: 0 })
    catalog.seen.picks.push(twin)
  }

  expect not passes(catalog, two_wave_volcano())
}

test "an S reading's other picks are S picks, up to two S tolerances after its first" {
  var catalog = catalog_with_s(0)
  edit reading = catalog.history.entries[0].earthquake.readings[4]
  (gap, phase, is_allowed) = each(
    (894ms, Phase.s, true),
    (895ms, Phase.s, false),
    (0ms, Phase.p, false),
    (0ms, Phase.other, false),
  )
  twin = Pick { id: "B/twin", station: "B.SH1", time: reading.picks[0].time + gap, phase }
  reading.picks.push(twin)
  catalog.seen.picks.push(twin)
  expect passes(catalog, two_wave_volcano()) == is_allowed
}

test "whatever is made of noise passes" (noise: [(Listing, Delay); 20]) {
  expect passes(catalog_of(noise_picks(noise)), small_volcano())
}

test "whatever is made of P and S noise passes" (seed: u32) {
  var rng = random.new(seed)
  felt = samples.mixed_noise(edit rng, 40, 8000)
  expect passes(catalog_of(felt, two_wave_volcano()), two_wave_volcano())
}
