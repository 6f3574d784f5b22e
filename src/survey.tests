import ./samples { Source, all_stations, at_ms, first_hour, picks_of, small_volcano }
import ./stations { Uptime }

fn seen(felt: List<Pick>) -> Observations {
  Observations { fetched: first_hour(), stations: all_stations(), picks: felt }
}

fn found_in(observations: Observations) -> List<Earthquake> {
  survey(small_volcano(), observations)
}

test "earthquakes are listed in time order, with their places and errors" {
  var late = picks_of(Source { ms: 900_000, down: 3000 })
  late[7].time += 80ms
  [first, second] = found_in(seen(late + picks_of(Source {}))) else panic("there are two")
  expect first.place.depth_m == 2000 and first.picks().size == 10 and first.readings.size == 8
  expect second.place.depth_m == 3000 and (second.time - at_ms(900_010)).abs() <= 2ms
  expect second.worst_error().to_fixed(2) == "0.07" and second.rms_error().to_fixed(2) == "0.03"
  expect second.readings[7].picks == [late[7]] and second.readings[7].error_ms > 0
}

test "two networks that share every station see one earthquake" {
  listed = all_stations().first_items(8)
  felt = picks_of(Source {}).first_items(8).map(pick => pick)
  twins =
    felt.map(pick => Pick { id: "C{pick.id}", station: "C{pick.station}", time: pick.time + 400ms })
  twin_stations = listed.map(station => Station { ..station, name: "C{station.name}" })
  found = found_in(Observations { ..seen(felt + twins), stations: twin_stations + listed })
  expect found.map(quake => (quake.readings.size, quake.picks().size)) == [(8, 16)]
}

test "there may be no picks, or no stations" {
  expect found_in(seen([])) == []
  expect found_in(Observations { ..seen(picks_of(Source {})), stations: [] }) == []
}

test "a station isn't silent at a time that wasn't fetched" {
  far = seen(picks_of(Source {}, [4, 5, 6, 7]))
  expect found_in(far) == []
  expect found_in(Observations {
    ..far,
    fetched: Period { ..first_hour(), from: at_ms(61_500) },
  }).size == 1
}

type Across = Int where -3000 <= it <= 3000

test "a station that's offline is as good as one that doesn't exist" (
  north: Across,
  east: Across,
  is_offline: [Bool; 6],
) {
  var listed = all_stations(), working = [0, 1, 8, 9].map(index => listed[index])
  var felt_at: List<Int> = [0, 1]
  for index in 2..8 {
    if is_offline[index - 2] {
      listed[index].online = [Uptime { from: at_ms(0), to: at_ms(59_000) }]
    } else {
      working.push(listed[index])
      felt_at.push(index)
    }
  }

  strict = Volcano { ..small_volcano(), max_silent_stations: 0 }
  observations = seen(picks_of(Source { north, east }, felt_at))
  found = survey(strict, Observations { ..observations, stations: listed })
  expect found == survey(strict, Observations { ..observations, stations: working })
  expect found.size == if felt_at.size >= 4 { 1 } else { 0 }
}
