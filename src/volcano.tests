import ./samples { small_volcano, two_wave_volcano }

test "the tolerance allows for the pick's error and the grid's coarseness" {
  expect small_volcano().p_wave().tolerance == 274ms
  expect Volcano { ..small_volcano(), pick_error_ms: 0, spacing_m: 5000 }.p_wave().tolerance
    == 867ms
}

test "travel time is distance over speed" {
  from = geo.Point { x: 0, y: 0, z: 0 }
  expect small_volcano().p_wave().travel_time(from, geo.Point { x: 3000, y: 4000, z: 12_000 })
    == 2600ms
  expect small_volcano().p_wave().travel_time(from, geo.Point { x: 3, y: 0, z: 0 }) == 1ms
}

test "settings that make no sense are refused" {
  good = json.encode(small_volcano())
  expect json.try_decode<Volcano>(good) == small_volcano()
  expect json.try_decode<Volcano>(good.replace(`_s":5000`, `_s":5`)) is none
  expect json.try_decode<Volcano>(good.replace(`"spacing_m":1000`, `"spacing_m":0`)) is none
  expect json.try_decode<Volcano>(good.replace(`"spacing_m":1000`, `"spacing_m":1`)) is none
  expect json.try_decode<Volcano>(good.replace(`"min_stations":4`, `"min_stations":0`)) is none
}

test "each wave has its own speed and tolerance, and an S needs the setting" {
  expect Phase.all.map(phase => two_wave_volcano().wave(phase)) == [
    some(Wave { phase: :p, speed_m_per_s: 5000, tolerance: 274ms }),
    some(Wave { phase: :s, speed_m_per_s: 2500, tolerance: 447ms }),
    none,
  ]
  expect small_volcano().wave(:s) is none
}

test "only the P wave's distance is rounded down to the meter" {
  (from, to) = (geo.Point { x: 0, y: 0, z: 0 }, geo.Point { x: 3, y: 3, z: 2 })  // 4.69 m
  slow = Volcano { ..small_volcano(), wave_speed_m_per_s: 200, s_wave_speed_m_per_s: 100 }
  expect slow.p_wave().travel_time(from, to) == 20ms
  expect slow.wave(:s).map(wave => wave.travel_time(from, to)) == 47ms
}

test "the S speed has the P speed's range, and is lower" {
  (speed, is_allowed) = each((99, false), (100, true), (4999, true), (5000, false), (5001, false))
  text = json.encode(two_wave_volcano()).replace(`_s":2500`, `_s":` + "{speed}")
  expect (json.try_decode<Volcano>(text) is not none) == is_allowed
}
