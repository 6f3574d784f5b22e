import ./samples { small_volcano }

test "the tolerance allows for the pick's error and the grid's coarseness" {
  expect small_volcano().tolerance() == 274ms
  expect Volcano { ..small_volcano(), pick_error_ms: 0, spacing_m: 5000 }.tolerance() == 867ms
}

test "travel time is distance over speed" {
  from = geo.Point { x: 0, y: 0, z: 0 }
  expect small_volcano().travel_time(from, geo.Point { x: 3000, y: 4000, z: 12_000 }) == 2600ms
  expect small_volcano().travel_time(from, geo.Point { x: 3, y: 0, z: 0 }) == 1ms
}

test "settings that make no sense are refused" {
  good = json.encode(small_volcano())
  expect json.try_decode<Volcano>(good) == small_volcano()
  expect json.try_decode<Volcano>(good.replace(`_s":5000`, `_s":5`)) is none
  expect json.try_decode<Volcano>(good.replace(`"spacing_m":1000`, `"spacing_m":0`)) is none
  expect json.try_decode<Volcano>(good.replace(`"spacing_m":1000`, `"spacing_m":1`)) is none
  expect json.try_decode<Volcano>(good.replace(`"min_stations":4`, `"min_stations":0`)) is none
}
