import ./geo
import ./samples { at_ms, between, station_at }
import ./stations { Uptime }

fn online(spans: [(Int, Int?)]) -> Station {
  uptimes = spans.map(((from, to)) => Uptime { from: at_ms(from), to: to.map(ms => at_ms(ms)) })
  Station { ..station_at("A.1", 0, 0), online: uptimes }
}

fn listening_of(listings: List<Station>) -> List<Period> {
  listening(Site { point: geo.point(65.0, -17.0, 0), listings }, between(0, 1000))
}

test "a site listens while all its listings are online and its picks were fetched" {
  expect listening_of([online([(-5, none)])]) == [between(0, 1000)]
  expect listening_of([online([])]) == []
  expect listening_of([online([(700, 600)])]) == []
  expect listening_of([online([(0, 300), (600, none)]), online([(100, 800)])])
    == [between(100, 300), between(600, 800)]
}

test "a site is silent if it listened throughout and picked nothing in time" {
  record = Record { listening: [between(0, 1000)], pick_times: [at_ms(300), at_ms(600)] }
  for ms in -200..1200 {
    expect record.is_silent(at_ms(ms), 100ms)
      == (100 <= ms < 200 or 400 < ms < 500 or 700 < ms < 900)
  }
}

test "only sites within reach count against an origin" {
  quiet = Record { listening: [between(0, 9000)], pick_times: [] }
  records = [
    quiet,
    Record { ..quiet, listening: [] },
    Record { ..quiet, pick_times: [at_ms(2000)] },
    quiet,
    quiet,
  ]
  expect silent_sites(records, [1s, 1s, 1s, 2s, 1999ms], at_ms(1000), 2s, 100ms) == [0, 4]
}
