import ./samples { at_ms, first_hour }

const station = `{"code":"ASK","latitude":65.05,"longitude":-16.8,"elevation_m":955.6,"online":[{"from":"2027-03-01T00:00:00Z"}]}`

fn roster_from(body: Str) -> Roster {
  with Http = web.FakeHttp { replies: [web.reply(200, body)] } { at("http://vi.example").roster() }
}

fn list_of(stations: Str) -> Text {
  `{"network":"VI","cursor":"c7","stations":[` + stations + "]\}"
}

test "stations are named for their network" {
  roster = roster_from(list_of(station))
  expect roster.bookmark == Bookmark { network: "VI", cursor: "c7" }
  online = [Uptime { from: at_ms(0), to: none }]
  expect roster.stations
    == [Station { name: "VI.ASK", latitude: 65.05, longitude: -16.8, elevation_m: 956, online }]
}

test "a list that makes no sense is refused" {
  expect roster_from(list_of("{station},{station}")) fails _
  expect roster_from(list_of(station.replace("65.05", "95"))) fails _
  expect roster_from(list_of(station.replace("955.6", "1e30"))) fails _
  expect roster_from(list_of(station).replace("VI", "V.I")) fails _
}

test "the most extreme times that can be sent can also be saved" {
  time = each("9999-12-31T23:59:59-01:00", "0000-01-01T00:00:00+01:00")
  start =
    roster_from(list_of(station.replace("2027-03-01T00:00:00Z", time))).stations[0].online[0].from
  expect json.try_decode<Moment>(json.encode(start)) == start
}

test "new time is fetched in windows, and old time is asked for late uploads" {
  body = `{"picks":[{"id":"9","station":"ASK","time":"2027-03-01T00:29:59.9999Z"}]}`
  var http = web.FakeHttp { replies: List.filled(4, web.reply(200, body)) }
  progress = Progress {
    fetched: Period { from: at_ms(600_000), to: at_ms(1_800_000) },
    cursor: "c&6",
  }

  roster = roster_from(list_of(station))
  with Http = edit http {
    expect at("http://vi.example").delivery(roster, first_hour(), progress, 20m).picks
      == [Pick { id: "VI/9", station: "VI.ASK", time: at_ms(1_799_999) }]
  }

  asked = http.sent.map(
    call => call.url.replace("2027-03-01T", "").replace("%3A", ":").replace(":00.000Z", "")
  )
  expect asked == [
    "http://vi.example/picks?from=00:10&to=00:30&since=c%266",
    "http://vi.example/picks?from=00:00&to=00:10",
    "http://vi.example/picks?from=00:30&to=00:50",
    "http://vi.example/picks?from=00:50&to=01:00",
  ]
}

fn picks_from(replies: List<web.SendResult>) -> List<Pick> {
  roster = roster_from(list_of(station))
  with Http = web.FakeHttp { replies } {
    at("http://vi.example").delivery(roster, first_hour(), none, 30m).picks
  }
}

fn pick_at(time: Moment) -> Text {
  `{"picks":[{"id":"9","station":"ASK","time":"` + "{time}" + `"}]}`
}

test "a pick that's corrected between two requests has its correction last" {
  times = [at_ms(1_799_000), at_ms(1_801_000)]
  expect picks_from(times.map(time => web.reply(200, pick_at(time)))).map(pick => pick.time)
    == times
}

test "a busy network gets three tries" {
  (busy, good) = (web.reply(503, ""), web.reply(200, pick_at(at_ms(0))))
  expect picks_from([busy, busy, good, good]).size == 1
  expect picks_from([busy, busy, busy, good, good]) fails _
}

test "a window may hold over 16 MB" {
  large = web.reply(200, pick_at(at_ms(0)) + " ".repeat(17 << 20))
  expect picks_from([large, web.reply(200, `{"picks":[]}`)]).size == 1
}

fn phase_from(member: Str) -> Phase {
  reply = web.reply(200, pick_at(at_ms(0)).replace(`"id"`, member + `"id"`))
  picks_from([reply, reply])[0].phase
}

test "a pick is a P unless its phase says otherwise" {
  expect phase_from("") == :p
  for sent in ["null", `"P"`, `"Pg"`] { expect phase_from(`"phase":` + "{sent},") == :p }
  for sent in ["S", "Sg"] { expect phase_from("\"phase\":\"{sent}\",") == :s }
  for sent in ["IAML", "Pn", "s", "S ", ""] { expect phase_from("\"phase\":\"{sent}\",") == :other }
}

test "a phase that isn't text is refused" {
  expect phase_from(`"phase":` + each("7,", "true,", `["S"],`, "\{\},")) fails _
}
