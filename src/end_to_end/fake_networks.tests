// Two sensor networks that serve README.md's protocol to the simulated machine.
import json
import time
import server/scenarios { FakeResponse, PeerRequest, Peers }
import /src/picks { Pick }
import /src/samples { all_stations, at_ms }
import /src/stations { Station, Uptime }

// `gives` has the status of each of the network's requests, counting from its first.
pub type Fault = down | always_sends(FakeResponse) | gives(List<u16>) | garbles_picks_from(Moment)

// A cursor is the number of that network's uploads so far. A window includes its end, as some
// servers' do.
pub shared type Networks {
  pub names: (Text, Text) = ("A", "B"),
  pub stations: List<Station> = all_stations(),
  pub uploads: List<Pick> = [],
  pub are_swapped: Bool = false,  // whether each answers at the other's address
  pub spellings: Map<Text, Text> = Map(),  // by a pick's id, the JSON to send as its phase
  pub faults: Map<Text, Fault> = Map(),  // by a network's name
  pub request_counts: Map<Text, Int> = Map(),  // by a network's name
  pub pick_requests: List<(Text, Map<Text, Text>)> = [],  // each one's network and query
}

pub fn Networks.upload(edit self, more: [Pick]) { @uploads.extend(more) }

fn Networks.uploads_to(self, name: Str) -> List<Pick> {
  @uploads.filter(pick => pick.station.starts_with("{name}."))
}

pub fn Networks.lose_power(edit self, indexes: [Int]) {
  for index in indexes {
    @stations[index].online = [Uptime { from: at_ms(0), to: at_ms(30_000) }]
  }
}

fn Networks.station_list(self, name: Str) -> Text {
  listed = @stations.filter_map(station => {
    json.object()
      .put("code", try station.name.strip_prefix("{name}."))
      .put("latitude", station.latitude)
      .put("longitude", station.longitude)
      .put("elevation_m", station.elevation_m)
      .raw_list(
        "online",
        station.online.map(
          uptime => json.object().put("from", uptime.from).put("to", uptime.to).finish()
        ),
      )
      .finish()
  })

  json.object()
    .put("network", name)
    .put("cursor", "{@uploads_to(name).size}")
    .raw_list("stations", listed)
    .finish()
}

fn start_of(query: Map<Text, Text>) -> Moment {
  time.parse(query["from"]) else panic("from is a time")
}

fn Networks.pick_list(self, name: Str, query: Map<Text, Text>) -> Text {
  from = start_of(query)
  to = time.parse(query["to"]) else panic("to is a time")
  since = (query.get("since") else "0").to_int() else panic("a cursor is a number")
  own = @uploads_to(name)
  latest = Map.of(own[min(since, own.size)..], pick => (pick.id, pick)).values()
  sent = latest.filter(pick => from <= pick.time <= to).map(pick => {
    (id, code) = (pick.id[name.size + 1..], pick.station[name.size + 1..])
    usual = json.encode(if pick.phase == :p { none } else { some(pick.phase.label) })
    json.object()
      .put("id", id)
      .put("station", code)
      .put("time", pick.time)
      .raw("phase", @spellings.get(pick.id) else usual)
      .finish()
  })

  json.object().raw_list("picks", sent).finish()
}

pub Networks is Peers {
  fn respond(edit self, request: PeerRequest) -> FakeResponse {
    name = if (request.peer == "a") != @are_swapped { @names.0 } else { @names.1 }
    fault = copy @faults.get(name)
    earlier = @request_counts.get(name) else 0
    @request_counts[name] = earlier + 1
    if fault is some(:down) { return FakeResponse { status: 503 } }
    if fault is some(:always_sends(response)) { return response }
    if fault is some(:gives(statuses)) and statuses[earlier] != 200 {
      return FakeResponse { status: statuses[earlier] }
    }

    match request.route {
      ["GET", "stations"] => FakeResponse { body: @station_list(name) }
      ["GET", "picks"] => {
        @pick_requests.push((name, request.query))
        is_garbled = fault is some(:garbles_picks_from(start)) and start_of(request.query) >= start
        FakeResponse { body: if is_garbled { "<html>" } else { @pick_list(name, request.query) } }
      }
      else => FakeResponse { status: 404 }
    }
  }
}
