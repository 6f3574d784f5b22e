// These tests run the real main against two fake networks, on a simulated machine. Each test begins
// on 2027-03-01 at 09:00 UTC.
import time
import server/scenarios {
  CommandResult, FakeResponse, PeerRequest, Peers, peer_address, read_file, run_command, write_file,
}
import ./picks { Pick }
import ./samples { Source, all_stations, picks_of, small_volcano }
import ./stations { Station }

with scenarios

// ## The fake networks

// A cursor is the number of uploads so far. A window includes its end, as some servers' do.
shared type Networks { stations: List<Station> = all_stations(), uploads: List<Pick> = [] }

fn Networks.upload(edit self, more: [Pick]) { @uploads.extend(more) }

fn Networks.station_list(self, name: Str) -> Text {
  listed = @stations.filter_map(station => {
    json.object()
      .put("code", try station.name.strip_prefix("{name}."))
      .put("latitude", station.latitude)
      .put("longitude", station.longitude)
      .put("elevation_m", station.elevation_m)
      .raw_list(
        "online",
        station.online.map(
          uptime => json.object().put("from", uptime.from).put("to", uptime.to).finish()
        ),
      )
      .finish()
  })

  json.object()
    .put("network", name)
    .put("cursor", "{@uploads.size}")
    .raw_list("stations", listed)
    .finish()
}

fn Networks.pick_list(self, name: Str, query: Map<Text, Text>) -> Text {
  from = time.parse(query["from"]) else panic("from is a time")
  to = time.parse(query["to"]) else panic("to is a time")
  since = (query.get("since") else "0").to_int() else panic("a cursor is a number")
  sent = @uploads[since..].filter(pick => from <= pick.time <= to).filter_map(pick => {
    code = try pick.station.strip_prefix("{name}.")
    json.object().put("id", pick.id[2..]).put("station", code).put("time", pick.time).finish()
  })

  json.object().raw_list("picks", sent).finish()
}

Networks is Peers {
  fn respond(edit self, request: PeerRequest) -> FakeResponse {
    name = request.peer.upper_ascii()
    match request.route {
      ["GET", "stations"] => FakeResponse { body: @station_list(name) }
      ["GET", "picks"] => FakeResponse { body: @pick_list(name, request.query) }
      else => FakeResponse { status: 404 }
    }
  }
}

with Peers = Networks {}

// ## Running the tool

fn with_tool(scene: fn()) {
  variables: [Str] = ["NETWORK_A_URL={peer_address("a")}", "NETWORK_B_URL={peer_address("b")}"]
  volcano_json = json.encode(small_volcano())
  scenarios.run(
    main,
    autostart: false,
    settings: variables,
    files: [("volcano.json", volcano_json)],
    scene,
  )
}

const command = "volcano.json kept --from 2027-03-01T00:00:00Z"

// Runs a command that has to succeed, and returns its report.
fn tremors(options: Str = "") -> Text {
  result = run_command("{command} {options}")
  expect result.exit_code == 0
  result.stdout
}

// Describes the changes at the end of a report, as in "#1 new, #2 revised".
fn changes_in(printed: Str) -> Text {
  lines = (printed.cut_text("Changes since the last run").1 else panic("there's a report")).lines()
  lines[min(2, lines.size)..]
    .map(line => line.words().list())
    .map(words => "{words[0]} {words[2]}")
    .join(", ")
}

// ## Tests

test "a late upload revises one earthquake and completes another" {
  with_tool(() => {
    Peers.upload(picks_of(Source {}, [0, 1, 2, 3]) + picks_of(Source { ms: 900_000 }, [0, 1, 2, 8]))
    first = tremors()
    expect changes_in(first) == "#1 new" and first.contains("Leftover picks: 4\n")
    expect changes_in(tremors()) == ""

    Peers.upload(picks_of(Source {}, [5]) + picks_of(Source { ms: 900_000 }, [5]))
    third = tremors()
    expect changes_in(third) == "#1 revised, #2 new" and third.contains("Leftover picks: 0\n")
    expect third.contains("gained 1 pick, 4 to 5 stations")
  })
}

test "a mistake in the setup ends the run with 2" {
  with_tool(() => {
    expect run_command("volcano.json kept")
      == CommandResult { exit_code: 2, stderr: "tremors: there's no catalog yet, so give --from\n" }
    expect run_command("volcano.json kept --from 2027-03-02T00:00:00Z").exit_code == 2
    expect run_command("{command} --window 0s").exit_code == 2
    expect run_command("missing.json kept --from 2027-03-01T00:00:00Z").exit_code == 2

    write_file("volcano.json", json.encode(small_volcano()).replace("min_stations", "min_station"))
    misspelled = run_command(command)
    expect misspelled.exit_code == 2 and misspelled.stderr.contains("min_station")
    expect read_file("kept/catalog.json") is none
  })
}
