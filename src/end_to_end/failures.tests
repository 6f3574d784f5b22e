// Networks that fail, or aren't the catalog's.
import json
import random
import server/scenarios {
  Behavior, CommandResult, FakeResponse, Peers, read_file, run_command, set_peer_behavior,
  write_file,
}
import /src/catalog { Bookmark }
import /src/main { command, tremors, with_tool }
import /src/samples { Source, picks_of }
import ./fake_networks { Networks }
import ./files { saved_catalog }
import ./reports { report_of }
import ./worlds {
  central_origin, central_picks, hour_command, run_hour, small_square, with_first_earthquake,
  with_square,
}

with scenarios
with Peers = Networks {}

// Runs a command that has to print no report and leave the catalog alone. Returns its messages.
fn messages_of_failed_run(exit_code: Int, options: Str = "") -> List<Text> {
  saved = read_file("kept/catalog.json")
  result = run_command("{hour_command} {options}")
  expect result.exit_code == exit_code and result.stdout == ""
  expect read_file("kept/catalog.json") == saved
  result.stderr.lines().map(line => copy line)
}

fn no_stations_from(letter: Str) -> Text {
  "tremors: can't get network {letter}'s stations: the peer responded with 503"
}

test "if a network fails, nothing is printed or saved" {
  with_tool(() => {
    _ = tremors()
    saved = read_file("kept/catalog.json")
    Peers.upload(picks_of(Source {}))
    path: Text = each("/stations", "/picks")
    set_peer_behavior(
      "b",
      each(
        Behavior { path, response: :status(503) },
        Behavior { path, response: :stall },
        Behavior { path, body: "\{\}" },
        Behavior { path, body: "<html>" },
      ),
    )

    failed = run_command(command)
    expect failed.exit_code == 1 and failed.stdout == "" and failed.stderr.contains("B's")
    expect read_file("kept/catalog.json") == saved
  })
}

test "a month is fetched from a network that fails every other request" {
  with_square(small_square, () => {
    Peers.upload(central_picks())
    options = each("", "--carry-on")
    if options != "" { _ = run_hour() }
    Peers.faults["SOUTH"] = :gives(List.filled_by(2000, i => if i % 2 == 0 { 503 } else { 200 }))
    month = "--from 2026-03-01T00:00:00Z --to 2026-03-31T00:00:00Z"
    expect report_of("volcano.json kept {month} {options}").earthquakes
      == ["#1 {central_origin} 16 0.001 0.001"]
  })
}

test "every request gets three tries, however many have failed before it" (
  seed: u32,
  is_last_refused: Bool,
) {
  // The request for the stations and each of 180 for picks fails up to twice before it succeeds.
  busy: [u16] = [429, 500, 502, 503, 504]
  var rng = random.new(seed), statuses = List<u16>()
  for _ in 0..180 {
    for _ in 0..rng.below(3) { statuses.push(busy[rng.below(busy.size)]) }
    statuses.push(200)
  }

  statuses.extend([503, 503, if is_last_refused { 503 } else { 200 }])
  with_tool(() => {
    Peers.faults["B"] = :gives(statuses)
    result = run_command("{command} --to 2027-03-01T03:00:00Z --window 1m")
    expect Peers.request_counts["B"] == statuses.size
    expect result.exit_code == if is_last_refused { 1 } else { 0 }
  })
}

test "a network that's down is asked three times for its stations" {
  with_square(small_square, () => {
    Peers.faults["SOUTH"] = :down
    expect run_command(hour_command).exit_code == 1 and Peers.request_counts["SOUTH"] == 3
  })
}

test "a request is only tried again where that may help" {
  (response, tries) = each(
    (FakeResponse { status: 404 }, 1),
    (FakeResponse { body: "<html>" }, 1),
    (FakeResponse { status: 503, headers: [("Retry-After", "600")] }, 1),
    (FakeResponse { status: 503, headers: [("X-Should-Retry", "false")] }, 1),
    (FakeResponse { status: 503, headers: [("Retry-After", "2")] }, 3),
    (FakeResponse { status: 0 }, 3),  // The connection ends with no response.
  )
  with_first_earthquake(() => {
    Peers.faults["SOUTH"] = :always_sends(response)
    Peers.request_counts = Map()
    _ = messages_of_failed_run(1)
    expect Peers.request_counts["SOUTH"] == tries
  })
}

test "a run that would carry on says how each network failed, if both do" {
  with_first_earthquake(() => {
    for name in ["NORTH", "SOUTH"] { Peers.faults[name] = :down }
    [one, other, last] = messages_of_failed_run(1, "--carry-on") else panic("there are three")
    expect [one, other].sorted() == [no_stations_from("A"), no_stations_from("B")]
    expect last == "tremors: both networks failed"
  })
}

test "if one network is down, the other's name is only checked by a run that would carry on" {
  with_first_earthquake(() => {
    Peers.names.0 = "EAST"
    Peers.faults["SOUTH"] = :down
    expect messages_of_failed_run(1) == [no_stations_from("B")]
    expect messages_of_failed_run(2, "--carry-on")
      == [no_stations_from("B"), "tremors: the catalog is for NORTH and SOUTH, not EAST"]
  })
}

test "a catalog that doesn't name just two networks is for no addresses" {
  with_first_earthquake(() => {
    (names, known): (List<Text>, Text) = each(
      (["NORTH"], "NORTH"),
      (["NORTH", "NORTH"], "NORTH and NORTH"),
      (["NORTH", "SOUTH", "EAST"], "EAST and NORTH and SOUTH"),
    )
    var damaged = saved_catalog("kept")
    damaged.bookmarks = names.map(network => Bookmark { ..damaged.bookmarks[0], network })
    write_file("kept/catalog.json", json.encode(damaged))
    expect messages_of_failed_run(2) == ["tremors: the catalog is for {known}, not NORTH and SOUTH"]
  })
}

test "another network's address is refused" {
  with_tool(() => {
    _ = tremors()
    (name, message) = each(
      ("A", "both addresses lead to the network A"),
      ("C", "the catalog is for A and B, not A and C"),
    )
    set_peer_behavior("b", Behavior { body: `{"network":"` + name + `","stations":[]}` })
    expect run_command(command) == CommandResult { exit_code: 2, stderr: "tremors: {message}\n" }
  })
}
