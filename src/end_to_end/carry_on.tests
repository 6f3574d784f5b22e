// Runs with --carry-on, and the runs that catch up after them.
import json
import server/scenarios {
  Behavior, CommandResult, Peers, read_file, run_command, set_peer, set_peer_behavior, write_file,
}
import /src/stations { Station }
import ./fake_networks { Fault, Networks }
import ./files { saved_catalog, saved_from }
import ./reports { Outline, Report, leftover_rows, report_from, report_in }
import ./worlds {
  after_origin, catalog_without_phases, cross_picks, cross_row, hour_command, ring, run_hour,
  south_pick, with_first_earthquake, with_s_waves,
}

with scenarios
with Peers = Networks {}

const hour_ms = 3_600_000

// A run has found #1 in the first hour, and NORTH has since uploaded its picks of the same shaking
// an hour later.
fn with_first_hour(scene: fn()) {
  with_first_earthquake(() => {
    Peers.upload(cross_picks(hour_ms, ring))
    scene()
  })
}

fn run_two_hours(options: Str = "--carry-on", folder: Str = "kept") -> CommandResult {
  run_command(
    "volcano.json {folder} --from 2026-03-01T00:00:00Z --to 2026-03-01T02:00:00Z {options}"
  )
}

// The report of those two hours, if both networks have sent their picks of both earthquakes.
fn whole_report(changes: List<Text>) -> Report {
  Report {
    period: "2026-03-01T00:00:00.000Z to 2026-03-01T02:00:00.000Z",
    earthquakes: [cross_row(1, 0), cross_row(2, hour_ms)],
    changes,
  }
}

fn report_without_south(changes: List<Text>) -> Report {
  second = "#2 2026-03-01T01:10:00.200Z 65.0000 -17.0000 0.0 4 0.000 0.000"
  Report {
    ..whole_report(changes),
    failed_network: "SOUTH",
    earthquakes: [cross_row(1, 0), second],
  }
}

fn expect_second_found_without_south(result: CommandResult) {
  expect report_from(result) == report_without_south(["#2 2026-03-01T01:10:00.200Z new 4 stations"])
}

test "--carry-on changes nothing if both networks answer" {
  with_first_hour(() => {
    Peers.upload([south_pick(hour_ms)])
    result = run_two_hours(each("", "--carry-on"))
    expect report_from(result) == whole_report(["#2 2026-03-01T01:10:00.000Z new 5 stations"])
  })
}

test "a run carries on without a network, and a later one catches up with it" {
  with_first_hour(() => {
    Peers.upload([south_pick(hour_ms)])
    Peers.faults["SOUTH"] = :down
    Peers.are_swapped = each(false, true)
    saved = read_file("kept/catalog.json")
    stopped = run_two_hours("")
    expect stopped.exit_code == 1
      and stopped.stdout == ""
      and read_file("kept/catalog.json") == saved

    carried = run_two_hours()
    expect_second_found_without_south(carried)
    expect carried.stderr.contains("503") and carried.stderr == stopped.stderr
    again = run_two_hours()
    expect report_from(again) == report_without_south([]) and again.stderr == carried.stderr

    Peers.faults = Map()
    Peers.pick_requests = []
    details = "gained 1 pick, 4 to 5 stations, moved 3.0 km, origin time -0.200 s"
    expect report_from(run_two_hours(""))
      == whole_report(["#2 2026-03-01T01:10:00.000Z revised {details}"])

    asked = Peers.pick_requests
      .filter(((name, _)) => name == "SOUTH")
      .map(((_, query)) => "{query["from"][11..16]} {query["to"][11..16]} {query.has("since")}")
    expect asked == ["00:00 01:00 true", "01:00 02:00 false"]
  })
}

test "a network that's back can have a silent station, which withdraws an earthquake" {
  with_first_hour(() => {
    Peers.faults["SOUTH"] = :down
    expect_second_found_without_south(run_two_hours())
    Peers.faults = Map()
    reason = "its picks no longer form an earthquake of their own"
    expect report_from(run_two_hours()) == Report {
      ..whole_report(["#2 2026-03-01T01:10:00.200Z withdrawn {reason}"]),
      earthquakes: [cross_row(1, 0)],
      leftovers: leftover_rows(cross_picks(hour_ms, ring)),
    }
  })
}

test "nothing is used from a network that fails partway, not even its stations" {
  with_first_hour(() => {
    Peers.upload([south_pick(hour_ms)])
    Peers.faults["SOUTH"] = :garbles_picks_from(after_origin(80 * 60_000))
    Peers.stations[4].elevation_m = each(0, 2000)
    expect_second_found_without_south(run_two_hours("--carry-on --window 30m"))
    expect Peers.pick_requests.count(((name, _)) => name == "SOUTH") == 1 + 3
  })
}

test "the other network may be the one that's down" {
  with_first_hour(() => {
    Peers.upload([south_pick(hour_ms)])
    Peers.faults["NORTH"] = :down
    expect report_from(run_two_hours()) == Report {
      ..whole_report([]),
      failed_network: "NORTH",
      earthquakes: [cross_row(1, 0)],
      leftovers: leftover_rows([south_pick(hour_ms)]),
    }
  })
}

test "a run can't carry on without a catalog, or without one of its networks" {
  with_first_hour(() => {
    saved = read_file("kept/catalog.json")
    faults: [Fault] = [:down, :garbles_picks_from(after_origin(0))]
    Peers.faults["SOUTH"] = faults[each(0, 1)]
    (folder, exit_code) = match each(0..3) {
      0 => {
        Peers.faults["NORTH"] = faults[each(0, 1)]
        ("kept", 1)
      }
      1 => {
        Peers.names.0 = "EAST"
        ("kept", 2)
      }
      else => ("other", 1)
    }

    result = run_two_hours(folder: folder)
    expect result.exit_code == exit_code and result.stdout == ""
    expect read_file("kept/catalog.json") == saved and read_file("other/catalog.json") is none
  })
}

test "a run can't carry on if the catalog doesn't name the missing network" {
  with_first_hour(() => {
    var damaged = saved_catalog("kept")
    north = copy damaged.bookmarks[0]
    damaged.bookmarks = List.filled(each(0, 1, 2), north)
    write_file("kept/catalog.json", json.encode(damaged))
    Peers.faults["SOUTH"] = :down
    result = run_two_hours()
    expect result.exit_code == 1 and result.stdout == ""
  })
}

test "a network that has been absent is asked for the time that was added at either end" {
  with_first_hour(() => {
    Peers.upload(cross_picks(-hour_ms, ring) + [south_pick(-hour_ms), south_pick(hour_ms)])

    // SOUTH's cursor is then past all its picks, so only a request without it brings them.
    _ = run_hour()
    three_hours = "volcano.json kept --from 2026-02-28T23:00:00Z --to 2026-03-01T02:00:00Z"
    Peers.faults["SOUTH"] = :down
    carried = run_command("{three_hours} --carry-on {each("", "--refetch")}")
    expect report_from(carried).change_kinds() == "#2 new, #3 new"

    // It's asked when it comes back, even in a run that NORTH misses.
    Peers.faults = Map.of_pairs([("NORTH", :down)])
    back = report_from(run_command("{three_hours} --carry-on"))
    expect back.failed_network == "NORTH"
    expect back.changes.count(row => row.contains("gained 1 pick, 4 to 5 stations")) == 2
  })
}

test "--refetch isn't remembered for a network that fails in that run" {
  with_first_earthquake(() => {
    // This doesn't move SOUTH's cursor, so only a request without one brings it.
    Peers.spellings[south_pick(0).id] = `"Pn"`
    Peers.faults["SOUTH"] = :down
    carried = report_from(run_command("{hour_command} --refetch --carry-on"))
    expect carried.failed_network == "SOUTH" and carried.changes == []

    Peers.faults = Map()
    expect run_hour().outline() == Outline { earthquakes: [cross_row(1, 0)] }
    expect run_hour("--refetch").outline() == Outline { leftovers: 5, changes: "#1 withdrawn" }
  })
}

test "a shared station is offline while either of its networks is absent" {
  with_first_hour(() => {
    Peers.stations.push(Station { ..Peers.stations[4], name: "NORTH.N1" })
    Peers.faults["SOUTH"] = :down
    expect_second_found_without_south(run_two_hours())
  })
}

test "an absent network's stations still count in the time that it has sent" {
  with_first_hour(() => {
    Peers.upload(cross_picks(60_000, ring))
    Peers.faults["SOUTH"] = :down
    report = report_from(run_two_hours())
    expect report.leftovers.size == 4
      and report.changes == ["#2 2026-03-01T01:10:00.200Z new 4 stations"]
  })
}

test "a catalog from before --carry-on can be carried on" {
  with_s_waves(() => {
    write_file("kept/catalog.json", catalog_without_phases)
    Peers.faults["NORTH"] = :down
    had = saved_from("NORTH")
    report = report_from(run_two_hours())
    expect report.failed_network == "NORTH" and report.changes == []
    expect saved_from("NORTH") == had
  })
}

test "a run carries on however a network fails" {
  with_first_hour(() => {
    Peers.upload([south_pick(hour_ms)])
    path: Text = each("/stations", "/picks")
    set_peer_behavior(
      "b",
      each(
        Behavior { response: :down },
        Behavior { path, response: :status(404) },
        Behavior { path, response: :stall },
        Behavior { path, response: :drop },
        Behavior { path, body: "\{\}" },
      ),
    )

    stopped = run_two_hours("")
    carried = run_two_hours()
    expect_second_found_without_south(carried)
    expect stopped.exit_code == 1 and carried.stderr == stopped.stderr
  })
}

test "whatever fails, a report is whole or says that it isn't, and a later run catches up" {
  set_time_limit(120s)
  with_first_hour(() => {
    Peers.upload([south_pick(hour_ms)])
    set_peer(each("a", "b"), :flaky(70), optional: true)
    shaky = simulate(() => run_two_hours())
    if shaky.exit_code == 0 {
      lists = Report { ..report_in(shaky.stdout), changes: [] }
      expect lists == whole_report([])
        or lists == report_without_south([])
        or lists.failed_network == "NORTH"
    }

    for peer in ["a", "b"] { set_peer(peer, :ok) }
    expect Report { ..report_from(run_two_hours("")), changes: [] } == whole_report([])
  })
}
