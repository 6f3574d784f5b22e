// These tests run the real main against two fake networks, on a simulated machine. Each test begins
// on 2027-03-01 at 09:00 UTC.
import random
import server/scenarios {
  Behavior, CommandResult, Peers, check_all_or_nothing, main_host, peer_address, read_file,
  run_command, set_peer, set_peer_behavior, start_command, write_file,
}
import ./end_to_end/fake_networks { Fault, Networks }
import ./end_to_end/files { saved_catalog, saved_from, spoil_settings, write_settings }
import ./end_to_end/reports { Outline, Report, leftover_rows, report_from, report_in, report_of }
import ./end_to_end/worlds {
  after_origin, catalog_without_phases, central_origin, central_picks, cross_picks, cross_row,
  hour_command, large_square, ring, run_hour, small_square, south_pick, square_picks, wide_volcano,
  with_cross, with_ring, with_s_waves, with_square,
}
import ./picks { Pick }
import ./samples { Source, at_ms, picks_of, small_volcano, two_wave_volcano }
import ./stations { Station }

with scenarios
with Peers = Networks {}

// ## Running the tool

pub fn with_tool(scene: fn()) {
  variables: [Str] = ["NETWORK_A_URL={peer_address("a")}", "NETWORK_B_URL={peer_address("b")}"]
  scenarios.run(main, autostart: false, settings: variables, () => {
    write_settings(small_volcano())
    scene()
  })
}

pub const command = "volcano.json kept --from 2027-03-01T00:00:00Z"

pub fn tremors(options: Str = "") -> Report { report_of("{command} {options}") }

// ## Tests

test "a late upload revises one earthquake and completes another" {
  with_tool(() => {
    Peers.upload(picks_of(Source {}, [0, 1, 2, 3]) + picks_of(Source { ms: 900_000 }, [0, 1, 2, 8]))
    first = tremors()
    expect first.change_kinds() == "#1 new" and first.leftovers.size == 4
    expect tremors().change_kinds() == ""

    Peers.upload(picks_of(Source {}, [5]) + picks_of(Source { ms: 900_000 }, [5]))
    third = tremors()
    expect third.change_kinds() == "#1 revised, #2 new" and third.leftovers == []
    expect third.changes[0].contains("gained 1 pick, 4 to 5 stations")
  })
}

test "a mistake in the setup ends the run with 2" {
  with_tool(() => {
    expect run_command("volcano.json kept")
      == CommandResult { exit_code: 2, stderr: "tremors: there's no catalog yet, so give --from\n" }
    expect run_command("volcano.json kept --from 2027-03-02T00:00:00Z").exit_code == 2
    expect run_command("{command} --window 0s").exit_code == 2
    expect run_command("missing.json kept --from 2027-03-01T00:00:00Z").exit_code == 2

    spoil_settings("min_stations", "min_station")
    misspelled = run_command(command)
    expect misspelled.exit_code == 2 and misspelled.stderr.contains("min_station")
    expect read_file("kept/catalog.json") is none
  })
}

test "settings have the names in README.md, and those with a default may be left out" {
  with_tool(() => {
    required = `"latitude":65,"longitude":-17,"half_width_m":3000,"max_depth_m":3000,`
      + `"spacing_m":1000,"wave_speed_m_per_s":5000`
    (others, meant) = each(
      ("", small_volcano()),
      (`,"s_wave_speed_m_per_s":null`, small_volcano()),
      (
        `,"s_wave_speed_m_per_s":2500,"max_silent_stations":0`,
        Volcano { ..two_wave_volcano(), max_silent_stations: 0 },
      ),
    )

    // The catalog has a fingerprint of the settings that it was searched with.
    Peers.upload(picks_of(Source {}))
    write_file("by-hand.json", "\{{required}{others}\}")
    write_settings(meant)
    for (settings, folder) in [("by-hand.json", "other"), ("volcano.json", "kept")] {
      _ = report_of("{settings} {folder} --from {at_ms(0)} --to {at_ms(180_000)}")
    }

    expect saved_catalog("other") == saved_catalog("kept")
  })
}

test "only the time that's asked for is shown" {
  with_tool(() => {
    Peers.upload(picks_of(Source {}))
    _ = tremors()
    report = report_of("volcano.json kept --from {at_ms(120_000)} --to {at_ms(180_000)}")
    expect report.period == "{at_ms(120_000)} to {at_ms(180_000)}" and report.earthquakes == []
  })
}

// ### Holding earthquakes back

fn is_late(pick: Pick) -> Bool { ["NORTH.B2", "NORTH.B3", "NORTH.C2"].has(pick.station) }

fn prompt_picks() -> List<Pick> { central_picks().filter(pick => not is_late(pick)) }

fn late_picks() -> List<Pick> { central_picks().filter(pick => is_late(pick)) }

test "an earthquake is held back whole until its nearest stations have uploaded" {
  with_square(small_square, () => {
    Peers.upload(prompt_picks())
    expect run_hour().outline() == Outline { leftovers: 13 }
    Peers.upload(late_picks())
    expect run_hour().outline()
      == Outline { earthquakes: ["#1 {central_origin} 16 0.001 0.001"], changes: "#1 new" }
  })
}

test "it's listed without them if more may be silent, or one is offline" {
  with_square(small_square, () => {
    Peers.upload(prompt_picks())
    silent = if each(true, false) {
      write_settings(Volcano { ..wide_volcano(), max_silent_stations: 3 })
      "NORTH.B2 NORTH.B3 NORTH.C2"
    } else {
      Peers.stations[5].online = []
      "NORTH.B3 NORTH.C2"
    }

    expect run_hour().outline() == Outline {
      earthquakes: ["#1 {central_origin} 13 0.001 0.001 silent: {silent}"],
      changes: "#1 new",
    }
  })
}

// A release that looked for places with fewer silent stations saved this, with `prompt_picks` as
// #1 and #2.
const catalog_with_split: [u8] = embed "../test/catalog-with-split.json"

test "the saved parts of a split earthquake are withdrawn by the next run" {
  with_square(small_square, () => {
    Peers.upload(prompt_picks())
    write_file("kept/catalog.json", catalog_with_split)
    expect run_hour().outline() == Outline { leftovers: 13, changes: "#1 withdrawn, #2 withdrawn" }
    Peers.upload(late_picks())
    expect run_hour().outline()
      == Outline { earthquakes: ["#3 {central_origin} 16 0.001 0.001"], changes: "#3 new" }
  })
}

test "the picks of an earthquake that's held back go to no other" {
  with_square(small_square, () => {
    Peers.upload(prompt_picks())
    Peers.upload(central_picks()
      .map(pick => Pick { ..pick, id: "{pick.id}+3", time: pick.time + 3s }))
    report = run_hour()
    expect report.earthquakes == ["#1 2026-03-01T00:10:02.999Z 65.0000 -17.0000 2.0 16 0.001 0.001"]
    expect report.leftovers == leftover_rows(prompt_picks())
  })
}

test "an earthquake east of the grid is held back until the grid is made larger" {
  with_square(large_square, () => {
    Peers.upload(square_picks([
      [6804, 5343, 4089, 3287],
      [6160, 4502, 2912, 1609],
      [6149, 4494, 2908, 1608],
      [6774, 5324, 4080, 3286],
    ]))
    expect run_hour().outline() == Outline { leftovers: 16 }

    write_settings(Volcano { ..wide_volcano(), half_width_m: 30_000 })
    expect run_hour().outline() == Outline {
      earthquakes: ["#1 2026-03-01T00:09:59.982Z 65.0000 -16.5972 5.0 16 0.005 0.012"],
      changes: "#1 new",
    }
  })
}

test "a deep earthquake north of the grid is held back, or listed at the edge" {
  with_square(large_square, () => {
    Peers.upload(square_picks([
      [8366, 8009, 8009, 8366],
      [6737, 6289, 6289, 6737],
      [5383, 4813, 4813, 5383],
      [4557, 3869, 3869, 4557],
    ]))
    expect run_hour().outline() == Outline { leftovers: 16 }

    write_settings(Volcano { ..wide_volcano(), max_silent_stations: 4 })
    notes = "at the grid's edge; silent: NORTH.C2 NORTH.C3 NORTH.D1 NORTH.D4"
    expect run_hour().outline() == Outline {
      earthquakes: ["#1 2026-03-01T00:10:02.723Z 65.1076 -17.0000 0.0 12 0.151 0.258 {notes}"],
      leftovers: 4,
      changes: "#1 new",
    }
  })
}

// ### Carrying on

const hour_ms = 3_600_000

// A run has found #1 in the first hour, and NORTH has since uploaded its picks of the same shaking
// an hour later.
fn with_first_hour(scene: fn()) {
  with_ring(() => {
    expect run_hour().earthquakes == [cross_row(1, 0)]
    Peers.upload(cross_picks(hour_ms, ring))
    scene()
  })
}

fn run_two_hours(options: Str = "--carry-on", folder: Str = "kept") -> CommandResult {
  run_command(
    "volcano.json {folder} --from 2026-03-01T00:00:00Z --to 2026-03-01T02:00:00Z {options}"
  )
}

// The report of those two hours, if both networks have sent their picks of both earthquakes.
fn whole_report(changes: List<Text>) -> Report {
  Report {
    period: "2026-03-01T00:00:00.000Z to 2026-03-01T02:00:00.000Z",
    earthquakes: [cross_row(1, 0), cross_row(2, hour_ms)],
    changes,
  }
}

fn report_without_south(changes: List<Text>) -> Report {
  second = "#2 2026-03-01T01:10:00.200Z 65.0000 -17.0000 0.0 4 0.000 0.000"
  Report {
    ..whole_report(changes),
    failed_network: "SOUTH",
    earthquakes: [cross_row(1, 0), second],
  }
}

fn expect_second_found_without_south(result: CommandResult) {
  expect report_from(result) == report_without_south(["#2 2026-03-01T01:10:00.200Z new 4 stations"])
}

test "--carry-on changes nothing if both networks answer" {
  with_first_hour(() => {
    Peers.upload([south_pick(hour_ms)])
    result = run_two_hours(each("", "--carry-on"))
    expect report_from(result) == whole_report(["#2 2026-03-01T01:10:00.000Z new 5 stations"])
  })
}

test "a run carries on without a network, and a later one catches up with it" {
  with_first_hour(() => {
    Peers.upload([south_pick(hour_ms)])
    Peers.faults["SOUTH"] = :down
    Peers.are_swapped = each(false, true)
    saved = read_file("kept/catalog.json")
    stopped = run_two_hours("")
    expect stopped.exit_code == 1
      and stopped.stdout == ""
      and read_file("kept/catalog.json") == saved

    carried = run_two_hours()
    expect_second_found_without_south(carried)
    expect carried.stderr.contains("503") and carried.stderr == stopped.stderr
    again = run_two_hours()
    expect report_from(again) == report_without_south([]) and again.stderr == carried.stderr

    Peers.faults = Map()
    Peers.pick_requests = []
    details = "gained 1 pick, 4 to 5 stations, moved 3.0 km, origin time -0.200 s"
    expect report_from(run_two_hours(""))
      == whole_report(["#2 2026-03-01T01:10:00.000Z revised {details}"])

    asked = Peers.pick_requests
      .filter(((name, _)) => name == "SOUTH")
      .map(((_, query)) => "{query["from"][11..16]} {query["to"][11..16]} {query.has("since")}")
    expect asked == ["00:00 01:00 true", "01:00 02:00 false"]
  })
}

test "a network that's back can have a silent station, which withdraws an earthquake" {
  with_first_hour(() => {
    Peers.faults["SOUTH"] = :down
    expect_second_found_without_south(run_two_hours())
    Peers.faults = Map()
    reason = "its picks no longer form an earthquake of their own"
    expect report_from(run_two_hours()) == Report {
      ..whole_report(["#2 2026-03-01T01:10:00.200Z withdrawn {reason}"]),
      earthquakes: [cross_row(1, 0)],
      leftovers: leftover_rows(cross_picks(hour_ms, ring)),
    }
  })
}

test "nothing is used from a network that fails partway, not even its stations" {
  with_first_hour(() => {
    Peers.upload([south_pick(hour_ms)])
    Peers.faults["SOUTH"] = :garbles_picks_from(after_origin(80 * 60_000))
    Peers.stations[4].elevation_m = each(0, 2000)
    expect_second_found_without_south(run_two_hours("--carry-on --window 30m"))
    expect Peers.pick_requests.count(((name, _)) => name == "SOUTH") == 1 + 3
  })
}

test "the other network may be the one that's down" {
  with_first_hour(() => {
    Peers.upload([south_pick(hour_ms)])
    Peers.faults["NORTH"] = :down
    expect report_from(run_two_hours()) == Report {
      ..whole_report([]),
      failed_network: "NORTH",
      earthquakes: [cross_row(1, 0)],
      leftovers: leftover_rows([south_pick(hour_ms)]),
    }
  })
}

test "a run can't carry on without a catalog, or without one of its networks" {
  with_first_hour(() => {
    saved = read_file("kept/catalog.json")
    faults: [Fault] = [:down, :garbles_picks_from(after_origin(0))]
    Peers.faults["SOUTH"] = faults[each(0, 1)]
    (folder, exit_code) = match each(0..3) {
      0 => {
        Peers.faults["NORTH"] = faults[each(0, 1)]
        ("kept", 1)
      }
      1 => {
        Peers.names.0 = "EAST"
        ("kept", 2)
      }
      else => ("other", 1)
    }

    result = run_two_hours(folder: folder)
    expect result.exit_code == exit_code and result.stdout == ""
    expect read_file("kept/catalog.json") == saved and read_file("other/catalog.json") is none
  })
}

test "a run can't carry on if the catalog doesn't name the missing network" {
  with_first_hour(() => {
    var damaged = saved_catalog("kept")
    north = copy damaged.bookmarks[0]
    damaged.bookmarks = List.filled(each(0, 1, 2), north)
    write_file("kept/catalog.json", json.encode(damaged))
    Peers.faults["SOUTH"] = :down
    result = run_two_hours()
    expect result.exit_code == 1 and result.stdout == ""
  })
}

test "a network that has been absent is asked for the time that was added at either end" {
  with_first_hour(() => {
    Peers.upload(cross_picks(-hour_ms, ring) + [south_pick(-hour_ms), south_pick(hour_ms)])

    // SOUTH's cursor is then past all its picks, so only a request without it brings them.
    _ = run_hour()
    three_hours = "volcano.json kept --from 2026-02-28T23:00:00Z --to 2026-03-01T02:00:00Z"
    Peers.faults["SOUTH"] = :down
    carried = run_command("{three_hours} --carry-on {each("", "--refetch")}")
    expect report_from(carried).change_kinds() == "#2 new, #3 new"

    // It's asked when it comes back, even in a run that NORTH misses.
    Peers.faults = Map.of_pairs([("NORTH", :down)])
    back = report_from(run_command("{three_hours} --carry-on"))
    expect back.failed_network == "NORTH"
    expect back.changes.count(row => row.contains("gained 1 pick, 4 to 5 stations")) == 2
  })
}

test "a shared station is offline while either of its networks is absent" {
  with_first_hour(() => {
    Peers.stations.push(Station { ..Peers.stations[4], name: "NORTH.N1" })
    Peers.faults["SOUTH"] = :down
    expect_second_found_without_south(run_two_hours())
  })
}

test "an absent network's stations still count in the time that it has sent" {
  with_first_hour(() => {
    Peers.upload(cross_picks(60_000, ring))
    Peers.faults["SOUTH"] = :down
    report = report_from(run_two_hours())
    expect report.leftovers.size == 4
      and report.changes == ["#2 2026-03-01T01:10:00.200Z new 4 stations"]
  })
}

test "a catalog from before --carry-on can be carried on" {
  with_s_waves(() => {
    write_file("kept/catalog.json", catalog_without_phases)
    Peers.faults["NORTH"] = :down
    had = saved_from("NORTH")
    report = report_from(run_two_hours())
    expect report.failed_network == "NORTH" and report.changes == []
    expect saved_from("NORTH") == had
  })
}

test "a run carries on however a network fails" {
  with_first_hour(() => {
    Peers.upload([south_pick(hour_ms)])
    path: Text = each("/stations", "/picks")
    set_peer_behavior(
      "b",
      each(
        Behavior { response: :down },
        Behavior { path, response: :status(404) },
        Behavior { path, response: :stall },
        Behavior { path, response: :drop },
        Behavior { path, body: "\{\}" },
      ),
    )

    stopped = run_two_hours("")
    carried = run_two_hours()
    expect_second_found_without_south(carried)
    expect stopped.exit_code == 1 and carried.stderr == stopped.stderr
  })
}

test "whatever fails, a report is whole or says that it isn't, and a later run catches up" {
  set_time_limit(120s)
  with_first_hour(() => {
    Peers.upload([south_pick(hour_ms)])
    set_peer(each("a", "b"), :flaky(70), optional: true)
    shaky = simulate(() => run_two_hours())
    if shaky.exit_code == 0 {
      lists = Report { ..report_in(shaky.stdout), changes: [] }
      expect lists == whole_report([])
        or lists == report_without_south([])
        or lists.failed_network == "NORTH"
    }

    for peer in ["a", "b"] { set_peer(peer, :ok) }
    expect Report { ..report_from(run_two_hours("")), changes: [] } == whole_report([])
  })
}

// ### Failures

test "if a network fails, nothing is printed or saved" {
  with_tool(() => {
    _ = tremors()
    saved = read_file("kept/catalog.json")
    Peers.upload(picks_of(Source {}))
    path: Text = each("/stations", "/picks")
    set_peer_behavior(
      "b",
      each(
        Behavior { path, response: :status(503) },
        Behavior { path, response: :stall },
        Behavior { path, body: "\{\}" },
        Behavior { path, body: "<html>" },
      ),
    )

    failed = run_command(command)
    expect failed.exit_code == 1 and failed.stdout == "" and failed.stderr.contains("B's")
    expect read_file("kept/catalog.json") == saved
  })
}

test "a month is fetched from a network that fails every other request" {
  with_square(small_square, () => {
    Peers.upload(central_picks())
    options = each("", "--carry-on")
    if options != "" { _ = run_hour() }
    Peers.faults["SOUTH"] = :gives(List.filled_by(2000, i => if i % 2 == 0 { 503 } else { 200 }))
    month = "--from 2026-03-01T00:00:00Z --to 2026-03-31T00:00:00Z"
    expect report_of("volcano.json kept {month} {options}").earthquakes
      == ["#1 {central_origin} 16 0.001 0.001"]
  })
}

test "every request gets three tries, however many have failed before it" (
  seed: u32,
  is_last_refused: Bool,
) {
  // The request for the stations and each of 180 for picks fails up to twice before it succeeds.
  busy: [u16] = [429, 500, 502, 503, 504]
  var rng = random.new(seed), statuses = List<u16>()
  for _ in 0..180 {
    for _ in 0..rng.below(3) { statuses.push(busy[rng.below(busy.size)]) }
    statuses.push(200)
  }

  statuses.extend([503, 503, if is_last_refused { 503 } else { 200 }])
  with_tool(() => {
    Peers.faults["B"] = :gives(statuses)
    result = run_command("{command} --to 2027-03-01T03:00:00Z --window 1m")
    expect Peers.request_counts["B"] == statuses.size
    expect result.exit_code == if is_last_refused { 1 } else { 0 }
  })
}

test "a network that's down is asked three times for its stations" {
  with_square(small_square, () => {
    Peers.faults["SOUTH"] = :down
    expect run_command(hour_command).exit_code == 1 and Peers.request_counts["SOUTH"] == 3
  })
}

test "another network's address is refused" {
  with_tool(() => {
    _ = tremors()
    (name, message) = each(
      ("A", "both addresses lead to the network A"),
      ("C", "the catalog is for A and B, not A and C"),
    )
    set_peer_behavior("b", Behavior { body: `{"network":"` + name + `","stations":[]}` })
    expect run_command(command) == CommandResult { exit_code: 2, stderr: "tremors: {message}\n" }
  })
}

test "a damaged catalog is left alone" {
  with_tool(() => {
    Peers.upload(picks_of(Source {}))
    _ = tremors()
    saved = read_file("kept/catalog.json") else panic("it was saved")
    (damaged, exit_code) = each(
      (copy saved.first_bytes(99), 2),
      (saved.replace(`"last_number":1`, `"last_number":0`), 3),
    )
    write_file("kept/catalog.json", damaged)
    expect run_command(command).exit_code == exit_code and read_file("kept/catalog.json") == damaged
  })
}

test "a catalog with an impossible depth or count is refused" {
  with_tool(() => {
    Peers.upload(picks_of(Source {}))
    _ = tremors()
    Peers.upload(picks_of(Source { ms: 900_000 }))
    saved = read_file("kept/catalog.json") else panic("it was saved")
    damaged = each(
      saved.replace(`"depth_m":2000`, `"depth_m":2000000`),
      saved.replace(`"last_number":1`, `"last_number":9223372036854775807`),
    )
    write_file("kept/catalog.json", damaged)
    expect run_command(command).exit_code == 3 and read_file("kept/catalog.json") == damaged
  })
}

test "a damaged count can't give a withdrawn earthquake's number to a new one" {
  with_tool(() => {
    felt = picks_of(Source {}, [0, 1, 2, 3])
    Peers.upload(felt)
    _ = tremors()
    saved = read_file("kept/catalog.json") else panic("it was saved")
    write_file("kept/catalog.json", saved.replace(`"last_number":1`, `"last_number":0`))
    Peers.upload([Pick { ..felt[0], time: at_ms(0) }] + picks_of(Source { ms: 900_000 }))
    result = run_command(command)
    expect result.stdout == "" and result.exit_code == 3
  })
}

test "no number in the catalog can crash a run" {
  set_time_limit(120s)
  with_tool(() => {
    Peers.upload(picks_of(Source {}, [0, 1, 2, 3]))
    _ = tremors("--to {at_ms(180_000)}")
    saved = read_file("kept/catalog.json") else panic("it was saved")
    Peers.upload(picks_of(Source { ms: 120_000 }) + picks_of(Source {}, each([], [4])))
    value = each(Int.min_value(), -20_000, 0, 2_000_000, Int.max_value())
    for at in 2..saved.size {
      end = saved.bytes.skip(at, ascii_set("-.0123456789"))
      if end == at or not saved.bytes[..at].ends_with(`":`) { continue }

      // Some damage is mended by the run, and the rest has to be refused.
      damaged = "{saved[..at]}{value}{saved[end..]}"
      write_file("kept/catalog.json", damaged)
      result = run_command("{command} --to {at_ms(180_000)}")
      if result.exit_code == 0 {
        expect saved_catalog("kept").history.entries.size == 2
      } else {
        expect result.exit_code is 2 | 3 and read_file("kept/catalog.json") == damaged
      }
    }
  })
}

test "changes that couldn't be printed are reported again" {
  with_tool(() => {
    Peers.upload(picks_of(Source {}))
    process = start_command(command)
    process.close_output()
    expect process.wait_for_exit(1m) == 3
    expect tremors().change_kinds() == "#1 new"
  })
}

test "a report whose catalog can't be saved is followed by a warning about its numbers" {
  with_cross(() => {
    Peers.upload(cross_picks(0))
    main_host().edit_disk(disk => { disk.free_bytes = 0 })
    result = run_command(hour_command)
    expect result.exit_code == 3 and report_in(result.stdout).change_kinds() == "#1 new"
    expect result.stderr.starts_with("tremors: can't save the catalog: ")
    expect result.stderr.ends_with("the numbers of new earthquakes in this report don't hold\n")
    expect read_file("kept/catalog.json") is none
  })
}

test "whatever fails, the catalog is the old one or the new one" {
  set_time_limit(120s)
  with_tool(() => {
    Peers.upload(picks_of(Source {}, [0, 1, 2, 3]))
    _ = tremors("--to 2027-03-01T01:00:00Z")
    Peers.upload(picks_of(Source {}, [5]))
    check_all_or_nothing("{command} --to 2027-03-01T01:00:00Z")
  })
}

test "whatever fails, some run reports the change" {
  set_time_limit(120s)
  with_tool(() => {
    Peers.upload(picks_of(Source {}, [0, 1, 2, 3]))
    _ = tremors("--to 2027-03-01T01:00:00Z")
    Peers.upload(picks_of(Source {}, [5]))
    shaky = simulate(() => run_command("{command} --to 2027-03-01T02:00:00Z"))
    next = tremors("--to 2027-03-01T02:00:00Z --picks")
    expect shaky.stdout.contains("revised") or next.change_kinds() == "#1 revised"
    expect next.picks.size == 5
  })
}

test "two runs at once take turns, so only one reports a change" {
  with_tool(() => {
    Peers.upload(picks_of(Source {}))
    set_peer("a", :slow(1s))
    reports =
      simulate(only: [], () => tasks.map_index(2, _ => tremors("--to 2027-03-01T01:00:00Z")))
    expect reports.map(report => report.change_kinds()).sorted() == ["", "#1 new"]
  })
}
