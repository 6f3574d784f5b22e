// These tests run the real main against two fake networks, on a simulated machine. Each test begins
// on 2027-03-01 at 09:00 UTC.
import random
import server/scenarios {
  Behavior, CommandResult, Peers, check_all_or_nothing, main_host, peer_address, read_file,
  run_command, set_peer, set_peer_behavior, start_command, write_file,
}
import ./end_to_end/fake_networks { Networks }
import ./end_to_end/files { saved_catalog, spoil_settings, write_settings }
import ./end_to_end/reports { Report, report_in, report_of }
import ./end_to_end/worlds {
  central_origin, central_picks, cross_picks, hour_command, run_hour, small_square, with_cross,
  with_square,
}
import ./picks { Pick }
import ./samples { Source, at_ms, picks_of, small_volcano, two_wave_volcano }

with scenarios
with Peers = Networks {}

// ## Running the tool

pub fn with_tool(scene: fn()) {
  variables: [Str] = ["NETWORK_A_URL={peer_address("a")}", "NETWORK_B_URL={peer_address("b")}"]
  scenarios.run(main, autostart: false, settings: variables, () => {
    write_settings(small_volcano())
    scene()
  })
}

pub const command = "volcano.json kept --from 2027-03-01T00:00:00Z"

pub fn tremors(options: Str = "") -> Report { report_of("{command} {options}") }

// ## Tests

test "a late upload revises one earthquake and completes another" {
  with_tool(() => {
    Peers.upload(picks_of(Source {}, [0, 1, 2, 3]) + picks_of(Source { ms: 900_000 }, [0, 1, 2, 8]))
    first = tremors()
    expect first.change_kinds() == "#1 new" and first.leftovers.size == 4
    expect tremors().change_kinds() == ""

    Peers.upload(picks_of(Source {}, [5]) + picks_of(Source { ms: 900_000 }, [5]))
    third = tremors()
    expect third.change_kinds() == "#1 revised, #2 new" and third.leftovers == []
    expect third.changes[0].contains("gained 1 pick, 4 to 5 stations")
  })
}

test "a mistake in the setup ends the run with 2" {
  with_tool(() => {
    expect run_command("volcano.json kept")
      == CommandResult { exit_code: 2, stderr: "tremors: there's no catalog yet, so give --from\n" }
    expect run_command("volcano.json kept --from 2027-03-02T00:00:00Z").exit_code == 2
    expect run_command("{command} --window 0s").exit_code == 2
    expect run_command("missing.json kept --from 2027-03-01T00:00:00Z").exit_code == 2

    spoil_settings("min_stations", "min_station")
    misspelled = run_command(command)
    expect misspelled.exit_code == 2 and misspelled.stderr.contains("min_station")
    expect read_file("kept/catalog.json") is none
  })
}

test "settings have the names in README.md, and those with a default may be left out" {
  with_tool(() => {
    required = `"latitude":65,"longitude":-17,"half_width_m":3000,"max_depth_m":3000,`
      + `"spacing_m":1000,"wave_speed_m_per_s":5000`
    (others, meant) = each(
      ("", small_volcano()),
      (`,"s_wave_speed_m_per_s":null`, small_volcano()),
      (
        `,"s_wave_speed_m_per_s":2500,"max_silent_stations":0`,
        Volcano { ..two_wave_volcano(), max_silent_stations: 0 },
      ),
    )

    // The catalog has a fingerprint of the settings that it was searched with.
    Peers.upload(picks_of(Source {}))
    write_file("by-hand.json", "\{{required}{others}\}")
    write_settings(meant)
    for (settings, folder) in [("by-hand.json", "other"), ("volcano.json", "kept")] {
      _ = report_of("{settings} {folder} --from {at_ms(0)} --to {at_ms(180_000)}")
    }

    expect saved_catalog("other") == saved_catalog("kept")
  })
}

test "only the time that's asked for is shown" {
  with_tool(() => {
    Peers.upload(picks_of(Source {}))
    _ = tremors()
    report = report_of("volcano.json kept --from {at_ms(120_000)} --to {at_ms(180_000)}")
    expect report.period == "{at_ms(120_000)} to {at_ms(180_000)}" and report.earthquakes == []
  })
}

// ### Failures

test "if a network fails, nothing is printed or saved" {
  with_tool(() => {
    _ = tremors()
    saved = read_file("kept/catalog.json")
    Peers.upload(picks_of(Source {}))
    path: Text = each("/stations", "/picks")
    set_peer_behavior(
      "b",
      each(
        Behavior { path, response: :status(503) },
        Behavior { path, response: :stall },
        Behavior { path, body: "\{\}" },
        Behavior { path, body: "<html>" },
      ),
    )

    failed = run_command(command)
    expect failed.exit_code == 1 and failed.stdout == "" and failed.stderr.contains("B's")
    expect read_file("kept/catalog.json") == saved
  })
}

test "a month is fetched from a network that fails every other request" {
  with_square(small_square, () => {
    Peers.upload(central_picks())
    options = each("", "--carry-on")
    if options != "" { _ = run_hour() }
    Peers.faults["SOUTH"] = :gives(List.filled_by(2000, i => if i % 2 == 0 { 503 } else { 200 }))
    month = "--from 2026-03-01T00:00:00Z --to 2026-03-31T00:00:00Z"
    expect report_of("volcano.json kept {month} {options}").earthquakes
      == ["#1 {central_origin} 16 0.001 0.001"]
  })
}

test "every request gets three tries, however many have failed before it" (
  seed: u32,
  is_last_refused: Bool,
) {
  // The request for the stations and each of 180 for picks fails up to twice before it succeeds.
  busy: [u16] = [429, 500, 502, 503, 504]
  var rng = random.new(seed), statuses = List<u16>()
  for _ in 0..180 {
    for _ in 0..rng.below(3) { statuses.push(busy[rng.below(busy.size)]) }
    statuses.push(200)
  }

  statuses.extend([503, 503, if is_last_refused { 503 } else { 200 }])
  with_tool(() => {
    Peers.faults["B"] = :gives(statuses)
    result = run_command("{command} --to 2027-03-01T03:00:00Z --window 1m")
    expect Peers.request_counts["B"] == statuses.size
    expect result.exit_code == if is_last_refused { 1 } else { 0 }
  })
}

test "a network that's down is asked three times for its stations" {
  with_square(small_square, () => {
    Peers.faults["SOUTH"] = :down
    expect run_command(hour_command).exit_code == 1 and Peers.request_counts["SOUTH"] == 3
  })
}

test "another network's address is refused" {
  with_tool(() => {
    _ = tremors()
    (name, message) = each(
      ("A", "both addresses lead to the network A"),
      ("C", "the catalog is for A and B, not A and C"),
    )
    set_peer_behavior("b", Behavior { body: `{"network":"` + name + `","stations":[]}` })
    expect run_command(command) == CommandResult { exit_code: 2, stderr: "tremors: {message}\n" }
  })
}

test "a damaged catalog is left alone" {
  with_tool(() => {
    Peers.upload(picks_of(Source {}))
    _ = tremors()
    saved = read_file("kept/catalog.json") else panic("it was saved")
    (damaged, exit_code) = each(
      (copy saved.first_bytes(99), 2),
      (saved.replace(`"last_number":1`, `"last_number":0`), 3),
    )
    write_file("kept/catalog.json", damaged)
    expect run_command(command).exit_code == exit_code and read_file("kept/catalog.json") == damaged
  })
}

test "a catalog with an impossible depth or count is refused" {
  with_tool(() => {
    Peers.upload(picks_of(Source {}))
    _ = tremors()
    Peers.upload(picks_of(Source { ms: 900_000 }))
    saved = read_file("kept/catalog.json") else panic("it was saved")
    damaged = each(
      saved.replace(`"depth_m":2000`, `"depth_m":2000000`),
      saved.replace(`"last_number":1`, `"last_number":9223372036854775807`),
    )
    write_file("kept/catalog.json", damaged)
    expect run_command(command).exit_code == 3 and read_file("kept/catalog.json") == damaged
  })
}

test "a damaged count can't give a withdrawn earthquake's number to a new one" {
  with_tool(() => {
    felt = picks_of(Source {}, [0, 1, 2, 3])
    Peers.upload(felt)
    _ = tremors()
    saved = read_file("kept/catalog.json") else panic("it was saved")
    write_file("kept/catalog.json", saved.replace(`"last_number":1`, `"last_number":0`))
    Peers.upload([Pick { ..felt[0], time: at_ms(0) }] + picks_of(Source { ms: 900_000 }))
    result = run_command(command)
    expect result.stdout == "" and result.exit_code == 3
  })
}

test "no number in the catalog can crash a run" {
  set_time_limit(120s)
  with_tool(() => {
    Peers.upload(picks_of(Source {}, [0, 1, 2, 3]))
    _ = tremors("--to {at_ms(180_000)}")
    saved = read_file("kept/catalog.json") else panic("it was saved")
    Peers.upload(picks_of(Source { ms: 120_000 }) + picks_of(Source {}, each([], [4])))
    value = each(Int.min_value(), -20_000, 0, 2_000_000, Int.max_value())
    for at in 2..saved.size {
      end = saved.bytes.skip(at, ascii_set("-.0123456789"))
      if end == at or not saved.bytes[..at].ends_with(`":`) { continue }

      // Some damage is mended by the run, and the rest has to be refused.
      damaged = "{saved[..at]}{value}{saved[end..]}"
      write_file("kept/catalog.json", damaged)
      result = run_command("{command} --to {at_ms(180_000)}")
      if result.exit_code == 0 {
        expect saved_catalog("kept").history.entries.size == 2
      } else {
        expect result.exit_code is 2 | 3 and read_file("kept/catalog.json") == damaged
      }
    }
  })
}

test "changes that couldn't be printed are reported again" {
  with_tool(() => {
    Peers.upload(picks_of(Source {}))
    process = start_command(command)
    process.close_output()
    expect process.wait_for_exit(1m) == 3
    expect tremors().change_kinds() == "#1 new"
  })
}

test "a report whose catalog can't be saved is followed by a warning about its numbers" {
  with_cross(() => {
    Peers.upload(cross_picks(0))
    main_host().edit_disk(disk => { disk.free_bytes = 0 })
    result = run_command(hour_command)
    expect result.exit_code == 3 and report_in(result.stdout).change_kinds() == "#1 new"
    expect result.stderr.starts_with("tremors: can't save the catalog: ")
    expect result.stderr.ends_with("the numbers of new earthquakes in this report don't hold\n")
    expect read_file("kept/catalog.json") is none
  })
}

test "whatever fails, the catalog is the old one or the new one" {
  set_time_limit(120s)
  with_tool(() => {
    Peers.upload(picks_of(Source {}, [0, 1, 2, 3]))
    _ = tremors("--to 2027-03-01T01:00:00Z")
    Peers.upload(picks_of(Source {}, [5]))
    check_all_or_nothing("{command} --to 2027-03-01T01:00:00Z")
  })
}

test "whatever fails, some run reports the change" {
  set_time_limit(120s)
  with_tool(() => {
    Peers.upload(picks_of(Source {}, [0, 1, 2, 3]))
    _ = tremors("--to 2027-03-01T01:00:00Z")
    Peers.upload(picks_of(Source {}, [5]))
    shaky = simulate(() => run_command("{command} --to 2027-03-01T02:00:00Z"))
    next = tremors("--to 2027-03-01T02:00:00Z --picks")
    expect shaky.stdout.contains("revised") or next.change_kinds() == "#1 revised"
    expect next.picks.size == 5
  })
}

test "two runs at once take turns, so only one reports a change" {
  with_tool(() => {
    Peers.upload(picks_of(Source {}))
    set_peer("a", :slow(1s))
    reports =
      simulate(only: [], () => tasks.map_index(2, _ => tremors("--to 2027-03-01T01:00:00Z")))
    expect reports.map(report => report.change_kinds()).sorted() == ["", "#1 new"]
  })
}
