// These tests, and those in end_to_end/, run the real main against two fake networks, on a
// simulated machine. Each test begins on 2027-03-01 at 09:00 UTC.
import server/scenarios {
  CommandResult, Peers, main_host, peer_address, read_file, run_command, write_file,
}
import ./end_to_end/fake_networks { Networks }
import ./end_to_end/files { saved_catalog, spoil_settings, write_settings }
import ./end_to_end/reports { Report, report_of }
import ./samples { Source, at_ms, picks_of, small_volcano, two_wave_volcano }

with scenarios
with Peers = Networks {}

// The networks are named A and B, and list the stations of the small volcano.
pub fn with_tool(scene: fn()) {
  variables: [Str] = ["NETWORK_A_URL={peer_address("a")}", "NETWORK_B_URL={peer_address("b")}"]
  scenarios.run(main, autostart: false, settings: variables, () => {
    write_settings(small_volcano())
    scene()
  })
}

pub const command = "volcano.json kept --from 2027-03-01T00:00:00Z"

pub fn tremors(options: Str = "") -> Report { report_of("{command} {options}") }

test "a late upload revises one earthquake and completes another" {
  with_tool(() => {
    Peers.upload(picks_of(Source {}, [0, 1, 2, 3]) + picks_of(Source { ms: 900_000 }, [0, 1, 2, 8]))
    first = tremors()
    expect first.change_kinds() == "#1 new" and first.leftovers.size == 4
    expect tremors().change_kinds() == ""

    Peers.upload(picks_of(Source {}, [5]) + picks_of(Source { ms: 900_000 }, [5]))
    third = tremors()
    expect third.change_kinds() == "#1 revised, #2 new" and third.leftovers == []
    expect third.changes[0].contains("gained 1 pick, 4 to 5 stations")
  })
}

test "a mistake in the setup ends the run with 2" {
  with_tool(() => {
    expect run_command("volcano.json kept")
      == CommandResult { exit_code: 2, stderr: "tremors: there's no catalog yet, so give --from\n" }
    expect run_command("volcano.json kept --from 2027-03-02T00:00:00Z").exit_code == 2
    expect run_command("{command} --window 0s").exit_code == 2
    expect run_command("missing.json kept --from 2027-03-01T00:00:00Z").exit_code == 2

    spoil_settings("min_stations", "min_station")
    misspelled = run_command(command)
    expect misspelled.exit_code == 2 and misspelled.stderr.contains("min_station")
    expect read_file("kept/catalog.json") is none
  })
}

test "a run that lacks an address asks for nothing, and makes no folder" {
  variables: [Str] = ["NETWORK_A_URL={peer_address("a")}"]
  scenarios.run(main, autostart: false, settings: variables, () => {
    write_settings(small_volcano())
    expect run_command(command)
      == CommandResult { exit_code: 2, stderr: "tremors: NETWORK_B_URL isn't set\n" }
    expect Peers.request_counts.is_empty()
    expect not main_host().edit_disk(disk => disk.is_folder("kept"))
  })
}

test "settings have the names in README.md, and those with a default may be left out" {
  with_tool(() => {
    required = `"latitude":65,"longitude":-17,"half_width_m":3000,"max_depth_m":3000,`
      + `"spacing_m":1000,"wave_speed_m_per_s":5000`
    (others, meant) = each(
      ("", small_volcano()),
      (`,"s_wave_speed_m_per_s":null`, small_volcano()),
      (
        `,"s_wave_speed_m_per_s":2500,"max_silent_stations":0`,
        Volcano { ..two_wave_volcano(), max_silent_stations: 0 },
      ),
    )

    // The catalog has a fingerprint of the settings that it was searched with.
    Peers.upload(picks_of(Source {}))
    write_file("by-hand.json", "\{{required}{others}\}")
    write_settings(meant)
    for (settings, folder) in [("by-hand.json", "other"), ("volcano.json", "kept")] {
      _ = report_of("{settings} {folder} --from {at_ms(0)} --to {at_ms(180_000)}")
    }

    expect saved_catalog("other") == saved_catalog("kept")
  })
}

test "only the time that's asked for is shown" {
  with_tool(() => {
    Peers.upload(picks_of(Source {}))
    _ = tremors()
    report = report_of("volcano.json kept --from {at_ms(120_000)} --to {at_ms(180_000)}")
    expect report.period == "{at_ms(120_000)} to {at_ms(180_000)}" and report.earthquakes == []
  })
}
