// The catalog stays whole through damage, crashes and runs at the same time.
import json
import tasks
import server/scenarios {
  Peers, check_all_or_nothing, main_host, read_file, run_command, set_peer, start_command,
  write_file,
}
import /src/main { command, tremors, with_tool }
import /src/picks { Pick }
import /src/samples { Source, at_ms, picks_of }
import ./fake_networks { Networks }
import ./files { saved_catalog }
import ./reports { Outline, report_in }
import ./worlds {
  cross_picks, cross_row, hour_command, run_hour, south_pick, with_cross, with_ring,
}

with scenarios
with Peers = Networks {}

// An earlier release saved this after the first run of `with_ring`, with #1.
const catalog_with_fingerprint: [u8] = embed "../../test/catalog-with-fingerprint.json"

test "a saved burst isn't searched again until it changes" {
  with_ring(() => {
    write_file("kept/catalog.json", catalog_with_fingerprint)
    var edited = saved_catalog("kept")
    edited.history.entries = []  // Any search would bring the earthquake back.
    write_file("kept/catalog.json", json.encode(edited))
    for options in ["", "--refetch"] {
      expect run_hour(options).outline() == Outline { leftovers: 5 }
    }

    Peers.upload([south_pick(10)])
    expect run_hour().outline() == Outline { earthquakes: [cross_row(2, 0)], changes: "#2 new" }
  })
}

test "a damaged catalog is left alone" {
  with_tool(() => {
    Peers.upload(picks_of(Source {}))
    _ = tremors()
    saved = read_file("kept/catalog.json") else panic("it was saved")
    (damaged, exit_code) = each(
      (copy saved.first_bytes(99), 2),
      (saved.replace(`"last_number":1`, `"last_number":0`), 3),
    )
    write_file("kept/catalog.json", damaged)
    expect run_command(command).exit_code == exit_code and read_file("kept/catalog.json") == damaged
  })
}

test "a catalog with an impossible depth or count is refused" {
  with_tool(() => {
    Peers.upload(picks_of(Source {}))
    _ = tremors()
    Peers.upload(picks_of(Source { ms: 900_000 }))
    saved = read_file("kept/catalog.json") else panic("it was saved")
    damaged = each(
      saved.replace(`"depth_m":2000`, `"depth_m":2000000`),
      saved.replace(`"last_number":1`, `"last_number":9223372036854775807`),
    )
    write_file("kept/catalog.json", damaged)
    expect run_command(command).exit_code == 3 and read_file("kept/catalog.json") == damaged
  })
}

test "a damaged count can't give a withdrawn earthquake's number to a new one" {
  with_tool(() => {
    felt = picks_of(Source {}, [0, 1, 2, 3])
    Peers.upload(felt)
    _ = tremors()
    saved = read_file("kept/catalog.json") else panic("it was saved")
    write_file("kept/catalog.json", saved.replace(`"last_number":1`, `"last_number":0`))
    Peers.upload([Pick { ..felt[0], time: at_ms(0) }] + picks_of(Source { ms: 900_000 }))
    result = run_command(command)
    expect result.stdout == "" and result.exit_code == 3
  })
}

test "no number in the catalog can crash a run" {
  set_time_limit(120s)
  with_tool(() => {
    Peers.upload(picks_of(Source {}, [0, 1, 2, 3]))
    _ = tremors("--to {at_ms(180_000)}")
    saved = read_file("kept/catalog.json") else panic("it was saved")
    Peers.upload(picks_of(Source { ms: 120_000 }) + picks_of(Source {}, each([], [4])))
    value = each(Int.min_value(), -20_000, 0, 2_000_000, Int.max_value())
    for at in 2..saved.size {
      end = saved.bytes.skip(at, ascii_set("-.0123456789"))
      if end == at or not saved.bytes[..at].ends_with(`":`) { continue }

      // Some damage is mended by the run, and the rest has to be refused.
      damaged = "{saved[..at]}{value}{saved[end..]}"
      write_file("kept/catalog.json", damaged)
      result = run_command("{command} --to {at_ms(180_000)}")
      if result.exit_code == 0 {
        expect saved_catalog("kept").history.entries.size == 2
      } else {
        expect result.exit_code is 2 | 3 and read_file("kept/catalog.json") == damaged
      }
    }
  })
}

test "changes that couldn't be printed are reported again" {
  with_tool(() => {
    Peers.upload(picks_of(Source {}))
    process = start_command(command)
    process.close_output()
    expect process.wait_for_exit(1m) == 3
    expect tremors().change_kinds() == "#1 new"
  })
}

test "a report whose catalog can't be saved is followed by a warning about its numbers" {
  with_cross(() => {
    Peers.upload(cross_picks(0))
    main_host().edit_disk(disk => { disk.free_bytes = 0 })
    result = run_command(hour_command)
    expect result.exit_code == 3 and report_in(result.stdout).change_kinds() == "#1 new"
    expect result.stderr.starts_with("tremors: can't save the catalog: ")
    expect result.stderr.ends_with("the numbers of new earthquakes in this report don't hold\n")
    expect read_file("kept/catalog.json") is none
  })
}

test "whatever fails, the catalog is the old one or the new one" {
  set_time_limit(120s)
  with_tool(() => {
    Peers.upload(picks_of(Source {}, [0, 1, 2, 3]))
    _ = tremors("--to 2027-03-01T01:00:00Z")
    Peers.upload(picks_of(Source {}, [5]))
    check_all_or_nothing("{command} --to 2027-03-01T01:00:00Z")
  })
}

test "whatever fails, some run reports the change" {
  set_time_limit(120s)
  with_tool(() => {
    Peers.upload(picks_of(Source {}, [0, 1, 2, 3]))
    _ = tremors("--to 2027-03-01T01:00:00Z")
    Peers.upload(picks_of(Source {}, [5]))
    shaky = simulate(() => run_command("{command} --to 2027-03-01T02:00:00Z"))
    next = tremors("--to 2027-03-01T02:00:00Z --picks")
    expect shaky.stdout.contains("revised") or next.change_kinds() == "#1 revised"
    expect next.picks.size == 5
  })
}

test "two runs at once take turns, so only one reports a change" {
  with_tool(() => {
    Peers.upload(picks_of(Source {}))
    set_peer("a", :slow(1s))
    reports =
      simulate(only: [], () => tasks.map_index(2, _ => tremors("--to 2027-03-01T01:00:00Z")))
    expect reports.map(report => report.change_kinds()).sorted() == ["", "#1 new"]
  })
}
