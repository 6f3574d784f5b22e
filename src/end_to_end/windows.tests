// What a run fetches, and what late uploads and outages do to the list.
import tasks
import server/scenarios { Behavior, Peers, checkpoint, run_command, set_peer, set_peer_behavior }
import /src/main { tremors, with_tool }
import /src/picks { Pick }
import /src/samples { Cut, Source, all_stations, at_ms, picks_of }
import ./fake_networks { Networks }
import ./files { saved_catalog }
import ./reports { Outline, report_of }
import ./worlds { cross_row, hour_command, run_hour, south_pick, with_first_earthquake }

with scenarios
with Peers = Networks {}

test "the future never counts as fetched" {
  with_tool(() => {
    _ = tremors("--to 2027-03-02T00:00:00Z")
    expect saved_catalog("kept").seen.fetched.to <= Clock.now()
  })
}

test "no pick is lost where a run would start or end inside a millisecond" {
  with_tool(() => {
    Peers.upload([Pick { id: "A/1", station: "A.ASK", time: at_ms(60_000) + 700us }])
    (from, to) = each((at_ms(0), at_ms(60_000) + 500us), (at_ms(60_000) + 500us, at_ms(180_000)))
    expect run_command("volcano.json kept --from {from} --to {to}").exit_code == 0
    expect tremors("--to 2027-03-01T00:03:00Z").leftovers.size == 1
  })
}

test "an earthquake appears once, wherever a window ends" (cut: Cut) {
  with_tool(() => {
    Peers.upload(picks_of(Source {}))
    report = tremors("--to 2027-03-01T00:03:00Z --picks --window {cut}ms")
    expect report.change_kinds() == "#1 new" and report.picks.size == 10 and report.leftovers == []
  })
}

test "no pick is lost where a window would end inside a millisecond" {
  with_tool(() => {
    time = at_ms(60_000) + each(0us, 400us, 700us)
    Peers.upload([Pick { id: "A/1", station: "A.ASK", time }])
    expect tremors("--to 2027-03-01T00:03:00Z --window 60000500us").leftovers.size == 1
  })
}

test "an earthquake appears once, wherever a run ends" (cut: Cut, starts_with_later_part: Bool) {
  with_tool(() => {
    Peers.upload(picks_of(Source {}))
    part = if starts_with_later_part {
      "--from {at_ms(cut)} --to {at_ms(180_000)}"
    } else {
      "--from {at_ms(0)} --to {at_ms(cut)}"
    }

    expect run_command("volcano.json kept {part}").exit_code == 0

    report = tremors("--to 2027-03-01T00:03:00Z --picks")
    expect report.earthquakes.size == 1 and report.picks.size == 10
    expect ["", "#1 new", "#1 revised"].has(report.change_kinds())
  })
}

test "an earthquake that spans two runs' times is listed by the run that finds it" {
  with_tool(() => {
    // The shaking has only reached three stations by the time that the first run ends.
    Peers.upload(picks_of(Source {}))
    first = tremors("--to {at_ms(61_000)} --picks")
    second = report_of("volcano.json kept --from {at_ms(61_000)} --to {at_ms(180_000)} --picks")
    expect first.changes == [] and second.change_kinds() == "#1 new"
    expect (second.earthquakes + second.outside).count(row => row.contains("65.0090 -17.0212")) == 1
    expect second.picks.size == 10
  })
}

test "an outage that's reported late brings back an earthquake, and its denial withdraws it" {
  with_tool(() => {
    Peers.upload(picks_of(Source {}, [4, 5, 6, 7]))
    expect tremors().change_kinds() == ""
    Peers.lose_power([0, 1])
    expect tremors().change_kinds() == "#1 new"
    Peers.stations = all_stations()
    expect tremors().change_kinds() == "#1 withdrawn"
  })
}

test "a change in the silent note alone is no change to the list" {
  with_tool(() => {
    Peers.upload(picks_of(Source {}, [0, 1, 3, 4, 5]))
    expect tremors().earthquakes[0].contains("silent: A.HER")
    Peers.lose_power([2])
    report = tremors()
    expect report.changes == [] and not report.earthquakes[0].contains("silent")
  })
}

test "a pick stays if it's no longer sent, or is corrected to outside the catalog's period" {
  with_tool(() => {
    felt = picks_of(Source {}, [0, 1, 2, 3])
    Peers.upload(felt)
    expect tremors().change_kinds() == "#1 new"
    if each(true, false) {
      Peers.uploads = []
    } else {
      Peers.upload([Pick { ..felt[0], time: at_ms(-1000) }])
    }

    expect tremors("--refetch").change_kinds() == ""
    expect saved_catalog("kept").seen.picks == picks.in_time_order(felt)
  })
}

test "a pick that's corrected to a later hour stays until that hour is fetched" {
  with_first_earthquake(() => {
    Peers.upload([Pick { ..south_pick(0), time: south_pick(0).time + 1h }])
    expect run_hour("--refetch").outline() == Outline { earthquakes: [cross_row(1, 0)] }

    // SOUTH's station is then silent.
    expect report_of(hour_command.replace("01:00:00Z", "02:00:00Z")).outline()
      == Outline { leftovers: 5, changes: "#1 withdrawn" }
  })
}

test "a later run asks for late uploads once, unless it's told to fetch everything" {
  with_tool(() => {
    _ = tremors("--to 2027-03-01T05:00:00Z")
    since = checkpoint()
    expect run_command("volcano.json kept --to 2027-03-01T06:00:00Z").exit_code == 0
    expect since.outgoing_calls("GET /picks").size == 2 * (1 + 1)

    again = checkpoint()
    _ = tremors("--to 2027-03-01T01:00:00Z --refetch")
    expect again.outgoing_calls("GET /picks").size == 2 * 6
  })
}

test "each network is asked for what came after its own cursor" {
  with_tool(() => {
    // One network's cursor gets ahead, and then the other uploads late.
    (ahead, behind) = each(([0, 1, 2, 3], [4, 5]), ([4, 5, 8, 9], [2, 3]))
    Peers.upload(picks_of(Source {}, ahead))
    expect tremors().change_kinds() == "#1 new"

    Peers.are_swapped = each(false, true)
    Peers.upload(picks_of(Source {}, behind))
    expect tremors().changes[0].contains("gained 2 picks, 4 to 6 stations")
  })
}

test "a network that gives no cursor is asked for everything again" {
  with_tool(() => {
    set_peer_behavior("b", Behavior { path: "/stations", body: `{"network":"B","stations":[]}` })
    _ = tremors("--to 2027-03-01T05:00:00Z")
    since = checkpoint()
    _ = tremors("--to 2027-03-01T05:00:00Z")
    expect since.outgoing_calls("GET /picks").size == 1 + 5
  })
}

test "a pick that's uploaded during a run is found by the next" {
  with_tool(() => {
    set_peer("a", :slow(10s))
    _ = tasks.all(
      () => tremors(),
      () => {
        _ = tasks.sleep(45s)  // Network A has sent the first hour by now.
        Peers.upload(picks_of(Source {}, [0, 1, 2, 3]))
      },
    )
    expect tremors().change_kinds() == "#1 new"
  })
}
