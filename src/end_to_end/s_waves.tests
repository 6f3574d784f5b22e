// Picks of the S wave, with and without an S speed.
import server/scenarios { Peers, run_command, write_file }
import /src/picks { Pick }
import /src/volcano { Volcano }
import ./fake_networks { Networks }
import ./files { spoil_settings, write_settings }
import ./reports { Report, leftover_rows, pick_rows, report_of }
import ./worlds {
  after_origin, catalog_without_phases, cross_picks, cross_row, cross_volcano, hour_command, ring,
  run_hour, s_wave_volcano, with_s_waves,
}

with scenarios
with Peers = Networks {}

// The S picks that go with `cross_picks`.
fn cross_s_picks(late_ms: Int, numbers: [Int] = [1, 2, 3, 4, 5]) -> List<Pick> {
  numbers.map(number => Pick {
    id: "NORTH/N{number}S+{late_ms}",
    station: "NORTH.N{number}",
    time: after_origin(late_ms + if number == 1 { 1200 } else { 2000 }),
    phase: :s,
  })
}

const at_origin = "#1 2026-03-01T00:10:00.000Z 65.0000 -17.0000 3.0"
const revised = "#1 2026-03-01T00:10:00.000Z revised"

fn one_earthquake_with_both_waves(changes: List<Text>) -> Report {
  Report {
    earthquakes: ["{at_origin} 5 5 0.000 0.000"],
    picks: pick_rows([(1, cross_picks(0), "P +0.000"), (1, cross_s_picks(0), "S +0.000")]),
    changes,
  }
}

test "S picks join their earthquake while an S speed is set" {
  with_s_waves(() => {
    Peers.upload(cross_picks(0) + cross_s_picks(0))
    expect run_hour()
      == one_earthquake_with_both_waves(["#1 2026-03-01T00:10:00.000Z new 5 stations"])

    write_settings(cross_volcano())
    expect run_hour() == Report {
      earthquakes: [cross_row(1, 0)],
      picks: pick_rows([(1, cross_picks(0), "+0.000")]),
      leftovers: leftover_rows(cross_s_picks(0), "no S speed is set"),
      changes: ["{revised} lost 5 picks"],
    }

    write_settings(s_wave_volcano())
    expect run_hour() == one_earthquake_with_both_waves(["{revised} gained 5 picks"])

    spoil_settings("2500", "5000")
    refused = run_command(hour_command)
    expect refused.exit_code == 2
      and refused.stderr.contains("must be lower than wave_speed_m_per_s")
  })
}

test "late S picks pin down the depth" {
  with_s_waves(() => {
    Peers.upload(cross_picks(0, ring))
    expect run_hour().earthquakes == [
      "#1 2026-03-01T00:10:00.200Z 65.0000 -17.0000 0.0 4 0 0.000 0.000 silent: NORTH.N1=SOUTH.S1",
    ]

    Peers.upload(cross_s_picks(0, ring))
    report = run_hour()
    expect report.earthquakes == ["{at_origin} 4 4 0.000 0.000 silent: NORTH.N1=SOUTH.S1"]
    expect report.changes == ["{revised} gained 4 picks, moved 3.0 km, origin time -0.200 s"]
  })
}

test "S picks don't make up the required number of stations" {
  with_s_waves(() => {
    felt = picks.in_time_order(cross_picks(0, [1, 2, 3]) + cross_s_picks(0))
    Peers.upload(felt)
    report = run_hour()
    expect report.earthquakes == []
      and report.leftovers == felt.flat_map(pick => leftover_rows([pick], pick.phase.label))
  })
}

test "S picks that come after the end of a run join their earthquake in the next" {
  with_s_waves(() => {
    Peers.upload(cross_picks(0) + cross_s_picks(0))
    expect report_of(hour_command.replace("01:00:00Z", "00:10:01.500Z")).earthquakes
      == ["{at_origin} 5 1 0.000 0.000"]
    expect run_hour() == one_earthquake_with_both_waves(["{revised} gained 4 picks"])
  })
}

test "an S counts in the origin time and the errors if it fits, and is left over if not" {
  with_s_waves(() => {
    (late_ms, row, leftovers): (Int, Text, List<Text>) = each(
      (100, "#1 2026-03-01T00:10:00.010Z 65.0000 -17.0000 3.0 5 5 0.030 0.090", []),
      (2000, "{at_origin} 5 4 0.000 0.000", leftover_rows(cross_s_picks(2000, [2]), "S")),
    )
    Peers.upload(cross_picks(0) + cross_s_picks(0, [1, 3, 4, 5]) + cross_s_picks(late_ms, [2]))
    report = run_hour()
    expect report.earthquakes == [row] and report.leftovers == leftovers
  })
}

test "five stations beat four with four S arrivals" {
  with_s_waves(() => {
    Peers.upload(cross_picks(-900, [1]) + cross_picks(0, ring) + cross_s_picks(700, ring))
    report = run_hour()
    expect report.earthquakes
      == ["#1 2026-03-01T00:09:59.974Z 65.0000 -17.0000 0.0 5 0 0.236 0.274"]
    expect report.leftovers == leftover_rows(cross_s_picks(700, ring), "S")
  })
}

test "an S arrival takes its repeats, but no P and no other phase" {
  with_s_waves(() => {
    shared = Pick { id: "SOUTH/Sg", station: "SOUTH.S1", time: after_origin(2000), phase: :s }
    amplitude = Pick { ..cross_picks(0, [4])[0], id: "NORTH/IAML", phase: :other }
    Peers.spellings = Map.of_pairs([(shared.id, `"Sg"`), (amplitude.id, `"IAML"`)])
    Peers.upload(cross_picks(0) + cross_s_picks(0) + [shared, amplitude])
    (repeat, stray) = (cross_s_picks(200, [2]), cross_s_picks(-990, [3]))
    Peers.upload(repeat + stray)

    plain = one_earthquake_with_both_waves(["#1 2026-03-01T00:10:00.000Z new 5 stations"])
    joined = pick_rows([(1, [shared], "S +0.800"), (1, repeat, "S +0.200")])
    expect run_hour() == Report {
      ..plain,
      picks: (plain.picks + joined).sorted(),
      leftovers: leftover_rows([amplitude], "? the phase isn't P or S") + leftover_rows(stray, "S"),
    }

    Peers.spellings[amplitude.id] = "7"
    expect run_command("{hour_command} --refetch").exit_code == 1
  })
}

test "a station that only picked the S wave isn't silent" {
  with_s_waves(() => {
    write_settings(Volcano { ..s_wave_volcano(), max_silent_stations: 0 })
    Peers.upload(cross_picks(0, ring) + cross_s_picks(0, ring))
    expect run_hour().earthquakes == []
    Peers.upload(cross_s_picks(0, [1]))
    expect run_hour().earthquakes == ["{at_origin} 4 5 0.000 0.000"]
  })
}

test "an old catalog's picks are P picks, until their phases are fetched" {
  with_s_waves(() => {
    Peers.upload(cross_picks(0) + cross_s_picks(0))
    write_file("kept/catalog.json", catalog_without_phases)
    report = run_hour()
    expect report.changes == []
      and report.earthquakes == [
        "{at_origin} 5 0 0.000 0.000",
        "#2 2026-03-01T00:10:01.200Z 65.0000 -17.0000 0.0 5 0 0.000 0.000",
      ]

    is_sent_again = each(false, true)
    if is_sent_again { Peers.upload(cross_s_picks(0)) }
    expect run_hour(if is_sent_again { "" } else { "--refetch" })
      == one_earthquake_with_both_waves([
        "{revised} gained 5 picks",
        "#2 2026-03-01T00:10:01.200Z withdrawn its picks no longer form an earthquake of their own",
      ])
  })
}
