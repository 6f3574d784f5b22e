// One shaking that's picked several times.
import server/scenarios { Peers, write_file }
import /src/picks { Pick }
import /src/stations { Station }
import /src/volcano { Volcano }
import ./fake_networks { Networks }
import ./files { write_settings }
import ./reports { Outline, Report, leftover_rows, pick_rows }
import ./worlds {
  after_origin, cross_picks, cross_row, large_square, run_hour, square_code, square_picks,
  wide_volcano, with_cross, with_square,
}

with scenarios
with Peers = Networks {}

fn one_earthquake_picked_twice(changes: List<Text>) -> Report {
  Report {
    earthquakes: ["#1 2026-03-01T00:10:00.000Z 65.0000 -17.0000 3.0 5 0.000 0.000"],
    picks: pick_rows([(1, cross_picks(0), "+0.000"), (1, cross_picks(10), "+0.010")]),
    changes,
  }
}

test "an earthquake that's picked again gains the picks, whichever come first" {
  with_cross(() => {
    (first, second, details) =
      each((0, 10, "gained 5 picks"), (10, 0, "gained 5 picks, origin time -0.010 s"))
    Peers.upload(cross_picks(first))
    expect run_hour().earthquakes == [cross_row(1, first)]
    Peers.upload(cross_picks(second))
    expect run_hour()
      == one_earthquake_picked_twice(["#1 2026-03-01T00:10:00.000Z revised {details}"])
  })
}

test "picks that are twice the pick error apart are repeats" {
  with_cross(() => {
    Peers.upload(cross_picks(0) + cross_picks(200))
    report = run_hour()
    expect report.earthquakes == [cross_row(1, 0)]
    expect report.picks
      == pick_rows([(1, cross_picks(0), "+0.000"), (1, cross_picks(200), "+0.200")])
  })
}

test "picks that are further apart are another earthquake" {
  (pick_error_ms, late_ms) = each((100, 201), (0, 10))
  with_cross(pick_error_ms: pick_error_ms, scene: () => {
    Peers.upload(cross_picks(0) + cross_picks(late_ms))
    report = run_hour()
    expect report.earthquakes == [cross_row(1, 0), cross_row(2, late_ms)]
    expect report.picks
      == pick_rows([(1, cross_picks(0), "+0.000"), (2, cross_picks(late_ms), "+0.000")])
  })
}

test "repeats are measured from the earliest pick, so they don't form a chain" {
  with_cross(() => {
    Peers.upload(cross_picks(0) + cross_picks(150) + cross_picks(300))
    report = run_hour()
    expect report.earthquakes == [cross_row(1, 0), cross_row(2, 300)]
    expect report.picks == pick_rows([
      (1, cross_picks(0), "+0.000"),
      (1, cross_picks(150), "+0.150"),
      (2, cross_picks(300), "+0.000"),
    ])
  })
}

test "repeats add no stations, and are left over with their arrivals" {
  with_cross(() => {
    felt = cross_picks(0, [1, 2, 3]) + cross_picks(10, [1, 2, 3])
    Peers.upload(felt)
    report = run_hour()
    expect report.earthquakes == [] and report.leftovers == leftover_rows(felt)
  })
}

test "a repeat at a shared station has to be within two tolerances of the first pick there" {
  with_cross(() => {
    (second_ms, is_joined) = each((1050, true), (1149, false))
    [first, second] = [1000, second_ms].map(ms => Pick {
      id: "SOUTH/{ms}",
      station: "SOUTH.S1",
      time: after_origin(ms),
    }) else panic("there are two")

    Peers.upload(cross_picks(0) + [first, second])
    report = run_hour()
    expect report.earthquakes == [cross_row(1, 0)]

    others = pick_rows([(1, cross_picks(0), "+0.000"), (1, [first], "+0.400")])
    if is_joined {
      expect report.picks == others + pick_rows([(1, [second], "+0.450")])
        and report.leftovers == []
    } else {
      expect report.picks == others and report.leftovers == leftover_rows([second])
    }
  })
}

test "an earthquake keeps its number if a repeat puts its most picked station out of it" {
  with_cross(() => {
    // N2 has half of the picks. They're so early that they only just fit.
    early = [-800, -799, -798, -797].flat_map(ms => cross_picks(ms, [2]))
    Peers.upload(cross_picks(0, [1, 3, 4, 5]) + early)
    expect run_hour().picks.size == 8
    Peers.upload(cross_picks(-950, [2]))
    report = run_hour()
    expect report.earthquakes == ["#1 2026-03-01T00:10:00.000Z 65.0000 -17.0000 3.0 4 0.000 0.000"]
    expect report.leftovers.size == 5
  })
}

// A release that didn't join repeats saved this, with #1 and its copy 10 ms later as #2.
const catalog_with_copy: [u8] = embed "../../test/catalog-with-copy.json"

test "a saved copy is withdrawn by the next run, and its number stays used" {
  with_cross(() => {
    Peers.upload(cross_picks(0) + cross_picks(10))
    write_file("kept/catalog.json", catalog_with_copy)
    expect run_hour() == one_earthquake_picked_twice([
      "#1 2026-03-01T00:10:00.000Z revised gained 5 picks",
      "#2 2026-03-01T00:10:00.010Z withdrawn its picks no longer form an earthquake of their own",
    ])

    Peers.upload(cross_picks(60_000))
    expect run_hour().changes == ["#3 2026-03-01T00:11:00.000Z new 5 stations"]
  })
}

// ## Repeats that are earlier than their twins

// Uploads the two sets of picks in either order, with or without a run between them.
fn upload_in_any_order(one: [Pick], other: [Pick]) {
  is_reversed = each(false, true)
  Peers.upload(if is_reversed { other } else { one })
  if each(false, true) { _ = run_hour() }
  Peers.upload(if is_reversed { one } else { other })
}

test "repeats can split an earthquake if they're earlier than their twins, but not if later" {
  with_square(large_square, () => {
    felt = square_picks([
      [4124, 3306, 3306, 4124],
      [2920, 1436, 1436, 2920],
      [2916, 1435, 1435, 2916],
      [4115, 3305, 3305, 4115],
    ])
    (lag, rows): (Duration, List<Text>) = each(
      (500ms, ["00:10:00.135Z 65.0000 -17.0000 0.0 16 0.017 0.027"]),  // as with no repeats
      (
        -500ms,
        [
          "00:09:59.608Z 65.0000 -17.0000 0.0 4 0.000 0.000",
          "00:10:00.100Z 65.0000 -17.0000 3.0 12 0.000 0.000",
        ],
      ),
    )

    var repeats = List<Pick>()
    for i in [5, 6, 9, 10] {
      name = "SOUTH.{square_code(i)}"
      Peers.stations.push(Station { ..Peers.stations[i], name })
      repeats.push(Pick { id: name.replace(".", "/"), station: name, time: felt[i].time + lag })
    }

    upload_in_any_order(felt, repeats)
    last = run_hour().outline()
    expect last.earthquakes.map(row => copy row["#1 2026-03-01T".size..]) == rows
    expect last.leftovers == 0
  })
}

test "a repeat can withdraw an earthquake if it's earlier than its twin, but not if later" {
  with_square(large_square, () => {
    write_settings(Volcano { ..wide_volcano(), spacing_m: 250, min_stations: 5 })
    felt = [("C3", 1618), ("C2", 2322), ("B3", 2415), ("C4", 2501), ("B2", 2681)].map(
      ((code, ms)) => Pick { id: "NORTH/{code}", station: "NORTH.{code}", time: after_origin(ms) }
    )
    Peers.upload(felt)
    first = run_hour().outline()
    expect first.changes == "#1 new"

    (lag, expected) = each(
      (200ms, Outline { ..first, changes: "#1 revised" }),
      (-200ms, Outline { leftovers: 6, changes: "#1 withdrawn" }),
    )
    Peers.upload([Pick { ..felt[4], id: "NORTH/again", time: felt[4].time + lag }])
    expect run_hour().outline() == expected
  })
}
