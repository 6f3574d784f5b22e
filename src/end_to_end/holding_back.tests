// Earthquakes that have too many silent stations.
import server/scenarios { Peers, write_file }
import /src/picks { Pick }
import /src/volcano { Volcano }
import ./fake_networks { Networks }
import ./files { write_settings }
import ./reports { Outline, leftover_rows }
import ./worlds {
  central_origin, central_picks, large_square, run_hour, small_square, square_picks, wide_volcano,
  with_square,
}

with scenarios
with Peers = Networks {}

fn is_late(pick: Pick) -> Bool { ["NORTH.B2", "NORTH.B3", "NORTH.C2"].has(pick.station) }

fn prompt_picks() -> List<Pick> { central_picks().filter(pick => not is_late(pick)) }

fn late_picks() -> List<Pick> { central_picks().filter(pick => is_late(pick)) }

test "an earthquake is held back whole until its nearest stations have uploaded" {
  with_square(small_square, () => {
    Peers.upload(prompt_picks())
    expect run_hour().outline() == Outline { leftovers: 13 }
    Peers.upload(late_picks())
    expect run_hour().outline()
      == Outline { earthquakes: ["#1 {central_origin} 16 0.001 0.001"], changes: "#1 new" }
  })
}

test "it's listed without them if more may be silent, or one is offline" {
  with_square(small_square, () => {
    Peers.upload(prompt_picks())
    silent = if each(true, false) {
      write_settings(Volcano { ..wide_volcano(), max_silent_stations: 3 })
      "NORTH.B2 NORTH.B3 NORTH.C2"
    } else {
      Peers.stations[5].online = []
      "NORTH.B3 NORTH.C2"
    }

    expect run_hour().outline() == Outline {
      earthquakes: ["#1 {central_origin} 13 0.001 0.001 silent: {silent}"],
      changes: "#1 new",
    }
  })
}

// A release that looked for places with fewer silent stations saved this, with `prompt_picks` as
// #1 and #2.
const catalog_with_split: [u8] = embed "../../test/catalog-with-split.json"

test "the saved parts of a split earthquake are withdrawn by the next run" {
  with_square(small_square, () => {
    Peers.upload(prompt_picks())
    write_file("kept/catalog.json", catalog_with_split)
    expect run_hour().outline() == Outline { leftovers: 13, changes: "#1 withdrawn, #2 withdrawn" }
    Peers.upload(late_picks())
    expect run_hour().outline()
      == Outline { earthquakes: ["#3 {central_origin} 16 0.001 0.001"], changes: "#3 new" }
  })
}

test "the picks of an earthquake that's held back go to no other" {
  with_square(small_square, () => {
    Peers.upload(prompt_picks())
    Peers.upload(central_picks()
      .map(pick => Pick { ..pick, id: "{pick.id}+3", time: pick.time + 3s }))
    report = run_hour()
    expect report.earthquakes == ["#1 2026-03-01T00:10:02.999Z 65.0000 -17.0000 2.0 16 0.001 0.001"]
    expect report.leftovers == leftover_rows(prompt_picks())
  })
}

test "an earthquake east of the grid is held back until the grid is made larger" {
  with_square(large_square, () => {
    Peers.upload(square_picks([
      [6804, 5343, 4089, 3287],
      [6160, 4502, 2912, 1609],
      [6149, 4494, 2908, 1608],
      [6774, 5324, 4080, 3286],
    ]))
    expect run_hour().outline() == Outline { leftovers: 16 }

    write_settings(Volcano { ..wide_volcano(), half_width_m: 30_000 })
    expect run_hour().outline() == Outline {
      earthquakes: ["#1 2026-03-01T00:09:59.982Z 65.0000 -16.5972 5.0 16 0.005 0.012"],
      changes: "#1 new",
    }
  })
}

test "a deep earthquake north of the grid is held back, or listed at the edge" {
  with_square(large_square, () => {
    Peers.upload(square_picks([
      [8366, 8009, 8009, 8366],
      [6737, 6289, 6289, 6737],
      [5383, 4813, 4813, 5383],
      [4557, 3869, 3869, 4557],
    ]))
    expect run_hour().outline() == Outline { leftovers: 16 }

    write_settings(Volcano { ..wide_volcano(), max_silent_stations: 4 })
    notes = "at the grid's edge; silent: NORTH.C2 NORTH.C3 NORTH.D1 NORTH.D4"
    expect run_hour().outline() == Outline {
      earthquakes: ["#1 2026-03-01T00:10:02.723Z 65.1076 -17.0000 0.0 12 0.151 0.258 {notes}"],
      leftovers: 4,
      changes: "#1 new",
    }
  })
}
