// Words the earthquake list, the leftover picks and the changes.
import unicode { Align }
import ./catalog { Catalog }
import ./earthquake { Earthquake }
import ./geo
import ./history { Change, Entry }
import ./period { Period }
import ./waves { Phase }

// A heading with a count, and a table if there's anything to put in it. A column is left out if
// its name is in `hidden`.
fn section(
  title: Str,
  header: [Text],
  rows: [List<Text>],
  alignments: [Align] = [],
  hidden: [Text] = [],
) -> Text {
  heading = "{title}: {rows.size}\n"
  if rows.is_empty() { return heading }

  columns = List.filled_by(header.size, i => i).filter(i => not hidden.has(header[i]))
  cells = ([copy header] + rows).map(row => columns.map(i => copy row[i]))
  heading + unicode.format_table(cells, columns.map(i => alignments.get(i) else :left))
}

fn hidden_columns(has_s_speed: Bool) -> List<Text> {
  if has_s_speed { [] } else { ["S", "Phase"] }
}

fn kilometers(meters: Int) -> Text { (F64(meters) / 1000.0).to_fixed(1) }

fn seconds(ms: Int) -> Text {
  (if ms < 0 { "" } else { "+" }) + (F64(ms) / 1000.0).to_fixed(3)
}

fn cautions(quake: Earthquake) -> Text {
  var notes = List<Text>()
  if quake.place.is_at_edge { notes.push("at the grid's edge") }
  if not quake.silent_stations.is_empty() {
    notes.push("silent: {quake.silent_stations.join(" ")}")
  }

  notes.join("; ")
}

fn earthquake_section(title: Str, entries: [Entry], has_s_speed: Bool) -> Text {
  rows: List<List<Text>> = entries.map(Entry { number, earthquake: quake } => [
    "#{number}",
    "{quake.time}",
    quake.place.latitude.to_fixed(4),
    quake.place.longitude.to_fixed(4),
    kilometers(quake.place.depth_m),
    "{quake.station_count()}",
    "{quake.s_count()}",
    quake.rms_error().to_fixed(3),
    quake.worst_error().to_fixed(3),
    cautions(quake),
  ])
  section(
    title,
    [
      "No.", "Origin time", "Latitude", "Longitude", "Depth km", "Stations", "S", "RMS s",
      "Worst s", "Notes",
    ],
    rows,
    [:left, :left, :right, :right, :right, :right, :right, :right, :right],
    hidden_columns(has_s_speed),
  )
}

fn used_pick_section(entries: [Entry], has_s_speed: Bool) -> Text {
  var rows = List<List<Text>>()
  for entry in entries {
    for reading in entry.earthquake.readings {
      for pick in reading.picks {
        error_ms = reading.error_ms + (pick.time - reading.picks[0].time).ms()
        rows.push([
          "#{entry.number}",
          "{pick.time}",
          pick.station,
          pick.id,
          pick.phase.label,
          seconds(error_ms),
        ])
      }
    }
  }

  section(
    "Picks in earthquakes",
    ["No.", "Time", "Station", "Pick", "Phase", "Error s"],
    rows,
    [:left, :left, :left, :left, :left, :right],
    hidden_columns(has_s_speed),
  )
}

table leftover_note(is_listed: Bool, phase: Phase, has_s_speed: Bool) -> Str {
  false | _      | _     => "the station isn't listed"
  _     | :other | _     => "the phase isn't P or S"
  _     | :s     | false => "no S speed is set"
  _     | _      | _     => ""
}

fn leftover_section(catalog: Catalog, shown: Period, has_s_speed: Bool) -> Text {
  listed = Set.of(catalog.seen.stations.map(station => station.name))
  rows: List<List<Text>> = catalog.leftovers().filter(pick => shown.has(pick.time)).map(pick => {
    note = leftover_note(listed.has(pick.station), pick.phase, has_s_speed)
    ["{pick.time}", pick.station, pick.id, pick.phase.label, note]
  })

  section(
    "Leftover picks",
    ["Time", "Station", "Pick", "Phase", "Notes"],
    rows,
    hidden: hidden_columns(has_s_speed),
  )
}

fn differences(was: Earthquake, now: Earthquake) -> Text {
  (before, after) = (Set.of(was.picks()), Set.of(now.picks()))
  (gained, lost) = (after.difference(before).size, before.difference(after).size)
  moved = geo.distance(was.place.point(), now.place.point())

  var parts = List<Text>()
  if gained > 0 { parts.push("gained {gained.with_noun("pick", "picks")}") }
  if lost > 0 { parts.push("lost {lost.with_noun("pick", "picks")}") }
  if was.station_count() != now.station_count() {
    parts.push("{was.station_count()} to {now.station_count()} stations")
  }

  if moved > 0 { parts.push("moved {kilometers(moved)} km") }
  if was.time != now.time {
    parts.push("origin time {seconds((now.time - was.time).ms())} s")
  }

  if parts.is_empty() { "recalculated" } else { parts.join(", ") }
}

fn change_row(change: Change) -> List<Text> {
  match change {
    :added(entry) =>
      row_about(entry, "new", entry.earthquake.station_count().with_noun("station", "stations"))
    :revised(was, now) => row_about(now, "revised", differences(was.earthquake, now.earthquake))
    :withdrawn(entry) =>
      row_about(entry, "withdrawn", "its picks no longer form an earthquake of their own")
  }
}

fn row_about(entry: Entry, kind: Str, details: Str) -> List<Text> {
  ["#{entry.number}", "{entry.earthquake.time}", kind, details]
}

// An earthquake belongs to the period of its first pick, so adjoining periods never share one.
fn begins_in(period: Period, entry: Entry) -> Bool {
  period.has(entry.earthquake.readings[0].picks[0].time)
}

fn new_or_revised(changes: [Change]) -> List<Entry> {
  changes.filter_map(change => match change {
    :added(now) | :revised(_, now) => some(now)
    :withdrawn(_) => none
  })
}

fn warning(catalog: Catalog) -> Text {
  absent = catalog.seen.absent else return ""
  "{absent.network} failed in this run, so its latest picks are missing.\n\n"
}

// Changes are shown whatever their time, since they won't be shown again. So is an earthquake that
// they add or revise, since the report for its own period may have been printed already.
pub fn report(
  catalog: Catalog,
  changes: [Change],
  shown: Period,
  lists_picks: Bool,
  has_s_speed: Bool,
) -> Text {
  claim if catalog.seen.absent is some(absent) {
    result.starts_with("{absent.network} failed in this run, so its latest picks are missing.\n\n")
  }

  inside = catalog.history.entries.filter(entry => begins_in(shown, entry))
  outside = new_or_revised(changes).filter(entry => not begins_in(shown, entry))
  var sections: List<Text> = [
    earthquake_section("Earthquakes from {shown.from} to {shown.to}", inside, has_s_speed),
  ]
  if not outside.is_empty() {
    sections.push(earthquake_section("New or revised outside that time", outside, has_s_speed))
  }

  if lists_picks {
    sections.push(used_pick_section(inside + outside, has_s_speed))
  }

  sections.push(leftover_section(catalog, shown, has_s_speed))
  sections.push(
    section(
      "Changes since the last run",
      ["No.", "Origin time", "Change", "Details"],
      changes.map(change => change_row(change)),
    )
  )
  warning(catalog) + sections.join("\n")
}
