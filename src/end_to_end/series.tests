// Generated series of uploads, failures and runs.
import server/scenarios { Peers, read_file, run_command }
import /src/earthquake { Earthquake }
import /src/main { with_tool }
import /src/picks { Pick }
import /src/samples { Cut, Quake, Source, at_ms, picks_of, s_picks_of, two_wave_volcano }
import ./fake_networks { Networks }
import ./files { saved_catalog, saved_from, write_settings }
import ./reports { Report, report_from, report_of }

with scenarios
with Peers = Networks {}

type Digit = Int where 0 <= it <= 9

type Step =
  | upload(Quake, [Bool; 10])
  | upload_s(Quake, [Bool; 10])
  | correct(Digit)
  | change_phase(Digit)
  | lose_power(Digit)
  | swap_addresses
  | run(from: Cut, length: Digit)
  | run_without(is_a: Bool, fails_late: Bool, from: Cut, length: Digit)

fn short_run(from: Cut, length: Digit) -> Text {
  "volcano.json kept --from {at_ms(from)} --to {at_ms(from) + 1s * (length + 1)} --window 3s"
}

// Passes the report of each run to `read_report`.
fn take_steps(steps: [Step], read_report: fn(Report)) {
  sources = [Source {}, Source { ms: 62_000, north: -2000 }, Source { ms: 66_000, east: 2500 }]
  write_settings(two_wave_volcano())
  for step in steps {
    match step {
      :upload(quake, is_sent) => for i, pick in picks_of(sources[quake]) {
        if is_sent[i] { Peers.upload([pick]) }
      }
      :upload_s(quake, is_sent) => for i, pick in s_picks_of(sources[quake]) {
        if is_sent[i] { Peers.upload([pick]) }
      }
      :change_phase(index) => if Peers.uploads.get(index) is some(pick) {
        Peers.upload([Pick { ..pick, phase: if pick.phase == :p { :s } else { :p } }])
      }
      :correct(index) => if Peers.uploads.get(index) is some(pick) {
        Peers.upload([Pick { ..pick, time: pick.time + 700ms }])
      }
      :lose_power(index) => Peers.lose_power([index])
      :swap_addresses => Peers.are_swapped = not Peers.are_swapped
      :run(from, length) => read_report(report_of(short_run(from, length)))
      :run_without(is_a, fails_late, from, length) => {
        if read_file("kept/catalog.json") is none { read_report(report_of(short_run(62_000, 0))) }

        name = if is_a { "A" } else { "B" }
        had = saved_from(name)
        Peers.faults[name] = if fails_late { :garbles_picks_from(at_ms(0)) } else { :down }
        result = run_command("{short_run(from, length)} --carry-on")
        Peers.faults = Map()
        report = report_from(result)
        expect report.failed_network == name and saved_from(name) == had
        read_report(report)
      }
    }
  }
}

test "any uploads and runs end with what a single run finds" (steps: [Step; 8]) {
  set_time_limit(120s)
  with_tool(() => {
    take_steps(steps, _ => {})

    whole = "--from {at_ms(0)} --to {at_ms(180_000)}"
    for folder in ["kept", "fresh"] {
      expect run_command("volcano.json {folder} {whole}").exit_code == 0
    }

    (kept, fresh) = (saved_catalog("kept"), saved_catalog("fresh"))
    expect kept.seen == fresh.seen
    expect kept.history.entries.map(entry => entry.earthquake)
      == fresh.history.entries.map(entry => entry.earthquake)
  })
}

// The start of an earthquake's row in a list, with single spaces.
fn row_of(quake: Earthquake) -> Text {
  place = "{quake.place.latitude.to_fixed(4)} {quake.place.longitude.to_fixed(4)}"
  depth = (F64(quake.place.depth_m) / 1000.0).to_fixed(1)
  "{quake.time} {place} {depth} {quake.station_count()} {quake.s_count()} {quake.rms_error().to_fixed(3)}"
}

test "whoever reads every report has seen each earthquake as it is now" (
  steps: [Step; 8],
  last_from: Cut,
) {
  set_time_limit(120s)
  with_tool(() => {
    var latest_rows = Map<Text, Text>()
    Peers.upload(picks_of(Source {}, [0, 2, 4, 6]))
    take_steps(steps + [Step.run(last_from, 9)], report => {
      listed = report.earthquakes + report.outside
      rows = listed.map(row => row.words().list())
      expect Set.of(rows.map(words => words[0])).size == rows.size
      for words in rows { latest_rows[words[0]] = words[1..8].join(" ") }

      for entry in saved_catalog("kept").history.entries {
        expect latest_rows.get("#{entry.number}") == row_of(entry.earthquake)
      }
    })
  })
}
