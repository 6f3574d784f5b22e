// Reads a printed report, and words the rows that a test expects in one.
import server/scenarios { CommandResult, run_command }
import /src/picks { Pick }

// Each row has single spaces between its words. A section that wasn't printed has no rows. The
// default period is the one that most tests ask for.
pub data Report {
  failed_network: Text? = none,
  period: Text = "2026-03-01T00:00:00.000Z to 2026-03-01T01:00:00.000Z",
  earthquakes: List<Text> = [],
  outside: List<Text> = [],  // those that are new or revised outside the period
  picks: List<Text> = [],    // sorted
  leftovers: List<Text> = [],
  changes: List<Text> = [],
}

// Takes the next section if it has this title. Its heading has to count its rows.
fn take_rows(edit sections: List<Text>, title: Str) -> List<Text>? {
  lines = (try sections.first()).lines().map(line => line.words().list().join(" "))
  count = try lines[0].strip_prefix("{title}: ")
  rows = copy lines[min(2, lines.size)..]
  expect count == "{rows.size}"
  _ = sections.remove(0)
  rows
}

// The text has to be one whole report, with its sections in order.
pub fn report_in(printed: Str) -> Report {
  var sections = printed.split_text("\n\n").map(section => copy section)
  failed_network = sections[0].strip_suffix(" failed in this run, so its latest picks are missing.")
    .map(name => copy name)
  if failed_network is not none { _ = sections.remove(0) }

  period = copy sections[0].cut_text(": ").0.trim_prefix("Earthquakes from ")
  report = Report {
    failed_network,
    period,
    earthquakes: take_rows(edit sections, "Earthquakes from {period}") else panic("no earthquakes"),
    outside: take_rows(edit sections, "New or revised outside that time") else [],
    picks: (take_rows(edit sections, "Picks in earthquakes") else []).sorted(),
    leftovers: take_rows(edit sections, "Leftover picks") else panic("no leftovers"),
    changes: take_rows(edit sections, "Changes since the last run") else panic("no changes"),
  }

  expect sections == []
  report
}

// The run has to have succeeded, and only a network's failure may have been logged.
pub fn report_from(result: CommandResult) -> Report {
  expect result.exit_code == 0
  report = report_in(result.stdout)
  expect (result.stderr == "") == (report.failed_network is none)
  report
}

// Runs a command that has to succeed, with both networks answering.
pub fn report_of(command_line: Str) -> Report {
  report = report_from(run_command(command_line))
  expect report.failed_network is none
  report
}

// As in "#1 new, #2 revised".
pub fn Report.change_kinds(self) -> Text {
  @changes.map(row => row.words().list()).map(words => "{words[0]} {words[2]}").join(", ")
}

// A report in brief.
pub data Outline { earthquakes: List<Text> = [], leftovers: Int = 0, changes: Text = "" }

pub fn Report.outline(self) -> Outline {
  Outline { earthquakes: @earthquakes, leftovers: @leftovers.size, changes: @change_kinds() }
}

// Takes each set of picks with its earthquake's number, and what follows the ids in their rows.
pub fn pick_rows(sets: [(Int, List<Pick>, Str)]) -> List<Text> {
  sets
    .flat_map(((number, felt, end)) => felt.map(pick => "#{number} {row_start(pick)} {end}"))
    .sorted()
}

// `end` is what follows the ids in their rows.
pub fn leftover_rows(felt: [Pick], end: Str = "") -> List<Text> {
  picks.in_time_order(felt).map(pick => copy "{row_start(pick)} {end}".trim_end())
}

fn row_start(pick: Pick) -> Text { "{pick.time} {pick.station} {pick.id}" }
