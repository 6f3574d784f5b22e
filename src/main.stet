// tremors VOLCANO FOLDER [--from TIME] [--to TIME] [--window LENGTH] [--picks] [--refetch]
//   [--carry-on]
//
// Fetches picks from the two networks at NETWORK_A_URL and NETWORK_B_URL, brings the catalog in
// FOLDER up to date, and prints its earthquakes and what has changed.
import cli
import error
import io
import json
import settings
import ./audit
import ./catalog { Catalog }
import ./failure { Failure }
import ./fetching { Plan }
import ./history { History }
import ./network { Network }
import ./period { Period, WindowLength }
import ./report
import ./volcano { Volcano }

// Groups two sensor networks' picks into earthquakes, and says what has changed since the last run.
data Options {
  volcano: cli.File,          // a JSON file with the grid and the wave speed
  folder: cli.File,           // where the catalog is kept between runs
  from: Moment?,              // start here, as in 2027-01-08T00:00:00Z; the first run needs it
  to: Moment?,                // stop here, and not at the present
  window: WindowLength = 1h,  // how much time to ask for in one request
  picks: Bool,                // also list each earthquake's picks and their timing errors
  refetch: Bool,              // fetch all of the catalog's time again, and not just late uploads
  carry_on: Bool,             // if one network fails, go on with the other
}

Options is cli.Cli {
  volcano as "VOLCANO",
  folder as "FOLDER",
  from as "--from TIME",
  to as "--to TIME",
  window as "--window LENGTH"
}

// The only way to change the catalog is `save`, and `run` claims when that's called.
claim never uses files except [files.read, io.make_folders, io.lock, save]
claim never uses save except [run]

fn configured_networks() -> List<Network> {
  a = settings.url("NETWORK_A_URL") else fail error.other("NETWORK_A_URL isn't set")
  b = settings.url("NETWORK_B_URL") else fail error.other("NETWORK_B_URL isn't set")
  [network.at(a), network.at(b)]
}

fn load(folder: Path) -> Catalog? {
  saved = io.read("{folder}/catalog.json") catch io.Error { reason: :missing, .. } { return none }
  json.decode_saved<Catalog>(saved)
}

fn save(folder: Path, updated: Catalog) { io.save("{folder}/catalog.json", json.encode(updated)) }

// The time to show, which never runs into the future. Picks are kept to the millisecond.
fn asked_period(options: Options, saved: Catalog?, now: Moment) -> Period {
  from = options.from
    else saved?.seen.fetched.from
    else fail Failure.bad_setup("there's no catalog yet, so give --from")
  asked = Period { from: from.round_down(1ms), to: min(options.to else now, now).round_down(1ms) }
  if asked.is_empty() {
    fail Failure.bad_setup("there's no time from {asked.from} to {asked.to}")
  }

  asked
}

spec fn history_in(loaded: Catalog?) -> History {
  if loaded is some(earlier) { earlier.history } else { History {} }
}

fn run(options: Options) {
  // Nothing is saved unless it has passed the audit, with the operator's settings.
  claim before save(_, saved) {
    any settings.json_file<Volcano> returned operators {
      audit.passes(saved, operators) returned true
    }
  }

  // What's saved follows from the catalog that was loaded, so no number goes to another earthquake.
  claim before save(_, saved) {
    last load returned loaded and saved.history.keeps_numbers_of(history_in(loaded))
  }

  // The report comes first, so a run that's cut short repeats its changes and never hides them.
  claim before save(_, saved) {
    last load returned loaded and any report.report(reported, told, _, _, _) returned text {
      identical(reported, saved)
        and io.write_stdout(text.bytes) returned _
        and history_in(loaded).has_own_numbers()
        and history.tells_all(told, history_in(loaded), saved.history)
    }
  }

  // No pick or station is lost, whether or not a network has failed.
  claim before save(_, saved) {
    last load returned loaded
      and (if loaded is some(earlier) { catalog.loses_nothing(saved.seen, earlier.seen) })
  }

  // If a network has failed, the report is made from a catalog that has it begin by saying so.
  claim before report.report(reported, _, _, _, _) {
    not fetching.has_a_network_failed() or (options.carry_on and reported.seen.absent is not none)
  }

  // Nothing is reported unless it has passed the audit either.
  claim before report.report(reported, _, _, _, _) { audit.passes(reported, _) returned true }

  networks = configured_networks() catch e { fail Failure.bad_setup("{e}") }
  volcano = settings.json_file<Volcano>(options.volcano.path()) catch e {
    fail Failure.bad_setup("{e}")
  }

  folder = options.folder.path()
  io.make_folders(folder) catch e { fail Failure.bad_setup("{e}") }
  _lock = io.lock("{folder}/") catch e { fail Failure.bad_setup("{e}") }
  saved = load(folder) catch e { fail Failure.bad_setup("can't read the catalog: {e}") }

  asked = asked_period(options, saved, Clock.now())
  before = saved else Catalog.starting_at(asked.from)
  if not audit.can_continue(before.history) {
    fail Failure.not_saved("the catalog's earthquake numbers or depths are damaged")
  }

  wanted = before.seen.fetched.joined_with(asked)
  plan = Plan {
    wanted,
    window: options.window,
    refetch: options.refetch,
    carry_on: options.carry_on,
  }

  after = before.updated(volcano, wanted, fetching.fetch(networks, before, plan))
  if not audit.passes(after, volcano) {
    fail Failure.not_saved("the catalog breaks its own rules, so it may be damaged")
  }

  changes = history.changes(before.history, after.history)
  has_s_speed = volcano.s_wave_speed_m_per_s is not none
  io.write_stdout(report.report(after, changes, asked, options.picks, has_s_speed)) catch e {
    fail Failure.not_saved("can't print the report, so nothing was saved: {e}")
  }

  save(folder, after) catch e {
    fail Failure.not_saved(
      "can't save the catalog: {e}, so the numbers of new earthquakes in this report don't hold"
    )
  }
}

fn main() -> u8 {
  options = cli.read<Options>("tremors") catch e { return cli.report(e) }
  run(options) catch reason {
    reason.log()
    return reason.exit_code()
  }

  0
}
