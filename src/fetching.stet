// Asks both networks for their stations and then for their picks, and deals with their failures.
import tasks
import ./catalog { Catalog, Delivery }
import ./failure { Failure }
import ./network { Network, Progress, Roster }
import ./period { Period, WindowLength }

// What to fetch, and the options that say how.
pub data Plan { wanted: Period, window: WindowLength, refetch: Bool, carry_on: Bool }

// It takes a catalog to say which network is missing, and which stations are its own.
fn Plan.may_carry_on(self, before: Catalog) -> Bool { @carry_on and before.has_two_networks() }

// Asks both networks at once. A failure ends the run, unless it may carry on. Then the failure is
// printed as it happens, and that network's answer is none.
fn ask_both<T: Owned>(may_carry_on: Bool, ask: fn(Size) -> T? fails Failure) -> List<T?> {
  tasks.map_index(2, i => ask(i) catch reason {
    if not may_carry_on { fail reason }
    reason.log()
    none
  })
}

// Until a network has given its name, it goes by the letter in its address's variable.
fn roster_of(source: Network, letter: Str) -> Roster {
  source.roster() catch e {
    fail Failure.network_failed("can't get network {letter}'s stations: {e.operator_message()}")
  }
}

// A mixed-up address would otherwise add another network's picks to the catalog for good. A network
// that has failed has no roster, and is taken to be the catalog's other one.
fn check_names(rosters: [Roster], before: Catalog) {
  names = rosters.map(roster => roster.bookmark.network).sorted()
  if names is [a, b] and a == b {
    fail Failure.bad_setup("both addresses lead to the network {a}")
  }

  // A new catalog takes any two networks.
  known = before.bookmarks.map(bookmark => bookmark.network).sorted()
  if known.is_empty() { return }

  // No addresses are right for a damaged catalog, which may name more networks than two, or fewer.
  if not before.has_two_networks() or not names.all(name => known.has(name)) {
    fail Failure.bad_setup("the catalog is for {known.join(" and ")}, not {names.join(" and ")}")
  }
}

fn progress(before: Catalog, name: Str) -> Progress? {
  claim if result is some(known) { is_own_progress(known, before, name) }

  bookmark = try before.bookmarks.first_where(bookmark => bookmark.network == name)
  Progress { fetched: before.fetched_from(name), cursor: try bookmark.cursor }
}

// The cursor is one that this network gave. Another's could make it skip late uploads for good.
spec fn is_own_progress(known: Progress, before: Catalog, name: Str) -> Bool {
  known.fetched == before.fetched_from(name) and any bookmark in before.bookmarks {
    bookmark.network == name and bookmark.cursor == known.cursor
  }
}

fn delivery_of(source: Network, roster: Roster, before: Catalog, plan: Plan) -> Delivery {
  name = roster.bookmark.network
  known = if plan.refetch { none } else { progress(before, name) }
  source.delivery(roster, plan.wanted, known, plan.window) catch e {
    fail Failure.network_failed("can't get {name}'s picks: {e.operator_message()}")
  }
}

pub spec fn has_a_network_failed() -> Bool { Network.roster failed _ or Network.delivery failed _ }

// Returns a delivery for each network that answered every request.
pub fn fetch(networks: [Network], before: Catalog, plan: Plan) -> List<Delivery> {
  claim before Network.delivery(_, roster, period, earlier, _) {
    period == plan.wanted
      and (if earlier is some(known) { is_own_progress(known, before, roster.bookmark.network) })
  }

  claim if succeeds and has_a_network_failed() { plan.carry_on and before.lacks_any(result) }

  may_carry_on = plan.may_carry_on(before)
  rosters = ask_both(may_carry_on, i => some(roster_of(networks[i], ["A", "B"][i])))
  check_names(rosters.filter_map(roster => roster), before)
  answers =
    ask_both(may_carry_on, i => some(delivery_of(networks[i], try rosters[i], before, plan)))

  // Deliveries are large, so they're moved and not copied.
  var deliveries = List<Delivery>()
  for answer in take answers {
    if take answer is some(delivery) { deliveries.push(delivery) }
  }

  if deliveries.is_empty() { fail Failure.network_failed("both networks failed") }
  deliveries
}
