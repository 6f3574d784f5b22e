// Numbers the earthquakes so that they can be followed from run to run, and works out what changed.
import ./earthquake { Earthquake }

pub data Entry { number: Int, earthquake: Earthquake }

pub data History {
  entries: List<Entry> = [],  // in time order
  last_number: Int = 0,       // Withdrawn earthquakes' numbers stay used.
}

pub type Change = added(Entry) | revised(was: Entry, now: Entry) | withdrawn(Entry)

// Maps the index of each earthquake that continues an earlier one to that one's number. It has to
// have over half of the earlier one's picks. If it has that of several, it continues the oldest.
fn inherited_numbers(earlier: [Entry], found: [Earthquake]) -> Map<Size, Int> {
  var holder_of = Map<Text, Size>()
  for index, quake in found {
    for pick in quake.picks() { holder_of[pick.id] = index }
  }

  var numbers = Map<Size, Int>()
  for entry in earlier {
    picks = entry.earthquake.picks()
    var shares = Map<Size, Int>()
    for pick in picks { shares.increment(holder_of.get(pick.id) else continue) }
    for index, share in shares {
      if 2 * share > picks.size {
        numbers[index] = min(entry.number, numbers.get(index) else entry.number)
      }
    }
  }

  numbers
}

// Returns the history in which `found` is the whole list.
pub fn History.followed_by(self, found: [Earthquake]) -> History {
  inherited = inherited_numbers(@entries, found)
  var next = History { last_number: @last_number }
  for index, earthquake in found {
    if not inherited.has(index) { next.last_number += 1 }
    next.entries.push(Entry { number: inherited.get(index) else next.last_number, earthquake })
  }

  next
}

// The silent stations are left out, since they're no part of the result.
fn is_revised(was: Earthquake, now: Earthquake) -> Bool {
  was.time != now.time or was.place != now.place or was.readings != now.readings
}

// Lists the added and revised earthquakes in time order, and then the withdrawn ones.
pub fn changes(before: History, after: History) -> List<Change> {
  earlier = Map.of(before.entries, entry => (entry.number, entry))
  var found = List<Change>()
  for now in after.entries {
    match earlier.get(now.number) {
      none => found.push(:added(now))
      some(was) => if is_revised(was.earthquake, now.earthquake) { found.push(:revised(was, now)) }
    }
  }

  kept = Set.of(after.entries.map(entry => entry.number))
  for was in before.entries {
    if not kept.has(was.number) { found.push(:withdrawn(was)) }
  }

  found
}
