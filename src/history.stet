// Numbers the earthquakes so that they can be followed from run to run, and works out what changed.
import ./earthquake { Earthquake }
import ./picks { Pick }

pub data Entry { number: Int, earthquake: Earthquake }

pub data History {
  entries: List<Entry> = [],  // in time order
  last_number: Int = 0,       // Withdrawn earthquakes' numbers stay used.
}

// No two earthquakes share a number, and each number has been counted as used.
pub spec fn History.has_own_numbers(self) -> Bool {
  @entries.all_distinct(entry => entry.number)
    and every entry in @entries { entry.number <= @last_number }
}

// `now` has more of the listings that `was` had than it lacks. Each counts once, so that one
// station's repeats can't outweigh the other stations. Only P picks count, then and now.
pub spec fn continues(now: Earthquake, was: Earthquake) -> Bool {
  was.p_picks_by_listing().sum(own => support(own, now)) > 0
}

// Is 1 if `now` has over half of a listing's picks, -1 if it has under half, or else 0.
spec fn support(own: [Pick], now: Earthquake) -> Int {
  kept = own.count(pick => has_p_pick(now, pick.id))
  if 2 * kept > own.size { 1 } else if 2 * kept < own.size { -1 } else { 0 }
}

spec fn has_p_pick(quake: Earthquake, id: Text) -> Bool {
  any pick in quake.picks() { pick.id == id and pick.phase == :p }
}

pub type Change = added(Entry) | revised(was: Entry, now: Entry) | withdrawn(Entry)

spec fn are_holders(holder_of: Map<Text, Size>, found: [Earthquake]) -> Bool {
  every id, index in holder_of { index < found.size and has_p_pick(found[index], id) }
}

// Maps each P pick's id to the index of its earthquake.
fn holders(found: [Earthquake]) -> Map<Text, Size> {
  claim are_holders(result, found)

  var holder_of = Map<Text, Size>()
  for index, quake in found {
    for pick in quake.p_picks() { holder_of[pick.id] = index }
  }

  holder_of
}

// A listing's support for the earthquake at `index`.
fn vote(own: [Pick], index: Size, holder_of: Map<Text, Size>) -> Int {
  (2 * own.count(pick => holder_of.get(pick.id) == index) - own.size).sign()
}

proof fn vote_is_supported(
  own: [Pick],
  index: Size,
  holder_of: Map<Text, Size>,
  found: [Earthquake],
) {
  require index < found.size and are_holders(holder_of, found)
  claim vote(own, index, holder_of) <= support(own, found[index])

  prove own.count(pick => holder_of.get(pick.id) == index)
    <= own.count(pick => has_p_pick(found[index], pick.id))
}

// Returns the index of the earthquake that continues an earlier one, if any does.
fn successor(was: Earthquake, holder_of: Map<Text, Size>) -> Size? {
  claim if result is some(index) {
    was.p_picks_by_listing().sum(own => vote(own, index, holder_of)) > 0
  }

  by_listing = was.p_picks_by_listing()
  for pick in was.p_picks() {
    index = holder_of.get(pick.id) else continue
    if by_listing.sum(own => vote(own, index, holder_of)) > 0 { return index }
  }

  none
}

// Maps the index of each earthquake that continues an earlier one to that one's number. If it
// continues several, it gets the oldest number.
fn inherited_numbers(earlier: [Entry], found: [Earthquake]) -> Map<Size, Int> {
  claim every index, number in result {
    index < found.size and any was in earlier {
      was.number == number and continues(found[index], was.earthquake)
    }
  }

  claim if earlier.all_distinct(entry => entry.number) {
    every a, number in result {
      every b, other in result { a == b or number != other }
    }
  }

  holder_of = holders(found)
  var numbers = Map<Size, Int>()
  for at, entry in earlier {
    invariant every index, number in numbers {
      index < found.size and any was in earlier[..at] {
        was.number == number and continues(found[index], was.earthquake)
      }
    }

    invariant if earlier.all_distinct(was => was.number) {
      every a, number in numbers {
        every b, other in numbers { a == b or number != other }
      }
    }

    index = successor(entry.earthquake, holder_of) else continue

    // A pick that `holder_of` gives to an earthquake is one of its own.
    spec by_listing = entry.earthquake.p_picks_by_listing()
    prove index < found.size
    prove every own in by_listing { vote(own, index, holder_of) <= support(own, found[index]) } by {
      vote_is_supported(own, index, holder_of, found)
    }

    proof sum_le(by_listing, own => vote(own, index, holder_of), own => support(own, found[index]))
    prove continues(found[index], entry.earthquake)
    numbers[index] = min(entry.number, numbers.get(index) else entry.number)
  }

  numbers
}

// Each number has never been used before, or else it has stayed with the same earthquake.
pub spec fn History.keeps_numbers_of(self, earlier: History) -> Bool {
  @last_number >= earlier.last_number and every now in @entries {
    now.number > earlier.last_number or any was in earlier.entries {
      was.number == now.number and continues(now.earthquake, was.earthquake)
    }
  }
}

// Returns the history in which `found` is the whole list.
pub fn History.followed_by(self, found: [Earthquake]) -> History {
  claim result.entries.size == found.size
    and every i, entry in result.entries { identical(entry.earthquake, found[i]) }
  claim if @has_own_numbers() { result.has_own_numbers() }
  claim result.keeps_numbers_of(self)

  inherited = inherited_numbers(@entries, found)
  var next = History { last_number: @last_number }
  for index, earthquake in found {
    invariant next.entries.size == index and next.last_number >= @last_number
    invariant every i, entry in next.entries {
      if inherited.get(i) is some(number) {
        entry.number == number
      } else {
        @last_number < entry.number <= next.last_number
      }
    }

    if not inherited.has(index) { next.last_number += 1 }
    next.entries.push(Entry { number: inherited.get(index) else next.last_number, earthquake })
  }

  next
}

// A number that has been withdrawn is still withdrawn after the next run, and so for good.
pub proof fn withdrawn_number_never_returns(history: History, found: [Earthquake], number: Int) {
  require number <= history.last_number and not history.lists(number)
  claim if history.followed_by(found) returns next {
    number <= next.last_number and not next.lists(number)
  }
}

// The silent stations are left out, since they're no part of the result.
fn is_revised(was: Earthquake, now: Earthquake) -> Bool {
  was.time != now.time or was.place != now.place or was.readings != now.readings
}

// Lists the added and revised earthquakes in time order, and then the withdrawn ones.
pub fn changes(before: History, after: History) -> List<Change> {
  claim if before.has_own_numbers() { tells_all(result, before, after) }
  claim every change in result { has_happened(change, before, after) }

  earlier = Map.of(before.entries, entry => (entry.number, entry))
  var found = List<Change>()
  for now in after.entries {
    match earlier.get(now.number) {
      none => found.push(:added(now))
      some(was) => if is_revised(was.earthquake, now.earthquake) { found.push(:revised(was, now)) }
    }
  }

  kept = Set.of(after.entries.map(entry => entry.number))
  for was in before.entries {
    if not kept.has(was.number) { found.push(:withdrawn(was)) }
  }

  found
}

spec fn History.lists(self, number: Int) -> Bool {
  any entry in @entries { entry.number == number }
}

// They'd be listed with the same time, place, picks and timing errors.
spec fn are_alike(a: Earthquake, b: Earthquake) -> Bool {
  a.time == b.time and a.place == b.place and a.readings == b.readings
}

// Each earthquake that came, went or is different has a change.
pub spec fn tells_all(told: [Change], before: History, after: History) -> Bool {
  (every now in after.entries {
    before.lists(now.number)
      or any change in told { change is :added(entry) and identical(entry, now) }
  })
    and (every was in before.entries {
      after.lists(was.number)
        or any change in told { change is :withdrawn(entry) and identical(entry, was) }
    })
    and (every now in after.entries {
      every was in before.entries {
        if was.number == now.number and not are_alike(was.earthquake, now.earthquake) {
          any change in told {
            change is :revised(a, b) and identical(a, was) and identical(b, now)
          }
        }
      }
    })
}

spec fn History.holds(self, entry: Entry) -> Bool {
  any other in @entries { identical(other, entry) }
}

spec fn has_happened(change: Change, before: History, after: History) -> Bool {
  match change {
    :added(now) => after.holds(now) and not before.lists(now.number)
    :withdrawn(was) => before.holds(was) and not after.lists(was.number)
    :revised(was, now) => before.holds(was)
      and after.holds(now)
      and was.number == now.number
      and not are_alike(was.earthquake, now.earthquake)
  }
}
