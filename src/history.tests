import ./earthquake { Reading }
import ./samples { quake_of }

// Takes a list for each run, in which a word is an earthquake and its letters are the picks.
// Describes the last run's changes.
fn last_changes(runs: [Str]) -> Text {
  var before = History {}, after = History {}
  for run in runs {
    before = after
    after = before.followed_by(run.words().map(word => quake_of(word)))
  }

  changes(before, after)
    .map(change => match change {
      :added(entry) => "+{entry.number}"
      :revised(_, entry) => "~{entry.number}"
      :withdrawn(entry) => "-{entry.number}"
    })
    .join(" ")
}

test "an earthquake keeps its number while it keeps most of its picks" {
  expect last_changes(["abcd efgh"]) == "+1 +2"
  expect last_changes(["abcd efgh", "abcd efgh"]) == ""
  expect last_changes(["abcd efgh", "wxyz abcd efgijk"]) == "+3 ~2"
  expect last_changes(["abcd", "abxy"]) == "+2 -1"
}

test "a merge keeps the oldest number, and a split leaves it with the larger part" {
  expect last_changes(["efgh", "abcd efgh", "abcdefgh"]) == "~1 -2"
  expect last_changes(["abcd", "abcd efgh", "abcdefgh"]) == "~1 -2"
  expect last_changes(["abcdefghi", "abcd efghi"]) == "+2 ~1"
}

// A word is a listing, and its letters are its picks.
fn quake_picked_by(listings: Str) -> Earthquake {
  readings = listings.words().map(word => {
    Reading {
      picks: quake_of(word).picks().map(pick => Pick { ..pick, station: word }),
      error_ms: 0,
    }
  })

  Earthquake { ..quake_of("a"), readings }
}

test "a listing goes with most of its picks, and counts for neither side if they're split evenly" {
  was = quake_picked_by("abc de fg h")
  (now, number) = each(("ab h", 2), ("ab d h", 1), ("a de fg", 2), ("a d fg h", 1), ("abc d f", 2))
  expect History {}.followed_by([was]).followed_by([quake_picked_by(now)]).entries[0].number
    == number
}

// The picks that are named in `letters` become S picks.
fn with_s(take quake: Earthquake, letters: Str) -> Earthquake {
  for edit reading in quake.readings {
    if letters.contains(reading.picks[0].id) { reading.picks[0].phase = :s }
  }

  quake
}

test "only P picks decide a number, and one that's no longer a P is lost" {
  was = with_s(quake_of("abcduvwxy"), "uvwxy")
  (now, s_picks, number) = each(
    ("abcd", "", 1),
    ("abcduvwxy", "auvwxy", 1),
    ("abcduvwxy", "abuvwxy", 2),
    ("abefuvwxy", "uvwxy", 2),
    ("uvwxy", "", 2),
  )
  next = History {}.followed_by([was]).followed_by([with_s(quake_of(now), s_picks)])
  expect next.entries[0].number == number
}

test "a withdrawn number isn't used again" { expect last_changes(["abcd", "", "abcd"]) == "+2" }

test "a move is a revision, and so is a new time or a new timing error" {
  quake = quake_of("abcd")
  before = History {}.followed_by([quake])
  var moved = copy quake
  match each(0..3) {
    0 => moved.place.depth_m += 1
    1 => moved.time += 1ms
    else => moved.readings[0].error_ms += 1
  }

  expect changes(before, before.followed_by([moved])) is [:revised(_, _)]
}

type Holder = Int where 0 <= it <= 3

// Takes the earthquake that each pick is in, if any. A pick's id is its index.
fn quakes_of(holders: [Holder?]) -> List<Earthquake> {
  var words: List<Text> = ["", "", "", ""]
  for pick, holder in holders { words[holder else continue].add("{pick}") }
  words.filter(word => word != "").map(word => quake_of(word))
}

test "a reader who follows the changes has the list" (runs: List<[Holder?; 8]>) {
  var history = History {}, followed = Map<Int, Earthquake>(), ever_used = Set<Int>()
  for holders in runs {
    found = quakes_of(holders)
    next = history.followed_by(found)

    for change in changes(history, next) {
      match change {
        :added(entry) => {
          expect ever_used.add(entry.number)
          followed[entry.number] = entry.earthquake
        }
        :revised(was, now) => {
          expect followed.get(now.number) == was.earthquake
          followed[now.number] = now.earthquake
        }
        :withdrawn(entry) => expect followed.swap_remove(entry.number) == entry.earthquake
      }
    }

    expect followed.size == found.size
    expect next.entries.filter_map(entry => followed.get(entry.number).map(quake => copy quake))
      == found
    history = next
  }
}

type Repeats = Int where 0 <= it <= 6

test "repeats that stay with their picks make no difference to any number" (
  runs: [[Holder?; 8]; 3],
  repeats: [Repeats; 8],
) {
  var plain = History {}, repeated = History {}
  for run, holders in runs {
    var found = quakes_of(holders)
    plain = plain.followed_by(found)

    // Each run brings more of them.
    for edit quake in found {
      for edit reading in quake.readings {
        first = copy reading.picks[0]
        count = (run + 1) * repeats[first.id.to_int() else panic("it's a digit")]
        reading.picks += List.filled_by(count, i => Pick { ..first, id: "{first.id}-{i}" })
      }
    }

    repeated = repeated.followed_by(found)
    expect repeated.entries.map(entry => entry.number) == plain.entries.map(entry => entry.number)
  }
}

test "S picks make no difference to any number, wherever they go" (
  runs: [([Holder?; 8], [Holder; 8]); 3],
) {
  var plain = History {}, both = History {}
  for (p_holders, s_holders) in runs {
    var found = quakes_of(p_holders)
    plain = plain.followed_by(found)

    // Each listing has an S pick too, which needn't be where its P pick is.
    for listing, holder in s_holders {
      pick = Pick { id: "S{listing}", station: "{listing}", time: samples.at_ms(2000), phase: :s }
      if edit found.get(holder) is some(quake) {
        quake.readings.push(Reading { picks: [pick], error_ms: 0 })
      }
    }

    both = both.followed_by(found)
    expect both.entries.map(entry => entry.number) == plain.entries.map(entry => entry.number)
  }
}
