import ./absence { Absence }
import ./picks { Pick }
import ./samples { Source, at_ms, catalog_of, first_hour, picks_of, quake_of }

test "the whole report" {
  var felt = picks_of(Source { down: 3000 }, [0, 2, 3, 4, 5, 8])
  felt[5].time += 40ms
  felt.push(Pick { id: "A/x", station: "A.KRE", time: at_ms(5000) })
  felt.push(Pick { id: "B/y", station: "B.\u{1b}[2J", time: at_ms(6000) })
  catalog = catalog_of(felt)
  expect report(catalog, [:added(catalog.history.entries[0])], first_hour(), true, false) == """
    Earthquakes from 2027-03-01T00:00:00.000Z to 2027-03-01T01:00:00.000Z: 1
    No.  Origin time               Latitude  Longitude  Depth km  Stations  RMS s  Worst s  Notes
    #1   2027-03-01T00:01:00.000Z   65.0090   -17.0212       3.0         5  0.000    0.001  at the grid's edge; silent: A.DYN=B.SH2

    Picks in earthquakes: 6
    No.  Time                      Station  Pick       Error s
    #1   2027-03-01T00:01:00.787Z  A.ASK    A/60000-0   +0.000
    #1   2027-03-01T00:01:00.827Z  B.SH1    B/60000-8   +0.040
    #1   2027-03-01T00:01:00.938Z  A.HER    A/60000-2   +0.000
    #1   2027-03-01T00:01:01.603Z  B.MID    B/60000-4   +0.001
    #1   2027-03-01T00:01:01.664Z  B.OSK    B/60000-5   +0.000
    #1   2027-03-01T00:01:01.673Z  A.KRE    A/60000-3   +0.000

    Leftover picks: 2
    Time                      Station  Pick  Notes
    2027-03-01T00:00:05.000Z  A.KRE    A/x
    2027-03-01T00:00:06.000Z  B.\u{fffd}[2J   B/y   the station isn't listed

    Changes since the last run: 1
    No.  Origin time               Change  Details
    #1   2027-03-01T00:01:00.000Z  new     5 stations

    """
}

test "a report begins by naming the network that failed" {
  var catalog = catalog_of(picks_of(Source {}))
  usual = report(catalog, [], first_hour(), true, false)
  catalog.seen.absent = Absence { network: "B", fetched: first_hour() }
  expect report(catalog, [], first_hour(), true, false)
    == "B failed in this run, so its latest picks are missing.\n\n{usual}"
}

test "an earthquake that spans two periods is shown in the first" {
  catalog = catalog_of(picks_of(Source {}))
  first = Period { from: at_ms(0), to: at_ms(61_000) }
  second = Period { from: at_ms(61_000), to: at_ms(99_000) }
  expect report(catalog, [], first, false, false).contains("#1")
  expect report(catalog, [], second, false, false) == """
    Earthquakes from 2027-03-01T00:01:01.000Z to 2027-03-01T00:01:39.000Z: 0

    Leftover picks: 0

    Changes since the last run: 0

    """
}

test "an earthquake is shown in the period of its first pick, and not of its origin time" {
  catalog = catalog_of(picks_of(Source {}))
  before_picks = Period { from: at_ms(0), to: at_ms(60_300) }
  expect not report(catalog, [], before_picks, true, false).contains("#1")
  expect report(catalog, [], Period { ..first_hour(), from: at_ms(60_300) }, false, false)
    .contains("#1")
}

test "an earthquake from another time is listed apart, if it's new or revised" {
  catalog = catalog_of(picks_of(Source {}) + picks_of(Source { ms: 900_000 }))
  [early, late] = catalog.history.entries else panic("there are two")
  change = each(Change.added(early), :revised(Entry { ..early, earthquake: quake_of("ab") }, early))
  later = Period { ..first_hour(), from: at_ms(120_000) }
  expect report(catalog, [change, :added(late)], later, false, false).starts_with("""
    Earthquakes from 2027-03-01T00:02:00.000Z to 2027-03-01T01:00:00.000Z: 1
    No.  Origin time               Latitude  Longitude  Depth km  Stations  RMS s  Worst s  Notes
    #2   2027-03-01T00:14:59.999Z   65.0090   -17.0212       2.0         8  0.001    0.002

    New or revised outside that time: 1
    No.  Origin time               Latitude  Longitude  Depth km  Stations  RMS s  Worst s  Notes
    #1   2027-03-01T00:00:59.999Z   65.0090   -17.0212       2.0         8  0.001    0.002

    Leftover picks: 0
    """)
  expect not report(catalog, [:withdrawn(early)], later, false, false).contains("outside")
}

test "a leftover pick is shown in its own period" {
  catalog =
    catalog_of([0, 999, 1000].map(ms => Pick { id: "A/{ms}", station: "A.KRE", time: at_ms(ms) }))
  printed = report(catalog, [], Period { from: at_ms(1), to: at_ms(1000) }, false, false)
  expect printed.contains("Leftover picks: 1\n") and printed.contains("A/999")
}

test "a leftover pick says why it can't be used" {
  felt = [("A.KRE", Phase.s), ("A.KRE", :other), ("A.NEW", :s), ("A.NEW", :other)].map(
    ((station, phase)) => Pick { id: "{station}-{phase.name}", station, time: at_ms(0), phase }
  )
  expect leftover_section(catalog_of(felt), first_hour(), false) == """
    Leftover picks: 4
    Time                      Station  Pick         Notes
    2027-03-01T00:00:00.000Z  A.KRE    A.KRE-other  the phase isn't P or S
    2027-03-01T00:00:00.000Z  A.KRE    A.KRE-s      no S speed is set
    2027-03-01T00:00:00.000Z  A.NEW    A.NEW-other  the station isn't listed
    2027-03-01T00:00:00.000Z  A.NEW    A.NEW-s      the station isn't listed

    """
}

test "with an S speed, both lists of earthquakes count S arrivals, and picks have their phases" {
  var quake = quake_of("abc")
  quake.readings[2].picks[0].phase = :s
  quake.readings[2].error_ms = -300
  var catalog = catalog_of(Phase.all.map(phase => Pick {
    id: phase.name,
    station: "A.KRE",
    time: at_ms(0),
    phase,
  }))

  catalog.history.entries = [Entry { number: 1, earthquake: quake }]
  changes: List<Change> = [:added(catalog.history.entries[0])]
  list = """
    No.  Origin time               Latitude  Longitude  Depth km  Stations  S  RMS s  Worst s  Notes
    #1   2027-03-01T00:00:00.000Z   65.0000   -17.0000       2.0         2  1  0.173    0.300
    """
  expect report(catalog, changes, first_hour(), true, true).cut_text(list).1 == """


    Picks in earthquakes: 3
    No.  Time                      Station  Pick  Phase  Error s
    #1   2027-03-01T00:00:01.000Z  a        a     P       +0.000
    #1   2027-03-01T00:00:01.000Z  b        b     P       +0.000
    #1   2027-03-01T00:00:01.000Z  c        c     S       -0.300

    Leftover picks: 3
    Time                      Station  Pick   Phase  Notes
    2027-03-01T00:00:00.000Z  A.KRE    other  ?      the phase isn't P or S
    2027-03-01T00:00:00.000Z  A.KRE    p      P
    2027-03-01T00:00:00.000Z  A.KRE    s      S

    Changes since the last run: 1
    No.  Origin time               Change  Details
    #1   2027-03-01T00:00:00.000Z  new     2 stations

    """
  later = Period { ..first_hour(), from: at_ms(60_000) }
  expect report(catalog, changes, later, false, true).contains("outside that time: 1\n{list}")
}

test "each earthquake is shown under its own number, with its own errors" {
  var catalog = catalog_of(picks_of(Source {}) + picks_of(Source { ms: 900_000 }))
  for i, edit entry in catalog.history.entries {
    entry.number = [7, 3][i]
    for edit reading in entry.earthquake.readings { reading.error_ms = 0 }
    entry.earthquake.readings[0].error_ms = [-200, 100][i]
  }

  printed = report(catalog, [], first_hour(), true, false)
  rows = printed.lines()[2..4].map(line => line.words().list())
  expect rows.map(words => "{words[0]} {words[6]} {words[7]}")
    == ["#7 0.071 0.200", "#3 0.035 0.100"]
  expect printed.count("#7 ") == 1 + 10 and printed.count("#3 ") == 1 + 10
}

test "every kind of change is shown, whatever its time" {
  changes: List<Change> = [
    :added(Entry { number: 9, earthquake: quake_of("wxyz") }),
    :revised(
      Entry { number: 4, earthquake: quake_of("abcd") },
      Entry { number: 4, earthquake: quake_of("abcde") },
    ),
    :withdrawn(Entry { number: 2, earthquake: quake_of("klmn") }),
  ]

  later = Period { ..first_hour(), from: at_ms(60_000) }
  expect report(catalog_of([]), changes, later, false, false).ends_with("""
    Changes since the last run: 3
    No.  Origin time               Change     Details
    #9   2027-03-01T00:00:00.000Z  new        4 stations
    #4   2027-03-01T00:00:00.000Z  revised    gained 1 pick, 4 to 5 stations
    #2   2027-03-01T00:00:00.000Z  withdrawn  its picks no longer form an earthquake of their own

    """)
}

test "a revision says what's different" {
  var now = quake_of("abcxy")
  now.place.depth_m += 1500
  now.time -= 20ms
  expect differences(quake_of("abcd"), now)
    == "gained 2 picks, lost 1 pick, 4 to 5 stations, moved 1.5 km, origin time -0.020 s"
  expect differences(now, now) == "recalculated"
}

test "a pick that becomes an S is one lost and one gained, and no longer counts as a station" {
  var now = quake_of("abcde")
  now.readings[4].picks[0].phase = :s
  expect differences(quake_of("abcde"), now) == "gained 1 pick, lost 1 pick, 5 to 4 stations"
  expect differences(quake_of("abcd"), now) == "gained 1 pick"
}
