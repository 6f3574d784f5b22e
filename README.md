# Tremors From Two Networks
`tremors` fetches picks and station positions from two sensor networks, groups the picks into small earthquakes, and locates each on a coarse underground grid. It keeps a catalog between runs, so late uploads revise the list. It prints the earthquakes with their timing errors, the leftover picks, and the changes since the last run.

## Try it
Build it with `stet build`, which writes tmp/main. The demo serves two made-up networks around Askja for ten minutes.

    python3 demo/networks.py 8700 &
    sleep 1
    export NETWORK_A_URL=http://127.0.0.1:8700/NORTH NETWORK_B_URL=http://127.0.0.1:8700/SOUTH
    tmp/main demo/askja.json tmp/askja --from 2025-06-01T00:00:00Z --to 2025-06-01T02:00:00Z
    curl -s -X POST http://127.0.0.1:8700/late   # three stations upload late
    tmp/main demo/askja.json tmp/askja --to 2025-06-01T02:00:00Z

The second run prints:

    Earthquakes from 2025-06-01T00:00:00.000Z to 2025-06-01T02:00:00.000Z: 4
    No.  Origin time               Latitude  Longitude  Depth km  Stations  RMS s  Worst s  Notes
    #1   2025-06-01T00:47:03.592Z   65.0500   -16.6651       5.0         9  0.056    0.124
    #2   2025-06-01T01:26:20.229Z   65.1038   -16.8777       4.0        11  0.033    0.076
    #3   2025-06-01T01:37:42.037Z   65.1038   -16.6436       7.0         7  0.035    0.057
    #4   2025-06-01T01:46:02.703Z   64.9782   -16.6441       8.0        11  0.042    0.079

    Leftover picks: 5
    Time                      Station    Pick      Notes
    2025-06-01T00:03:41.416Z  SOUTH.S01  SOUTH/0
    2025-06-01T00:03:41.575Z  SOUTH.S06  SOUTH/1
    2025-06-01T00:31:00.630Z  NORTH.N05  NORTH/50
    2025-06-01T00:41:12.065Z  NORTH.N10  NORTH/49
    2025-06-01T01:47:58.693Z  SOUTH.S06  SOUTH/51

    Changes since the last run: 4
    No.  Origin time               Change   Details
    #1   2025-06-01T00:47:03.592Z  revised  gained 2 picks, 7 to 9 stations, origin time +0.012 s
    #2   2025-06-01T01:26:20.229Z  revised  gained 3 picks, 8 to 11 stations, origin time -0.007 s
    #3   2025-06-01T01:37:42.037Z  revised  gained 1 pick, 6 to 7 stations, moved 1.0 km, origin time +0.120 s
    #4   2025-06-01T01:46:02.703Z  revised  gained 3 picks, 8 to 11 stations, origin time -0.016 s

## Running it
The two operands are the volcano's settings and a folder, where the catalog is kept as catalog.json.

| Option | Meaning |
|-|-|
| `--from TIME`, `--to TIME` | The time to fetch and show. By default it's from the catalog's start until now, so only the first run needs `--from`. |
| `--window LENGTH` | How much new time to ask for in one request. The default is `1h`. Late uploads are asked for in one request, for all of the catalog's time. |
| `--picks` | Also list each earthquake's picks and their timing errors. |
| `--refetch` | Fetch all of the catalog's time again, and not just its late uploads. |
| `--carry-on` | If one network fails, go on with the other, as below. |

If a run finds or revises an earthquake outside the time that's shown, such as one that began just before `--from`, it lists it under "New or revised outside that time".

It exits with 1 if a network fails and it can't carry on, with 2 for a mistake in the setup or a catalog that can't be read, and with 3 if the catalog fails its audit or can't be printed or saved. New numbers only hold if the run exits with 0. If the save fails after the report has been printed, the message says "the numbers of new earthquakes in this report don't hold".

| Setting | Meaning | Default |
|-|-|-|
| `latitude`, `longitude` | The grid's center | |
| `half_width_m`, `max_depth_m`, `spacing_m` | How far the grid goes to each side and below sea level, and the distance between its nodes, of which there may be a million | |
| `wave_speed_m_per_s` | The speed of the first (P) wave, which travels in straight lines | |
| `s_wave_speed_m_per_s` | The speed of the second (S) wave, which has to be lower. Both are from 100 to 20,000 | None, so S picks are left over |
| `pick_error_ms` | How wrong a pick may be. A wave's *tolerance* is this plus the time that the wave takes for half of a cell's diagonal | 100 |
| `min_stations` | How many physically different stations an earthquake needs a P arrival from. Four picks can nearly always be fitted, so use more if you can | 4 |
| `max_silent_stations` | How many online stations may have missed an earthquake, of those nearer to it than its nearest `min_stations`. With more, it's held back, as below | 2 |
| `same_station_m` | Stations this close on the map are one physical station | 100 |

Which listings are one physical station depends on their places alone, whether or not they were online, and one that's between two others can join them. If you have a dense array, lower `same_station_m`.

## Silent stations
Earthquakes are chosen, with their picks, places and times, best first and with no regard to silence. Each that has more than `max_silent_stations` silent stations is then *held back*. It isn't listed, and its picks are left over and go to no other earthquake. If it was listed before, it's withdrawn, and it gets a new number if it comes back.

A station that's online but hasn't uploaded yet looks silent, so an earthquake may be held back until its nearest stations have uploaded. A catalog from before this rule gets its answers at the next run, with no `--refetch`.

The picks can't always show that an earthquake is outside the grid. Such an earthquake may be held back, listed "at the grid's edge", or still misplaced or split. The cure is a larger grid.

## When one network is down
A network fails if it can't be reached, refuses a request or sends a bad reply, after three tries where that may help. Every request has its own three, however many have failed before it. A network's failure usually ends the run with 1, with no report and nothing saved. With `--carry-on`, the run goes on with the other network, and prints, saves and exits as usual. The message about the failure goes to standard error, and the report begins with a line like this one, and then a blank line:

    SOUTH failed in this run, so its latest picks are missing.

- Nothing that the failed network sent in this run is used, not even its list of stations. The picks and stations that the catalog already has from it are used as before.
- Its stations, shared ones too, are offline for all the time that's been added to the catalog since it last answered. So they don't count against the other network's earthquakes in that time.
- When it's back, the next run needs no option. That asks it for all of the time that it missed, and only for the late uploads of the rest, if it gives cursors. Its `online` periods then apply as usual, so an earthquake that was found without it may be revised or withdrawn.
- If it fails in a run with `--refetch`, its old picks aren't fetched again until you give that option again.

The run still exits with 1 if both networks fail, or if one does and there's no catalog yet, and with 2 if an address leads to a network that isn't one of the catalog's two. Catalogs from before this option work with it. But an older program can't read a catalog whose last run carried on.

## Several picks of one shaking
Both networks may pick a shaking at a station that they share, and one may pick it again under a new id. An *arrival* is one wave's shaking at one physical station, with all its picks. A station's picks are taken in time order, and a pick joins an arrival of its own wave there if both of these hold:
- It's within two of that wave's tolerances of the arrival's first pick.
- If the arrival already has picks from the pick's own listing, it's at most twice `pick_error_ms` after the earliest of those.

If several arrivals could take it, the earliest does. If none can, it begins a new one.

An arrival counts once, and goes by its first pick. Its other picks stay with it, in an earthquake or among the leftovers. `--picks` lists each with its own timing error, but they aren't in "RMS s" or "Worst s". A saved catalog that lists an earthquake twice because of such repeats loses the copy at its next run, and the older number stays.

The picks alone can't tell a repeat from a second earthquake. So two real earthquakes that reach a station that close together share one arrival there, and repeats that are further apart can still make a copy. The picks can't say which of two twins is right, either. A repeat that's earlier than its twin gives the arrival its time, so it can move an earthquake, or leave that station out of it. Even within the limits above, it can also split an earthquake in two, or withdraw it. The order of uploads makes no difference.

## S waves
Stations also pick the slower S wave, which pins down the depth that P picks leave loose. To use those picks, set `s_wave_speed_m_per_s`. The catalog keeps each pick's phase either way, so you can add the setting later with no `--refetch`.

| A pick's `phase` | Means | If it's left over, its note is |
|-|-|-|
| "P", "Pg", null or none | P | |
| "S" or "Sg" | S | "no S speed is set", if none is |
| Any other text | Neither, so it's always left over | "the phase isn't P or S" |

"the station isn't listed" replaces both notes. A pick that's sent again with another phase is a corrected pick.

- S waves travel in straight lines, and have their own tolerance. S picks form arrivals as above, and never share one with a P pick.
- An earthquake has at most one P arrival and one S arrival at each physical station. Each fits the one origin, within its own wave's tolerance. A station may give an S without a P.
- Only stations with a P count toward `min_stations`, and in "Stations". So S picks alone never make an earthquake.
- In choosing a place, and where earthquakes compete for a pick, more stations win, then more S arrivals, then smaller timing errors.
- S arrivals count just as P arrivals do in "RMS s", in "Worst s" and in the origin time. That's the mean of the times that the arrivals imply, moved only as far as keeps each within its tolerance.
- A station isn't silent if it has a P pick when the P wave could have come, or an S pick when the S wave could have. Whether it was online, and which stations are the nearest `min_stations`, go by the P wave alone.
- Whether an earthquake keeps its number goes by its P picks alone, and one that's no longer a P counts as lost. So gaining or losing S picks is only a revision, unless that leaves it with too many silent stations. It never goes without its S arrivals to avoid being held back.

With the setting, the lists of earthquakes have a column "S", which counts their S arrivals, and the lists of picks have a column "Phase", with P, S or ?.

The picks in a catalog from before phases were kept count as P, until they're sent again or `--refetch` brings their phases. An S wave that's sent with no phase is taken for a P, and can still make a copy of its earthquake. Where no pick has a phase, the earthquakes are the same with or without the setting.

## What a network serves
`GET /stations` gives the network's name, its stations, and when each was online. The `cursor` marks how far the uploads have come. If it's left out, every run fetches everything again.

    {"network": "NORTH", "cursor": "17", "stations": [
      {"code": "N01", "latitude": 65.05, "longitude": -16.8, "elevation_m": 950,
       "online": [{"from": "2025-01-01T00:00:00Z", "to": "2025-03-01T00:00:00Z"},
                  {"from": "2025-04-01T00:00:00Z"}]}]}

`GET /picks?from=TIME&to=TIME` gives the picks in that time, which has to include any at exactly `from`. Each has an id that the network never uses for another pick. With `&since=CURSOR`, it may leave out those that were uploaded before that cursor. A pick's `phase` is optional, and one that isn't text or null makes the reply a bad one.

    {"picks": [{"id": "1042", "station": "N01", "time": "2025-06-01T00:12:03.250Z", "phase": "P"}]}

A pick that's sent again under its id replaces the old one. A pick stays when a network stops sending it, even with `--refetch`, since old picks may exist nowhere else. So one that's corrected to a time outside the catalog's period stays at its old time, and can hold up an earthquake that a fresh catalog wouldn't have.

## Other limits
**Finding earthquakes**
- More stations win. So two small earthquakes a few seconds apart can be listed as one, in a wrong place, and one stray pick can move a small earthquake by kilometers.
- A glitch that makes every station pick at once can be listed as an earthquake, even with no note.
- A place that the picks can't pin down gets no note. If the stations are in a line, an earthquake may be put on the wrong side of it.
- The grid's top is at sea level. An earthquake above that is put at or below it, with no note.
- One run with a slip in the settings can withdraw earthquakes, which come back under new numbers.

**Stations**
- A station's new position applies to its old picks too, so really moving a station can move earlier earthquakes.
- A pick that's neither P nor S, such as "Pn", doesn't keep its station from being silent.
- A listing that's dropped or renamed keeps its physical station offline from then on, so that station is never silent again.

**Networks**
- One bad pick, such as a time with no zone, fails its whole network for as long as it's sent.
- A network that accepts a connection and never answers delays the report by three minutes, even with `--carry-on`.
- A network that's down can still hold back an earthquake from before it failed, if its stations hadn't uploaded.
- Late uploads are asked for in one request, whatever `--window` is. If a network refuses so long a period, it fails in every run without `--refetch`.

## What's still slow
- A swarm with no long pause is searched again in full when any of its picks is added or changed. So one more earthquake costs as much as the whole swarm did.
- The more that earthquakes overlap, the longer each takes. With P and S picks at 40 stations, 200 earthquakes take about 1 s if they're 2 s apart, 20 s if they're 1 s apart, and 30 s if they come at random, 2 s apart on average.
- A finer grid slows a swarm down. With `spacing_m` 250 in place of 1000, 100 earthquakes that are 2 s apart take about 10 s.
- Steady noise is slow, and makes false earthquakes. Ten minutes of random picks at four stations, with `min_stations` at 4, take about 1 s at one pick a second each, 6 s at two, and a minute at five.

## What's proved, checked and tested
The rules are numbered as in NOTES.md, and src/rules.stet states rules 1 to 3 for a finished list.

**Proved:**
- *Rules 1 to 3: each new or revised earthquake is sound.* It's made of picks that the catalog holds, and shares none with another such earthquake. It has the required number of P arrivals, and any two arrivals of one wave are at stations over `same_station_m` apart. Each arrival's timing error is worked out rightly from its first pick, and is within its wave's tolerance. Its other picks have the same phase, and are within two tolerances of the first. Unchanged earthquakes are left to the audit, below.
- *Rule 1: no pick goes missing.* The leftovers are exactly the catalog's picks that are in no earthquake. After a run, the catalog has a pick for every id that it had or that the run delivered.
- *Rule 2: a shared station counts once.* Two listings within `same_station_m` are never two physical stations. That listings further apart stay separate, unless a chain links them, is partly proved and otherwise tested.
- *Rule 4: an offline station doesn't count against an earthquake.* A station isn't silent if, at any moment when the P wave could have come, either network had it offline. Nor is it if that moment wasn't fetched, or if a network that lists it has failed and hasn't sent that moment's picks. It's only tested that a station which picked either wave in time isn't silent, and that nothing else is held against an earthquake.
- *Rule 5: an earthquake appears once.* Only the next three things are proved, and not the rule itself. An origin outside the grid, or a repeat that's earlier than its twin, can still make one earthquake appear twice.
  - Picks that could make one earthquake are always searched together, whichever window or run brought them.
  - The windows that are planned cover all the time that earlier runs didn't fetch, and a network is only given its own cursor.
  - Each P pick at a physical station is in one arrival, the earliest that it may join, and so is each S pick if there's an S speed. Two arrivals of one wave at one station are over twice `pick_error_ms` apart, so a closer repeat leaves no spare arrival to make a copy.
- *Rule 6: numbers aren't reused, and every change is listed.* A saved number is either higher than any saved before, or stays with an earthquake that has kept more of its listings than it has lost, as NOTES.md counts them. So a withdrawn number never returns. The changes are exactly the earthquakes that are new, are withdrawn, or have another time, place, pick or timing error. A catalog is refused if two earthquakes share a number, or one's number was never given out. It's only tested that picks are sorted rightly by listing, and that an earthquake does keep its number when it should.
- *Rule 7: a run that fails leaves the catalog whole.* The catalog is only saved after it has passed the audit and its report has been printed. Apart from making and locking the folder, nothing else writes a file. That a crash during the save does no harm is only tested.
- *Rule 8: a report says when a network has failed.* After a failure, a report is only made with `--carry-on`, and it begins with the "failed in this run" line. It's only tested that the line names the right network, and isn't there when both have answered.
- *Rule 9: a failure loses no pick or station.* A saved catalog has a pick for every id, and a station for every name, that the loaded one had. That a failed network's picks and places are also unchanged is only tested.
- *Rule 10: too much silence holds an earthquake back.* Of the earthquakes that a search chooses, it keeps just those that name at most `max_silent_stations` silent stations. That the choice is the same whatever the limit is only tested.

**What the proofs leave out.** They don't rule out a panic, and they don't say that any earthquake is found. They take the geometry, the travel times, the tolerances and the limits for repeats as the code works them out. Apart from rule 8's line, they don't cover the report's text or the saved JSON. They also go by what the search is given, so these steps before it are only tested:
- Every planned window is asked for, and a network that's back is asked for the right time.
- A corrected pick, position or `online` period replaces the old one, and reopens the earthquakes that it touches.
- Every listed station becomes part of a physical station.
- The search is told rightly what time was fetched, which network failed and which stations are that network's.

**Checked on every run,** before the report is printed or anything is saved, by an audit of the whole catalog: every earthquake is sound, as in rules 1 to 3 above, and no two share a pick or a number. It's proved that a catalog that breaks one of those can't pass. That a good one does pass is only tested. The audit doesn't look at silent stations, and can't tell that an earthquake is missing, or is listed twice with different picks.

**Only tested:**
- That earthquakes are found, in the right place, and that the better one gets a pick that two could use. A generated test compares the grouping with one that searches everything again after each earthquake, in noise and in swarms. Another compares the search's numbers of stations and S arrivals with trying every origin, and another checks that S picks never leave the search with fewer stations.
- That each appears once and is the same however its P and S picks were split among windows and runs. Generated tests compare a series of runs with a single one, a search that reuses the last run's results with one that doesn't, and a search that's split at long pauses with one over everything. Another repeats any of an earthquake's picks over several runs, and another checks that repeats which are no earlier than their twins leave each earthquake as it was.
- That silence only decides whether an earthquake is listed. A generated test compares the list with the one that has no limit on silence, and with one where no station is online. Another checks that an earthquake with exact picks is listed whole or not at all, whichever of them are late.
- That a run does carry on when it should, that it uses nothing that the failed network sent, and that a later run catches up. The generated series of runs includes some in which either network fails, and still has to end with what a single run finds.
- The geometry, the travel times and the tolerances.
- That an S speed changes nothing where there are no S picks.
- The report's text, and that someone who reads every report has seen each earthquake's latest place.
- That every request gets its three tries (rule 11).
- The requests and replies, how phases are read, and that a catalog reads back as it was saved.
- That crashes, network failures and two runs at once leave the catalog whole.

test/truth.py runs the built program on a made-up month (176,000 picks, about 2 s), a swarm (2,000 earthquakes in six hours, about 3 s) and a day that one network picks again, and compares each report with the saved catalog. It finds over 99% of the earthquakes, typically within 0.7 km. test/s_waves.py does the same for a day and a short swarm in which stations also pick 70% of the S waves, which brings the typical error in depth from 0.4 km to 0.3 km. slow/s_waves.py has the month (264,000 picks, about 3 s) and the whole swarm (about 6 s) with S picks. test/swarm.py times a swarm of 1,000 earthquakes, 2 s apart, with P and S picks at 40 stations (96,000 picks, about 6 s), and shorter ones in other places. test/carry_on.py takes each network down for half of a day and brings it back, and slow/carry_on.py does that for the month, at 2 to 4 s a run. All those picks are made with the speeds in the settings, and no real data has been tried.
