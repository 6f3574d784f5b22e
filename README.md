# Tremors From Two Networks
`tremors` fetches picks and station positions from two sensor networks, groups the picks into small earthquakes, and locates each on a coarse underground grid. It keeps a catalog between runs, so late uploads revise the list. It prints the earthquakes with their timing errors, the leftover picks, and the changes since the last run.

## Try it
Build it with `stet build`, which writes tmp/main. The demo serves two made-up networks around Askja for ten minutes.

    python3 demo/networks.py 8700 &
    sleep 1
    export NETWORK_A_URL=http://127.0.0.1:8700/NORTH NETWORK_B_URL=http://127.0.0.1:8700/SOUTH
    tmp/main demo/askja.json tmp/askja --from 2025-06-01T00:00:00Z --to 2025-06-01T02:00:00Z
    curl -s -X POST http://127.0.0.1:8700/late   # three stations upload late
    tmp/main demo/askja.json tmp/askja --to 2025-06-01T02:00:00Z

The second run prints:

    Earthquakes from 2025-06-01T00:00:00.000Z to 2025-06-01T02:00:00.000Z: 4
    No.  Origin time               Latitude  Longitude  Depth km  Stations  RMS s  Worst s  Notes
    #1   2025-06-01T00:47:03.592Z   65.0500   -16.6651       5.0         9  0.056    0.124
    #2   2025-06-01T01:26:20.229Z   65.1038   -16.8777       4.0        11  0.033    0.076
    #3   2025-06-01T01:37:42.037Z   65.1038   -16.6436       7.0         7  0.035    0.057
    #4   2025-06-01T01:46:02.703Z   64.9782   -16.6441       8.0        11  0.042    0.079

    Leftover picks: 5
    Time                      Station    Pick      Notes
    2025-06-01T00:03:41.416Z  SOUTH.S01  SOUTH/0
    2025-06-01T00:03:41.575Z  SOUTH.S06  SOUTH/1
    2025-06-01T00:31:00.630Z  NORTH.N05  NORTH/50
    2025-06-01T00:41:12.065Z  NORTH.N10  NORTH/49
    2025-06-01T01:47:58.693Z  SOUTH.S06  SOUTH/51

    Changes since the last run: 4
    No.  Origin time               Change   Details
    #1   2025-06-01T00:47:03.592Z  revised  gained 2 picks, 7 to 9 stations, origin time +0.012 s
    #2   2025-06-01T01:26:20.229Z  revised  gained 3 picks, 8 to 11 stations, origin time -0.007 s
    #3   2025-06-01T01:37:42.037Z  revised  gained 1 pick, 6 to 7 stations, moved 1.0 km, origin time +0.120 s
    #4   2025-06-01T01:46:02.703Z  revised  gained 3 picks, 8 to 11 stations, origin time -0.016 s

## Running it
The two operands are the volcano's settings and a folder, where the catalog is kept as catalog.json.

| Option | Meaning |
|-|-|
| `--from TIME`, `--to TIME` | The time to fetch and show. By default it's from the catalog's start until now, so only the first run needs `--from`. |
| `--window LENGTH` | How much new time to ask for in one request. The default is `1h`. Late uploads are asked for in one request, for all of the catalog's time. |
| `--picks` | Also list each earthquake's picks and their timing errors. |
| `--refetch` | Fetch all of the catalog's time again, and not just its late uploads. |
| `--carry-on` | If one network fails, go on with the other, as below. |

If a run finds or revises an earthquake outside the time that's shown, such as one that began just before `--from`, it lists it under "New or revised outside that time".

It exits with 1 if a network fails and it can't carry on, with 2 for a mistake in the setup or a catalog that can't be read, and with 3 if the catalog fails its audit or can't be printed or saved. New numbers only hold if the run exits with 0. If the save fails after the report has been printed, the message says "the numbers of new earthquakes in this report don't hold".

| Setting | Meaning | Default |
|-|-|-|
| `latitude`, `longitude` | The grid's center | |
| `half_width_m`, `max_depth_m`, `spacing_m` | How far the grid goes to each side and below sea level, and the distance between its nodes, of which there may be a million | |
| `wave_speed_m_per_s` | The speed of the first (P) wave, which travels in straight lines | |
| `s_wave_speed_m_per_s` | The speed of the second (S) wave, which has to be lower. Both are from 100 to 20,000 | None, so S picks are left over |
| `pick_error_ms` | How wrong a pick may be. A wave's *tolerance* is this plus the time that the wave takes for half of a cell's diagonal | 100 |
| `min_stations` | How many physically different stations an earthquake needs a P arrival from. Four picks can nearly always be fitted, so use more if you can | 4 |
| `max_silent_stations` | How many online stations may have missed an earthquake, of those nearer to it than its nearest `min_stations` | 2 |
| `same_station_m` | Stations this close on the map are one physical station | 100 |

Which listings are one physical station depends on their places alone, whether or not they were online, and one that's between two others can join them. If you have a dense array, lower `same_station_m`.

## When one network is down
A network fails if it can't be reached, refuses a request or sends a bad reply, after three tries where that may help. That usually ends the run with 1, with no report and nothing saved. With `--carry-on`, the run goes on with the other network, and prints, saves and exits as usual. The message about the failure goes to standard error, and the report begins with a line like this one, and then a blank line:

    SOUTH failed in this run, so its latest picks are missing.

- Nothing that the failed network sent in this run is used, not even its list of stations. The picks and stations that the catalog already has from it are used as before.
- Its stations, shared ones too, are offline for all the time that's been added to the catalog since it last answered. So they don't count against the other network's earthquakes in that time.
- When it's back, the next run needs no option. That asks it for all of the time that it missed, and only for the late uploads of the rest, if it gives cursors. Its `online` periods then apply as usual, so an earthquake that was found without it may be revised or withdrawn.
- If it fails in a run with `--refetch`, its old picks aren't fetched again until you give that option again.

The run still exits with 1 if both networks fail, or if one does and there's no catalog yet, and with 2 if an address leads to a network that isn't one of the catalog's two. Catalogs from before this option work with it. But an older program can't read a catalog whose last run carried on.

## Several picks of one shaking
Both networks may pick a shaking at a station that they share, and one may pick it again under a new id. An *arrival* is one wave's shaking at one physical station, with all its picks. A station's picks are taken in time order, and a pick joins an arrival of its own wave there if both of these hold:
- It's within two of that wave's tolerances of the arrival's first pick.
- If the arrival already has picks from the pick's own listing, it's at most twice `pick_error_ms` after the earliest of those.

If several arrivals could take it, the earliest does. If none can, it begins a new one.

An arrival counts once, and goes by its first pick. Its other picks stay with it, in an earthquake or among the leftovers. `--picks` lists each with its own timing error, but they aren't in "RMS s" or "Worst s". A saved catalog that lists an earthquake twice because of such repeats loses the copy at its next run, and the older number stays.

The picks alone can't tell a repeat from a second earthquake. So two real earthquakes that reach a station that close together share one arrival there, and repeats that are further apart can still make a copy. A repeat that's earlier than its twin gives the arrival its time, so it can move an earthquake, or leave that station out of it.

## S waves
Stations also pick the slower S wave, which pins down the depth that P picks leave loose. To use those picks, set `s_wave_speed_m_per_s`. The catalog keeps each pick's phase either way, so you can add the setting later with no `--refetch`.

| A pick's `phase` | Means | If it's left over, its note is |
|-|-|-|
| "P", "Pg", null or none | P | |
| "S" or "Sg" | S | "no S speed is set", if none is |
| Any other text | Neither, so it's always left over | "the phase isn't P or S" |

"the station isn't listed" replaces both notes. A pick that's sent again with another phase is a corrected pick.

- S waves travel in straight lines, and have their own tolerance. S picks form arrivals as above, and never share one with a P pick.
- An earthquake has at most one P arrival and one S arrival at each physical station. Each fits the one origin, within its own wave's tolerance. A station may give an S without a P.
- Only stations with a P count toward `min_stations`, and in "Stations". So S picks alone never make an earthquake.
- In choosing a place, and where earthquakes compete for a pick, more stations win, then more S arrivals, then smaller timing errors.
- S arrivals count just as P arrivals do in "RMS s", in "Worst s" and in the origin time. That's the mean of the times that the arrivals imply, moved only as far as keeps each within its tolerance.
- A station isn't silent if it has a P pick when the P wave could have come, or an S pick when the S wave could have. Whether it was online, and which stations are the nearest `min_stations`, go by the P wave alone.
- Whether an earthquake keeps its number goes by its P picks alone, and one that's no longer a P counts as lost. So gaining or losing S picks is only a revision, unless it loses one that kept it within `max_silent_stations`.

With the setting, the lists of earthquakes have a column "S", which counts their S arrivals, and the lists of picks have a column "Phase", with P, S or ?.

The picks in a catalog from before phases were kept count as P, until they're sent again or `--refetch` brings their phases. An S wave that's sent with no phase is taken for a P, and can still make a copy of its earthquake. Where no pick has a phase, the earthquakes are the same with or without the setting.

## What a network serves
`GET /stations` gives the network's name, its stations, and when each was online. The `cursor` marks how far the uploads have come. If it's left out, every run fetches everything again.

    {"network": "NORTH", "cursor": "17", "stations": [
      {"code": "N01", "latitude": 65.05, "longitude": -16.8, "elevation_m": 950,
       "online": [{"from": "2025-01-01T00:00:00Z", "to": "2025-03-01T00:00:00Z"},
                  {"from": "2025-04-01T00:00:00Z"}]}]}

`GET /picks?from=TIME&to=TIME` gives the picks in that time, which has to include any at exactly `from`. Each has an id that the network never uses for another pick. With `&since=CURSOR`, it may leave out those that were uploaded before that cursor. A pick's `phase` is optional, and one that isn't text or null makes the reply a bad one.

    {"picks": [{"id": "1042", "station": "N01", "time": "2025-06-01T00:12:03.250Z", "phase": "P"}]}

A pick that's sent again under its id replaces the old one. A pick stays when a network stops sending it, even with `--refetch`, since old picks may exist nowhere else. So one that's corrected to a time outside the catalog's period stays at its old time, and can hold up an earthquake that a fresh catalog wouldn't have.

## What's proved, checked and tested
The rules are numbered as in NOTES.md, and src/rules.stet states rules 1 to 3 for a finished list.

**Proved:**
- *Rules 1 to 3, for each new or revised earthquake in the catalog.* It's made of picks that the catalog holds, and shares none with another such earthquake. It has the required number of P arrivals, and any two arrivals of one wave are at stations over `same_station_m` apart. Each arrival's timing error is its first pick's time less the origin time and its own wave's travel time, and is within that wave's tolerance. Its other picks have the same phase, and are within two tolerances of that one. Earthquakes that are just as the last run saved them are left to the audit, below.
- *Rule 1.* The leftovers are exactly the catalog's picks that are in no earthquake. Adding a run's picks to the catalog drops none, unless another with its id replaces it.
- *Rule 2.* Two listings within `same_station_m` are never two physical stations, and listings only get the same station's label if a chain of such pairs links them. That each label then becomes a station of its own is only tested.
- *Rule 4.* A station isn't among those that count against an origin if either network had it offline at any moment when the P wave could have come, or if that moment wasn't fetched, or if a network that lists it has failed and hasn't sent that moment's picks. That the search is told the right fetched times and the right failed network, that a station's network is read rightly from its name, that a station which picked either wave in time doesn't count either, and that nothing else is held against an earthquake, are only tested.
- *Rule 5.* Any arrivals that could make an earthquake lie in one burst. The windows cover all the time that earlier runs didn't fetch. The cursor that's chosen for a network is one that was saved under its own name. Working out which time a network has already sent, after it has failed, is only tested.
- *Rules 2 and 5, for repeats.* Every P pick from a listed station is in one arrival, the earliest that the rule above lets it join, and so is every S pick if there's an S speed. Two arrivals of one wave at one station are over twice `pick_error_ms` apart, so picks that close to an arrival's first leave no spare one to make a copy. That the two limits are worked out rightly from the settings, and that the earthquake is then listed once, under its number, are only tested.
- *Rule 6.* A saved number is either higher than any saved before, or stays with an earthquake that has kept more of its earlier listings than it has lost, where each listing goes with most of its P picks, and one that's no longer a P is lost. So a withdrawn number never returns. The list of changes has every earthquake that's new, is withdrawn, or has another time, place, pick or timing error, and has no others. A loaded catalog is refused if two earthquakes share a number, or one is above its count. Sorting the picks by listing, and that an earthquake does keep its number when it should, are only tested.
- *Rule 7.* The catalog is only saved after it has passed the audit, and after a report that was made from it and from those changes has been written. Apart from making and locking the folder, nothing else writes a file.
- *Rule 8.* If a network's stations or picks couldn't be fetched, a report is only made with `--carry-on`, and it begins with the line above. That the line names the right network, and isn't there when both have answered, is only tested.
- *Rule 9.* A catalog that's saved has a pick for every id, and a station for every name, that the loaded one had. That a failed network's picks and places are also unchanged is only tested.

These proofs cover the calls that return, so they don't rule out a panic, and they don't say that any earthquake is found. They take the geometry, and each wave's travel times and tolerance, as the code works them out. Apart from rule 8's line, they stop at the values that are handed to the report and to the JSON encoder.

**Checked on every run,** before anything is printed or saved, by an audit of the whole catalog that includes the earthquakes carried over: rules 1 to 3 as above, and that no two earthquakes share a number. It's proved that a catalog that breaks one of those can't pass. That a good one does pass is only tested. The audit doesn't look at silent stations, and can't tell that an earthquake is missing.

**Only tested:**
- That earthquakes are found, in the right place, and that the better one gets a pick that two could use. A generated test compares the grouping with one that searches everything again after each earthquake. Another compares the search's numbers of stations and S arrivals with trying every origin, and another checks that S picks never leave the search with fewer stations.
- That each appears once and is the same however its P and S picks were split among windows and runs. Generated tests compare a series of runs with a single one, a survey that reuses the last with one that doesn't, and a search in bursts with one over everything. Another repeats any of an earthquake's picks over several runs.
- That a run does carry on when it should, that it uses nothing that the failed network sent, and that a later run catches up. The generated series of runs includes some in which either network fails, and still has to end with what a single run finds.
- The geometry, the travel times and the tolerances.
- That an S speed changes nothing where there are no S picks.
- The report's text, and that someone who reads every report has seen each earthquake's latest place.
- The requests and replies, how phases are read, and that a catalog reads back as it was saved.
- That crashes, network failures and two runs at once leave the catalog whole.

test/truth.py runs the built program on a made-up month (176,000 picks, about 3 s), a swarm (2,000 earthquakes in six hours, about 8 s) and a day that one network picks again, and compares each report with the saved catalog. It finds over 99% of the earthquakes, typically within 0.7 km. test/s_waves.py does the same for a day and a short swarm in which stations also pick 70% of the S waves, which brings the typical error in depth from 0.4 km to 0.3 km. slow/s_waves.py has the month (264,000 picks, about 6 s) and the whole swarm (about 30 s) with S picks. test/carry_on.py takes each network down for half of a day and brings it back, and slow/carry_on.py does that for the month, at 2 to 4 s a run. All those picks are made with the speeds in the settings, and no real data has been tried. Steady noise is much slower, and makes false earthquakes: ten minutes of random picks at four stations, with `min_stations` at 4, take about 1 s at one pick a second each, 12 s at two, and minutes at five.
