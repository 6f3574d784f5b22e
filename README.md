# Tremors From Two Networks
`tremors` lists the small earthquakes under a volcano, from what two sensor networks have felt. Each network publishes *picks*, which are the moments when one of its stations felt shaking begin. The program fetches them, finds the groups of picks that fit one place on a coarse underground grid, and prints each group as an earthquake. It keeps a catalog between runs, so when a station uploads late, the next run revises the list and says what has changed.

## Try it
You need Stet, Python 3.10 or later, and curl. Run these commands in the project's folder. They build the program, serve two made-up networks around the volcano Askja for ten minutes, and run the program before and after three stations upload late.

    stet build
    python3 demo/networks.py 8700 &
    sleep 1
    export NETWORK_A_URL=http://127.0.0.1:8700/NORTH NETWORK_B_URL=http://127.0.0.1:8700/SOUTH
    tmp/main demo/askja.json tmp/askja --from 2025-06-01T00:00:00Z --to 2025-06-01T02:00:00Z
    curl -s -X POST http://127.0.0.1:8700/late
    tmp/main demo/askja.json tmp/askja --to 2025-06-01T02:00:00Z

The second run prints this report:

    Earthquakes from 2025-06-01T00:00:00.000Z to 2025-06-01T02:00:00.000Z: 4
    No.  Origin time               Latitude  Longitude  Depth km  Stations  RMS s  Worst s  Notes
    #1   2025-06-01T00:47:03.592Z   65.0500   -16.6651       5.0         9  0.056    0.124
    #2   2025-06-01T01:26:20.229Z   65.1038   -16.8777       4.0        11  0.033    0.076
    #3   2025-06-01T01:37:42.037Z   65.1038   -16.6436       7.0         7  0.035    0.057
    #4   2025-06-01T01:46:02.703Z   64.9782   -16.6441       8.0        11  0.042    0.079

    Leftover picks: 5
    Time                      Station    Pick      Notes
    2025-06-01T00:03:41.416Z  SOUTH.S01  SOUTH/0
    2025-06-01T00:03:41.575Z  SOUTH.S06  SOUTH/1
    2025-06-01T00:31:00.630Z  NORTH.N05  NORTH/50
    2025-06-01T00:41:12.065Z  NORTH.N10  NORTH/49
    2025-06-01T01:47:58.693Z  SOUTH.S06  SOUTH/51

    Changes since the last run: 4
    No.  Origin time               Change   Details
    #1   2025-06-01T00:47:03.592Z  revised  gained 2 picks, 7 to 9 stations, origin time +0.012 s
    #2   2025-06-01T01:26:20.229Z  revised  gained 3 picks, 8 to 11 stations, origin time -0.007 s
    #3   2025-06-01T01:37:42.037Z  revised  gained 1 pick, 6 to 7 stations, moved 1.0 km, origin time +0.120 s
    #4   2025-06-01T01:46:02.703Z  revised  gained 3 picks, 8 to 11 stations, origin time -0.016 s

"RMS s" and "Worst s" are the typical and the largest timing error, which is how far a pick is from the time that the earthquake's place predicts. The leftover picks are those that belong to no earthquake. To start the example again, stop the demo's server and remove tmp/askja.

## Running it
    tmp/main VOLCANO FOLDER [OPTIONS]

VOLCANO is a JSON file of settings, such as demo/askja.json, and FOLDER is where the catalog is kept, as catalog.json. The variables NETWORK_A_URL and NETWORK_B_URL give the two networks' addresses.

| Option | Meaning |
|-|-|
| `--from TIME`, `--to TIME` | The time to fetch and show. By default it's from the catalog's start until now, so only the first run needs `--from`. |
| `--window LENGTH` | How much new time to ask for in one request. The default is `1h`. Late uploads are asked for in one request, for all of the catalog's time. |
| `--picks` | Also list each earthquake's picks and their timing errors. |
| `--refetch` | Fetch all of the catalog's time again, and not just its late uploads. |
| `--carry-on` | If one network fails, go on with the other, as "When a network fails" explains. |

If a run finds or revises an earthquake outside the time that's shown, such as one that began just before `--from`, it lists it under "New or revised outside that time".

The program exits with 1 if a network fails and it can't carry on, with 2 for a mistake in the setup or a catalog that can't be read, and with 3 if the catalog breaks its own rules or can't be printed or saved. The numbers of new earthquakes only hold if the run exits with 0. If the save fails after the report has been printed, the message says "the numbers of new earthquakes in this report don't hold".

### Settings
An earthquake sends out a fast P wave and a slower S wave, and a station may pick either. The program takes both to travel in straight lines.

| Setting | Meaning | Default |
|-|-|-|
| `latitude`, `longitude` | The grid's center | |
| `half_width_m`, `max_depth_m`, `spacing_m` | How far the grid goes to each side and below sea level, and the distance between its nodes, of which there may be a million | |
| `wave_speed_m_per_s` | The P wave's speed | |
| `s_wave_speed_m_per_s` | The S wave's speed, which has to be lower. Both are from 100 to 20,000 | None, so S picks are left over |
| `pick_error_ms` | How wrong a pick may be. A wave's *tolerance* is this plus the time that the wave takes for half of a cell's diagonal | 100 |
| `min_stations` | How many physically different stations have to have picked an earthquake's P wave. Four picks can nearly always be fitted, so use more if you can | 4 |
| `max_silent_stations` | How many nearby stations may have missed an earthquake, as "Silent stations" explains | 2 |
| `same_station_m` | Stations this close on the map are one physical station | 100 |

## How picks become earthquakes
### Stations
A *listing* is one network's entry for one station. Both networks may list the same station, so listings that are within `same_station_m` of each other are one *physical station*, and one that's between two others can join them. That depends on their places on the map alone, and not on their codes, their heights or whether they were online. If you have a dense array, lower `same_station_m`.

### Arrivals
Both networks may pick a shaking at a station that they share, and one may pick it again under a new id. An *arrival* is one wave's shaking at one physical station, with all its picks. A station's picks are taken in time order, and a pick joins an arrival of its own wave there if both of these hold:
- It's within two of that wave's tolerances of the arrival's first pick.
- If the arrival already has picks from the pick's own listing, it's at most twice `pick_error_ms` after the earliest of those.

If several arrivals could take the pick, the earliest does. If none can, it begins a new one.

An arrival counts once, and goes by its first pick. Its other picks stay with it, in an earthquake or among the leftovers. `--picks` lists each with its own timing error, but they aren't in "RMS s" or "Worst s".

### Earthquakes
An earthquake is a group of arrivals that all fit one node of the grid and one origin time, each within its own wave's tolerance. It has at most one P arrival and one S arrival at each physical station, and a station may give an S without a P. Only stations with a P count toward `min_stations` and in the column "Stations", so S picks alone never make an earthquake.

Earthquakes are chosen best first. In choosing a place, and where earthquakes compete for a pick, more stations win, then more S arrivals, then smaller timing errors.

S arrivals count just as P arrivals do in "RMS s", in "Worst s" and in the origin time. That time is the mean of the times that the arrivals imply, moved only as far as keeps each within its tolerance.

### Silent stations
A physical station is *silent* for an earthquake if all three of these hold:
- **It's near.** The P wave would reach it sooner than it reaches the last of the earthquake's own nearest `min_stations` stations.
- **It was listening** for all of the time when the P wave could have come, which is one tolerance to each side of the predicted time. That means that each of its listings was within one of its `online` periods, and that the time has been fetched from each network that lists it.
- **It picked neither wave.** It has no P pick when the P wave could have come, and no S pick when the S wave could have. A pick in time is enough, even if the earthquake doesn't use it. But an S pick shows nothing if no S speed is set, and nor does a pick that's neither P nor S.

Silence plays no part in choosing the earthquakes, with their picks, places and times. Once they're chosen, each that has more than `max_silent_stations` silent stations is *held back*. It isn't listed, and its picks are left over and go to no other earthquake. It never goes without its S arrivals to avoid that. If it was listed before, it's withdrawn, and it gets a new number if it comes back. An earthquake that's listed has its silent stations in its notes.

A station that's online but hasn't uploaded yet looks silent, so an earthquake may be held back until its nearest stations have uploaded.

### S waves
S picks pin down the depth that P picks leave loose. To use them, set `s_wave_speed_m_per_s`. The catalog keeps each pick's phase either way, so you can add the setting later with no `--refetch`. Gaining or losing S picks only revises an earthquake, unless that leaves it with too many silent stations.

| A pick's `phase` | Means | If it's left over, its note is |
|-|-|-|
| "P", "Pg", null or none | P | |
| "S" or "Sg" | S | "no S speed is set", if none is |
| Any other text, such as "p" or "Pn" | Neither, so it's always left over | "the phase isn't P or S" |

A pick from a station that isn't listed is left over until the station is, and "the station isn't listed" replaces both notes.

With the setting, the lists of earthquakes have a column "S", which counts their S arrivals, and the lists of picks have a column "Phase", with P, S or ?. Where no pick has a phase, the earthquakes are the same with or without the setting.

## What a network serves
`GET /stations` gives the network's name, its stations, and when each was online. A station with no `online` periods is never silent, and its picks are still used. The `cursor` marks how far the uploads have come. If it's left out, every run fetches everything again.

    {"network": "NORTH", "cursor": "17", "stations": [
      {"code": "N01", "latitude": 65.05, "longitude": -16.8, "elevation_m": 950,
       "online": [{"from": "2025-01-01T00:00:00Z", "to": "2025-03-01T00:00:00Z"},
                  {"from": "2025-04-01T00:00:00Z"}]}]}

`GET /picks?from=TIME&to=TIME` gives the picks in that time, which has to include any at exactly `from`. Each has an id that the network never uses for another pick. With `&since=CURSOR`, it may leave out those that were uploaded before that cursor. A pick's `phase` is optional, and one that isn't text or null makes the reply a bad one.

    {"picks": [{"id": "1042", "station": "N01", "time": "2025-06-01T00:12:03.250Z", "phase": "P"}]}

A pick that's sent again under its id replaces the old one, phase and all. A pick stays when a network stops sending it, even with `--refetch`, since old picks may exist nowhere else. So one that's corrected to a time outside the catalog's period stays at its old time until the new time is fetched, and can hold up an earthquake that a fresh catalog wouldn't have.

## When a network fails
A network fails if one of its requests gets no good reply. Each request gets three tries where another may help, however many requests have failed before it:
- **It's tried three times** if the network can't be reached, if the connection breaks, if there's no reply within a minute, or if the status is 429, 500, 502, 503 or 504.
- **It isn't tried again** after a refusal, such as 404, after a certificate that can't be trusted, or after a bad reply, such as one that isn't the JSON above. Nor is it if the server says not to retry, by `X-Should-Retry: false`, or if its `Retry-After` asks for over about three minutes in all. A shorter wait is honored.

A network's failure usually ends the run with 1, with no report and nothing saved. With `--carry-on`, the run goes on with the other network, and prints, saves and exits as usual. The message about the failure goes to standard error, and the report begins with a line like this one, and then a blank line:

    SOUTH failed in this run, so its latest picks are missing.

- Nothing that the failed network sent in this run is used, not even its list of stations. The picks and stations that the catalog already has from it are used as before.
- Its stations, shared ones too, are offline for all the time that's been added to the catalog, at either end, since it last answered. So they aren't silent for the other network's earthquakes in that time.
- When it's back, the next run needs no option. That asks it for all of the time that it missed, and only for the late uploads of the rest, if it gives cursors. Its `online` periods then apply as usual, so an earthquake that was found without it may be revised or withdrawn.
- If it fails in a run with `--refetch`, its old picks aren't fetched again until you give that option again.

The run still exits with 1 if both networks fail, or if one does and there's no catalog yet, and with 2 if an address leads to a network that isn't one of the catalog's two.

## Catalogs from older versions
The program opens any catalog that an older version saved.
- If the rules for finding earthquakes have changed since then, the next run applies the new ones, with no `--refetch`. For example, an earthquake that was listed twice because of repeated picks loses its copy, and the older number stays.
- The picks in a catalog from before phases were kept count as P, until they're sent again or `--refetch` brings their phases.
- A version from before `--carry-on` can't read a catalog whose last run carried on.

## Limits
**Finding earthquakes**
- More stations win. So two small earthquakes a few seconds apart can be listed as one, in a wrong place, and one stray pick can move a small earthquake by kilometers.
- A glitch that makes every station pick at once can be listed as an earthquake, even with no note.
- A place that the picks can't pin down gets no note. If the stations are in a line, an earthquake may be put on the wrong side of it.
- The picks can't always show that an earthquake is outside the grid. Such an earthquake may be held back, listed "at the grid's edge", or still misplaced or split. The cure is a larger grid.
- The grid's top is at sea level. An earthquake above that is put at or below it, with no note.
- One run with a slip in the settings can withdraw earthquakes, which come back under new numbers.

**Repeated picks**
- The picks alone can't tell a repeat from a second earthquake. So two real earthquakes that reach a station within the limits under "Arrivals" share one arrival there, and repeats that are further apart can still make a copy.
- A repeat's *twins* are all the other picks of its arrival, and the picks can't say which of them is right. A repeat that's earlier than its twins gives the arrival its time, so it can move an earthquake, or leave that station out of it. Even within those limits, it can also split an earthquake in two, or withdraw it. The order of uploads makes no difference.
- An S wave that's sent with no phase is taken for a P, and can still make a copy of its earthquake.

**Stations**
- A station's new position applies to its old picks too, so really moving a station can move earlier earthquakes.
- A pick that's neither P nor S, such as "Pn", doesn't keep its station from being silent.
- A listing that's dropped or renamed keeps its physical station offline from then on, so that station is never silent again.

**Networks**
- One bad pick, such as a time with no zone, fails its whole network for as long as it's sent.
- A network that accepts a connection and never answers delays the report by three minutes, even with `--carry-on`.
- A network that's down can still hold back an earthquake from before it failed, if its stations hadn't uploaded.
- Late uploads are asked for in one request, whatever `--window` is. If a network refuses so long a period, it fails in every run without `--refetch`.

**Speed**
- With P and S picks, a month of 264,000 picks takes about 5 s. A swarm of 1,000 earthquakes, 2 s apart, at 40 stations takes about 8 s.
- A swarm with no long pause is searched again in full when any of its picks is added or changed. So one more earthquake costs as much as the whole swarm did.
- The more that earthquakes overlap, the longer each takes. With P and S picks at 40 stations, 200 earthquakes take about 1 s if they're 2 s apart, 20 s if they're 1 s apart, and 30 s if they come at random, 2 s apart on average.
- A finer grid slows a swarm down. With `spacing_m` 250 in place of 1000, 100 earthquakes that are 2 s apart take about 10 s.
- Steady noise is slow, and makes false earthquakes. Ten minutes of random picks at four stations, with `min_stations` at 4, take about 1 s at one pick a second each, 6 s at two, and a minute at five.

## What's proved and what's only tested
The rules are numbered as in NOTES.md, and src/rules.stet states rules 1 to 3 for a finished list.

### Proved
- *Rules 1 to 3: each new or revised earthquake is sound.* It's made of picks that the catalog holds, and shares none with another such earthquake. It has the required number of P arrivals, and any two arrivals of one wave are at stations over `same_station_m` apart. Each arrival's timing error is worked out rightly from its first pick, and is within its wave's tolerance. Its other picks have the same phase, and are within two tolerances of the first. Unchanged earthquakes are left to the audit that every run makes, as below.
- *Rule 1: no pick goes missing.* The leftovers are exactly the catalog's picks that are in no earthquake. After a run, the catalog has a pick for every id that it had or that the run delivered.
- *Rule 2: a shared station counts once.* Two listings within `same_station_m` are never two physical stations. That listings further apart stay separate, unless a chain links them, is partly proved and otherwise tested.
- *Rule 4: an offline station doesn't count against an earthquake.* A station isn't silent if, at any moment when the P wave could have come, either network had it offline. Nor is it if that moment wasn't fetched, or if a network that lists it has failed and hasn't sent that moment's picks. It's only tested that a station which picked either wave in time isn't silent, and that nothing else is held against an earthquake.
- *Rule 5: an earthquake appears once.* Only the next three things are proved, and not the rule itself. An origin outside the grid, or a repeat that's earlier than its twins, can still make one earthquake appear twice.
  - Picks that could make one earthquake are always searched together, whichever window or run brought them.
  - The windows that are planned cover all the time that earlier runs didn't fetch, and a network is only given its own cursor.
  - Each P pick at a physical station is in one arrival, the earliest that it may join, and so is each S pick if there's an S speed. Two arrivals of one wave at one station are over twice `pick_error_ms` apart, so a closer repeat leaves no spare arrival to make a copy.
- *Rule 6: numbers aren't reused, and every change is listed.* A saved number is either higher than any saved before, or stays with an earthquake that has kept more of its listings than it has lost, as NOTES.md counts them. So a withdrawn number never returns. The changes are exactly the earthquakes that are new, are withdrawn, or have another time, place, pick or timing error. A catalog is refused if two earthquakes share a number, or one's number was never given out. It's only tested that picks are sorted rightly by listing, and that an earthquake does keep its number when it should.
- *Rule 7: a run that fails leaves the catalog whole.* The catalog is only saved after it has passed the audit and its report has been printed. Apart from making and locking the folder, nothing else writes a file. That a crash during the save does no harm is only tested.
- *Rule 7: a failure loses no pick or station.* A saved catalog has a pick for every id, and a station for every name, that the loaded one had. That a failed network's picks and places are also unchanged is only tested.
- *Rule 8: a report says when a network has failed.* After a failure, a report is only made with `--carry-on`, and it begins with the "failed in this run" line. It's only tested that the line names the right network, and isn't there when both have answered.
- *Rule 9: too much silence holds an earthquake back.* Of the earthquakes that a search chooses, it keeps just those that name at most `max_silent_stations` silent stations. That the choice is the same whatever the limit is only tested.

### What the proofs leave out
The proofs don't rule out a panic, and they don't say that any earthquake is found. They take the geometry, the travel times, the tolerances and the limits for repeats as the code works them out. Apart from rule 8's line, they don't cover the report's text or the saved JSON. They also go by what the search and the rule on silence are given, so these steps before it are only tested:
- Every planned window is asked for, and a network that's back is asked for the right time.
- A corrected pick, position or `online` period replaces the old one, and reopens the earthquakes that it touches.
- Every listed station becomes part of a physical station.
- The rule on silence is told rightly what time was fetched, which network failed and which stations are that network's.

### Checked on every run
Before the report is printed or anything is saved, an *audit* of the whole catalog checks that every earthquake is sound, as in rules 1 to 3 above, and that no two share a pick or a number. It's proved that a catalog that breaks one of those can't pass. That a good one does pass is only tested. The audit doesn't look at silent stations, and can't tell that an earthquake is missing, or is listed twice with different picks.

### Only tested
- Earthquakes are found, in the right place, and the better one gets a pick that two could use. Generated tests compare the search with slow models that try everything, in noise and in swarms.
- Each earthquake appears once, and is the same however its P and S picks were split among windows and runs. Generated tests compare a series of runs with a single one, and check that repeats which are no earlier than their twins leave each earthquake as it was.
- Silence only decides whether an earthquake is listed. A generated test compares the list with the one that has no limit on silence, and another checks which stations are silent against a slow model.
- A run carries on when it should, uses nothing that the failed network sent, and is caught up with by a later run.
- Each request gets its three tries where that may help (rule 10).
- The geometry, the travel times and the tolerances are right.
- An S speed changes nothing where there are no S picks, and S picks never leave the search with fewer stations.
- The report's text is right, and someone who reads every report has seen each earthquake's latest place.
- The requests follow the protocol, replies and phases are read rightly, and a catalog reads back as it was saved.
- Crashes, network failures and two runs at once leave the catalog whole.

## Running the proofs and tests
    stet prove --thorough
    stet test --thorough --scripts

Each module's tests are beside it in src/, and those in src/end_to_end/ run the whole program against fake networks. `--scripts` also runs the scripts in test/, which try the built program over real sockets and compare each report with the saved catalog. Give `--thorough` with it, or else they get a build that isn't optimized, which may miss test/swarm.py's time limits.

| Script | What it checks |
|-|-|
| test/truth.py | In a month, a swarm, a day that's picked twice and an hour on the finest grid, at least 99% of the earthquakes that enough stations felt are found, typically within 1 km. |
| test/s_waves.py | The same holds in shorter times when stations also pick the S wave, and the depths are better. |
| test/swarm.py | Swarms whose earthquakes are about 2 s apart are listed in time, which is 30 s for 1,000. |
| test/carry_on.py | A network that's down for half of a day makes no lasting difference. |
| slow/s_waves.py | It makes test/truth.py's checks on a whole month and a long swarm with S picks. |
| slow/carry_on.py | It makes test/carry_on.py's checks on a whole month. |

All their picks are made up, with the speeds in the settings. No real data has been tried.

`stet test` doesn't run the scripts in slow/, which take up to a minute each. A script needs an empty working folder, the program's path in PROGRAM and a free port in PORT, so run them like this from the project's folder:

    stet build
    project=$PWD
    for script in "$project"/slow/*.py; do
      (cd "$(mktemp -d)" && PROGRAM="$project/tmp/main" PORT=8701 "$script")
    done
