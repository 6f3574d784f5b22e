# Reviews

## 2027-01-09, of 18010b0
I ran the built program against made-up networks. There are three bugs, and none is in `--carry-on`.

These went right:
- 1,200 random series of eight runs, with late and corrected picks, S picks, shared stations, changed outages, `--refetch`, and either network failing partway. Each ended as a single run does, and reported every change and failure.
- The ticket's cases 2 and 3, swapped addresses, and 19 odd or failing replies to each request, such as a redirect, a body cut short and a hang.
- Odd cursors, ids, times and folder names, a linked folder, a catalog cut short, a killed run, a full standard output, and six runs at once.
- 116 stations on a fine grid, a station at 0°, 0°, and a month with 9,500 `online` periods at each station. None took over 6 s.

### Bugs
Bugs 1 and 2 use the settings below. NORTH lists 16 stations in rows A to D and columns 1 to 4, all at sea level and always online, and SOUTH lists none. The tables give each station's P pick, in seconds after 2026-03-01T00:10:00Z. The run is from 00:00 to 01:00, in an empty folder.

    {"latitude": 65, "longitude": -17, "half_width_m": 12000, "max_depth_m": 12000,
     "spacing_m": 1000, "wave_speed_m_per_s": 5500}

**1. While its three nearest stations are late, one earthquake is listed as two, in wrong places.**

*Input:* exact picks of an earthquake at 00:10:00, at 65, -17 and 2 km deep. Those in parentheses haven't been uploaded yet.

| | 1: -17.15 | 2: -17.05 | 3: -16.95 | 4: -16.85 |
|-|-|-|-|-|
| A: 64.94 | 1.808 | 1.340 | 1.340 | 1.808 |
| B: 64.98 | 1.397 | (0.693) | (0.693) | 1.397 |
| C: 65.02 | 1.396 | (0.693) | 0.693 | 1.396 |
| D: 65.06 | 1.806 | 1.340 | 1.340 | 1.806 |

*Right answer:* one earthquake, or none yet. Rule 5 says that an earthquake appears once however its picks are split among late uploads, and NOTES.md says only that a late station "can hold an earthquake back".

*The program* exits with 0 and lists two, which are 11 km and 7 km from the real one:

    #1   2026-03-01T00:09:59.104Z   64.9552   -17.0212      12.0         4  0.159    0.239  at the grid's edge; silent: NORTH.B2 NORTH.B3
    #2   2026-03-01T00:09:59.462Z   65.0269   -16.9788       8.0         8  0.183    0.258  silent: NORTH.B3 NORTH.C2

After the uploads, #1 moves 11.2 km to the right place and #2 is withdrawn. I also tried demo/askja.json's grid and limits on 100 random earthquakes that every station felt, each without its three nearest stations' picks. With 40 stations, 79 were listed more than once. With 16, 77 were held back, and the other 23 were put over 3 km from their places.

**2. An earthquake outside the grid is listed twice, or is put well inside with no "at the grid's edge".**

*Input:* exact picks of an earthquake at 00:10:00, at 65, -16.6 and 5 km deep, which is 7 km east of the grid. No pick is late.

| | 1: -17.3 | 2: -17.1 | 3: -16.9 | 4: -16.7 |
|-|-|-|-|-|
| A: 64.85 | 6.804 | 5.343 | 4.089 | 3.287 |
| B: 64.95 | 6.160 | 4.502 | 2.912 | 1.609 |
| C: 65.05 | 6.149 | 4.494 | 2.908 | 1.608 |
| D: 65.15 | 6.774 | 5.324 | 4.080 | 3.286 |

*Right answer:* at most one earthquake (rule 5), marked as at the edge. With `half_width_m` 30000, it's one earthquake with 16 stations, in the right place.

*The program* exits with 0 and lists two, and no later upload is there to mend that:

    #1   2026-03-01T00:09:59.952Z   65.0000   -16.7456       7.0         4  0.017    0.017  at the grid's edge; silent: NORTH.B3 NORTH.C3
    #2   2026-03-01T00:10:01.308Z   65.0000   -16.7668       3.0        10  0.113    0.186  silent: NORTH.B4 NORTH.C4

At the same stations, an earthquake at 65.2, -17 and 20 km deep becomes two, at 0 km and 3 km deep, and neither has the edge note. So a deep earthquake beside the volcano reads as two shallow ones in it.

**3. A small swarm takes minutes while its three nearest stations are late.**

*Input:* demo/askja.json, and the stations of `World(21600, 0, 0, places=40)` in demo/networks.py, with no outages. There are 500 earthquakes, 40 s apart and 3 km under the grid's center, with exact P picks at every station. N00, S00, S01 and N02, which are three physical stations, haven't uploaded. The run covers the six hours.

*Right answer:* a report in seconds. The same swarm takes 0.2 s once those stations have uploaded, and README.md warns only that steady noise is slow.

*The program* takes 228 s, and lists 1,000 earthquakes, as in bug 1.

### For the owner to decide
README.md or NOTES.md allows each of these. I tried them, and they could hurt. Unless it says otherwise, each uses the stations and settings of the ticket "Carry on when one network is down".
- **Should a network that's down still hold back an earthquake from before it failed?** NORTH's four picks are in, S1 hasn't uploaded, and then SOUTH goes down. With `--carry-on`, S1 stays silent for that time, so the earthquake isn't listed while SOUTH is down.
- **Should one bad pick fail a whole network?** One SOUTH pick whose time has no zone makes the reply a bad one, so none of SOUTH's new picks are used for as long as it's sent.
- **Is a three-minute wait acceptable with `--carry-on`?** That's how long the report takes if one network accepts the connection and never answers.
- **Should a station's new position apply to its old picks?** Moving N2 2.7 km north moved an earlier four-station earthquake by 4.5 km. That's right for a corrected position, and wrong for a station that was really moved.
- **Should a "Pn" pick show that a station felt something?** With S1's pick sent as "Pn", S1 is silent and the earthquake isn't listed.
- **Should an S wave with no phase be able to make a copy?** Five such picks gave a second earthquake, 0.9 s later and 2 km shallower, with no note.
- **Should an earthquake above sea level get a note?** With the stations 1,500 m up, one that's 1,000 m up is listed at 0.0 km deep with none.
- **Should `--refetch` notice picks that were corrected out of the catalog's period?** With four of its five picks moved to 02:30, an earthquake stays listed at 00:10 in a catalog that ends at 01:00.

## 2027-01-09, of bdaf745
I looked where the review above didn't, and found three more bugs. I didn't try its three again, and the code hasn't changed since.

These went right:
- 1,500 made-up earthquakes under random settings, up to their limits, at the 180th meridian and near the poles. Each was listed once. Two lost a pick, both with `spacing_m` 1 and `pick_error_ms` 0.
- Catalogs saved by four older versions. Each carried on, and then ended as a fresh one does.
- 100 earthquakes that were fetched half a second at a time, forward or backward. Each kept one number.
- Options in any order, addresses with a query, replies with gzip or no length, Retry-After, a closed standard output, and a save that's too large to write.
- 400 stations, 500 distant ones, a swarm 280 km away, and a station that picks four times a second. None took over 6 s. A catalog of 1.9 million picks took 27 s, and then 7 s for the next run.

### Bugs
Unless it says otherwise, each input has the settings of the review above and the 16 stations of its bug 2.

**4. Repeats that are within README.md's limits can make a copy of an earthquake, or withdraw it.**

*Right answer:* one earthquake, still #1, in both cases below. Rule 5 says that an earthquake is "still listed once, under its number, when its picks are repeated within README.md's limits", which was a must-hold of the ticket on repeats. README.md says that an earlier repeat can move an earthquake or leave that station out, and only that repeats "further apart" can make a copy.

*Input for a copy:* SOUTH also lists B2, B3, C2 and C3, at the same places. NORTH has these P picks, in seconds after 2026-03-01T00:10:00Z. They're of an earthquake at 65, -17 and 3 km deep, and are exact at the shared stations and 0.1 s late at the rest.

| | 1: -17.3 | 2: -17.1 | 3: -16.9 | 4: -16.7 |
|-|-|-|-|-|
| A: 64.85 | 4.124 | 3.306 | 3.306 | 4.124 |
| B: 64.95 | 2.920 | 1.436 | 1.436 | 2.920 |
| C: 65.05 | 2.916 | 1.435 | 1.435 | 2.916 |
| D: 65.15 | 4.115 | 3.305 | 3.305 | 4.115 |

A run from 00:00 to 01:00 lists #1, with 16 stations. SOUTH then uploads its own four picks, each 0.500 s before NORTH's. Two tolerances are 0.516 s, and `--picks` shows that each shares an arrival with its twin.

*The program,* at the next run, exits with 0 and lists two, each with a perfect fit and no note:

    #2   2026-03-01T00:09:59.608Z   65.0000   -17.0000       0.0         4  0.000    0.000
    #1   2026-03-01T00:10:00.100Z   65.0000   -17.0000       3.0        12  0.000    0.000

I also tried random earthquakes at 40 stations, with `min_stations` 5 and picks up to 0.1 s wrong. With every other station shared and SOUTH 0.4 s early, 300 earthquakes became 486. With no shared station, `spacing_m` 250 and half of the picks repeated 0.2 s earlier, 100 became 148.

*Input for a withdrawal:* `spacing_m` is 250, `min_stations` is 5, and no station is shared. The picks are C3's at 1.618, C2's at 2.322, B3's at 2.415, C4's at 2.501 and B2's at 2.681. A run lists #1, with 5 stations. B2 then repeats its pick at 2.481, under a new id.

*The program* withdraws #1, and leaves all six picks over.

**5. A flaky network stops getting its three tries, so a long fetch can't finish.**

*Input:* SOUTH answers every other request with 503, as it would if one of two servers behind its address were down. So every request succeeds at its second try. The run is from 2026-03-01 to 2026-03-31, in an empty folder, with the default `--window`.

*Right answer:* a report and exit 0. README.md and NOTES.md say that a network fails "after three tries where that may help". The same server gives a report for a run of three days.

*The program* tries one request only once, after about 21 s, and exits with 1. Nothing is saved, so running it again ends the same way.

    client: not retried, because a site keeps failing and its retry budget is used up (see Retry.budget)
    tremors: can't get SOUTH's picks: the peer responded with 503

With a catalog and `--carry-on`, it reports that SOUTH failed, and uses none of its new picks. One 503 in every four requests also ends a run of 180 days.

**6. A fast swarm takes minutes at each run, even with every pick in and exact.**

*Input:* demo/askja.json with `s_wave_speed_m_per_s` 3100, and the stations of bug 3, always online. There are 1,000 earthquakes, 2 s apart and 3 km under the grid's center, with exact P and S picks at every listing. No pick is late or stray. The run covers six hours.

*Right answer:* a report in seconds. The same 96,000 picks take 1.5 s if the earthquakes are 20 s apart. README.md gives 30 s for a swarm of 2,000 with S picks, and warns only that steady noise is slow.

*The program* gives the right list, after 156 s. When one more earthquake's P picks are uploaded, 2 s after the last, the next run takes 159 s. Irregular swarms are slow too: 300 earthquakes with P and S picks at 40 stations, 5 s apart on average, take 19 s.

### For the owner to decide
README.md or NOTES.md allows each of these. I tried them, and they could hurt.
- **Should "more stations win" join two earthquakes into one?** One is at 64.94, -16.8 and 8 km deep, and another comes 3 s later at 65.02, -17 and 5 km deep. Each has exact picks at its five nearest stations, and is located well alone. Together they're listed as one, 0.0 km deep, with 6 stations and no note.
- **Should one stray pick be able to move a small earthquake?** I gave 300 five-station earthquakes one stray pick each, at another of 40 stations and within 5 s. That put 77 over 3 km from their places, against 1 in 100 with no stray pick.
- **Should a glitch count as earthquakes?** If all 16 stations pick at the same instant, two earthquakes are listed, both at the grid's edge.
- **Should a place that the picks can't pin down get a note?** With six stations in a north-south line, an earthquake 5 km east of it is listed 4 km west of it, with an RMS of 0.002 s and no note.
- **Should a dropped listing keep its physical station offline for good?** In the ticket "Carry on when one network is down", SOUTH renames S1 to S1B after the first run, and lists it as online. It then no longer counts as silent, so case 4's #2 is listed though both networks answer.
- **Should a slip in the settings cost the earthquakes their numbers?** One run with `longitude` 17 for -17 withdraws #1 and saves that. With the setting put right, it's back as #2.
- **Should late uploads be asked for in windows?** If a network refuses requests for over a day, then every run on a two-day catalog exits with 1, even with `--window 1h`. Only `--refetch` gets past that.
