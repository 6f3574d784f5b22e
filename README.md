# Tremors From Two Networks
`tremors` fetches picks and station positions from two sensor networks, groups the picks into small earthquakes, and locates each on a coarse underground grid. It keeps a catalog between runs, so late uploads revise the list. It prints the earthquakes with their timing errors, the leftover picks, and the changes since the last run.

## Try it
Build it with `stet build`, which writes tmp/main. The demo serves two made-up networks around Askja for ten minutes.

    python3 demo/networks.py 8700 &
    sleep 1
    export NETWORK_A_URL=http://127.0.0.1:8700/NORTH NETWORK_B_URL=http://127.0.0.1:8700/SOUTH
    tmp/main demo/askja.json tmp/askja --from 2025-06-01T00:00:00Z --to 2025-06-01T02:00:00Z
    curl -s -X POST http://127.0.0.1:8700/late   # three stations upload late
    tmp/main demo/askja.json tmp/askja --to 2025-06-01T02:00:00Z

The second run prints:

    Earthquakes from 2025-06-01T00:00:00.000Z to 2025-06-01T02:00:00.000Z: 4
    No.  Origin time               Latitude  Longitude  Depth km  Stations  RMS s  Worst s  Notes
    #1   2025-06-01T00:47:03.592Z   65.0500   -16.6651       5.0         9  0.056    0.124
    #2   2025-06-01T01:26:20.229Z   65.1038   -16.8777       4.0        11  0.033    0.076
    #3   2025-06-01T01:37:42.037Z   65.1038   -16.6436       7.0         7  0.035    0.057
    #4   2025-06-01T01:46:02.703Z   64.9782   -16.6441       8.0        11  0.042    0.079

    Leftover picks: 5
    Time                      Station    Pick      Notes
    2025-06-01T00:03:41.416Z  SOUTH.S01  SOUTH/0
    2025-06-01T00:03:41.575Z  SOUTH.S06  SOUTH/1
    2025-06-01T00:31:00.630Z  NORTH.N05  NORTH/50
    2025-06-01T00:41:12.065Z  NORTH.N10  NORTH/49
    2025-06-01T01:47:58.693Z  SOUTH.S06  SOUTH/51

    Changes since the last run: 4
    No.  Origin time               Change   Details
    #1   2025-06-01T00:47:03.592Z  revised  gained 2 picks, 7 to 9 stations, origin time +0.012 s
    #2   2025-06-01T01:26:20.229Z  revised  gained 3 picks, 8 to 11 stations, origin time -0.007 s
    #3   2025-06-01T01:37:42.037Z  revised  gained 1 pick, 6 to 7 stations, moved 1.0 km, origin time +0.120 s
    #4   2025-06-01T01:46:02.703Z  revised  gained 3 picks, 8 to 11 stations, origin time -0.016 s

## Running it
The two operands are the volcano's settings and a folder, where the catalog is kept as catalog.json.

| Option | Meaning |
|-|-|
| `--from TIME`, `--to TIME` | The time to fetch and show. By default it's from the catalog's start until now, so only the first run needs `--from`. |
| `--window LENGTH` | How much time to ask for in one request. The default is `1h`. |
| `--picks` | Also list each earthquake's picks and their timing errors. |
| `--refetch` | Fetch all of the catalog's time again, and not just its late uploads. |

It exits with 1 if a network fails, with 2 for a mistake in the setup or a catalog that can't be read, and with 3 if the result fails its audit or can't be printed or saved.

| Setting | Meaning | Default |
|-|-|-|
| `latitude`, `longitude` | The grid's center | |
| `half_width_m`, `max_depth_m`, `spacing_m` | How far the grid goes to each side and below sea level, and the distance between its nodes, of which there may be a million | |
| `wave_speed_m_per_s` | The speed of the first wave, which travels in straight lines | |
| `pick_error_ms` | How wrong a pick may be. The *tolerance* is this plus the time that the wave takes for half of a cell's diagonal | 100 |
| `min_stations` | How many physically different stations an earthquake needs. Four picks can nearly always be fitted, so use more if you can | 4 |
| `max_silent_stations` | How many online stations may have missed an earthquake, of those nearer to it than its nearest `min_stations` | 2 |
| `same_station_m` | Stations this close on the map are one physical station | 100 |

## What a network serves
`GET /stations` gives the network's name, its stations, and when each was online. The `cursor` marks how far the uploads have come. If it's left out, every run fetches everything again.

    {"network": "NORTH", "cursor": "17", "stations": [
      {"code": "N01", "latitude": 65.05, "longitude": -16.8, "elevation_m": 950,
       "online": [{"from": "2025-01-01T00:00:00Z", "to": "2025-03-01T00:00:00Z"},
                  {"from": "2025-04-01T00:00:00Z"}]}]}

`GET /picks?from=TIME&to=TIME` gives the picks in that time. With `&since=CURSOR`, it may leave out those that were uploaded before that cursor.

    {"picks": [{"id": "1042", "station": "N01", "time": "2025-06-01T00:12:03.250Z"}]}

## What's proved, checked and tested
An *arrival* is one shaking at one physical station, with each network's pick of it. Its time is that of its first pick.

**Proved:**
- The search never puts an arrival in two earthquakes. Each earthquake that it finds has arrivals at the required number of different stations, and each of those is within the tolerance of the origin time plus its travel time. Working out the tolerance and the travel times, and joining picks into arrivals, are only tested.
- Two listings that are within `same_station_m` get the same physical station's label. That distant ones don't, and the geometry, are only tested.
- A station isn't called silent if either network had it offline at any moment when the shaking could have come, or if that moment wasn't fetched. That the search uses the right station's record, and holds nothing else against an earthquake, is only tested.
- A period's windows cover it exactly, with no overlap.
- The catalog is only saved after it has passed the audit, and the report has been written.

**Checked on every run,** by that audit of the whole catalog: no pick is in two earthquakes, every earthquake has the required number of stations in different places, and no two share a number.

**Only tested:** that earthquakes are found, and in the right place; that each appears once and is the same however its picks were split among windows and runs; the leftovers and the changes; and that crashes, network failures and two runs at once leave the catalog whole. test/truth.py runs the built program on a made-up month (176,000 picks, about 3 s) and a swarm (2,000 earthquakes in six hours, about 8 s). It finds over 99% of the earthquakes, typically within 0.7 km. Those picks are made with the same single wave speed, and no real data has been tried.
