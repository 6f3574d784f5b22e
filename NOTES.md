# Notes

## Rules that must always hold
1. A pick belongs to at most one earthquake, and one that belongs to none is shown as left over.
2. Every earthquake has P arrivals at the required number of physically different stations, so S picks alone never make one. A station counts once, even if both networks list it, and however many picks it has there. It gives an earthquake at most one P arrival and one S arrival.
3. Every arrival in an earthquake fits its one origin, by its own wave's speed and tolerance.
4. A station that was offline never counts against an earthquake.
5. An earthquake appears once, and is the same however its P and S picks were split among windows, runs and late uploads. It's still listed once, under its number, when its picks are repeated within README.md's limits, if no repeat is earlier than its twins, which are the other picks of its arrival. Whatever a repeat's time, the list is the same whether it's uploaded before its twin, with it or in a later run. This rule doesn't cover a pick that's corrected to a time outside the catalog's period, and an earthquake outside the grid may still be split.
6. I'm told of every change to the list, and an earthquake's number is never given to another. New numbers only hold if the run exits with 0. A change in the silent note alone is no change to the list, though the note is brought up to date.
7. A run that fails leaves my catalog whole.
8. A report from a run in which a network failed always says so.
9. A network's failure never costs me a pick or a station that the catalog already has.
10. Silence only decides whether an earthquake is listed. My list is the one that I'd get with no limit on silence, less the earthquakes that have too many silent stations.
11. Every request gets its three tries where that may help, however many have failed before it.

## Other rules
- In choosing a place, and where earthquakes compete for a pick, more stations win, then more S arrivals, then smaller timing errors.
- If a station has several arrivals of one wave that fit, the one nearest the middle of all that fit, P and S alike, is used, which may not have the smallest error.
- A P wave's distance is rounded down to the meter, as it always was, and an S wave's to the centimeter. Both travel times are then rounded to the millisecond.
- A phase has to be spelled exactly, so "p", "Pn" and "" are neither P nor S. The catalog only keeps whether it's P, S or neither, so a change from "P" to "Pg" is no correction.
- A chain of stations, each within `same_station_m` of the next, is one physical station. That depends on their places alone, whether or not they were online. Codes and heights play no part.
- A shared station goes by its earliest pick of each wave, at the position of the listing whose name sorts first. It's offline if either network says so.
- The networks serve the JSON protocol that README.md gives.
- A station counts against an earthquake if it was online when the P wave could have come, picked neither wave when that wave could have come, and is nearer to the origin than the stations whose P arrivals make up the required number. `max_silent_stations` of those are allowed. A pick that's neither P nor S never shows that a station felt something, and nor does an S pick if no S speed is set.
- A station counts as online only within one of its `online` periods. With none, it never counts against an earthquake, and its picks are still used.
- A station that's no longer listed keeps its old picks, and is offline from the end of the last run that listed it.
- A pick that's sent again under its id replaces the old one, phase and all. A pick stays when a network stops sending it, even with `--refetch`, since old picks may exist nowhere else. If a correction moves a pick out of the catalog's period, the old one stays until the new time is fetched.
- A pick from a station that isn't listed is left over until the station is.
- Times and `--window` are rounded down to the millisecond, and `--to` stops at the present.
- A catalog covers one unbroken period, so a run also fetches any gap between that and the time it's asked for.
- A late or corrected pick reopens its *burst*: the picks around it, as far as a pause so long that the two sides can't affect each other. A changed outage reopens the bursts that it touches. New settings, or a new or moved station, reopen all of them.
- An earthquake keeps its number while more of its listings stay together than leave. That goes by its P picks alone, and one that's no longer a P counts as lost. Each listing counts once, however often it picked: it goes where over half of its P picks do, and counts for neither side if just half stay. If two merge, the older number stays. A corrected pick is reported as one lost and one gained.
- An earthquake is listed in the period that has its first pick, of either wave. Changes are listed whatever their time, and an earthquake that's new or revised outside the period is given in full, in a second list under the same number. Leftover picks are only shown for the period.
- If a network fails, after three tries where that may help, no report is printed and nothing is saved. With `--carry-on` and a catalog, that takes both networks failing.
- A run that carries on uses nothing that the failed network sent in it. That network's stations, shared ones too, are offline for all the time that's been added to the catalog since it last answered, at either end. When it's back, it's asked for that time in full, and for the rest by its old cursor.
- A network that fails before giving its name is taken to be the catalog's other one, whichever address it's at. If the one that answers isn't one of the catalog's two, a run with `--carry-on` exits with 2, and one without it exits with 1.
- A list of stations from a run in which its network failed doesn't count as listing them.
- With `--carry-on` and a catalog, each failure's message is printed as it happens, even if the run then stops.
- `--refetch` isn't remembered for a network that fails in that run.
- The report is printed before the catalog is saved, so a run that's cut short may have its changes reported again.
- An earthquake that's deleted from catalog.json by hand stays away until its burst is reopened. `--refetch` alone doesn't do that.
- A catalog belongs to the two networks that it began with, by their names. Runs on one catalog take turns.
