# Notes

## Rules that must always hold
1. A pick belongs to at most one earthquake, and one that belongs to none is shown as left over.
2. Every earthquake has P arrivals at the required number of physically different stations, so S picks alone never make one. A station counts once, even if both networks list it, and however many picks it has there. It gives an earthquake at most one P arrival and one S arrival.
3. Every arrival in an earthquake fits its one origin, by its own wave's speed and tolerance.
4. A station that was offline never counts against an earthquake.
5. An earthquake appears once, and is the same however its P and S picks were split among windows, runs and late uploads. It's still listed once, under its number, when its picks are repeated within README.md's limits, if no repeat is earlier than its twins, which are all the other picks of its arrival. Whatever a repeat's time, the list is the same whether it's uploaded before its twin, with it or in a later run. This rule doesn't cover a pick that's corrected to a time outside the catalog's period, and an earthquake outside the grid may still be split.
6. I'm told of every change to the list, and an earthquake's number is never given to another. New numbers only hold if the run exits with 0. A change in the silent note alone is no change to the list, though the note is brought up to date.
7. A failure never costs me what I already have. A run that fails leaves my catalog whole, and one that carries on without a network keeps every pick and station.
8. A report from a run in which a network failed always says so.
9. Silence only decides whether an earthquake is listed. My list is the one that I'd get with no limit on silence, less the earthquakes that have too many silent stations.
10. Every request gets its three tries where that may help, however many have failed before it.

## Other rules
- If a station has several arrivals of one wave that fit, the one nearest the middle of all that fit, P and S alike, is used, which may not have the smallest error.
- A P wave's distance is rounded down to the meter, and an S wave's to the centimeter. Both travel times are then rounded to the millisecond.
- The catalog only keeps whether a pick is P, S or neither, so a change from "P" to "Pg" is no correction.
- A shared station is at the position of the listing whose name sorts first.
- A station that's no longer listed keeps its old picks, and is offline from the end of the last run that listed it. A run in which its network failed doesn't count as listing it.
- Times and `--window` are rounded down to the millisecond, and `--to` stops at the present.
- A catalog covers one unbroken period, so a run also fetches any gap between that and the time it's asked for.
- A late or corrected pick reopens its *burst*: the picks around it, as far as a pause so long that the two sides can't affect each other. A changed outage reopens the bursts that it touches. New settings, or a new or moved station, reopen all of them. `--refetch` alone reopens none, so an earthquake that's deleted from catalog.json by hand stays away until its burst is reopened.
- An earthquake keeps its number while more of its listings stay together than leave. That goes by its P picks alone, and one that's no longer a P counts as lost. Each listing counts once, however often it picked: it goes where over half of its P picks do, and counts for neither side if just half stay. If two merge, the older number stays. A corrected pick is reported as one lost and one gained.
- An earthquake is listed in the period that has its first pick, of either wave, and leftover picks are only shown for the period. Changes are listed whatever their time.
- A catalog belongs to the two networks that it began with, by their names, whichever address each is at. A network that fails before giving its name is taken to be the catalog's other one. If the one that answers isn't one of the two, a run without `--carry-on` reports only the failure, and exits with 1.
- With `--carry-on` and a catalog, each failure's message is printed as it happens, even if the run then stops.
- The report is printed before the catalog is saved, so a run that's cut short may have its changes reported again.
- Runs on one catalog take turns.
