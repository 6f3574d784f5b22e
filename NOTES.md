# Notes

## Open questions
- **Which pick should a shared station go by?** It goes by the earlier network's, at the position of the listing whose name sorts first, even if that one is offline. So one network's pick that's 0.5 s early can move an earthquake by 2 km, or leave the other's good pick unused. A late one is kept in the earthquake, but isn't in "RMS s" or "Worst s". The alternative is to use whichever pick fits best, at its own position, which gives noise more ways to fit.
- **Should a pick be dropped when a network stops sending it?** It's kept, even by `--refetch`. So a pick that's corrected to a time outside the catalog's period still holds up its earthquake, which a fresh catalog wouldn't have (rule 5). The alternative is for `--refetch` to drop such picks, which would lose old ones if a network keeps only recent time.
- **Should a station that's offline still join its neighbors?** It does. Two stations 180 m apart become one when a third is listed between them, even one that was never online, and that can withdraw an earthquake (rule 4). The alternative is to join only stations that were online at the time, so that they'd differ from one earthquake to the next.
- **What do the networks' servers look like?** SPEC.md names no protocol, so the program defines a small JSON one, which README.md gives. Real feeds would need an adapter.
- **When does a station count against an earthquake?** SPEC.md only says that an offline one doesn't. Here a station counts against one if it was online, picked nothing that fits, and is nearer to the origin than the stations that make up the required number. Two such stations are allowed by default. One that's online but hasn't uploaded yet counts too, since nothing says how far each station's uploads have come.
- **What if the networks disagree on whether a shared station was online?** It's taken to be offline, which can't lose an earthquake.
- **Is a change in an earthquake's silent stations a change to the list (rule 6)?** It's taken not to be. The note beside the earthquake is brought up to date, but no change is listed unless its time, place, picks or timing errors differ.

## Rules that must always hold
1. A pick belongs to at most one earthquake, and one that belongs to none is shown as left over.
2. Every earthquake was felt by the required number of physically different stations. A station counts once, even if both networks list it, and however many picks it has there.
3. Every station of an earthquake fits its one origin, within the timing tolerance.
4. A station that was offline never counts against an earthquake.
5. An earthquake appears once, and is the same however its picks were split among windows, runs and late uploads. It's still listed once, under its number, when its picks are repeated within README.md's limits, and the list is the same whether a repeat comes before its twin, with it or in a later run.
6. I'm told of every change to the list, and an earthquake's number is never given to another. New numbers only hold if the run exits with 0.
7. A run that fails leaves my catalog whole.

## Other rules
- Where earthquakes compete for a pick, the one with more stations gets it, and then the one with smaller timing errors.
- If a station has several picks that fit, the one nearest the middle of all that fit is used, which may not have the smallest error.
- The grid's top is at sea level. An earthquake above that is put below it, with no note.
- Every pick is taken to be the first wave's. Later waves aren't modeled.
- A chain of stations, each within `same_station_m` of the next, is one physical station. Codes and heights play no part. Its position is that of the listing whose name sorts first.
- A station counts as online only within one of its `online` periods. With none, it never counts against an earthquake, and its picks are still used.
- An online station that hasn't uploaded yet looks silent, so it can hold an earthquake back until it does.
- A station that's no longer listed keeps its old picks, and is offline from the end of the last run that listed it. A changed position applies to all of a station's picks.
- A pick that's sent again under its id replaces the old one. A network can't withdraw a pick. If a correction moves a pick out of the catalog's period, the old one stays until the new time is fetched.
- A pick from a station that isn't listed is left over until the station is.
- Times and `--window` are rounded down to the millisecond, and `--to` stops at the present.
- A catalog covers one unbroken period, so a run also fetches any gap between that and the time it's asked for.
- A late or corrected pick reopens its *burst*: the picks around it, as far as a pause so long that the two sides can't affect each other. A changed outage reopens the bursts that it touches. New settings, or a new or moved station, reopen all of them.
- An earthquake keeps its number while over half of its picks stay together. If two merge, the older number stays. A corrected pick is reported as one lost and one gained.
- An earthquake is listed in the period that has its first pick. Changes are listed whatever their time, and an earthquake that's new or revised outside the period is given in full, in a second list under the same number. Leftover picks are only shown for the period.
- If either network fails, after three tries where that may help, nothing is printed or saved.
- The report is printed before the catalog is saved, so a run that's cut short may have its changes reported again.
- An earthquake that's deleted from catalog.json by hand stays away until its burst is reopened. `--refetch` alone doesn't do that.
- A catalog belongs to the two networks that it began with, by their names. Runs on one catalog take turns.
