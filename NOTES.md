# Notes

## Open questions
- **What do the networks' servers look like?** SPEC.md names no protocol, so the program defines a small JSON one. Real feeds would need an adapter.
- **When does a station count against an earthquake?** SPEC.md only says that an offline one doesn't. Here a station counts against one if it was online, picked nothing that fits, and is nearer to the origin than the stations that make up the required number. Two such stations are allowed by default.
- **What if the networks disagree on whether a shared station was online?** It's taken to be offline, which can't lose an earthquake.

## Rules that must always hold
1. A pick belongs to at most one earthquake, and one that belongs to none is shown as left over.
2. Every earthquake was felt by the required number of physically different stations. A station that both networks list counts once.
3. Every station of an earthquake fits its one origin, within the timing tolerance.
4. A station that was offline never counts against an earthquake.
5. An earthquake appears once, and is the same however its picks were split among windows, runs and late uploads.
6. I'm told of every change to the list, and an earthquake's number is never given to another.
7. A run that fails leaves my catalog whole.
