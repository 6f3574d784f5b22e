{"history":{"entries":[{"number":1,"earthquake":{"time":"2026-03-01T00:09:59.104Z","place":{"latitude":64.95515397871038,"longitude":-17.021161957972403,"depth_m":12000,"is_at_edge":true},"readings":[{"picks":[{"id":"NORTH/A2","station":"NORTH.A2","time":"2026-03-01T00:10:01.340Z","phase":"p"}],"error_ms":19},{"picks":[{"id":"NORTH/A3","station":"NORTH.A3","time":"2026-03-01T00:10:01.340Z","phase":"p"}],"error_ms":-51},{"picks":[{"id":"NORTH/B1","station":"NORTH.B1","time":"2026-03-01T00:10:01.397Z","phase":"p"}],"error_ms":-204},{"picks":[{"id":"NORTH/A1","station":"NORTH.A1","time":"2026-03-01T00:10:01.808Z","phase":"p"}],"error_ms":239}],"silent_stations":["NORTH.B2","NORTH.B3"]}},{"number":2,"earthquake":{"time":"2026-03-01T00:09:59.462Z","place":{"latitude":65.02690761277377,"longitude":-16.978781223891737,"depth_m":8000,"is_at_edge":false},"readings":[{"picks":[{"id":"NORTH/C3","station":"NORTH.C3","time":"2026-03-01T00:10:00.693Z","phase":"p"}],"error_ms":-251},{"picks":[{"id":"NORTH/D2","station":"NORTH.D2","time":"2026-03-01T00:10:01.340Z","phase":"p"}],"error_ms":164},{"picks":[{"id":"NORTH/D3","station":"NORTH.D3","time":"2026-03-01T00:10:01.340Z","phase":"p"}],"error_ms":258},{"picks":[{"id":"NORTH/C1","station":"NORTH.C1","time":"2026-03-01T00:10:01.396Z","phase":"p"}],"error_ms":-136},{"picks":[{"id":"NORTH/C4","station":"NORTH.C4","time":"2026-03-01T00:10:01.396Z","phase":"p"}],"error_ms":103},{"picks":[{"id":"NORTH/B4","station":"NORTH.B4","time":"2026-03-01T00:10:01.397Z","phase":"p"}],"error_ms":-123},{"picks":[{"id":"NORTH/D1","station":"NORTH.D1","time":"2026-03-01T00:10:01.806Z","phase":"p"}],"error_ms":173},{"picks":[{"id":"NORTH/A4","station":"NORTH.A4","time":"2026-03-01T00:10:01.808Z","phase":"p"}],"error_ms":-191}],"silent_stations":["NORTH.B3","NORTH.C2"]}}],"last_number":2},"seen":{"fetched":{"from":"2026-03-01T00:00:00.000Z","to":"2026-03-01T01:00:00.000Z"},"stations":[{"name":"NORTH.A1","latitude":64.94,"longitude":-17.15,"elevation_m":0,"online":[{"from":"1970-01-01T00:00:00.000Z"}]},{"name":"NORTH.A2","latitude":64.94,"longitude":-17.05,"elevation_m":0,"online":[{"from":"1970-01-01T00:00:00.000Z"}]},{"name":"NORTH.A3","latitude":64.94,"longitude":-16.95,"elevation_m":0,"online":[{"from":"1970-01-01T00:00:00.000Z"}]},{"name":"NORTH.A4","latitude":64.94,"longitude":-16.85,"elevation_m":0,"online":[{"from":"1970-01-01T00:00:00.000Z"}]},{"name":"NORTH.B1","latitude":64.98,"longitude":-17.15,"elevation_m":0,"online":[{"from":"1970-01-01T00:00:00.000Z"}]},{"name":"NORTH.B2","latitude":64.98,"longitude":-17.05,"elevation_m":0,"online":[{"from":"1970-01-01T00:00:00.000Z"}]},{"name":"NORTH.B3","latitude":64.98,"longitude":-16.95,"elevation_m":0,"online":[{"from":"1970-01-01T00:00:00.000Z"}]},{"name":"NORTH.B4","latitude":64.98,"longitude":-16.85,"elevation_m":0,"online":[{"from":"1970-01-01T00:00:00.000Z"}]},{"name":"NORTH.C1","latitude":65.02,"longitude":-17.15,"elevation_m":0,"online":[{"from":"1970-01-01T00:00:00.000Z"}]},{"name":"NORTH.C2","latitude":65.02,"longitude":-17.05,"elevation_m":0,"online":[{"from":"1970-01-01T00:00:00.000Z"}]},{"name":"NORTH.C3","latitude":65.02,"longitude":-16.95,"elevation_m":0,"online":[{"from":"1970-01-01T00:00:00.000Z"}]},{"name":"NORTH.C4","latitude":65.02,"longitude":-16.85,"elevation_m":0,"online":[{"from":"1970-01-01T00:00:00.000Z"}]},{"name":"NORTH.D1","latitude":65.06,"longitude":-17.15,"elevation_m":0,"online":[{"from":"1970-01-01T00:00:00.000Z"}]},{"name":"NORTH.D2","latitude":65.06,"longitude":-17.05,"elevation_m":0,"online":[{"from":"1970-01-01T00:00:00.000Z"}]},{"name":"NORTH.D3","latitude":65.06,"longitude":-16.95,"elevation_m":0,"online":[{"from":"1970-01-01T00:00:00.000Z"}]},{"name":"NORTH.D4","latitude":65.06,"longitude":-16.85,"elevation_m":0,"online":[{"from":"1970-01-01T00:00:00.000Z"}]}],"picks":[{"id":"NORTH/C3","station":"NORTH.C3","time":"2026-03-01T00:10:00.693Z","phase":"p"},{"id":"NORTH/A2","station":"NORTH.A2","time":"2026-03-01T00:10:01.340Z","phase":"p"},{"id":"NORTH/A3","station":"NORTH.A3","time":"2026-03-01T00:10:01.340Z","phase":"p"},{"id":"NORTH/D2","station":"NORTH.D2","time":"2026-03-01T00:10:01.340Z","phase":"p"},{"id":"NORTH/D3","station":"NORTH.D3","time":"2026-03-01T00:10:01.340Z","phase":"p"},{"id":"NORTH/C1","station":"NORTH.C1","time":"2026-03-01T00:10:01.396Z","phase":"p"},{"id":"NORTH/C4","station":"NORTH.C4","time":"2026-03-01T00:10:01.396Z","phase":"p"},{"id":"NORTH/B1","station":"NORTH.B1","time":"2026-03-01T00:10:01.397Z","phase":"p"},{"id":"NORTH/B4","station":"NORTH.B4","time":"2026-03-01T00:10:01.397Z","phase":"p"},{"id":"NORTH/D1","station":"NORTH.D1","time":"2026-03-01T00:10:01.806Z","phase":"p"},{"id":"NORTH/D4","station":"NORTH.D4","time":"2026-03-01T00:10:01.806Z","phase":"p"},{"id":"NORTH/A1","station":"NORTH.A1","time":"2026-03-01T00:10:01.808Z","phase":"p"},{"id":"NORTH/A4","station":"NORTH.A4","time":"2026-03-01T00:10:01.808Z","phase":"p"}]},"bookmarks":[{"network":"NORTH","cursor":"13"},{"network":"SOUTH","cursor":"0"}],"settled":["cfafe9bd6c7940940f102ae0d467c15fd87203b4e5cbdd6404ed89ee42d1b64d"]}