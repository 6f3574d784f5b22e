{"history":{"entries":[{"number":1,"earthquake":{"time":"2026-03-01T00:10:00.000Z","place":{"latitude":65,"longitude":-17,"depth_m":3000,"is_at_edge":false},"readings":[{"picks":[{"id":"SOUTH/S1+0","station":"SOUTH.S1","time":"2026-03-01T00:10:00.600Z","phase":"p"}],"error_ms":0},{"picks":[{"id":"NORTH/N2+0","station":"NORTH.N2","time":"2026-03-01T00:10:01.000Z","phase":"p"}],"error_ms":0},{"picks":[{"id":"NORTH/N3+0","station":"NORTH.N3","time":"2026-03-01T00:10:01.000Z","phase":"p"}],"error_ms":0},{"picks":[{"id":"NORTH/N4+0","station":"NORTH.N4","time":"2026-03-01T00:10:01.000Z","phase":"p"}],"error_ms":0},{"picks":[{"id":"NORTH/N5+0","station":"NORTH.N5","time":"2026-03-01T00:10:01.000Z","phase":"p"}],"error_ms":0}],"silent_stations":[]}}],"last_number":1},"seen":{"fetched":{"from":"2026-03-01T00:00:00.000Z","to":"2026-03-01T01:00:00.000Z"},"stations":[{"name":"NORTH.N2","latitude":65.03588,"longitude":-17,"elevation_m":0,"online":[{"from":"1970-01-01T00:00:00.000Z"}]},{"name":"NORTH.N3","latitude":64.96412,"longitude":-17,"elevation_m":0,"online":[{"from":"1970-01-01T00:00:00.000Z"}]},{"name":"NORTH.N4","latitude":65,"longitude":-16.91521,"elevation_m":0,"online":[{"from":"1970-01-01T00:00:00.000Z"}]},{"name":"NORTH.N5","latitude":65,"longitude":-17.08479,"elevation_m":0,"online":[{"from":"1970-01-01T00:00:00.000Z"}]},{"name":"SOUTH.S1","latitude":65,"longitude":-17,"elevation_m":0,"online":[{"from":"1970-01-01T00:00:00.000Z"}]}],"picks":[{"id":"SOUTH/S1+0","station":"SOUTH.S1","time":"2026-03-01T00:10:00.600Z","phase":"p"},{"id":"NORTH/N2+0","station":"NORTH.N2","time":"2026-03-01T00:10:01.000Z","phase":"p"},{"id":"NORTH/N3+0","station":"NORTH.N3","time":"2026-03-01T00:10:01.000Z","phase":"p"},{"id":"NORTH/N4+0","station":"NORTH.N4","time":"2026-03-01T00:10:01.000Z","phase":"p"},{"id":"NORTH/N5+0","station":"NORTH.N5","time":"2026-03-01T00:10:01.000Z","phase":"p"}]},"bookmarks":[{"network":"NORTH","cursor":"4"},{"network":"SOUTH","cursor":"1"}],"settled":["32d3fccef4fec01582690173c8b76b9e793bed2e5a2b30840c04c047f0f52cea"]}