{"history":{"entries":[{"number":1,"earthquake":{"time":"2026-03-01T00:10:00.000Z","place":{"latitude":65,"longitude":-17,"depth_m":3000,"is_at_edge":false},"readings":[{"picks":[{"id":"NORTH/N1+0","station":"NORTH.N1","time":"2026-03-01T00:10:00.600Z"}],"error_ms":0},{"picks":[{"id":"NORTH/N2+0","station":"NORTH.N2","time":"2026-03-01T00:10:01.000Z"}],"error_ms":0},{"picks":[{"id":"NORTH/N3+0","station":"NORTH.N3","time":"2026-03-01T00:10:01.000Z"}],"error_ms":0},{"picks":[{"id":"NORTH/N4+0","station":"NORTH.N4","time":"2026-03-01T00:10:01.000Z"}],"error_ms":0},{"picks":[{"id":"NORTH/N5+0","station":"NORTH.N5","time":"2026-03-01T00:10:01.000Z"}],"error_ms":0}],"silent_stations":[]}},{"number":2,"earthquake":{"time":"2026-03-01T00:10:01.200Z","place":{"latitude":65,"longitude":-17,"depth_m":0,"is_at_edge":false},"readings":[{"picks":[{"id":"NORTH/N1S+0","station":"NORTH.N1","time":"2026-03-01T00:10:01.200Z"}],"error_ms":0},{"picks":[{"id":"NORTH/N2S+0","station":"NORTH.N2","time":"2026-03-01T00:10:02.000Z"}],"error_ms":0},{"picks":[{"id":"NORTH/N3S+0","station":"NORTH.N3","time":"2026-03-01T00:10:02.000Z"}],"error_ms":0},{"picks":[{"id":"NORTH/N4S+0","station":"NORTH.N4","time":"2026-03-01T00:10:02.000Z"}],"error_ms":0},{"picks":[{"id":"NORTH/N5S+0","station":"NORTH.N5","time":"2026-03-01T00:10:02.000Z"}],"error_ms":0}],"silent_stations":[]}}],"last_number":2},"seen":{"fetched":{"from":"2026-03-01T00:00:00.000Z","to":"2026-03-01T01:00:00.000Z"},"stations":[{"name":"NORTH.N1","latitude":65,"longitude":-17,"elevation_m":0,"online":[{"from":"1970-01-01T00:00:00.000Z"}]},{"name":"NORTH.N2","latitude":65.03588,"longitude":-17,"elevation_m":0,"online":[{"from":"1970-01-01T00:00:00.000Z"}]},{"name":"NORTH.N3","latitude":64.96412,"longitude":-17,"elevation_m":0,"online":[{"from":"1970-01-01T00:00:00.000Z"}]},{"name":"NORTH.N4","latitude":65,"longitude":-16.91521,"elevation_m":0,"online":[{"from":"1970-01-01T00:00:00.000Z"}]},{"name":"NORTH.N5","latitude":65,"longitude":-17.08479,"elevation_m":0,"online":[{"from":"1970-01-01T00:00:00.000Z"}]},{"name":"SOUTH.S1","latitude":65,"longitude":-17,"elevation_m":0,"online":[{"from":"1970-01-01T00:00:00.000Z"}]}],"picks":[{"id":"NORTH/N1+0","station":"NORTH.N1","time":"2026-03-01T00:10:00.600Z"},{"id":"NORTH/N2+0","station":"NORTH.N2","time":"2026-03-01T00:10:01.000Z"},{"id":"NORTH/N3+0","station":"NORTH.N3","time":"2026-03-01T00:10:01.000Z"},{"id":"NORTH/N4+0","station":"NORTH.N4","time":"2026-03-01T00:10:01.000Z"},{"id":"NORTH/N5+0","station":"NORTH.N5","time":"2026-03-01T00:10:01.000Z"},{"id":"NORTH/N1S+0","station":"NORTH.N1","time":"2026-03-01T00:10:01.200Z"},{"id":"NORTH/N2S+0","station":"NORTH.N2","time":"2026-03-01T00:10:02.000Z"},{"id":"NORTH/N3S+0","station":"NORTH.N3","time":"2026-03-01T00:10:02.000Z"},{"id":"NORTH/N4S+0","station":"NORTH.N4","time":"2026-03-01T00:10:02.000Z"},{"id":"NORTH/N5S+0","station":"NORTH.N5","time":"2026-03-01T00:10:02.000Z"}]},"bookmarks":[{"network":"NORTH","cursor":"10"},{"network":"SOUTH","cursor":"0"}],"settled":["cf40f75985caafb37b900e521074ea66756371fccf471e1ce4f07798bedd3d62"]}