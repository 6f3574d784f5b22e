import ./samples { between, station_at }

fn heard_at(names: [Str], period: Period) -> Period {
  [site] = stations.sites(names.map(name => station_at(name, 0, 0)), 100) else panic("one place")
  heard_part(period, site, Absence { network: "B", fetched: between(100, 200) })
}

test "an absent network's sites are only heard for the time that it sent, even if they're shared" {
  expect heard_at(["B.1"], between(0, 900)) == between(100, 200)
  expect heard_at(["A.1", "B.1"], between(150, 900)) == between(150, 200)
  expect heard_at(["B.1"], between(300, 900)).is_empty()
}

test "the other network's sites are heard throughout, however alike its name is" {
  expect heard_at([each("A.1", "B2.1", "AB.1", "A.B.1")], between(0, 900)) == between(0, 900)
}
