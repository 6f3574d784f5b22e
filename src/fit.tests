// Takes each vote's site and origin time.
fn votes_of(pairs: [(Size, Int)]) -> List<Vote> {
  var votes = List<Vote>()
  for arrival, (site, origin_ms) in pairs { votes.push(Vote { arrival, site, origin_ms }) }
  votes.sorted_by(vote => vote.origin_ms)
}

test "the origin time is the mean" {
  fit = fit_from(votes_of([(0, 0), (1, 10), (2, 50), (3, 201)]), 0, 3, 100) else panic("it fits")
  expect fit.origin_ms == 20 and fit.votes.size == 3 and fit.misfit() == 400 + 100 + 900
}

test "the origin time moves to keep an outlier within the tolerance" {
  expect fit_from(votes_of([(0, 0), (1, 0), (2, 200)]), 0, 3, 100)?.origin_ms == 100
}

test "a site counts once, with its most typical vote" {
  votes = votes_of([(0, 0), (1, 3), (2, 6), (2, 100)])
  expect fit_from(votes, 0, 4, 100) is none
  expect fit_from(votes, 0, 3, 100)?.origin_ms == 3
}

test "each fit includes the arrival that was asked about" {
  fits = fits_with(1, votes_of([(0, 0), (1, 150), (2, 190), (3, 300)]), 2, 100)
  expect fits.map(fit => fit.votes.map(vote => vote.arrival).sorted()) == [[0, 1, 2], [1, 2, 3]]
}

type SiteIndex = Int where 0 <= it <= 5
type Time = Int where -10 <= it <= 30

test "every site that has a vote in range is used" (pairs: List<(SiteIndex, Time)>) {
  in_range = Set.of(pairs.filter(((_, ms)) => 0 <= ms <= 20).map(((site, _)) => site))
  fit = fit_from(votes_of(pairs.map(((site, ms)) => (Size(site), Int(ms)))), 0, 2, 10)
  expect fit?.votes.size == if in_range.size >= 2 { some(in_range.size) } else { none }
}
