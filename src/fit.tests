// Takes each vote's site and origin time. An S vote has twice the tolerance.
fn votes_of(p: [(Size, Int)], s: [(Size, Int)] = [], tolerance_ms: i32 = 100) -> List<Vote> {
  var votes = List<Vote>()
  for (site, origin_ms) in p {
    votes.push(Vote { arrival: votes.size, site, phase: :p, origin_ms, tolerance_ms })
  }

  for (site, origin_ms) in s {
    votes.push(Vote {
      arrival: votes.size,
      site,
      phase: :s,
      origin_ms,
      tolerance_ms: 2 * tolerance_ms,
    })
  }

  votes.sorted_by(vote => vote.origin_ms)
}

test "the origin time is the mean" {
  fit = fit_around(votes_of([(0, 0), (1, 10), (2, 50), (3, 201)]), 100, 3) else panic("it fits")
  expect fit.origin_ms == 20 and fit.votes.size == 3 and fit.misfit() == 400 + 100 + 900
}

test "the origin time moves to keep an outlier within the tolerance" {
  expect fit_around(votes_of([(0, 0), (1, 0), (2, 200)]), 100, 3)?.origin_ms == 100
}

test "a site counts once, with its most typical vote" {
  votes = votes_of([(0, 0), (1, 3), (2, 6), (2, 100)])
  expect fit_around(votes, 100, 4) is none
  expect fit_around(votes, 100, 3)?.origin_ms == 3
}

test "each fit includes the arrival that was asked about" {
  votes = votes_of([(0, 0), (1, 150), (2, 190), (3, 300)])
  fits = fits_with(votes[1], votes, 2)
  expect fits.map(fit => fit.votes.map(vote => vote.arrival).sorted()) == [[0, 1, 2], [1, 2, 3]]
}

test "S votes count in the origin time and the misfit, but not as stations" {
  votes = votes_of([(0, 0), (1, 0)], s: [(1, 40), (1, 250), (2, 120)])
  expect fit_around(votes, 100, 3) is none
  fit = fit_around(votes, 100, 2) else panic("it fits")
  expect fit.origin_ms == 40
  expect fit.score() == Score { stations: 2, s_arrivals: 2, misfit: 3200 + 6400 }
}

test "more stations win, then more S arrivals, then smaller timing errors" {
  best_first = [(5, 0, 900), (4, 2, 900), (4, 1, 0), (4, 1, 1)].map(
    ((stations, s_arrivals, misfit)) => Score { stations, s_arrivals, misfit }
  )
  (i, j) = (each(0..4), each(0..4))
  expect best_first[i].beats(best_first[j]) == (i < j)
}

test "the origin time moves only as far as keeps each vote within its own tolerance" {
  sign = each(1, -1)
  far_s = votes_of([(0, 0), (1, 0), (2, 0)], s: [(0, sign * 280)])
  expect fit_around(far_s, sign * 100, 3)?.origin_ms == sign * 80
  lone_p = votes_of([(0, 0)], s: [(0, sign * 280), (1, sign * 280)])
  expect fit_around(lone_p, sign * 100, 1)?.origin_ms == sign * 100
}

test "the last time that an S vote allows is tried too" {
  // The S allows up to 210, and the last P from 200.
  votes = votes_of([(0, 150), (1, 300), (2, 0)], s: [(0, 10)])
  fits = fits_with(votes[2], votes, 2)
  expect fits.map(fit => fit.votes.map(vote => vote.arrival).sorted())
    == [[0, 2, 3], [0, 1, 3], [0, 1]]
}

type SiteIndex = Int where 0 <= it <= 5
type Time = Int where -10 <= it <= 30

test "every site that has a vote in range is used" (pairs: List<(SiteIndex, Time)>) {
  in_range = Set.of(pairs.filter(((_, ms)) => 0 <= ms <= 20).map(((site, _)) => site))
  fit = fit_around(
    votes_of(pairs.map(((site, ms)) => (Size(site), Int(ms))), tolerance_ms: 10),
    10,
    2,
  )
  expect fit?.votes.size == if in_range.size >= 2 { some(in_range.size) } else { none }
}
