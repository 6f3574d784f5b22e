import ./picks { Pick }
import ./samples { at_ms, station_at }

fn pick_at(ms: Int) -> Pick { Pick { id: "{ms}", station: "A.2", time: at_ms(ms) } }

fn arrivals_at(times: [Int]) -> List<Arrival> {
  times.map(ms => Arrival { site: 1, phase: :p, time: at_ms(ms), picks: [pick_at(ms)] })
}

test "only a pause longer than the span ends a burst" {
  expect split([], 1s) == []
  expect split(arrivals_at([0, 1000, 2000, 3001, 3001]), 1s)
    == [arrivals_at([0, 1000, 2000]), arrivals_at([3001, 3001])]
}

test "a burst records what each site did nearby, as far as that was fetched" {
  sites = stations.sites([station_at("A.1", 0, 0), station_at("A.2", 0, 900)], 100)
  fetched = Period { from: at_ms(0), to: at_ms(60_000) }
  listening = [Period { from: at_ms(0), to: at_ms(1701) }]
  var felt = arrivals_at([500, 700])
  felt[0].picks.push(pick_at(800))
  felt.insert(1, Arrival {
    site: 1,
    phase: :s,
    time: at_ms(600),
    picks: [Pick { ..pick_at(600), phase: :s }],
  })

  expect Burst(felt, sites, fetched, 1s).records == [
    Record { listening, p_pick_times: [] },
    Record {
      listening,
      p_pick_times: [at_ms(500), at_ms(700), at_ms(800)],
      s_pick_times: [at_ms(600)],
    },
  ]
}
