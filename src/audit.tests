import ./earthquake { Reading }
import ./history { Entry }
import ./picks { Pick }
import ./samples { Source, all_stations, at_ms, catalog_of, picks_of, small_volcano }

type Fault = copied | split_twins | too_few | stale_pick | unlisted | same_number | future_number

test "each kind of fault is caught" {
  var broken = catalog_of(picks_of(Source {}, [0, 1, 2, 3, 8]) + picks_of(Source { ms: 900_000 }))
  expect passes(broken, small_volcano())

  edit entries = broken.history.entries
  match each(Fault.all) {
    :copied => entries[1] = Entry { ..entries[0], number: 2 }
    :split_twins => {
      edit readings = entries[0].earthquake.readings
      twins = copy readings[0].picks
      readings[0].picks = [twins[0]]
      readings.push(Reading { picks: [twins[1]], error_ms: 0 })
    }
    :too_few => entries[0].earthquake.readings.truncate(3)
    :stale_pick => broken.seen.picks[0].time += 1ms
    :unlisted => broken.seen.stations.truncate(9)
    :same_number => entries[1].number = 1
    :future_number => entries[1].number = 3
  }

  expect not passes(broken, small_volcano())
}

type Listing = Int where 0 <= it <= 9
type Delay = Int where 0 <= it <= 6000

test "whatever is made of noise passes" (noise: [(Listing, Delay); 20]) {
  listed = all_stations()
  var felt = List<Pick>()
  for i, (listing, ms) in noise {
    felt.push(Pick { id: "{i}", station: listed[listing].name, time: at_ms(ms) })
  }

  expect passes(catalog_of(felt), small_volcano())
}
