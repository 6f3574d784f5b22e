// The settings and the catalog on the simulated machine.
import json
import server/scenarios { read_file, write_file }
import /src/catalog { Catalog }
import /src/picks { Pick }
import /src/stations { Station }
import /src/volcano { Volcano }

pub fn write_settings(volcano: Volcano) { write_file("volcano.json", json.encode(volcano)) }

// Makes a mistake in the settings, of a kind that a Volcano can't hold.
pub fn spoil_settings(right: Str, wrong: Str) {
  written = read_file("volcano.json") else panic("they were written")
  expect written.count(right) == 1
  write_file("volcano.json", written.replace(right, wrong))
}

pub fn saved_catalog(folder: Str) -> Catalog {
  json.decode_saved<Catalog>(read_file("{folder}/catalog.json") else panic("it was saved"))
}

// The saved picks of a network, and its stations' names and places.
pub fn saved_from(network: Str) -> (List<Pick>, List<Station>) {
  seen = saved_catalog("kept").seen
  (
    seen.picks.filter(pick => pick.station.starts_with("{network}.")),
    seen.stations
      .filter(station => station.name.starts_with("{network}."))
      .map(station => Station { ..station, online: [] }),
  )
}
