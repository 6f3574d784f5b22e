// The stations that the networks list, and which of them are physically the same.
import ./geo
import ./volcano { Nearness }

// A time when a station was recording. It has no end if the station still is.
pub data Uptime { from: Moment, to: Moment? }

// One network's listing of a station.
pub data Station {
  name: Text,  // the network's name and the station's code, as in VI.ASK
  latitude: geo.Latitude,
  longitude: geo.Longitude,
  elevation_m: geo.Elevation,
  online: List<Uptime>,
}

// A physical station, with every listing of it. The first listing gives its position.
pub data Site { point: geo.Point, listings: List<Station> }

pub fn Site.name(self) -> Text { @listings.map(station => station.name).join("=") }

fn are_near(a: geo.Point, b: geo.Point, meters: Nearness) -> Bool {
  geo.squared_distance(a, b) <= meters * meters
}

// Among the first `count` points, any two that are near each other have the same label.
spec fn joins_first(count: Int, labels: [Int], points: [geo.Point], meters: Nearness) -> Bool {
  every i in 0..count {
    every j in 0..i {
      if are_near(points[i], points[j], meters) { labels[i] == labels[j] }
    }
  }
}

// Gives the same label to points that are near each other, or are linked by a chain of such points.
fn site_labels(points: [geo.Point], meters: Nearness) -> List<Int> {
  claim result.size == points.size
  claim joins_first(points.size, result, points, meters)

  var labels = List.filled_by(points.size, i => i)
  for i in 0..points.size {
    for j in 0..i {
      invariant labels.size == points.size and joins_first(i, labels, points, meters)
      invariant every k in 0..j {
        if are_near(points[i], points[k], meters) { labels[i] == labels[k] }
      }

      if are_near(points[i], points[j], meters) {
        (dropped, kept) = (labels[i], labels[j])
        labels = labels.map(label => if label == dropped { kept } else { label })
      }
    }
  }

  labels
}

// Only the place on the map decides what's the same station. Networks have their own codes, which
// may clash, and they often disagree on heights.
pub fn sites(stations: [Station], same_station_m: Nearness) -> List<Site> {
  sorted = stations.sorted_by(station => station.name[..])
  on_map = sorted.map(station => geo.point(station.latitude, station.longitude, 0))
  labels = site_labels(on_map, same_station_m)

  var by_label = Map<Int, Site>()
  for i, station in sorted {
    point = geo.point(station.latitude, station.longitude, station.elevation_m)
    by_label.get_or_insert(labels[i], Site { point, listings: [] }).listings.push(station)
  }

  by_label.values()
}
