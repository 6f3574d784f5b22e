// The stations that the networks list, and which of them are physically the same.
import ./geo
import ./volcano { Nearness }

// A time when a station was recording. It has no end if the station still is.
pub data Uptime { from: Moment, to: Moment? }

// One network's listing of a station.
pub data Station {
  name: Text,  // the network's name and the station's code, as in VI.ASK
  latitude: geo.Latitude,
  longitude: geo.Longitude,
  elevation_m: geo.Elevation,
  online: List<Uptime>,
}

pub fn Station.is_in(self, network: Str) -> Bool { @name.cut('.').0 == network }

pub fn Station.point(self) -> geo.Point { geo.point(@latitude, @longitude, @elevation_m) }

pub fn Station.on_map(self) -> geo.Point { geo.point(@latitude, @longitude, 0) }

// They're over `meters` from each other on the map.
pub spec fn are_apart(a: Station, b: Station, meters: Nearness) -> Bool {
  geo.squared_distance(a.on_map(), b.on_map()) > meters * meters
}

// A physical station, with every listing of it. The first listing gives its position.
pub data Site { point: geo.Point, listings: List<Station> }

pub fn Site.name(self) -> Text { @listings.map(station => station.name).join("=") }

fn are_near(a: geo.Point, b: geo.Point, meters: Nearness) -> Bool {
  geo.squared_distance(a, b) <= meters * meters
}

// Among the first `count` points, any two that are near each other have the same label.
spec fn joins_first(count: Int, labels: [Int], points: [geo.Point], meters: Nearness) -> Bool {
  every i in 0..count {
    every j in 0..i {
      if are_near(points[i], points[j], meters) { labels[i] == labels[j] }
    }
  }
}

// No point that's inside is near one that's outside.
spec fn is_cut_off(is_inside: [Bool], points: [geo.Point], meters: Nearness) -> Bool {
  is_inside.size == points.size and every i in 0..points.size {
    every j in 0..i {
      if are_near(points[i], points[j], meters) { is_inside[i] == is_inside[j] }
    }
  }
}

// Points only share a label if there's no way to cut one off from the other.
spec fn joins_only_chains(labels: [Int], points: [geo.Point], meters: Nearness) -> Bool {
  labels.size == points.size and every is_inside: List<Bool> {
    if is_cut_off(is_inside, points, meters) {
      every i in 0..points.size {
        every j in 0..points.size {
          if labels[i] == labels[j] { is_inside[i] == is_inside[j] }
        }
      }
    }
  }
}

// Gives the same label to points that are near each other, or are linked by a chain of such points.
fn site_labels(points: [geo.Point], meters: Nearness) -> List<Int> {
  claim result.size == points.size
  claim joins_only_chains(result, points, meters)
  claim joins_first(points.size, result, points, meters)

  var labels = List.filled_by(points.size, i => i)
  for i in 0..points.size {
    for j in 0..i {
      invariant labels.size == points.size and joins_first(i, labels, points, meters)
      invariant every k in 0..j {
        if are_near(points[i], points[k], meters) { labels[i] == labels[k] }
      }

      if are_near(points[i], points[j], meters) {
        (dropped, kept) = (labels[i], labels[j])
        labels = labels.map(label => if label == dropped { kept } else { label })
      }
    }
  }

  labels
}

// No listing of one site is within `meters` of a listing of another.
pub spec fn are_different_places(all: [Site], meters: Nearness) -> Bool {
  every i, site in all {
    every j, other in all {
      i == j or every a in site.listings {
        every b in other.listings { are_apart(a, b, meters) }
      }
    }
  }
}

pub spec fn are_listed(all: [Site], listed: [Station]) -> Bool {
  every site in all {
    every listing in site.listings {
      any station in listed { identical(station, listing) }
    }
  }
}

// Only the place on the map decides what's the same station. Networks have their own codes, which
// may clash, and they often disagree on heights.
pub fn sites(stations: [Station], same_station_m: Nearness) -> List<Site> {
  claim are_different_places(result, same_station_m)
  claim are_listed(result, stations)
  claim every site in result {
    site.listings.size > 0 and site.point == site.listings[0].point()
  }

  sorted = stations.sorted_by(station => station.name[..])
  on_map = sorted.map(station => station.on_map())
  labels = site_labels(on_map, same_station_m)

  var by_label = Map<Int, Site>()
  for i, station in sorted {
    invariant every label, site in by_label {
      site.listings.size > 0
        and site.point == site.listings[0].point()
        and every listing in site.listings {
          any k in 0..i { labels[k] == label and identical(sorted[k], listing) }
        }
    }

    point = station.point()
    by_label.get_or_insert(labels[i], Site { point, listings: [] }).listings.push(station)
  }

  by_label.values()
}
