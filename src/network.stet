// Fetches stations and picks from a sensor network's server. README.md describes the protocol.
import error
import json { Json }
import web
import ./catalog { Bookmark, Delivery }
import ./geo
import ./period { Period, WindowLength }
import ./picks { Pick }
import ./stations { Station, Uptime }
import ./waves { Phase }

pub type Network { api: web.Client }

// It has no dot or slash, so one network's names for stations and picks can't be the other's.
type NetworkName = Text
  where it.size > 0 and it.bytes.all(c => c is 'a'..='z' | 'A'..='Z' | '0'..='9' | '-' | '_'),
    "must be letters, digits, - or _"

type Meters = F64 where -12_000.0 <= it <= 10_000.0

data SentStation {
  code: Text,
  latitude: geo.Latitude,
  longitude: geo.Longitude,
  elevation_m: Meters,
  online: List<Uptime> = [],
}

data StationList is Json { network: NetworkName, cursor: Text?, stations: List<SentStation> }
data SentPick { id: Text, station: Text, time: Moment, phase: Text? }
data PickList is Json { picks: List<SentPick> }

// A network's name and whole list of stations, and how far its uploads had come when they were
// read.
pub data Roster { bookmark: Bookmark, stations: List<Station> }

pub fn at(url: Url) -> Network {
  // A budget would stop the retries partway through a long fetch from a flaky network.
  retry = web.Retry { max_attempts: 3, statuses: [429, 500, 502, 503, 504], budget: false }
  Network { api: web.Client { site: web.site(url), timeout: 1m, retry } }
}

// Ask for this before any picks. Whatever is uploaded during the run then comes after its cursor.
pub fn Network.roster(self) -> Roster {
  sent = @api.get_json<StationList>("/stations")
  if Set.of(sent.stations.map(station => station.code)).size < sent.stations.size {
    fail error.new(502, "a station's code is listed twice")
  }

  Roster {
    bookmark: Bookmark { network: sent.network, cursor: sent.cursor },
    stations: sent.stations.map(station => Station {
      name: "{sent.network}.{station.code}",
      latitude: station.latitude,
      longitude: station.longitude,
      elevation_m: station.elevation_m.round().to_int() else panic("Meters has a range"),
      online: station.online,
    }),
  }
}

fn phase_of(sent: SentPick) -> Phase {
  match sent.phase {
    none | some("P" | "Pg") => :p
    some("S" | "Sg") => :s
    some(_) => :other
  }
}

// A server may round a window outward, so picks outside it are left for their own window.
fn Network.picks(self, name: Str, window: Period, since: Str?) -> List<Pick> {
  // A station that was cut off in a swarm may upload far more than the usual 16 MB at once.
  request = web.Request { max_body: 1 << 30, decompress: true }
  response = if since is some(cursor) {
    @api.request("/picks?from={window.from}&to={window.to}&since={cursor}", request)
  } else {
    @api.request("/picks?from={window.from}&to={window.to}", request)
  }

  response.parse_json<PickList>().picks
    .map(pick => Pick {
      id: "{name}/{pick.id}",
      station: "{name}.{pick.station}",
      time: pick.time.round_down(1ms),
      phase: phase_of(pick),
    })
    .filter(pick => window.has(pick.time))
}

// What earlier runs fetched from a network, and its cursor at that time.
pub data Progress { fetched: Period, cursor: Text }

// Returns the windows of `wanted` that earlier runs haven't fetched.
fn new_windows(wanted: Period, progress: Progress?, length: WindowLength) -> List<Period> {
  claim every moment: Moment {
    if wanted.has(moment) and not was_fetched(moment, progress) {
      any window in result { window.has(moment) }
    }
  }

  // Picks are kept to the millisecond, so a window that ended inside one could lose its picks.
  step = length.round_down(1ms)
  some(Progress { fetched, .. }) = progress else return wanted.windows(step)
  Period { from: wanted.from, to: fetched.from }.windows(step)
    + Period { from: fetched.to, to: wanted.to }.windows(step)
}

spec fn was_fetched(moment: Moment, progress: Progress?) -> Bool {
  progress is some(known) and known.fetched.has(moment)
}

// Fetches the picks of `wanted`, which includes any earlier progress. That part is only asked for
// its late uploads.
pub fn Network.delivery(
  self,
  roster: Roster,
  wanted: Period,
  progress: Progress?,
  length: WindowLength,
) -> Delivery {
  // The cursor that's kept is the one from before any picks were asked for.
  claim if succeeds { result.bookmark == roster.bookmark }

  name = roster.bookmark.network
  var found = List<Pick>()
  if progress is some(Progress { fetched, cursor }) { found = @picks(name, fetched, cursor) }
  for window in new_windows(wanted, progress, length) { found += @picks(name, window, none) }
  Delivery { bookmark: roster.bookmark, stations: roster.stations, picks: found }
}
