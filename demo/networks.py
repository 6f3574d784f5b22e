"""Two made-up sensor networks around Askja, served on this machine for ten minutes.

    python3 demo/networks.py PORT

They're at /NORTH and /SOUTH. Three stations hold their picks back until a POST to /late.
"""
import bisect
import collections
import contextlib
import datetime
import http.server
import json
import math
import random
import sys
import threading
import urllib.parse

START = datetime.datetime(2025, 6, 1, tzinfo=datetime.timezone.utc)
KM_PER_SECOND = 5.5
S_KM_PER_SECOND = 3.1

# Places are in km north, east and up from the volcano, and times are in seconds after START.
Station = collections.namedtuple("Station", "network code place outage is_late")
Quake = collections.namedtuple("Quake", "time place")
Pick = collections.namedtuple("Pick", "time id station quake phase", defaults=[None])


def stamp(seconds):
    return (START + datetime.timedelta(seconds=seconds)).strftime("%Y-%m-%dT%H:%M:%S.%fZ")


def seconds_at(text):
    return (datetime.datetime.fromisoformat(text.replace("Z", "+00:00")) - START).total_seconds()


def degrees(place):
    latitude = 65.05 + place[0] / 111.494
    return latitude, -16.75 + place[1] / (111.626 * math.cos(math.radians(latitude)))


class World:
    """Stations on a spiral, of which every fifth is in both networks, and what they pick."""

    def __init__(self, seconds, quakes, stray_picks, places=16, s_share=0):
        rng, s_rng = random.Random(1), random.Random(3)
        self.stations = []
        for i in range(places):
            radius, angle = 20 * math.sqrt((i + 0.5) / places), 2.4 * i
            place = (radius * math.cos(angle), radius * math.sin(angle), rng.uniform(0.6, 1.3))
            outage = (0.3 * seconds, 0.6 * seconds) if i in (1, 6) else None
            networks = ["NORTH", "SOUTH"] if i % 5 == 0 else ["NORTH" if place[0] > 0 else "SOUTH"]
            for network in networks:
                code = f"{network[0]}{i:02}"
                self.stations.append(Station(network, code, place, outage, i in (2, 3, 7)))

        picks, self.quakes = [], []
        for _ in range(quakes):
            place = (rng.uniform(-8, 8), rng.uniform(-8, 8), -rng.uniform(1, 9))
            quake, felt_within = Quake(rng.uniform(0, seconds - 20), place), rng.uniform(13, 24)
            self.quakes.append(quake)
            for station in self.stations:
                distance = math.dist(place, station.place)
                time = quake.time + distance / KM_PER_SECOND + rng.uniform(-0.06, 0.06)
                is_off = station.outage and station.outage[0] <= time < station.outage[1]
                if distance < felt_within and not is_off:
                    picks.append(Pick(time, str(len(picks)), station, quake))
                    if s_rng.random() < s_share:
                        time = quake.time + distance / S_KM_PER_SECOND + s_rng.uniform(-0.06, 0.06)
                        picks.append(Pick(time, str(len(picks)), station, quake, "S"))
        for _ in range(stray_picks):
            station = rng.choice(self.stations)
            phase = "S" if s_rng.random() < s_share / 2 else None
            picks.append(Pick(rng.uniform(0, seconds), str(len(picks)), station, None, phase))

        self.picks = []  # in time order
        self.add_picks(picks)
        self.has_late_picks = False

    def add_picks(self, picks):
        self.picks = sorted(self.picks + picks, key=lambda pick: pick.time)

    def upload_late_picks(self):
        """Has the late stations upload the picks that they've held back."""
        self.has_late_picks = True

    def cursor(self):
        """Counts the uploads so far. The prompt stations make the first, and the late ones the second."""
        return 2 if self.has_late_picks else 1

    def station_list(self, network):
        listed = []
        for station in self.stations:
            online = [{"from": stamp(0)}]
            if station.outage:
                online[0]["to"] = stamp(station.outage[0])
                online.append({"from": stamp(station.outage[1])})
            latitude, longitude = degrees(station.place)
            if station.network == network:
                listed.append({"code": station.code, "latitude": latitude, "longitude": longitude,
                               "elevation_m": station.place[2] * 1000, "online": online})
        return {"network": network, "cursor": str(self.cursor()), "stations": listed}

    def pick_list(self, network, query):
        first, end = (bisect.bisect_left(self.picks, seconds_at(query[key]), key=lambda pick: pick.time)
                      for key in ("from", "to"))
        uploads = range(int(query.get("since", 0)), self.cursor())
        return {"picks": [
            {"id": pick.id, "station": pick.station.code, "time": stamp(pick.time), "phase": pick.phase}
            for pick in self.picks[first:end]
            if pick.station.network == network and int(pick.station.is_late) in uploads
        ]}


@contextlib.contextmanager
def serving(world, port):
    """Serves the world in the background, until the `with` block ends."""

    class Handler(http.server.BaseHTTPRequestHandler):
        def do_GET(self):
            url = urllib.parse.urlsplit(self.path)
            network, _, what = url.path[1:].partition("/")
            if what == "stations":
                self.reply(world.station_list(network))
            elif what == "picks":
                self.reply(world.pick_list(network, dict(urllib.parse.parse_qsl(url.query))))
            else:
                self.send_error(404)

        def do_POST(self):
            world.upload_late_picks()
            self.reply({})

        def reply(self, value):
            body = json.dumps(value).encode() + b"\n"
            self.send_response(200)
            self.send_header("Content-Length", str(len(body)))
            self.end_headers()
            self.wfile.write(body)

        def log_message(self, *_):
            pass

    with http.server.ThreadingHTTPServer(("127.0.0.1", port), Handler) as server:
        threading.Thread(target=server.serve_forever, daemon=True).start()
        try:
            yield
        finally:
            server.shutdown()


if __name__ == "__main__":
    with serving(World(seconds=7200, quakes=5, stray_picks=3), int(sys.argv[1])):
        threading.Event().wait(600)
