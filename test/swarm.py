#!/usr/bin/env python3
# Times the built program on swarms whose earthquakes are only seconds apart.
import json
import math
import os
import pathlib
import sys
import time

sys.dont_write_bytecode = True
from truth import arrival_count, demo, networks, run, saved

SECONDS = 6 * 3600


class Swarm(networks.World):
    """The demo's spiral with 40 places, always online."""

    def __init__(self):
        super().__init__(SECONDS, 0, 0, places=40)
        self.stations = [station._replace(outage=None, is_late=False) for station in self.stations]

    def add(self, quake, is_late=False):
        """Every listing picks both of its waves."""
        for station in self.stations:
            distance = math.dist(quake.place, station.place)
            for phase, speed in ((None, networks.KM_PER_SECOND), ("S", networks.S_KM_PER_SECOND)):
                self.picks.append(networks.Pick(quake.time + distance / speed, str(len(self.picks)),
                                                station._replace(is_late=is_late), quake, phase))

    def serve(self):
        self.picks.sort(key=lambda pick: pick.time)
        self.times = [pick.time for pick in self.picks]
        return networks.serve(self, int(os.environ["PORT"]))


def check_long_swarm():
    """1,000 earthquakes, 2 s apart, and then one more."""
    world = Swarm()
    for i in range(1001):
        world.add(networks.Quake(600 + 2 * i, (0, 0, -3)), is_late=i == 1000)
    server = world.serve()
    for world.batches, count in ((1, 1000), (2, 1001)):
        began = time.monotonic()
        found = run("long", SECONDS, "1h")
        assert time.monotonic() - began < 30
        assert len(found) == count and len(saved("long")[1]) == 96 * count
        for quake in found:
            place = quake["place"]
            assert (place["latitude"], place["longitude"], place["depth_m"]) == (65.05, -16.75, 3000)
            assert arrival_count(quake, "p") == arrival_count(quake, "s") == 40
            assert sum(len(reading["picks"]) for reading in quake["readings"]) == 96
    server.shutdown()
    server.server_close()


if __name__ == "__main__":
    volcano = json.loads((demo / "askja.json").read_text())
    pathlib.Path("volcano.json").write_text(json.dumps({**volcano, "s_wave_speed_m_per_s": 3100}))
    check_long_swarm()
