#!/usr/bin/env python3
# Times the built program on swarms whose earthquakes are only seconds apart.
import itertools
import math
import random
import resource
import sys
import time

sys.dont_write_bytecode = True
from harness import arrival_count, networks, run, saved, serving, write_settings

SECONDS = 6 * 3600


class Swarm(networks.World):
    """The demo's spiral with 40 places, always online."""

    def __init__(self):
        super().__init__(SECONDS, 0, 0, places=40)
        self.rng, self.ids = random.Random(4), itertools.count()
        self.stations = [station._replace(outage=None, is_late=False) for station in self.stations]

    def picks_of(self, quake, is_late=False, error=0):
        """Every listing picks both of its waves, up to `error` seconds wrong."""
        for station in self.stations:
            distance = math.dist(quake.place, station.place)
            for phase, speed in ((None, networks.KM_PER_SECOND), ("S", networks.S_KM_PER_SECOND)):
                moment = quake.time + distance / speed + self.rng.uniform(-error, error)
                yield networks.Pick(moment, str(next(self.ids)), station._replace(
                    is_late=is_late or station.is_late), quake, phase)


def check_long_run(count):
    began = time.monotonic()
    found = run("long", SECONDS, "1h")
    assert time.monotonic() - began < 30
    assert len(found) == count and len(saved("long")[1]) == 96 * count
    for quake in found:
        place = quake["place"]
        assert (place["latitude"], place["longitude"], place["depth_m"]) == (65.05, -16.75, 3000)
        assert arrival_count(quake, "p") == arrival_count(quake, "s") == 40
        assert sum(len(reading["picks"]) for reading in quake["readings"]) == 96


def check_long_swarm():
    """1,000 earthquakes, 2 s apart, and then one more."""
    world, picks = Swarm(), []
    for i in range(1001):
        picks += world.picks_of(networks.Quake(600 + 2 * i, (0, 0, -3)), is_late=i == 1000)
    world.add_picks(picks)
    with serving(world):
        check_long_run(1000)
        world.upload_late_picks()
        check_long_run(1001)


def check_drawn_swarm(seed):
    """Wherever a swarm is, and whichever stations are late, it's as quick for each earthquake."""
    rng, world, count = random.Random(seed), Swarm(), 200
    late = {station.place for station in rng.sample(world.stations, seed)}
    world.stations = [station._replace(is_late=station.place in late) for station in world.stations]
    place, moment = (rng.uniform(-6, 6), rng.uniform(-6, 6), -rng.uniform(2, 8)), 600
    error, picks = rng.uniform(0, 0.06), []
    for _ in range(count):
        moment += rng.uniform(1.8, 2.4)
        picks += world.picks_of(networks.Quake(moment, place), error=error)
    world.add_picks(picks)
    before = resource.getrusage(resource.RUSAGE_CHILDREN).ru_utime
    with serving(world):
        found = run(f"drawn-{seed}", SECONDS, "1h")
    assert resource.getrusage(resource.RUSAGE_CHILDREN).ru_utime - before < 0.03 * count
    assert [arrival_count(quake, "p") for quake in found] == [40 - len(late)] * count


write_settings(has_s_speed=True)
for seed in range(4):
    check_drawn_swarm(seed)
check_long_swarm()
