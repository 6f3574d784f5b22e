#!/usr/bin/env python3
# Runs the built program on made-up earthquakes, over real sockets, and compares what it finds with
# what really happened.
import collections
import json
import math
import os
import pathlib
import random
import statistics
import subprocess
import sys
import time

demo = pathlib.Path(__file__).resolve().parent.parent / "demo"
sys.dont_write_bytecode = True
sys.path.insert(0, str(demo))
import networks


def saved(folder):
    """Returns the catalog's earthquakes by their numbers as printed, and its picks' ids."""
    path = pathlib.Path(folder, "catalog.json")
    if not path.exists():
        return {}, []
    catalog = json.loads(path.read_text())
    return ({f"#{entry['number']}": entry["earthquake"] for entry in catalog["history"]["entries"]},
            [pick["id"] for pick in catalog["seen"]["picks"]])


def arrival_count(quake, phase):
    return sum(reading["picks"][0]["phase"] == phase for reading in quake["readings"])


def check_report(report, before, after, pick_ids):
    """The report shows what was saved, and how that differs from what was there before."""
    listed, leftovers, changes = (
        [line.split() for line in section.splitlines()[2:]] for section in report.split("\n\n"))
    assert [(row[0], float(row[4]), int(row[5])) for row in listed] == [
        (number, round(quake["place"]["depth_m"] / 1000, 1), arrival_count(quake, "p"))
        for number, quake in after.items()]

    used = [pick["id"] for quake in after.values()
            for reading in quake["readings"] for pick in reading["picks"]]
    assert sorted(used + [row[2] for row in leftovers]) == sorted(pick_ids)

    expected = [(number, "new") for number in after.keys() - before.keys()]
    expected += [(number, "withdrawn") for number in before.keys() - after.keys()]
    expected += [(number, "revised") for number in after.keys() & before.keys()
                 if any(before[number][key] != after[number][key] for key in ("time", "place", "readings"))]
    assert sorted((row[0], row[2]) for row in changes) == sorted(expected)


def run(folder, seconds, window):
    before, _ = saved(folder)
    url = os.environ["URL"]
    began = time.monotonic()
    report = subprocess.run(
        [os.environ["PROGRAM"], "volcano.json", folder, "--window", window,
         "--from", networks.stamp(0), "--to", networks.stamp(seconds)],
        env={**os.environ, "NETWORK_A_URL": f"{url}/NORTH", "NETWORK_B_URL": f"{url}/SOUTH"},
        stdout=subprocess.PIPE, text=True, check=True).stdout
    print(f"  {folder}: {time.monotonic() - began:.1f} s")
    after, pick_ids = saved(folder)
    check_report(report, before, after, pick_ids)
    return list(after.values())


def pick_again(world, network):
    """Has a network repeat each of its picks under a new id, among the late uploads."""
    rng = random.Random(2)
    world.add_picks([pick._replace(time=pick.time + rng.uniform(-0.04, 0.04), id=f"{pick.id}-again",
                                   station=pick.station._replace(is_late=True))
                     for pick in world.picks if pick.station.network == network])


def check(name, seconds, quakes, stray_picks, places, spacing_m=1000, picked_again_by=None, s_share=0):
    """Returns how many km the depth is typically off by."""
    volcano = json.loads((demo / "askja.json").read_text())
    if s_share:
        volcano["s_wave_speed_m_per_s"] = round(networks.S_KM_PER_SECOND * 1000)
    pathlib.Path("volcano.json").write_text(json.dumps({**volcano, "spacing_m": spacing_m}))
    world = networks.World(seconds, quakes, stray_picks, places, s_share)
    if picked_again_by:
        pick_again(world, picked_again_by)
    print(f"{name}: {len(world.picks)} picks")
    with networks.serving(world, int(os.environ["PORT"])):
        run(name, seconds / 2, "6h")
        world.upload_late_picks()
        found = run(name, seconds, "6h")
        assert found == run(f"{name}-at-once", seconds, f"{seconds // 97}s"), "the runs made a difference"

    unused = {f"{pick.station.network}/{pick.id}": pick for pick in world.picks}
    misses_km, depth_misses_km = {}, []
    for quake in found:
        picks = [unused.pop(pick["id"]) for reading in quake["readings"] for pick in reading["picks"]]
        for phase, sent in (("p", None), ("s", "S")):
            places = {pick.station.place for pick in picks if pick.phase == sent}
            assert len(places) == arrival_count(quake, phase), quake
        assert arrival_count(quake, "p") >= 5, quake
        source, share = collections.Counter(pick.quake for pick in picks).most_common(1)[0]
        if source and 2 * share > len(picks):
            (latitude, longitude), place = networks.degrees(source.place), quake["place"]
            depth_misses_km.append(abs(place["depth_m"] / 1000 + source.place[2]))
            misses_km[source] = math.hypot((place["latitude"] - latitude) * 111.5,
                                           (place["longitude"] - longitude) * 47.1,
                                           place["depth_m"] / 1000 + source.place[2])

    felt_at = collections.defaultdict(set)
    for pick in world.picks:
        if pick.phase is None:
            felt_at[pick.quake].add(pick.station.place)
    findable = [quake for quake in world.quakes if len(felt_at[quake]) >= 5]
    found_share = sum(quake in misses_km for quake in findable) / len(findable)
    false_share = 1 - len(misses_km) / len(found)  # This includes any that were found twice.
    miss_km = statistics.median(misses_km.values())
    print(f"  found {found_share:.2%}, false {false_share:.2%}, typically {miss_km:.2f} km off")
    assert found_share >= 0.99 and false_share <= 0.01 and miss_km < 1

    s_picks = [pick for pick in world.picks if pick.phase == "S" and pick.quake in misses_km]
    s_left = sum(f"{pick.station.network}/{pick.id}" in unused for pick in s_picks)
    depth_km = statistics.median(depth_misses_km)
    print(f"  {depth_km:.2f} km off in depth, with {s_left} of {len(s_picks)} S picks left over")
    assert s_left <= 0.01 * len(s_picks)
    return depth_km


if __name__ == "__main__":
    check("month", 30 * 86400, 10_000, 50_000, places=16)
    check("swarm", 6 * 3600, 2_000, 2_000, places=40)
    check("picked-again", 86400, 300, 1_500, places=16, picked_again_by="NORTH")
    check("finest-grid", 3600, 20, 100, places=16, spacing_m=195)  # 984,375 nodes
