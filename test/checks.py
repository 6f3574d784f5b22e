"""The checks that the scripts in test/ and slow/ make, each on worlds of its own size."""
import collections
import math
import random
import statistics

from harness import arrival_count, networks, run, saved, serving, write_settings


def pick_again(world, network):
    """Has a network repeat each of its picks under a new id, among the late uploads."""
    rng = random.Random(2)
    world.add_picks([pick._replace(time=pick.time + rng.uniform(-0.04, 0.04), id=f"{pick.id}-again",
                                   station=pick.station._replace(is_late=True))
                     for pick in world.picks if pick.station.network == network])


def check_accuracy(name, seconds, quakes, stray_picks, places, spacing_m=1000, picked_again_by=None,
                   s_share=0):
    """Compares what's found with what really happened, and returns the typical error in depth, in km."""
    write_settings(has_s_speed=s_share > 0, spacing_m=spacing_m)
    world = networks.World(seconds, quakes, stray_picks, places, s_share)
    if picked_again_by:
        pick_again(world, picked_again_by)
    print(f"{name}: {len(world.picks)} picks")
    with serving(world):
        run(name, seconds / 2)
        world.upload_late_picks()
        found = run(name, seconds)
        assert found == run(f"{name}-at-once", seconds, f"{seconds // 97}s"), "the runs made a difference"

    unused = {f"{pick.station.network}/{pick.id}": pick for pick in world.picks}
    misses_km, depth_misses_km = {}, []
    for quake in found:
        picks = [unused.pop(pick["id"]) for reading in quake["readings"] for pick in reading["picks"]]
        for phase, sent in (("p", None), ("s", "S")):
            places = {pick.station.place for pick in picks if pick.phase == sent}
            assert len(places) == arrival_count(quake, phase), quake
        assert arrival_count(quake, "p") >= 5, quake
        source, share = collections.Counter(pick.quake for pick in picks).most_common(1)[0]
        if source and 2 * share > len(picks):
            (latitude, longitude), place = networks.degrees(source.place), quake["place"]
            depth_misses_km.append(abs(place["depth_m"] / 1000 + source.place[2]))
            misses_km[source] = math.hypot((place["latitude"] - latitude) * 111.5,
                                           (place["longitude"] - longitude) * 47.1,
                                           place["depth_m"] / 1000 + source.place[2])

    felt_at = collections.defaultdict(set)
    for pick in world.picks:
        if pick.phase is None:
            felt_at[pick.quake].add(pick.station.place)
    findable = [quake for quake in world.quakes if len(felt_at[quake]) >= 5]
    found_share = sum(quake in misses_km for quake in findable) / len(findable)
    false_share = 1 - len(misses_km) / len(found)  # This includes any that were found twice.
    miss_km = statistics.median(misses_km.values())
    print(f"  found {found_share:.2%}, false {false_share:.2%}, typically {miss_km:.2f} km off")
    assert found_share >= 0.99 and false_share <= 0.01 and miss_km < 1

    s_picks = [pick for pick in world.picks if pick.phase == "S" and pick.quake in misses_km]
    s_left = sum(f"{pick.station.network}/{pick.id}" in unused for pick in s_picks)
    depth_km = statistics.median(depth_misses_km)
    print(f"  {depth_km:.2f} km off in depth, with {s_left} of {len(s_picks)} S picks left over")
    assert s_left <= 0.01 * len(s_picks)
    return depth_km


def check_carrying_on(seconds, quakes, stray_picks):
    """Takes each network down for the second half of the time, and then brings it back."""

    def outcome(folder, seconds, down=None):
        """Returns the earthquakes, and the picks' ids."""
        return run(folder, seconds, down=down), set(saved(folder)[1])

    write_settings()
    world = networks.World(seconds, quakes, stray_picks)
    world.upload_late_picks()
    with serving(world):
        whole = outcome("at-once", seconds)
        for down in ("NORTH", "SOUTH"):
            early_quakes, early_picks = outcome(down, seconds / 2)
            found, pick_ids = outcome(down, seconds, down)
            assert pick_ids == early_picks | {id for id in whole[1] if not id.startswith(down)}
            assert len(found) - len(early_quakes) > (len(whole[0]) - len(early_quakes)) / 2
            assert outcome(down, seconds) == whole, "the failure made a lasting difference"
