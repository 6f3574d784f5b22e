#!/usr/bin/env python3
# Takes each network down for the second half of a made-up day, and then brings it back.
import os
import pathlib
import subprocess
import sys
import time

sys.dont_write_bytecode = True
from truth import check_report, demo, networks, saved


def run(folder, seconds, down=None):
    """Returns the earthquakes, and the picks' ids. The network that's down gives 404."""
    before, _ = saved(folder)
    urls = {f"NETWORK_{letter}_URL": f"{os.environ['URL']}/{name}{'/gone' if name == down else ''}"
            for letter, name in (("A", "NORTH"), ("B", "SOUTH"))}
    began = time.monotonic()
    result = subprocess.run(
        [os.environ["PROGRAM"], "volcano.json", folder, "--window", "6h",
         "--from", networks.stamp(0), "--to", networks.stamp(seconds)] + ["--carry-on"] * bool(down),
        env={**os.environ, **urls}, capture_output=True, text=True, check=True)
    after, pick_ids = saved(folder)
    print(f"  {folder}, {down or 'neither'} down: {len(after)} earthquakes, {time.monotonic() - began:.1f} s")

    warning = f"{down} failed in this run, so its latest picks are missing.\n\n" if down else ""
    assert result.stdout.startswith(f"{warning}Earthquakes from")
    assert "404" in result.stderr if down else result.stderr == ""
    check_report(result.stdout[len(warning):], before, after, pick_ids)
    return list(after.values()), set(pick_ids)


def check(seconds, quakes, stray_picks):
    pathlib.Path("volcano.json").write_text((demo / "askja.json").read_text())
    world = networks.World(seconds, quakes, stray_picks)
    world.upload_late_picks()
    with networks.serving(world, int(os.environ["PORT"])):
        whole = run("at-once", seconds)
        for down in ("NORTH", "SOUTH"):
            early_quakes, early_picks = run(down, seconds / 2)
            found, pick_ids = run(down, seconds, down)
            assert pick_ids == early_picks | {id for id in whole[1] if not id.startswith(down)}
            assert len(found) - len(early_quakes) > (len(whole[0]) - len(early_quakes)) / 2
            assert run(down, seconds) == whole, "the failure made a lasting difference"


if __name__ == "__main__":
    check(86400, 300, 1_500)
