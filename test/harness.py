"""Runs the built program against a made-up world, over real sockets, in the working folder.

PROGRAM is the program's path, and PORT is a free port.
"""
import json
import os
import pathlib
import subprocess
import sys
import time

DEMO = pathlib.Path(__file__).resolve().parent.parent / "demo"
sys.path.insert(0, str(DEMO))
import networks

PORT = int(os.environ["PORT"])


def serving(world):
    return networks.serving(world, PORT)


def write_settings(has_s_speed=False, **changes):
    """Writes the demo's settings, with these changes."""
    if has_s_speed:
        changes["s_wave_speed_m_per_s"] = round(networks.S_KM_PER_SECOND * 1000)
    volcano = json.loads((DEMO / "askja.json").read_text())
    pathlib.Path("volcano.json").write_text(json.dumps({**volcano, **changes}))


def saved(folder):
    """Returns the catalog's earthquakes by their numbers as printed, and its picks' ids."""
    path = pathlib.Path(folder, "catalog.json")
    if not path.exists():
        return {}, []
    catalog = json.loads(path.read_text())
    return ({f"#{entry['number']}": entry["earthquake"] for entry in catalog["history"]["entries"]},
            [pick["id"] for pick in catalog["seen"]["picks"]])


def arrival_count(quake, phase):
    return sum(reading["picks"][0]["phase"] == phase for reading in quake["readings"])


def check_report(report, before, after, pick_ids):
    """The report shows what was saved, and how that differs from what was there before."""
    listed, leftovers, changes = (
        [line.split() for line in section.splitlines()[2:]] for section in report.split("\n\n"))
    assert [(row[0], float(row[4]), int(row[5])) for row in listed] == [
        (number, round(quake["place"]["depth_m"] / 1000, 1), arrival_count(quake, "p"))
        for number, quake in after.items()]

    used = [pick["id"] for quake in after.values()
            for reading in quake["readings"] for pick in reading["picks"]]
    assert sorted(used + [row[2] for row in leftovers]) == sorted(pick_ids)

    expected = [(number, "new") for number in after.keys() - before.keys()]
    expected += [(number, "withdrawn") for number in before.keys() - after.keys()]
    expected += [(number, "revised") for number in after.keys() & before.keys()
                 if any(before[number][key] != after[number][key] for key in ("time", "place", "readings"))]
    assert sorted((row[0], row[2]) for row in changes) == sorted(expected)


def run(folder, seconds, window="6h", down=None):
    """Runs up to `seconds`, checks the report, and returns the catalog's earthquakes.

    If a network is `down`, it gives 404, and the run carries on without it.
    """
    before, _ = saved(folder)
    urls = {f"NETWORK_{letter}_URL": f"http://127.0.0.1:{PORT}/{name}{'/gone' if name == down else ''}"
            for letter, name in (("A", "NORTH"), ("B", "SOUTH"))}
    began = time.monotonic()
    result = subprocess.run(
        [os.environ["PROGRAM"], "volcano.json", folder, "--window", window,
         "--from", networks.stamp(0), "--to", networks.stamp(seconds)] + ["--carry-on"] * bool(down),
        env={**os.environ, **urls}, capture_output=True, text=True)
    print(f"  {folder}{f', {down} down' if down else ''}: {time.monotonic() - began:.1f} s")
    assert result.returncode == 0, result.stderr

    warning = f"{down} failed in this run, so its latest picks are missing.\n\n" if down else ""
    assert result.stdout.startswith(f"{warning}Earthquakes from")
    assert "404" in result.stderr if down else result.stderr == ""
    after, pick_ids = saved(folder)
    check_report(result.stdout[len(warning):], before, after, pick_ids)
    return list(after.values())
