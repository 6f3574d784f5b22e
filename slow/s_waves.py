#!/usr/bin/env python3
# As test/s_waves.py, but on a whole month and a long swarm, which take about a minute. Run it in
# an empty folder, with PROGRAM set to the built program, PORT to a free port and URL to its address.
import pathlib
import sys

sys.dont_write_bytecode = True
sys.path.insert(0, str(pathlib.Path(__file__).resolve().parent.parent / "test"))
from truth import check

check("month", 30 * 86400, 10_000, 50_000, places=16, s_share=0.7)
check("swarm", 6 * 3600, 2_000, 2_000, places=40, s_share=0.7)
