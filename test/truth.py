#!/usr/bin/env python3
# Runs the built program on made-up earthquakes, over real sockets, and compares what it finds with
# what really happened.
import sys

sys.dont_write_bytecode = True
from checks import check_accuracy

check_accuracy("month", 30 * 86400, 10_000, 50_000, places=16)
check_accuracy("swarm", 6 * 3600, 2_000, 2_000, places=40)
check_accuracy("picked-again", 86400, 300, 1_500, places=16, picked_again_by="NORTH")
check_accuracy("finest-grid", 3600, 20, 100, places=16, spacing_m=195)  # 984,375 nodes
