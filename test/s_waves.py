#!/usr/bin/env python3
# As truth.py, but stations also pick the S wave 70% of the time.
import sys

sys.dont_write_bytecode = True
from checks import check_accuracy

p_only_km = check_accuracy("day-p-only", 86400, 300, 1_500, places=16)
both_km = check_accuracy("day", 86400, 300, 1_500, places=16, s_share=0.7)
assert both_km < p_only_km, "S picks didn't help"
check_accuracy("picked-again", 86400, 300, 1_500, places=16, picked_again_by="NORTH", s_share=0.7)
check_accuracy("swarm", 1800, 170, 170, places=40, s_share=0.7)
check_accuracy("finest-grid", 3600, 20, 100, places=16, spacing_m=195, s_share=0.7)
