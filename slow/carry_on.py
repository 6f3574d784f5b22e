#!/usr/bin/env python3
# As test/carry_on.py, but on a whole month. Run it as s_waves.py says.
import pathlib
import sys

sys.dont_write_bytecode = True
sys.path.insert(0, str(pathlib.Path(__file__).resolve().parent.parent / "test"))
from carry_on import check

check(30 * 86400, 10_000, 50_000)
