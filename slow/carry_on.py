#!/usr/bin/env python3
# As test/carry_on.py, but on a whole month. README.md says how to run it.
import pathlib
import sys

sys.dont_write_bytecode = True
sys.path.insert(0, str(pathlib.Path(__file__).resolve().parent.parent / "test"))
from checks import check_carrying_on

check_carrying_on(30 * 86400, 10_000, 50_000)
