#!/usr/bin/env python3
# Takes each network down for the second half of a made-up day, and then brings it back.
import sys

sys.dont_write_bytecode = True
from checks import check_carrying_on

check_carrying_on(86400, 300, 1_500)
