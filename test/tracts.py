#!/usr/bin/env python3
"""Checks the built program on a city of census tracts. It runs in an empty folder."""
from itertools import accumulate

from check_map import trade
from invent_country import tracts

after = trade(tracts(list(accumulate([0] + [7] * 10 + [1] * 20 + [7] * 10)), 1600))
assert all(2 * area >= quota for area, quota in zip(after.areas, after.column("quota")))
assert sum(after.column("surplus")) <= 0.02 * sum(after.areas)
