#!/usr/bin/env python3
"""Checks the built program on whole countries. It runs in an empty folder."""
from check_map import check
from invent_country import checkerboard, invent

assert check(invent(40, 20_000_000, seed=1)) == 0
assert check(invent(400, 60_000_000, seed=2)) == 0

# One city, with corners all around it that have to slide a long way.
city = checkerboard(9, 9, lambda x, y: 100_000 + 3_000_000 // (1 + (x - 3)**2 + (y - 3)**2)**2)
assert check(city) == 0
