#!/usr/bin/env python3
"""Checks the time that the built program, $PROGRAM, takes on a country of 35,000 tracts.

It writes its files in the current folder.
"""
import math
import pathlib
import sys

sys.path.append(str(pathlib.Path(__file__).resolve().parent.parent / "test"))
from check_map import check
from invent_country import tracts

surplus = check(tracts([math.sinh(3 * (2 * i / 187 - 1)) for i in range(188)], 1600), seconds=120)
print(f"{surplus:.2%} of the land is left as surplus")
assert surplus < 0.025
