#!/usr/bin/env python3
"""Checks the built program, $PROGRAM, on 330 million people in 3,000 districts.

It writes its files in the current folder.
"""
import pathlib
import sys

sys.path.append(str(pathlib.Path(__file__).resolve().parent.parent / "test"))
from check_map import check
from check_sheet import Sheet
from invent_country import invent

country = invent(3000, 330_000_000, seed=3)
surplus = check(country)
print(f"{surplus:.4%} of the land is left as surplus")
assert surplus < 0.001

Sheet(country, "--shade", "population")
