#!/usr/bin/env python3
"""Checks the built program, $PROGRAM, on 330 million people in 3,000 districts.

It writes its files in the current folder.
"""
import pathlib
import sys

sys.path.append(str(pathlib.Path(__file__).resolve().parent.parent / "test"))
from check_map import check
from invent_country import invent

surplus = check(invent(3000, 330_000_000, seed=3))
print(f"{surplus:.4%} of the land is left as surplus")
assert surplus < 0.001
