#!/usr/bin/env python3
"""Checks the time that the built program, $PROGRAM, takes on drawn countries of 30,000 tracts.

They have up to nine cities, uneven populations and, for odd seeds, irregular tracts. It writes its
files in the current folder.
"""
import itertools
import math
import pathlib
import random
import sys

sys.path.append(str(pathlib.Path(__file__).resolve().parent.parent / "test"))
from check_map import check
from invent_country import checkerboard

ACROSS = 174


def draw_lines(rng):
    """The lines are up to ten times as close in a few bands, which cross to make cities."""
    bands = [rng.uniform(0.15, 0.85) * ACROSS for _ in range(rng.randint(1, 3))]
    reach = ACROSS / 4 / len(bands)
    crowding = [max(math.exp(-((i - band) / reach) ** 2) for band in bands) for i in range(ACROSS)]
    return list(itertools.accumulate([0] + [1 - 0.9 * crowded for crowded in crowding]))


def draw_country(seed):
    rng = random.Random(seed)
    lines = draw_lines(rng), draw_lines(rng)

    def place(axis, i):
        if i in (0, ACROSS) or seed % 2 == 0:
            return lines[axis][i]
        return lines[axis][i] + rng.uniform(0, 0.4) * (lines[axis][i + 1] - lines[axis][i])

    corners = {(x, y): [place(0, x), place(1, y)] for x in range(ACROSS + 1) for y in range(ACROSS + 1)}
    country = checkerboard(ACROSS, ACROSS, lambda x, y: rng.randint(1200, 2400))
    for feature in country["features"]:
        ring = feature["geometry"]["coordinates"][0]
        ring[:] = [corners[x, y] for x, y in ring]
    return country


for seed in range(1, 5):
    surplus = check(draw_country(seed), seconds=120)
    print(f"seed {seed}: {surplus:.2%} of the land is left as surplus")
    assert surplus < 0.05
