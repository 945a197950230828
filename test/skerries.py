#!/usr/bin/env python3
"""Checks --min-island on the built program, from its pictures. It runs in an empty folder."""
import random
from collections import Counter

from check_map import Picture, Survey, check_trading, overlaps
from check_sheet import Sheet
from features import add_polygons, district, square
from invent_country import checkerboard, invent

rng = random.Random(1)


def list_islands(picture):
    """Returns each island as a set of (row, start, end, district) runs."""
    rows = [[(start, end, "land") for start, end, *_ in row] for row in picture.land]
    coast, islands = Picture(rows, {"land": 0}), {}
    for y, (row, coast_row) in enumerate(zip(picture.land, coast.land)):
        for run, coast_run in overlaps(row, coast_row):
            islands.setdefault(coast.root(coast_run[3]), set()).add((y, *run[:3]))
    return [frozenset(island) for island in islands.values()]


def size(island):
    return sum(end - start for _, start, end, _ in island)


def districts_on(island):
    return {owner for *_, owner in island}


def check(districts, least):
    """Returns how many islands went, and how many stayed only for a district's sake."""
    options = "--min-island", str(least)
    traded = Sheet(districts, *options)
    whole, cleared = Survey("--no-trade"), Survey("--no-trade", *options)
    assert (len(cleared.water), cleared.water[0]) == (len(whole.water), whole.water[0])

    had, has = set(list_islands(whole)), set(list_islands(cleared))
    assert has <= had and all(size(island) < least for island in had - has)
    homes = Counter(owner for island in has for owner in districts_on(island))
    assert len(homes) == len(districts["features"])
    spared = [island for island in has if size(island) < least]
    assert all(any(homes[owner] == 1 for owner in districts_on(island)) for island in spared)

    assert sum(cleared.areas) == sum(map(size, has))
    check_trading(cleared, traded)
    return len(had - has), len(spared)


def scatter(count):
    return [square(rng.uniform(-2, 2), rng.uniform(1.2, 1.5), rng.uniform(0.002, 0.03)) for _ in range(count)]


# The last five districts have nothing but skerries.
country = invent(60, 6_000_000, seed=1)
for _ in range(5):
    country["features"].append(district("Skerries", 500, scatter(1)[0]))
for feature in country["features"]:
    add_polygons(feature, scatter(6))
for least in 2, 20, 10**30:
    gone, spared = check(country, least)
    print(f"--min-island {least}: {gone} islands went, and {spared} were spared")
    assert gone > 0
assert spared > 1

# These are the most districts that there may be, and each has a skerry.
most = checkerboard(255, 257, lambda x, y: 1700)
for i, feature in enumerate(most["features"]):
    add_polygons(feature, [square(256 + i // 257 / 2, i % 257, 0.25)])
assert check(most, 10) == (65_535, 0)
