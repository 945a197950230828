#!/usr/bin/env python3
"""Checks that check_map sees a split, and that the built program isn't fooled by what looks like one."""
from check_map import Picture, find_splits, trade
from features import add_polygons, box, district


def sketch(rows):
    runs = [[(x, x + 1, letter) for x, letter in enumerate(row)] for row in rows.split()]
    return Picture(runs, {"A": 0, "B": 1})


before = sketch("AAABA BBBBB")
assert find_splits(before, sketch("ABABB BBBBB")) == {0}
assert find_splits(before, sketch("ABAAA BBBBB")) == {0}
assert find_splits(before, sketch("AAABB BBBBB")) == set()
assert find_splits(before, sketch("AAAAA BBBBB")) == set()

# As West grows, it carries both of Twin's pieces east, until the first overlaps the second's place.
twins = [box(30, 15, 46, 25), box(50, 15, 58, 25)]
twin = district("Twin", 24_000, twins[0])
add_polygons(twin, twins[1:])
after = trade({"features": [
    district("West", 120_000, box(0, 0, 20, 40)),
    district("East", 256_000, box(20, 0, 100, 40), holes=twins),
    twin,
]}, drifters=[2])
assert after.pieces == [1, 1, 2] and after.areas == after.column("quota")
