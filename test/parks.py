#!/usr/bin/env python3
"""Checks the built program on countries with empty districts. It runs in an empty folder."""
from check_map import trade
from invent_country import checkerboard, invent


def check_shares(districts):
    after = trade(districts)
    others = [(quota, area) for quota, area in zip(after.column("quota"), after.areas) if area <= quota]
    scale = sum(area for _, area in others) / sum(quota for quota, _ in others)
    for quota, area in others:
        assert quota * scale < 50 or area >= 0.95 * quota * scale, (quota, scale, area)


for seed in range(1, 9):
    country = invent(60, 2_000_000, seed)
    for feature in country["features"][::15]:
        feature["properties"]["population"] = 100
    check_shares(country)

check_shares(checkerboard(100, 100, lambda x, y: 6531 if (7 * x + 13 * y) % 50 else 0))
