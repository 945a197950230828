#!/usr/bin/env python3
"""Checks the built program on countries in which a mainland district has a share of an island."""
from check_map import trade
from features import add_polygons, district, square
from invent_country import invent


def check_one_scale(seed, holders_side, islanders):
    """The other districts of the mainland have to end at the same multiple of their quotas."""
    country = invent(60, 5_000_000, seed)
    add_polygons(country["features"][-1], [square(2, 0, holders_side)])
    country["features"].append(district("Island", islanders, square(2 + holders_side, 0, 0.1)))

    after = trade(country)
    quotas, areas = after.column("quota")[:-2], after.areas[:-2]
    for quota, area in zip(quotas, areas):
        share = quota * sum(areas) / sum(quotas)

        # The holder has to keep a sliver of the mainland, and they all bear that alike. The
        # last pixel may not get through the sliver.
        assert -1 <= area - share <= min(2, 0.01 * share + 1), (seed, holders_side, share, area)


for seed in range(1, 5):
    check_one_scale(seed, holders_side=0.8, islanders=10_000)
    check_one_scale(seed, holders_side=0.03, islanders=1_000_000)
