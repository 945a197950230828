#!/usr/bin/env python3
"""Checks the built program on countries in which a mainland district has a share of an island."""
from check_map import trade
from invent_country import invent


def square(west, side):
    return [[[west, 0], [west + side, 0], [west + side, side], [west, side], [west, 0]]]


def check_one_scale(seed, holders_side, islanders):
    """The other districts of the mainland have to end at the same multiple of their quotas."""
    country = invent(60, 5_000_000, seed)
    holder = country["features"][-1]["geometry"]
    holder.update(type="MultiPolygon", coordinates=[holder["coordinates"], square(2, holders_side)])
    country["features"].append({
        "properties": {"name": "Island", "population": islanders},
        "geometry": {"type": "Polygon", "coordinates": square(2 + holders_side, 0.1)},
    })

    after = trade(country)
    quotas, areas = after.column("quota")[:-2], after.areas[:-2]
    for quota, area in zip(quotas, areas):
        share = quota * sum(areas) / sum(quotas)

        # The holder has to keep a sliver of the mainland, and they all bear that alike. The
        # last pixel may not get through the sliver.
        assert -1 <= area - share <= min(2, 0.01 * share + 1), (seed, holders_side, share, area)


for seed in range(1, 5):
    check_one_scale(seed, holders_side=0.8, islanders=10_000)
    check_one_scale(seed, holders_side=0.03, islanders=1_000_000)
