#!/usr/bin/env python3
"""Checks the built program on countries with a crowded capital. It runs in an empty folder."""
from check_map import check, trade
from invent_country import invent


def check_capital(seed):
    wards, width = [(40, 0.04), (40, 0.01), (100, 0.06)][seed % 3]
    after = trade(invent(170, 5_500_000 if wards == 40 else 10_000_000, seed, wards, width))
    for quota, area in list(zip(after.column("quota"), after.areas))[-wards:]:
        assert quota < 100 or abs(area - quota) <= quota / 10, (seed, quota, area)


if __name__ == "__main__":
    for seed in range(1, 4):
        check_capital(seed)

    # These only come out exact if their wards aren't plumped.
    for seed in (22, 141, 176):
        assert check(invent(30, 200_000, seed, 6, 0.1)) == 0
