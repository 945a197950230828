#!/usr/bin/env python3
"""Checks the sheets that the built program saves. It runs in an empty folder."""
import os
import random
import subprocess

from check_sheet import Sheet
from invent_country import checkerboard, invent

rng = random.Random(1)


def with_rates(districts, draw):
    for feature in districts["features"]:
        feature["properties"]["rate"] = None if rng.random() < 0.05 else draw()
    return districts


Sheet(invent(40, 2_000_000, seed=1, wards=30), "--no-trade")
Sheet(with_rates(invent(400, 20_000_000, seed=2), lambda: rng.gauss(5, 3)), "--shade", "rate")

# The empty districts keep a surplus, and are hatched.
parks = checkerboard(12, 12, lambda x, y: 0 if (x + 2 * y) % 7 == 0 else 20_000)
assert Sheet(parks).group("hatching")

# The key's square is as large as all of the land.
Sheet(checkerboard(1, 1, lambda x, y: 1), "--people-per-pixel", "0.0001")

# Rounding any of these in the key would mislead.
CLOSE = [-1e300, -0.0, 5e-324, 0.3, 0.1 + 0.2, 1e21, 1.0000000000000001e21, 1.7e308]
close = with_rates(checkerboard(3, 40, lambda x, y: 1000), lambda: rng.choice(CLOSE))
Sheet(close, "--shade", "rate")
Sheet(close, "--shade", "rate", "--breaks", ",".join(map(repr, CLOSE)))

# These are more people than 64 bits can count.
crowded = with_rates(checkerboard(140, 140, lambda x, y: 10**15), lambda: 1)
Sheet(crowded, "--shade", "rate", "--people-per-pixel", "2.5e14", "--no-trade")

# These are the most districts that there may be.
most = with_rates(checkerboard(255, 257, lambda x, y: 400 + x), rng.random)
Sheet(most, "--shade", "rate", "--no-trade")

NAMES = [
    "</title><script>alert(1)</script>", "]]><!-- &amp; &#0; <?x", '" onload="x', "'", "", "  ",
    "nul\0 escape\x1b \ufffe\uffff", "two\nlines\r\nand\ta tab", "\u202eright to left", "東京都",
    "A\u030arhus", "🙂", "7", "=1+1", "a  b", "long " * 1000,
]
hostile = checkerboard(4, 4, lambda x, y: 50_000)
for feature, name in zip(hostile["features"], NAMES, strict=True):
    feature["properties"]["name"] = name
Sheet(hostile)

# A link may lead to a picture that isn't there yet.
os.symlink("new.png", "link")
for picture, sheet in ("new.png", "link"), ("link", "new.png"):
    command = [os.environ["PROGRAM"], "in.geojson", picture, "--sheet", sheet]
    run = subprocess.run(command, capture_output=True)
    assert (run.returncode, run.stderr) == (2, b"cartogram: --sheet would overwrite the picture\n")
    assert not os.path.exists("new.png")
