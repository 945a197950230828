#!/usr/bin/env python3
"""Checks the sheets that the built program saves. It runs in an empty folder."""
import os
import subprocess

from check_sheet import Sheet
from invent_country import checkerboard, invent

Sheet(invent(400, 20_000_000, seed=2))
Sheet(invent(40, 2_000_000, seed=1, wards=30), "--no-trade")

NAMES = [
    "</title><script>alert(1)</script>", "]]><!-- &amp; &#0; <?x", '" onload="x', "'", "", "  ",
    "nul\0 escape\x1b \ufffe\uffff", "two\nlines\r\nand\ta tab", "\u202eright to left", "東京都",
    "A\u030arhus", "🙂", "7", "=1+1", "a  b", "long " * 1000,
]
hostile = checkerboard(4, 4, lambda x, y: 50_000)
for feature, name in zip(hostile["features"], NAMES, strict=True):
    feature["properties"]["name"] = name
Sheet(hostile)

# A link may lead to a picture that isn't there yet.
os.symlink("new.png", "link")
for picture, sheet in ("new.png", "link"), ("link", "new.png"):
    command = [os.environ["PROGRAM"], "in.geojson", picture, "--sheet", sheet]
    run = subprocess.run(command, capture_output=True)
    assert (run.returncode, run.stderr) == (2, b"cartogram: --sheet would overwrite the picture\n")
    assert not os.path.exists("new.png")
