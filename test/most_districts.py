#!/usr/bin/env python3
"""Checks the built program on the most districts that it takes. It runs in an empty folder."""
import json
import os
import subprocess

from check_map import check
from invent_country import checkerboard

assert check(checkerboard(255, 257, lambda x, y: 2000 + 5 * x + 400 * ((x + y) % 3))) < 0.001

with open("over.geojson", "w") as file:
    json.dump(checkerboard(256, 256, lambda x, y: 1000), file)
run = subprocess.run([os.environ["PROGRAM"], "over.geojson", "over.png"], capture_output=True)
assert (run.returncode, run.stderr) == (1, b"cartogram: there are more than 65,535 districts\n")
