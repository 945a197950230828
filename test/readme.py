#!/usr/bin/env python3
"""Checks that the first example in README.md prints the table that's shown. It runs in an empty folder."""
import os
import pathlib
import re
import subprocess

readme = (pathlib.Path(__file__).resolve().parent.parent / "README.md").read_text()
commands, table = (re.search(f"```{kind}\n(.*?)```", readme, re.DOTALL)[1] for kind in ("sh", "csv"))

# The program has been built already.
build, rest = commands.split("\n", 1)
assert build == "stet build -o tmp/cartogram"
os.mkdir("tmp")
os.symlink(os.environ["PROGRAM"], "tmp/cartogram")

assert subprocess.run(["sh", "-ec", rest], check=True, stdout=subprocess.PIPE, text=True).stdout == table
assert os.path.exists("tmp/map.png")
