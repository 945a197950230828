"""Runs the built program on some districts, and checks the rules from its output alone."""
import csv
import json
import os
import re
import struct
import subprocess
import zlib

WATER = "ffffff"


def read_runs(path):
    """Yields each row of a PNG picture as (start, end, color) runs."""
    with open(path, "rb") as file:
        data = file.read()
    assert data[:8] == b"\x89PNG\r\n\x1a\n"
    width, height = struct.unpack(">II", data[16:24])
    compressed, at = b"", 8
    while at < len(data):
        end = at + 8 + int.from_bytes(data[at:at + 4], "big")
        assert zlib.crc32(data[at + 4:end]) == int.from_bytes(data[end:end + 4], "big")
        if data[at + 4:at + 8] == b"IDAT":
            compressed += data[at + 8:end]
        at = end + 4

    pixels, stride = zlib.decompress(compressed), 1 + 3 * width
    assert len(pixels) == height * stride
    for top in range(0, len(pixels), stride):
        assert pixels[top] == 0, "a row has a filter"
        runs = re.finditer(rb"(...)\1*", pixels[top + 1:top + stride], re.DOTALL)
        yield [(run.start() // 3, run.end() // 3, run[1].hex()) for run in runs]


def overlaps(row, other):
    """Yields each two runs, one from each row, that have a column in common."""
    i = j = 0
    while i < len(row) and j < len(other):
        if row[i][0] < other[j][1] and other[j][0] < row[i][1]:
            yield row[i], other[j]
        i, j = (i + 1, j) if row[i][1] < other[j][1] else (i, j + 1)


class Picture:
    """What some rows of runs show. `owners` gives each color's district, counted from 0."""

    def __init__(self, rows, owners):
        count = max(owners.values()) + 1
        self.areas, self.pieces = [0] * count, [0] * count
        self.contacts, self.water, self.land, self.parents = set(), [], [], []
        above = []
        for runs in rows:
            self.water.append([run for run in runs if run[2] == WATER])
            land = [self.add(start, end, owners[color]) for start, end, color in runs if color != WATER]
            self.land.append(land)
            self.link_row(land, above)
            above = land

    def add(self, start, end, owner):
        self.areas[owner] += end - start
        self.pieces[owner] += 1
        self.parents.append(len(self.parents))
        return start, end, owner, self.parents[-1]

    def link_row(self, row, above):
        for left, right in zip(row, row[1:]):
            if left[1] == right[0]:
                self.link(left, right)
        for run, run_above in overlaps(row, above):
            self.link(run, run_above)

    def link(self, a, b):
        if a[2] != b[2]:
            self.contacts.add(frozenset((a[2], b[2])))
        elif self.root(a[3]) != self.root(b[3]):
            self.parents[self.root(a[3])] = self.root(b[3])
            self.pieces[a[2]] -= 1

    def root(self, run):
        while self.parents[run] != run:
            self.parents[run] = self.parents[self.parents[run]]
            run = self.parents[run]
        return run


class Survey(Picture):
    """The table of one run, and what its picture shows. A district is its row's index."""

    def __init__(self, *options, seconds=None):
        command = [os.environ["PROGRAM"], "in.geojson", "map.png", *options]
        run = subprocess.run(command, check=True, stdout=subprocess.PIPE, text=True, timeout=seconds)
        self.rows = list(csv.DictReader(run.stdout.splitlines()))
        owners = {row[key][1:]: i for i, row in enumerate(self.rows) for key in ("fill", "outline")}
        assert len(owners) == 2 * len(self.rows), "a color is shared"
        super().__init__(read_runs("map.png"), owners)
        assert not any(self.land[:8] + self.land[-8:]), "there's land in the margin"
        for row, water in zip(self.land, self.water):
            assert not row or 8 <= row[0][0] and row[-1][1] <= water[-1][1] - 8, "there's land in the margin"

    def column(self, name):
        return [int(row[name]) for row in self.rows]


def find_splits(before, after):
    """Returns each district in which what's left of one old piece lies in several new ones."""
    became, split = {}, set()
    for old_row, new_row in zip(before.land, after.land):
        for old, new in overlaps(old_row, new_row):
            if old[2] == new[2]:
                piece = after.root(new[3])
                if became.setdefault(before.root(old[3]), piece) != piece:
                    split.add(old[2])
    return split


def check_trading(before, after, drifters=()):
    """Checks the rules of trading, from the surveys of a map before it and after.

    Two pictures can't tell a split from a piece that drifts onto the old ground of another. So
    `drifters` has to list just the districts that are known to do that.
    """
    for survey in before, after:
        assert survey.areas == survey.column("pixels")
        assert sum(survey.column("quota")) == sum(before.areas)
    assert all(1 <= now <= then for now, then in zip(after.pieces, before.pieces))
    assert find_splits(before, after) == set(drifters)
    assert after.contacts == before.contacts
    assert after.water == before.water


def trade(districts, drifters=(), seconds=None):
    """Checks the rules, the scale and any time limit, and returns the survey of the traded map."""
    with open("in.geojson", "w") as file:
        json.dump(districts, file)
    before, after = Survey("--no-trade"), Survey(seconds=seconds)

    land, people = sum(after.areas), sum(after.column("population"))
    assert abs(land - people / 100) < 0.01 * land, "a pixel isn't a hundred people"
    assert sum(after.column("quota")) == land
    for quota, population in zip(after.column("quota"), after.column("population")):
        assert abs(quota * people - population * land) < people

    check_trading(before, after, drifters)
    return after


def check(districts, seconds=None):
    """Returns the part of the land that's still surplus after the trading."""
    after = trade(districts, seconds=seconds)
    return sum(after.column("surplus")) / sum(after.areas)
