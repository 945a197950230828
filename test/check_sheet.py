"""Runs the built program with --sheet, and checks the sheet against the picture and the table."""
import json
import re
import xml.etree.ElementTree as ElementTree

from check_map import Survey

SVG = "{http://www.w3.org/2000/svg}"
TAGS = {"svg", "g", "rect", "path", "title"}


def shown(name):
    return re.sub("[\0-\x08\x0b\x0c\x0e-\x1f\ufffe\uffff]", "\ufffd", name)


def joined(runs):
    """Joins the runs that meet end to end."""
    whole = []
    for start, end in runs:
        if whole and whole[-1][1] == start:
            start = whole.pop()[0]
        whole.append((start, end))
    return whole


def fill_path(path):
    """Returns the runs of pixels that a path covers in each row, by either of SVG's fill rules."""
    assert re.fullmatch(r"(M\d+ \d+([HV]\d+)+Z)+", path.get("d"))
    crossings = {}
    for command, number, other in re.findall(r"([MHVZ])(\d*) ?(\d*)", path.get("d")):
        if command == "M":
            x, y = first = int(number), int(other)
        elif command == "H":
            x = int(number)
        elif command == "V":
            for row in range(min(y, int(number)), max(y, int(number))):
                crossings.setdefault(row, []).append((x, int(number) < y))
            y = int(number)
        else:
            assert y == first[1], "a path closes at a slant"

    covered = {}
    for row, found in crossings.items():
        columns, upward = zip(*sorted(found))
        assert upward == (True, False) * (len(found) // 2)
        covered[row] = list(zip(columns[::2], columns[1::2]))
    return covered


class Sheet(Survey):
    """One run's table, picture and sheet, which is checked as it's read."""

    def __init__(self, districts, *options):
        with open("in.geojson", "w") as file:
            json.dump(districts, file)
        super().__init__("--sheet", "map.svg", *options)
        self.given = [feature["properties"] for feature in districts["features"]]
        self.svg = ElementTree.parse("map.svg").getroot()
        for element in self.svg.iter():
            assert element.tag.removeprefix(SVG) in TAGS
            assert not any(name.startswith("on") or "href" in name for name in element.attrib)

        self.paths = self.group("districts")
        self.check_shapes()
        self.check_colors()

    def group(self, name):
        return self.svg.findall(f"{SVG}g[@id='{name}']/*")

    def check_shapes(self):
        self.pixels = [{} for _ in self.rows]
        for row, runs in enumerate(self.land):
            for start, end, owner, _ in runs:
                self.pixels[owner].setdefault(row, []).append((start, end))
        self.pixels = [{row: joined(runs) for row, runs in own.items()} for own in self.pixels]

        assert [fill_path(path) for path in self.paths] == self.pixels
        assert self.areas == self.column("pixels")
        for path, given in zip(self.paths, self.given):
            (tooltip,) = path
            assert tooltip.text.startswith(f"{shown(given['name'])}: {given['population']:,} pe")

    def check_colors(self):
        assert [path.get("fill") for path in self.paths] == [row["fill"] for row in self.rows]
