"""Runs the built program with --sheet, and checks the sheet against the picture and the table."""
import json
import math
import re
import xml.etree.ElementTree as ElementTree
from fractions import Fraction

from check_map import Survey

SVG = "{http://www.w3.org/2000/svg}"
TAGS = {"svg", "g", "rect", "path", "title", "text", "defs", "pattern"}


def shown(name):
    return re.sub("[\0-\x08\x0b\x0c\x0e-\x1f\ufffe\uffff]", "\ufffd", name)


def joined(runs):
    """Joins the runs that meet end to end."""
    whole = []
    for start, end in runs:
        if whole and whole[-1][1] == start:
            start = whole.pop()[0]
        whole.append((start, end))
    return whole


def fill_path(path):
    """Returns the runs of pixels that a path covers in each row, by either of SVG's fill rules."""
    assert re.fullmatch(r"(M\d+ \d+([HV]\d+)+Z)+", path.get("d"))
    crossings = {}
    for command, number, other in re.findall(r"([MHVZ])(\d*) ?(\d*)", path.get("d")):
        if command == "M":
            x, y = first = int(number), int(other)
        elif command == "H":
            x = int(number)
        elif command == "V":
            for row in range(min(y, int(number)), max(y, int(number))):
                crossings.setdefault(row, []).append((x, int(number) < y))
            y = int(number)
        else:
            assert y == first[1], "a path closes at a slant"

    covered = {}
    for row, found in crossings.items():
        columns, upward = zip(*sorted(found))
        assert upward == (True, False) * (len(found) // 2)
        covered[row] = list(zip(columns[::2], columns[1::2]))
    return covered


def box(element):
    """Returns the left, top, right and bottom of a rectangle or a line of text."""
    x, y = Fraction(element.get("x")), Fraction(element.get("y"))
    if element.tag == SVG + "rect":
        return x, y, x + Fraction(element.get("width")), y + Fraction(element.get("height"))
    height = Fraction(element.get("font-size"))
    return x, y - height * 4 / 5, x + Fraction(element.get("textLength")), y + height / 5


def holds(words, value):
    """Whether a range in the key holds a value."""
    if words == "no data" or value is None:
        return words == "no data" and value is None
    match words.split():
        case ["exactly", only]:
            return value == float(only)
        case ["under", high]:
            return value < float(high)
        case [low, "to", "under", high]:
            return float(low) <= value < float(high)
        case [low, "or", "more"]:
            return float(low) <= value
    raise AssertionError(words)


def count(words):
    return int(re.search(r"([\d,]+) (people|person)$", words)[1].replace(",", ""))


def contrast(*colors):
    def light(color):
        parts = [part / 255 for part in bytes.fromhex(color[1:])]
        parts = [part / 12.92 if part <= 0.04045 else ((part + 0.055) / 1.055) ** 2.4 for part in parts]
        return 0.05 + 0.2126 * parts[0] + 0.7152 * parts[1] + 0.0722 * parts[2]

    return max(map(light, colors)) / min(map(light, colors))


def has_room(pixels, columns, rows):
    """Whether some rectangle of this size lies within a district's runs."""
    for top, common in pixels.items():
        for row in range(top, top + rows):
            common = [(max(a, c), min(b, d)) for a, b in common for c, d in pixels.get(row, [])]
            common = [(start, end) for start, end in common if end - start >= columns]
            if not common:
                break
        else:
            return True
    return False


class Sheet(Survey):
    """One run's table, picture and sheet, which is checked as it's read."""

    def __init__(self, districts, *options):
        with open("in.geojson", "w") as file:
            json.dump(districts, file)
        super().__init__("--sheet", "map.svg", *options)
        self.given = [feature["properties"] for feature in districts["features"]]
        self.svg = ElementTree.parse("map.svg").getroot()
        for element in self.svg.iter():
            assert element.tag.removeprefix(SVG) in TAGS
            assert not any(name.startswith("on") or "href" in name for name in element.attrib)

        self.width, self.height = self.water[0][0][1], len(self.water)
        self.paths, self.key = self.group("districts"), self.group("key")
        self.samples = [
            (sample, meaning.text)
            for sample, meaning in zip(self.key, self.key[1:]) if sample.tag == SVG + "rect"
        ]
        self.check_shapes()
        self.check_layout()
        self.check_labels()
        self.check_scale("--no-trade" not in options)
        if "--shade" in options:
            self.check_shading(options[options.index("--shade") + 1])
        else:
            assert [path.get("fill") for path in self.paths] == [row["fill"] for row in self.rows]

    def group(self, name):
        return self.svg.findall(f"{SVG}g[@id='{name}']/*")

    def check_shapes(self):
        self.pixels = [{} for _ in self.rows]
        for row, runs in enumerate(self.land):
            for start, end, owner, _ in runs:
                self.pixels[owner].setdefault(row, []).append((start, end))
        self.pixels = [{row: joined(runs) for row, runs in own.items()} for own in self.pixels]

        assert [fill_path(path) for path in self.paths] == self.pixels
        assert self.areas == self.column("pixels")
        for path, given in zip(self.paths, self.given):
            (tooltip,) = path
            assert tooltip.text.startswith(f"{shown(given['name'])}: {given['population']:,} pe")

    def check_layout(self):
        """The key is below the map and on the sheet, and no two of its parts overlap."""
        *origin, width, height = map(int, self.svg.get("viewBox").split())
        assert origin == [0, 0] and width >= self.width and height >= self.height
        beside = []
        for left, top, right, bottom in sorted(map(box, self.key), key=lambda each: each[1]):
            assert 0 <= left < right <= width and self.height <= top < bottom <= height
            beside = [other for other in beside if other[2] > top]
            assert all(right <= other[0] or other[1] <= left for other in beside)
            beside.append((left, right, bottom))

    def check_labels(self):
        least, wide = Fraction(max(self.width, self.height), 100), Fraction(3, 5)
        labels, listed, unlabeled = self.group("labels")[::-1], "", 0
        for i, (given, pixels) in enumerate(zip(self.given, self.pixels)):
            name = re.sub("[\t\r\n]", " ", shown(given["name"]))
            fitting = [
                (text, style) for text, style in ((name, "normal"), (str(i + 1), "italic"))
                if text.strip() and has_room(pixels, math.ceil(wide * least * len(text)), math.ceil(least))
            ]
            if not fitting:
                unlabeled += 1
                continue

            label = labels.pop()
            assert (label.text, label.get("font-style")) == fitting[0]
            listed += f"{i + 1} {name}" if fitting[0][1] == "italic" else ""
            left, top, right, bottom = box(label)
            assert bottom - top >= least and right - left == wide * (bottom - top) * len(label.text)
            for row in range(math.floor(top), math.ceil(bottom)):
                assert any(start <= left and right <= end for start, end in pixels[row])
            assert contrast(label.get("fill"), self.paths[i].get("fill")) >= 4.5

        assert not labels
        lines = [element.text for element in self.key if element.tag == SVG + "text"]
        assert "".join(lines).partition("Numbers in italics:")[2] == listed
        notes = [line.split()[0] for line in lines if line.endswith("no room for a label.")]
        assert notes == ([f"{unlabeled:,}"] if unlabeled else [])

    def check_scale(self, is_traded):
        off = [
            path.get("d") for path, area, quota in zip(self.paths, self.areas, self.column("quota"))
            if is_traded and abs(area - quota) > max(Fraction(quota, 10), 1)
        ]
        assert [path.get("d") for path in self.group("hatching")] == off
        assert any("not to scale" in meaning for _, meaning in self.samples) == bool(off)

        squares = [each for each in self.samples if each[1].startswith("the area of")]
        assert len(squares) == is_traded
        for square, meaning in squares:
            assert re.fullmatch("[125]0*", str(count(meaning)))
            area = count(meaning) * sum(self.areas) / sum(self.column("population"))
            assert abs(float(square.get("width")) * float(square.get("height")) / area - 1) < 0.001

    def check_shading(self, name):
        assert self.key[0].text == name
        classes = [
            (sample.get("fill"), meaning.split(": ")[0], count(meaning))
            for sample, meaning in self.samples if sample.get("fill").startswith("#")
        ]
        assert len({fill for fill, _, _ in classes}) == len(classes)
        people = [0] * len(classes)
        for path, given, row in zip(self.paths, self.given, self.rows):
            value = given.get(name)
            (at,) = [i for i, (_, words, _) in enumerate(classes) if holds(words, value)]
            assert path.get("fill") == classes[at][0]
            assert row["class"] == ("" if value is None else str(at + 1))
            told = path[0].text.rsplit(": ", 1)[1]
            assert told == "no data" if value is None else float(told) == value
            people[at] += given["population"]
        assert people == [held for _, _, held in classes]
