"""Makes the GeoJSON features that the scripts give to the built program."""


def box(west, south, east, north):
    return [[west, south], [east, south], [east, north], [west, north]]


def square(west, south, side):
    """Unlike a box, this repeats its first corner. The program takes a ring either way."""
    ring = box(west, south, west + side, south + side)
    return ring + ring[:1]


def district(name, population, outline, holes=()):
    return {"properties": {"name": name, "population": population},
            "geometry": {"type": "Polygon", "coordinates": [outline, *holes]}}


def add_polygons(feature, outlines):
    """Turns a feature's Polygon into a MultiPolygon, which also has these."""
    geometry = feature["geometry"]
    polygons = [geometry["coordinates"], *([outline] for outline in outlines)]
    geometry.update(type="MultiPolygon", coordinates=polygons)
