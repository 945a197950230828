"""Invents a country to try the program on, and prints it as GeoJSON.

    python3 invent_country.py DISTRICTS PEOPLE [SEED]

It has a ragged coast, a lake for every 400 districts, and cities of small, crowded districts.
"""
import json
import math
import random
import sys

from features import box, district, square


def clip(cell, site, other):
    """Keeps the part of a convex cell that's nearer to `site` than to `other`."""
    def side(point):
        return ((point - (site + other) / 2) * (other - site).conjugate()).real

    kept = []
    for a, b in zip(cell, cell[1:] + cell[:1]):
        if side(a) <= 0:
            kept.append(a)
        if (side(a) <= 0) != (side(b) <= 0):
            kept.append(a + (b - a) * side(a) / (side(a) - side(b)))
    return kept


def voronoi_cell(site, sites):
    cell = [-3 - 3j, 3 - 3j, 3 + 3j, -3 + 3j]
    for other in sorted(sites, key=lambda other: abs(other - site))[1:]:
        if abs(other - site) > 2 * max(abs(corner - site) for corner in cell):
            break
        cell = clip(cell, site, other)
    return cell


def invent(district_count, people, seed=1, wards=0, capital_width=0.01):
    """Points are complex numbers here. The districts are followed by the wards of a capital."""
    rng = random.Random(seed)
    phases = [rng.uniform(0, math.tau) for _ in range(16)]

    def is_land(point):
        angle = math.atan2(point.imag, point.real)
        reach = 0.8 + sum(0.2 / k * math.sin(k * angle + phases[k]) for k in range(2, 7))
        return abs(complex(point.real / 1.3, point.imag)) < reach

    def anywhere():
        return complex(rng.uniform(-1.7, 1.7), rng.uniform(-1.3, 1.3))

    def on_land(draw):
        while not is_land(point := draw()):
            pass
        return point

    def near(city):
        return city + complex(rng.gauss(0, 0.08), rng.gauss(0, 0.08))

    def roughen(point):
        for k in range(6):
            pitch = 12 * 2**k
            point += 0.25 / pitch * math.sin(pitch * point.imag + phases[k])
            point += 0.25j / pitch * math.sin(pitch * point.real + phases[k + 8])
        return [round(point.real, 5), round(point.imag, 5)]

    def outline(cell):
        ring = []
        for a, b in zip(cell, cell[1:] + cell[:1]):
            steps = math.ceil(abs(b - a) / 0.004)
            ring += [roughen(a + (b - a) * step / steps) for step in range(steps)]
        return ring + ring[:1]

    cities = [on_land(anywhere) for _ in range(6)]
    towns = [on_land(lambda: near(cities[i % 6])) for i in range(district_count // 4)]
    towns += [on_land(anywhere) for _ in range(district_count - len(towns))]
    sea = [point for _ in range(2 * district_count + 300) if not is_land(point := anywhere())]
    lakes = [on_land(anywhere) for _ in range(district_count // 400)]
    capital = [cities[0] + capital_width * complex(rng.random(), rng.random()) for _ in range(wards)]

    # These suburbs close in the outer wards, which would otherwise reach far into the country.
    middle = cities[0] + capital_width * (0.5 + 0.5j)
    suburbs = [middle + capital_width * 1j ** (i / 2) for i in range(8 if wards else 0)]
    towns += suburbs + capital
    sites = towns + sea + lakes

    def crowding(town):
        if town in capital:
            return 1.5
        return 1 + sum(3 * math.exp(-(abs(town - city) / 0.12) ** 2) for city in cities)

    weights = [crowding(town) * rng.lognormvariate(0, 0.5) for town in towns]
    people_per_weight = people / sum(weights)
    return {"type": "FeatureCollection", "features": [{
        "type": "Feature",
        "properties": {"name": f"District {i + 1}", "population": round(people_per_weight * weight)},
        "geometry": {"type": "Polygon", "coordinates": [outline(voronoi_cell(town, sites))]},
    } for i, (town, weight) in enumerate(zip(towns, weights))]}


def checkerboard(columns, rows, population_at):
    """Square districts, which meet four at each corner."""
    return {"features": [
        district(f"{x} {y}", population_at(x, y), square(x, y, 1))
        for x in range(columns) for y in range(rows)
    ]}


def tracts(lines, population):
    """Rectangles with the same number of people, between these lines both ways."""
    spans = list(zip(lines, lines[1:]))
    return {"features": [
        district(f"{west} {south}", population, box(west, south, east, north))
        for south, north in spans for west, east in spans
    ]}


if __name__ == "__main__":
    json.dump(invent(*map(int, sys.argv[1:])), sys.stdout)
