// Lets tests make the rings and districts of an input.
import ./district { District, Point, Polygon, Ring }

pub fn ring(corners: [(F64, F64)]) -> Ring { corners.map(((x, y)) => Point { x, y }) }

// Reads corners that are written as "0,0 2.5,0 0,1", which is shorter for a long ring.
pub fn parse_ring(corners: Str) -> Ring {
  corners.words().map(corner => {
    numbers = corner.split(',').map(digits => digits.to_float() else panic("not a number"))
    Point { x: numbers[0], y: numbers[1] }
  })
}

pub fn box(west: F64, south: F64, east: F64, north: F64) -> Ring {
  ring([(west, south), (east, south), (east, north), (west, north)])
}

pub fn square(west: F64, south: F64, side: F64) -> Ring {
  box(west, south, west + side, south + side)
}

// Turns a ring counterclockwise around the origin.
pub fn turned(corners: [Point], degrees: Int) -> Ring {
  (cos, sin) = (F64(degrees).to_radians().cos(), F64(degrees).to_radians().sin())
  corners.map((Point { x, y }) => Point { x: x * cos - y * sin, y: x * sin + y * cos })
}

// Returns a district of one polygon.
pub fn shaped(outline: Ring, holes: List<Ring> = []) -> District {
  District { name: "", population: 1, polygons: [Polygon { outline, holes }] }
}

// Returns a district with a polygon for each outline.
pub fn scattered(outlines: [Ring], population: Size = 1) -> District {
  District { name: "", population, polygons: outlines.map(outline => Polygon { outline }) }
}
