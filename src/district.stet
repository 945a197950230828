// The districts as they're given: a name, a population, some polygons and perhaps a value.

// Coordinates are on a plane, where x grows to the east and y to the north.
pub data Point { x: F64, y: F64 }

// The last point is joined to the first.
pub type Ring = List<Point>

pub data Polygon { outline: Ring, holes: List<Ring> = [] }

// A figure that a sheet is shaded by, such as the rate of unemployment.
pub type Value = F64 where it.is_finite()

pub data District { name: Text, population: Size, polygons: List<Polygon>, value: Value? = none }

pub fn District.area(self) -> F64 { @polygons.sum(polygon => polygon.area()) }

// Returns the average of the corners of the largest polygon.
pub fn District.middle(self) -> Point {
  largest = @polygons.max_by(polygon => polygon.area()) else panic("a district has a polygon")
  largest.middle()
}

pub fn Polygon.middle(self) -> Point {
  count = F64(@outline.size)
  Point { x: @outline.sum(corner => corner.x / count), y: @outline.sum(corner => corner.y / count) }
}

pub fn Polygon.area(self) -> F64 { ring_area(@outline) - @holes.sum(hole => ring_area(hole)) }

pub fn Polygon.each_ring(self, visit: fn([Point])) {
  visit(@outline)
  for hole in @holes { visit(hole) }
}

// Adds up triangles that fan out from the first point, which stays accurate far from the origin.
fn ring_area(ring: [Point]) -> F64 {
  var doubled = 0.0
  for i in 2..ring.size {
    (first, a, b) = (ring[0], ring[i - 1], ring[i])
    doubled += (a.x - first.x) * (b.y - first.y) - (b.x - first.x) * (a.y - first.y)
  }

  doubled.abs() / 2.0
}

pub type NotDegrees {}

// Turns longitudes and latitudes into a plane, by narrowing the map as much as the globe does at
// its middle latitude. Areas needn't come out true, since the trading changes them anyway.
pub fn flatten_degrees(edit districts: [District]) {
  var south = 90.0, north = -90.0
  edit_points(edit districts, (edit point) => {
    (south, north) = (min(south, point.y), max(north, point.y))
  })

  if south < -90.0 or north > 90.0 { fail NotDegrees {} }
  join_at_the_180th_meridian(edit districts)
  narrowing = ((south + north) / 2.0).to_radians().cos()
  edit_points(edit districts, (edit point) => point.x *= narrowing)
}

// The map's edges go in the widest gap between its polygons' longitudes. If that isn't the gap at
// the 180th meridian, what's west of it is moved a full turn to the east.
fn join_at_the_180th_meridian(edit districts: [District]) {
  spans = districts
    .flat_map(district => district.polygons.map(polygon => polygon.span()))
    .sorted_by(span => span.west)
  var reached = (spans.first() else return).east, widest = Span { west: reached, east: reached }
  for span in spans {
    if span.west - reached > widest.width() { widest = Span { west: reached, east: span.west } }
    reached = max(reached, span.east)
  }

  // A file may overshoot 180 by a rounding error. Past that, the two sides would land on each
  // other.
  outer_gap = spans[0].west + 360.0 - reached
  if outer_gap < -0.001 or widest.width() <= max(outer_gap, 0.0) { return }
  for edit district in districts {
    for edit polygon in district.polygons {
      if polygon.span().west < widest.east { polygon.edit_points((edit point) => point.x += 360.0) }
    }
  }
}

type Span { west: F64, east: F64 }

fn Span.width(self) -> F64 { @east - @west }

fn Polygon.span(self) -> Span {
  var west = F64.infinity(), east = -F64.infinity()
  for point in @outline { (west, east) = (min(west, point.x), max(east, point.x)) }
  Span { west, east }
}

fn edit_points(edit districts: [District], change: fn(edit Point)) {
  for edit district in districts {
    for edit polygon in district.polygons { polygon.edit_points(change) }
  }
}

fn Polygon.edit_points(edit self, change: fn(edit Point)) {
  for edit point in @outline { change(edit point) }
  for edit hole in @holes {
    for edit point in hole { change(edit point) }
  }
}
