// Finds which districts meet in the input, where they may be far smaller than a pixel.
import graph
import ./district { District, Point, Polygon }
import ./grid { Label }

// One of a district's polygons, by its position among them.
pub data Plot { district: Label, polygon: Int }

pub fn Plot.shape(self, districts: [District]) -> read Polygon {
  districts[@district - 1].polygons[@polygon]
}

// Districts or plots with no pixel that are linked by meeting, and the other plots that any of them
// meets.
pub data Chain<T> { links: List<T> = [], plots: Set<Plot> = Set() }

type Bounds { west: F64, south: F64, east: F64, north: F64 }
type Edge { a: Point, b: Point }

// Some edges in a row, which can be passed over together if they're far away.
type Section { bounds: Bounds, edges: List<Edge> }

type Shape { plot: Plot, bounds: Bounds, sections: List<Section> }

// Two districts meet if they touch, overlap or come within `gap` of each other. Every district
// whose area is 0 is in one of the chains. The areas are in pixels, and indexed by label.
pub fn find_chains(districts: [District], areas: [Int], gap: F64) -> List<Chain<Label>> {
  missed = List.filled_by(districts.size, i => Label(i + 1)).filter(label => areas[label] == 0)
  link_up(districts, missed, gap, plot => plot.district)
}

// Puts each of these plots in a chain. Two plots of one district are only linked if they meet.
pub fn link_plots(districts: [District], plots: [Plot], gap: F64) -> List<Chain<Plot>> {
  link_up(districts, plots, gap, plot => plot)
}

// A plot is part of a link if `name` returns one of the links for it.
fn link_up<T: Key + Plain>(
  districts: [District],
  links: [T],
  gap: F64,
  name: fn(Plot) -> T,
) -> List<Chain<T>> {
  if links.is_empty() { return [] }
  shapes = lay_out(districts)
  numbers = Map.of_pairs(List.filled_by(links.size, i => (links[i], i)))
  link_at = shapes.map(shape => numbers.get(name(shape.plot)).map(number => Size(number)))
  var linked = graph.UnionFind.new(), met = List<(Size, Plot)>()
  each_near_pair(shapes, gap, (i, j) => {
    (own, other) = if link_at[i] is none { (j, i) } else { (i, j) }
    link = link_at[own] else return
    if link_at[other] is some(next) {
      if linked.find(link) != linked.find(next) and shapes[i].meets(shapes[j], gap) {
        _ = linked.union(link, next)
      }
    } else if shapes[i].meets(shapes[j], gap) {
      met.push((link, shapes[other].plot))
    }
  })

  var chains = Map<Int, Chain<T>>()
  for i, link in links {
    chains.get_or_insert(linked.find(i), Chain {}).links.push(link)
  }

  for (link, plot) in met {
    chains.get_or_insert(linked.find(link), Chain {}).plots.add(plot)
  }

  chains.values()
}

// Pairs each plot of the chosen districts with every other district that it meets.
pub fn find_neighbors(districts: [District], chosen: Set<Label>, gap: F64) -> Set<(Plot, Label)> {
  shapes = lay_out(districts)
  var found = Set<(Plot, Label)>()
  each_near_pair(shapes, gap, (i, j) => {
    (a, b) = (shapes[i].plot, shapes[j].plot)
    for pair in [(a, b.district), (b, a.district)] {
      is_new = a.district != b.district and chosen.has(pair.0.district) and not found.has(pair)
      if is_new and shapes[i].meets(shapes[j], gap) { found.add(pair) }
    }
  })

  found
}

// Returns the shapes of all the polygons, from west to east.
fn lay_out(districts: [District]) -> List<Shape> {
  var shapes = List<Shape>()
  for i, district in districts {
    for at, polygon in district.polygons {
      shapes.push(Shape.new(Plot { district: Label(i + 1), polygon: at }, polygon))
    }
  }

  shapes.sort_by(shape => shape.bounds.west)
  shapes
}

// Calls `visit` once with the positions of each two shapes whose bounds are near.
fn each_near_pair(shapes: [Shape], gap: F64, visit: fn(Int, Int)) {
  for i, shape in shapes {
    for j in i + 1..shapes.size {
      if shapes[j].bounds.west > shape.bounds.east + gap { break }
      if shape.bounds.is_near(shapes[j].bounds, gap) { visit(i, j) }
    }
  }
}

fn Shape.new(plot: Plot, polygon: Polygon) -> Shape {
  var sections = List<Section>()
  polygon.each_ring(ring => {
    edges = List.filled_by(ring.size, i => Edge { a: ring[i], b: ring[(i + 1) % ring.size] })
    for chunk in edges.chunks(8 + edges.size.isqrt()) {
      sections.push(Section {
        bounds: Bounds.around(chunk.map(edge => edge.bounds())),
        edges: chunk,
      })
    }
  })

  Shape { plot, bounds: Bounds.around(sections.map(section => section.bounds)), sections }
}

fn Shape.meets(self, other: Shape, gap: F64) -> Bool {
  if @has_corner_in(other) or other.has_corner_in(self) { return true }
  @sections.any(section => {
    section.bounds.is_near(other.bounds, gap)
      and other.sections.any(next => section.is_near(next, gap))
  })
}

// This finds a shape that's inside another, where no edges meet. So a few corners are enough.
fn Shape.has_corner_in(self, other: Shape) -> Bool {
  @sections.any(section => other.contains(section.edges[0].a))
}

// Counts the edges that a ray crosses on its way west from the point.
fn Shape.contains(self, point: Point) -> Bool {
  if not @bounds.is_near(Edge { a: point, b: point }.bounds(), 0.0) { return false }
  var crossed = 0
  for section in @sections {
    if not (section.bounds.south <= point.y <= section.bounds.north) { continue }
    crossed += section.edges.count(edge => {
      (edge.a.y < point.y) != (edge.b.y < point.y)
        and edge.has_on_left(point) != (edge.a.y < edge.b.y)
    })
  }

  crossed % 2 == 1
}

fn Section.is_near(self, other: Section, gap: F64) -> Bool {
  @bounds.is_near(other.bounds, gap) and @edges.any(edge => {
    edge.bounds().is_near(other.bounds, gap) and other.edges.any(next => edge.is_near(next, gap))
  })
}

// Unless two edges cross, they're nearest at an end of one.
fn Edge.is_near(self, other: Edge, gap: F64) -> Bool {
  if not @bounds().is_near(other.bounds(), gap) { return false }
  (@straddles(other) and other.straddles(self))
    or min(@distance_to(other.a), @distance_to(other.b)) <= gap
    or min(other.distance_to(@a), other.distance_to(@b)) <= gap
}

fn Edge.straddles(self, line: Edge) -> Bool { line.has_on_left(@a) != line.has_on_left(@b) }

fn Edge.has_on_left(self, point: Point) -> Bool {
  (@b.x - @a.x) * (point.y - @a.y) > (@b.y - @a.y) * (point.x - @a.x)
}

fn Edge.distance_to(self, point: Point) -> F64 {
  (x, y, length) = (point.x - @a.x, point.y - @a.y, (@b.x - @a.x).hypot(@b.y - @a.y))
  if length == 0.0 { return x.hypot(y) }
  (dx, dy) = ((@b.x - @a.x) / length, (@b.y - @a.y) / length)
  along = (x * dx + y * dy).clamp(0.0, length)
  (x - along * dx).hypot(y - along * dy)
}

fn Edge.bounds(self) -> Bounds {
  Bounds {
    west: min(@a.x, @b.x),
    south: min(@a.y, @b.y),
    east: max(@a.x, @b.x),
    north: max(@a.y, @b.y),
  }
}

fn Bounds.around(parts: [Bounds]) -> Bounds {
  var whole = parts[0]
  for next in parts {
    (whole.west, whole.east) = (min(whole.west, next.west), max(whole.east, next.east))
    (whole.south, whole.north) = (min(whole.south, next.south), max(whole.north, next.north))
  }

  whole
}

fn Bounds.is_near(self, other: Bounds, gap: F64) -> Bool {
  @south <= other.north + gap
    and other.south <= @north + gap
    and @west <= other.east + gap
    and other.west <= @east + gap
}
