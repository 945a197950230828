import ./figures { box, ring, shaped }
import ./sketch

// Draws one pixel for each unit of the coordinates.
pub fn at_full_size(districts: [District]) -> Grid {
  rasterize(districts, districts.sum(district => district.area()))
}

test "north is at the top, and the scale comes from the land that's wanted" {
  districts = [shaped(box(10.0, 51.0, 12.0, 52.0)), shaped(box(10.0, 50.0, 12.0, 51.0))]
  expect sketch.show(rasterize(districts, 4.0)) == "AA BB"
  expect sketch.show(rasterize(districts, 16.0)) == "AAAA AAAA BBBB BBBB"
}

test "a hole is water" {
  lakeside = shaped(box(0.0, 0.0, 4.0, 3.0), [box(1.0, 1.0, 3.0, 2.0)])
  expect sketch.show(at_full_size([lakeside])) == "AAAA A..A AAAA"
}

test "where districts overlap, the smaller one gets the pixel" {
  (town, county) = (shaped(box(1.0, 1.0, 2.0, 2.0)), shaped(box(0.0, 0.0, 3.0, 3.0)))
  expect sketch.show(at_full_size([town, county])) == "BBB BAB BBB"
  expect sketch.show(at_full_size([county, town])) == "AAA ABA AAA"
}

test "a picture with no room for every district is refused" {
  expect rasterize(
    [shaped(box(0.0, 0.0, 1.0, 1.0)), shaped(box(1.0, 0.0, 2.0, 1.0))],
    0.3,
  ) fails :too_small
}

test "a picture that's too large is refused before it's allocated" {
  expect rasterize([shaped(box(0.0, 0.0, 1.0, 1.0))], 2e9) fails :too_large
  expect rasterize([shaped(box(0.0, 0.0, 1e200, 1e-200))], 100.0) fails :too_large
}

// Coordinates in halves of a pixel often put an edge right through a pixel's center.
type Halves = Int where 1 <= it <= 15

test "no pixel falls between neighbors" (top: Halves, bend: (Halves, Halves), bottom: Halves) {
  border =
    ring([(F64(top) / 2.0, 8.0), (F64(bend.0) / 2.0, F64(bend.1) / 2.0), (F64(bottom) / 2.0, 0.0)])

  left = shaped(border + ring([(0.0, 0.0), (0.0, 8.0)]))
  right = shaped(border.reversed() + ring([(8.0, 8.0), (8.0, 0.0)]))
  expect not sketch.show(rasterize([left, right], 64.0)).has('.')
}

type Run = Int where -3 <= it <= 3
type Thousandths = Int where 1 <= it <= 999

// A straight border, through the center of a pixel in the middle of a map of 20 by 20.
data Border { run: Run, rise: Run, unit: Thousandths } where run != 0 or rise != 0

// Both distances are in pixels. A file may give only so many digits, here 7 after the point.
fn Border.point(self, along: F64, across: F64, is_rounded: Bool) -> Point {
  length = F64(@run).hypot(F64(@rise))
  (dx, dy) = (F64(@run) / length, F64(@rise) / length)
  [x, y] = [9.5 + along * dx - across * dy, 9.5 + along * dy + across * dx]
  Point { x: @in_units(x, is_rounded), y: @in_units(y, is_rounded) }
}

fn Border.in_units(self, pixels: F64, is_rounded: Bool) -> F64 {
  units = pixels * F64(@unit) / 1000.0
  if is_rounded { (units * 1e7).round() / 1e7 } else { units }
}

// Cuts each side of the border into strips at its own places, and draws them with a gap between the
// sides. Returns the water that's within 4 pixels of the middle, as offsets from that.
fn Border.water(
  self,
  cuts: [[Thousandths; 3]; 2],
  gap: F64,
  is_rounded: Bool = false,
) -> List<(Int, Int)> {
  var districts = List<District>()
  for i, side in [-1.0, 1.0] {
    places = [-6.5] + cuts[i].map(cut => 0.013 * F64(cut - 500)).sorted_by(place => place) + [6.5]
    for end in 1..places.size {
      (from, to, near, far) = (places[end - 1], places[end], side * gap / 2.0, side * 6.5)
      corners = [(from, near), (to, near), (to, far), (from, far)]
      districts.push(shaped(corners.map(((along, across)) => @point(along, across, is_rounded))))
    }
  }

  scale = 1000.0 / F64(@unit)
  grid = draw(Frame { west: 0.0, north: 20.0 / scale, scale, columns: 20, rows: 20 }, districts)
  offsets_near_middle().filter(((x, y)) => grid.labels[grid.pixel_at(9 + x, 10 - y)] == water)
}

fn offsets_near_middle() -> List<(Int, Int)> { List.filled_by(81, i => (i % 9 - 4, i / 9 - 4)) }

test "districts that fill an area leave no water in it, whichever corners they list" (
  border: Border,
  cuts: [[Thousandths; 3]; 2],
  is_rounded: Bool,
) {
  expect border.water(cuts, 0.0, is_rounded) == []
}

test "a gap of a hundredth of a pixel is water at every center that it holds" (
  border: Border,
  cuts: [[Thousandths; 3]; 2],
) {
  expect border.water(cuts, 0.01)
    == offsets_near_middle().filter(((x, y)) => x * border.rise == y * border.run)
}

test "a lake keeps the pixel whose center is at its corner" {
  lakeside = shaped(box(0.0, 0.0, 5.0, 5.0), [box(1.5, 1.5, 3.5, 3.5)])
  expect sketch.show(at_full_size([lakeside])) == "AAAAA A..AA A..AA AAAAA AAAAA"
}

// Counts the edges that a ray crosses on its way west from the point.
fn is_inside(corners: [Point], point: Point) -> Bool {
  var crossed = 0
  for i, a in corners {
    b = corners[(i + 1) % corners.size]
    side = (b.x - a.x) * (point.y - a.y) - (b.y - a.y) * (point.x - a.x)
    if (a.y < point.y) != (b.y < point.y) and (side < 0.0) == (a.y < b.y) { crossed += 1 }
  }

  crossed % 2 == 1
}

test "any polygon covers the pixels whose centers are inside it" (corners: List<(Halves, Halves)>) {
  // The odd offsets keep the edges off the centers, where rounding would decide.
  outline = ring(corners.map(((x, y)) => (F64(x) / 2.0 + 0.0137, F64(y) / 2.0 + 0.0071)))
  var grid = Grid.new(8, 8)
  frame = Frame { west: 0.0, north: 8.0, scale: 1.0, columns: 8, rows: 8 }
  fill(edit grid, frame, Polygon { outline }, 1)
  for row in 0..8 {
    for column in 0..8 {
      center = Point { x: F64(column) + 0.5, y: 7.5 - F64(row) }
      expect (grid.labels[grid.pixel_at(column, row)] == 1) == is_inside(outline, center)
    }
  }
}

// The claims take the last pixel of a row to be beside the first of the next. That's only harmless
// while both are water.
test "no land is drawn in the margin" (triangles: List<[(Halves, Halves); 3]>, land: u8) {
  districts = [shaped(box(2.0, 2.0, 3.0, 3.0))]
    + triangles.map(corners => shaped(ring(corners.map(((x, y)) => (F64(x) / 3.0, F64(y) / 7.0)))))
  grid = rasterize(districts.first_items(26), F64(land) + 1.0) catch :too_small { return }
  expect sketch.parse(sketch.show(grid)).labels.map(label => label == water)
    == grid.labels.map(label => label == water)
}

// Each district is a square with a hole that may be anywhere, or a ring that may cross itself.
test "the land comes out near to what's wanted, however the polygons lie" (
  squares: List<(Halves, Halves, Halves, Halves, Halves)>,
  knots: List<[(Halves, Halves); 4]>,
) {
  var districts: List<District> = [shaped(box(2.0, 2.0, 8.0, 8.0))]
  for square in squares.first_items(8) {
    (x, y, side) = (F64(square.0), F64(square.1), F64(square.2))
    (hole_x, hole_y) = (F64(square.3), F64(square.4))
    hole = box(hole_x, hole_y, hole_x + side / 2.0, hole_y + side / 2.0)
    districts.push(shaped(box(x, y, x + side, y + side), [hole]))
  }

  for knot in knots.first_items(8) {
    districts.push(shaped(ring(knot.map(((x, y)) => (F64(x), F64(y))))))
  }

  land = rasterize(districts, 20_000.0).labels.count(label => label != water)

  // A district that covers no pixel's center may add one more.
  expect (land - 20_000).abs() <= 1100 + districts.size
}
