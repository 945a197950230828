import graph
import random
import ./district { Ring }
import ./figures { box, ring, scattered, shaped }
import ./plain
import ./sketch

// Draws one pixel for each unit of the coordinates.
fn at_full_size(districts: [District]) -> Grid {
  rasterize(districts, districts.sum(district => district.area()))
}

test "north is at the top, and the scale comes from the land that's wanted" {
  districts = [shaped(box(10.0, 51.0, 12.0, 52.0)), shaped(box(10.0, 50.0, 12.0, 51.0))]
  expect sketch.show(rasterize(districts, 4.0)) == "AA BB"
  expect sketch.show(rasterize(districts, 16.0)) == "AAAA AAAA BBBB BBBB"
}

test "a hole is water" {
  lakeside = shaped(box(0.0, 0.0, 4.0, 3.0), [box(1.0, 1.0, 3.0, 2.0)])
  expect sketch.show(at_full_size([lakeside])) == "AAAA A..A AAAA"
}

test "where districts overlap, the smaller one gets the pixel" {
  (town, county) = (shaped(box(1.0, 1.0, 2.0, 2.0)), shaped(box(0.0, 0.0, 3.0, 3.0)))
  expect sketch.show(at_full_size([town, county])) == "BBB BAB BBB"
  expect sketch.show(at_full_size([county, town])) == "AAA ABA AAA"
}

test "a district that's smaller than a pixel gets one, even if another has taken the nearest" {
  county = shaped(box(0.0, 0.0, 5.0, 5.0))
  (first, second) = (shaped(box(2.1, 2.1, 2.2, 2.2)), shaped(box(2.2, 2.1, 2.3, 2.2)))
  expect sketch.show(rasterize([county, first, second], 24.0)) == "AAAAA ACAAA AABAA AAAAA AAAAA"
}

test "making room for a tiny district doesn't split another" {
  (road, inn) = (shaped(box(0.0, 0.0, 5.0, 1.0)), shaped(box(1.1, 0.1, 1.2, 0.2)))
  expect sketch.show(rasterize([road, inn], 5.0)) == "BAAAA"
}

test "a tiny island gets a pixel of the water" {
  (mainland, rock) = (shaped(box(0.0, 0.0, 2.0, 2.0)), shaped(box(3.8, 0.0, 3.9, 0.1)))
  expect sketch.show(rasterize([mainland, rock], 4.0)) == "AA.. AA.B"
}

test "a picture with no room for every district is refused" {
  expect rasterize(
    [shaped(box(0.0, 0.0, 1.0, 1.0)), shaped(box(1.0, 0.0, 2.0, 1.0))],
    0.3,
  ) fails :too_small
}

test "a picture that's too large is refused before it's allocated" {
  expect rasterize([shaped(box(0.0, 0.0, 1.0, 1.0))], 2e9) fails :too_large
  expect rasterize([shaped(box(0.0, 0.0, 1e200, 1e-200))], 100.0) fails :too_large
}

// Coordinates in halves of a pixel often put an edge right through a pixel's center.
type Halves = Int where 1 <= it <= 15

test "no pixel falls between neighbors" (top: Halves, bend: (Halves, Halves), bottom: Halves) {
  border =
    ring([(F64(top) / 2.0, 8.0), (F64(bend.0) / 2.0, F64(bend.1) / 2.0), (F64(bottom) / 2.0, 0.0)])

  left = shaped(border + ring([(0.0, 0.0), (0.0, 8.0)]))
  right = shaped(border.reversed() + ring([(8.0, 8.0), (8.0, 0.0)]))
  expect not sketch.show(rasterize([left, right], 64.0)).has('.')
}

type Run = Int where -3 <= it <= 3
type Thousandths = Int where 1 <= it <= 999

// A straight border, through the center of a pixel in the middle of a map of 20 by 20.
data Border { run: Run, rise: Run, unit: Thousandths } where run != 0 or rise != 0

// Both distances are in pixels. A file may give only so many digits, here 7 after the point.
fn Border.point(self, along: F64, across: F64, is_rounded: Bool) -> Point {
  length = F64(@run).hypot(F64(@rise))
  (dx, dy) = (F64(@run) / length, F64(@rise) / length)
  [x, y] = [9.5 + along * dx - across * dy, 9.5 + along * dy + across * dx]
  Point { x: @in_units(x, is_rounded), y: @in_units(y, is_rounded) }
}

fn Border.in_units(self, pixels: F64, is_rounded: Bool) -> F64 {
  units = pixels * F64(@unit) / 1000.0
  if is_rounded { (units * 1e7).round() / 1e7 } else { units }
}

// Cuts each side of the border into strips at its own places, and draws them with a gap between the
// sides. Returns the water that's within 4 pixels of the middle, as offsets from that.
fn Border.water(
  self,
  cuts: [[Thousandths; 3]; 2],
  gap: F64,
  is_rounded: Bool = false,
) -> List<(Int, Int)> {
  var districts = List<District>()
  for i, side in [-1.0, 1.0] {
    places = [-6.5] + cuts[i].map(cut => 0.013 * F64(cut - 500)).sorted_by(place => place) + [6.5]
    for end in 1..places.size {
      (from, to, near, far) = (places[end - 1], places[end], side * gap / 2.0, side * 6.5)
      corners = [(from, near), (to, near), (to, far), (from, far)]
      districts.push(shaped(corners.map(((along, across)) => @point(along, across, is_rounded))))
    }
  }

  scale = 1000.0 / F64(@unit)
  grid = draw(Frame { west: 0.0, north: 20.0 / scale, scale, columns: 20, rows: 20 }, districts)
  offsets_near_middle().filter(((x, y)) => grid.labels[grid.pixel_at(9 + x, 10 - y)] == water)
}

fn offsets_near_middle() -> List<(Int, Int)> { List.filled_by(81, i => (i % 9 - 4, i / 9 - 4)) }

test "districts that fill an area leave no water in it, whichever corners they list" (
  border: Border,
  cuts: [[Thousandths; 3]; 2],
  is_rounded: Bool,
) {
  expect border.water(cuts, 0.0, is_rounded) == []
}

test "a gap of a hundredth of a pixel is water at every center that it holds" (
  border: Border,
  cuts: [[Thousandths; 3]; 2],
) {
  expect border.water(cuts, 0.01)
    == offsets_near_middle().filter(((x, y)) => x * border.rise == y * border.run)
}

test "a lake keeps the pixel whose center is at its corner" {
  lakeside = shaped(box(0.0, 0.0, 5.0, 5.0), [box(1.5, 1.5, 3.5, 3.5)])
  expect sketch.show(at_full_size([lakeside])) == "AAAAA A..AA A..AA AAAAA AAAAA"
}

// Counts the edges that a ray crosses on its way west from the point.
fn is_inside(corners: [Point], point: Point) -> Bool {
  var crossed = 0
  for i, a in corners {
    b = corners[(i + 1) % corners.size]
    side = (b.x - a.x) * (point.y - a.y) - (b.y - a.y) * (point.x - a.x)
    if (a.y < point.y) != (b.y < point.y) and (side < 0.0) == (a.y < b.y) { crossed += 1 }
  }

  crossed % 2 == 1
}

test "any polygon covers the pixels whose centers are inside it" (corners: List<(Halves, Halves)>) {
  // The odd offsets keep the edges off the centers, where rounding would decide.
  outline = ring(corners.map(((x, y)) => (F64(x) / 2.0 + 0.0137, F64(y) / 2.0 + 0.0071)))
  var grid = Grid.new(8, 8)
  frame = Frame { west: 0.0, north: 8.0, scale: 1.0, columns: 8, rows: 8 }
  fill(edit grid, frame, Polygon { outline }, 1)
  for row in 0..8 {
    for column in 0..8 {
      center = Point { x: F64(column) + 0.5, y: 7.5 - F64(row) }
      expect (grid.labels[grid.pixel_at(column, row)] == 1) == is_inside(outline, center)
    }
  }
}

// The claims take the last pixel of a row to be beside the first of the next. That's only harmless
// while both are water.
test "no land is drawn in the margin" (triangles: List<[(Halves, Halves); 3]>, land: u8) {
  districts = [shaped(box(2.0, 2.0, 3.0, 3.0))]
    + triangles.map(corners => shaped(ring(corners.map(((x, y)) => (F64(x) / 3.0, F64(y) / 7.0)))))
  grid = rasterize(districts.first_items(26), F64(land) + 1.0) catch :too_small { return }
  expect sketch.parse(sketch.show(grid)).labels.map(label => label == water)
    == grid.labels.map(label => label == water)
}

// Each district is a square with a hole that may be anywhere, or a ring that may cross itself.
test "the land comes out near to what's wanted, however the polygons lie" (
  squares: List<(Halves, Halves, Halves, Halves, Halves)>,
  knots: List<[(Halves, Halves); 4]>,
) {
  var districts: List<District> = [shaped(box(2.0, 2.0, 8.0, 8.0))]
  for square in squares.first_items(8) {
    (x, y, side) = (F64(square.0), F64(square.1), F64(square.2))
    (hole_x, hole_y) = (F64(square.3), F64(square.4))
    hole = box(hole_x, hole_y, hole_x + side / 2.0, hole_y + side / 2.0)
    districts.push(shaped(box(x, y, x + side, y + side), [hole]))
  }

  for knot in knots.first_items(8) {
    districts.push(shaped(ring(knot.map(((x, y)) => (F64(x), F64(y))))))
  }

  land = rasterize(districts, 20_000.0).labels.count(label => label != water)

  // A district that covers no pixel's center may add one more.
  expect (land - 20_000).abs() <= 1100 + districts.size
}

// A rectangle of a district's, in tenths of a pixel.
data Lot { owner: Int, west: Int, south: Int, east: Int, north: Int }

fn Lot.meets(self, other: Lot) -> Bool {
  @west <= other.east and other.west <= @east and @south <= other.north and other.south <= @north
}

fn Lot.outline(self) -> Ring {
  box(F64(@west) / 10.0, F64(@south) / 10.0, F64(@east) / 10.0, F64(@north) / 10.0)
}

// Draws the lots at full size. `order` has their owners, in the order of the input.
fn draw_lots(lots: [Lot], order: [Int]) -> Grid {
  at_full_size(order.map(owner => {
    scattered(lots.filter(lot => lot.owner == owner).map(lot => lot.outline()))
  }))
}

type Owner = Int where 0 <= it <= 2
type Side = Int where 0 <= it <= 5
type Place = Int where 0 <= it <= 15
type Length = Int where 1 <= it <= 80
data Pier { x: Place, y: Place, length: Length, runs_north: Bool }

// Three districts have squares of land, which may be islands or touch. The first three fix the
// map's top left corner.
fn squares_of_land(squares: [(Owner, Side)]) -> List<Lot> {
  var lots = List.filled_by(3, owner => {
    Lot { owner, west: 20 * owner, south: 240, east: 20 * owner + 10, north: 250 }
  })

  for i, (owner, side) in squares {
    (west, south) = (i % 3 * 50, i / 3 * 50)
    if side == 0 { continue }
    lots.push(Lot { owner, west, south, east: west + 10 * side, north: south + 10 * side })
  }

  lots
}

test "a district that covers no pixel's center is on land that it borders, in any order" (
  squares: [(Owner, Side); 9],
  piers: [Pier; 8],
  seed: u16,
) {
  land = squares_of_land(squares)
  slivers = List.filled_by(piers.size, i => {
    (pier, west, south) = (piers[i], 10 * piers[i].x, 10 * piers[i].y)
    (width, height) = if pier.runs_north { (1, Int(pier.length)) } else { (Int(pier.length), 1) }
    Lot { owner: 3 + i, west, south, east: west + width, north: south + height }
  })

  var order = List.filled_by(3 + piers.size, owner => owner), rng = random.new(seed)
  rng.shuffle(edit order)
  grid = draw_lots(land + slivers, order)
  for body in plain.bodies_of_land(grid) {
    owners = Set.of(body.map(pixel => order[grid.labels[pixel] - 1]))
    here = land.filter(lot => {
      owners.has(lot.owner) and body.has(grid.pixel_at(lot.west / 10, 25 - lot.north / 10))
    })

    for sliver in slivers.filter(lot => owners.has(lot.owner)) {
      chain = graph.reachable([sliver], link => slivers.filter(lot => lot.meets(link)))
      bordered = land.filter(lot => chain.any(link => link.meets(lot)))
      expect bordered.is_empty() or bordered.any(lot => here.has(lot))
    }
  }
}

test "a ward meets the coast within a hundredth of a pixel, whatever the units" {
  unit = each(1.0, 1024.0, 1.0 / 1024.0)
  (gap, picture) = each((0.009, "AAB.. AA..."), (0.011, "AA.B. AA..."))
  country = shaped(box(0.0, 0.0, 2.0 * unit, 2.0 * unit))
  pier = shaped(box((2.0 + gap) * unit, 1.1 * unit, 5.0 * unit, 1.2 * unit))
  expect sketch.show(rasterize([country, pier], 4.29)) == picture
}

test "a ward isn't put on another island of the district that it borders" {
  country = scattered([box(0.0, 0.0, 2.0, 1.0), box(7.0, 0.0, 9.0, 1.0)])
  pier = shaped(ring([(2.0, 0.1), (6.9, 0.1), (6.9, 0.2)]))
  expect sketch.show(at_full_size([country, pier])) == "AAB....AA"
}

test "a ward that borders only a rock too small to show joins the rock's district" {
  country = scattered([box(0.0, 0.0, 2.0, 1.0), box(5.0, 0.0, 5.1, 0.1)])
  expect sketch.show(at_full_size([country, shaped(box(5.1, 0.0, 5.2, 0.1))])) == "AAB..."
}

test "a ward doesn't take the last pixel of the island that it's on" {
  country = scattered([box(0.0, 0.0, 2.0, 1.0), box(5.0, 0.0, 7.0, 1.0)])
  (first, second) = (shaped(box(5.1, 0.1, 5.2, 0.2)), shaped(box(6.1, 0.1, 6.2, 0.2)))
  expect sketch.show(at_full_size([country, first, second])) == "AA..CBA"
}

test "a ward doesn't join a real islet to the land, unless it has nowhere else to go" {
  (harbor, skerry) = (shaped(box(2.0, 0.1, 2.2, 0.2)), shaped(box(3.1, 0.1, 3.2, 0.2)))
  expect sketch.show(at_full_size([shaped(box(0.0, 0.0, 2.0, 1.0)), harbor, skerry])) == "AB.C"
  expect sketch.show(at_full_size([shaped(box(1.0, 0.0, 2.0, 1.0)), harbor, skerry])) == "ABC"
}

type Tenths = Int where 1 <= it <= 14
type Berth = Int where 0 <= it <= 7
type Rock = missing | off_center | on_center | large

// A ward is on the east coast, or else on a pier from the end of the ward before it.
data Ward { berth: Berth, width: Tenths, height: Tenths, is_on_pier: Bool, rock: Rock }

fn Rock.lots(self, owner: Int, south: Int) -> List<Lot> {
  (from, to) = match self {
    :missing => return []
    :off_center => (1, 3)
    :on_center => (4, 6)
    :large => (1, 19)
  }

  [Lot { owner, west: 400 + from, south: south + from, east: 400 + to, north: south + to }]
}

test "every coastal ward is on the mainland, whatever rocks it has, in any order" (
  wards: [Ward; 6],
  are_rocks_close: Bool,
  seed: u16,
) {
  var lots: List<Lot> = [Lot { owner: 0, west: 0, south: 0, east: 100, north: 250 }]
  for i, ward in wards {
    last = lots[i]
    (west, south, height) = if ward.is_on_pier {
      (last.east, last.south, 1)
    } else {
      (100, 101 + 5 * ward.berth, Int(ward.height))
    }

    // A pier is long, so that it ends near the rocks, and too thin to cover a center.
    east = west + if ward.is_on_pier { 3 * ward.width } else { Int(ward.width) }
    lots.push(Lot { owner: i + 1, west, south, east, north: south + height })
  }

  // Close rocks don't meet, but their pixels may be side by side.
  var south = 0
  for i, ward in wards {
    lots.extend(ward.rock.lots(i + 1, south))
    south += if not are_rocks_close { 40 } else if ward.rock == :large { 20 } else { 10 }
  }

  var order = List.filled_by(1 + wards.size, owner => owner), rng = random.new(seed)
  rng.shuffle(edit order)
  expect plain.districts_on_mainland(draw_lots(lots, order)).size == order.size
}

// A is two pixels of mainland in the west, and the picture is one row high.
fn along_a_coast(others: [[Ring]]) -> Text {
  sketch.show(
    at_full_size([shaped(box(0.0, 0.0, 2.0, 1.0))] + others.map(rings => scattered(rings)))
  )
}

fn sliver(west: F64, east: F64) -> Ring { box(west, 0.1, east, 0.2) }

fn isle(west: F64, east: F64) -> Ring { box(west, 0.0, east, 1.0) }

test "a ward with a rock gets just one more pixel, by the largest polygon that leads ashore" {
  ward = [sliver(2.0, 2.1), isle(5.0, 6.0), sliver(9.6, 10.0), sliver(7.1, 7.9)]
  expect along_a_coast([ward, [isle(10.0, 11.9)]]) == "AA...B...BCC"
}

test "a pier follows the ward that it meets ashore, though the ward's rock is nearer" {
  ward = [sliver(2.0, 6.0), isle(8.0, 8.9)]
  expect along_a_coast([ward, [sliver(6.0, 7.0)]]) == "AABC....B"
}

test "a ward gets no pixel ashore if it shares its island with a district that it meets" {
  ward = [sliver(2.0, 2.2), isle(5.0, 7.0)]
  expect along_a_coast([ward, [isle(7.0, 7.9)]]) == "AA...BBC"
  expect along_a_coast([ward, [sliver(7.0, 7.9)]]) == "AA...BBC"
}

test "a ward gets a pixel ashore if its rock only has a pixel beside a neighbor's skerry" {
  land = scattered([isle(0.0, 2.0), isle(6.1, 7.0)])
  expect sketch.show(at_full_size([land, scattered([sliver(2.0, 2.2), isle(5.0, 5.9)])]))
    == "AAB..BA"
}

test "a ward gets no more if its rock's pixel is beside the very land that it borders" {
  ward = [sliver(2.0, 2.2), isle(2.4, 3.9)]
  expect along_a_coast([ward, [isle(6.0, 7.0)]]) == "AABB..C"
}

test "a ward gets a pixel ashore if it doesn't meet the other district on its island" {
  expect along_a_coast([[sliver(2.0, 2.2), isle(5.0, 7.0)], [isle(7.1, 7.9)]]) == "AAB..BBC"
}

test "a sliver that leads only to its own district gets no pixel" {
  ward = [sliver(3.0, 4.0), sliver(4.0, 5.0), isle(5.0, 6.9)]
  expect along_a_coast([ward]) == "AA...BB"
}

test "a tiny district doesn't take the only pixel that a ward with a rock has ashore" {
  ward = [box(2.0, 0.4, 3.0, 1.0), isle(6.0, 6.9)]
  expect along_a_coast([ward, [sliver(2.0, 2.9)]]) == "ACB...B"
}
