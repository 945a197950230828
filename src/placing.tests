// These go through `rasterize`, since the placing starts from a grid that's been filled.
import graph
import random
import ./district { Ring }
import ./figures { box, ring, scattered, shaped }
import ./plain
import ./raster { at_full_size, rasterize }
import ./sketch

test "a district that's smaller than a pixel gets one, even if another has taken the nearest" {
  county = shaped(box(0.0, 0.0, 5.0, 5.0))
  (first, second) = (shaped(box(2.1, 2.1, 2.2, 2.2)), shaped(box(2.2, 2.1, 2.3, 2.2)))
  expect sketch.show(rasterize([county, first, second], 24.0)) == "AAAAA ACAAA AABAA AAAAA AAAAA"
}

test "making room for a tiny district doesn't split another" {
  (road, inn) = (shaped(box(0.0, 0.0, 5.0, 1.0)), shaped(box(1.1, 0.1, 1.2, 0.2)))
  expect sketch.show(rasterize([road, inn], 5.0)) == "BAAAA"
}

test "a tiny island gets a pixel of the water" {
  (mainland, rock) = (shaped(box(0.0, 0.0, 2.0, 2.0)), shaped(box(3.8, 0.0, 3.9, 0.1)))
  expect sketch.show(rasterize([mainland, rock], 4.0)) == "AA.. AA.B"
}

// A rectangle of a district's, in tenths of a pixel.
data Lot { owner: Int, west: Int, south: Int, east: Int, north: Int }

fn Lot.meets(self, other: Lot) -> Bool {
  @west <= other.east and other.west <= @east and @south <= other.north and other.south <= @north
}

fn Lot.outline(self) -> Ring {
  box(F64(@west) / 10.0, F64(@south) / 10.0, F64(@east) / 10.0, F64(@north) / 10.0)
}

// Draws the lots at full size. `order` has their owners, in the order of the input.
fn draw_lots(lots: [Lot], order: [Int]) -> Grid {
  at_full_size(order.map(owner => {
    scattered(lots.filter(lot => lot.owner == owner).map(lot => lot.outline()))
  }))
}

type Owner = Int where 0 <= it <= 2
type Side = Int where 0 <= it <= 5
type Place = Int where 0 <= it <= 15
type Length = Int where 1 <= it <= 80
data Pier { x: Place, y: Place, length: Length, runs_north: Bool }

// Three districts have squares of land, which may be islands or touch. The first three fix the
// map's top left corner.
fn squares_of_land(squares: [(Owner, Side)]) -> List<Lot> {
  var lots = List.filled_by(3, owner => {
    Lot { owner, west: 20 * owner, south: 240, east: 20 * owner + 10, north: 250 }
  })

  for i, (owner, side) in squares {
    (west, south) = (i % 3 * 50, i / 3 * 50)
    if side == 0 { continue }
    lots.push(Lot { owner, west, south, east: west + 10 * side, north: south + 10 * side })
  }

  lots
}

test "a district that covers no pixel's center is on land that it borders, in any order" (
  squares: [(Owner, Side); 9],
  piers: [Pier; 8],
  seed: u16,
) {
  land = squares_of_land(squares)
  slivers = List.filled_by(piers.size, i => {
    (pier, west, south) = (piers[i], 10 * piers[i].x, 10 * piers[i].y)
    (width, height) = if pier.runs_north { (1, Int(pier.length)) } else { (Int(pier.length), 1) }
    Lot { owner: 3 + i, west, south, east: west + width, north: south + height }
  })

  var order = List.filled_by(3 + piers.size, owner => owner), rng = random.new(seed)
  rng.shuffle(edit order)
  grid = draw_lots(land + slivers, order)
  for body in plain.bodies_of_land(grid) {
    owners = Set.of(body.map(pixel => order[grid.labels[pixel] - 1]))
    here = land.filter(lot => {
      owners.has(lot.owner) and body.has(grid.pixel_at(lot.west / 10, 25 - lot.north / 10))
    })

    for sliver in slivers.filter(lot => owners.has(lot.owner)) {
      chain = graph.reachable([sliver], link => slivers.filter(lot => lot.meets(link)))
      bordered = land.filter(lot => chain.any(link => link.meets(lot)))
      expect bordered.is_empty() or bordered.any(lot => here.has(lot))
    }
  }
}

test "a ward meets the coast within a hundredth of a pixel, whatever the units" {
  unit = each(1.0, 1024.0, 1.0 / 1024.0)
  (gap, picture) = each((0.009, "AAB.. AA..."), (0.011, "AA.B. AA..."))
  country = shaped(box(0.0, 0.0, 2.0 * unit, 2.0 * unit))
  pier = shaped(box((2.0 + gap) * unit, 1.1 * unit, 5.0 * unit, 1.2 * unit))
  expect sketch.show(rasterize([country, pier], 4.29)) == picture
}

test "a ward isn't put on another island of the district that it borders" {
  country = scattered([box(0.0, 0.0, 2.0, 1.0), box(7.0, 0.0, 9.0, 1.0)])
  pier = shaped(ring([(2.0, 0.1), (6.9, 0.1), (6.9, 0.2)]))
  expect sketch.show(at_full_size([country, pier])) == "AAB....AA"
}

test "a ward that borders only a rock too small to show joins the rock's district" {
  country = scattered([box(0.0, 0.0, 2.0, 1.0), box(5.0, 0.0, 5.1, 0.1)])
  expect sketch.show(at_full_size([country, shaped(box(5.1, 0.0, 5.2, 0.1))])) == "AAB..."
}

test "a ward doesn't take the last pixel of the island that it's on" {
  country = scattered([box(0.0, 0.0, 2.0, 1.0), box(5.0, 0.0, 7.0, 1.0)])
  (first, second) = (shaped(box(5.1, 0.1, 5.2, 0.2)), shaped(box(6.1, 0.1, 6.2, 0.2)))
  expect sketch.show(at_full_size([country, first, second])) == "AA..CBA"
}

test "a ward doesn't join a real islet to the land, unless it has nowhere else to go" {
  (harbor, skerry) = (shaped(box(2.0, 0.1, 2.2, 0.2)), shaped(box(3.1, 0.1, 3.2, 0.2)))
  expect sketch.show(at_full_size([shaped(box(0.0, 0.0, 2.0, 1.0)), harbor, skerry])) == "AB.C"
  expect sketch.show(at_full_size([shaped(box(1.0, 0.0, 2.0, 1.0)), harbor, skerry])) == "ABC"
}

type Tenths = Int where 1 <= it <= 14
type Berth = Int where 0 <= it <= 7
type Rock = missing | off_center | on_center | large

// A ward is on the east coast, or else on a pier from the end of the ward before it.
data Ward { berth: Berth, width: Tenths, height: Tenths, is_on_pier: Bool, rock: Rock }

fn Rock.lots(self, owner: Int, south: Int) -> List<Lot> {
  (from, to) = match self {
    :missing => return []
    :off_center => (1, 3)
    :on_center => (4, 6)
    :large => (1, 19)
  }

  [Lot { owner, west: 400 + from, south: south + from, east: 400 + to, north: south + to }]
}

test "every coastal ward is on the mainland, whatever rocks it has, in any order" (
  wards: [Ward; 6],
  are_rocks_close: Bool,
  seed: u16,
) {
  var lots: List<Lot> = [Lot { owner: 0, west: 0, south: 0, east: 100, north: 250 }]
  for i, ward in wards {
    last = lots[i]
    (west, south, height) = if ward.is_on_pier {
      (last.east, last.south, 1)
    } else {
      (100, 101 + 5 * ward.berth, Int(ward.height))
    }

    // A pier is long, so that it ends near the rocks, and too thin to cover a center.
    east = west + if ward.is_on_pier { 3 * ward.width } else { Int(ward.width) }
    lots.push(Lot { owner: i + 1, west, south, east, north: south + height })
  }

  // Close rocks don't meet, but their pixels may be side by side.
  var south = 0
  for i, ward in wards {
    lots.extend(ward.rock.lots(i + 1, south))
    south += if not are_rocks_close { 40 } else if ward.rock == :large { 20 } else { 10 }
  }

  var order = List.filled_by(1 + wards.size, owner => owner), rng = random.new(seed)
  rng.shuffle(edit order)
  expect plain.districts_on_mainland(draw_lots(lots, order)).size == order.size
}

// A is two pixels of mainland in the west, and the picture is one row high.
fn along_a_coast(others: [[Ring]]) -> Text {
  sketch.show(
    at_full_size([shaped(box(0.0, 0.0, 2.0, 1.0))] + others.map(rings => scattered(rings)))
  )
}

fn sliver(west: F64, east: F64) -> Ring { box(west, 0.1, east, 0.2) }

fn isle(west: F64, east: F64) -> Ring { box(west, 0.0, east, 1.0) }

test "a ward with a rock gets just one more pixel, by the largest polygon that leads ashore" {
  ward = [sliver(2.0, 2.1), isle(5.0, 6.0), sliver(9.6, 10.0), sliver(7.1, 7.9)]
  expect along_a_coast([ward, [isle(10.0, 11.9)]]) == "AA...B...BCC"
}

test "a pier follows the ward that it meets ashore, though the ward's rock is nearer" {
  ward = [sliver(2.0, 6.0), isle(8.0, 8.9)]
  expect along_a_coast([ward, [sliver(6.0, 7.0)]]) == "AABC....B"
}

test "a ward gets no pixel ashore if it shares its island with a district that it meets" {
  ward = [sliver(2.0, 2.2), isle(5.0, 7.0)]
  expect along_a_coast([ward, [isle(7.0, 7.9)]]) == "AA...BBC"
  expect along_a_coast([ward, [sliver(7.0, 7.9)]]) == "AA...BBC"
}

test "a ward gets a pixel ashore if its rock only has a pixel beside a neighbor's skerry" {
  land = scattered([isle(0.0, 2.0), isle(6.1, 7.0)])
  expect sketch.show(at_full_size([land, scattered([sliver(2.0, 2.2), isle(5.0, 5.9)])]))
    == "AAB..BA"
}

test "a ward gets no more if its rock's pixel is beside the very land that it borders" {
  ward = [sliver(2.0, 2.2), isle(2.4, 3.9)]
  expect along_a_coast([ward, [isle(6.0, 7.0)]]) == "AABB..C"
}

test "a ward gets a pixel ashore if it doesn't meet the other district on its island" {
  expect along_a_coast([[sliver(2.0, 2.2), isle(5.0, 7.0)], [isle(7.1, 7.9)]]) == "AAB..BBC"
}

test "a sliver that leads only to its own district gets no pixel" {
  ward = [sliver(3.0, 4.0), sliver(4.0, 5.0), isle(5.0, 6.9)]
  expect along_a_coast([ward]) == "AA...BB"
}

test "a tiny district doesn't take the only pixel that a ward with a rock has ashore" {
  ward = [box(2.0, 0.4, 3.0, 1.0), isle(6.0, 6.9)]
  expect along_a_coast([ward, [sliver(2.0, 2.9)]]) == "ACB...B"
}
