import random
import ./audit
import ./borders
import ./plain
import ./sketch
import ./quota

fn balanced_areas(before: Grid, quotas: [Int]) -> List<Int> {
  after = balance(before, [0] + quotas).grid
  expect plain.keeps_the_rules(before, after)
  copy after.count_areas(quotas.size)[1..]
}

test "a map that's already right is left alone" {
  grid = sketch.parse("AABAB ABBAB AAAAB")
  expect balance(grid, [0, 9, 6]).grid == grid
}

test "an island's districts share its surplus or its shortfall in proportion" {
  expect balanced_areas(sketch.parse("AAAAAB.CCD AAAAAB.CCD"), [2, 4, 4, 8]) == [4, 8, 2, 4]
}

test "a district with no people keeps one pixel" {
  expect balanced_areas(sketch.parse("AAAB AAAB AAAB"), [0, 12]) == [1, 11]
}

test "a district with no people doesn't grow on an island that has land to spare" {
  before = sketch.parse("AAAAAAAAAB.CC")
  expect balanced_areas(before, each([1, 0, 11], [0, 0, 12])) == [9, 1, 2]
}

test "a city of one pixel grows to most of the map, and stays compact" {
  var before = sketch.enlarged("BBBB BAAB BAAB BBBB", 12)
  before.labels[before.pixel_at(24, 24)] = 3
  after = balance(before, [0, 400, 500, 1404]).grid
  expect plain.keeps_the_rules(before, after)
  expect after.count_areas(3)[1..] == [400, 500, 1404]

  // A square of that size would have a border of 150.
  expect (borders.measure(after).get(borders.Pair.of(1, 3)) else 0) < 200
}

test "wards get out of a ragged cape, even through a neck that's narrower than the city" {
  cape = each(
    "........A..B........ .......CDEFGH.......",
    ".......ABCDEF....... .......GHIJKL....... ........MNOP........",
  )

  wards = cape.bytes.count(letter => letter.is_letter())
  country = "{Char(u8(wards) + 'A')}".repeat(20)
  before = sketch.parse(cape + " {country}".repeat(120))
  quotas = List.filled(wards, 100) + [2400 - 99 * wards]
  expect balanced_areas(before, quotas) == quotas
}

type Across = Int where 10 <= it <= 20
type SmallQuota = Int where 5 <= it <= 30

// No tract inside such a city can gain a pixel unless a whole row of others makes way.
test "every tract of a solid city gets at least half of its quota, even a small one" (
  columns: Across,
  rows: Across,
  quota: SmallQuota,
) {
  set_time_limit(600s)
  count = columns * rows
  side = (2 * count * quota).isqrt() + 22
  var before = sketch.enlarged("A", side)
  for i in 0..count {
    (column, row) = ((side - columns) / 2 + i % columns, (side - rows) / 2 + i / columns)
    before.labels[before.pixel_at(column, row)] = Label(2 + i)
  }

  after = balance(before, [0, side * side - count * quota] + List.filled(count, Int(quota)))
  expect audit.keeps_the_rules(before, after.grid, after.has_moved, count + 1)
  expect after.areas[2..].count(area => 2 * area < quota) == 0
}

test "a cramped map isn't made worse" {
  before = sketch.parse(".... B... .B.. .A.. ABCD EF..")
  expect balanced_areas(before, [2, 2, 2, 1, 1, 1]) == [2, 3, 1, 1, 1, 1]
}

type Owner = Int where 0 <= it <= 6
type Scale = Int where 1 <= it <= 6

// The blocks make islands, lakes, enclaves, corners and districts in several pieces.
test "any map and any populations keep the rules" (
  blocks: [Owner; 16],
  scale: Scale,
  populations: [u16; 6],
) {
  letters = blocks.map(owner => ".ABCDEF"[owner..owner + 1])
  before =
    sketch.enlarged(letters.chunks(4).map(row => row.join("")).join(" ") + " ABCD EF..", scale)
  land = before.count_areas(6)[1..].sum()
  quotas = [0] + quota.apportion(land, populations.map(population => Size(population) + 1))
  after = balance(before, quotas)
  expect plain.keeps_the_rules(before, after.grid, after.has_moved)
  expect audit.keeps_the_rules(before, after.grid, after.has_moved, 6)

  // Trading never makes a map less true than it was.
  expect Board.new(after.grid, 6).distance_from(quotas)
    <= Board.new(before, 6).distance_from(quotas)
}

test "land is hauled across a map of many small districts" {
  var before = Grid.new(120, 20)
  for row in 0..20 {
    for column in 0..120 {
      before.labels[before.pixel_at(column, row)] = u16(1 + column / 5 * 4 + row / 5)
    }
  }

  quotas = List.filled(48, 19) + List.filled(48, 31)
  expect balanced_areas(before, quotas) == quotas
}

test "a district's large island costs the rest of the mainland alike" {
  before = sketch.enlarged("AAAAAAAA.ABBBBBCDE ".repeat(3), 10)
  areas = balanced_areas(before, [300, 400, 800, 1200, 2400])

  // The mainland has 2,700 pixels, which is 9 for every 16 that B to E are owed.
  for i, share in [225, 450, 675, 1350] { expect (areas[i + 1] - share).abs() <= 10 }
}

// A and B are squares, and each of the other districts has four columns of the isthmus between
// them.
fn dumbbell(side: Size, isthmus_height: Size, wall_count: Size) -> Grid {
  isthmus = "CCCCDDDDEEEE"[..4 * wall_count]
  rows = List.filled_by(side, row => {
    is_land = side / 2 <= row < side / 2 + isthmus_height
    "A".repeat(side) + (if is_land { isthmus } else { ".".repeat(isthmus.size) }) + "B".repeat(side)
  })

  sketch.parse(rows.join(" "))
}

test "land gets past empty districts on an isthmus" {
  areas = balanced_areas(dumbbell(60, 1, 3), [6492, 720, 0, 0, 0])

  // C, D and E each need a pixel or two in every row, to hold the others apart.
  expect areas[0] >= 6492 - 3 * 120
}

type Side = Int where 20 <= it <= 60
type Few = Int where 1 <= it <= 3
type WallQuota = Int where 0 <= it <= 20
type Tenths = Int where 1 <= it <= 4

test "districts that are pressed thin never hold up the land behind them" (
  side: Side,
  isthmus_height: Few,
  walls: Few,
  wall_quota: WallQuota,
  tenths: Tenths,
) {
  before = dumbbell(side, isthmus_height, walls)
  rest = before.labels.count(label => label != 0) - walls * wall_quota
  quotas = [rest - rest * tenths / 10, rest * tenths / 10] + List.filled(walls, Int(wall_quota))
  areas = balance(before, [0] + quotas).areas[1..]

  // However much the thin ones need, B isn't left with more than a row of land to spare.
  expect areas[1] <= quotas[1] + side
  expect areas[2..].all(area => area <= 4 * side)
}

type Place = Int where 0 <= it < 20
type People = Int where 1 <= it <= 30

// Each of 12 districts has a town somewhere in its own square, and the land that's nearest to that.
fn countryside(towns: [(Place, Place); 12]) -> Grid {
  var grid = Grid.new(80, 60)
  sites = List.filled_by(12, i => (i % 4 * 20 + towns[i].0, i / 4 * 20 + towns[i].1))
  for row in 0..60 {
    for column in 0..80 {
      nearest = sites.find_min_by(((x, y)) => (x - column).pow(2) + (y - row).pow(2))
      grid.labels[grid.pixel_at(column, row)] = Label(1 + (nearest else panic("there are sites")))
    }
  }

  grid
}

// Returns those of the districts that are over a twentieth below a share of 50 or more, when they
// divide the land that they have by their quotas.
fn shortchanged(districts: [Int], areas: [Int], quotas: [Int]) -> List<Int> {
  (land, owed) = (districts.sum(label => areas[label]), districts.sum(label => quotas[label]))
  districts.filter(label => {
    quotas[label] * land >= 50 * owed and 20 * areas[label] * owed < 19 * quotas[label] * land
  })
}

test "nobody pays much more than their part of the surplus of empty districts" (
  towns: [(Place, Place); 12],
  people: [People; 12],
  empty: [u8; 4],
) {
  before = countryside(towns)
  var populations = people.map(count => Size(count))
  for at in empty { populations[at % 12] = 0 }
  quotas = [0] + quota.apportion(80 * 60, populations)
  after = balance(before, quotas)
  expect plain.keeps_the_rules(before, after.grid, after.has_moved)
  others = List.filled_by(12, i => i + 1).filter(label => after.areas[label] <= quotas[label])
  expect shortchanged(others, after.areas, quotas) == []
}

test "a surplus on an island is shared with the mainland, through a district that's on both" {
  before = sketch.enlarged("AAAAAAAABB.BBCD ".repeat(4), 10)
  quotas: List<Int> = [0, 3220, 1980, 400, 0]
  areas = balance(before, quotas).areas
  for label in 1..=3 {
    expect (areas[label] - quotas[label] * (5600 - areas[4]) / 5600).abs() <= 1
  }
}

test "a crowded island shares the cost of the sliver that a mainland district keeps there" {
  before = sketch.enlarged("AAAAAAAA.ABBB AAAAAAAA.ABBB AAAAAAAA.CADD AAAAAAAA.CADD", 10)
  quotas: List<Int> = [0, 1800, 2500, 330, 170]
  expect shortchanged([2, 3, 4], balance(before, quotas).areas, quotas) == []
}

// Returns widths of 3 or more that add up to the total. Most are 3, which leaves little to spare.
fn draw_widths(edit rng: random.Rng, count: Size, total: Size) -> List<Int> {
  var widths = List.filled(count, 3)
  first = rng.below(total - 3 * count)
  widths[rng.below(count)] += first
  widths[rng.below(count)] += total - 3 * count - first
  widths
}

type Stripes = Int where 3 <= it <= 6

// Each body of land is cut into stripes twice, once for the map and once for the quotas. So there's
// an exact map with the same pieces and contacts.
test "districts that share islands come out exact, if an exact map exists" (
  count: Stripes,
  islands: Few,
  seed: u16,
) {
  var rng = random.new(seed), row = "", quotas = List.filled(count, 0)
  for body in 0..=islands {
    holders = if body == 0 { Int(count) } else { 2 + rng.below(2) }
    (first, width) = (rng.below(count - holders + 1), if body == 0 { 60 } else { 30 })
    for i, stripe in draw_widths(edit rng, holders, width) {
      row.add("ABCDEF"[first + i..first + i + 1].repeat(stripe))
    }

    for i, stripe in draw_widths(edit rng, holders, width) { quotas[first + i] += 20 * stripe }
    row.add(".")
  }

  before = sketch.parse("{row} ".repeat(20))
  after = balance(before, [0] + quotas)
  expect plain.keeps_the_rules(before, after.grid, after.has_moved)
  expect audit.keeps_the_rules(before, after.grid, after.has_moved, count)
  expect after.areas[1..] == quotas
}
