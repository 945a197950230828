import random
import ./district { Point, Ring }
import ./figures { box, ring, scattered, square, turned }
import ./plain

type Count = Int where 1 <= it <= 10
type Tenths = Int where 1 <= it <= 20
type Degrees = Int where 0 <= it < 360
type Place = inland | coast | corner
type Counties = Int where 1 <= it <= 5
type Raggedness = Int where 0 <= it <= 3

// A city of wards in columns and rows, in a square country that's turned by some degrees. A ward's
// width is in tenths of a pixel, and the seed picks the populations and any irregular corners.
type City {
  columns: Count,
  rows: Count,
  ward_width: Tenths,
  is_irregular: Bool,
  place: Place,
  turn: Degrees,
  seed: u16,

  // The countryside has this many districts along each side.
  counties: Counties = 1,

  // The whole map is rippled by up to this many pixels, which makes capes and bays.
  raggedness: Raggedness = 0,
}

// The counties come first. They have as many people as the city, and 200,000 more.
fn City.districts(self) -> List<District> {
  var rng = random.new(@seed)
  populations = List.filled_by(@columns * @rows, _ => Size(10_000 + rng.below(30_000)))
  rural = populations.sum() + 200_000
  side = (F64(rural + populations.sum()) / 100.0).sqrt()
  (left, bottom) = match @place {
    :inland => (0.4 * side, 0.45 * side)
    :coast => (0.4 * side, 0.0)
    :corner => (0.0, 0.0)
  }

  corners = List.filled_by(@rows + 1, row => List.filled_by(@columns + 1, column => {
    is_loose = @is_irregular and 0 < column < @columns and 0 < row < @rows
    (dx, dy) = if is_loose { (rng.float() - 0.5, rng.float() - 0.5) } else { (0.0, 0.0) }
    width = F64(@ward_width) / 10.0
    (left + width * (F64(column) + 0.7 * dx), bottom + width * (F64(row) + 0.7 * dy))
  }))

  var districts = List.filled_by(@counties * @counties, i => {
    width = side / F64(@counties)
    (west, south) = (width * F64(i % @counties), width * F64(i / @counties))
    (east, north) = (width * F64(i % @counties + 1), width * F64(i / @counties + 1))
    @district(rural / (@counties * @counties), box(west, south, east, north))
  })

  for i, population in populations {
    (below, above, at) = (corners[i / @columns], corners[i / @columns + 1], i % @columns)
    outline = ring([below[at], below[at + 1], above[at + 1], above[at]])
    districts.push(@district(population, outline))
  }

  districts
}

fn City.district(self, population: Size, outline: Ring) -> District {
  scattered([turned(@ripple(outline), @turn)], population)
}

// Slides the rows sideways, and then the columns up and down, so that nothing folds over.
fn City.ripple(self, corners: [Point]) -> Ring {
  if @raggedness == 0 { return copy corners }
  (depth, phase) = (F64(@raggedness), F64(@seed))
  var points = List<Point>()
  for i, Point { x, y } in corners {
    Point { x: next_x, y: next_y } = corners[(i + 1) % corners.size]
    steps = (4.0 * (next_x - x).hypot(next_y - y)).round().to_int_clamped(1, 10_000)
    for step in 0..steps {
      part = F64(step) / F64(steps)
      (along_x, along_y) = (x + part * (next_x - x), y + part * (next_y - y))
      slid_x = along_x + depth * (0.5 * along_y + phase).sin()
      points.push(Point { x: slid_x, y: along_y + depth * (0.8 * slid_x + 2.0 * phase).sin() })
    }
  }

  points
}

// Checks the rules, and returns the wards that aren't patches within a tenth of their quotas.
fn City.failed_wards(self) -> List<Int> {
  districts = @districts()
  map = Cartogram.new(districts, 100.0)
  traded = trade.balance(map.grid, map.quotas)
  expect plain.keeps_the_rules(map.grid, traded.grid, traded.has_moved)
  expect audit.keeps_the_rules(map.grid, traded.grid, traded.has_moved, districts.size)

  // A cape whose neck is under a pixel wide is drawn as an island, where a ward can't grow. The
  // others still have to, and they share the land that it couldn't take. With no island, a share is
  // the same as a quota.
  mainland = plain.districts_on_mainland(map.grid).keys()
  areas = traded.grid.count_areas(districts.size)
  (land, owed) = (mainland.sum(label => areas[label]), mainland.sum(label => map.quotas[label]))
  wards = List.filled_by(@columns * @rows, i => @counties * @counties + 1 + i)
  wards.filter(ward => mainland.has(Label(ward))).filter(ward => {
    share = map.quotas[ward] * land / owed
    10 * (areas[ward] - share).abs() > share or not plain.has_square(traded.grid, Label(ward), 4)
  })
}

fn expect_wards_to_grow(city: City) { expect city.failed_wards() == [] }

test "every ward of a city becomes a patch, within a tenth of its quota" (city: City) {
  set_time_limit(600s)
  expect_wards_to_grow(City { ..city, raggedness: 0 })
}

type SmallQuota = Int where 5 <= it <= 30

// The counties are given the wards' other people, so that the scale stays the same.
test "every ward of an inland city gets at least half of its quota, even a small one" (
  drawn: City,
  quota: SmallQuota,
) {
  set_time_limit(600s)
  city = City { ..drawn, place: :inland, raggedness: 0 }
  var districts = city.districts(), moved = 0
  for edit ward in districts[city.counties * city.counties..] {
    moved += replace(edit ward.population, 100 * quota) - 100 * quota
  }

  districts[0].population += moved
  var map = Cartogram.new(districts, 100.0)
  map.balance()
  areas = map.grid.count_areas(districts.size)
  labels = List.filled_by(districts.size, i => i + 1)
  expect labels.filter(label => 2 * areas[label] < map.quotas[label]) == []
}

// Deeper ripples turn the country's corner into a spit, which rule 7 of NOTES.md doesn't cover.
type RaggedCity = City where it.raggedness > 0 and (it.place != :corner or it.raggedness == 1)

// Rule 7 may miss on a ragged coast, so it's only asked of the fixed cities in the next test.
test "a city on a ragged coast keeps the other rules" (city: RaggedCity) {
  set_time_limit(600s)
  _ = city.failed_wards()
}

test "every ward of these cities on a ragged coast becomes a patch" {
  set_time_limit(600s)
  for i in 0..30 {
    expect_wards_to_grow(City {
      columns: 1 + i % 7,
      rows: 1 + i % 6,
      ward_width: 1 + 7 * i % 20,
      is_irregular: i % 2 == 0,
      place: :coast,
      turn: 47 * i % 360,
      seed: u16(i),
      counties: 1 + i % 5,
      raggedness: 1 + i / 10,
    })
  }
}

test "a ward at a corner grows, but a real islet leaves its land to the others, in proportion" {
  city = City {
    columns: 1,
    rows: 2,
    ward_width: 1,
    is_irregular: false,
    place: :corner,
    turn: 2,
    seed: 2,
  }

  var districts = city.districts(), map = Cartogram.new(districts, 100.0)
  map.balance()
  expect map.grid.count_areas(3)[1..] == [2449, 131, 318]

  for edit point in districts[2].polygons[0].outline { point.y -= 5.0 }
  map = Cartogram.new(districts, 100.0)
  map.balance()
  expect map.quotas[1..] == [2449, 131, 318] and map.grid.count_areas(3)[1..] == [2750, 147, 1]
}

type RockSide = Int where 1 <= it <= 8

// Ten wards, each under a pixel wide, are in a row on a slanting coast. Each has a rock far out.
fn wards_with_rocks(turn: Degrees, rock_side: RockSide) -> List<District> {
  country = scattered([turned(square(0.0, 0.0, 80.0), turn)], 480_000)
  [country] + List.filled_by(10, i => {
    waterfront = box(80.0, F64(35 + i), 80.7, F64(36 + i))
    rock = square(110.0, F64(10 * i), F64(rock_side))
    scattered([turned(waterfront, turn), turned(rock, turn)], 20_000)
  })
}

test "a rock doesn't keep a crowded ward from growing" {
  set_time_limit(120s)
  var map = Cartogram.new(wards_with_rocks(each(0, 20, 40, 130, 310), each(2, 3, 6)), 100.0)
  map.balance()
  areas = map.grid.count_areas(11)
  for ward in 2..=11 {
    expect 10 * (areas[ward] - map.quotas[ward]).abs() <= map.quotas[ward]
  }
}

test "the wards of a long, thin city aren't drawn out into stripes" {
  city = City {
    columns: 10,
    rows: 1,
    ward_width: 10,
    is_irregular: false,
    place: :inland,
    turn: 0,
    seed: 1,
  }

  var map = Cartogram.new(city.districts(), 100.0)
  map.balance()
  for ward in 2..=11 { expect plain.has_square(map.grid, Label(ward), 8) }
}

test "a ward on a headland pushes back the threads that have formed in front of it" {
  set_time_limit(120s)
  expect_wards_to_grow(City {
    columns: 8,
    rows: 9,
    ward_width: 9,
    is_irregular: true,
    place: :corner,
    turn: 4,
    seed: 8,
  })
}

test "a ward that the relay can't reach still gets its land" {
  set_time_limit(120s)
  expect_wards_to_grow(City {
    columns: 5,
    rows: 9,
    ward_width: 2,
    is_irregular: false,
    place: :corner,
    turn: 2,
    seed: 16,
  })
}

test "a small ward isn't drawn out along a slanting coast" {
  set_time_limit(120s)
  expect_wards_to_grow(City {
    columns: 8,
    rows: 9,
    ward_width: 6,
    is_irregular: true,
    place: :corner,
    turn: 7,
    seed: 99,
  })
}

fn on_a_spit(columns: Count, rows: Count, ward_width: Tenths, turn: Degrees, seed: u16) -> City {
  City { columns, rows, ward_width, is_irregular: false, place: :corner, turn, seed, raggedness: 3 }
}

test "a city at the end of a spit gets out through its neck" {
  set_time_limit(120s)
  expect_wards_to_grow(
    each(
      on_a_spit(2, 2, 1, 0, 5000),
      City { ..on_a_spit(3, 3, 2, 251, 539), counties: 2 },
      City { ..on_a_spit(1, 3, 4, 92, 494), counties: 2 },
      City { ..on_a_spit(2, 3, 2, 24, 319), counties: 2 },
    )
  )
}

// The next two show the limits of rule 7. They keep the other rules, and mustn't get worse.
test "known fault: a ward on a rough coast may end as a thread" {
  set_time_limit(300s)
  expect on_a_spit(6, 5, 14, 0, 99).failed_wards() == [9, 14]
  coastal = City {
    ..on_a_spit(9, 8, 4, 279, 839),
    is_irregular: true,
    place: :coast,
    counties: 4,
    raggedness: 2,
  }

  expect coastal.failed_wards() == [62]
  long = City {
    ..coastal,
    columns: 10,
    rows: 2,
    ward_width: 15,
    turn: 358,
    seed: 54349,
    counties: 5,
  }

  expect long.failed_wards() == [29, 41]
}

test "known fault: a city may still be left on its spit" {
  set_time_limit(300s)
  city = City { ..on_a_spit(5, 5, 1, 101, 904), is_irregular: true, raggedness: 2 }
  expect city.failed_wards().size == 25
}
