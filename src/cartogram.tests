import random
import ./district { Point, Polygon }
import ./plain

type Count = Int where 1 <= it <= 10
type Tenths = Int where 1 <= it <= 20
type Degrees = Int where 0 <= it < 360
type Place = inland | coast | corner

// A city of wards in columns and rows, in a square country that's turned by some degrees. A ward's
// width is in pixels, and the seed picks the populations and any irregular corners.
type City {
  columns: Count,
  rows: Count,
  ward_width: Tenths,
  is_irregular: Bool,
  place: Place,
  turn: Degrees,
  seed: u16,
}

// The country comes first. It has as many people as the city, and 200,000 more.
fn City.districts(self) -> List<District> {
  var rng = random.new(@seed)
  populations = List.filled_by(@columns * @rows, _ => Size(10_000 + rng.below(30_000)))
  rural = populations.sum() + 200_000
  side = (F64(rural + populations.sum()) / 100.0).sqrt()
  (left, bottom) = match @place {
    :inland => (0.4 * side, 0.45 * side)
    :coast => (0.4 * side, 0.0)
    :corner => (0.0, 0.0)
  }

  corners = List.filled_by(@rows + 1, row => List.filled_by(@columns + 1, column => {
    is_loose = @is_irregular and 0 < column < @columns and 0 < row < @rows
    (dx, dy) = if is_loose { (rng.float() - 0.5, rng.float() - 0.5) } else { (0.0, 0.0) }
    width = F64(@ward_width) / 10.0
    (left + width * (F64(column) + 0.7 * dx), bottom + width * (F64(row) + 0.7 * dy))
  }))

  var districts: List<District> = [
    @district(rural, [(0.0, 0.0), (side, 0.0), (side, side), (0.0, side)]),
  ]
  for i, population in populations {
    (below, above, at) = (corners[i / @columns], corners[i / @columns + 1], i % @columns)
    districts.push(@district(population, [below[at], below[at + 1], above[at + 1], above[at]]))
  }

  districts
}

fn City.district(self, population: Size, corners: [(F64, F64)]) -> District {
  (cos, sin) = (F64(@turn).to_radians().cos(), F64(@turn).to_radians().sin())
  outline = corners.map(((x, y)) => Point { x: x * cos - y * sin, y: x * sin + y * cos })
  District { name: "", population, polygons: [Polygon { outline }] }
}

fn expect_wards_to_grow(city: City) {
  districts = city.districts()
  var map = Cartogram.new(districts, 100.0)
  before = map.grid
  map.balance()
  expect plain.keeps_the_rules(before, map.grid)

  // A ward whose one pixel was put in the sea may be an island, which can't grow.
  if plain.linked_with(before, 1).size < districts.size { return }
  areas = map.grid.count_areas(districts.size)
  for ward in 2..=districts.size {
    expect 10 * (areas[ward] - map.quotas[ward]).abs() <= map.quotas[ward]
    expect plain.has_square(map.grid, Label(ward), 4)
  }
}

test "every ward of a city becomes a patch, within a tenth of its quota" (city: City) {
  set_time_limit(300s)
  expect_wards_to_grow(city)
}

test "the wards of a long, thin city aren't drawn out into stripes" {
  city = City {
    columns: 10,
    rows: 1,
    ward_width: 10,
    is_irregular: false,
    place: :inland,
    turn: 0,
    seed: 1,
  }

  var map = Cartogram.new(city.districts(), 100.0)
  map.balance()
  for ward in 2..=11 { expect plain.has_square(map.grid, Label(ward), 8) }
}

test "a ward on a headland pushes back the threads that have formed in front of it" {
  set_time_limit(120s)
  expect_wards_to_grow(City {
    columns: 8,
    rows: 9,
    ward_width: 9,
    is_irregular: true,
    place: :corner,
    turn: 4,
    seed: 8,
  })
}

test "a ward that the relay can't reach still gets its land" {
  set_time_limit(120s)
  expect_wards_to_grow(City {
    columns: 5,
    rows: 9,
    ward_width: 2,
    is_irregular: false,
    place: :corner,
    turn: 2,
    seed: 16,
  })
}

test "a small ward isn't drawn out along a slanting coast" {
  set_time_limit(120s)
  expect_wards_to_grow(City {
    columns: 8,
    rows: 9,
    ward_width: 6,
    is_irregular: true,
    place: :corner,
    turn: 7,
    seed: 99,
  })
}
