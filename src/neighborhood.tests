import ./plain
import ./sketch

fn middle_has_detour(drawing: Str) -> Bool {
  grid = sketch.parse(drawing)
  has_detour(grid, grid.pixel_at(1, 1))
}

test "an edge, a corner and a tip can go, but a neck can't" {
  expect middle_has_detour("AAA AAA BBB")
  expect middle_has_detour("AAB AAB BBB")
  expect middle_has_detour("BAB BAB BBB")
  expect not middle_has_detour("BAB BAB BAB")
  expect not middle_has_detour("BAA AAB ABB")
}

test "in all 256 neighborhoods, there's a detour exactly when a flood fill finds no split" {
  others = each(0..256)
  var grid = Grid.new(3, 3)
  for bit, place in [0, 1, 2, 3, 5, 6, 7, 8] {
    grid.labels[grid.pixel_at(place % 3, place / 3)] = u16((others >> bit) & 1)
  }

  middle = grid.pixel_at(1, 1)
  grid.labels[middle] = 1
  (before, can_go) = (plain.pieces(grid, 1), has_detour(grid, middle))
  grid.labels[middle] = 2
  expect can_go == (plain.pieces(grid, 1) <= before)
}

test "a detour may go around a pond, but not a lake" {
  around_water = [1, 6, 7].map(width => {
    grid = sketch.parse("AA{"A".repeat(width)} A{".".repeat(width)}A AA{"A".repeat(width)}")
    has_detour(grid, grid.pixel_at(0, 1))
  })

  expect around_water == [true, true, false]
}

// The whole drawing is within reach of any of its pixels.
test "beside water, there's a detour exactly when a flood fill finds no split" (
  ponds: List<(u8, u8)>,
  column: u8,
  row: u8,
) {
  var grid = sketch.enlarged("A", 7)
  for (x, y) in ponds { grid.labels[grid.pixel_at(x % 7, y % 7)] = water }

  pixel = grid.pixel_at(column % 7, row % 7)
  grid.labels[pixel] = 1
  (before, can_go) = (plain.pieces(grid, 1), has_detour(grid, pixel))
  grid.labels[pixel] = 2
  expect can_go == (plain.pieces(grid, 1) <= before)
}
