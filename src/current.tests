import ./grid { margin }
import ./sketch

// Returns the shift in whole pixels at each of some columns and rows.
fn shifts(rows: [Text], goals: [Int], places: [(Int, Int)]) -> List<(Int, Int)> {
  grid = sketch.parse(rows.join(" "))
  areas = grid.count_areas(goals.size)
  var current = Current.new(grid, areas[1..].sum(), goals.size)
  _ = current.aim(grid, areas, [0] + goals)
  places.map(((column, row)) => {
    shift = current.shift_at(column + margin, row + margin)
    (whole(shift.x), whole(shift.y))
  })
}

fn whole(distance: F32) -> Int { F64(distance).round().to_int() else panic("it isn't finite") }

fn halves(length: Size) -> Text { "A".repeat(length) + "B".repeat(length) }

test "the current runs from the undersized district, as fast at the coast as inland" {
  // The border has 10 pixels to go, and goes 6 of them in a round.
  expect shifts(List.filled(6, halves(40)), [300, 180], [(39, 0), (39, 3), (19, 3), (0, 3)])
    == [(6, 0), (6, 0), (3, 0), (0, 0)]
}

test "the current turns with the land" {
  rows = List.filled(4, "A".repeat(20)) + List.filled(20, "BBBB" + ".".repeat(16))
  [along_top, down_side] =
    shifts(rows, [100, 60], [(10, 1), (1, 14)]) else panic("two were asked for")
  expect along_top == (-1, 0) and down_side.0 == 0 and down_side.1 > 0
}

test "there's no current on a map that's right, or between islands" {
  expect shifts(List.filled(2, halves(10)), [20, 20], [(9, 0)]) == [(0, 0)]
  expect shifts(List.filled(2, "AAAAAA....BBBBBB"), [20, 4], [(5, 0), (10, 0)]) == [(0, 0), (0, 0)]
}

test "no pixel is carried further than the limit" {
  expect shifts(List.filled(2, halves(400)), [1500, 100], [(399, 0)]) == [(16, 0)]
}
