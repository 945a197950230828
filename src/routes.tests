import ./fronts { Fronts }
import ./sketch

// Each part is a whole district, and C is short. Returns the givers along the route.
fn Routes.givers(edit self, parts: Parts, oversized: [Label]) -> List<Part> {
  route = @find(parts, 3, 100, label => oversized.has(label)).route else return []
  route.map(hop => hop.from)
}

fn three_in_a_row() -> (Routes, Parts) {
  board = Board.new(sketch.parse("ABC"), 3)
  fronts = Fronts.new(board.grid, Parts.of_districts(board.grid, 3))
  (Routes.new(board, fronts.parts, fronts.hops()), fronts.parts)
}

test "a banned hop can't start a route, and a blocked one can't carry one on" {
  var (routes, parts) = three_in_a_row()
  expect routes.givers(parts, [1, 2]) == [2]

  routes.ban(Hop { from: 2, to: 3 }, each(Ban.dry, Ban.thin))
  expect routes.givers(parts, [1, 2]) == [1, 2]

  routes.ban(Hop { from: 2, to: 3 }, :blocked)
  expect routes.givers(parts, [1, 2]) == []

  routes.reopen()
  expect routes.givers(parts, [1, 2]) == [2]
}

test "parts that no surplus could reach are skipped until the routes are reopened" {
  var (routes, parts) = three_in_a_row()
  expect routes.givers(parts, []) == [] and routes.givers(parts, [1]) == []

  routes.reopen()
  expect routes.givers(parts, [1]) == [1, 2]
}
