import ./sketch

test "a corner doesn't join two bodies, and a holding may be in several pieces" {
  grid = sketch.parse("ABA.B AB.B.")
  bodies = Bodies.find(grid)
  expect bodies.sizes == [5, 1, 1]
  expect bodies.count_holdings(grid)
      .map((holding, count) => (holding.district, holding.body, count))
    == [(1, 0, 3), (2, 0, 2), (2, 1, 1), (2, 2, 1)]
}
